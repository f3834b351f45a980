# Call Me If

A boarding kennel's daily report. Each owner chooses what's worth a phone call, such as three refused meals in a row or two days without play. Staff tick off meals and playtimes, move an entry that landed in the wrong place, and get one card for each pet that needs a call, with every reason and the entries behind it. They take the card so that nobody else rings, log one call about it, and can try the pet's backup contact if the owner doesn't answer. Owners read their own pet's diary.

    ADMIN_EMAIL=you@example.com ADMIN_PASSWORD=a-long-password stet run --watch

That needs Node 22.15 or later. Open http://127.0.0.1:8081 and sign in. At the front desk, **set the time zone first**, and invite your staff under People. Owners join by themselves, with a code that's mailed to them, and `stet run` prints the mail. The server also starts with no settings, but then has no admin. Any admin can demote or disable another.

**A slip of the finger can be put right for ten minutes.** If an entry is bad again under a condition less than ten minutes after it was corrected or cleared, earlier calls and attempts cover it as before. The app can't tell a slip from new trouble, so real trouble at that same meal or playtime within those minutes brings no new call, and a slip that's noticed later can ring the owner twice. Until it's put right, the entry covers nothing, so the rest of its run may show as due.

**An entry in the wrong place can be moved,** from its note on the round. It's the same entry, so the calls and attempts about it go with it, which they don't if it's cleared and ticked again elsewhere. If the owner was told of it along with another entry that's still bad, it can't be moved into a run that's due until that call is logged. That only looks at what's due at the time: **a moved, told entry still settles a run that grows around it later.**

**A tick that wasn't saved leaves a warning,** until it's dismissed or a tick is saved in that place. It's kept in that browser tab, so closing the tab or signing out loses it.

## What's proved and what's tested
NOTES.md has the rules, and any open question. To check them, run `stet prove --thorough` and `stet test --thorough --scripts`.

"Proved for every change" means that no request can break the rule, though data that was saved before the rule was added might. "Checked on every write" means that it isn't proved, but the server refuses to save anything that breaks it. The "plain model" is a second, simple version of the rules, which tests compare with the app on random stays. In those, entries are ticked in any order, corrected, cleared and moved, and the pet goes out and in.

| Rule | How it's held |
|-|-|
| Each unbroken run that's long enough calls for one call under each condition, also when its stay is continued. It's due until the owner or their backup has been told of any one entry in it. A missing entry neither extends a run nor ends it, and nor does a meal that's thrown up among refusals, or the reverse | Proved from the entries as they are now, for every kind of condition and meal plan. So is which entries are behind each call. A correction or a move that joins or splits runs can therefore cancel a call, or bring a second. It's also tested against the plain model |
| An owner who wants a call about a single bad meal or playtime, and hasn't had one under that condition, has a call due about every such entry. No answer, a message left with the backup, or a call about other conditions doesn't change that | Proved, as a check on the row above. It leaves out "Days without play" |
| A call is only about entries that are saved, are bad under its condition, and that the owner hasn't been told of under it | Proved. So is that once they've been told of an entry, no further call about it is logged under that condition while it stays bad |
| A slip that's put right in under ten minutes brings no second call about that entry | Proved for every change, if no entry is moved to or from that place meanwhile. A slip across a move is only tested, also against the plain model |
| An entry that's bad again after ten minutes or more isn't covered by an earlier call, and a call about one entry never covers a second one as well | Checked on every write, and tested against the plain model |
| A move never loses, doubles or overwrites an entry. The entry has the outcome that the mover saw, and the note that they saw or typed. Its new place was empty, its old one is left empty, no other entry changes, and a refused move changes nothing | Proved. The reason for a refusal is only tested |
| No move takes a told entry into a run that's due while another bad entry of its logged reason stays outside, and no other move is refused for that | Only tested, also against the plain model |
| A note, a move, a clear or a call never lands on an entry other than the one that was opened | It's proved that the server refuses a note, a move or a clear unless the entry has the id that the form sent, and a note unless it has that outcome too. So is that it picks a call's reasons by their entries' ids, and that an entry keeps its id when it's corrected or moved. That each new entry is given an unused id, and that a form goes on sending the one that it opened with, are only tested |
| A moved entry is covered by the same calls and attempts as before | Proved. It's also tested against the plain model, and for entries that an older release saved |
| The places that are offered for a move are just the stay's empty meals, or its empty playtimes, up to today | Proved of any list that the server returns |
| A check-in on the day of the last check-out never starts a new stay, and one on a later day never continues an old one. Continuing a stay changes no entry or logged call, and hides no entry | Proved for every change. It's also proved that earlier days keep their booked meals. That the later days get the new booking's, and that it's the latest of several past stays that's continued, are only tested |
| No change of time zone makes today earlier than the latest check-in, or any entry, of a pet that's staying | Proved for every change. The time to try again is only tested |
| The staff's list has one card for each pet that's staying and needs a call, with that pet's name and phone number. The card has each reason that's due, with its condition and how each entry went | Proved of any list that the server returns. That no pet is in it twice is only tested. So are its order, people's names, notes, counts, earlier attempts and who has a card, and what the diary shows |
| Only staff log a call, as themselves. It has at least one reason, and all of them are due. No pet is checked out while one is due | Proved for every change |
| A call has just the reasons that its caller saw and ticked. If any is no longer due or has changed, none is saved | It's proved that the server picks just the due reasons that look the same as those that were sent, and refuses if one is missing. Saving them is only tested |
| A message left with the backup never settles a reason | Proved of the calls as they're saved, as part of the first two rows. That the form asks who was rung, so that it's saved as the backup's, is only tested |
| Every tap on the round is saved, replaced by a later tap there, or shown as not saved | Only tested, also with random taps, colleagues and network faults |
| For 15 minutes after someone's latest press, nobody else takes their card or logs a phone call about that pet. Only they, a logged call or a check-out can free it sooner, and a call or a check-out always does | Proved for every change. That others can take the card once it's free, and the name in a refusal, are only tested |
| No call to a backup is logged unless the owner missed two calls, at least 30 minutes apart, about one reason that's still due. It keeps the name and number of that pet's backup at the time, and is never "Told them in person" | Proved for every change. It's also proved that a card offers the backup just when the owner has missed two such calls. Refusing a backup that changed after the form was opened is only tested |
| A logged call is never changed or removed | Proved for every change |
| Only its owner can change a pet, its backup or its conditions | Proved for every change |
| Only staff write or move entries, as themselves, during a stay, and add none for a day that hasn't come. Each is about a playtime or a meal that's on that day's round, from the day that the pet arrived. A check-out changes no entry, and doesn't end the stay before the last one | Proved for every change |
| Owners change no stays but their own bookings, a stay is only booked for a pet that exists, and one that has begun is never removed | Proved for every change |
| A pet is checked in for only one stay at a time | Proved for every change, and also checked on every write |
| The booked dates of a pet's current and coming stays don't overlap | Proved for every change, including checking in. It doesn't cover a stay that's over, the days before a stay was continued, or the days by which a pet stays on |
| A pet that has a stay isn't removed, only staff set someone else's name, and no account adds pets or bookings past its limits | Checked on every write, and tested |
| Other owners learn nothing of a pet's conditions or profile, including its backup | For the requests about pets, stays and diaries that src/privacy.stet lists, it's proved that these make no difference to what another owner is sent, or to what their own changes save. A test tries all other requests, apart from setting a password by a link |
| Other owners can't see a pet's diary | It's proved that looking up a pet or a stay succeeds just for its owner and staff, and the compiler checks that no query opens a pet or a call in another way. That no reply gives away its entries, notes, logged calls or stays is only tested |

These are only tested:
- that a valid request is accepted, and saves what was asked for;
- everything on the page, including that a form shows and sends the right things;
- the kennel's date, refusing dates in the past, and that checking in and out save the real dates;
- signing in and roles, and that owners can't tell who has a card;
- people acting at once, lost replies, restarts, and opening older data.

The proofs assume that Stet's store works as it says. They say nothing of a request that panics, or of how long a reply takes. Those about secrecy leave out refusals that come from a check on every write, such as an account's limits.

## The code
- src/runs.stet is the main rule, and src/alerts.stet applies it to a stay. A due call is never saved, but is worked out from the entries each time, so a correction takes effect at once.
- src/call_rule.stet states what alerts.stet is proved to do, src/call_harms.stet checks that statement from the owner's side, and src/wall_chart.tests is the plain model.
- src/entries.stet ticks, clears and moves entries, and keeps track of which incident each bad one is.
- src/phone_calls.stet makes the cards and logs calls, and src/backups.stet says when a backup may be rung.
- src/state.stet has what's saved, src/rules.stet what every change has to follow, and src/access.stet who may see what. src/privacy.stet proves that conditions stay secret.
- site/ is the page, where site/src/unsaved_taps.stet sends the round's taps and keeps their warnings. share/ has the types that both sides use.
- test/old_kennel is a data folder from before calls had several reasons, which src/old_data.tests opens.
- src/sample_week.tests fills a kennel, for screenshots with `stet eval src/main.stet`.

The page uses Stet's look, icons, avatar, data table, tabs, dialogs, toasts, tooltips, combobox and relative times. The data table draws All pets. The cards, the round, the front desk and the diary use lists instead, since they're short, have a fixed order, and hold buttons or notes and not columns to compare. A call's reasons are plain checkboxes, so that they're all in sight. A move's day is a plain select and not a combobox, since it's nearly always one of the first few, and needs no typing. The warnings of unsaved ticks aren't toasts, since the page has to take one away when a later tick is saved, and bring them back after a reload.

## Putting it online
Stet's pages are experimental.

For a hosting service, run `stet release --verify --target x86_64-linux-gnu` and then `stet deploy docker`, which adds a Dockerfile and out/backup. Ship everything in out/, and give it these settings. `stet doc DEPLOY BACKUPS` has the rest.
- HOST=0.0.0.0 serves other machines, and PORT is 8080 by default. HOSTS lists the names that people call it by, separated by commas, such as notes.example.com or a router's nas.lan or nas.fritz.box. The server refuses any other, apart from an address or a local name such as localhost.
- STET_BEHIND_PROXY=https says that a proxy in front of it handles TLS. With no proxy, as on a local network, set it to `none`. Passwords and cookies then travel unencrypted.
- DATA is the folder that it saves in, which has to be on a disk that lasts. After the first start, set DATA_THERE=1, so that it won't start empty if that disk is missing. Back it up with `out/backup --from FOLDER --to NEW_FOLDER`, and never with cp.
- ADMIN_EMAIL and ADMIN_PASSWORD add an admin. Use an address that's yours, since its mail can reset the password. If no admin can sign in, a new address adds another.
- SMTP is the mail relay's HOST:PORT, and SMTP_LOGIN is user:password@HOST if it needs a login. MAIL_FROM is the sender's address, and SITE_URL is where a mail's links lead.
