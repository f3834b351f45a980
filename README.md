# Call Me If

Call Me If is a boarding kennel's daily report, and it tells the staff when to phone an owner. Before a stay, each owner chooses what's worth a call, such as three refused meals in a row or two days without play. Staff tick off how each meal and playtime went. When those entries meet one of the owner's conditions, the pet gets a card on the list of calls, with each reason to ring and the entries behind it. Staff log the call, and the owner reads it all in their pet's diary.

## From an empty kennel to a first call
You need Stet, and Node 22.15 or later. Start the app from this folder:

    ADMIN_EMAIL=you@example.com ADMIN_PASSWORD=a-long-password stet run --watch

In this example you're both the kennel and Ann, whose dog Biscuit goes off his food.

1. **Set up the kennel.** Open http://127.0.0.1:8081, and sign in with that address and password. Go to "Front desk" and then "Time zone", choose yours, and press "Save". Do this first, since it decides when the kennel's day ends.
2. **Join as Ann.** Open the same address in a private window, and press "Create an account". Enter ann@example.com, the name Ann and a password, and press "Join". No mail is really sent, so copy the code from the terminal that runs the app, and press "Join" again.
3. **Say when to call.** As Ann, press "Add a pet". Enter the name Biscuit and the number 555 010 0199, and press "Add pet". Switch on "Refused meals", set it to 2 in a row, and press "Save conditions".
4. **Book the stay.** Still as Ann, press "Book a stay". Have Biscuit arrive today and go home tomorrow, with breakfast and dinner, and press "Book".
5. **Check him in.** Back in the kennel's window, go to "Front desk". Press "Check in" beside Biscuit, and then "Check in now".
6. **Do the round.** Go to "Daily round", and press "Refused" for his breakfast. Choose "Dinner", and press "Refused" there too. He's now marked "Call due".
7. **Make the call.** Go to "Calls". His card says “Call me if Biscuit refuses 2 meals in a row.”, and shows both meals and Ann's number. Press "I'm calling", so that nobody else rings her, and then "Log the call". Choose "Spoke to the owner", type "Try warm chicken.", and press "Save call".

The list now says "Nobody needs a call". In Ann's window, "My pets" leads to Biscuit's diary, which has both meals and your call. More refusals bring no second call until he has eaten something.

In a real kennel, invite your staff under "People" at the front desk. Any admin can demote or disable another. The server also starts with no settings, but then it has no admin. If an owner misses two calls at least 30 minutes apart, the card offers the pet's backup contact, if it has one. NOTES.md has the rest of the rules.

## Putting mistakes right, and the limits of that
**A slip of the finger can be put right for ten minutes.** If an entry is bad again under a condition less than ten minutes after it was corrected or cleared, earlier calls and attempts cover it as before. The app can't tell a slip from new trouble, so real trouble at that same meal or playtime within those minutes brings no new call, and a slip that's noticed later can ring the owner twice. Until it's put right, the entry covers nothing, so the rest of its run may show as due.

**An entry in the wrong place can be moved,** from its note on the round. It's the same entry, so the calls and attempts about it go with it, which they don't if it's cleared and ticked again elsewhere. If the owner was told of it along with another entry that's still bad, it can't be moved into a run that's due until that call is logged. That only looks at what's due at the time: **a moved, told entry still settles a run that grows around it later.**

**Calls follow the entries as they are now.** So a correction, a clear or a move that joins two runs can cancel a call, and one that splits a run, or takes away the only entry that the owner was told of, can bring a second.

**A tick that wasn't saved leaves a warning,** until it's dismissed or a tick is saved in that place. It's kept in that browser tab, so it outlasts a reload, but closing the tab or signing out loses it.

## What's proved and what's only tested
To check it all, run `stet prove --thorough` and then `stet test --thorough --scripts`.

A rule that's *proved* holds for every request, though data that was saved before the rule was added might break it. One that's *checked on every write* isn't proved, but the server refuses to save anything that breaks it. The rest is *only tested*. Some tests compare the app with the *plain model*, a second, simple version of the rules, on random stays in which entries are ticked in any order, corrected, cleared and moved, and the pet goes out and in.

### Which calls are due
It's proved that:
- Each unbroken run that's long enough calls for one call under each condition, with the right entries behind it. That holds for every kind of condition and meal plan, and when a stay is continued. The call is due until the owner or their backup has been told of any one entry in the run.
- A missing entry neither extends a run nor ends it. Nor does a meal that's thrown up among refusals, or the reverse.
- A call is only about entries that are saved, are bad under its condition, and that the owner hasn't been told of under it.
- An owner who wants a call about a single bad meal or playtime, and hasn't had one under that condition, has a call due about every such entry. No answer, a message left with the backup, or a call about other conditions doesn't change that. This one leaves out "Days without play".
- The staff's list has a card for each pet that's staying and needs a call, with that pet's name and phone number. The card has each reason that's due, with its condition and how each entry went.

The calls that are due are also tested against the plain model. It's only tested that no pet is in the list twice. The list's order, and a card's people, notes, counts, earlier attempts and holder, are only tested too, and so is what the diary shows.

### Logging a call
It's proved that:
- Only staff log a call, as themselves. It has at least one reason, all of its reasons are due, and it's never changed or removed.
- The server picks just the due reasons that look the same as those that the caller ticked, down to their entries' ids, and refuses the call if one is missing.
- Once an owner has been told of an entry, no further call about it is logged under that condition while it stays bad.
- No pet is checked out while a call is due.
- For 15 minutes after someone's latest press, nobody else takes their card or logs a phone call about that pet. Only they, a logged call or a check-out can free it sooner, and a call or a check-out always does.
- A card offers the backup, and a call to them is logged, only if the owner missed two calls, at least 30 minutes apart, about one reason that's still due. If the pet has a backup, the card then always offers them.
- A call to a backup keeps the name and number of that pet's backup at the time, and is never "Told them in person". One that's saved as a message left with the backup never settles a reason.

It's only tested that the picked reasons are the ones that get saved, that others can take a card once it's free, and that a refusal names its holder. It's also only tested that the form asks who was rung, and that a call to a backup who changed after the form was opened is refused.

### Entries, slips and moves
It's proved that:
- Only staff write or move entries, as themselves, during a stay, and they add none for a day that hasn't come. Each is about a playtime or a meal that's on that day's round, from the day that the pet arrived.
- A slip that's put right in under ten minutes brings no second call about that entry, if no entry is moved to or from that place meanwhile.
- A move never loses, doubles or overwrites an entry. The entry has the outcome that the mover saw, and the note that they saw or typed. Its new place was empty, its old one is left empty, no other entry changes, and a refused move changes nothing.
- A moved entry is covered by the same calls and attempts as before.
- The places that are offered for a move are just the stay's empty meals, or its empty playtimes, up to today.
- The server refuses a note, a move or a clear unless the entry has the id that the form sent, and a note unless it has that outcome too. An entry keeps its id when it's corrected or moved.

It's checked on every write that no earlier call covers an entry that's bad again after ten minutes or more, and that a call about one entry never covers a second one as well.

A slip across a move is only tested, and so is refusing just those moves that would take a told entry into a due run. Both are compared with the plain model. It's also only tested that a refused move gives the right reason, that each new entry gets an unused id, and that a form goes on sending the id that it opened with.

### Pets and stays
It's proved that:
- Only its owner can change a pet, its backup or its conditions.
- Owners change no stays but their own bookings. A stay is only booked for a pet that exists, and one that has begun is never removed.
- A pet is checked in for only one stay at a time, and the booked dates of its current and coming stays don't overlap, even at check-in. That leaves out a stay that's over, the days before a stay was continued, and the days by which a pet stays on.
- A check-in on the day of the last check-out never starts a new stay, and one on a later day never continues an old one. Continuing a stay changes no entry or logged call and hides no entry, and earlier days keep their booked meals.
- A check-out changes no entry, and doesn't end the stay before its last one.
- No change of time zone makes today earlier than the latest check-in, or any entry, of a pet that's staying.

It's checked on every write that a pet that has a stay isn't removed, that only staff set someone else's name, and that no account adds pets or bookings past its limits.

It's only tested that a continued stay's later days get the new booking's meals, and that it's the latest of several past stays that's continued. The kennel's date, the time to try a new time zone again, refusing dates in the past, and saving the real dates at check-in and check-out are only tested too.

### Secrets
It's proved that:
- A pet's conditions and profile, including its backup, make no difference to what another owner is sent, or to what that owner's own changes save. This covers the requests about pets, stays and diaries that src/privacy.stet lists, and a test tries all the others, apart from setting a password by a link.
- Looking up a pet or a stay succeeds just for its owner and the staff. The compiler checks that no query opens a pet or a call in another way.

It's only tested that no reply gives away another owner's entries, notes, logged calls or stays, and that owners can't tell who has a card. Signing in and roles are only tested too.

### Everything else
Everything on the page is only tested, including what a form shows and sends, and the example above. So is the rule that every tap on the round is saved, replaced by a later tap there, or shown as not saved, which is tried with random taps, colleagues and network faults. It's only tested that a valid request is accepted and saves what was asked for, and that the app copes with people acting at once, lost replies, restarts and older data.

The proofs assume that Stet's store works as it says. They say nothing of a request that panics, or of how long a reply takes. Those about secrets leave out refusals that come from a check on every write, such as an account's limits.

## The code
- src/runs.stet is the main rule, and src/alerts.stet applies it to a stay. A due call is never saved, but is worked out from the entries each time, so a correction takes effect at once.
- src/entries.stet has the round, with its ticks, notes and clears. src/moves.stet moves an entry, or refuses to. src/incidents.stet keeps track of which incident each bad entry is, and has the ten-minute rule.
- src/phone_calls.stet makes the cards and logs calls, and src/backups.stet says when a backup may be rung.
- src/state.stet has what's saved, and src/ids.stet tells entries and incidents apart, even in older data. src/access.stet says who may see what.
- src/rules.stet says what every change has to follow. It has the time zone's rules, and src/rules/ has a file each for accounts, stays, entries, incidents, calls and cards.
- src/call_rule.stet states what alerts.stet is proved to do, src/call_harms.stet checks that statement from the owner's side, and src/wall_chart.tests is the plain model. src/privacy.stet proves that conditions stay secret.
- site/ is the page. There, site/src/unsaved_taps.stet sends the round's taps and keeps their warnings, and site/src/opened_entry.stet sends a note, a move or a clear.
- share/ has what both sides use, such as a meal's or playtime's `Place` in share/place.stet, and entries and reasons as they're shown in share/shown.stet.
- src/scene.tests has the scene that most tests start from. src/first_call.tests follows the example above, and src/sample_week.tests fills a kennel, for screenshots with `stet eval src/main.stet`.
- test/old_kennel is a data folder from when each call had one reason and was to the owner, which src/old_data.tests opens.

The page uses Stet's look, icons, avatar, data table, tabs, dialogs, toasts, tooltips, combobox and relative times. The data table draws All pets. The cards, the round, the front desk and the diary use lists instead, since they're short, have a fixed order, and hold buttons or notes and not columns to compare. A call's reasons are plain checkboxes, so that they're all in sight. A move's day is a plain select and not a combobox, since it's nearly always one of the first few, and needs no typing. The warnings of unsaved ticks aren't toasts, since the page has to take one away when a later tick is saved, and bring them back after a reload.

## Putting it online
Stet's pages are experimental.

For a hosting service, run `stet release --verify --target x86_64-linux-gnu` and then `stet deploy docker`, which adds a Dockerfile and out/backup. Ship everything in out/, and give it these settings. `stet doc DEPLOY BACKUPS` has the rest.
- HOST=0.0.0.0 serves other machines, and PORT is 8080 by default. HOSTS lists the names that people call it by, separated by commas, such as notes.example.com or a router's nas.lan or nas.fritz.box. The server refuses any other, apart from an address or a local name such as localhost.
- STET_BEHIND_PROXY=https says that a proxy in front of it handles TLS. With no proxy, as on a local network, set it to `none`. Passwords and cookies then travel unencrypted.
- DATA is the folder that it saves in, which has to be on a disk that lasts. After the first start, set DATA_THERE=1, so that it won't start empty if that disk is missing. Back it up with `out/backup --from FOLDER --to NEW_FOLDER`, and never with cp.
- ADMIN_EMAIL and ADMIN_PASSWORD add an admin. Use an address that's yours, since its mail can reset the password. If no admin can sign in, a new address adds another.
- SMTP is the mail relay's HOST:PORT, and SMTP_LOGIN is user:password@HOST if it needs a login. MAIL_FROM is the sender's address, and SITE_URL is where a mail's links lead.
