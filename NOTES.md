# Notes

## Open questions
- Should a note's form stay refused if its own entry is moved away and then back? For now it works again, since that's the entry that was opened and not a replacement.

## Rules that always hold

### Who may see and do what
- A **visitor** can only join or sign in.
- An **owner** adds their pets, chooses their conditions, books their stays and reads their diaries. They learn nothing about anyone else's pets.
- **Staff** see every pet, with its conditions and diary. They book stays, check pets in and out, tick off meals and playtimes, take cards and log calls. They can own pets too.
- An **admin** is staff who also gives out roles and sets the kennel's time zone.

### Conditions
- Only its owner can change a pet, its backup contact or its conditions. Staff and admins can't.
- Other owners can't see a pet's conditions or its backup contact.
- A change of conditions applies at once to the whole of the current stay. A pet has one condition of each kind, so changing its number, or switching it off and on, brings no second call for the same run.

### Calls
- A call becomes due when a run of bad entries is as long as the owner's condition asks. That run is then a *reason* on its pet's one card.
- One unbroken run calls for only one call under each condition, however long it gets, and also across stays that continue one another.
- A missing entry neither extends a run nor ends it.
- Nor does a meal that's thrown up, under "Refused meals", or one that's refused, under "Throwing up". Only "Ate it all" or "Ate some" ends those runs.
- An entry is taken back when it's cleared, or corrected to something that the condition doesn't count. While it's taken back, it covers nothing.
- If it's bad again under that condition less than ten minutes after it stopped being so, earlier calls and attempts cover it as before. Any later, it's new trouble.
- A call has one outcome, one note and at least one reason. It settles only the reasons that its caller saw and ticked, all of them or none. The rest stay due.
- Speaking to the owner, leaving them a message or telling them in person settles the ticked reasons. No answer is an attempt at each, and they stay due.
- Only staff log a call, in their own name. If a ticked reason is no longer due, or what's behind it has changed, nothing is saved.
- A logged call is never changed or removed.
- No pet is checked out while a call about it is due.

### Taking a card
- "I'm calling" makes a card that person's until 15 minutes after their latest press, also through a restart.
- While someone has a card, nobody else takes it or logs a phone call about that pet, and the refusal says who has it. Any of the staff can still log "Told them in person".
- A card is free again when its holder lets it go, any call about the pet is logged, the pet is checked out, or the time is up. A free card can be logged without being taken.
- Owners don't see who has a card.

### The backup contact
- A pet may have one, with both a name of up to 100 characters and a phone number.
- No call to a backup is logged unless the owner was tried twice, at least 30 minutes apart, about one reason that's still due. The card offers the backup for just that long, and the call may be about any of its reasons.
- Attempts still count if the owner's number has since changed.
- Speaking to the backup settles the ticked reasons. A message left with the backup, or no answer, is an attempt, and they stay due. "Told them in person" is only for the owner.
- A message left with the backup never settles a reason. So once a card has shown the backup, its form asks "Who was rung?" for as long as that card stays on screen, and a call to a backup who's no longer offered is refused. A form that doesn't ask says that the call is to the owner.
- A call to the backup keeps the name and number that were rung, and shows them wherever it's shown. It isn't saved if the backup changed after the form was opened.

### Stays and entries
- Only staff check a pet in or out, and a stay that has begun is never removed.
- A pet is checked in for only one stay at a time.
- A check-in on the date that the pet was last checked out continues that stay, however many follow one another. So does one on an earlier date, which takes a change of time zone in between. One on a later date starts afresh.
- Continuing a stay loses or changes no entry and no logged call.
- The booked dates of a pet's current and coming stays don't overlap. One may begin on the day that another ends, but no two begin on the same day. A continued stay's booked dates are those of its latest booking.
- Only staff write entries, in their own name, while the pet is staying, and never for a day that hasn't come.
- An entry is about a playtime, a booked meal or one that was ticked before the booking changed, from the day that the pet arrived to the day that it went home.
- A change of time zone is refused if it would make today earlier than the latest check-in, or any entry, of a pet that's staying. The refusal says when to try again, by the kennel's present clock.

### Taps on the round
- Every tap on the round is saved, replaced by a later tap there, or shown as not saved.
- A tick that isn't saved, for any reason, leaves a warning with the pet, the day, the meal or playtime, what was tapped and why it failed. It stays until it's dismissed, or that person saves a tick in that place.

### Moving an entry
- Only staff move an entry, in their own name, while the pet is staying.
- A meal moves to a meal, and a playtime to a playtime, of the same stay. The new place has to be one that staff could tick now, and has to be empty.
- A move never loses, doubles or overwrites an entry, even when two people act at once. The entry keeps its outcome and its note, and its old place is left empty.
- A move is refused, with the reason, if the entry or its note changed after it was opened. A refused move changes nothing.
- A move is refused if it would take an entry that the owner was told of into a run that's due under that condition, while another bad entry of the same logged reason stays outside that run. The refusal says to log the due call first.
- A moved entry is the same entry. The calls and attempts that covered it still do, and no others.
- A call about an entry that was cleared doesn't cover another that's moved into its place.
- A move takes nothing back, so a bad tick in the old place is new trouble. Two entries are never the same trouble.
- A move doesn't cut short the ten minutes of an entry that was taken back. If it's corrected and then moved, they hold in both places, for whichever is bad again first. A place remembers only one such entry under each condition.

### Open forms
- A note, a move, a clear or a call never lands on an entry other than the one that was opened. An entry is the same one through corrections and moves, until it's cleared.
- Once a note's entry has been moved away or cleared, saving, moving and clearing are refused at every press, however alike its replacement is, and what's typed is kept.
- If it was only corrected, saving is refused once, saying what it is now.
- In a call's form, new trouble in a moved entry's old place is unticked, and the moved reason is shown as when that place stays empty.

## Other rules that people will notice
- A day has a morning and an afternoon playtime, and the one, two or three meals that were booked. It ends at midnight in the kennel's time zone, which is UTC until an admin sets it.
- Under "Poor meals", "Days without play" and "Distress", any entry that isn't counted ends the run. "Ate some" extends a run of poor meals.
- A meal that's passed over isn't behind the call, or counted as not recorded. The call's reason says how many fell between its first and last entries. Correcting "Refused" to "Threw up", or the reverse, takes that entry back.
- A day with only one playtime ticked is a day without play if the pet didn't play in that one. It counts once the afternoon is ticked or the day is over, so a quiet morning alone brings no call until midnight, and none if the pet goes home that day.
- Staff can fill in, correct or clear an entry until check-out. A run stays settled while it has any entry that the owner was told about.
- A call whose entries have all been taken back covers nothing, so a new run brings a new call. That goes for a day without play too, even if its other playtime was filled in after the call.
- Warnings of unsaved ticks show at the foot of each screen, newest first, and once each if the same tap fails again. They belong to their browser tab, so they outlast a reload, but not a sign-out or closing it. One says "May not be saved" if the server's answer never came.
- An entry has one name on it, which is whoever last changed its tick or its note, or moved it.
- A note that's being typed is saved with the move, and stays in the form if the move is refused. A move that's refused because the entry changed can be made by pressing again, once they've had a look.
- Unless its move is refused, an entry that the owner was told of settles whichever run it's moved into. If it was the only such entry in the run that it left, that run can become due. Moving or clearing the good entry between two runs joins them, so a call about one settles both.
- A logged call keeps its entries as they were at the time, and where they were. The owner reads it, and every note, in the diary.
- Reasons that nobody has tried come first, by when their run began, and a card stands where its first reason would. The count beside "Calls" counts cards. A reason stays due even if its run has since ended.
- A card shows each attempt once, in the order that they were logged, for as long as it's about one of the card's reasons. It names those reasons, unless that's all of them. Two under one condition are told apart by where they begin.
- The form opens with every reason ticked, and the last tick can't be removed. A reason that becomes due while it's open isn't ticked. One that stops being due stays in the form, marked, until it's unticked. So does one whose entries have all been moved, which is listed again, unticked, from its new place.
- An entry that's cleared and ticked again while a call's form is open is another entry to that form, even within the ten minutes. A reason stays ticked while any of its entries is still behind it, in the same place, even if new trouble has joined that run.
- If two people log the same reason on a free card, the second is told that it's no longer due.
- The diary and the recent calls show a call once, with all its reasons. "Calls made" counts each call that settled its reasons, so not a message left with the backup.
- Calls that an older release logged stay separate, each with one reason, and were to the owner.
- Only a card that's on the list can be taken. If a correction empties it and a reason comes back within the 15 minutes, it's still its holder's.
- A call that's refused because what's behind it changed can be saved at the next press. One that's refused because the backup changed asks again who was rung. A change of backup doesn't stop a call to the owner from being saved.
- A call that stops being due while staff are on the phone, as when the owner raises its number, can't be logged. So they're called again if that run reaches the new number.
- A call's form closes if its pet has no reason left, and a note on today's round closes at midnight. What was typed is quoted in a notice.
- A condition's number is from 1 to 14.
- A booking can't begin in the past.
- A check-in that would overlap another of the pet's bookings is refused until staff move or cancel that one, or check in for it. Check-out is never refused for this, so days that are over can overlap a booking.
- Checking in and out moves a stay's dates to the real ones. In between, only the day of going home can change. To undo a check-out, book the pet and check it in again that day.
- A continued stay is listed once, from its first day, with one diary and its latest booking's meals. That booking is no longer listed apart. Its runs, calls and unanswered attempts carry over, and its entries can be corrected until the next check-out.
- The new booking gives the day of going home, and the meals from that day on. Earlier days keep theirs. A meal that's ticked at check-in stays on the round even if the new booking lacks it, and can be cleared and ticked again.
- If a change of time zone has a stay continued on an earlier date, its entries for the later date count, but can't be corrected or moved until that day comes again.
- Back-to-back stays that an older release saved apart stay apart, and only the last can be continued.
- A pet can be removed only if it has no stays.
- An account can have up to 100 pets that have never been checked in, and 600 bookings at a time. Anyone may join, so many accounts can still crowd the front desk. Disabling one leaves its bookings for staff to cancel one by one, and its pets for good.
