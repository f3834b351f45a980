# Notes

There are no open questions.

## Rules that always hold

### Who may see and do what
- A **visitor** can only join or sign in.
- An **owner** adds their pets, books their stays and reads their diaries. Only they can change a pet, its backup contact or its conditions. They learn nothing about anyone else's pets, and don't see who has a card.
- **Staff** see every pet, with its conditions and diary, and can book its stays. Only they check pets in and out, write and move entries, take cards and log calls, always in their own name. They can own pets too.
- An **admin** is staff who also gives out roles and sets the kennel's time zone.

### Runs
- A call becomes due when a run of bad entries is as long as the owner's condition asks. That run is then a *reason* on its pet's one card, even after the run has ended.
- One unbroken run calls for only one call under each condition, however long it gets. It's settled while it has any entry that the owner was told of.
- A missing entry neither extends a run nor ends it. Nor does a meal that's thrown up, under "Refused meals", or one that's refused, under "Throwing up". Any other entry that the condition doesn't count ends the run.
- A change of conditions applies at once to the whole of the current stay. A pet has one condition of each kind, so changing its number, or switching it off and on, brings no second call for the same run.

### Calls
- A call has one outcome, one note and at least one reason. It settles only the reasons that its caller saw and ticked. If one of those is no longer due, or what's behind it has changed, nothing is saved.
- Speaking to the owner, leaving them a message, telling them in person or speaking to the backup settles the ticked reasons. No answer, or a message left with the backup, is an attempt at each, and they stay due.
- A logged call is never changed or removed. It keeps its entries as they were and where they were, and the name and number of any backup who was rung.
- No pet is checked out while a call about it is due.

### Taking a card
- "I'm calling" makes a card that person's until 15 minutes after their latest press, also through a restart. It's free sooner if they let it go, any call about the pet is logged, or the pet is checked out.
- While someone has a card, nobody else takes it or logs a phone call about that pet, and the refusal says who has it. Any of the staff can log "Told them in person", or any call on a free card.

### The backup contact
- No call to a backup is logged unless the owner was tried twice, at any number and at least 30 minutes apart, about one reason that's still due. The card offers the backup for just that long. The call may be about any of its reasons, and is never "Told them in person".
- A call to the backup is never logged as one to the owner. So once a card has shown the backup, its form asks "Who was rung?" for as long as that card stays on screen. A form that doesn't ask says that the call is to the owner.

### Stays
- A pet is checked in for only one stay at a time, and a stay that has begun is never removed.
- The booked dates of a pet's current and coming stays don't overlap. One may begin on the day that another ends, but no two begin on the same day.
- A check-in on the date of the pet's last check-out continues that stay, however often that happens. So does one on an earlier date, which takes a change of time zone in between. One on a later date starts afresh.
- A continued stay is one stay, with one diary, and is listed once, from its first day. It loses or changes no entry, run, call or attempt. Its latest booking gives its booked dates, and its meals from that day on. Earlier days keep their meals, and a meal that's ticked at check-in stays on the round, even if it's cleared.
- A change of time zone is refused if it would make today earlier than the latest check-in, or any entry, of a pet that's staying. The refusal says when to try again, by the kennel's present clock.

### Entries
- An entry is filled in, corrected, cleared or moved only while the pet is staying, and is never added for a day that hasn't come. It's about a playtime or a meal on that day's round, from the day that the pet arrived to the day that it went home.
- Every tap on the round is saved, replaced by a later tap there, or shown as not saved. The warning gives the pet, the day, the meal or playtime, what was tapped and why it failed.

### Slips
- An entry is *taken back* under a condition when it's cleared, or corrected to something that the condition doesn't count, as from "Refused" to "Threw up". While it's taken back, no call covers it, and a call whose entries have all been taken back covers nothing, not even the other playtime of a day without play.
- If it's bad again under that condition less than ten minutes after it stopped being so, earlier calls and attempts cover it as before. Any later, it's new trouble.
- If it's corrected and then moved, the ten minutes hold in both places, for whichever is bad again first. A place remembers only one such entry under each condition.

### Moves
- A meal moves to a meal, and a playtime to a playtime, of the same stay. The new place has to be empty, and one that staff could tick now.
- A move never loses, doubles or overwrites an entry, even when two people act at once. The old place is left empty, and a refused move says why and changes nothing.
- A moved entry is the same entry, with its outcome and its note, and is covered by the same calls and attempts and no others. A move takes nothing back, so a bad tick in the old place is new trouble. Two entries are never the same trouble.
- A move is refused if it would take an entry that the owner was told of into a run that's due under that condition, while another bad entry of the same logged reason stays outside that run. The refusal says to log the due call first.

### Open forms
- A note, a move, a clear or a call never lands on an entry other than the one that was opened. An entry is the same one through corrections and moves, until it's cleared. One that's ticked after that is another, even within the ten minutes.
- While a note's entry is cleared or somewhere else, saving, moving and clearing are refused at every press, however alike its replacement is. The form works again once its own entry is moved back.
- If what a form is about has only changed, the next press is refused, and the one after goes through. That goes for saving a note on a corrected entry, where the refusal says what it is now, for moving or clearing an entry whose tick or note changed, and for a call whose reason changed. A call to the backup is refused if the backup changed, and the form asks again who was rung.
- A refusal keeps what was typed.

## Other rules that people will notice

### Days and conditions
- A day has a morning and an afternoon playtime, and the one, two or three meals that were booked. It ends at midnight in the kennel's time zone, which is UTC until an admin sets it.
- A condition's number is from 1 to 14. "Ate some" extends a run of poor meals.
- A day with only one playtime ticked is a day without play if the pet didn't play in that one. It counts once the afternoon is ticked or the day is over, so a quiet morning alone brings no call until midnight, and none if the pet goes home that day.
- A meal that's passed over isn't behind the call, or counted as not recorded. The reason says how many fell between its first and last entries.

### The round
- An entry has one name on it, which is whoever last changed its tick or its note, or moved it. A note that's being typed is saved with a move.
- Warnings of unsaved ticks show at the foot of each screen, newest first, and once each if the same tap fails again. One says "May not be saved" if the server's answer never came.
- If a change of time zone has a stay continued on an earlier date, its entries for the later date count, but can't be corrected or moved until that day comes again.

### Cards and forms
- Reasons that nobody has tried come first, by when their run began, and a card stands where its first reason would. The count beside "Calls" counts cards.
- A card shows each attempt once, in the order that they were logged, for as long as it's about one of the card's reasons. It names those reasons, unless that's all of them. Two under one condition are told apart by where they begin.
- Only a card that's on the list can be taken. If a correction empties it and a reason comes back within the 15 minutes, it's still its holder's.
- A call's form opens with every reason ticked, and the last tick can't be removed. A reason stays ticked while any of its entries is still behind it, in the same place, even if new trouble has joined that run. Otherwise it stays in the form, marked as no longer due, until it's unticked. Any other reason that comes up is unticked, even if it's the same entries in a new place, or new trouble in their old one.
- A call that stops being due while staff are on the phone, as when a colleague logs it or the owner raises its number, can't be logged. So the owner is called again if that run reaches the new number.
- A call's form closes if its pet has no reason left, and a note on today's round closes at midnight. What was typed is quoted in a notice.
- The diary and the recent calls show a call once, with all its reasons, and the owner reads every note. "Calls made" counts only the calls that settled their reasons.

### Pets and bookings
- A pet may have one backup contact, with both a name of up to 100 characters and a phone number.
- A pet can be removed only if it has no stays, and a booking can't begin in the past.
- A check-in that would overlap another of the pet's bookings is refused until staff move or cancel that one, or check in for it. Check-out is never refused for this, so days that are over can overlap a booking.
- Checking in and out moves a stay's dates to the real ones. In between, only the day of going home can change. To undo a check-out, book the pet and check it in again that day.
- An account can have up to 100 pets that have never been checked in, and 600 bookings at a time. Anyone may join, so many accounts can still crowd the front desk. Disabling one leaves its bookings for staff to cancel one by one, and its pets for good.
