# Notes

## Open questions
- **What if a pet is checked in on an earlier date than its last check-out?** That takes a change of time zone in between. Today it continues the stay, since starting afresh could miss a call. Its entries for the later date count, but can't be corrected until that day comes again.

## Rules that always hold

### Who may see and do what
- A **visitor** can only join or sign in.
- An **owner** adds their pets, chooses their conditions, books their stays and reads their diaries. They learn nothing about anyone else's pets.
- **Staff** see every pet, with its conditions and diary. They book stays, check pets in and out, tick off meals and playtimes, and log calls. They can own pets too.
- An **admin** is staff who also gives out roles and sets the kennel's time zone.

### Conditions
- Only its owner can change a pet or its conditions. Staff and admins can't.
- Other owners can't see a pet's conditions.
- A change of conditions applies at once to the whole of the current stay. A pet has one condition of each kind, so changing its number, or switching it off and on, brings no second call for the same run.

### Calls
- A call becomes due when a run of bad entries is as long as the owner's condition asks.
- One unbroken run calls for only one call under each condition, however long it gets, and also across stays that continue one another.
- A missing entry neither extends a run nor ends it.
- Nor does a meal that's thrown up, under "Refused meals", or one that's refused, under "Throwing up". Only "Ate it all" or "Ate some" ends those runs.
- An entry is taken back when it's cleared, or corrected to something that the condition doesn't count. While it's taken back, it covers nothing.
- If it's bad again under that condition less than ten minutes after it stopped being so, earlier calls and attempts cover it as before. Any later, it's new trouble.
- An unanswered call is logged, and the call stays due. Speaking to the owner, leaving a message or telling them in person settles it.
- Only staff log a call, in their own name, and only one that's due.
- A logged call is never changed or removed.
- No pet is checked out while a call about it is due.

### Stays and entries
- Only staff check a pet in or out, and a stay that has begun is never removed.
- A pet is checked in for only one stay at a time.
- A check-in on the date that the pet was last checked out continues that stay, however many follow one another. One on a later date starts afresh.
- Continuing a stay loses or changes no entry and no logged call.
- The booked dates of a pet's current and coming stays don't overlap. One may begin on the day that another ends, but no two begin on the same day. A continued stay's booked dates are those of its latest booking.
- Only staff write entries, in their own name, while the pet is staying, and never for a day that hasn't come.
- An entry is about a playtime, a booked meal or one that was ticked before the booking changed, from the day that the pet arrived to the day that it went home.
- A change of time zone is refused if it would make today earlier than the latest check-in, or any entry, of a pet that's staying. The refusal says when to try again, by the kennel's present clock.

## Other rules that people will notice
- A day has a morning and an afternoon playtime, and the one, two or three meals that were booked. It ends at midnight in the kennel's time zone, which is UTC until an admin sets it.
- Under "Poor meals", "Days without play" and "Distress", any entry that isn't counted ends the run. "Ate some" extends a run of poor meals.
- A meal that's passed over isn't behind the call, or counted as not recorded. The call's card says how many fell between its first and last entries. Correcting "Refused" to "Threw up", or the reverse, takes that entry back.
- A day with only one playtime ticked is a day without play if the pet didn't play in that one. It counts once the afternoon is ticked or the day is over, so a quiet morning alone brings no call until midnight, and none if the pet goes home that day.
- Staff can fill in, correct or clear an entry until check-out. A run stays settled while it has any entry that the owner was told about.
- A call whose entries have all been taken back covers nothing, so a new run brings a new call. That goes for a day without play too, even if its other playtime was filled in after the call.
- An entry has one name on it, which is whoever last changed its tick or its note.
- A logged call keeps its entries as they were at the time. The owner reads it, and every note, in the diary.
- The list of calls puts those that nobody has tried first, by when their run began. A call stays due even if its run has since ended.
- Nothing reserves a call while someone is dialing. If two people log the same one, the second is told that it's no longer due.
- A call that stops being due while staff are on the phone, as when the owner raises its number, can't be logged. So they're called again if that run reaches the new number.
- A call's form closes if its run's first entry changes, and a note on today's round closes at midnight. What was typed is quoted in a notice.
- A condition's number is from 1 to 14.
- A booking can't begin in the past.
- A check-in that would overlap another of the pet's bookings is refused until staff move or cancel that one, or check in for it. Check-out is never refused for this, so days that are over can overlap a booking.
- Checking in and out moves a stay's dates to the real ones. In between, only the day of going home can change. To undo a check-out, book the pet and check it in again that day.
- A continued stay is listed once, from its first day, with one diary and its latest booking's meals. That booking is no longer listed apart. Its runs, calls and unanswered attempts carry over, and its entries can be corrected until the next check-out.
- The new booking gives the day of going home, and the meals from that day on. Earlier days keep theirs. A meal that's ticked at check-in stays on the round even if the new booking lacks it, and can be cleared and ticked again.
- Back-to-back stays that an older release saved apart stay apart, and only the last can be continued.
- A pet can be removed only if it has no stays.
- An account can have up to 100 pets that have never been checked in, and 600 bookings at a time. Anyone may join, so many accounts can still crowd the front desk. Disabling one leaves its bookings for staff to cancel one by one, and its pets for good.
