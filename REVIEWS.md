# Reviews

## 2027-01-08, of 48f9beb

### What was tried
- **Through the page, in scenes:** moving an entry twice, there and back, offline, with late and lost replies, across midnight, and while a colleague changes it. Logging a call while its entries move. A card's attempts and backup through slips and a restart. Quick taps, odd text, odd numbers and addresses, random presses, and a phone's width.
- **Strangers:** another owner at a pet's, a diary's and the staff's screens, and staff re-inviting or deleting accounts that aren't theirs to touch.
- **Size:** one call about a 31-day stay with five conditions, every entry bad, and a 500-character note on each.
- **The built server:** 100 pets, six moves at once on each, six logs of one call at once, a visitor, and a restart.

No entry was lost or doubled, nothing leaked, and nothing panicked or was slow.

### Bugs
All three start alike. It's March 5, and Biscuit has been staying since March 1, with breakfast and dinner. The condition is one meal thrown up. Kim has ticked March 4's dinner as "Ate it all", and March 5's breakfast as "Threw up", with no note. That one belongs to March 4's breakfast. Sam and Kim are staff.

**1. A note is saved on a different entry, with no warning.**
- Input: Sam opens the note of March 5's breakfast, and types "Yellow foam, twice." Kim moves that entry to March 4's breakfast, and 20 seconds later ticks March 5's breakfast as "Ate it all". Another 20 seconds later, Sam presses Save.
- Right answer: the note goes with the entry that Sam opened, or the save is refused and his text is kept, as it is if the place is still empty. A moved entry is "the same entry in a new place", and no owner should read of vomit under a meal that went well.
- What it did: the form showed no change, and saved. The owner's diary has March 5's breakfast as "Ate it all", “Yellow foam, twice.”, "Last saved by sam". The meal that was thrown up has no note.

**2. A call settles trouble that its caller never saw, and leaves due what they rang about.**
- Input: Sam opens "Log the call", with its one reason ticked, and chooses "Spoke to the owner". Kim moves the entry to March 4's breakfast, and 20 seconds later ticks March 5's breakfast as "Threw up", since that one came up too. Another 20 seconds later, Sam presses "Save call".
- Right answer: nothing is saved, and the new reason isn't ticked. NOTES.md says that a call "settles only the reasons that its caller saw and ticked", that a reason that becomes due while the form is open isn't ticked, and that "a bad tick in the old place is new trouble".
- What it did: the form showed the new reason as ticked and the moved one as unticked, and said "The call is logged." The second vomit counts as told, and the card asks for another call about the first.

**3. A move takes a different entry from the one that was opened.**
- Input: Sam opens March 5's breakfast, presses "Move this entry", and chooses March 3's dinner. His tab is then hidden, or offline, while Kim moves the entry to March 4's breakfast and ticks March 5's breakfast as "Threw up". He comes back, and a minute later presses Move.
- Right answer: it's refused, since the entry "changed after it was opened". Of two people who move one entry, just one does (the ticket's case 6). It is refused if Sam's page saw the place empty in between.
- What it did: it said "Moved to Mar 3 · Dinner." Today's vomit is now two days old, March 5's breakfast is empty, and the card's two reasons have become one.

### For the owner to decide
Each of these follows README.md or NOTES.md, and was seen.
- **Should one move be able to cancel a call about several entries that nobody was told of?** The condition is two refused. The owner is told of March 1's two refusals. March 2's breakfast is eaten, and five refusals from March 3 to 5 bring a card. Moving March 1's breakfast to March 2's dinner takes the card away with no warning, and the pet can be checked out. So does clearing March 2's breakfast.
- **Should a quiet morning count on the day that a pet goes home?** The condition is one day without play, and the only playtime is "Distressed". The pet can be checked out, and no call ever comes.
- **Should staff be able to log a call that stopped being due while they made it?** If the owner raises two refusals to three during the call, it can't be logged. The next refusal has them rung again about the same run.
- **Are these second calls acceptable?** One comes if a slip is put right after ten minutes, or if the one refusal that the owner was told of is corrected to "Threw up" and its run goes on. One also comes in the case that's open in NOTES.md. The other way round, real trouble at the same meal within the ten minutes brings none.
- **Should disabling an account take its bookings off the desk?** Anyone may join. One account put 600 bookings under "Expected this week", and they stayed after it was disabled, to be canceled one by one.

## 2027-01-08, second review, of 42dcdca

The code is the same as above, so those three bugs stand. This review looked elsewhere.

### What was tried
- **Forms, in scenes:** the call form's "Who was rung?" in each order, and as the backup's offer ends. Conditions and a backup edited from two devices. Reload, Back, Escape and double clicks with typing unsaved. Odd phone numbers, and a booking to the year 9999.
- **The round and the desk:** taps that are refused, offline or just after midnight, a device in a far time zone, a check-in by mistake, and a stay continued with fewer meals.
- **Accounts:** staff who are demoted or disabled with a screen open, an owner signing in over their session, and joining with an invited address. On the built server, two admins demoting or disabling each other at once, 325 times, and writes from another site.
- **Saved data, on the built server:** a folder written by the first release (522ddf2), with its entries then moved and corrected. Eight kills during writes, a file cut short, a second server on the same folder, and choosing each of the 598 time zones.
- **Size:** one owner with 120 pets staying, and a year's stay with every entry bad and 368 reasons on its card.

Nothing that was saved was lost, nothing leaked or panicked, and an admin was always left.

### Bugs
It's March 5, and Biscuit has been staying since March 1, with breakfast and dinner. The conditions are two refused, and one meal thrown up. Ann is the owner, and Sam and Kim are staff.

**1. A message left with the backup is logged as one to the owner, and settles the call.**
- Input: both of March 1's meals are refused, and Ann has missed two calls, 30 minutes apart. So the card offers her backup, Jo. Sam presses "I'm calling" and "Log the call", and the form asks "Who was rung?". He rings Jo before he answers that, and meanwhile Ann removes Jo as her backup. 20 seconds later he chooses "Left a message", types "Voicemail at Jo's." and presses "Save call".
- Another way in: the card also has March 5's breakfast, thrown up. While Sam rings Jo, Kim corrects March 1's dinner to "Ate some". Sam then opens the form, and fills it in as above.
- Right answer: the reason stays due. NOTES.md says that a message left with the backup "is an attempt, and they stay due", and that a call to the backup "isn't saved if the backup changed after the form was opened". If Sam has already chosen Jo when the offer ends, the save is refused.
- What it did: "Who was rung?" was gone with no word of why, and nothing else in "Left a message" says who it's for. It said "The call is logged." and "Nobody needs a call", and Biscuit could be checked out. Ann was never told, but her diary counts one call made, and shows it as a call to her. A logged call can't be put right.

**2. A refused tick loses its warning at the tap for the next pet.**
- Input: Sam is going down the round on a slow connection. He taps "Threw up" for Biscuit's breakfast, which takes 1.5 seconds to arrive, and meanwhile Kim ticks it as "Ate it all". Sam taps the next pet's breakfast 1.52 seconds after his first tap. Times up to 2.5 seconds did the same.
- Right answer: Sam is told that Biscuit's tick wasn't saved, for long enough to read it. If his second tap comes at 1.4 seconds, the notice does stay.
- What it did: "Someone else has just changed that entry" showed for 0.02 seconds, without naming the pet, and his tap took it away. Biscuit's row went to "Ate it all", with no other sign. The vomit isn't recorded, and no call is due.
- It needs no race: if Kim ticked it five minutes earlier, while Sam had the round open, his correction is refused at once. That notice also goes at his next tap.

### For the owner to decide
Each of these was seen, and follows NOTES.md or isn't ruled out by it.
- **Should an open round turn to the new day by itself?** Sam has March 5's dinner open at 23:59:50. Fifteen seconds later the same buttons are March 6's breakfast, with only the heading and the tab to show it, and his "Refused" is saved there.
- **Should a check-in by mistake be possible to undo?** Checking in a booking for March 6 to 12 on March 1, and then out again, leaves a day visit in the pet's history. The booking is gone, and its owner isn't told.
- **Should a continued stay keep that day's earlier meals if they aren't ticked yet?** A pet on three meals is checked out, and in again for "Dinner only". That morning's breakfast can then never be ticked as "Threw up", though staff often write up the round afterward.
- **Should a run carry over one night at home?** The condition is two refused. A pet refuses its last meal, goes home, comes back the next day and refuses its first. No call comes. A dog that comes for day care, with one meal a day, can never meet that condition.
