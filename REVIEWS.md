# Reviews

## 2027-01-08, of 48f9beb

### What was tried
- **Through the page, in scenes:** moving an entry twice, there and back, offline, with late and lost replies, across midnight, and while a colleague changes it. Logging a call while its entries move. A card's attempts and backup through slips and a restart. Quick taps, odd text, odd numbers and addresses, random presses, and a phone's width.
- **Strangers:** another owner at a pet's, a diary's and the staff's screens, and staff re-inviting or deleting accounts that aren't theirs to touch.
- **Size:** one call about a 31-day stay with five conditions, every entry bad, and a 500-character note on each.
- **The built server:** 100 pets, six moves at once on each, six logs of one call at once, a visitor, and a restart.

No entry was lost or doubled, nothing leaked, and nothing panicked or was slow.

### Bugs
All three start alike. It's March 5, and Biscuit has been staying since March 1, with breakfast and dinner. The condition is one meal thrown up. Kim has ticked March 4's dinner as "Ate it all", and March 5's breakfast as "Threw up", with no note. That one belongs to March 4's breakfast. Sam and Kim are staff.

**1. A note is saved on a different entry, with no warning.**
- Input: Sam opens the note of March 5's breakfast, and types "Yellow foam, twice." Kim moves that entry to March 4's breakfast, and 20 seconds later ticks March 5's breakfast as "Ate it all". Another 20 seconds later, Sam presses Save.
- Right answer: the note goes with the entry that Sam opened, or the save is refused and his text is kept, as it is if the place is still empty. A moved entry is "the same entry in a new place", and no owner should read of vomit under a meal that went well.
- What it did: the form showed no change, and saved. The owner's diary has March 5's breakfast as "Ate it all", “Yellow foam, twice.”, "Last saved by sam". The meal that was thrown up has no note.

**2. A call settles trouble that its caller never saw, and leaves due what they rang about.**
- Input: Sam opens "Log the call", with its one reason ticked, and chooses "Spoke to the owner". Kim moves the entry to March 4's breakfast, and 20 seconds later ticks March 5's breakfast as "Threw up", since that one came up too. Another 20 seconds later, Sam presses "Save call".
- Right answer: nothing is saved, and the new reason isn't ticked. NOTES.md says that a call "settles only the reasons that its caller saw and ticked", that a reason that becomes due while the form is open isn't ticked, and that "a bad tick in the old place is new trouble".
- What it did: the form showed the new reason as ticked and the moved one as unticked, and said "The call is logged." The second vomit counts as told, and the card asks for another call about the first.

**3. A move takes a different entry from the one that was opened.**
- Input: Sam opens March 5's breakfast, presses "Move this entry", and chooses March 3's dinner. His tab is then hidden, or offline, while Kim moves the entry to March 4's breakfast and ticks March 5's breakfast as "Threw up". He comes back, and a minute later presses Move.
- Right answer: it's refused, since the entry "changed after it was opened". Of two people who move one entry, just one does (the ticket's case 6). It is refused if Sam's page saw the place empty in between.
- What it did: it said "Moved to Mar 3 · Dinner." Today's vomit is now two days old, March 5's breakfast is empty, and the card's two reasons have become one.

### For the owner to decide
Each of these follows README.md or NOTES.md, and was seen.
- **Should one move be able to cancel a call about several entries that nobody was told of?** The condition is two refused. The owner is told of March 1's two refusals. March 2's breakfast is eaten, and five refusals from March 3 to 5 bring a card. Moving March 1's breakfast to March 2's dinner takes the card away with no warning, and the pet can be checked out. So does clearing March 2's breakfast.
- **Should a quiet morning count on the day that a pet goes home?** The condition is one day without play, and the only playtime is "Distressed". The pet can be checked out, and no call ever comes.
- **Should staff be able to log a call that stopped being due while they made it?** If the owner raises two refusals to three during the call, it can't be logged. The next refusal has them rung again about the same run.
- **Are these second calls acceptable?** One comes if a slip is put right after ten minutes, or if the one refusal that the owner was told of is corrected to "Threw up" and its run goes on. One also comes in the case that's open in NOTES.md. The other way round, real trouble at the same meal within the ten minutes brings none.
- **Should disabling an account take its bookings off the desk?** Anyone may join. One account put 600 bookings under "Expected this week", and they stayed after it was disabled, to be canceled one by one.
