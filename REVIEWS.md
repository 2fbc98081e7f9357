# Reviews

## 2027-01-09, at a419527
Four bugs, all on the page. I found no wrong figure, leak or panic in the server.

**Tried on the built server:** visitors, workers and leavers on the managers' routes, odd names, addresses and titles, two managers demoting each other at once, and a restart. With 1,000 people and 100 open briefings, each told to all of them, the slowest call that I timed took 0.3 s.

**Tried on the page,** in scenes, some in Chromium and at a phone's width: double presses, Back, reloads, lost replies and outages, other people's changes under open forms and warnings, a second person on the same browser, an expired invitation, and a drawing of 300 people.

The names below are those of `Firm`, in src/firm.tests.

### Bugs, worst first
1. **After a reload, a telling is recorded for words that were never read out.**
   - Input: nobody has been told Ties. Mo opens "Give this briefing", reads out "Clip on above four meters" and ticks Ann. A second manager corrects that to "two meters". Mo's page reloads, and Mo presses "Record who listened".
   - Right: Mo is told that the words have changed before anything is recorded, since Ann heard the old ones. With no reload, the app does stop that press.
   - Seen, in Chromium: the page comes back with the new words, Ann still ticked, and no notice. The first press records that Mo told Ann. This can only happen to a briefing's first telling.
2. **After a reload, a ticked listener who has changed crew is silently left out.**
   - Input: `Firm("Mo>Di")`. Di opens "Give this briefing", and ticks Ed and Bo. Mo moves Bo from North to South, and Bo stays ticked. Di's page reloads, and Di presses "Record who listened".
   - Right: both are recorded, or Di is told that a tick was lost. README.md says that other people's changes don't silently take away what's being ticked, and both ticks do survive the move alone or a reload alone.
   - Seen, in Chromium: Ed comes back ticked and Bo doesn't, with no notice. The page says "Recorded", and Bo has no telling.
3. **On a phone, "Who told whom" doesn't mark someone who has left.**
   - Input: `Firm("Mo>Fay Fay>Ann")`, and Mo marks Fay as left. Bo opens Ties at a width of 390.
   - Right: Fay is marked "Has left", as NOTES.md says and the wide drawing does.
   - Seen: her row and her dialog say only "Step 1", like those of someone who is counted and could tell Bo. So the tree shows Fay and Ann as covered, under "1 of 5 covered".
4. **The People page misstates who has to hear a briefing.**
   - Input: `Firm.for_north()`, in which Ties is for North alone. Mo opens People.
   - Right: by NOTES.md, a briefing for chosen crews counts only their people. Di, on South, reads "You don't have to hear this one".
   - Seen: "Everyone here has to hear each briefing, unless they've left." A manager who believed it could leave a new hire on no crew, where no such briefing counts them.

### For the owner to decide
I saw each of these. None breaks a written rule, but each could hurt someone.
- **Should a chain have to run forward in time?** Fay tells Ann on Monday, and Mo's telling to Fay is canceled as a mistake. Mo really tells Fay on Friday. The sheet now has Ann as covered, by "Mo > Fay > Ann", and confirmed on Monday, four days before Fay heard it.
- **Should the sheet say when someone was first covered?** If Bo is covered at step 3 and later hears it from Mo, his row has only the later time. He could seem to have worked unbriefed in between.
- **Should "Reopen" ask first?** It takes one press, and discards who was counted at the closing and their crews. Bo was never told, and left after the closing. Reopening and closing again took his row off the sheet, and turned "1 of 6" into "1 of 5".
- **Should a crew's page label private answers?** In a manager's list they look just like shared ones, so one could be read out to the crew. NOTES.md asks this too.
- **Should a second corrected copy close the first?** Correcting the closed original again leaves both corrections open, with no warning. A copy also starts without the original's due date.
- **Should another manager be able to take over a briefing?** If its writer leaves before telling anyone who confirms, nobody can ever pass it on. The page says so, but doesn't point to a corrected copy, which is the only way on.
- **Should a renaming leave a trace?** If a manager swaps Ann's and Bo's names before Ann confirms, the sheet says that Bo is covered and Ann isn't, and "Confirmed as" is empty.
- **Should namesakes be told apart?** Two people of one name on one crew look alike on the sheet. The warning before a cancellation doesn't give even their crew.
- **Should ticks outlast a closed tab?** A reload brings them back, but reopening a closed tab doesn't, and says nothing.
