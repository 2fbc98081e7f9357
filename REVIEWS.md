# Reviews

## 2027-01-09, at a419527
Four bugs, all on the page. I found no wrong figure, leak or panic in the server.

**Tried on the built server:** visitors, workers and leavers on the managers' routes, odd names, addresses and titles, two managers demoting each other at once, and a restart. With 1,000 people and 100 open briefings, each told to all of them, the slowest call that I timed took 0.3 s.

**Tried on the page,** in scenes, some in Chromium and at a phone's width: double presses, Back, reloads, lost replies and outages, other people's changes under open forms and warnings, a second person on the same browser, an expired invitation, and a drawing of 300 people.

The names below are those of `Firm`, in src/firm.tests.

### Bugs, worst first
1. **After a reload, a telling is recorded for words that were never read out.**
   - Input: nobody has been told Ties. Mo opens "Give this briefing", reads out "Clip on above four meters" and ticks Ann. A second manager corrects that to "two meters". Mo's page reloads, and Mo presses "Record who listened".
   - Right: Mo is told that the words have changed before anything is recorded, since Ann heard the old ones. With no reload, the app does stop that press.
   - Seen, in Chromium: the page comes back with the new words, Ann still ticked, and no notice. The first press records that Mo told Ann. This can only happen to a briefing's first telling.
2. **After a reload, a ticked listener who has changed crew is silently left out.**
   - Input: `Firm("Mo>Di")`. Di opens "Give this briefing", and ticks Ed and Bo. Mo moves Bo from North to South, and Bo stays ticked. Di's page reloads, and Di presses "Record who listened".
   - Right: both are recorded, or Di is told that a tick was lost. README.md says that other people's changes don't silently take away what's being ticked, and both ticks do survive the move alone or a reload alone.
   - Seen, in Chromium: Ed comes back ticked and Bo doesn't, with no notice. The page says "Recorded", and Bo has no telling.
3. **On a phone, "Who told whom" doesn't mark someone who has left.**
   - Input: `Firm("Mo>Fay Fay>Ann")`, and Mo marks Fay as left. Bo opens Ties at a width of 390.
   - Right: Fay is marked "Has left", as NOTES.md says and the wide drawing does.
   - Seen: her row and her dialog say only "Step 1", like those of someone who is counted and could tell Bo. So the tree shows Fay and Ann as covered, under "1 of 5 covered".
4. **The People page misstates who has to hear a briefing.**
   - Input: `Firm.for_north()`, in which Ties is for North alone. Mo opens People.
   - Right: by NOTES.md, a briefing for chosen crews counts only their people. Di, on South, reads "You don't have to hear this one".
   - Seen: "Everyone here has to hear each briefing, unless they've left." A manager who believed it could leave a new hire on no crew, where no such briefing counts them.

### For the owner to decide
I saw each of these. None breaks a written rule, but each could hurt someone.
- **Should a chain have to run forward in time?** Fay tells Ann on Monday, and Mo's telling to Fay is canceled as a mistake. Mo really tells Fay on Friday. The sheet now has Ann as covered, by "Mo > Fay > Ann", and confirmed on Monday, four days before Fay heard it.
- **Should the sheet say when someone was first covered?** If Bo is covered at step 3 and later hears it from Mo, his row has only the later time. He could seem to have worked unbriefed in between.
- **Should "Reopen" ask first?** It takes one press, and discards who was counted at the closing and their crews. Bo was never told, and left after the closing. Reopening and closing again took his row off the sheet, and turned "1 of 6" into "1 of 5".
- **Should a crew's page label private answers?** In a manager's list they look just like shared ones, so one could be read out to the crew. NOTES.md asks this too.
- **Should a second corrected copy close the first?** Correcting the closed original again leaves both corrections open, with no warning. A copy also starts without the original's due date.
- **Should another manager be able to take over a briefing?** If its writer leaves before telling anyone who confirms, nobody can ever pass it on. The page says so, but doesn't point to a corrected copy, which is the only way on.
- **Should a renaming leave a trace?** If a manager swaps Ann's and Bo's names before Ann confirms, the sheet says that Bo is covered and Ann isn't, and "Confirmed as" is empty.
- **Should namesakes be told apart?** Two people of one name on one crew look alike on the sheet. The warning before a cancellation doesn't give even their crew.
- **Should ticks outlast a closed tab?** A reload brings them back, but reopening a closed tab doesn't, and says nothing.

## 2027-01-09, second review, at ca0ff6e
Two new bugs, both on the page, and a second way to reach each of the first review's bugs 1 and 2. The code hasn't changed since that review. I found no wrong figure or panic in the server.

**Tried on the built server:** 300 signed-in people with 21 open briefings, all polling their boards while 280 of them confirmed within 30 s. None was refused, the slowest confirmation took 0.03 s, and the sheet was the same after a kill. I also tried a mail relay that refuses, defers, stalls or is down over a restart, an invited manager, ADMIN_EMAIL set to addresses that are in use or withdrawn, a second server on the same data, and a journal cut short.

**Tried in Chromium, against that server:** two managers in the same answer, briefing or profile, double taps on stacked cards, Back and links out of half-filled forms, namesakes' ticks, a demotion under open screens, a sign-out in another tab, confirming offline, odd dates and addresses, long names, and 1,000 people on a slowed phone. In a scene, ticks outlasted a session that ended during a talk.

The names are again those of `Firm`. Kim is a second manager.

### Bugs, worst first
1. **An answer that was written as private is shared with everyone, after "Keep mine".**
   - Input: `Firm("Mo>Di")`, and Di asks "Can I work at height?" Mo types "Not on your new tablets, Di.", and leaves "Share the question…" unticked. Meanwhile Kim answers "Yes, if clipped on." and shares that. Mo presses "Send the answer", is stopped, and presses "Keep mine" and then "Send the answer".
   - Right: Mo's answer is saved as private, or he's told that the sharing has changed too. README.md says that an answer is shared only when the manager says so, and Kim never saw these words.
   - Seen: the box ticks itself when Kim saves. The notice at the field says only "This changed to “Yes, if clipped on.” while you were editing", nothing marks the box, and "Keep mine" leaves it ticked. Bo can then read "Not on your new tablets, Di."
2. **With no reload, a telling is still recorded for words that were never read out.** This is another way to reach the first review's bug 1.
   - Input: nobody has been told a briefing. Mo opens "Give this briefing", reads out "Clip on above four meters" and ticks Ann. He taps Crews, and then the browser's Back. Before he leaves or while he's away, Kim corrects the words to "two meters". Mo presses "Record who listened".
   - Right: Mo is told that the words have changed before anything is recorded.
   - Seen: the new words, Ann still ticked, and no notice. The first press records that Mo told Ann.
3. **After a reload, a ticked listener who has been renamed is silently left out.** This is another way to reach the first review's bug 2.
   - Input: `Firm("Mo>Di")`. Di opens "Give this briefing", and ticks Ed and Bo. Mo renames Bo to Bob, who stays ticked. Di's page reloads, and Di presses "Record who listened".
   - Right: both are recorded, or Di is told that a tick was lost.
   - Seen: only Ed is recorded, and the page says "Recorded". Bob's crew comes back folded, so Di can't see that the tick has gone. Ticks did survive a reload after a hire, a confirmation, or the renaming of a crew or of someone else.
4. **On a phone, "Who told whom" prints long names on top of each other.**
   - Input: `Firm.for_north("Mo>Fay Fay>Ann Ann?Cy Ann?Di Ann?Ed")`, with the last three named José Antonio Fernández García, María del Carmen Rodríguez López and Mohammed Abdul Rahman Chowdhury. Mo opens Ties at a width of 390.
   - Right: each name can be read beside its own status. This is a phone's only drawing, and names may have 100 characters.
   - Seen: each name wraps over the rows around it, so that none of the three can be read, and "Not counted" is cut off. If Ties is for the whole firm, they fit at 390 and overlap at 360.

### For the owner to decide
I saw each of these. None breaks a written rule, but each could hurt someone.
- **Should a corrected copy be stopped if the original's crews have grown since its form was opened?** Mo starts a copy of a briefing for North, and Kim adds South to the original. Mo saves, with no notice. The original is closed, the copy is for North alone, and South has to hear neither. The edit form does guard against this.
- **Should a corrected briefing say that it was corrected?** The original's screen says only that it's closed, and still has the wrong words under "What to say". Someone who heard them finds a card of the same title that says "You haven't been told yet". The two sign-off sheets have the same title too, and neither has the words or the day that they were written.
- **Should answers follow a corrected copy?** The shared ones leave the crew's page with the original. If a question led to the correction, its answer doesn't show on the asker's board either.
- **Should a mistyped address be correctable?** The only way is "Withdraw the invitation", which takes one press, and a new invitation, which makes a new person. What Gus was told has to be recorded again, and a closed briefing's sheet says for good that he "Left the firm".
- **Should a manager be told that an invitation's mail was refused?** If the relay says that there's no such address, only the server's log has that. The person stays "Invited", is counted, and can't confirm.
- **Should "Bring them back" restore a manager's role without asking?** It takes one press, where "Make a safety manager" asks first, and the menu can't demote someone who has left.
- **Should an arrow pass behind other people?** With "Mo>Fay Fay>Ann Ann>Bo Mo?Bo", Mo's dashed arrow to Bo comes out from behind Ann's box. It looks as if Bo has yet to confirm a telling of Ann's.
