# Notes

## Open questions for the owner
None.

## Rules that must always hold
### Who may see and do what
- A **visitor** sees only the sign-in form. Nobody has an account unless a safety manager invited them.
- A **worker** sees every briefing, who told whom, and who is covered. They confirm what they were told, pass on what they've been briefed on, and ask questions.
- A **foreman** is a worker who also has their own crew's page, which shows who is uncovered and who could tell them.
- A **safety manager** also writes, corrects and closes briefings, answers questions, downloads sign-off sheets, has every crew's page, and looks after people and crews. Nobody else can do those things.
- Only safety managers see email addresses.

### Tellings
- A telling counts only once its listener confirms it.
- Nobody can confirm for someone else, not even a safety manager.
- The name under which someone confirmed never changes, even when they're renamed or the telling is canceled.
- Nobody can record a telling in someone else's name, or to themselves.
- Nobody can be told a briefing that they wrote, or be told any once they've left.
- A person's step is the length of their shortest confirmed chain to the manager. They're covered if that's three or fewer.
- Only someone who is covered can pass a briefing on, and not from step 3.
- Canceling a telling uncovers exactly those who are left without a chain of three steps or fewer. It never covers anyone.
- Only its teller, its listener or a safety manager can cancel a telling.
- A telling is recorded for just the people who were ticked and still work here, and never for changed words without a warning.
- One person's ticks never show for another.
- A telling is never erased or rewritten, and a canceled one stays canceled.
- Nobody has two tellings of one briefing from the same teller, unless the earlier one was canceled.

### Briefings
- A briefing's words never change once a telling of it has been recorded.
- Saving a corrected copy closes the original in the same step, however many are uncovered. If the copy is refused, the original stays open, and one that's already closed stays as it is.
- A briefing is never erased, and its writer never changes.
- A closed briefing takes no new tellings, confirmations or questions. Nobody can cancel its tellings or say "I didn't hear it", not even a safety manager.
- Nobody's cover changes while a briefing is closed.
- A closed briefing counts just the people who had to hear it when it was closed, and keeps which crew each was on, whoever comes, goes or moves, until it's reopened.
- Nobody's leaving, and no closing or reopening, takes a person with a confirmed, uncanceled telling off the sign-off sheet.

### Who has to hear a briefing
- A briefing is for the whole firm, or for at least one chosen crew. A removed crew can't be newly chosen.
- While it's open, it counts whoever is on a chosen crew today, or everyone who works here if it's for the whole firm. It never counts its writer. Every count of covered and uncovered people is of those alone.
- Anyone who works here can read it, be told it, confirm, ask and pass it on, whether or not it counts them.
- Once a briefing has been told, no edit of it excuses anyone from hearing it, even if that telling is canceled.
- A closed briefing's choice of crews doesn't change.
- Changing a briefing's crews, or moving someone between crews, never changes anyone's step.
- A crew's page misses nobody on it who has to hear an open briefing and is uncovered, and lists nobody else as uncovered.

### Questions
- Only someone who has been told a briefing can ask about it, and only in their own name.
- Only the asker and the safety managers can tell who asked a question.
- Nobody else can read a question until a safety manager shares it, with its answer.
- An answer is shared only if the manager who sent those words chose to share them.
- An answer on a crew's page is the latest answer to that question, under the briefing that it was asked about.
- Asking or answering never changes whom a crew's page lists as uncovered, or suggests as a teller.

## Other rules that a user would notice
- "The manager" is whoever wrote the briefing. Another safety manager has to be told like anyone else. If the writer leaves, their chains still count, but nobody new can get to step 1.
- A briefing's words are never hidden from a worker. Reading them just doesn't count as being briefed.
- "The whole firm" is the default, and is what briefings from before crews could be chosen are for. It includes people who join while the briefing is open, and people who are on no crew. So it's more than ticking every crew, and a told briefing can't go back from it.
- Each card and briefing screen says whom it's for, with the crews under today's names, in order of name. A removed crew is "East (removed)", and a new crew of that name is a different one.
- A removed crew can't be taken off a briefing that's been told, any more than another can. If a crew is removed while it's newly ticked in a form, saving is refused until it's unticked.
- A refused edit saves nothing, and stays in the form. A closed briefing's due date can still change.
- A crew's page lists only the open briefings that are for that crew or the whole firm.
- Under each of those, "Questions and answers" lists the answered questions that the reader may read, in full, without names or times, even if the whole crew is covered. With none, there's no heading.
- In that list, questions from someone who is on the crew today come first, marked "From this crew", if the reader may know who asked. The rest follow, and include a leaver's. Each group is in the order asked.
- In that list, each unshared answer is labeled "Private: don't read out". A foreman gets only their own questions and the shared ones.
- That list shows five at most. Then a link such as "and 2 more" opens the briefing's Questions tab. It counts only answered questions that the reader may read.
- On a worker's or foreman's board, open briefings for other crews come last, under "For other crews". A manager's board and the Closed page keep one list.
- Someone whom an open briefing doesn't count, and who is uncovered, reads "You don't have to hear this one". If they have a telling to confirm, they're only asked to confirm it, even if it wouldn't cover them.
- Where a teller ticks listeners, the chosen crews come first, and the teller's own crew leads its half of the list. The others are called "not counted", and never uncovered.
- Ticks come back on the same people after a reload or Back, whatever their names and crews are by then, and their crews unfold. They last until they're recorded, or the teller presses Cancel, signs out, closes the tab, or starts again by "Give this briefing".
- If the title or words differ from those under which any tick was made, the first press records nothing, and says that the words have changed. The ticks stay, and the next press records them. Words are read out before anyone is ticked, so a press is also stopped if they changed on the open screen before a tick.
- Someone who works here and isn't counted is drawn only if they're in an uncanceled telling, and is marked "Not counted". The writer is always drawn, without that mark. A leaver who isn't counted is drawn only as a teller, and is marked "Has left".
- On a phone, from 360 pixels wide, each row of "Who told whom" has the whole name, with the status, marks and crew that the wide drawing gives. A person's dialog has their status and marks too, and the page doesn't scroll sideways.
- A listener may confirm after their teller loses their chain, and is warned that it won't cover them. It starts to count if the teller gets back to step 2 or nearer.
- A manager can't set anyone's password or confirm for them. They're trusted to choose the address that an invitation goes to, to rename people, and to demote or disable another manager.
- Namesakes are told apart only by their crew.
- There's no limit on questions, and none can be removed.
- Someone who is already covered can be told again, by someone else. That may shorten their chain, and gives them a second one to fall back on.
- The tellers who are suggested are those on the same crew. If there are none, it's the eight from elsewhere who are nearest the manager.
- A listener can ask a question before they confirm. A shared answer is shown to tellers beside the words.
- Once a manager has begun an answer, by typing, ticking or pressing "Edit the answer", nobody else's save changes their form. If the saved words or sharing have changed, sending saves nothing and shows the other answer, until they choose. "Keep mine" keeps their words and their sharing, and "Use theirs" takes both of the other's. Neither sends it.
- A listener who says "I didn't hear it" cancels that telling. The teller can record a new one.
- Before a telling is canceled, the app names everyone who works here and would lose their cover, counted or not. If those people change meanwhile, even for others of the same name, it asks again.
- A correction that's being typed when the first telling is recorded can't be saved. It stays in its fields, to be pasted into a corrected copy.
- A corrected copy's form says beforehand that it closes the original. The copy starts with nobody told, and its writer is whoever saved it. Its form starts with the original's crews, which can be changed freely. Removed crews are left out, even if that leaves none ticked. A manager can still reopen the original.
- Before a briefing is closed, the app says how many are uncovered. If there are more by the time that the manager agrees, it stays open. It also says how many questions are unanswered, if any are, which never blocks the closing.
- A manager's board lists each closed briefing that has unanswered questions, with its title, their number and a link, until the last is answered. The one that was written last comes first. Nobody else's board has that list.
- A closed briefing's record offers no canceling, and says that a safety manager has to reopen it first. A warning that was already open stays, and is refused with "This briefing has been closed."
- Someone who has been invited is counted, and can be told, before they first sign in.
- Each person needs an email address of their own. Inviting one that's in use is refused, even if its invitation is yet to be accepted. "Send a new invitation" only replaces the link.
- Someone who has left is taken off their crew, and has to be given one again if they come back. They can't sign in or be told, and aren't counted or suggested as a teller. What they told others still counts.
- The sheet has a row for each person whom the briefing counts, and for anyone else who confirmed hearing it, until that's canceled. So it can have more rows than the board counts. Having told others doesn't keep a row. Its last column, "Had to hear it", says whether the briefing counts them.
- If a listener confirmed under another name than today's, the record says "Gus (confirmed as Bo)". The sheet's "Confirmed as" does the same for the confirmation that the row dates, so it's empty for anyone who is uncovered. Confirmations from before names were kept have none.
- A closed briefing's screen and sheet put each person whom it counts under the crew that they were on at the closing, or under "No crew". Anyone else is under today's crew, and so is everyone if it was closed before closings kept crews. On every sheet, a leaver's crew is "Left the firm".
- A due date can't be set to a day that's over in every time zone. Passing it only marks the briefing as overdue, by the reader's own calendar, and only while someone is uncovered. One that counts nobody just shows "Due Mar 2". Its badge leaves out the year.
