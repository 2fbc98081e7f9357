# Notes

## Open questions for the owner
None.

## Rules that must always hold
### Who may see and do what
- A **visitor** sees only the sign-in form. Nobody has an account unless a safety manager invited them.
- A **worker** sees every briefing's words, who told whom, and who is covered. Whether or not a briefing counts them, they can be told it, confirm, ask and pass it on.
- A **foreman** is a worker who also has their own crew's page.
- A **safety manager** also writes, corrects and closes briefings, answers questions, downloads sign-off sheets, has every crew's page, sees email addresses, and looks after people and crews. Nobody else can do those things.

### Tellings
- A telling counts only once its listener confirms it. Nobody can confirm for someone else, not even a safety manager.
- A person's step is the length of their shortest confirmed chain to the briefing's writer, whatever crews anyone is on. They're covered if that's three or fewer, and can pass it on if it's two or fewer.
- Nobody records a telling in someone else's name, to themselves, to the briefing's writer or to someone who has left.
- A telling is recorded for just the people whom that teller ticked and who still work here, and never for changed words without a warning. One person's ticks never show for another.
- Nobody has two tellings of one briefing from the same teller, unless the earlier one was canceled.
- Only its teller, its listener or a safety manager can cancel a telling. That uncovers exactly those who are left without a chain of three steps or fewer, and never covers anyone.
- A telling is never erased or rewritten. A canceled one stays canceled, and the name under which it was confirmed never changes.

### Briefings
- A briefing is never erased, and its writer never changes.
- It's for the whole firm, or for at least one chosen crew. While it's open, it counts whoever works here and is among those today, apart from its writer. Every figure of covered and uncovered people is of those alone.
- Once a telling of it has been recorded, even one that's then canceled, its words never change and no edit excuses anyone from hearing it.
- Saving a corrected copy closes the original in the same step, however many are uncovered. A refused copy changes nothing, and an original that's already closed stays as it is.
- Until it's reopened, a closed briefing takes no tellings, confirmations, denials, cancellations, questions or changes of crews, even from a safety manager, so nobody's cover changes. It counts the people who had to hear it at the closing, each under the crew that they were on then, whoever comes, goes or moves.
- The sign-off sheet has a row for each person whom the briefing counts, and for anyone else who has a confirmed, uncanceled telling of it, even if they've left. It has no others.
- A crew's page lists as uncovered exactly those on the crew who have to hear an open briefing and aren't covered. Questions and answers have no bearing on that list, or on the tellers that it suggests.

### Questions
- Only someone who has been told a briefing can ask about it, and only in their own name. A question is never removed.
- Only the asker and the safety managers can tell who asked a question. Nobody else can read it until a safety manager shares it, with its answer.
- An answer is shared only if the manager who sent those words chose to share them.
- An answer on a crew's page is the latest answer to that question, under the briefing that it was asked about.

## Other rules that a user would notice
### People and crews
- "The manager" is whoever wrote the briefing, and another safety manager has to be told like anyone else.
- A manager can't set anyone's password. They're trusted to choose the address that an invitation goes to, to rename people, and to demote or disable another manager.
- Someone who has been invited is counted, and can be told, before they first sign in.
- Each person needs an email address of their own. Inviting one that's in use is refused, even if its invitation is yet to be accepted. "Send a new invitation" only replaces the link.
- Someone who has left can't sign in, and isn't suggested as a teller. They're taken off their crew, and have to be given one again if they come back. What they told others still counts, even if they wrote the briefing.
- A removed crew stays on the briefings that have it, as "East (removed)", and comes off only as another crew would. It can't be newly chosen, so a form in which it's newly ticked is refused, and a corrected copy starts without it, even if that leaves none ticked. A new crew of that name is a different one.

### Writing and closing a briefing
- "The whole firm" is the default. It includes people who are on no crew, so it's more than ticking every crew, and a told briefing can't go back from it.
- A due date can't be set to a day that's over in every time zone, but can be changed on a closed briefing. Passing it only marks the briefing as overdue, by the reader's own calendar, and only while someone is uncovered. One that counts nobody just shows "Due Mar 2".
- A refused edit saves nothing, and stays in the form. So a correction that's overtaken by the first telling can be pasted into a corrected copy.
- A corrected copy's form says that it closes the original, and starts with the original's crews, which can be changed freely. The copy starts with nobody told, and its writer is whoever saved it.
- Before a briefing is closed, the app says how many are uncovered. If there are more by the time that the manager agrees, it stays open. It also says how many questions are unanswered, if any are, which never blocks the closing.

### The board
- Each card and briefing screen says whom it's for, with the crews under today's names, in order of name.
- On a worker's or foreman's board, open briefings for other crews come last, under "For other crews".
- Someone whom an open briefing doesn't count, and who is uncovered, reads "You don't have to hear this one". If they have a telling to confirm, they're only asked to confirm it, even if it wouldn't cover them.
- A manager's board lists each closed briefing that has unanswered questions, newest first, with their number and a link.

### Telling, confirming and canceling
- Where a teller ticks listeners, the chosen crews come first, and the teller's own crew leads its half of the list. The others are called "not counted", and never uncovered.
- Ticks come back on the same people after a reload or Back, whatever their names and crews are by then, and their crews unfold. They're cleared by recording them, by Cancel, and by starting again from "Give this briefing".
- If the title or words differ from any that the open screen had shown by the time of a tick, the first press records nothing, and says that the words have changed. The ticks stay, and the next press records them. A double press counts as one.
- Someone who is already covered can be told again, by someone else. That may shorten their chain, and gives them a second one to fall back on.
- A listener may confirm after their teller loses their chain, and is warned that it won't cover them. It starts to count if the teller gets back to step 2 or nearer.
- A listener who says "I didn't hear it" cancels that telling. The teller can record a new one.
- If the people whom a cancellation would uncover change while its warning is open, even for others of the same name, the app asks again.
- A closed briefing's record offers no canceling, and says that a safety manager has to reopen it first. A warning that was already open is refused with "This briefing has been closed."

### Who told whom, and the sheet
- Someone who works here and isn't counted is drawn only if they're in an uncanceled telling, and is marked "Not counted". The writer is always drawn, without that mark. A leaver is marked "Has left", and unless the briefing counts them, is drawn only as a teller.
- On a phone, from 360 pixels wide, each row has the whole name, with the status, marks and crew that the wide drawing gives. A person's dialog has their status and marks too, and the page doesn't scroll sideways.
- If a listener confirmed under another name than today's, the record says "Gus (confirmed as Bo)". The sheet's "Confirmed as" does the same for the confirmation that the row dates, so it's empty for anyone who is uncovered. Confirmations from before names were kept have none.
- On a briefing's screen and sheet, anyone whose crew wasn't kept by a closing is under today's crew, or "No crew". On every sheet, a leaver's crew is "Left the firm".

### A crew's page
- The tellers who are suggested are those on the same crew. If there are none, it's the eight from elsewhere who are nearest the manager.
- Under each briefing, "Questions and answers" lists the answered questions that the reader may read, in full, without names or times, even if the whole crew is covered. With none, there's no heading. Each unshared answer is labeled "Private: don't read out".
- Questions from someone who is on the crew today come first, marked "From this crew", if the reader may know who asked. Each group is in the order asked. After five, a link such as "and 2 more" counts the rest, and opens the briefing's Questions tab.

### Asking and answering
- A listener can ask any number of questions, even before they confirm. A shared answer is shown to tellers beside the words.
- Once a manager has begun an answer, by typing, ticking or pressing "Edit the answer", nobody else's save changes their form. If the saved words or sharing have changed, sending saves nothing and shows the other answer, until they choose. "Keep mine" keeps their words and their sharing, and "Use theirs" takes both of the other's. Neither sends it.
