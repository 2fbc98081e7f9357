# Briefed Face to Face

A scaffolding firm's board for safety briefings that are passed on aloud. The safety manager writes one, whoever has been briefed tells others and ticks who listened, and each listener confirms it and can ask a question. Nobody counts as covered unless they're within three confirmed steps of the manager.

A briefing is for the whole firm or for chosen crews. It counts only their people, though anyone who works here can carry it. The app draws who told whom, and shows each foreman who on the crew is uncovered, who could tell them, and the answers to pass on. Before a mistaken telling is canceled, it names everyone who would lose their cover. [NOTES.md](NOTES.md) has the rules.

## Starting it
    ADMIN_EMAIL=you@example.com ADMIN_PASSWORD=choose-a-long-one stet run

Open http://127.0.0.1:8080, and sign in with those as the safety manager. Add a crew, and put in your own name and invite its people under People. `stet run` prints each invitation's link in place of mailing it, so open that in a private window to be that person. With no settings the server starts, but has no accounts.

`stet prove` checks the proofs, and `stet test --scripts` runs the tests. Those need Node 22.15 or later, Python 3.9 or later, and Chromium.

## Its limits
The owner has chosen to leave these as they are.

**Tellings and the sheet**
- A closed tab loses its ticks, with no notice. So does signing out.
- A chain's tellings needn't be in order of time. Someone can be covered by a teller who, going by the tellings that stand, heard it after telling them.
- The sheet dates the telling that gives someone their step, and doesn't say when they were first covered.
- "Reopen" doesn't ask first, and forgets who was counted at the closing and their crews. Closing again counts that day's people, so an untold leaver drops off the sheet.
- In the wide drawing, an arrow can pass behind someone else's box, and seem to come from them.

**Corrected copies**
- A copy is for just the crews that are ticked in its form, even if the original has gained one since. It starts with no due date.
- Nothing says that a briefing was corrected. The closed original keeps the wrong words, the two sheets can have the same title, and neither sheet has the words.
- Questions and answers stay with the original, and so leave the crew's page.
- A second copy of the same original doesn't close the first.
- No manager can take over another's briefing. If its writer leaves before anyone can pass it on, a corrected copy is the only way on.

**People**
- A renaming leaves no trace, apart from the name under which someone has already confirmed.
- Namesakes on one crew look alike, and the warning before a cancellation doesn't give crews.
- An email address can't be corrected. Withdrawing the invitation and sending another makes a new person, who has to be told again, and a closed briefing's sheet says that the first "Left the firm".
- If an invitation's mail is refused, only the server's log says so.
- "Bring them back" restores a manager's role without asking, and someone who has left can't be demoted.

## What's proved
Someone is *covered* when three or fewer confirmed, uncanceled tellings of a briefing lead to them from its writer, and their *step* is the length of the shortest such chain. Someone *has to hear* an open briefing if they work here, didn't write it, and it's for their crew or the whole firm. src/meaning.stet says all that in terms of the saved rows, and the claims are written against it.

**What the server says,** whatever is saved:
- A crew's page has just the open briefings that are for that crew or the whole firm. For each, it lists exactly those on the crew who have to hear it and are uncovered, so nobody is missed. Those who could tell them are exactly the people who still work here and are at step 2 or nearer. Of those, the screen shows the ones on the crew, or else up to eight others.
- Under each of those briefings, a crew's page has the first five of its answered questions, each with its saved answer, and counts the rest. A manager's list is drawn from all of them, and a foreman's from their own and the shared ones.
- In that list, a question is marked "From this crew" exactly when the reader may know who asked it, and that person is on the crew today. The marked ones come first. That each group is in the order of asking is only tested.
- An answer in that list is marked as private exactly when it isn't shared.
- Asking or answering never changes which briefings a crew's page has, whom it lists as uncovered, or who it says could tell them.
- The sign-off sheet has one row for each person who has to hear the briefing or is the listener in a confirmed, uncanceled telling of it, and no others. It says "Covered" exactly when they are, with their step and a shortest chain. "Had to hear it" is "Yes" exactly when they have to.
- On the sheet, a leaver's crew is "Left the firm". Anyone else's is the one that was saved when the briefing was closed, or else today's. A covered row says when they confirmed the telling that gives them their step, which may not be the first that covered them. It has the name that they confirmed under, if that isn't today's.
- The warning before a cancellation names exactly those who work here, counted or not, and would be left without a chain. Among those who work here, canceling uncovers just the people who were named. It never covers anyone, and "I didn't hear it" uncovers nobody.
- The board has every open briefing, and knows which are for other crews than the reader's.
- The numbers of covered and uncovered people are right on the board, the Closed page, a crew's page and the top of a briefing's screen. They count just those who have to hear it.
- Each person in the drawing has the right status: their step, "Yet to confirm", "Chain broken" or "Not told". So does the reader, on the board and on a briefing's screen.
- A manager's board also lists exactly the closed briefings that have an unanswered question. Nobody else's lists any.
- A crew is counted as having nobody uncovered exactly when everyone on it is covered for every open briefing that they have to hear.

**How saved data may change,** for every mutation, and checked again at each write (src/rules.stet):
- Nobody confirms for someone else, or records a telling in another's name.
- A confirmation is saved with its listener's name at that moment, and that name never changes.
- A new telling's teller has a confirmed chain of two steps or fewer. Its listener works here, and is neither its teller nor the briefing's writer.
- Only its teller, its listener or a manager cancels a telling. It's never erased or rewritten.
- Only a manager changes crews, briefings, or someone's name or crew, marks them as having left, or answers a question.
- A person's crew exists. It's proved that nobody is put on one that doesn't, and only tested that a crew with people on it can't be removed. A removed crew keeps its name.
- A briefing is never erased and keeps its writer, and its words are fixed once it has been told.
- A briefing is for the whole firm or at least one crew, and gains only crews that exist. Once it has been told, its choice can only grow, and while it's closed, that can't change.
- A closed briefing takes no tellings, confirmations, cancellations or questions, and nobody's cover or step changes. It's closed with just the people who had to hear it, each with the crew that they were on, and it keeps those until it's reopened. People and crews can still be renamed.
- Only a listener asks a question, in their own name, and its words never change once they're saved.

**What's accepted.** A valid telling, confirmation, denial or question is accepted and saved. A cancellation is accepted if its warning is still current and its briefing is open. A crew's page goes to just its foreman and the managers, and the sheet to just the managers.

**Changing crews.** Once a briefing has been told, no edit of it excuses anyone from hearing it, though moving them off its crews does. Editing a briefing, or someone's name or crew, changes nobody's step.

**Corrected copies.** Once a copy is saved, its original is closed. A refused copy changes nothing. Writing a briefing closes no other, leaves a closed original as it was, and records no telling.

**What's refused.** An invitation, new or repeated, can't change the name or crew of anyone who is already listed. Closing a briefing is refused exactly when more people are uncovered than the page says it showed the manager.

**Private questions** (src/privacy.stet). No query tells a worker or a foreman who asked someone else's question, even by a refusal. Unless it's saved as shared, none gives away what it says, its answer, or that it exists. The same goes for the replies to asking and answering, and neither copies a question to another table. The compiler checks that other modules find a question only through src/access.stet.

### Where the proofs stop
- They end at what a query returns, and for the sheet, at its rows. They don't cover the page, or writing the CSV file.
- They start from the questions and answers as they're saved. It's only tested that those have the words that were typed, that a correction replaces the earlier answer, and that an answer is shared only when the manager says so.
- A telling is recorded only if the page sends the saved words, and for just the listeners that it sends. It's only tested that those are the people who were ticked, and the words that they were ticked under.
- They're about calls that return, so they don't rule out a panic, as on a telling whose teller has no row.
- They take Stet's store and accounts on trust, including who the caller is and that `Staff` is a manager. That only a manager gives roles is only tested.
- They're about accounts, and not about who holds them. A manager who invites a worker's name at an address of their own can confirm under that name. So can a worker who was given that name before confirming.
- The rules are about changes. Of rows that another release saved, a start only checks that each person's crew exists.
- src/privacy.stet lists today's exports by hand. It says nothing of how long a reply takes, or of open screens refreshing when something is saved.

## What's only tested
- The rest of what the screens show: the order of the other lists, that the Closed page misses no briefing, the counts at each step and for each crew, the other counts of questions, the crews that a briefing says it's for, whether it's overdue, whom a teller is offered, who is drawn or marked "Not counted" or "Has left", the arrows, the reader's own chain, what's waiting to be confirmed, the record, and the sheet's other cells. Page tests read them back.
- That the parts fit together. src/coverage.tests compares the server with a plain model over random histories, which have two managers, chosen crews, moves, leavers, renamings, closings, corrected copies, denials, private and shared answers, and callers who aren't allowed.
- That a question's words reach its asker and the managers, and everyone once it's shared. src/access.tests also looks for a leak of one on the whole server.
- That no reply gives away an email address, and that workers, visitors and leavers are refused the managers' other routes (src/access.tests).
- That a manager's valid changes go through, what a corrected copy's form starts with, the limit on due dates, and that someone who has left can't sign in.
- Screens that are out of date, races, lost replies, crashes and restarts.
- That other people's changes don't silently take away what's being typed or ticked (src/unsaved.tests).
- That when two managers answer at once, each one's words keep their own choice of sharing (src/answering.tests).
- That ticks come back on the same people and for the same account, and that changed words stop the first press (src/ticking.tests).
- That names of 100 characters can be read in a phone's outline, and widen no screen that lists people (src/phone.tests).
- That data from both earlier releases still opens. The first's confirmations show no name, and the second's briefings are for the whole firm, with closings that go by today's crews (test/old_data.py).
- A firm of 300 with ten open briefings, 1,000 unanswered questions and 1,000 answered ones, on the built server (test/large_firm.py).

That a teller has just one standing telling to each listener isn't proved. A unique index checks it at each write.

The app can't know that anything was really said aloud. It knows that two accounts agree that it was.

## Reading the code
Start with src/chains.stet, which is the brief's rule. src/state.stet has what's saved, src/rules.stet how it may change, and src/access.stet who may see and do what. src/coverage.stet turns steps into what the screens show. src/meaning.stet, src/privacy.stet and the files of lemmas are only for proofs. Most other files in src/ export what the screens in site/src/ call.

The page uses Stet's look, data_table, zoomable, tree_view, dialog, menus, tabs and toasts. It leaves out combobox's MultiSelect for choosing listeners, since large boxes to tick are easier in gloves than typing, and show who still needs telling. It's left out for choosing crews too, since the owner asked to tick them, and a firm has few enough to show them all. The drawing is its own SVG, because tree_view can't show a second telling to the same person. A phone gets tree_view in its place.

Two forms do by hand what Stet's drafts would do. A teller's ticks are kept by site/src/ticks.stet, since they have to be stored with the words and end with the tab, which drafts.Autosave outlasts. The form for an answer asks its own "Keep mine" or "Use theirs", since a draft would merge the words and the sharing separately.

## Putting it online
Stet's pages are experimental.

For a hosting service, run `stet release --verify --target x86_64-linux-gnu` and then `stet deploy docker`, which adds a Dockerfile and out/backup. Ship everything in out/, and give it these settings. `stet doc DEPLOY BACKUPS` has the rest.
- HOST=0.0.0.0 serves other machines, and PORT is 8080 by default. HOSTS lists the names that people call it by, separated by commas, such as notes.example.com or a router's nas.lan or nas.fritz.box. The server refuses any other, apart from an address or a local name such as localhost.
- STET_BEHIND_PROXY=https says that a proxy in front of it handles TLS. With no proxy, as on a local network, set it to `none`. Passwords and cookies then travel unencrypted.
- DATA is the folder that it saves in, which has to be on a disk that lasts. After the first start, set DATA_THERE=1, so that it won't start empty if that disk is missing. Back it up with `out/backup --from FOLDER --to NEW_FOLDER`, and never with cp.
- ADMIN_EMAIL and ADMIN_PASSWORD add a safety manager. Use an address that's yours, since its mail can reset the password. If no manager can sign in, a new address adds another.
- SMTP is the mail relay's HOST:PORT, and SMTP_LOGIN is user:password@HOST if it needs a login. MAIL_FROM is the sender's address, and SITE_URL is where a mail's links lead. Without mail, nobody can be invited. To try a built server on your own machine, SMTP=log prints each mail instead.
