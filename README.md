# Briefed Face to Face

This is a scaffolding firm's board for safety briefings that are passed on aloud, since crews on scattered sites rarely read notices. The safety manager writes a briefing, for the whole firm or for chosen crews. Whoever has heard it tells others and ticks who listened. Each listener confirms that, and can ask a question.

Someone is *covered* when three or fewer confirmed tellings lead to them from the manager, and the length of their shortest chain is their *step*. The app draws who told whom, shows each foreman who is still uncovered and who could tell them, and gives the manager a sign-off sheet. [NOTES.md](NOTES.md) has the rules.

## Try it
Start the server from this folder. It saves what you enter in data/.

    ADMIN_EMAIL=you@example.com ADMIN_PASSWORD=choose-a-long-one stet run

1. Open http://127.0.0.1:8080, and sign in with that address and password. You're the safety manager.
2. Under People, press "Invite someone". Enter `Ann` and `ann@example.com`, and press "Send the invitation". The server prints her link in place of mailing it.
3. Under Briefings, press "Write a briefing". Call it `Ties`, have it say `Clip on above four meters.`, and press "Put it on the board".
4. Press "Give this briefing", tick Ann, and press "Record who listened". It still says "0 of 1 covered", because she hasn't confirmed.
5. Open her link in a private window, set a password, and sign in as `ann@example.com`. Press "Yes, I heard it".
6. Your first window now says "1 of 1 covered". Press "Sign-off sheet" there to download this file, which will have your own time in it:

```
Briefing,Name,Crew,Status,Step,Shortest chain,Confirmed (UTC),Confirmed as,Had to hear it
Ties,Ann,No crew,Covered,1,Safety manager > Ann,2027-01-09T02:13:17.708Z,,Yes
```

For a real firm, first add its crews under Crews, and put in your own name under People.

## Its limits
The app can't know that anything was really said aloud. It knows that two accounts agree that it was. The owner has chosen to leave the limits below as they are.

**Tellings and the sheet**
- Closing the tab or signing out loses a teller's ticks, with no notice.
- A chain needn't run forward in time, so someone can be covered by a teller whose own telling came later.
- The sheet dates the telling that gives someone their step, which may not be the first that covered them.
- "Reopen" doesn't ask first, and forgets who was counted at the closing and their crews. If it's closed again, a leaver who was never told drops off the sheet.
- In the wide drawing, an arrow can pass behind someone else's box, and seem to come from them.

**Corrected copies.** A briefing's words are fixed once it has been told, so a manager corrects it by writing a copy, which closes the original.
- A copy is for just the crews that are ticked in its form, even if the original has gained one since. It starts with no due date.
- Nothing says that a briefing was corrected. The original keeps the wrong words, the two sheets can have the same title, and neither sheet has the words.
- Questions and answers stay with the original, and so leave the crew's page.
- A second copy of the same original doesn't close the first.
- No manager can take over another's briefing. If its writer leaves, nobody new gets to step 1, and if nobody can pass it on, a copy is the only way on.

**People**
- A renaming leaves no trace, apart from the name under which someone has already confirmed.
- Namesakes are told apart only by their crew, and the warning before a cancellation doesn't give that.
- An email address can't be corrected. Withdrawing the invitation and sending another makes a new person, who has to be told again, and a closed briefing's sheet says that the first "Left the firm".
- If an invitation's mail is refused, only the server's log says so.
- "Bring them back" restores a manager's role without asking, and someone who has left can't be demoted.

**Two managers at once.** The forms for a person and for a briefing merge two managers' changes field by field. If one ticks "Foreman of that crew" while the other moves that person to South, the first press is stopped and shows South, and the second makes them its foreman.

## What's proved
`stet prove` checks these for every input. They're written against src/meaning.stet, which says what words such as "covered" mean in terms of the saved rows.

**Who is covered.** The step and status of the reader, and of each person in the drawing, are right. So is a briefing's total of covered and uncovered people, on the board, its own screen and a crew's page. The board misses no open briefing, and a manager's also lists each closed one that has an unanswered question.

**Tellings.** Nobody confirms for someone else, or records a telling in another's name. A teller is at step 2 or nearer, and a telling is recorded just when it's valid and all the words that come with it are the saved ones. A valid confirmation, denial or question is accepted too. No telling is ever erased or rewritten, and nor is the name that it was confirmed under.

**Canceling.** Only its teller, its listener or a manager cancels a telling. The warning names exactly those who work here and would lose their cover, whether or not the briefing counts them, and of those who work here, canceling uncovers just them. It never covers anyone, and "I didn't hear it" uncovers nobody.

**A crew's page** goes only to its foreman and the managers, and has just the open briefings that are for that crew or the whole firm. Each lists exactly the crew's uncovered people, and everyone who could tell them. Each also has the first five answers that the reader may read, correctly marked as private or as from this crew.

**The sign-off sheet** goes only to managers. It has a row for just the people who have to hear the briefing or have confirmed it. A row says "Covered" exactly when they are, with the right crew, step, chain and time.

**Briefings and people.** Only a manager changes briefings, crews or people, or answers a question. Once a briefing has been told, its words are fixed, and no edit of it excuses anyone from hearing it. Closing it is refused if more are uncovered than the manager was shown, and while it's closed, nobody's cover changes. A corrected copy closes its original, and a refused one changes nothing. An invitation can't change anyone who is already listed.

**Private questions.** No query tells a worker or a foreman who asked someone else's question, even by a refusal. Unless it's shared, none gives away what it says, its answer, or that it exists. The same goes for the replies to asking and answering.

The rules for how saved data may change are in src/rules.stet, and are also checked at each write.

### Where the proofs stop
- They end at what a query returns, and at the sheet's rows. They don't cover the page, or writing the CSV file.
- They start from what the page sends. It's only tested that it sends the people who were ticked, the words that they were ticked under, and the number of uncovered people that it showed.
- They start from questions and answers as they're saved. It's only tested that those have the words that were typed, that a correction replaces the earlier answer, and that an answer is shared only when the manager says so.
- They're about calls that return, so they don't rule out a panic.
- They trust Stet's store and accounts, including who the caller is and that `Staff` is a manager.
- They're about accounts, and not about who holds them. A manager who invites a worker's name at an address of their own can confirm under that name. So can a worker who was given that name before confirming.
- The rules are about changes. Of rows that another release saved, a start only checks that each person's crew exists.
- src/privacy.stet lists today's exports by hand. It says nothing of how long a reply takes, or of open screens refreshing when something is saved.

## What's only tested
`stet test --scripts` runs the tests, which need Node 22.15 or later, Python 3.9 or later, and Chromium. Whatever isn't named above should be taken as only tested.

Most of the tests run the real page against the real server, and read back what it shows. That covers the order of lists, the counts at each step and for each crew on a briefing's screen, who is drawn and how they're marked, whom a teller is offered, due dates, the record, and long names on a phone. They also try out-of-date screens, two managers at once, reloads during a talk, lost replies and crashes.

src/coverage.tests compares the server with a plain model over random histories. src/access.tests checks that no reply gives away an email address, and that workers, visitors and leavers are refused the managers' routes. Other tests check that a manager's valid changes go through, that only a manager gives roles, and that a crew with people on it can't be removed. The scripts in test/ open data from both earlier releases, and run a firm of 300 with ten briefings and 2,000 questions.

That a teller has just one uncanceled telling to each listener isn't proved, but a unique index checks it at each write.

## Reading the code
Start with src/chains.stet, which works out steps. src/state.stet has what's saved, src/access.stet says who may see and do what, and src/coverage.stet turns steps into figures. Most other files in src/ export what the screens in site/src/ call. [AGENTS.md](AGENTS.md) says how to make a change.

The page uses Stet's look, data_table, zoomable, tree_view, dialog, menus, tabs and toasts. It leaves out MultiSelect, since large boxes are easier to tick in gloves, and a firm has few enough crews to show them all. The wide drawing is its own SVG, because tree_view can't show a second telling to the same person. It leaves out drafts.Autosave, since ticks have to be kept with their words and end with the tab. The answer form asks its own "Keep mine" or "Use theirs", since a draft would merge the words and the sharing separately.

## Putting it online
Stet's pages are experimental.

For a hosting service, run `stet release --verify --target x86_64-linux-gnu` and then `stet deploy docker`, which adds a Dockerfile and out/backup. Ship everything in out/, and give it these settings. `stet doc DEPLOY BACKUPS` has the rest.
- HOST=0.0.0.0 serves other machines, and PORT is 8080 by default. HOSTS lists the names that people call it by, separated by commas, such as notes.example.com or a router's nas.lan or nas.fritz.box. The server refuses any other, apart from an address or a local name such as localhost.
- STET_BEHIND_PROXY=https says that a proxy in front of it handles TLS. With no proxy, as on a local network, set it to `none`. Passwords and cookies then travel unencrypted.
- DATA is the folder that it saves in, which has to be on a disk that lasts. After the first start, set DATA_THERE=1, so that it won't start empty if that disk is missing. Back it up with `out/backup --from FOLDER --to NEW_FOLDER`, and never with cp.
- ADMIN_EMAIL and ADMIN_PASSWORD add a safety manager, and without them a new server has no accounts. Use an address that's yours, since its mail can reset the password. If no manager can sign in, a new address adds another.
- SMTP is the mail relay's HOST:PORT, and SMTP_LOGIN is user:password@HOST if it needs a login. MAIL_FROM is the sender's address, and SITE_URL is where a mail's links lead. Without mail, nobody can be invited. To try a built server on your own machine, SMTP=log prints each mail instead.
