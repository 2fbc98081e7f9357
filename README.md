# Briefed Face to Face

A scaffolding firm's board for safety briefings that are passed on aloud. The safety manager writes one, whoever has been briefed tells others and ticks who listened, and each listener confirms it and can ask a question. Nobody counts as covered unless they're within three confirmed steps of the manager.

The app draws who told whom, and shows each foreman who on the crew is uncovered and who could tell them. Before a mistaken telling is canceled, it names everyone who would lose their cover. [NOTES.md](NOTES.md) has the rules, and the questions that the brief left open.

## Starting it
    ADMIN_EMAIL=you@example.com ADMIN_PASSWORD=choose-a-long-one stet run

Open http://127.0.0.1:8080, and sign in with those as the safety manager. Add a crew, and put in your own name and invite its people under People. `stet run` prints each invitation's link in place of mailing it, so open that in a private window to be that person. With no settings the server starts, but has no accounts.

`stet prove` checks the proofs, and `stet test --scripts` runs the tests. Those need Node 22.15 or later, Python 3.9 or later, and Chromium.

## What's proved
For any set of tellings (src/chains.stet):
- Someone is covered exactly when a chain of three or fewer confirmed, uncanceled tellings leads to them from the manager, and their step is the length of the shortest.
- Canceling a telling uncovers exactly those who are left without such a chain, and never covers anyone.

For every mutation, and checked again at each write (src/rules.stet):
- Nobody confirms for someone else, or records a telling in another's name.
- A new telling's teller has a confirmed chain of two steps or fewer.
- Only its teller, its listener or a manager cancels a telling. It's never erased or rewritten.
- Only a manager changes people, crews and briefings, or answers a question.
- A briefing's words are fixed once it has been told, and a closed one takes no tellings, confirmations or questions.
- Only a listener asks a question, in their own name, and it stays as they asked it.

The last two rest on small lookups of whether a briefing is told or closed and who its listeners are. Those are only tested. The rules say what's refused, so it's also only tested that what they allow goes through.

A question's text can only be read through two functions in src/access.stet, and by the rules. It's proved that one answers just for its asker and the managers, and the other just once it's shared. The proofs take Stet's store and accounts on trust.

## What's only tested
- Everything that the screens and the sign-off sheet make of those steps: the counts, the drawing, the foreman's lists and the names in the warning before a cancellation. Page tests read them back, and src/coverage.tests compares the server with a plain model over random histories.
- That no reply gives away a private question, who asked a shared one, or an email address, and that workers, visitors and leavers are refused what isn't theirs (src/access.tests).
- Screens that are out of date, races, lost replies, crashes and restarts.
- A firm of 300 with ten open briefings, on the built server (test/large_firm.py).

The app can't know that anything was really said aloud. It knows that two accounts agree that it was.

## Reading the code
Start with src/chains.stet, which is the brief's rule. src/state.stet has what's saved, src/rules.stet how it may change, and src/access.stet who may see and do what. src/coverage.stet turns steps into what the screens show. Most other files in src/ export what the screens in site/src/ call.

The page uses Stet's look, data_table, zoomable, tree_view, dialog, menus, tabs and toasts. It leaves out combobox's MultiSelect for choosing listeners, since large boxes to tick are easier in gloves than typing, and show who still needs telling. The drawing is its own SVG, because tree_view can't show a second telling to the same person. A phone gets tree_view in its place.

## Putting it online
Stet's pages are experimental.

For a hosting service, run `stet release --verify --target x86_64-linux-gnu` and then `stet deploy docker`, which adds a Dockerfile and out/backup. Ship everything in out/, and give it these settings. `stet doc DEPLOY BACKUPS` has the rest.
- HOST=0.0.0.0 serves other machines, and PORT is 8080 by default. HOSTS lists the names that people call it by, separated by commas, such as notes.example.com or a router's nas.lan or nas.fritz.box. The server refuses any other, apart from an address or a local name such as localhost.
- STET_BEHIND_PROXY=https says that a proxy in front of it handles TLS. With no proxy, as on a local network, set it to `none`. Passwords and cookies then travel unencrypted.
- DATA is the folder that it saves in, which has to be on a disk that lasts. After the first start, set DATA_THERE=1, so that it won't start empty if that disk is missing. Back it up with `out/backup --from FOLDER --to NEW_FOLDER`, and never with cp.
- ADMIN_EMAIL and ADMIN_PASSWORD add a safety manager. Use an address that's yours, since its mail can reset the password. If no manager can sign in, a new address adds another.
- SMTP is the mail relay's HOST:PORT, and SMTP_LOGIN is user:password@HOST if it needs a login. MAIL_FROM is the sender's address, and SITE_URL is where a mail's links lead. Without mail, nobody can be invited. To try a built server on your own machine, SMTP=log prints each mail instead.
