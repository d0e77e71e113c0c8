# Set the Line

An estimation league for an office of actuaries. A quizmaster posts a question with a number for an answer. One player, by turn, sets the line, and the rest secretly choose over or under. Each correct chooser takes a point from the setter, and each wrong one pays a point.

It has standings for setting, for choosing and for both, by season, with a chart of the race. Each player has a page with their calibration and their rivals, and is mailed when it's their turn. Each question has a timeline, and the results download as a spreadsheet. [NOTES.md](NOTES.md) has the rules in full.

## Starting it
It's written in Stet, and needs Node 22.15 or later for these.

    ADMIN_EMAIL=you@example.com ADMIN_PASSWORD=a-long-password stet run --watch
    stet prove
    stet test --scripts

Open http://127.0.0.1:8081 and sign in as that admin, who is also a quizmaster. Invite two or more players on the People screen, and post a question. `stet run` prints the mail that it would send, with each invitation's link. People can also create their own accounts, and then wait for a quizmaster to let them in. Admins give out roles, and can demote or disable each other.

## What's proved, and what's only tested
These are proved for every mutation and job, and are checked again on each write (`State.rules`):
- The line can't move once anyone has chosen, or after the close. Only its setter can move it, and the wording is fixed once it's set.
- Nobody sets a second line while someone who is playing has yet to set one.
- A choice is made only by its chooser, who is playing and isn't the setter, between the line and the close.
- A question closes before it's answered, never opens again, and is never deleted. Only a quizmaster who didn't play it can close it early, answer it or call it off.
- Only a quizmaster can post or edit a question, or start a season. Only a quizmaster decides who plays, though an invited player starts by accepting.

These are proved of the one function that does the job:
- Given a line, an answer and the choices, each correct chooser takes a point and each wrong one pays a point. With the setter's, the points add up to zero, and an exact hit moves none (`scoring.ledger`).
- A player's points for setting, or for choosing, are the sum of their entries in the ledgers that are passed in (`tally.records`).
- While a question is open, a saved choice is shown only to its owner (`access.side`). The compiler checks that no other code can look inside one.

Everything else is only tested. That includes:
- That a fair move is accepted, that later turns go to whoever has waited longest, and that the right choices and questions reach the standings and their combined total. Random leagues are compared with a plain model of the game.
- Looking up who has set a line, and who played a question. The code and the rules above share those lookups.
- That no reply gives away a hidden choice, and that someone who hasn't been let in learns nothing. Each scene is played with two different secrets, and the replies are compared.
- That nobody is held to a line or a wording that they didn't see, and what happens in races, lost replies, crashes and restarts.
- The mail, and all of the page. Its figures are read back and compared with answers that were worked out by hand.

Whoever can read the server's files can read the hidden choices. Standings are worked out afresh for each request, which took about 40 ms for 20 players and 1,000 questions.

## Finding your way
- src/ is the server. Start with state.stet (the data), rules.stet, access.stet (who may see and do what), turns.stet and scoring.stet. The tests are beside the code, and share office.tests.
- site/ is the page, which starts in site/src/app.stet. It uses Stet's look, data tables, dialogs, menus, tabs and toasts. The chart is plain SVG, since there's no part for charts. The season and the role are plain selects, since their few options need neither markup nor a combobox's search.
- saved/ records the layout of the saved data. Run `stet accept` after changing it.

## Putting it online
Stet's pages are experimental.

For a hosting service, run `stet release --verify --target x86_64-linux-gnu` and then `stet deploy docker`, which adds a Dockerfile and out/backup. Ship everything in out/, and give it these settings. `stet doc DEPLOY BACKUPS` has the rest.
- HOST=0.0.0.0 serves other machines, and PORT is 8080 by default. HOSTS lists the names that people call it by, separated by commas, such as line.example.com or a router's nas.lan or nas.fritz.box. The server refuses any other, apart from an address or a local name such as localhost.
- STET_BEHIND_PROXY=https says that a proxy in front of it handles TLS. With no proxy, as on a local network, set it to `none`. Passwords and cookies then travel unencrypted.
- DATA is the folder that it saves in, which has to be on a disk that lasts. After the first start, set DATA_THERE=1, so that it won't start empty if that disk is missing. Back it up with `out/backup --from FOLDER --to NEW_FOLDER`, and never with cp.
- ADMIN_EMAIL and ADMIN_PASSWORD add an admin. Use an address that's yours, since its mail can reset the password. If no admin can sign in, a new address adds another.
- SMTP is the mail relay's HOST:PORT, and SMTP_LOGIN is user:password@HOST if it needs a login. MAIL_FROM is the sender's address, and SITE_URL is where a mail's links lead. Without mail, nobody can join or be invited. To try the built server without a relay, set SMTP=log.
