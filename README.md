# Set the Line

Set the Line is a web app that runs an estimation league for an office of actuaries. A quizmaster posts a question with a number for an answer. One player, by turn, sets the line, and the rest secretly choose over or under. Each correct chooser takes a point from the setter, and each wrong one pays a point. The app keeps the standings by season, and mails players when it needs them. [NOTES.md](NOTES.md) has the rules, and [AGENTS.md](AGENTS.md) is the guide to the code.

## Playing a question
You need Stet, and Node 22.15 or later. Start the server, which saves in data/ and prints its mail instead of sending it.

    ADMIN_EMAIL=you@example.com ADMIN_PASSWORD=a-long-password stet run

1. Open http://127.0.0.1:8080, and sign in with that address and password. An admin is also a quizmaster.
2. On People, use "Invite someone" to invite Ann, Bo and Cy in that order, as ann@example.com and so on. The server prints a link for each.
3. On Questions, press "Post a question". Ask "How many lunches on Friday?" with the unit "lunches", have choosing close tomorrow, and press "Post".
4. Open Ann's link, set a password, press "Sign in with it", and sign in as her. It's her turn, so enter 200 and press "Set the line".
5. Sign in from Bo's link in the same way, and press "Over". Do the same for Cy.
6. Sign out, sign in as the admin, and open the question. Press "Close now" and "Close it", then enter 224 as the answer and press "Settle".

The question now says that over wins, with a point each for Bo and Cy, and −2 for its setter. Standings shows this:

| # | Player | Setting | Choosing | Total |
|-|-|-|-|-|
| 1 | Bo | 0 | +1 | +1 |
| 1 | Cy | 0 | +1 | +1 |
| 3 | Ann | −2 | 0 | −2 |

People can also create their own accounts, and then wait for a quizmaster to let them in.

## What's proved, and what's only tested
Run `stet prove` for the proofs, and `stet test --scripts` for the tests. The numbers here are those of the rules in NOTES.md.

**No request or background job can break** the rules on lines, turns, choices, rulings and time away, which are 1, 5 to 7, 9, 10, 12, 13 and 15 to 18. Nor can one reword a question that has a line, give a line the wrong due time, or mark a player away unless the server's record of the turn allows it (20). These are also checked on every write. So is rule 11, though the proof only covers how seats are given and taken.

**For the requests that there are today, it's also proved** that:
- The points and the standings are what the saved choices earn (3 and 4).
- Nothing that you can look at depends on someone else's hidden side, and nor does the reply to a move or a ruling on a question (2). The People list is only tested for that.
- A new line or a choice is saved as it was sent, on the wording or the line that came with it (8).
- A fair post, new line, choice, early close or "I'm back" is accepted, and so is an answer once the close is saved. While anyone is playing, no question lapses behind a later one (14).

**The proofs have limits.** They cover what the server saves and replies, and not the page, the mail, timing or a call that panics. They take the library's word for who is signed in and what's stored, and don't check afresh what an earlier release saved. The compiler keeps saved choices behind one function, but a new export could still give a side away unless it's added to src/privacy.stet. Whoever can read the server's files can read the hidden choices and bookings.

**Everything else is only tested.** That includes rules 19, 21 and 22, the page, the mail, upgrades, ranks and the other figures. It also includes saving the right joining time and the record of the turn, running each job on time, and marking a player whenever they should be. The tests compare random leagues with a plain model, and simulate races, crashes and bad networks.

## Putting it online
Stet's pages are experimental.

For a hosting service, run `stet release --verify --target x86_64-linux-gnu` and then `stet deploy docker`, which adds a Dockerfile and out/backup. Ship everything in out/, and give it these settings. `stet doc DEPLOY BACKUPS` has the rest.
- HOST=0.0.0.0 serves other machines, and PORT is 8080 by default. HOSTS lists the names that people call it by, separated by commas, such as line.example.com or a router's nas.lan or nas.fritz.box. The server refuses any other, apart from an address or a local name such as localhost.
- STET_BEHIND_PROXY=https says that a proxy in front of it handles TLS. With no proxy, as on a local network, set it to `none`. Passwords and cookies then travel unencrypted.
- DATA is the folder that it saves in, which has to be on a disk that lasts. After the first start, set DATA_THERE=1, so that it won't start empty if that disk is missing. Back it up with `out/backup --from FOLDER --to NEW_FOLDER`, and never with cp.
- ADMIN_EMAIL and ADMIN_PASSWORD add an admin. Use an address that's yours, since its mail can reset the password. If no admin can sign in, a new address adds another.
- SMTP is the mail relay's HOST:PORT, and SMTP_LOGIN is user:password@HOST if it needs a login. MAIL_FROM is the sender's address, and SITE_URL is where a mail's links lead. Without mail, nobody can join or be invited. To try the built server without a relay, set SMTP=log.

**To upgrade,** back up first, and then start the new release on the same data. It opens what any earlier release saved, but an earlier release may not start on the data afterward.

**To remove an admin,** have another admin demote or disable them on People. That withdraws every pending invitation to be an admin or a quizmaster. Invitations to play stand, and so do accounts that have already accepted, so look through People for any other account of theirs. If an earlier release removed the admin, look at the pending invitations too, since an upgrade withdraws none.

## Known limits
- A player can be marked away although the relay was down and they were never mailed, or although a full disk refused their line.
- A mail is dropped after three days without a relay. A turn's mail can come twice if its question changes and changes back while the relay is down.
- Choosers aren't mailed when a close is brought forward.
- An invitee loses their place for a first turn if their role is changed and changed back.
- A player who has an invitee's id can open that invitee's page before they accept.
- An invitee whose role was changed under the first release may still be listed as sitting out, or need letting in.
- The spreadsheet can't tell apart two players who have the same name.
- A name that contains a right-to-left override reverses the text after it, including the numbers in a timeline.
- Searching the results for "Exact hit" finds nothing, though "Exact" works.
- A figure in the billions breaks between its digits on Results and on a player's page.

The page uses Stet's own parts, with two exceptions. The chart is plain SVG, since there's no part for charts. The season and the role are plain selects, since their few options need no search.
