# Set the Line

An estimation league for an office of actuaries. A quizmaster posts a question with a number for an answer. One player, by turn, sets the line before it's due, and the rest secretly choose over or under. If several questions are waiting, the one that's due soonest goes first. Each correct chooser takes a point from the setter, and each wrong one pays a point.

It has standings for setting, for choosing and for both, by season, with a chart of the race. Each player has a page with their calibration and their rivals, and is mailed when it's their turn or there's a line to choose on. Players book their own time away, and one who lets a question lapse is marked away, so the turns go on without them. Each question has a timeline, and the results download as a spreadsheet. [NOTES.md](NOTES.md) has the rules in full.

## Starting it
It's written in Stet, and needs Node 22.15 or later for these.

    ADMIN_EMAIL=you@example.com ADMIN_PASSWORD=a-long-password stet run --watch
    stet prove
    stet test --scripts

Open http://127.0.0.1:8081 and sign in as that admin, who is also a quizmaster. Invite two or more players on the People screen, and post a question. `stet run` prints the mail that it would send, with each invitation's link. People can also create their own accounts, and then wait for a quizmaster to let them in. Admins give out roles, and can demote or disable each other.

Demoting or disabling an admin withdraws every pending invitation to be an admin or a quizmaster. Invitations to play stand, and so do accounts that have already accepted. So after removing an admin, look through People for any other account of theirs. If an earlier release removed one, look at the pending invitations too, since an upgrade withdraws none.

## What's proved, and what's only tested
The proofs are about what the server saves and replies, and not about the page or the mail. They take the library's word for who is signed in and what's stored, and say nothing of a call that panics.

A question closes at its closing time by the server's clock, unless a quizmaster closes it earlier. Someone is "playing" if they've been let in, and are neither away nor sitting out.

### Proved of every change
No request or background job can break these, and they're checked again on each write (`State.rules`). Data that an earlier release saved isn't checked afresh. A close, a due time and a booking's start and return all count from their instant, even if the server is late in saving them.

**Lines**
- A line can't move once anyone has chosen. It isn't set or moved once it's due, or after the close. Only its setter can move it, and the wording is fixed once it's set.
- Posting a question, or moving its closing time, makes its line due halfway to the close, or 24 hours before the close if that's later. Nothing else changes a due time.
- A question that has no line when that's due lapses for good. It uses up no turn, and moves no points.

**Turns**
- You can only set a line once everyone else who is playing has set one since your last. The order in which lines were set never changes. Lines from before that order was saved go by their questions' numbers.
- First turns go by each player's saved joining time. That the right time is saved is only tested.
- A line only goes on the waiting question that's due soonest, or the older of two that are due at once.

**Choices**
- You only choose for yourself, while you're playing, on someone else's line, and before the close. A choice is never removed.

**Questions and quizmasters**
- A question is only answered if it has a line and has closed. It never opens again, and is never deleted. Its closing time can't be moved once it has come, or into the past.
- A timeline is only added to, and a player can't keep adding to it past 200 entries.
- Only a quizmaster can post or edit a question, or start a season. Only one who didn't play a question can move its closing time, close it early, answer it or call it off.
- Only a quizmaster decides who plays, though an invited player starts by accepting.
- A quizmaster never sets a line, moves one or chooses. No quizmaster or disabled member is let in to play.

**Time away**
- Someone who is away never sets a line, moves one or chooses.
- If you're away, and would have been ahead of a line's setter, the line is set in your place and you can never choose on it. It's set in nobody else's place.
- No player changes another's time away or their mail setting. A quizmaster can only end time away that has begun, or sit the player out, which cancels all of it. By itself, the server only follows a booking or marks a missed turn.
- Only someone who has been let in, and isn't sitting out, gets time away. No booking or return lets anyone in.
- Going away or coming back touches no line, choice or answer, so it uses up no turn and moves no points.
- You're only marked away as a question lapses, and only if the server's record says that you had the turn on it for the last hour, with the same due time. The hour counts from the minute in which the turn began, and is never backdated.

### Proved of the requests and jobs that there are today
- **Points.** A question is sent with its saved line and answer, and everyone who chose. Once the close is saved, it has their sides too. When it's settled, each correct chooser has a point, each wrong one has lost a point, and the setter has the balance. So they add up to zero, and an exact hit moves none (src/owed.stet).
- **Standings.** A player's points for setting and for choosing, in the standings and on their page, are what the saved choices earned them in that season. Their total is the sum of the two. Nobody who has points is left out or listed twice, and the totals add up to zero.
- **Hidden choices.** While a question is open, no reply or refusal depends on which side someone else took. That covers everything that you can look at but the People list, which is only tested. It also covers setting, moving, choosing, editing, closing, answering and calling off, and what those save beside the choices. It says nothing of timing, or of a new request until that's added to src/privacy.stet.
- **What you saw.** A new line or a choice is saved as it was sent, and only on the wording or the line that came with it. That the page sends the one that it showed is only tested.
- **What's allowed is accepted.** That holds for a post, a new line, a choice, an early close, and an answer once the close is saved. So you can still choose after the line was due, and a question that has lapsed holds up no later line. No league member is refused a question, the standings or the results.
- **No question lapses behind a later one.** While anyone is playing, it's somebody's turn, and they can set the line of the waiting question that's due soonest.
- **Missed turns.** The record of the turn, as it's worked out, names the next setter, their question and its due time. Its hour starts again when any of those changes. Nobody is marked for a line that was due before the server started. That the record is saved after each change, and that the server's start is timed correctly, are only tested.
- **Coming back.** "I'm back" is accepted from every player who has been let in and isn't sitting out, and from nobody else. It leaves them playing.
- **Leaving.** A player who is made a quizmaster or disabled stops playing. That they're then shown as sitting out is only tested.

### Checked, but not proved
- Each write is refused if it would leave a quizmaster or a disabled member among the players. The prover can't follow the library's edits to accounts.
- The compiler checks that only `access.side` opens a saved choice, that only `playing.choose` makes one, and that no code outside src/state.stet can get hold of one. So an export can't compare a choice with a guess or with another choice, whether or not it's in src/privacy.stet.
- The compiler checks that accounts are only disabled or given roles in src/people.stet, by the requests that do so today.

Two kinds of edit could still give a side away and compile. One is to src/state.stet itself, to compare two rows there, return one or make the table `pub`. The other closes a question in a copy of the data, and asks `access.side` about that copy. The proof above catches both in the exports that it covers. In a new export that isn't added there, the tests catch them only if a reply differs in a scene of src/access.tests. One of those has a player's settled choice and then their open one, in the same season. A leak that needs more, such as a longer run of choices, or that goes out by mail, would get through.

### Only tested
- That the server saves each close, lapse, start and return when its time comes. Play on a question stops on time regardless, but its sides aren't shown, and it can't be answered, until its close is saved.
- That a question's wording and closing time, a moved line and a booking are saved as they were sent.
- That moving a line, editing, calling off, booking, cancelling, and the changes to people and seasons are accepted when they should be. So are the ranks, the turn order after the next setter, and where the chart's lines end. Random leagues are compared with a plain model of the game, and have due times, closing times, lapses, missed turns, time away, outages, newcomers, changes of role, disabled accounts and several seasons.
- That a player is marked away whenever they should be, and which bookings are refused. Marking is done by the job, so a change that passes the turn in the moment before it runs spares the player.
- That no other route gives away a hidden choice, that nobody else sees a booking before it starts, that someone who hasn't been let in learns nothing, and that players don't learn email addresses. Each scene is played with two different secrets, and every route's replies are compared.
- That disabling or demoting an admin withdraws the right invitations and says which, and that neither an old link nor a password reset then gets anyone in. Random histories of invitations and roles are compared with a plain model.
- That the first screen lists every question in play, with the waiting ones in order and their expected setters, and that a refused line names the question that goes first.
- That "Latest results" has the two questions that were answered or corrected last. Answers that an earlier release saved go by the times in their timelines.
- That an open question shows you your own side, that an invited player is playing once they accept, and what a timeline shows.
- That the last side pressed is the one that's saved, or the screen says that it wasn't. Random presses are tried with late, lost and repeated requests, outages and a close.
- That screens show who is away, show a lapse as of its due time, and stop offering to move a line that's due. They follow the job, so they can be a moment behind.
- That a question which was saved before there were due times has until its close for a line. That nobody is away in data from before time away, and that a turn's hour counts from the upgrade. That questions which were already waiting go by their due times, with one mail and a new hour if the setter's changes. These tests start on those releases' data, in src/golden/.
- That the screens fit windows from 320 to 1,280 pixels wide with the longest names, and that the longest figure and unit can be read whole wherever a line or an answer is typed. That People cuts off no address, up to 1,920 pixels. These are measured in Chromium.
- What happens in races, lost replies, crashes and restarts.
- The other figures, such as wins, hit rates, rivals and the spreadsheet, and the mail and all of the page. They're read back and compared with answers that were worked out by hand.

Whoever can read the server's files can read the hidden choices and bookings. Standings are worked out afresh for each request, which took about 40 ms for 20 players and 1,000 questions.

## Finding your way
- src/ is the server. Start with state.stet (the data), rules.stet, access.stet (who may see and do what), turns.stet and scoring.stet. time_away.stet and missed_turns.stet have the two ways of going away, and deadlines.stet has what the clock does. owed.stet and privacy.stet, with its lemmas, are only there for proofs. The tests are beside the code, and share office.tests.
- site/ is the page, which starts in site/src/app.stet. It uses Stet's look, data tables, dialogs, menus, tabs and toasts. The chart is plain SVG, since there's no part for charts. The season and the role are plain selects, since their few options need neither markup nor a combobox's search.
- proofs/ has the proofs that took a long search, as `stet prove` saved them.
- saved/ records the layout of the saved data. Run `stet accept` after changing it. An earlier release won't start on data that has due times, time away, a timed turn or the order of lines or answers, so back up before you upgrade.

## Putting it online
Stet's pages are experimental.

For a hosting service, run `stet release --verify --target x86_64-linux-gnu` and then `stet deploy docker`, which adds a Dockerfile and out/backup. Ship everything in out/, and give it these settings. `stet doc DEPLOY BACKUPS` has the rest.
- HOST=0.0.0.0 serves other machines, and PORT is 8080 by default. HOSTS lists the names that people call it by, separated by commas, such as line.example.com or a router's nas.lan or nas.fritz.box. The server refuses any other, apart from an address or a local name such as localhost.
- STET_BEHIND_PROXY=https says that a proxy in front of it handles TLS. With no proxy, as on a local network, set it to `none`. Passwords and cookies then travel unencrypted.
- DATA is the folder that it saves in, which has to be on a disk that lasts. After the first start, set DATA_THERE=1, so that it won't start empty if that disk is missing. Back it up with `out/backup --from FOLDER --to NEW_FOLDER`, and never with cp.
- ADMIN_EMAIL and ADMIN_PASSWORD add an admin. Use an address that's yours, since its mail can reset the password. If no admin can sign in, a new address adds another.
- SMTP is the mail relay's HOST:PORT, and SMTP_LOGIN is user:password@HOST if it needs a login. MAIL_FROM is the sender's address, and SITE_URL is where a mail's links lead. Without mail, nobody can join or be invited. To try the built server without a relay, set SMTP=log.
