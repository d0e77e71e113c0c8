# Reviews

## 2027-01-09, at b1d678e
I found three small bugs. None gave a wrong score, showed a hidden side or lost saved data.

**What I tried**
- On the built server: a stranger, a player calling a quizmaster's routes, inviting a member or a pending admin again, repeated calls, eight lines at once, a kill across a due time, a data file cut short, and a mail relay that's down or refuses one address. After 1,000 played questions, the spreadsheet added up to the standings.
- On the page, in scenes: odd and extreme numbers, a German browser, closing times up to the year 9999 and in the hour that the clocks repeat, control characters in a title, the longest wording, slow and lost requests, forms left open while someone else makes a change, bookings, bad addresses, and a clock that's put back.
- I didn't try an upgrade from an earlier release.

### Bugs, worst first
1. **A long unit hides the number that's being typed.**
   - Input: post a question whose unit is `members who made a withdrawal`, which is within the 30 characters allowed. Open the first screen as its setter, in Chromium at 1,280 pixels wide, and type `125000` as the line.
   - Right answer: the setter can read what they typed. There's no step to confirm it, and it can't move once anyone has chosen.
   - What it did: the space for the number was 24 pixels wide, and showed only the last digit and a half. So 12500 and 125000 look the same. The quizmaster's field for the answer is just as narrow. With `pensioners drawing a pension` it's 46 pixels, and with `lunches` 184.
2. **An invitee loses their first turn's place if their role is changed and changed back.**
   - Input: an admin invites Di as a player, and then Ed. They make Di a quizmaster, and then a player again. Di accepts, and then Ed does.
   - Right answer: Di sets before Ed. NOTES.md says that those who have never set go in the order that they "were first invited to play".
   - What it did: the turn order had Ed before Di.
3. **A player can see an invitee who hasn't accepted, given their id.**
   - Input: a quizmaster invites "Secret Sam" as a player. Before he accepts, Ann calls `profiles.of_player` with his id, as the screen `/players/ID` does.
   - Right answer: "There's no such player." NOTES.md says that an invitee isn't shown to the league until they accept.
   - What it did: it returned his profile, with his name. I found no screen that gives a player that id, and took it from the quizmaster's People list.

### For the owner to decide
I saw each of these. They may be deliberate, but could hurt a player.
- **One player can make every question lapse.** Ann had the turn from 09:00, went away for two seconds at 12:30, and came back. The question lapsed at 13:00, and she was unmarked and still next. She can do that each time, until a quizmaster sits her out.
- **The same trick floods the next setter.** Going away and back 30 times in two minutes sent Bo 30 mails.
- **A player can be marked away without having been told of their turn.** With the relay down from the posting to the lapse, Ann was marked. She came back, and once the relay was up, she was mailed that she's marked away.
- **Or with almost no chance to set.** She was also marked when the server was down for all but the last 90 seconds of her turn.
- **A turn's mail can come twice,** if the setter's question changes and changes back while the relay is down.
- **A player can take another's name.** Once Bo had renamed himself "ann", the spreadsheet had "ann" as both setter and chooser, with nothing to tell them apart. Adding it up by player then merges their points.
- **A change of mind can be dropped on a bad connection.** Offline, Bo pressed Over, Under and Over again. The last press did nothing, since that button was still showing its spinner, and Under was saved. Once he was back online, the screen did say that he chose under.
- **A late answer never reaches the first screen.** If two questions that closed later are already settled, answering the earlier one takes its card away, and "Latest results" doesn't show it. The points move with no sign of why there.

## 2027-01-09, at 1db3777
This looked where the review above didn't, and doesn't repeat its findings. I found three small bugs, all in what the page shows. None gave a wrong score, showed a hidden side or lost saved data.

**What I tried**
- Upgrades: I built the releases at 9b10eaa, 8a2e67c, dc7a522 and a2ea9a0, played a league on each, and started this one on its data, and also went through all four in turn. Standings, spreadsheets and the turn order were unchanged, and bookings carried over. Each old release refused the upgraded data, and left it usable.
- On the built server: an invitee who signs up or resets a password instead, one address in two cases, two admins demoting each other at once, an ADMIN_EMAIL that's a member's, a call from another site, a second server on the same data, data behind a link or missing, and odd titles through a mail relay. With 60 players, 500 questions and 12 callers at once, the standings matched my own count, and the standings, results and spreadsheet each took under 0.1 seconds.
- On the page and in scenes: searching, sorting and paging the results, changing and cancelling bookings, the hour that the clocks skip, moving a line in four languages, Back with a dialog open, a role that changes under an open screen, a formula as a name, random clicks, a full disk, a power cut, and a relay that's down for days.
- I didn't try the Dockerfile, out/backup or the check that `--verify` adds, since this toolchain lacks their tools. `stet release` itself passed.

### Bugs, worst first
1. **People cuts an address short, so a stranger can look just like a colleague.**
   - Input: two people create accounts as "Alexandra Fenwick", with `alexandra.fenwick@northern-pensions.example` and `alexandra.fenwick@northern-pensions.evil.example`. Open People in Chromium, 1,280 or 1,920 pixels wide.
   - Right answer: the whole of each address can be read. NOTES.md says that a quizmaster sees everyone's email address. Anyone can sign up under any name, so it's all that they have to go by before "Let in".
   - What it did: both rows read `Alexandra Fenwick`, `alexandra.fenwick@northern-pensions.e…`, "Waiting". Hovering showed no more. At 800 pixels, even `admin@example.com` is cut. At a phone's width, addresses are whole.
2. **Searching the results for "Exact hit" finds none.**
   - Input: settle a question whose line is 100 with the answer 100. On Results, type `Exact hit` in the search box.
   - Right answer: that question, since its Outcome column says "Exact hit". Searching for `Called off` or `Lapsed` finds those.
   - What it did: it showed "No results". The row is there for `Exact`, and goes once `hit` is added.
3. **A player's name can reverse the numbers in a timeline.**
   - Input: Ann sets a line at 125, and renames herself `Ann` followed by U+202E, the invisible right-to-left override. Bo opens the question.
   - Right answer: "Ann set the line at 125", or the name is refused. One player shouldn't be able to change what the record shows to the others.
   - What it did: the timeline read "Ann521 ta enil eht tes", and the line's label "Annenil s'". The large figure still read 125.

### For the owner to decide
I saw each of these. They may be deliberate, but could hurt someone.
- **A disabled admin can get back in.** An admin invited a second address as an admin, and was then disabled by another. The link still worked, and gave a new admin, who can disable the rest. People shows a pending admin only as "Invited", as it does a player.
- **A setter can still pick their question, by going away for a moment.** Ann had the turn on question 1, and went away. Bo set it, and she came back and set question 2. It cost her only her choice on question 1. Rule 13 says that "a setter can't pick their question".
- **Choosers aren't told when a close is brought forward.** Bo was mailed to choose by Friday at 12:00. On Monday at 10:00, Quinn moved the close to 10:30. Bo got no other mail, and the question closed without him.
- **A player who tried to set their line can be marked away.** With the disk full, Ann's line was refused two hours before it was due. The disk was freed after the due time, and she was then marked for missing her turn.
- **A turn's mail is dropped after three days without a relay.** The relay was down for the first four days of Ann's nine-day turn. She was never mailed about it, though mail worked for the last five, and she was marked away.
- **A figure in the billions breaks between its digits.** On Results and a player's page, at any of the desktop widths that I tried, a line of 1,250,000,000 takes two rows, such as "1,250,000,00" above "0".
- **Invitations that the first release (9b10eaa) mishandled stay that way.** After the upgrade, an invitee whose role had been changed and changed back was listed to the league as sitting out, before he accepted and after. One who had been invited as a quizmaster and made a player still needed letting in once she accepted.
