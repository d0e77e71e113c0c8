# Reviews

## 2027-01-09, at b1d678e
I found three small bugs. None gave a wrong score, showed a hidden side or lost saved data.

**What I tried**
- On the built server: a stranger, a player calling a quizmaster's routes, inviting a member or a pending admin again, repeated calls, eight lines at once, a kill across a due time, a data file cut short, and a mail relay that's down or refuses one address. After 1,000 played questions, the spreadsheet added up to the standings.
- On the page, in scenes: odd and extreme numbers, a German browser, closing times up to the year 9999 and in the hour that the clocks repeat, control characters in a title, the longest wording, slow and lost requests, forms left open while someone else makes a change, bookings, bad addresses, and a clock that's put back.
- I didn't try an upgrade from an earlier release.

### Bugs, worst first
1. **A long unit hides the number that's being typed.**
   - Input: post a question whose unit is `members who made a withdrawal`, which is within the 30 characters allowed. Open the first screen as its setter, in Chromium at 1,280 pixels wide, and type `125000` as the line.
   - Right answer: the setter can read what they typed. There's no step to confirm it, and it can't move once anyone has chosen.
   - What it did: the space for the number was 24 pixels wide, and showed only the last digit and a half. So 12500 and 125000 look the same. The quizmaster's field for the answer is just as narrow. With `pensioners drawing a pension` it's 46 pixels, and with `lunches` 184.
2. **An invitee loses their first turn's place if their role is changed and changed back.**
   - Input: an admin invites Di as a player, and then Ed. They make Di a quizmaster, and then a player again. Di accepts, and then Ed does.
   - Right answer: Di sets before Ed. NOTES.md says that those who have never set go in the order that they "were first invited to play".
   - What it did: the turn order had Ed before Di.
3. **A player can see an invitee who hasn't accepted, given their id.**
   - Input: a quizmaster invites "Secret Sam" as a player. Before he accepts, Ann calls `profiles.of_player` with his id, as the screen `/players/ID` does.
   - Right answer: "There's no such player." NOTES.md says that an invitee isn't shown to the league until they accept.
   - What it did: it returned his profile, with his name. I found no screen that gives a player that id, and took it from the quizmaster's People list.

### For the owner to decide
I saw each of these. They may be deliberate, but could hurt a player.
- **One player can make every question lapse.** Ann had the turn from 09:00, went away for two seconds at 12:30, and came back. The question lapsed at 13:00, and she was unmarked and still next. She can do that each time, until a quizmaster sits her out.
- **The same trick floods the next setter.** Going away and back 30 times in two minutes sent Bo 30 mails.
- **A player can be marked away without having been told of their turn.** With the relay down from the posting to the lapse, Ann was marked. She came back, and once the relay was up, she was mailed that she's marked away.
- **Or with almost no chance to set.** She was also marked when the server was down for all but the last 90 seconds of her turn.
- **A turn's mail can come twice,** if the setter's question changes and changes back while the relay is down.
- **A player can take another's name.** Once Bo had renamed himself "ann", the spreadsheet had "ann" as both setter and chooser, with nothing to tell them apart. Adding it up by player then merges their points.
- **A change of mind can be dropped on a bad connection.** Offline, Bo pressed Over, Under and Over again. The last press did nothing, since that button was still showing its spinner, and Under was saved. Once he was back online, the screen did say that he chose under.
- **A late answer never reaches the first screen.** If two questions that closed later are already settled, answering the earlier one takes its card away, and "Latest results" doesn't show it. The points move with no sign of why there.
