# Notes

## Rules that must always hold

### The game
1. The line can't move once anyone has chosen.
2. Nobody can see or work out another player's side before the question closes, not even the setter, a quizmaster or an admin.
3. Each correct chooser takes a point from the setter, and each wrong one pays the setter a point.
4. Every question's points add up to zero, and an exact hit moves none.
5. Nobody sets twice before everyone has set once, in any round. The turn goes to whoever has gone longest without setting, whatever the numbers of their questions.
6. Only its setter can move a line, and the setter never chooses on it. No line is set or moved once it's due or the question has closed, even if the server was busy or down at that time.
7. Nobody chooses for someone else, or after the question has closed.
8. Nobody is held to a line or a wording that they didn't see. The wording is fixed once there's a line.
9. A question that has closed with a line never opens again, and no question is ever deleted. A closing time can't be moved into the past, or once it has come or the question has lapsed.
10. An answer is only given once the question has closed, and never by someone who played that question. Nor do they close it, move its closing time or call it off.
11. A quizmaster or a disabled member never holds a playing seat.
12. A question that lapses uses up nobody's turn, and moves no points.
13. A line only goes on the waiting question that's due soonest, so a setter can't pick their question. They may still pass one by going away, at the cost of their choice on it (rule 16). Of two that are due at the same time, the older goes first.
14. A question never lapses while it's waiting behind one that's due later.

### Time away
15. Someone who is away can't set, move or choose, even if the server was busy or down when that began.
16. Nobody chooses on a line that was set in their place, however they came back. That's a line whose setter they would have been ahead of in the turn order, had they not been away.
17. No player changes another's time away, and no booking or return lets in someone whom a quizmaster has sat out or not let in.
18. Being away uses up no turn, and moves no points.
19. Nobody else sees a booking before it starts, not even a quizmaster or an admin.
20. A player is only marked away when a question lapses while the server is up, after the turn on it has been theirs for the whole last hour, with the same due time. The hour counts from the minute in which the turn began.

### Invitations
21. No invitation that was pending when an admin was disabled or demoted ever gives a quizmaster's or an admin's powers, unless an admin gives that role afterwards.

### Pressing a side
22. The side that's saved is the last one that the player pressed on that screen, or the screen tells them that it wasn't saved.

### Who may see and do what
| Who | Sees | Does |
|-|-|-|
| A visitor | The sign-in form | Creates an account |
| Someone who has an account, but hasn't been let in | Their own account, and how to play | Waits for a quizmaster |
| A player | Every question, line, result and standing, and their own choices | Sets the line on their turn, chooses over or under, and books their own time away |
| A player who is away | The same | Comes back, or changes their booking. Their lines, choices and points stand |
| A player who is sitting out | The same | Nothing in the game, though their points and choices stand |
| A quizmaster | What a player sees, and everyone's email address | Posts, closes, answers and calls off questions. Starts seasons. Invites players, lets them in, sits them out, brings them back and disables them |
| An admin | What a quizmaster sees | What a quizmaster does, and gives out roles |

## Other rules that you'd notice

### Turns
- "Everyone" means those who are playing at that moment, and not anyone who is away, is sitting out or has yet to accept. A newcomer, or someone whom the turns have passed, sets before anyone sets again, and makes up no turns. They can still choose on lines that were set before they joined, or while they were sitting out.
- Those who have never set go in the order that they joined or were first invited to play. A change of an invitee's role is a known exception (see README.md).
- A turn is used up when the line is set, even if the question is later called off.
- A new question, a new closing time or a lapse can change which question goes first. The same player is still next, unless they're marked away. Their line on any other question is refused, with the number of the one that goes first.
- The first screen lists the waiting questions in the order that they'll get their lines, each with its expected setter. Each one's card and screen say when its line is due.

### Lines and choices
- A line is due halfway from the posting to the closing time, or 24 hours before the close if that's later. Due times are compared to the instant, so of two that both show 13:00, the newer may go first.
- Moving the closing time works the due time out afresh from that moment, so a line that was due can move again if nobody has chosen. Rewording doesn't move it.
- A question that has no line when that's due lapses at once, and is shown as having closed then.
- A line can't be moved once its question's timeline has 200 entries, so that one player can't fill the server.
- A line or an answer may be negative, has up to three decimal places, and is under a trillion.
- A chooser can change sides until the close, but can't withdraw. Who has chosen is no secret, and not choosing moves no point. Closing early or calling off shows the sides at once.
- A side shows as pressed at once, and as saving until the server answers. A press isn't saved if it arrives after the close or after the line has moved, or if the server is out of reach for 30 seconds. A notice then says why. The card names the press too, unless it has meanwhile moved to "Latest results" or left the screen.

### Going away and missing a turn
- A player has one booking at most. It starts now or later, and a start within the last minute counts as now. Its return time is optional, and has to be in the future and after the start. A start or a return that falls while the server is down takes effect once it's up.
- "I'm back", or a quizmaster's "Bring back", ends the time away that has begun, and keeps a booking that hasn't. Cancelling a booking that has begun ends it too, and so does moving its start to later.
- Those who are away stay in the standings. The turn order lists them and their return times, separately from those who are sitting out. While a line that was set in your place is open, its card and its screen say why you can't choose.
- The hour of rule 20 starts again whenever the turn passes, or its question or due time changes. Nothing limits going away and coming back, so a player who does it in each last hour stays next and is never marked, and the next player is mailed each time. An outage within the hour is no excuse.
- A player who is marked away has no return time, and is named in the question's timeline. A later booking is kept, and they're playing again at its return time. Cancelling it before it starts leaves them away.

### Mail
- Whoever has the turn is mailed their question and its due time, whenever the turn passes to them or either of those changes. A setter who has already set the line isn't mailed again.
- When a line is first set, each player who may choose on it then is mailed the question, the line as it stands, the closing time and a link. That isn't sent once the question has closed. It's the only mail that a player can turn off.
- A player who is marked away is mailed why, and how to come back.
- A relay that's down can lose or repeat one of these, which is a known exception (see README.md).
- No mail about the game goes to a disabled account. Mail gives times in UTC, and screens in the device's zone.

### Results and standings
- A result can be corrected or called off in any season, and the points follow. Calling off is final. Both show in the question's timeline.
- "Latest results" shows the two settled questions whose answers were given or corrected last, newest first, in any season. Giving the same answer again isn't a correction.
- The Results table goes by the questions' numbers, highest first. The spreadsheet and the chart go in the order that the questions closed, and a player's page in the reverse of that.
- A question counts toward the season that it was posted in. The turn order carries on across seasons, and a season can't end before it has had a question.
- Players who are level share a rank. Someone who has no result for setting or for choosing isn't ranked there. A hit rate leaves out exact hits.

### People and invitations
- Sitting a player out cancels their booking and their time away, and they then need letting in. Disabling them or making them a quizmaster sits them out. Their points stay in the standings.
- A quizmaster who is demoted and let in can play any open question, even one that they posted or worded.
- An invitee starts playing when they accept, if their role is then player. Until then they aren't shown to the league. The invitee's own page, and invitations from the first release, are known exceptions (see README.md).
- People shows the role that each invitation is for, even while its invitee is disabled.
- The invitations of rule 21 are withdrawn whoever sent them, even if they've expired or are disabled, and even if the admin was already disabled. An admin who has yet to accept doesn't count. Whoever did it is told which went, until they dismiss that, and can invite them again. Enabling or promoting the admin brings none back.
- Anyone can change the name that the league sees, and two people may go by one name.

### Screens
- Wherever a line or an answer is typed, the whole number and the whole unit can be read, in windows from 320 to 1,280 pixels wide. A unit that doesn't fit beside the number goes below it.
- People shows every address and name whole, in windows from 320 to 1,920 pixels wide.
- No name or unit makes a screen scroll sideways. The header cuts a name short where it must.

### After an upgrade
- A question from before due times has its line due at its closing time, unless that's moved.
- A turn from before time away has its hour counted from the upgrade.
- Questions from before the order of lines follow rule 13 from the upgrade. If that changes the setter's question, they're mailed, and their hour starts then.
- Answers from before the order of answers go in "Latest results" by the times in their timelines, behind any that are given since.
