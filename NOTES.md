# Notes

## Open questions
There are none.

## Rules that must always hold

### The game
1. The line can't move once anyone has chosen.
2. Nobody can see or work out another player's side before the question closes, not even the setter, a quizmaster or an admin.
3. Each correct chooser takes a point from the setter, and each wrong one pays the setter a point.
4. Every question's points add up to zero, and an exact hit moves none.
5. Nobody sets twice before everyone has set once, in any round. The turn goes to whoever has gone longest without setting, whatever the numbers of their questions.
6. Only its setter can move a line, and the setter never chooses on it. No line is set or moved once it's due or the question has closed, even if the server was busy or down at that time.
7. Nobody chooses for someone else, or after the question has closed.
8. Nobody is held to a line or a wording that they didn't see. The wording is fixed once there's a line.
9. A question that has closed with a line never opens again, and no question is ever deleted. A closing time can't be moved into the past, or once it has come or the question has lapsed.
10. An answer is only given once the question has closed, and never by someone who played that question. Nor do they close it, move its closing time or call it off.
11. A quizmaster or a disabled member never holds a playing seat.
12. A question that lapses uses up nobody's turn, and moves no points.
13. A line only goes on the waiting question that's due soonest, so a setter can't pick their question. They may still pass one by going away, at the cost of their choice on it (rule 16). Of two that are due at the same time, the older goes first.
14. A question never lapses while it's waiting behind one that's due later.

### Time away
15. Someone who is away can't set, move or choose, even if the server was busy or down when that began.
16. Nobody chooses on a line that was set in their place, however they came back. That's a line whose setter they would have been ahead of in the turn order, had they not been away.
17. No player changes another's time away, and no booking or return lets in someone whom a quizmaster has sat out or not let in.
18. Being away uses up no turn, and moves no points.
19. Nobody else sees a booking before it starts, not even a quizmaster or an admin.
20. A player is only marked away when a question lapses while the server is up, after the turn on it has been theirs for the whole last hour, with the same due time. The hour counts from the minute in which the turn began.

### Invitations
21. No invitation that was pending when an admin was disabled or demoted ever gives a quizmaster's or an admin's powers, unless an admin gives that role afterwards.

### Pressing a side
22. The side that's saved is the last one that the player pressed on that screen, or the screen tells them that it wasn't saved.

### Who may see and do what
| Who | Sees | Does |
|-|-|-|
| A visitor | The sign-in form | Creates an account |
| Someone who has an account, but hasn't been let in | Their own account, and how to play | Waits for a quizmaster |
| A player | Every question, line, result and standing, and their own choices | Sets the line on their turn, chooses over or under, and books their own time away |
| A player who is away | The same | Comes back, or changes their booking. Their lines, choices and points stand |
| A player who is sitting out | The same | Nothing in the game, though their points and choices stand |
| A quizmaster | What a player sees, and everyone's email address | Posts, closes, answers and calls off questions. Starts seasons. Invites players, lets them in, sits them out, brings them back and disables them |
| An admin | What a quizmaster sees | What a quizmaster does, and gives out roles |

## Other rules that you'd notice
- "Everyone" means those who are playing at that moment. The turns go on without anyone who is away, is sitting out or has yet to accept. A newcomer, or someone whom the turns have passed, sets before anyone else sets again, and makes up no turns. They can still choose on the lines that were set before they joined, or while they were sitting out.
- Who has chosen is no secret, and only their side is. Not choosing moves no point.
- A quizmaster doesn't play. Once they're demoted and let in, they can play any open question, even one that they posted or worded.
- Those who have never set go in the order that they joined or were first invited to play.
- Two lines are due at the same time only at the same instant. Of two that both show 13:00, the newer may be due seconds sooner, and then goes first.
- Posting a question or moving a closing time can change which question goes first. The same player is still next, and is mailed about the question that's now theirs. Their hour before a missed turn starts again whenever their question changes.
- The next setter's line on any other waiting question is refused, even from a screen that was opened earlier. The refusal gives the number of the question that goes first.
- The first screen lists the waiting questions in the order that they'll get their lines. Each card names the player who is expected to set it in that order.
- Questions that an earlier release left waiting follow that order from the upgrade. If that changes the setter's question, they're mailed, and their hour starts then.
- A line is due halfway from the posting to the closing time, or 24 hours before the closing time if that's later. Choosing goes on until the close.
- Moving the closing time works the due time out afresh, with that moment in place of the posting. Rewording doesn't move it. A line that was due can then move again, so long as nobody has chosen.
- A question that was saved before there were due times has its line due at its closing time, unless that's moved.
- A question that has no line when that's due lapses at once, and stops holding up later ones. It's shown as having closed at its due time. The same player is still next, unless they're marked away for it.
- While a question needs its line, its card, its screen and the mail to its setter say when that's due. Whoever has the turn is mailed again if that moves, but a setter who has already set the line isn't.
- Mail gives times in UTC, and screens in the device's zone.
- A player has one booking at most. It starts now or later, and a start within the last minute counts as now. Its return time is optional, and has to be in the future and after the start.
- Someone who is away on a booking and moves its start to later is playing until then.
- A player may go away and come back as often as they like. Each time that passes the turn, it mails the next setter and starts the hour again. So someone who does it in the last hour isn't marked, though they're still next.
- "I'm back", or a quizmaster's "Bring back", ends the time away that has begun, and keeps a booking that hasn't. Cancelling a booking that has begun is the same as coming back.
- A start or a return that falls while the server is down takes effect once it's up.
- The turn order lists who is away and until when, apart from those who are sitting out. Someone who is away stays in the standings.
- Sitting someone out, disabling them or making them a quizmaster cancels their booking and their time away. They then need letting in.
- The hour before a missed turn counts in the minutes that screens show. So a question that's posted at 09:00:20 to close at 11:00 marks its setter, who had ten seconds short of an hour.
- A setter is marked away even if the server was down for part of their hour, so long as it was up when the question lapsed.
- A player who is marked away for a missed turn has no return time, is mailed why and how to come back, and is named in the question's timeline. A later booking is kept, and they're playing again at its return time. Cancelling it before it starts leaves them away.
- In data that an earlier release saved, nobody starts away, and a turn's hour counts from the upgrade.
- While a line that was set in your place is open, its card and its screen say why you can't choose.
- When a line is first set, each player who may choose on it then is mailed the question, the line as it stands, the closing time and a link. That isn't sent once the question has closed, or to a disabled account. Each player can turn it off, which doesn't stop mail about their own turn.
- A turn is used up when the line is set, even if the question is later called off.
- A line can't be moved once its question's timeline has 200 entries, so that one player can't fill the server.
- A chooser can change sides until the close, but can't withdraw.
- A side shows as pressed at once, and the card says that it's saving until the server answers. A press isn't saved if it arrives after the close or after the line has moved, or if the server is out of reach for 30 seconds. The card then names it, and a notice says why.
- Closing early or calling off shows the choices at once. The closing time can be moved until it comes.
- A result can be corrected or called off in any season, and the points follow. Calling off is final. Both show in its timeline.
- "Latest results" shows the two settled questions whose answers were given or corrected most recently, newest first, in any season and from any release. Giving the same answer again isn't a correction.
- A line or an answer may be negative, has up to three decimal places, and is under a trillion.
- A question counts toward the season that it was posted in. The turn order carries on across seasons, and a season can't end before it has had a question.
- Players who are level share a rank. Someone who has no result for setting or for choosing isn't ranked there.
- A hit rate leaves out exact hits.
- A player who is disabled or made a quizmaster is sat out, and keeps their place in the standings.
- An invitee isn't shown to the league until they accept. They start playing then if their role is player, whatever they were first invited as.
- Disabling or demoting an admin withdraws every pending invitation to be an admin or a quizmaster, whoever sent it, even one that has expired or is disabled. Whoever did it is told which went, until they dismiss that, and can invite them again. Enabling or promoting the admin brings none back.
- That goes for an admin who is already disabled too. Disabling or demoting an invitee or a quizmaster withdraws nothing, and nor does an upgrade.
- People shows the role that each invitation is for, even while its invitee is disabled.
- Anyone can change the name that the league sees, and two people may go by one name.
- Wherever a line or an answer is typed, the whole number and the whole unit can be read, in windows from 320 to 1,280 pixels wide. A unit that doesn't fit beside the number goes below it.
- People shows every address and name whole, in windows from 320 to 1,920 pixels wide.
- No name or unit makes a screen scroll sideways. The header cuts a name short where it must.
