# Notes

## Open questions
The brief and the tickets are silent on these. Each has the answer that the app gives today.

- **Can a line that was due move again, if a quizmaster then moves the closing time?** Yes, until its new due time, so long as nobody has chosen. The due time is worked out afresh for any open question. The alternative is to keep a line fixed once it has been due.
- **Is a setter mailed again when their due time moves?** No, only when their turn comes. So a quizmaster who brings a close forward should tell them. The alternative is to mail each new time.
- **Which time zone does the mail use?** UTC, which it names, since the server knows nobody's zone. Screens use the device's. The alternative is a setting for the office's zone.

## Rules that must always hold

### The game
1. The line can't move once anyone has chosen.
2. Nobody can see or work out another player's side before the question closes, not even the setter, a quizmaster or an admin.
3. Each correct chooser takes a point from the setter, and each wrong one pays the setter a point.
4. Every question's points add up to zero, and an exact hit moves none.
5. Nobody sets twice before everyone has set once, in any round. The turn goes to whoever has gone longest without setting.
6. Only its setter can move a line, and the setter never chooses on it. No line is set or moved once it's due or the question has closed, even if the server was busy or down at that time.
7. Nobody chooses for someone else, or after the question has closed.
8. Nobody is held to a line or a wording that they didn't see. The wording is fixed once there's a line.
9. A question that has closed with a line never opens again, and no question is ever deleted. A closing time can't be moved into the past, or once it has come or the question has lapsed.
10. An answer is only given once the question has closed, and never by someone who played that question. Nor do they close it, move its closing time or call it off.
11. A quizmaster or a disabled member never holds a playing seat.
12. A question that lapses uses up nobody's turn, and moves no points.

### Who may see and do what
| Who | Sees | Does |
|-|-|-|
| A visitor | The sign-in form | Creates an account |
| Someone who has an account, but hasn't been let in | Their own account, and how to play | Waits for a quizmaster |
| A player | Every question, line, result and standing, and their own choices | Sets the line on their turn, and chooses over or under |
| A player who is sitting out | The same | Nothing in the game, though their points and choices stand |
| A quizmaster | What a player sees, and everyone's email address | Posts, closes, answers and calls off questions. Starts seasons. Invites players, lets them in, sits them out and disables them |
| An admin | What a quizmaster sees | What a quizmaster does, and gives out roles |

## Other rules that you'd notice
- "Everyone" means those who are playing at that moment. The turns go on without anyone who is sitting out or has yet to accept. A newcomer, or someone who has missed their turn, sets before anyone else sets again, and can still choose on the lines that were set meanwhile.
- Who has chosen is no secret, and only their side is. Not choosing moves no point.
- A quizmaster doesn't play. Once they're demoted and let in, they can play any open question, even one that they posted or worded.
- Lines are set on the oldest question that needs one, so a setter can't pick their question. Those who have never set go in the order that they joined or were first invited to play.
- A line is due halfway from the posting to the closing time, or 24 hours before the closing time if that's later. Choosing goes on until the close.
- Moving the closing time works the due time out afresh, with that moment in place of the posting. Rewording doesn't move it.
- A question that was saved before there were due times has its line due at its closing time, unless that's moved.
- A question that has no line when that's due lapses at once, and stops holding up later ones. It's shown as having closed at its due time, and the same player is still next.
- While a question needs its line, its card, its screen and the mail to its setter say when that's due.
- A turn is used up when the line is set, even if the question is later called off.
- A line can't be moved once its question's timeline has 200 entries, so that one player can't fill the server.
- A chooser can change sides until the close, but can't withdraw.
- Closing early or calling off shows the choices at once. The closing time can be moved until it comes.
- A result can be corrected or called off in any season, and the points follow. Calling off is final. Both show in its timeline.
- A line or an answer may be negative, has up to three decimal places, and is under a trillion.
- A question counts toward the season that it was posted in. The turn order carries on across seasons, and a season can't end before it has had a question.
- Players who are level share a rank. Someone who has no result for setting or for choosing isn't ranked there.
- A hit rate leaves out exact hits.
- A player who is disabled or made a quizmaster is sat out, and keeps their place in the standings.
- An invitee isn't shown to the league until they accept. They start playing then if their role is player, whatever they were first invited as.
- Anyone can change the name that the league sees, and two people may go by one name.
- No name makes a screen scroll sideways. The header cuts one short where it must.
