// How the game is played.
import ./layout { Shell }

view RulesScreen() at "/rules" in Shell {
  <title>"Rules · Set the Line"</title>
  <h1>"How to play"</h1>
  <div class="with-aside">
    <ol class="steps">
      <Step title="A quizmaster posts a question">
        "It has a number for an answer, and a time when choosing closes. Quizmasters don't play."
      </Step>
      <Step title="One player sets the line">
        "The turn goes to whoever has gone longest without one, so nobody sets twice before everyone has set once. You can move your line until it's due or someone chooses."
      </Step>
      <Step title="The line leaves time to choose">
        "It's due halfway from the posting to the close, or 24 hours before the close if that's later. A question that has no line by then lapses, and uses up nobody's turn."
      </Step>
      <Step title="The most pressing question goes first">
        "The next line goes on the waiting question whose line is due soonest, so you can't pick your question. You may still pass one by going away until someone else has set it, at the cost of your choice on it. Of two that are due at the same time, the older goes first. If a new question or a new closing time changes yours, you're mailed, and you're still next."
      </Step>
      <Step title="Everyone else chooses over or under">
        "Nobody sees your side until the question closes, and you can change it until then. If you don't choose, you neither win nor lose."
      </Step>
      <Step title="The answer moves the points">
        "Each correct chooser takes a point from the setter, and each wrong one pays the setter a point. If the answer is exactly the line, no points move."
      </Step>
      <Step title="The turns go on while you're away">
        "Book time away on your account screen. From its start you can't set, move or choose, though your lines, choices and points stand. You're playing again at your return time, or when you press “I'm back”. You keep your place in the order, and make up no turns."
      </Step>
      <Step title="A missed turn marks you away">
        "If a question lapses after the turn on it has been yours for its last hour, with the same due time, you're marked away until you come back. Otherwise, or if the server was down when it lapsed, you're still next."
      </Step>
      <Step title="No dodging">
        "You can't skip setting and come back to choose. A line is set in your place if you're away, and would have been ahead of its setter. You can never choose on that line, but you can on any other. This doesn't cover lines that were set before you joined, or while a quizmaster had you sitting out."
      </Step>
    </ol>
    <aside>
      <section class="card">
        <h2>"For example"</h2>
        <p>
          "Ann sets the line at 210 lunches. Three players choose over and one chooses under, and the cafeteria serves 224."
        </p>
        <p>"The three take a point each, the fourth pays one, and Ann ends two points down."</p>
      </section>
      <section class="card">
        <h2>"A tip"</h2>
        <p>
          "Set your median, and not your mean. It only matters which side the answer falls on, and not how far."
        </p>
      </section>
    </aside>
  </div>
}

view Step(title: Str, children: view()) { <li><h2>{title}</h2><p>children()</p></li> }
