// The first screen has the questions that are in play, and the turn order.
import icons { Icon }
import ../../src/account
import ../../src/questions
import ../../src/roster
import ../../src/standings
import ./layout { Shell }
import ./question_card { QuestionCard }
import ./top_of_table { TopOfTable }
import ./turn_order { TurnOrder }

view HomeScreen() at "/" in Shell {
  live me = await Server.account.me()
  live in_play = await Server.questions.in_play()
  live latest = await Server.questions.latest()
  live standings = await Server.standings.list()
  live roster = await Server.roster.list()

  <header>
    <h1>"Questions"</h1>
    if @me.is_quizmaster {
      <a class="button primary" href="/post"><Icon name={icons.plus}/>"Post a question"</a>
    }
  </header>
  <div class="with-aside">
    <div>
      if @in_play.is_empty() { <p class="empty">"No questions are in play."</p> }
      for question in @in_play { <QuestionCard question={question}/> }
      if not @latest.is_empty() { <h2>"Latest results"</h2> }
      for question in @latest { <QuestionCard question={question}/> }
    </div>
    <aside>
      <TurnOrder roster={@roster}/>
      <TopOfTable standings={@standings} my_id={@me.id}/>
    </aside>
  </div>
}
