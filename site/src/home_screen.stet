// The first screen has the questions that are in play, and the turn order.
import icons { Icon }
import ../../src/account { Me }
import ../../src/questions { ShownQuestion }
import ../../src/roster { Absentee, Roster }
import ../../src/standings
import ../../src/time_away
import ./format
import ./layout { Shell }
import ./people_screen { NewcomerNotice }
import ./question_card { QuestionCard }
import ./top_of_table { TopOfTable }
import ./turn_order { TurnOrder }

view HomeScreen() at "/" in Shell {
  live me = await Server.account.me()
  live in_play = await Server.questions.in_play()
  live latest = await Server.questions.latest()
  live standings = await Server.standings.list(none)
  live roster = await Server.roster.list()

  <header>
    <hgroup>
      <h1>"Questions"</h1>
      <p class="to-do">{to_do(@me, @in_play, @roster)}</p>
    </hgroup>
    if own_absence(@me, @roster) is not none {
      <button class="primary" on.click={await Server.time_away.come_back()}>"I'm back"</button>
    }
    if @me.is_quizmaster {
      <a class="button primary" href="/post"><Icon name={icons.plus}/>"Post a question"</a>
    }
  </header>
  if @me.is_quizmaster { <NewcomerNotice/> }
  <div class="with-aside">
    <div>
      if @in_play.is_empty() { <p class="empty">"No questions are in play."</p> }
      for question in @in_play.sorted_by(it => not it.my_moves.has(:set_line)) {
        <QuestionCard question={question}/>
      }
      if not @latest.is_empty() { <h2>"Latest results"</h2> }
      for question in @latest { <QuestionCard question={question}/> }
    </div>
    <aside>
      <TurnOrder roster={@roster}/>
      <TopOfTable standings={@standings} my_id={@me.id}/>
    </aside>
  </div>
}

fn own_absence(me: Me, players: Roster) -> Absentee? {
  players.away.first_where(it => it.player.id == me.id)
}

// Says what the league is waiting for from this person.
fn to_do(me: Me, in_play: [ShownQuestion], players: Roster) -> Text {
  if not me.is_quizmaster and players.sitting_out.any(player => player.id == me.id) {
    return "You're sitting out. Ask a quizmaster when you want to play again."
  }

  if own_absence(me, players) is some(absence) {
    return "You're {format.away(absence.returns_at)}. The turns go on without you."
  }

  lines = in_play.count(it => it.my_moves.has(:set_line))
  choices = in_play.count(it => it.my_moves.has(:choose) and it.my_side is none)
  answers = in_play.count(it => it.my_rulings.has(:answer))
  var tasks = List<Text>()
  if lines > 0 { tasks.push("a line to set") }
  if choices > 0 {
    tasks.push("{choices.with_noun("choice", "choices")} to make")
  }

  if answers > 0 {
    tasks.push("{answers.with_noun("answer", "answers")} to give")
  }

  if tasks.is_empty() { "Nothing is waiting for you." } else { "You have {tasks.join(" and ")}." }
}
