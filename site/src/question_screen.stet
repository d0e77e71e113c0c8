// One question in full.
import locale
import ../../src/account
import ../../src/questions
import ./layout { Shell }
import ./play_panel { PlayPanel }

view QuestionScreen(number: Int) at "/questions/{number}" in Shell {
  live me = await Server.account.me()
  live question = await Server.questions.one(number)

  <title>"{@question.wording.title} · Set the Line"</title>
  <hgroup>
    <p class="eyebrow">
      <span>"No. {number}"</span>
      <span>"Closes " <time>{locale.date_time(@question.closes_at)}</time></span>
    </p>
    <h1>{@question.wording.title}</h1>
    if not @question.wording.notes.is_blank() { <p class="notes">{@question.wording.notes}</p> }
  </hgroup>
  <div class="card stack"><PlayPanel question={@question}/></div>
  if @me.is_quizmaster { <a class="button" href="/questions/{number}/edit">"Edit"</a> }
}
