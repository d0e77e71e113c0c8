// One question in full.
import ../../src/account
import ../../src/history
import ../../src/questions
import ./layout { Shell }
import ./play_panel { PlayPanel }
import ./question_parts { Eyebrow }
import ./quizmaster_desk { QuizmasterDesk }
import ./timeline { Timeline }

view QuestionScreen(number: Int) at "/questions/{number}" in Shell {
  live me = await Server.account.me()
  live question = await Server.questions.one(number)
  live happenings = await Server.history.of_question(number)

  <title>"{@question.wording.title} · Set the Line"</title>
  <hgroup>
    <Eyebrow question={@question}/>
    <h1>{@question.wording.title}</h1>
    if not @question.wording.notes.is_blank() { <p class="notes">{@question.wording.notes}</p> }
  </hgroup>
  <div class="with-aside">
    <div>
      <div class="card stack"><PlayPanel key={number} question={@question}/></div>
      if @me.is_quizmaster { <QuizmasterDesk question={@question}/> }
    </div>
    <aside><Timeline question={@question} happenings={@happenings}/></aside>
  </div>
}
