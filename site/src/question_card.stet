// A question as it's listed on the first screen.
import ../../src/questions { ShownQuestion }
import ./play_panel { PlayPanel }
import ./question_parts { Eyebrow }

pub view QuestionCard(question: ShownQuestion) {
  <article class="card" aria-label="Question {question.number}">
    <Eyebrow question={question}/>
    <h3><a href="/questions/{question.number}">{question.wording.title}</a></h3>
    if question.phase is :needs_line | :choosing and not question.wording.notes.is_blank() {
      <p class="notes">{question.wording.notes}</p>
    }
    <PlayPanel question={question}/>
  </article>
}
