// A question as it's listed on the first screen.
import ../../src/questions { ShownQuestion }
import ./play_panel { PlayPanel }
import ./question_parts { Eyebrow }

pub view QuestionCard(question: ShownQuestion) {
  <article class="card" aria-label="Question {question.number}">
    <Eyebrow question={question}/>
    <h3><a href="/questions/{question.number}">{question.wording.title}</a></h3>
    <PlayPanel question={question}/>
  </article>
}
