// A question as it's listed on the first screen.
import widgets/relative_time { RelativeTime }
import ../../src/questions { ShownQuestion }
import ./play_panel { PlayPanel }

pub view QuestionCard(question: ShownQuestion) {
  <article class="card" aria-label="Question {question.number}">
    <p class="eyebrow">
      <span>"No. {question.number}"</span>
      <span>"Closes " <RelativeTime at={question.closes_at}/></span>
    </p>
    <h3><a href="/questions/{question.number}">{question.wording.title}</a></h3>
    <PlayPanel question={question}/>
  </article>
}
