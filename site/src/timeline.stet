// What has happened to a question, and when it will close.
import locale
import ../../src/history { ShownHappening }
import ../../src/questions { ShownQuestion }
import ./format

pub view Timeline(question: ShownQuestion, happenings: List<ShownHappening>) {
  <section class="card timeline" aria-label="Timeline">
    <h2>"Timeline"</h2>
    <ol>
      for i, happening in happenings key i {
        <li><p>{describe(happening)}</p><time>{locale.date_time(happening.at)}</time></li>
      }
      if question.phase is :needs_line | :choosing {
        <li class="closes">
          <p>"Choosing closes"</p>
          <time>{locale.date_time(question.closes_at)}</time>
        </li>
      }
    </ol>
  </section>
}

fn describe(happening: ShownHappening) -> Text {
  name = happening.name else return "Time ran out"
  match happening.event {
    :posted => "{name} posted it"
    :reworded => "{name} reworded it"
    :rescheduled(closes_at) => "{name} moved the close to {locale.date_time(closes_at)}"
    :line_set(value) => "{name} set the line at {format.figure(value)}"
    :line_moved(value) => "{name} moved the line to {format.figure(value)}"
    :closed => "{name} closed it"
    :answered(value) => "{name} gave the answer, {format.figure(value)}"
    :corrected(value) => "{name} corrected the answer to {format.figure(value)}"
    :called_off => "{name} called it off"
    :missed_by(_) => "{name} missed their turn, and was marked away"
  }
}
