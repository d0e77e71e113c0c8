// Small pieces that show a question in several places.
import widgets/relative_time { RelativeTime }
import ../../src/questions { ShownQuestion }
import ../../src/state { Figure, Phase }
import ./format

table phase_badge(phase: Phase) -> (Str, Literal) {
  :needs_line      => ("Needs a line", "warning")
  :choosing        => ("Open", "success")
  :awaiting_answer => ("Awaiting the answer", "primary")
  :settled         => ("Settled", "")
  :lapsed          => ("Lapsed", "")
  :called_off      => ("Called off", "")
}

// The line of small print above a question's title.
pub view Eyebrow(question: ShownQuestion) {
  (label, tone) = phase_badge(question.phase)

  <p class="eyebrow">
    <span class="badge {tone}">{label}</span>
    <span>"No. {question.number}"</span>
    match question.phase {
      :needs_line | :choosing => <span>"Closes " <RelativeTime at={question.closes_at}/></span>
      :called_off => {}
      else => <span>"Closed " <RelativeTime at={question.closes_at} is_past={true}/></span>
    }
  </p>
}

pub view LineFigure(question: ShownQuestion, line: Figure) {
  <div class="line">
    <small>"{question.setter?.name else ""}'s line"</small>
    <strong>{format.figure(line)}</strong>
    <small>{question.wording.unit}</small>
  </div>
}

pub view Points(points: Int) {
  <span class="points" class.gain={points > 0} class.loss={points < 0}>
    {format.points(points)}
  </span>
}
