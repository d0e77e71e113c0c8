// A question that has closed, with who took which side.
import avatar { Avatar }
import ../../src/questions { ShownQuestion }
import ../../src/state { Figure, Side }
import ./format
import ./question_parts { LineFigure, Points }

pub view Outcome(question: ShownQuestion) {
  if question.why_called_off is some(reason) {
    <p class="alert">"Called off, so no points move. {reason}"</p>
  } else if question.phase is :lapsed {
    <p class="alert">"Nobody set a line in time, so no points move."</p>
  }

  line = question.line else return

  if question.answer is some(answer) {
    <p class="verdict">
      "The answer was "
      <strong>{format.with_unit(answer, question.wording.unit)}</strong>
      {verdict(line, answer)}
    </p>
  }
  <div class="camps">
    <Camp question={question} side={:under}/>
    <div class="middle">
      <LineFigure question={question} line={line}/>
      if question.setter_points is some(points) {
        <p class="setter">"Setter " <Points points={points}/></p>
      }
    </div>
    <Camp question={question} side={:over}/>
  </div>
}

fn verdict(line: Figure, answer: Figure) -> Str {
  if answer == line { return ", an exact hit, so no points move." }
  if answer > line { ", so over wins." } else { ", so under wins." }
}

view Camp(question: ShownQuestion, side: Side) {
  live members = question.choosers.filter(chooser => chooser.side == side)

  <div class="camp {side.name}" class.won={@members.any(chooser => chooser.points == 1)}>
    <p class="heading">{format.side(side)}</p>
    if @members.is_empty() { <p class="muted">"Nobody"</p> }
    <ul>
      for chooser in @members key chooser.player.id {
        <li>
          <Avatar name={chooser.player.name}/>
          <a class="name" href="/players/{chooser.player.id}">{chooser.player.name}</a>
          if chooser.points is some(points) { <Points points={points}/> }
        </li>
      }
    </ul>
  </div>
}
