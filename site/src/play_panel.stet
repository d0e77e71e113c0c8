// A question's line, and whatever the viewer can do about it.
import ../../src/questions { ShownQuestion }
import ../../src/state { Figure }
import ./format
import ./line_forms { MoveLineForm, SetLineForm }

pub view PlayPanel(question: ShownQuestion) {
  if question.line is some(line) {
    <OpenLine question={question} line={line}/>
  } else if question.my_moves.has(:set_line) {
    <SetLineForm question={question}/>
  } else if question.setter is some(setter) {
    <p class="muted">"Waiting for {setter.name} to set the line."</p>
  } else {
    <p class="muted">"Nobody is playing, so there's nobody to set the line."</p>
  }
}

view OpenLine(question: ShownQuestion, line: Figure) {
  var is_moving = false

  <div class="line">
    <small>"{question.setter?.name else ""}'s line"</small>
    <strong>{format.figure(line)}</strong>
    <small>{question.wording.unit}</small>
  </div>
  if @is_moving {
    <MoveLineForm number={question.number} line={line} on.close={@is_moving = false}/>
  } else if question.my_moves.has(:move_line) {
    <button on.click={@is_moving = true}>"Move the line"</button>
  }
}
