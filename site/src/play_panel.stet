// A question's line, and whatever the viewer can do about it.
import calls
import icons { Icon }
import locale
import ../../src/playing
import ../../src/questions { ShownQuestion }
import ../../src/state { Figure, Side }
import ./figure_forms { AnswerForm, MoveLineForm, SetLineForm }
import ./format
import ./outcome { Outcome }
import ./question_parts { LineFigure }

pub view PlayPanel(question: ShownQuestion) {
  match (question.phase, question.line) {
    (:needs_line, _) => <AwaitedLine question={question}/>
    (:choosing, some(line)) => <OpenLine question={question} line={line}/>
    else => <Outcome question={question}/>
  }
  if question.my_rulings.has(:answer) and question.answer is none {
    <AnswerForm question={question} on.save={}/>
  }
}

view AwaitedLine(question: ShownQuestion) {
  if question.my_moves.has(:set_line) {
    <SetLineForm question={question}/>
  } else if question.setter is some(setter) {
    <p class="muted">"{setter.name} is due to set the line."</p>
  } else {
    <p class="muted">"Nobody is playing, so there's nobody to set the line."</p>
  }
  <p class="due">"The line is due by " <time>{locale.date_time(question.line_due_at)}</time> "."</p>
}

view OpenLine(question: ShownQuestion, line: Figure) {
  var is_moving = false

  <div class="sides">
    <SideButton question={question} line={line} side={:under}/>
    <div class="middle"><LineFigure question={question} line={line}/></div>
    <SideButton question={question} line={line} side={:over}/>
  </div>
  if question.is_set_in_my_place {
    <p class="alert">
      "This line was set in your place while you were away, so you can't choose on it."
    </p>
  }
  if @is_moving {
    <MoveLineForm number={question.number} line={line} on.close={@is_moving = false}/>
  }
  <footer>
    <p class="choosers">{who_has_chosen(question)}</p>
    if question.my_moves.has(:move_line) and not @is_moving {
      <button class="small" on.click={@is_moving = true}>"Move the line"</button>
    }
    if question.my_side is some(side) {
      <p class="secret">
        <Icon name={icons.eye_off}/>"You chose {side.name}. Only you can see that."
      </p>
    }
  </footer>
}

view SideButton(question: ShownQuestion, line: Figure, side: Side) {
  live decision = calls.deciding_on(line)

  <button
    class="side {side.name}"
    aria-pressed={question.my_side == side}
    disabled={not question.my_moves.has(:choose)}
    on.click={await Server.playing.choose(question.number, @decision.seen, side)}
  >
    <Icon name={if side is :over { icons.arrow_up } else { icons.arrow_down }}/>
    {format.side(side)}
  </button>
}

fn who_has_chosen(question: ShownQuestion) -> Text {
  names = question.choosers.map(chooser => chooser.player.name)
  match names.size {
    0 if question.is_line_fixed => "Nobody has chosen yet."
    0 => "Nobody has chosen yet, so the line can still move."
    1 => "{names[0]} has chosen."
    else => "{locale.list(names)} have chosen."
  }
}
