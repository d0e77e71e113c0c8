// A question's line, and whatever the viewer can do about it.
import calls
import icons { Icon }
import locale
import ../../src/playing
import ../../src/questions { ShownQuestion }
import ../../src/state { Figure, Side }
import ./figure_forms { AnswerForm, MoveLineForm, SetLineForm }
import ./format
import ./outcome { Outcome }
import ./question_parts { LineFigure }

// What has become of the last press of a side.
type Press = none_made | saving(Side) | saved | not_saved(Side)

// A press is saving until the server replies. The page's own notice then gives the reason for a
// failure, but can't always tell whether the side was saved. So this goes by the saved side.
fn press_on(question: ShownQuestion, last_pressed: Side?) -> Press {
  if Server.playing.choose.pending_for(question.number) is some(call) { return :saving(call.side) }
  side = last_pressed else return :none_made
  if side == question.my_side { :saved } else { :not_saved(side) }
}

pub view PlayPanel(question: ShownQuestion) {
  // This is kept here, since the buttons go when the question closes.
  var last_pressed: Side? = none
  live press = press_on(question, @last_pressed)

  // Otherwise a later change of sides on another device would look like a press that wasn't saved.
  task forget_once_saved {
    run while @press is :saved

    @last_pressed = none
  }

  match (question.phase, question.line) {
    (:needs_line, _) => <AwaitedLine question={question}/>
    (:choosing, some(line)) => <OpenLine
      question={question}
      line={line}
      press={@press}
      on.press={@last_pressed = value}
    />
    else => <Outcome question={question}/>
  }
  if @press is :not_saved(side) {
    <p class="alert danger">"Your last press, {format.side(side)}, wasn't saved."</p>
  }
  if question.my_rulings.has(:answer) and question.answer is none {
    <AnswerForm question={question} on.save={}/>
  }
}

view AwaitedLine(question: ShownQuestion) {
  if question.my_moves.has(:set_line) {
    <SetLineForm question={question}/>
  } else if question.setter is some(setter) {
    <p class="muted">"{setter.name} is due to set the line."</p>
  } else {
    <p class="muted">"Nobody is playing, so there's nobody to set the line."</p>
  }
  <p class="due">"The line is due by " <time>{locale.date_time(question.line_due_at)}</time> "."</p>
}

view OpenLine(question: ShownQuestion, line: Figure, press: Press, on.press: Side) {
  var is_moving = false
  live decision = calls.deciding_on(line)
  live shown_side = if press is :saving(side) { some(side) } else { question.my_side }

  // This doesn't await its call, since a button takes no presses while it waits. A tab's calls are
  // saved in the order that it made them.
  fn choose(side: Side) {
    on.press(side)
    Server.playing.choose(question.number, @decision.seen, side)
  }

  <div class="sides">
    <SideButton question={question} side={:under} shown={@shown_side} on.press={choose(:under)}/>
    <div class="middle"><LineFigure question={question} line={line}/></div>
    <SideButton question={question} side={:over} shown={@shown_side} on.press={choose(:over)}/>
  </div>
  if question.is_set_in_my_place {
    <p class="alert">
      "This line was set in your place while you were away, so you can't choose on it."
    </p>
  }
  if @is_moving {
    <MoveLineForm
      number={question.number}
      line={line}
      unit={question.wording.unit}
      on.close={@is_moving = false}
    />
  }
  <footer>
    <p class="choosers">{who_has_chosen(question)}</p>
    if question.my_moves.has(:move_line) and not @is_moving {
      <button class="small" on.click={@is_moving = true}>"Move the line"</button>
    }
    if press is :saving(side) {
      <p>"Saving your choice of {side.name}…"</p>
    } else if question.my_side is some(side) {
      <p class="secret">
        <Icon name={icons.eye_off}/>"You chose {side.name}. Only you can see that."
      </p>
    }
  </footer>
}

view SideButton(question: ShownQuestion, side: Side, shown: Side?, on.press) {
  <button
    class="side {side.name}"
    aria-pressed={shown == side}
    disabled={not question.my_moves.has(:choose)}
    on.click={on.press()}
  >
    <Icon name={if side is :over { icons.arrow_up } else { icons.arrow_down }}/>
    {format.side(side)}
  </button>
}

fn who_has_chosen(question: ShownQuestion) -> Text {
  names = question.choosers.map(chooser => chooser.player.name)
  match names.size {
    0 if question.is_line_fixed => "Nobody has chosen yet."
    0 => "Nobody has chosen yet, so the line can still move."
    1 => "{names[0]} has chosen."
    else => "{locale.list(names)} have chosen."
  }
}
