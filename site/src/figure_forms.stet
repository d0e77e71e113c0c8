// The forms that take a line or an answer.
import calls
import editing { Draft }
import ../../src/playing
import ../../src/questions { ShownQuestion }
import ../../src/quizmaster
import ../../src/state { Figure }

pub view SetLineForm(question: ShownQuestion) {
  live decision = calls.deciding_on(question.wording)

  <form
    class="turn"
    key={question.number}
    on.submit={await Server.playing.set_line(question.number, @decision.seen, form)}
  >
    <p>
      <strong>"It's your turn. "</strong>
      "Name the number that the answer is as likely to be over as under."
    </p>
    <div class="row">
      <FigureField label="Your line" unit={question.wording.unit}/>
      <button class="primary">"Set the line"</button>
    </div>
  </form>
}

pub view MoveLineForm(number: Int, line: Figure, unit: Str, on.close) {
  var draft = Draft.of(line)

  <form
    class="row"
    edits={edit @draft}
    key={number}
    on.submit={
      await Server.playing.move_line(number, form)
      await on.close()
    }
  >
    <FigureField label="New line" unit={unit} value={edit @draft} autofocus/>
    <button class="primary">"Move it"</button>
    <button type="button" on.click={on.close()}>"Cancel"</button>
  </form>
}

pub view AnswerForm(question: ShownQuestion, on.save) {
  live decision = calls.deciding_on(question.answer)

  <form
    class="row"
    key={question.number}
    on.submit={
      await Server.quizmaster.answer(question.number, @decision.seen, form)
      await on.save()
    }
  >
    <FigureField label="The answer" unit={question.wording.unit}/>
    <button class="primary">"Settle"</button>
  </form>
}

// If what's typed is refused, Stet puts the reason after the label.
view FigureField(label: Str, unit: Str, ...input) {
  <fieldset name="value">
    <label class="input">
      <input name="value" aria-label={label} placeholder={label} autocomplete="off" required .../>
      if not unit.is_blank() { <span>{unit}</span> }
    </label>
  </fieldset>
}
