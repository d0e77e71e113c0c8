// The setter's forms.
import calls
import editing { Draft }
import ../../src/playing
import ../../src/questions { ShownQuestion }
import ../../src/state { Figure }

pub view SetLineForm(question: ShownQuestion) {
  live decision = calls.deciding_on(question.wording)

  <form
    class="turn"
    key={question.number}
    on.submit={await Server.playing.set_line(question.number, @decision.seen, form)}
  >
    <p>
      <strong>"It's your turn. "</strong>
      "Name the number that the answer is as likely to be over as under."
    </p>
    <div class="row">
      <div>
        <div class="input">
          <input name="value" aria-label="Your line" autocomplete="off" required/>
          <span>{question.wording.unit}</span>
        </div>
      </div>
      <button class="primary">"Set the line"</button>
    </div>
  </form>
}

pub view MoveLineForm(number: Int, line: Figure, on.close) {
  var draft = Draft.of(line)

  <form
    class="row"
    edits={edit @draft}
    key={number}
    on.submit={
      await Server.playing.move_line(number, form)
      await on.close()
    }
  >
    <div><input aria-label="New line" value={edit @draft} required autofocus/></div>
    <button class="primary">"Move it"</button>
    <button type="button" on.click={on.close()}>"Cancel"</button>
  </form>
}
