// The quizmaster's buttons for one question.
import calls
import widgets/dialog
import ../../src/questions { ShownQuestion }
import ../../src/quizmaster
import ./figure_forms { AnswerForm }
import ./layout { Field }

pub view QuizmasterDesk(question: ShownQuestion) {
  var is_correcting = false
  var is_calling_off = false

  fn confirm_close() {
    detail = "Everyone's choices will be shown, and it can't be opened again."
    if await dialog.confirm("Close this question now?", detail: detail, accept: "Close it") {
      await Server.quizmaster.close(question.number)
    }
  }

  <div class="row">
    if question.my_rulings.has(:answer) and question.answer is not none {
      <button on.click={@is_correcting = true}>"Correct the answer"</button>
    }
    if question.my_rulings.has(:revise) {
      <a class="button" href="/questions/{question.number}/edit">"Edit"</a>
    }
    if question.my_rulings.has(:close) {
      <button on.click={await confirm_close()}>"Close now"</button>
    }
    <a class="button" href="/questions/{question.number}/again">"Ask again"</a>
    if question.my_rulings.has(:call_off) {
      <button on.click={@is_calling_off = true}>"Call off"</button>
    }
  </div>
  if @is_correcting {
    <dialog.Dialog aria-label="Correction" on.close={@is_correcting = false}>
      <h2>"Correct the answer"</h2>
      <p class="muted">"The points and the standings will follow the new answer."</p>
      <AnswerForm question={question} on.save={@is_correcting = false}/>
      <footer><button on.click={@is_correcting = false}>"Cancel"</button></footer>
    </dialog.Dialog>
  }
  if @is_calling_off {
    <CallOffDialog question={question} on.close={@is_calling_off = false}/>
  }
}

view CallOffDialog(question: ShownQuestion, on.close) {
  live decision = calls.deciding_on(question.phase)

  <dialog.Dialog aria-label="Call off this question?" on.close={on.close()}>
    <h2>"Call off this question?"</h2>
    <form
      on.submit={
        await Server.quizmaster.call_off(question.number, @decision.seen, form)
        await on.close()
      }
    >
      <p class="muted">
        "It will count for no points, and everyone will see why. This can't be undone."
      </p>
      <Field label="Reason" name="reason" required autocomplete="off"/>
      <footer>
        <button type="button" on.click={on.close()}>"Keep it"</button>
        <button class="danger">"Call it off"</button>
      </footer>
    </form>
  </dialog.Dialog>
}
