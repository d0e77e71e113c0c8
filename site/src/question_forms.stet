// The screens on which a quizmaster posts a question or edits one.
import editing { Draft }
import router
import ../../src/account
import ../../src/questions
import ../../src/quizmaster { Terms }
import ../../src/state { Wording }
import ./layout { Field, only_record, Shell }

const when_due = "halfway from now to the close, or 24 hours before the close if that's later"

view PostScreen() at "/post" in Shell {
  live me = await Server.account.me()

  if @me.is_quizmaster { <NewQuestion like={none}/> } else { <OnlyQuizmasters/> }
}

// Many questions come round every week.
view AskAgainScreen(number: Int) at "/questions/{number}/again" in Shell {
  live me = await Server.account.me()
  live earlier = await Server.questions.one(number)

  if @me.is_quizmaster { <NewQuestion like={@earlier.wording}/> } else { <OnlyQuizmasters/> }
}

view NewQuestion(like: Wording?) {
  var draft = Draft<Terms>.blank().preset((edit new) => {
    if like is some(wording) { new.wording.set(wording) }
  })

  <title>"Post a question · Set the Line"</title>
  <hgroup>
    <h1>"Post a question"</h1>
    <p>"Ask for a number that nobody can know yet, and that you can check afterward."</p>
  </hgroup>
  <form
    class="card form-card"
    edits={edit @draft}
    key={only_record}
    on.submit={
      number = await Server.quizmaster.post(form)
      router.push("/questions/{number}")
    }
  >
    <TermsFields terms={edit @draft}/>
    <p class="muted">"The line is due {when_due}."</p>
    <footer>
      <button type="button" on.click={router.push("/")}>"Cancel"</button>
      <button class="primary">"Post"</button>
    </footer>
  </form>
}

view EditScreen(number: Int) at "/questions/{number}/edit" in Shell {
  live me = await Server.account.me()
  live question = await Server.questions.one(number)
  var draft = Draft.of(Terms { wording: @question.wording, closes_at: @question.closes_at })

  // A line locks the wording's fields, and whatever was typed in them would then stop every save.
  task put_back_wording {
    run while @question.line is not none

    @draft.wording.set(@question.wording)
  }

  if not @me.is_quizmaster {
    <OnlyQuizmasters/>
    return
  }
  <title>"Edit question {number} · Set the Line"</title>
  <h1>"Edit question {number}"</h1>
  <form
    class="card form-card"
    edits={edit @draft}
    key={number}
    on.submit={
      await Server.quizmaster.revise(number, form)
      router.push("/questions/{number}")
    }
  >
    if @question.line is not none {
      <p class="alert">"The line has been set, so only the closing time can change."</p>
    }
    <TermsFields terms={edit @draft} is_wording_fixed={@question.line is not none}/>
    <p class="muted">"If you move the close, the line is due {when_due}."</p>
    <footer>
      <button type="button" on.click={router.push("/questions/{number}")}>"Cancel"</button>
      <button class="primary">"Save"</button>
    </footer>
  </form>
}

view TermsFields(edit terms: Draft<Terms>, is_wording_fixed: Bool = false) {
  <Field
    label="Question"
    value={edit @terms.wording.title}
    readonly={is_wording_fixed}
    placeholder="How many lunches will the cafeteria serve on Friday?"
    required
  />
  <Field
    label="Unit"
    value={edit @terms.wording.unit}
    readonly={is_wording_fixed}
    placeholder="lunches"
  />
  <label>
    "How it will be settled"
    <textarea
      value={edit @terms.wording.notes}
      readonly={is_wording_fixed}
      placeholder="By the till's count at 2 pm, leaving out coffee."
    ></textarea>
  </label>
  <Field label="Choosing closes" type="datetime-local" value={edit @terms.closes_at} required/>
}

view OnlyQuizmasters() {
  <p class="empty">"Only a quizmaster can post or edit a question."</p>
}
