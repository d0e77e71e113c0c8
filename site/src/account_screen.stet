// A user's own account.
import editing { Draft }
import widgets/toasts
import ../../src/account { UserName }
import ../../src/line_mail
import ../../src/time_away
import ./layout { Field, only_record, Shell }
import ./time_away_form { TimeAwayForm }

view AccountScreen() at "/account" in Shell {
  live me = await Server.account.me()
  live time_away = await Server.time_away.mine()
  var is_changed = false

  <title>"Your account"</title>
  <h1>"Your account"</h1>
  <NameForm name={@me.name}/>
  if @time_away.may_book { <TimeAwayForm mine={@time_away}/> }
  if not @me.is_quizmaster { <MailSwitch is_saved_on={@me.wants_line_mail}/> }
  <form
    class="card form-card"
    on.submit={
      @is_changed = false
      await Server.account.change_password(form)
      form.reset()
      @is_changed = true
    }
  >
    <Field
      label="Current password"
      name="old_password"
      type="password"
      required
      autocomplete="current-password"
    />
    <Field
      label="New password"
      name="new_password"
      type="password"
      required
      autocomplete="new-password"
    />
    <button class="primary">"Change password"</button>
    <p role="status">
      if @is_changed { "Your password has been changed." }
    </p>
  </form>
}

view NameForm(name: UserName) {
  var draft = Draft.of(name)

  <form
    class="card form-card"
    edits={edit @draft}
    key={only_record}
    on.submit={
      await Server.account.rename(form)
      toasts.show("Your name has been changed.", kind: :success)
    }
  >
    <Field label="Your name in the league" value={edit @draft} required autocomplete="name"/>
    <button>"Change name"</button>
  </form>
}

view MailSwitch(is_saved_on: Bool) {
  live is_on = Server.line_mail.set_wanted.pending.last()?.args.is_wanted else is_saved_on

  <div class="card stack form-card">
    <h2>"Mail"</h2>
    <label>
      <input
        type="checkbox"
        role="switch"
        checked={@is_on}
        on.change={Server.line_mail.set_wanted(checked)}
      />
      "Mail me when there's a line to choose on"
    </label>
    <p class="muted">"You're always mailed about your own turn."</p>
  </div>
}
