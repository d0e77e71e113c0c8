// Where a player books their time away, changes it or cancels it.
import calls
import editing { Draft }
import locale
import widgets/toasts
import ../../src/time_away { MyTimeAway }
import ./format
import ./layout { Field, only_record }

pub view TimeAwayForm(mine: MyTimeAway) {
  var draft = Draft.of(mine.times)
  live decision = calls.deciding_on(mine.times)
  live has_booking = mine.times.starts_at is not none

  <form
    class="card form-card"
    aria-label="Time away"
    edits={edit @draft}
    key={only_record}
    on.submit={
      await Server.time_away.book(form)
      toasts.show("Your time away has been saved.", kind: :success)
    }
  >
    <h2>"Time away"</h2>
    if mine.has_missed_turn {
      <p class="alert warning">
        <span>
          "You missed a turn, so you're marked away. To play again, press “I'm back” on "
          <a href="/">"your first screen"</a> "."
        </span>
      </p>
    }
    <p class="booking">{describe(mine)}</p>
    <Field label="Away from" type="datetime-local" value={edit @draft.starts_at}/>
    <Field label="Back at" type="datetime-local" value={edit @draft.returns_at}/>
    <p class="muted">
      "Leave the start blank to go now, and the return blank to stay away until you say you're back."
    </p>
    <footer>
      if @has_booking {
        <button
          type="button"
          on.click={
            await Server.time_away.cancel(@decision.seen)
            toasts.show("Your booking has been cancelled.", kind: :success)
          }
        >
          "Cancel booking"
        </button>
      }
      <button>
        {if @has_booking { "Change booking" } else { "Book time away" }}
      </button>
    </footer>
  </form>
}

fn describe(mine: MyTimeAway) -> Text {
  start = mine.times.starts_at
    else return "While you're away, the turns go on without you, and you keep your place."
  away = format.away(mine.times.returns_at)
  has_started = mine.is_away and not mine.has_missed_turn
  if has_started { "You're {away}." } else { "From {locale.date_time(start)}, you'll be {away}." }
}
