// When a question's line is due, this fixes the line, or lets the question lapse if it has none. It
// closes the rest at their closing times. Choices are only shown once that has been saved, so a
// clock that's put back can't let someone choose after seeing the others.
//
// It also starts and ends the time away that players have booked.
import server/jobs
import server/saved_state { Tx }
import ./history
import ./missed_turns
import ./state { database, Question, State }

// This runs until the server stops, and catches up after a restart. `up_since` is when it started.
pub fn enforce_when_due(up_since: Moment) {
  jobs.when_due(
    database,
    db => db.questions.times(it => it.deadline),
    (db, tx, number) => enforce(edit db, edit tx, number, up_since),
  )
}

// This also runs until the server stops, and catches up after a restart.
pub fn follow_bookings(up_since: Moment) {
  jobs.when_due(
    database,
    db => db.time_away.times(it => it.next_change),
    (db, tx, id) => follow_booking(edit db, edit tx, id, up_since),
  )
}

fn follow_booking(edit db: State, edit tx: Tx, id: Str, up_since: Moment) {
  // A lapse goes first. Otherwise a start or a return at the same instant would pass the turn, and
  // whether anyone was marked would depend on which job ran sooner.
  if db.held_turn is some(turn)
      and turn.due <= tx.now
      and db.questions.get(turn.number)?.phase() == :needs_line {
    enforce(edit db, edit tx, turn.number, up_since)
  }

  db.set_time_away(id, db.time_away_at(id, tx.now))
}

fn enforce(edit db: State, edit tx: Tx, number: Int, up_since: Moment) {
  // Nobody is marked away for a question that lapsed while the server was down.
  claim if (old db).questions.row(number) is some(was) and was.line_due_at() < up_since {
    identical(db.time_away, (old db).time_away)
  }

  claim if (old db).questions.row(number) is some(due) and due.closes_at <= old tx.now {
    db.questions.row(number)?.stage != :open
  }

  // Once its line is due, a question has either lapsed or had its line fixed.
  claim if (old db).questions.row(number) is some(was)
      and was.stage is :open
      and (was.line_due else was.closes_at) <= old tx.now < was.closes_at {
    db.questions.row(number)
      == if was.line is none {
        Question { ..was, stage: :closed }
      } else {
        Question { ..was, is_line_fixed: true }
      }
  }

  var question = db.questions.get(number) else panic("a question that's due is there")
  if question.stage is not :open { return }
  if not question.is_open_at(tx.now) {
    question.stage = :closed
    history.record(edit db, tx, number, :closed)
    if missed_turns.missed_by(db, number, up_since, tx.now) is some(id) {
      missed_turns.mark_away(edit db, edit tx, id, number)
    }
  } else if question.line_due_at() <= tx.now {
    question.is_line_fixed = true
  }

  db.questions.put(number, question)
}
