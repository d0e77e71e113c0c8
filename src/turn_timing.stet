// Keeps the record of who has the turn, and since when. The turn's mail and missed turns go by it.
import server/rules
import ./state { database, HeldTurn, State }
import ./turns

// Many kinds of change can pass the turn or move its due time, so this runs after all of them.
pub fn held_turn(before: State, after: State, now: Moment) -> HeldTurn? {
  claim if result is some(turn) {
    turns.is_next(after, turn.setter, none)
      and turns.is_most_pressing(after, turn.number, time_to_go_by(before, now))
      and after.questions.row(turn.number)?.line_due_at() == turn.due
      and (turn.since == now or turn == before.held_turn)
  }

  // No question is left to lapse behind one that's due later. While anyone is playing, there's a
  // turn that ends no later than any line that can still be set.
  claim every number: Int {
    every id: Text {
      if after.questions.row(number) is some(question)
          and question.line is none
          and question.is_open_at(now)
          and turns.is_playing(after, id, none) {
        result is some(turn) and turn.due <= question.line_due_at()
      }
    }
  }

  number = try turns.next_question(after, time_to_go_by(before, now))
  setter = try turns.next_setter(after)
  fresh = HeldTurn {
    setter,
    number,
    due: (try after.questions.get(number)).line_due_at(),
    since: now,
  }

  earlier = before.held_turn else return fresh

  // After an outage, one change can take someone away and bring them back.
  has_been_away = after.time_away.get(setter) != before.time_away.get(setter)
    and before.has_booked_before(setter, now)
  is_unbroken = HeldTurn { ..earlier, since: now } == fresh and not has_been_away
  if is_unbroken { earlier } else { fresh }
}

// A turn that has run out waits for the job to save its lapse, so that it can be marked. No other
// passes to a question that has lapsed, such as one that was behind it until an upgrade.
fn time_to_go_by(db: State, now: Moment) -> Moment? {
  if db.held_turn is some(turn) and turn.due <= now { none } else { now }
}

// An earlier release didn't time the turn, or gave it on the oldest question. Any change puts that
// right, so this makes an empty one.
pub fn start_timing() {
  db = database.state()
  if held_turn(db, db, Clock.now()) != db.held_turn {
    database.change(rules.no_caller(), (_, _) => {})
  }
}
