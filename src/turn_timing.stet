// Keeps the record of who has the turn, and since when. The turn's mail and missed turns go by it.
import ./state { HeldTurn, State }
import ./turns

// Many kinds of change can pass the turn or move its due time, so this runs after all of them.
pub fn held_turn(before: State, after: State, now: Moment) -> HeldTurn? {
  claim if result is some(turn) {
    turns.is_next(after, turn.setter, none)
      and turns.is_most_pressing(after, turn.number, time_to_go_by(before, now))
      and after.questions.row(turn.number)?.line_due_at() == turn.due
      and (turn.since == now or turn == before.held_turn)
  }

  // No question is left to lapse behind one that's due later. While anyone is playing, there's a
  // turn that ends no later than any line that can still be set.
  claim every number: Int {
    every id: Text {
      if after.questions.row(number) is some(question)
          and question.line is none
          and question.is_open_at(now)
          and turns.is_playing(after, id, none) {
        result is some(turn) and turn.due <= question.line_due_at()
      }
    }
  }

  number = try turns.next_question(after, time_to_go_by(before, now))
  fresh = try turns.turn_on(after, number, since: now)
  earlier = before.held_turn else return fresh

  // After an outage, one change can take someone away and bring them back.
  has_been_away = after.time_away.get(fresh.setter) != before.time_away.get(fresh.setter)
    and before.has_booked_before(fresh.setter, now)
  if earlier.is_same_as(fresh) and not has_been_away { earlier } else { fresh }
}

// A question can have lapsed without the job's having saved that, as when someone comes back to an
// empty league after an outage. Going by the clock keeps the turn from passing to it. But a turn
// that has itself run out has to stay until the job can mark it, so that goes by what's saved.
fn time_to_go_by(db: State, now: Moment) -> Moment? {
  if db.held_turn is some(turn) and turn.due <= now { none } else { now }
}
