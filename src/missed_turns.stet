// A player who lets a question lapse is marked away, so that the next one doesn't wait for them
// too.
import server/saved_state { Tx }
import ./history
import ./missed_turn_mail
import ./state { State, TimeAway }
import ./turns

// Who let this question lapse, if anyone did, on a server that has been running from `up_since`.
pub fn missed_by(db: State, number: Int, up_since: Moment, now: Moment) -> Text? {
  claim if result is some(id) {
    db.held_turn is some(turn) and turn.setter == id and up_since <= turn.due <= now
  }

  turn = try db.held_turn
  question = try db.questions.get(number)
  is_on_it = turn.number == number and question.line is none and question.line_due_at() == turn.due

  // Screens show whole minutes, so a turn that began during 09:00 has had its hour at 10:00.
  had_an_hour = turn.since.round_down(1m) + 1h <= turn.due
  if not is_on_it or not had_an_hour or not (up_since <= turn.due <= now) { return none }

  // A start or a return may have passed the turn, and the job have yet to save that.
  was_still_theirs = turns.next_setter(db, turn.due - 1us) == turn.setter
    and not db.has_booked_before(turn.setter, turn.due)
  if was_still_theirs { turn.setter } else { none }
}

pub fn mark_away(edit db: State, edit tx: Tx, id: Str, number: Int) {
  db.time_away.put(id, TimeAway.missed_turn(db.time_away.get(id)?.booking()))
  history.record(edit db, tx, number, :missed_by(id))
  missed_turn_mail.queue(edit tx, id, number)
}
