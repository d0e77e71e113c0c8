// What data from earlier releases needs. Each kind is named for what it was saved before, here, in
// other comments and in src/golden/. Older data needs all that's listed below it too.
//
// - Before due times: a question has no `line_due`, so `Question.line_due_at` gives its close.
// - Before time away: no turn was saved (`unsaved_turn`, `move_and_time_turn`), and a turn's mail
//   was queued without a due time (turn_mail.LineWanted).
// - Before the order of lines: the turn was on the oldest question (`move_and_time_turn`), and each
//   `line_order` is 0, so turns.LinePlace has the question's number too.
// - Before the order of answers: each `answer_order` is 0, so `questions.latest_numbers` looks at
//   the timelines too.
import server/rules
import ./state { database, State, HeldTurn }
import ./turn_timing
import ./turns

// Saves and starts timing the turn in data from before time away. In data from before the order of
// lines, it moves the turn to the most pressing question. Any change does both, so this makes an
// empty one, in case nobody uses the app.
pub fn move_and_time_turn() {
  db = database.state()
  if turn_timing.held_turn(db, db, Clock.now()) != db.held_turn {
    database.change(rules.no_caller(), (_, _) => {})
  }
}

// The turn that its setter was mailed about, in data from before time away.
pub fn unsaved_turn(db: State, now: Moment) -> HeldTurn? {
  turns.turn_on(db, try db.numbers_in(:needs_line).first(), since: now)
}
