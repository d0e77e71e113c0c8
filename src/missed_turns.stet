// A player who lets a question lapse is marked away, so that the next one doesn't wait for them
// too.
import json { Json }
import server/jobs
import server/rules
import server/saved_state { Tx }
import ./history
import ./player_mail { Letter }
import ./state { database, HeldTurn, State, TimeAway }
import ./turns

// ## Timing the turn

// Many kinds of change can pass the turn or move its due time, so this runs after all of them.
pub fn held_turn(before: State, after: State, now: Moment) -> HeldTurn? {
  claim if result is some(turn) {
    turns.is_next(after, turn.setter, none)
      and turns.is_most_pressing(after, turn.number, time_to_go_by(before, now))
      and after.questions.row(turn.number)?.line_due_at() == turn.due
      and (turn.since == now or turn == before.held_turn)
  }

  // No question is left to lapse behind one that's due later. While anyone is playing, there's a
  // turn that ends no later than any line that can still be set.
  claim every number: Int {
    every id: Text {
      if after.questions.row(number) is some(question)
          and question.line is none
          and question.is_open_at(now)
          and turns.is_playing(after, id, none) {
        result is some(turn) and turn.due <= question.line_due_at()
      }
    }
  }

  number = try turns.next_question(after, time_to_go_by(before, now))
  setter = try turns.next_setter(after)
  fresh = HeldTurn {
    setter,
    number,
    due: (try after.questions.get(number)).line_due_at(),
    since: now,
  }

  earlier = before.held_turn else return fresh

  // After an outage, one change can take someone away and bring them back.
  has_been_away = after.time_away.get(setter) != before.time_away.get(setter)
    and has_booked_before(before, setter, now)
  is_unbroken = HeldTurn { ..earlier, since: now } == fresh and not has_been_away
  if is_unbroken { earlier } else { fresh }
}

// A turn that has run out waits for the job to save its lapse, so that it can be marked. No other
// passes to a question that has lapsed, such as one that was behind it until an upgrade.
fn time_to_go_by(db: State, now: Moment) -> Moment? {
  if db.held_turn is some(turn) and turn.due <= now { none } else { now }
}

fn has_booked_before(db: State, id: Str, time: Moment) -> Bool {
  db.time_away.get(id)?.booking() is some(booking) and booking.starts_at < time
}

// An earlier release didn't time the turn, or gave it on the oldest question. Any change puts that
// right, so this makes an empty one.
pub fn start_timing() {
  db = database.state()
  if held_turn(db, db, Clock.now()) != db.held_turn {
    database.change(rules.no_caller(), (_, _) => {})
  }
}

// ## Marking

// Who let this question lapse, if anyone did, on a server that has been running from `up_since`.
pub fn missed_by(db: State, number: Int, up_since: Moment, now: Moment) -> Text? {
  claim if result is some(id) {
    db.held_turn is some(turn) and turn.setter == id and up_since <= turn.due <= now
  }

  turn = try db.held_turn
  question = try db.questions.get(number)
  is_on_it = turn.number == number and question.line is none and question.line_due_at() == turn.due

  // Screens show whole minutes, so a turn that began during 09:00 has had its hour at 10:00.
  had_an_hour = turn.since.round_down(1m) + 1h <= turn.due
  if not is_on_it or not had_an_hour or not (up_since <= turn.due <= now) { return none }

  // A start or a return may have passed the turn, and the job have yet to save that.
  was_still_theirs = turns.next_setter(db, turn.due - 1us) == turn.setter
    and not has_booked_before(db, turn.setter, turn.due)
  if was_still_theirs { turn.setter } else { none }
}

pub fn mark_away(edit db: State, edit tx: Tx, id: Str, number: Int) {
  db.time_away.put(id, TimeAway.missed_turn(db.time_away.get(id)?.booking()))
  history.record(edit db, tx, number, :missed_by(id))
  MissedTurnMails {}.add(edit tx, id, MissedTurn { player: id, number })
}

// ## The mail

data MissedTurn { player: Text, number: Int }

MissedTurn is Json { is_saved = true }

data MissedTurnMails {}

MissedTurnMails is jobs.Queue {
  name = "missed_turn_mails"
  Value = MissedTurn
}

pub fn send_queued() { player_mail.send_queued(MissedTurnMails {}, write) }

fn write(db: State, missed: MissedTurn, site_url: Href) -> Letter? {
  question = player_mail.question(db, missed.number)
  link: Href = "{site_url}/"
  text = "{question.wording.title}\n\n"
    + "It was your turn to set that line by {player_mail.in_utc(question.line_due_at())}. "
    + "The question lapsed, so you've been marked away, and the turns go on without you.\n\n"
    + "You keep your place. To play again, press \"I'm back\":\n{link}\n"
  Letter { to: missed.player, subject: "You missed your turn, and are marked away", text }
}
