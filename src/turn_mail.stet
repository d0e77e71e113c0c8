// Mails a player when it's their turn, since everyone else is waiting for their line.
import json { Json }
import server/jobs
import server/saved_state { Tx }
import ./player_mail { Letter }
import ./state { State }
import ./turns

// `due` is none in a job that an earlier release queued.
data Turn { setter: Text, number: Int, due: Moment? = none }

Turn is Json { is_saved = true }

data TurnMails {}

TurnMails is jobs.Queue {
  name = "turn_mails"
  Value = Turn
}

fn turn_on(db: State, number: Int?) -> Turn? {
  due = db.questions.get(try number)?.line_due_at()
  Turn { setter: try turns.next_setter(db), number: try number, due }
}

// The turn that its setter is told about. A release that saved none gave it on the oldest question.
fn announced_turn(db: State) -> Turn? {
  held = db.held_turn else return turn_on(db, db.numbers_in(:needs_line).first())
  Turn { setter: held.setter, number: held.number, due: held.due }
}

// Many kinds of change can pass the turn, such as a new line, a lapse or a player sitting out. So
// this runs after all of them. A new question or due time counts as a new turn.
pub fn queue_if_turn_passed(before: State, after: State, edit tx: Tx) {
  if after.held_turn is none or after.held_turn == before.held_turn { return }
  turn = announced_turn(after) else return
  if announced_turn(before) != turn { TurnMails {}.add(edit tx, turn.setter, turn) }
}

pub fn send_queued() { player_mail.send_queued(TurnMails {}, write) }

fn write(db: State, turn: Turn, site_url: Href) -> Letter? {
  // After an outage, the jobs may have yet to save what has lapsed, or who is away.
  now = Clock.now()
  current = try turn_on(db, turns.next_question(db, now))
  if turns.next_setter(db, now) != turn.setter { return none }

  // It may have passed again while this was waiting.
  if current != Turn { ..turn, due: turn.due else current.due } { return none }

  question = player_mail.question(db, turn.number)
  link: Href = "{site_url}/questions/{turn.number}"
  text = "{question.wording.title}\n\n"
    + "Your line is due by {player_mail.in_utc(question.line_due_at())}.\n"
    + "The others can choose once you've set the line:\n{link}\n"
  Letter { to: turn.setter, subject: "It's your turn to set the line", text }
}
