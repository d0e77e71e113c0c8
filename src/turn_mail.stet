// Mails a player when it's their turn, since everyone else is waiting for their line.
import json { Json }
import server/jobs
import server/saved_state { Tx }
import ./mail_settings { Mailer }
import ./player_mail
import ./state { database, State }
import ./turns

// `due` is none in a job that an earlier release queued.
data Turn { setter: Text, number: Int, due: Moment? = none }

Turn is Json { is_saved = true }

data TurnMails {}

TurnMails is jobs.Queue {
  name = "turn_mails"
  Value = Turn
}

fn current_turn(db: State) -> Turn? {
  number = try turns.next_question(db)
  Turn { setter: try turns.next_setter(db), number, due: db.questions.get(number)?.line_due_at() }
}

// Many kinds of change can pass the turn, such as a new line, a lapse or a player sitting out. So
// this runs after all of them. A new due time counts as a new turn.
pub fn queue_if_turn_passed(before: State, after: State, edit tx: Tx) {
  if after.held_turn == before.held_turn { return }
  turn = current_turn(after) else return
  if current_turn(before) != turn { TurnMails {}.add(edit tx, turn.setter, turn) }
}

// This runs until the server stops. account_mail.stet logs what's wrong with the settings.
pub fn send_queued() {
  (mailer, site_url) = (mail_settings.mailer(), mail_settings.site_url()) catch _ { return }
  TurnMails {}.run_calls(database, :one_peer, job => send(mailer, site_url, job.value))
}

fn send(mailer: Mailer, site_url: Href, turn: Turn) {
  db = database.state()
  current = current_turn(db) else return

  // It may have passed again while this was waiting.
  if current != Turn { ..turn, due: turn.due else current.due } { return }

  question = db.questions.get(turn.number) else panic("no question is deleted")

  // After an outage, the jobs may have yet to save that it has lapsed, or who is away.
  now = Clock.now()
  if not question.is_open_at(now) or turns.next_setter(db, now) != turn.setter { return }

  link: Href = "{site_url}/questions/{turn.number}"
  text = "{question.wording.title}\n\n"
    + "Your line is due by {player_mail.in_utc(question.line_due_at())}.\n"
    + "The others can choose once you've set the line:\n{link}\n"
  player_mail.send(mailer, turn.setter, "It's your turn to set the line", text)
}
