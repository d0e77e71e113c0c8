// Tells a player why they've been marked away, and how to come back.
import json { Json }
import server/jobs
import server/saved_state { Tx }
import ./player_mail { Letter }
import ./state { State }

data MissedTurn { player: Text, number: Int }

MissedTurn is Json { is_saved = true }

data MissedTurnMails {}

MissedTurnMails is jobs.Queue {
  name = "missed_turn_mails"
  Value = MissedTurn
}

pub fn queue(edit tx: Tx, player: Str, number: Int) {
  MissedTurnMails {}.add(edit tx, player, MissedTurn { player, number })
}

pub fn send_queued() { player_mail.send_queued(MissedTurnMails {}, write) }

fn write(db: State, missed: MissedTurn, site_url: Href) -> Letter? {
  question = player_mail.question(db, missed.number)
  link: Href = "{site_url}/"
  text = "{question.wording.title}\n\n"
    + "It was your turn to set that line by {player_mail.in_utc(question.line_due_at())}. "
    + "The question lapsed, so you've been marked away, and the turns go on without you.\n\n"
    + "You keep your place. To play again, press \"I'm back\":\n{link}\n"
  Letter { to: missed.player, subject: "You missed your turn, and are marked away", text }
}
