// Mails a player when it's their turn, since everyone else is waiting for their line.
import json { Json }
import server/jobs
import server/saved_state { Tx }
import ./player_mail { Letter }
import ./state { HeldTurn, State }
import ./turns
import ./upgrade

// A job from before time away has no `due`, and is for whatever due time its question has.
data LineWanted { setter: Text, number: Int, due: Moment? = none }

LineWanted is Json { is_saved = true }

fn LineWanted.is_for(self, turn: HeldTurn) -> Bool {
  @setter == turn.setter and @number == turn.number and (@due is none or @due == turn.due)
}

data TurnMails {}

TurnMails is jobs.Queue {
  name = "turn_mails"
  Value = LineWanted
}

// Many kinds of change can pass the turn, such as a new line, a lapse or a player sitting out. So
// this runs after all of them.
pub fn queue_if_turn_passed(before: State, after: State, edit tx: Tx) {
  turn = after.held_turn else return
  announced = before.held_turn else upgrade.unsaved_turn(before, tx.now)
  if announced?.is_same_as(turn) == true { return }
  HeldTurn { setter, number, due, .. } = turn
  TurnMails {}.add(edit tx, setter, LineWanted { setter, number, due })
}

pub fn send_queued() { player_mail.send_queued(TurnMails {}, write) }

fn write(db: State, wanted: LineWanted, site_url: Href) -> Letter? {
  // The turn may have passed again while this was waiting. After an outage, the jobs may also have
  // yet to save what has lapsed, or who is away, so this goes by the clock.
  now = Clock.now()
  turn = try turns.turn_on(db, try turns.next_question(db, now), since: now)
  if not wanted.is_for(turn) or turns.next_setter(db, now) != turn.setter { return none }

  question = player_mail.question(db, turn.number)
  link: Href = "{site_url}/questions/{turn.number}"
  text = "{question.wording.title}\n\n"
    + "Your line is due by {player_mail.in_utc(turn.due)}.\n"
    + "The others can choose once you've set the line:\n{link}\n"
  Letter { to: turn.setter, subject: "It's your turn to set the line", text }
}
