// Tells the choosers when there's a line, unless they've turned that off.
import json { Json }
import server/backend { User }
import server/jobs
import server/saved_state { Tx }
import ./player_mail { Letter }
import ./state { Figure, State }
import ./turns

// This is only a setting of their own account, so they needn't have been let in.
export mutation set_wanted(user: User, edit db: State, is_wanted: Bool) {
  db.wants_line_mail.put(user.id, is_wanted)
}

pub fn is_wanted_by(db: State, id: Str) -> Bool { db.wants_line_mail.get(id) else true }

data NewLine { chooser: Text, number: Int }

NewLine is Json { is_saved = true }

data LineMails {}

LineMails is jobs.Queue {
  name = "line_mails"
  Value = NewLine
}

// Call this as the line is first set. Anyone whose place it's in is away, so they're left out.
pub fn queue(db: State, edit tx: Tx, number: Int, setter: Str) {
  choosers = turns.order(db, tx.now).filter(id => id != setter and is_wanted_by(db, id))
  for chooser in choosers {
    LineMails {}.add(edit tx, chooser, NewLine { chooser, number })
  }
}

pub fn send_queued() { player_mail.send_queued(LineMails {}, write) }

fn write(db: State, new_line: NewLine, site_url: Href) -> Letter? {
  question = player_mail.question(db, new_line.number)
  if not question.is_open_at(Clock.now()) or not is_wanted_by(db, new_line.chooser) { return none }

  line = question.line else panic("a line is never taken back")
  amount = "{plainly(line.value)} {question.wording.unit.trim()}"
  link: Href = "{site_url}/questions/{new_line.number}"
  text = "{question.wording.title}\n\nThe line is {amount.trim()}.\n"
    + "Choose over or under by {player_mail.in_utc(question.closes_at)}:\n{link}\n\n"
    + "You can turn these mails off on your account screen.\n"
  Letter { to: new_line.chooser, subject: "There's a line to choose on", text }
}

// A Figure prints all three places, and "500.000" could be read as half a million.
fn plainly(value: Figure) -> Text {
  var text: Text = "{value}"
  while text.ends_with("0") { text.truncate(text.size - 1) }
  text.strip_suffix(".") else text
}
