// Sends the mails about the game. Each kind has a module with its queue and its wording.
import error
import smtp
import zone
import server/jobs
import ./mail_settings { Mailer }
import ./state { database, Question, State }

// `to` is a player's id.
pub data Letter { to: Text, subject: Text, text: Text }

// This runs until the server stops. `write` is given the data as it is at each try, and what a link
// starts with. It returns none if the mail is no longer wanted.
pub fn send_queued<Q: jobs.Queue>(queue: Q, write: concurrent fn(State, Q.Value, Href) -> Letter?) {
  // account_mail.stet logs what's wrong with the settings.
  (mailer, site_url) = mail_settings.read_all() catch _ { return }
  queue.run_calls(database, :one_peer, job => {
    if write(database.state(), job.value, site_url) is some(letter) { send(mailer, letter) }
  })
}

// Nothing goes to a disabled account.
fn send(mailer: Mailer, letter: Letter) {
  member = database.members().get(letter.to)
  if member?.disabled == true { return }
  address = smtp.Address.parse_international(member?.name else "")
    else fail jobs.give_up(error.other("the player has no email address"))
  mailer.send(address, letter.subject, letter.text, sender_name: "Set the Line")
}

pub fn question(db: State, number: Int) -> Question {
  db.questions.get(number) else panic("no question is deleted")
}

// The server knows nobody's time zone.
pub fn in_utc(time: Moment) -> Text { zone.format("%A, %B %-d, %Y at %H:%M UTC", time) }
