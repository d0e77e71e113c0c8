// What the mails about the game have in common.
import error
import smtp
import zone
import server/jobs
import server/mail
import ./mail_settings { Mailer }
import ./state { database }

// The server knows nobody's time zone.
pub fn in_utc(time: Moment) -> Text { zone.format("%A, %B %-d, %Y at %H:%M UTC", time) }

// Call this in a job, which is tried again if it fails. Nothing goes to a disabled account.
pub fn send(mailer: Mailer, id: Str, subject: Str, text: Str) {
  member = database.members().get(id)
  if member?.disabled == true { return }
  address = smtp.Address.parse_international(member?.name else "")
    else fail jobs.give_up(error.other("the player has no email address"))
  message = smtp.Mail {
    sender: smtp.Mailbox { name: "Set the Line", address: mailer.sender },
    to: [smtp.Mailbox { name: "", address }],
    subject,
    text,
  }

  with mail.Transport = mailer.relay { jobs.require_sent(mail.try_send("", message)) }
}
