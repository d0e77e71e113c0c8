// What the server saves, and the rules that it follows. Rows are held in memory, and each change is
// synced to a log on disk before the reply is sent.
import server/members
import server/saved_state
import server/store
import ./roles { Role }

// A form shows the message that follows each `where`.
pub type UserName = Text
  where not it.is_blank() and it.char_count() <= 100, "Enter a name of up to 100 characters."

// Someone who is `invited` starts playing when they accept, and someone who is `away` is sitting
// out.
pub type Status = invited | playing | away

// A place in the league. Someone who has an account but no seat is waiting to be let in.
pub data Seat { status: Status, since: Moment }

pub type Title = Text
  where not it.is_blank() and it.char_count() <= 200, "Ask a question of up to 200 characters."

pub type Unit = Text where it.char_count() <= 30, "Keep the unit to 30 characters."
pub type Notes = Text where it.char_count() <= 1_000, "Keep the notes to 1,000 characters."

pub data Wording { title: Title, unit: Unit = "", notes: Notes = "" }

pub data Question { wording: Wording, closes_at: Moment }

pub type State {
  // By user id. Show these to others, and not email addresses.
  pub names: store.Table<Text, UserName> = store.Table(),
  pub seats: store.Table<Text, Seat> = store.Table(),         // by user id
  pub questions: store.Table<Int, Question> = store.Table(),  // by number, from 1
}

pub State is store.Tables

pub const database = saved_state.Database<State>.new()

// Users sign in with an email address that they've shown is theirs. Their session is in a cookie.
pub const store_options: saved_state.Options = saved_state.Options {
  members: members.Options {
    token_transport: :cookie,
    names: :confirmed_emails,
    // So that an admin who leaves can be removed by another. Any admin can then demote or disable
    // the rest, so say that in your README.
    top_role: Role.admin.rank(),
  },
}

pub State is saved_state.Stored {
  keeps_members = true
  keeps_jobs = true
  staff_role = Role.quizmaster.rank()  // The lowest rank for an export that takes `Staff`.

  // This runs after every change, whichever mutation, job or sign-up made it. If a rule is broken,
  // nothing is saved.
  fn rules(before: State, after: State, edit tx: saved_state.Tx) {
    State { names, seats, questions } = after
    is_quizmaster = tx.role >= Role.quizmaster.rank()

    only_own_name = names.all_changes(before.names, (member_id, _, _) => member_id == tx.user_id)
    tx.guard_rule("only a quizmaster can set someone else's name", only_own_name or is_quizmaster)

    is_accepting = seats.all_changes(before.seats, (id, old_seat, new_seat) => {
      id == tx.user_id and old_seat?.status == :invited and new_seat?.status == :playing
    })

    tx.guard_rule("only a quizmaster decides who plays", is_accepting or is_quizmaster)

    none_deleted = questions.all_changes(before.questions, (_, _, question) => question is not none)
    tx.guard_rule("no question is deleted", none_deleted)

    same_terms = questions.all_new_values(
      before.questions,
      question => (question.wording, question.closes_at),
      _ => is_quizmaster,
    )
    tx.guard_rule("only a quizmaster can post or edit a question", same_terms)
  }
}
