// What a player does to a question.
import calls { Edit, Seen }
import server/backend { Tx, User }
import server/private_rows { Private }
import ./access
import ./history
import ./line_mail
import ./roles { Role }
import ./state { Figure, Line, Side, State, Wording }
import ./turns

// `seen` is the wording on the setter's screen, which a quizmaster may have edited since.
export mutation set_line(
  user: User,
  edit db: State,
  edit tx: Tx,
  number: Int,
  seen: Seen<Wording>,
  value: Figure,
) {
  // A fair line is never refused.
  claim if may_play(old db, user, number, old tx.now)
      and turns.next_setter(old db, old tx.now) == user.id
      and turns.next_question(old db, old tx.now) == number
      and (old db).questions.row(number)?.wording == seen.value {
    succeeds
  }

  // What's saved is the line that was sent, on the wording that the setter saw.
  claim if succeeds {
    db.questions.row(number) is some(saved)
      and saved.line == Line { setter: user.id, value }
      and saved.wording == seen.value
  }

  var question = access.question_to_play(db, access.viewer(db, user), number, :set_line, tx.now)
  seen.check_unchanged(question.wording, message: "The question has been reworded. Read it again.")
  question.line = Line { setter: user.id, value }
  question.line_order = db.next_count(it => it.line_order)
  question.set_in_place_of = turns.passed_over(db, user.id, tx.now)
  db.questions.put(number, question)
  history.record(edit db, tx, number, :line_set(value))
  line_mail.queue(db, edit tx, number, user.id)
}

export mutation move_line(
  user: User,
  edit db: State,
  edit tx: Tx,
  number: Int,
  change: Edit<Figure>,
) -> Figure {
  claim if succeeds { db.questions.row(number)?.line?.value == result }

  var question = access.question_to_play(db, access.viewer(db, user), number, :move_line, tx.now)
  line = question.line else panic("a line that may be moved is there")
  value = change.over(line.value)
  question.line = Line { setter: user.id, value }
  db.questions.put(number, question)
  if value != line.value { history.record(edit db, tx, number, :line_moved(value)) }
  value
}

// `seen` is the line on the chooser's screen, which its setter may have moved since. Choosing again
// changes sides.
export mutation choose(
  user: User,
  edit db: State,
  edit tx: Tx,
  number: Int,
  seen: Seen<Figure>,
  side: Side,
) {
  // A choice is accepted on the line as it stands, from any player but its setter and those in
  // whose place it was set.
  claim succeeds
    == (may_play(old db, user, number, old tx.now)
      and (old db).questions.row(number)?.line is some(line)
      and line.setter != user.id
      and (old db).questions.row(number)?.set_in_place_of.has(user.id) == false
      and line.value == seen.value)

  // What's saved is the side that was sent, on the line that the chooser saw.
  claim if succeeds {
    access.saved_side(db, number, user.id) == side
      and db.questions.row(number)?.line?.value == seen.value
  }

  question = access.question_to_play(db, access.viewer(db, user), number, :choose, tx.now)
  line = question.line else panic("a line that may be chosen on is there")
  seen.check_unchanged(line.value, message: "The line has moved. Look at it, and choose again.")
  db.put_choice(number, user.id, Private(user.id, side))
}

// They're playing, and the question is still running.
spec fn may_play(db: State, user: User, number: Int, now: Moment) -> Bool {
  user.role < Role.quizmaster.rank()
    and turns.is_playing(db, user.id, now)
    and db.questions.row(number) is some(question)
    and question.stage is :open
    and now < question.closes_at
}
