// What a quizmaster does to a question.
import calls { Edit, Seen }
import server/backend { Staff, Tx }
import ./access
import ./history
import ./roles { Role }
import ./state { Event, Figure, line_due_for, Phase, Question, Reason, State, Wording }

pub data Terms { wording: Wording, closes_at: Moment }

// Returns the question's number.
export mutation post(_: Staff, edit db: State, edit tx: Tx, terms: Terms) -> Int {
  claim succeeds == (old tx.now < terms.closes_at)

  check_is_future(terms.closes_at, tx.now)
  number = db.questions.size() + 1
  Terms { wording, closes_at } = terms
  line_due = line_due_for(closes_at, tx.now)
  db.questions.insert(number, Question { season: db.season, wording, closes_at, line_due })
  history.record(edit db, tx, number, :posted)
  number
}

export mutation revise(
  _: Staff,
  edit db: State,
  edit tx: Tx,
  number: Int,
  change: Edit<Terms>,
) -> Terms {
  var question = access.question_to_run(db, tx, number, :revise)
  terms = change.over(Terms { wording: question.wording, closes_at: question.closes_at })
  check_is_future(terms.closes_at, tx.now)
  if question.line is not none and terms.wording != question.wording {
    fail calls.invalid("The line has been set, so only the closing time can change now.")
  }

  if terms.wording != question.wording {
    question.wording = terms.wording
    history.record(edit db, tx, number, :reworded)
  }

  if terms.closes_at != question.closes_at {
    question.closes_at = terms.closes_at
    question.line_due = line_due_for(terms.closes_at, tx.now)
    question.is_line_fixed = false
    history.record(edit db, tx, number, :rescheduled(terms.closes_at))
  }

  db.questions.put(number, question)
  terms
}

// Closes a question before its time, as when everyone has chosen.
export mutation close(_: Staff, edit db: State, edit tx: Tx, number: Int) {
  claim if may_rule(old db, old tx, number)
      and (old db).questions.row(number) is some(question)
      and question.line is not none
      and question.stage is :open {
    succeeds
  }

  claim if succeeds { db.questions.row(number)?.stage == :closed }

  question = access.question_to_run(db, tx, number, :close)
  closes_at = min(tx.now, question.closes_at)
  db.questions.put(number, Question { ..question, stage: :closed, closes_at })
  history.record(edit db, tx, number, :closed)
}

// Gives the answer or corrects it. `seen` is the one on the quizmaster's screen, if there was one.
// Points are never saved, but are worked out from the answer, so a correction has nothing to undo.
export mutation answer(
  _: Staff,
  edit db: State,
  edit tx: Tx,
  number: Int,
  seen: Seen<Figure?>,
  value: Figure,
) {
  claim if may_rule(old db, old tx, number)
      and (old db).questions.row(number) is some(question)
      and question.line is not none
      and question.stage is :closed | :answered(_)
      and question.answer() == seen.value {
    succeeds
  }

  claim if succeeds { db.questions.row(number)?.stage == :answered(value) }

  question = access.question_to_run(db, tx, number, :answer)
  seen.check_unchanged(question.answer(), message: "Someone else has just given an answer.")
  if question.answer() == value { return }
  answer_order = db.next_count(it => it.answer_order)
  db.questions.put(number, Question { ..question, stage: :answered(value), answer_order })
  event: Event = if question.answer() is none { :answered(value) } else { :corrected(value) }
  history.record(edit db, tx, number, event)
}

export mutation call_off(
  _: Staff,
  edit db: State,
  edit tx: Tx,
  number: Int,
  seen: Seen<Phase>,
  reason: Reason,
) {
  question = access.question_to_run(db, tx, number, :call_off)
  seen.check_unchanged(question.phase(), message: "The question has moved on. Look at it again.")
  closes_at = min(tx.now, question.closes_at)
  db.questions.put(number, Question { ..question, stage: :called_off(reason), closes_at })
  history.record(edit db, tx, number, :called_off)
}

fn check_is_future(closes_at: Moment, now: Moment) {
  if closes_at <= now {
    fail calls.invalid("That time has already passed.", field: "closes_at")
  }
}

// They're a quizmaster, and didn't play that question.
spec fn may_rule(db: State, tx: Tx, number: Int) -> Bool {
  tx.role >= Role.quizmaster.rank()
    and db.questions.row(number)?.line?.setter != tx.user_id
    and db.saved_choices().row((number, tx.user_id)) is none
}
