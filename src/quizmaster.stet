// What a quizmaster does to a question.
import calls { Edit }
import server/backend { Staff, Tx }
import ./access
import ./state { Question, State, Wording }

pub data Terms { wording: Wording, closes_at: Moment }

// Returns the question's number.
export mutation post(_: Staff, edit db: State, edit tx: Tx, terms: Terms) -> Int {
  check_is_future(terms.closes_at, tx.now)
  number = db.questions.size() + 1
  db.questions.insert(number, Question { wording: terms.wording, closes_at: terms.closes_at })
  number
}

export mutation revise(
  staff: Staff,
  edit db: State,
  edit tx: Tx,
  number: Int,
  change: Edit<Terms>,
) -> Terms {
  question = access.question_to_run(db, staff, number)
  terms = change.over(Terms { wording: question.wording, closes_at: question.closes_at })
  check_is_future(terms.closes_at, tx.now)
  if question.line is not none and terms.wording != question.wording {
    fail calls.invalid("The line has been set, so only the closing time can change now.")
  }

  db.questions.put(number, Question {
    ..question,
    wording: terms.wording,
    closes_at: terms.closes_at,
  })

  terms
}

fn check_is_future(closes_at: Moment, now: Moment) {
  if closes_at <= now {
    fail calls.invalid("That time has already passed.", field: "closes_at")
  }
}
