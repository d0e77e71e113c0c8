// The questions, as the league sees them.
import server/backend { User }
import ./access
import ./state { Question, State, Wording }

pub data ShownQuestion { key number: Int, wording: Wording, closes_at: Moment }

export query in_play(user: User, db: State) -> List<ShownQuestion> {
  _ = access.viewer(db, user)
  db.questions.all().map(row => show(row.key(), row.value()))
}

export query one(user: User, db: State, number: Int) -> ShownQuestion {
  show(number, access.question(db, access.viewer(db, user), number))
}

fn show(number: Int, question: Question) -> ShownQuestion {
  ShownQuestion { number, wording: question.wording, closes_at: question.closes_at }
}
