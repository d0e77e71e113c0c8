// What a player does to a question.
import calls { Edit, Seen }
import server/backend { Tx, User }
import ./access
import ./state { Figure, Line, State, Wording }

// `seen` is the wording on the setter's screen, which a quizmaster may have edited since.
export mutation set_line(
  user: User,
  edit db: State,
  edit tx: Tx,
  number: Int,
  seen: Seen<Wording>,
  value: Figure,
) {
  var question = access.question_to_play(db, access.viewer(db, user), number, :set_line, tx.now)
  seen.check_unchanged(question.wording, message: "The question has been reworded. Read it again.")
  question.line = Line { setter: user.id, value }
  db.questions.put(number, question)
}

export mutation move_line(
  user: User,
  edit db: State,
  edit tx: Tx,
  number: Int,
  change: Edit<Figure>,
) -> Figure {
  var question = access.question_to_play(db, access.viewer(db, user), number, :move_line, tx.now)
  line = question.line else panic("a line that may be moved is there")
  value = change.over(line.value)
  question.line = Line { setter: user.id, value }
  db.questions.put(number, question)
  value
}
