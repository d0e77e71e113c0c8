// The questions, as the league sees them.
import server/backend { User }
import ./access { Move, Viewer }
import ./roster { Player }
import ./state { Figure, Phase, Question, Side, State, Wording }
import ./turns

pub data ShownQuestion {
  key number: Int,
  wording: Wording,
  closes_at: Moment,
  phase: Phase,
  line: Figure?,
  setter: Player?,  // Until there's a line, this is who is expected to set it.
  choosers: List<Player>,
  my_side: Side?,
  my_moves: List<Move>,
}

export query in_play(user: User, db: State) -> List<ShownQuestion> {
  viewer = access.viewer(db, user)
  numbers = db.numbers_in(:choosing) + db.numbers_in(:needs_line)
  numbers.map(number => show(db, viewer, number))
}

export query one(user: User, db: State, number: Int) -> ShownQuestion {
  show(db, access.viewer(db, user), number)
}

fn show(db: State, viewer: Viewer, number: Int) -> ShownQuestion {
  question = access.question(db, viewer, number)
  ShownQuestion {
    number,
    wording: question.wording,
    closes_at: question.closes_at,
    phase: question.phase(),
    line: question.line?.value,
    setter: setter_of(db, number, question).map(id => roster.player(db, id)),
    choosers: access.choosers(db, viewer, number).map(id => roster.player(db, id)),
    my_side: access.side(db, viewer, number, viewer.id),
    my_moves: Move.all.filter(move => access.refusal(db, viewer, number, question, move) is none),
  }
}

fn setter_of(db: State, number: Int, question: Question) -> Text? {
  if question.line is some(line) { line.setter } else { turns.expected_setter(db, number) }
}
