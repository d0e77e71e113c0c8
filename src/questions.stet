// The questions, as the league sees them.
import server/backend { User }
import ./access { Move, Ruling, Viewer }
import ./roster { Player }
import ./settlement { Settlement }
import ./state { Figure, Phase, Question, Side, State, Wording }
import ./turns

// `side` is none while it's hidden from the viewer, and `points` until there's an answer.
pub data Chooser { player: Player, side: Side?, points: Int? }

pub data ShownQuestion {
  key number: Int,
  wording: Wording,
  closes_at: Moment,
  phase: Phase,
  line: Figure?,
  setter: Player?,  // Until there's a line, this is who is expected to set it.
  choosers: List<Chooser>,
  my_side: Side?,
  answer: Figure?,
  setter_points: Int?,
  why_called_off: Text?,
  my_moves: List<Move>,
  my_rulings: List<Ruling>,
}

export query in_play(user: User, db: State) -> List<ShownQuestion> {
  viewer = access.viewer(db, user)
  numbers = db.numbers_in(:choosing) + db.numbers_in(:needs_line) + db.numbers_in(:awaiting_answer)
  numbers.map(number => show(db, viewer, number))
}

const latest_count = 2

// The settled questions that closed most recently.
export query latest(user: User, db: State) -> List<ShownQuestion> {
  viewer = access.viewer(db, user)
  numbers = settlement.numbers(db, viewer)
  numbers.reversed()[..min(latest_count, numbers.size)].map(number => show(db, viewer, number))
}

export query one(user: User, db: State, number: Int) -> ShownQuestion {
  show(db, access.viewer(db, user), number)
}

fn show(db: State, viewer: Viewer, number: Int) -> ShownQuestion {
  question = access.question(db, viewer, number)
  settled = settlement.of(db, viewer, number)
  ShownQuestion {
    number,
    wording: question.wording,
    closes_at: question.closes_at,
    phase: question.phase(),
    line: question.line?.value,
    setter: setter_of(db, number, question).map(id => roster.player(db, id)),
    choosers: choosers(db, viewer, number, settled),
    my_side: access.side(db, viewer, number, viewer.id),
    answer: question.answer(),
    setter_points: settled?.setter_points(),
    why_called_off: if question.stage is :called_off(reason) { reason } else { none },
    my_moves: Move.all.filter(it => access.move_refusal(db, viewer, number, question, it) is none),
    my_rulings: Ruling.all.filter(
      it => access.ruling_refusal(db, viewer, number, question, it) is none
    ),
  }
}

fn choosers(db: State, viewer: Viewer, number: Int, settled: Settlement?) -> List<Chooser> {
  access.choosers(db, viewer, number)
    .map(id => Chooser {
      player: roster.player(db, id),
      side: access.side(db, viewer, number, id),
      points: settled?.entry_of(id)?.points,
    })
    .sorted_by(chooser => chooser.player.name)
}

fn setter_of(db: State, number: Int, question: Question) -> Text? {
  if question.line is some(line) { line.setter } else { turns.expected_setter(db, number) }
}
