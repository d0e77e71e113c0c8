// The questions, as the league sees them.
import server/backend { User }
import ./access { Move, Ruling, Viewer }
import ./history
import ./owed
import ./roster { Player }
import ./settlement { Settlement }
import ./state { Figure, Phase, Question, Side, State, Wording }
import ./turns

// `side` is none while it's hidden from the viewer, and `points` until there's an answer.
pub data Chooser { player: Player, side: Side?, points: Int? }

pub data ShownQuestion {
  key number: Int,
  wording: Wording,
  closes_at: Moment,
  line_due_at: Moment,
  phase: Phase,
  line: Figure?,
  is_line_fixed: Bool,
  is_set_in_my_place: Bool,
  setter: Player?,  // Until there's a line, this is who is expected to set it.
  choosers: List<Chooser>,
  my_side: Side?,
  answer: Figure?,
  setter_points: Int?,
  why_called_off: Text?,
  my_moves: List<Move>,
  my_rulings: List<Ruling>,
}

export query in_play(user: User, db: State) -> List<ShownQuestion> {
  claim succeeds == access.may_look(db, user)
  claim if succeeds {
    every shown in result { shows_what_is_owed(shown, db) }
  }

  viewer = access.viewer(db, user)
  numbers = db.numbers_in(:choosing) + turns.waiting(db) + db.numbers_in(:awaiting_answer)
  numbers.map(number => show(db, viewer, number))
}

const latest_count = 2

// The settled questions whose answers were given or corrected most recently, newest first.
export query latest(user: User, db: State) -> List<ShownQuestion> {
  claim succeeds == access.may_look(db, user)
  claim if succeeds {
    every shown in result { shows_what_is_owed(shown, db) }
  }

  viewer = access.viewer(db, user)
  latest_numbers(db, viewer).map(number => show(db, viewer, number))
}

pub fn latest_numbers(db: State, viewer: Viewer) -> List<Int> {
  claim succeeds and every number in result { owed.answered(db).has(number) }

  numbers = settlement.numbers(db, viewer).sorted_by(number => {
    (access.question(db, viewer, number).answer_order, history.answered_at(db, number))
  })

  numbers.reversed()[..min(latest_count, numbers.size)]
}

export query one(user: User, db: State, number: Int) -> ShownQuestion {
  claim succeeds == (access.may_look(db, user) and db.questions.row(number) is not none)
  claim if succeeds { result.number == number and shows_what_is_owed(result, db) }

  show(db, access.viewer(db, user), number)
}

pub fn show(db: State, viewer: Viewer, number: Int) -> ShownQuestion {
  claim succeeds == (db.questions.row(number) is not none)
  claim if succeeds { result.number == number and shows_what_is_owed(result, db) }

  question = access.question(db, viewer, number)
  settled = settlement.of(db, viewer, number)
  ShownQuestion {
    number,
    wording: question.wording,
    closes_at: question.shown_close(),
    line_due_at: question.line_due_at(),
    phase: question.phase(),
    line: question.line?.value,
    is_line_fixed: question.is_line_fixed,
    is_set_in_my_place: question.set_in_place_of.has(viewer.id),
    setter: setter_of(db, number, question).map(id => roster.player(db, id)),
    choosers: choosers(db, viewer, number, settled),
    my_side: access.side(db, viewer, number, viewer.id),
    answer: question.answer(),
    setter_points: settled?.setter_points(),
    why_called_off: if question.stage is :called_off(reason) { reason } else { none },
    my_moves: access.moves(db, viewer, number, question),
    my_rulings: access.rulings(db, viewer, number, question),
  }
}

pub fn choosers(db: State, viewer: Viewer, number: Int, settled: Settlement?) -> List<Chooser> {
  proved require (settled is not none) == owed.is_settled(db, number)
  proved require if settled is some(it) { it.number == number and settlement.follows_rows(it, db) }
  claim are_the_choosers(result, db, number)

  listed = access.choosers(db, viewer, number).map(id => Chooser {
    player: roster.player(db, id),
    side: access.side(db, viewer, number, id),
    points: settled?.entry_of(id)?.points,
  })

  prove listed.map(it => it.player.id) == access.saved_choosers(db, number)
  listed.sorted_by(chooser => chooser.player.name)
}

fn setter_of(db: State, number: Int, question: Question) -> Text? {
  if question.line is some(line) { line.setter } else { turns.expected_setter(db, number) }
}

// It has the saved line and answer, and once it's settled, everyone's points.
spec fn shows_what_is_owed(shown: ShownQuestion, db: State) -> Bool {
  question = db.questions.row(shown.number) else return false
  shown.line == question.line?.value
    and are_the_choosers(shown.choosers, db, shown.number)
    and match (question.line, question.stage) {
      (some(line), :answered(answer)) => shown.answer == answer
        and shown.setter?.id == line.setter
        and shown.setter_points is some(points)
        and points == owed.for_setting(db, shown.number, line.setter)
      else => shown.setter_points is none
    }
}

// Everyone who chose is listed once. After the close, so is the side that they took.
spec fn are_the_choosers(listed: [Chooser], db: State, number: Int) -> Bool {
  is_permutation(listed.map(it => it.player.id), access.saved_choosers(db, number))
    and every it in listed {
      (if db.questions.row(number) is some(question) and question.stage is not :open {
        it.side == access.saved_side(db, number, it.player.id)
      })
        and if owed.is_settled(db, number) {
          it.points is some(points) and points == owed.for_choosing(db, number, it.player.id)
        } else {
          it.points is none
        }
    }
}
