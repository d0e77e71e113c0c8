// A settled question, with its points. Every figure on every screen comes from here.
import ./access { Viewer }
import ./scoring { Choice, Entry }
import ./seasons
import ./state { Figure, Line, State }

pub data Settlement { number: Int, line: Line, answer: Figure, ledger: List<Entry> }

pub fn Settlement.entry_of(self, id: Str) -> Entry? { @ledger.first_where(it => it.player == id) }

pub fn Settlement.setter_points(self) -> Int? {
  @ledger.first_where(it => it.part is :setting)?.points
}

// Returns none unless the question has been answered.
pub fn of(db: State, viewer: Viewer, number: Int) -> Settlement? {
  claim if result is some(found) { found.ledger.sum(entry => entry.points) == 0 }

  question = try db.questions.get(number)
  (line, answer) = (try question.line, try question.answer())
  choices = access.choosers(db, viewer, number).map(player => Choice {
    player,
    side: access.side(db, viewer, number, player) else panic("a closed question hides no side"),
  })

  Settlement { number, line, answer, ledger: scoring.ledger(line, answer, choices) }
}

// The numbers of the settled questions, in the order that they closed.
pub fn numbers(db: State, viewer: Viewer) -> List<Int> {
  db.numbers_in(:settled).sorted_by(number => access.question(db, viewer, number).closes_at)
}

pub fn in_season(db: State, viewer: Viewer, season: Int?) -> List<Settlement> {
  numbers(db, viewer)
    .filter(number => seasons.includes(db, season, access.question(db, viewer, number)))
    .filter_map(number => of(db, viewer, number))
}
