// A settled question, with its points. Every figure on every screen comes from here.
import ./access { Viewer }
import ./owed
import ./scoring { Choice, Entry, Part }
import ./seasons
import ./state { Figure, Line, State }
import ./tally

pub data Settlement { number: Int, line: Line, answer: Figure, ledger: List<Entry> }

pub fn Settlement.entry_of(self, id: Str) -> Entry? { @ledger.first_where(it => it.player == id) }

pub fn Settlement.setter_points(self) -> Int? {
  @ledger.first_where(it => it.part is :setting)?.points
}

// Returns none unless the question has been answered.
pub fn of(db: State, viewer: Viewer, number: Int) -> Settlement? {
  claim (result is not none) == owed.is_settled(db, number)
  claim if result is some(found) { found.ledger.sum(entry => entry.points) == 0 }
  claim if result is some(found) { found.number == number and follows_rows(found, db) }
  claim if result is some(found) {
    every part: Part {
      every id: Text {
        tally.points_of(found.ledger, part, id) == owed.on_question(db, number, part, id)
      }
    }
  }

  question = try db.questions.get(number)
  (line, answer) = (try question.line, try question.answer())
  choices = access.choosers(db, viewer, number).map(player => Choice {
    player,
    side: access.side(db, viewer, number, player) else panic("a closed question hides no side"),
  })

  ledger = scoring.ledger(line, answer, choices)
  prove every i, id in access.saved_choosers(db, number) {
    ledger[i].points == owed.for_choosing(db, number, id)
  }

  Settlement { number, line, answer, ledger }
}

// It has the saved line and answer, an entry for each saved choice, and then one for the setter.
pub spec fn follows_rows(it: Settlement, db: State) -> Bool {
  (number, choosers) = (it.number, access.saved_choosers(db, it.number))
  db.questions.row(number)?.line == it.line
    and db.questions.row(number)?.stage == :answered(it.answer)
    and it.ledger.size == choosers.size + 1
    and (every i, id in choosers {
      it.ledger[i].player == id
        and it.ledger[i].part is :choosing
        and it.ledger[i].points == owed.for_choosing(db, number, id)
    })
    and it.ledger[choosers.size].player == it.line.setter
    and it.ledger[choosers.size].part is :setting
    and it.ledger[choosers.size].points == owed.for_setting(db, number, it.line.setter)
}

// The numbers of the settled questions, in the order that they closed.
pub fn numbers(db: State, viewer: Viewer) -> List<Int> {
  claim succeeds and is_permutation(result, owed.answered(db))

  answered = db.numbers_in(:settled)
  prove every number: Int { answered.has(number) == owed.answered(db).has(number) }
  prove answered.strictly_sorted((a, b) => a < b)
  proof same_members_sorted(answered, owed.answered(db), (a, b) => a < b)
  answered.sorted_by(number => access.question(db, viewer, number).closes_at)
}

pub fn in_season(db: State, viewer: Viewer, season: Int?) -> List<Settlement> {
  claim succeeds
    and result.map(it => it.number) == numbers(db, viewer)
      .filter(number => owed.is_settled(db, number) and owed.is_in(db, number, season))
  claim succeeds and every it in result { follows_rows(it, db) }
  claim if succeeds {
    every it in result { it.ledger.sum(entry => entry.points) == 0 }
  }

  claim if succeeds {
    every part: Part {
      every id: Text {
        points_in(result, part, id) == owed.in_season(db, season, part, id)
      }
    }
  }

  answered = numbers(db, viewer)
  var settled = List<Settlement>()
  for done, number in answered {
    invariant settled.map(it => it.number)
      == answered[..done].filter(it => owed.is_settled(db, it) and owed.is_in(db, it, season))
    invariant every part: Part {
      every id: Text {
        points_in(settled, part, id)
          == answered[..done].sum(it => owed.toward(db, it, season, part, id))
      }
    }

    if not seasons.includes(db, season, access.question(db, viewer, number)) { continue }
    if of(db, viewer, number) is some(found) { settled.push(found) }
  }

  settled
}

pub spec fn points_in(settled: [Settlement], part: Part, id: Str) -> Int {
  settled.sum(it => tally.points_of(it.ledger, part, id))
}
