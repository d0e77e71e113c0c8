// The points that the brief says each player is owed, straight from the saved rows. These functions
// never run, and are what settlement.stet and standings.stet are proved against. Keep them apart
// from that code, so that one slip can't change both.
import ../share/season_choice { all_time }
import ./access
import ./scoring { Part }
import ./state { State }

pub spec fn is_settled(db: State, number: Int) -> Bool {
  db.questions.row(number) is some(question)
    and question.line is not none
    and question.stage is :answered(_)
}

// A correct chooser takes a point and a wrong one pays a point, and an exact hit moves none.
pub spec fn for_choosing(db: State, number: Int, id: Str) -> Int {
  question = db.questions.row(number) else return 0
  line = question.line else return 0
  :answered(answer) = question.stage else return 0
  side = access.saved_side(db, number, id) else return 0
  if answer == line.value { return 0 }
  if (side is :over) == (answer > line.value) { 1 } else { -1 }
}

// The setter pays whatever the choosers take.
pub spec fn for_setting(db: State, number: Int, id: Str) -> Int {
  if db.questions.row(number)?.line?.setter != id { return 0 }
  -access.saved_choosers(db, number).sum(chooser => for_choosing(db, number, chooser))
}

pub spec fn on_question(db: State, number: Int, part: Part, id: Str) -> Int {
  if part is :setting { for_setting(db, number, id) } else { for_choosing(db, number, id) }
}

// A question counts toward the season that it was posted in, and no season means the current one.
pub spec fn is_in(db: State, number: Int, season: Int?) -> Bool {
  season == all_time or db.questions.row(number)?.season == (season else db.season)
}

pub spec fn toward(db: State, number: Int, season: Int?, part: Part, id: Str) -> Int {
  if is_in(db, number, season) { on_question(db, number, part, id) } else { 0 }
}

pub spec fn in_season(db: State, season: Int?, part: Part, id: Str) -> Int {
  answered(db).sum(number => toward(db, number, season, part, id))
}

// The number of each question that has an answer, once each.
pub spec fn answered(db: State) -> [Int] {
  claim every number: Int {
    result.has(number) == (db.questions.row(number)?.stage is some(:answered(_)))
  }

  claim result.strictly_sorted((a, b) => a < b)

  db.questions.entries().filter(row => row.1.stage is :answered(_)).map(row => row.0)
}
