// The questions that are over, as a list and as a spreadsheet.
import csv
import time
import server/backend { User }
import ./access { Viewer }
import ./account
import ./owed
import ./seasons
import ./settlement { Settlement }
import ./state { Figure, Phase, State }

pub data PastQuestion {
  number: Int,
  title: Text,
  closes_at: Moment,
  phase: Phase,
  setter: Text?,
  line: Figure?,
  answer: Figure?,
  setter_points: Int?,
}

// The newest comes first.
export query list(user: User, db: State, season: Int?) -> List<PastQuestion> {
  claim succeeds == access.may_look(db, user)

  viewer = access.viewer(db, user)
  past_numbers(db, viewer, season).map(number => describe(db, viewer, number))
}

pub fn past_numbers(db: State, viewer: Viewer, season: Int?) -> List<Int> {
  claim succeeds and every number in result { db.questions.row(number) is not none }
  claim succeeds and every number: Int {
    if owed.is_settled(db, number) { result.has(number) == owed.is_in(db, number, season) }
  }

  numbers = db.numbers_in(:settled) + db.numbers_in(:called_off) + db.numbers_in(:lapsed)
  counted =
    numbers.filter(number => seasons.includes(db, season, access.question(db, viewer, number)))
  prove counted == numbers.filter(number => owed.is_in(db, number, season))
  prove every number: Int {
    if owed.is_settled(db, number) { numbers.has(number) }
  }

  oldest_first = counted.sorted()
  prove every number: Int {
    oldest_first.has(number) == (numbers.has(number) and owed.is_in(db, number, season))
  }

  oldest_first.reversed()
}

pub fn describe(db: State, viewer: Viewer, number: Int) -> PastQuestion {
  claim succeeds == (db.questions.row(number) is not none)
  claim if succeeds {
    result.number == number and (result.setter_points is not none) == owed.is_settled(db, number)
  }

  claim if succeeds and result.setter_points is some(points) {
    db.questions.row(number)?.line is some(line)
      and points == owed.for_setting(db, number, line.setter)
  }

  question = access.question(db, viewer, number)
  PastQuestion {
    number,
    title: question.wording.title,
    closes_at: question.shown_close(),
    phase: question.phase(),
    setter: question.line.map(line => account.name_of(db, line.setter)),
    line: question.line?.value,
    answer: question.answer(),
    setter_points: settlement.of(db, viewer, number)?.setter_points(),
  }
}

const headings: List<Text> = [
  "Season", "No.", "Closed (UTC)", "Question", "Line", "Answer", "Player", "Played", "Points",
]

// A CSV file with a row for each player on each settled question, for anyone who wants to check the
// standings or go further.
export query spreadsheet(user: User, db: State, season: Int?) -> Text {
  claim succeeds == access.may_look(db, user)

  viewer = access.viewer(db, user)
  with_headings(settlement.in_season(db, viewer, season).map(it => rows_of(db, viewer, it)))
}

fn with_headings(questions: [Text]) -> Text {
  // Without the byte-order mark, Excel garbles accented names.
  "\u{feff}{as_csv([headings])}{questions.join("")}"
}

pub fn rows_of(db: State, viewer: Viewer, settled: Settlement) -> Text {
  claim succeeds == (db.questions.row(settled.number) is not none)

  question = access.question(db, viewer, settled.number)
  as_csv(settled.ledger.map(entry => [
    "{question.season}",
    "{settled.number}",
    "{time.date(question.closes_at)}",
    question.wording.title,
    "{settled.line.value}",
    "{settled.answer}",
    account.name_of(db, entry.player),
    access.side(db, viewer, settled.number, entry.player)?.name else "set",
    "{entry.points}",
  ]))
}

fn as_csv(rows: [List<Text>]) -> Text {
  var sheet = csv.Writer.for_people(',')
  for row in rows { sheet.write_row(row) }
  sheet.take_text()
}
