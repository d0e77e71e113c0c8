// The questions that are over, as a list and as a spreadsheet.
import csv
import time
import server/backend { User }
import ./access { Viewer }
import ./account
import ./seasons
import ./settlement
import ./state { Figure, Phase, State }

pub data PastQuestion {
  number: Int,
  title: Text,
  closes_at: Moment,
  phase: Phase,
  setter: Text?,
  line: Figure?,
  answer: Figure?,
  setter_points: Int?,
}

// The newest comes first.
export query list(user: User, db: State, season: Int?) -> List<PastQuestion> {
  viewer = access.viewer(db, user)
  numbers = db.numbers_in(:settled) + db.numbers_in(:called_off) + db.numbers_in(:lapsed)
  numbers
    .filter(number => seasons.includes(db, season, access.question(db, viewer, number)))
    .sorted()
    .reversed()
    .map(number => describe(db, viewer, number))
}

fn describe(db: State, viewer: Viewer, number: Int) -> PastQuestion {
  question = access.question(db, viewer, number)
  PastQuestion {
    number,
    title: question.wording.title,
    closes_at: question.closes_at,
    phase: question.phase(),
    setter: question.line.map(line => account.name_of(db, line.setter)),
    line: question.line?.value,
    answer: question.answer(),
    setter_points: settlement.of(db, viewer, number)?.setter_points(),
  }
}

const headings: List<Text> = [
  "Season", "No.", "Closed (UTC)", "Question", "Line", "Answer", "Player", "Played", "Points",
]

// A CSV file with a row for each player on each settled question, for anyone who wants to check the
// standings or go further.
export query spreadsheet(user: User, db: State, season: Int?) -> Text {
  viewer = access.viewer(db, user)
  var sheet = csv.Writer.for_people(',')
  sheet.write_row(headings)
  for settled in settlement.in_season(db, viewer, season) {
    question = access.question(db, viewer, settled.number)
    for entry in settled.ledger {
      row: List<Text> = [
        "{question.season}",
        "{settled.number}",
        "{time.date(question.closes_at)}",
        question.wording.title,
        "{settled.line.value}",
        "{settled.answer}",
        account.name_of(db, entry.player),
        access.side(db, viewer, settled.number, entry.player)?.name else "set",
        "{entry.points}",
      ]
      sheet.write_row(row)
    }
  }

  // Without the byte-order mark, Excel garbles accented names.
  "\u{feff}{sheet.take_text()}"
}
