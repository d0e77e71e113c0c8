// Every question that's over.
import fields
import icons { Icon }
import locale
import extra/data_table
import ../../src/results { PastQuestion }
import ../../src/seasons
import ../../src/state { Figure }
import ./format
import ./layout { Shell }
import ./question_parts { Points }
import ./season_controls { SeasonPicker }

data Row {
  number: Int,
  title: Text,
  closes_at: Moment,
  setter: Text,
  line: Figure?,
  answer: Figure?,
  outcome: Outcome,
  points: Int?,
}

Row is fields.Fields

fn row_for(question: PastQuestion) -> Row {
  PastQuestion { number, title, closes_at, setter, line, answer, setter_points, .. } = question
  Row {
    number,
    title,
    closes_at,
    setter: setter else "",
    line,
    answer,
    outcome: outcome_of(question),
    points: setter_points,
  }
}

table Outcome | label: Str   | tone: Literal {
  over        | "Over"       | "over"
  under       | "Under"      | "under"
  exact       | "Exact hit"  | "success"
  lapsed      | "Lapsed"     | ""
  called_off  | "Called off" | ""
}

fn outcome_of(question: PastQuestion) -> Outcome {
  match (question.line, question.answer) {
    (some(line), some(answer)) if answer > line => :over
    (some(line), some(answer)) if answer < line => :under
    (some(_), some(_)) => :exact
    else => if question.phase is :lapsed { :lapsed } else { :called_off }
  }
}

view ResultsScreen(edit season: Int? = none) at "/results" in Shell {
  live past = await Server.results.list(@season)
  live current = await Server.seasons.current()
  live columns = [
    data_table.column("title", "Question", cell_class: "wraps"),
    data_table.column("closes_at", "Date", width: 120, searchable: false),
    data_table.column("setter", "Setter", width: 160),
    data_table.column("line", "Line", width: 110, cell_class: "wraps"),
    data_table.column("answer", "Answer", width: 110, cell_class: "wraps"),
    data_table.column("outcome", "Outcome", width: 130),
    data_table.column("points", "Setter's points", width: 130),
  ]
  live table = data_table.table(@past.map(it => row_for(it)), row => "{row.number}", @columns)

  fn download() {
    sheet = await Server.results.spreadsheet(@season)
    Files.download(Files.from_bytes("set-the-line.csv", "text/csv", sheet.bytes))
  }

  <title>"Results · Set the Line"</title>
  <header>
    <h1>"Results"</h1>
    <div class="row">
      <SeasonPicker season={edit @season} current={@current}/>
      <button on.click={await download()}><Icon name={icons.download}/>"Download CSV"</button>
    </div>
  </header>
  <data_table.Search table={@table} label="Search the results"/>
  <data_table.Table table={@table} label="Results" empty="No question is over yet." class="results">
    view cell(row, field) {
      match field {
        "title" => <a class="name" href="/questions/{row.number}">{row.title}</a>
        "closes_at" => "{locale.moment_date(row.closes_at)}"
        "line" => "{format.optional_figure(row.line)}"
        "answer" => "{format.optional_figure(row.answer)}"
        "outcome" => <span class="badge {row.outcome.tone}">{row.outcome.label}</span>
        "points" => if row.points is some(points) { <Points points={points}/> } else { "–" }
        else => "{@table.cell_text(row, field)}"
      }
    }
  </data_table.Table>
  if @table.page_count > 1 { <data_table.Footer table={@table}/> }
}
