// The settled questions that a player took part in.
import fields
import extra/data_table
import ../../src/profiles { Play }
import ../../src/state { Figure }
import ./format
import ./question_parts { Points }

data Row { number: Int, title: Text, played: Text, line: Figure, answer: Figure, points: Int }

Row is fields.Fields

fn row_for(play: Play) -> Row {
  Play { number, title, side, line, answer, points } = play
  played = if side is some(chosen) { format.side(chosen) } else { "Set the line" }
  Row { number, title, played, line, answer, points }
}

pub view PlaysTable(plays: List<Play>) {
  live columns = [
    data_table.column("title", "Question", cell_class: "wraps"),
    data_table.column("played", "Played", width: 120),
    data_table.column("line", "Line", width: 110, cell_class: "wraps"),
    data_table.column("answer", "Answer", width: 110, cell_class: "wraps"),
    data_table.column("points", "Points", width: 90),
  ]
  live table = data_table.table(plays.map(play => row_for(play)), row => "{row.number}", @columns)

  <data_table.Table table={@table} label="Questions played" empty="No results yet." class="plays">
    view cell(row, field) {
      match field {
        "title" => <a class="name" href="/questions/{row.number}">{row.title}</a>
        "line" => "{format.figure(row.line)}"
        "answer" => "{format.figure(row.answer)}"
        "points" => <Points points={row.points}/>
        else => "{row.played}"
      }
    }
  </data_table.Table>
  if @table.page_count > 1 { <data_table.Footer table={@table}/> }
}
