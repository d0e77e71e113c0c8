// The three standings, as tables.
import avatar { Avatar }
import fields
import locale
import extra/data_table
import ../../src/standings { Placing, Standing }
import ./format
import ./question_parts { Points }

pub table Board | label: Str | caption: Str {
  combined      | "Combined" | "Setting and choosing together. The totals always add up to zero."
  setting       | "Setting"  | "A good line splits the room. Setters pay the correct choosers, and collect from the rest."
  choosing      | "Choosing" | "A point for each correct choice, less a point for each wrong one."
}

pub fn Board.placing(self, standing: Standing) -> Placing {
  match self {
    :combined => standing.combined
    :setting => standing.setting
    :choosing => standing.choosing
  }
}

// A row has every board's figures, and each board shows some of them.
data Row {
  id: Text,
  rank: Int?,
  name: Text,
  points: Int,
  setting: Int,
  choosing: Int,
  entries: Int,
  wins: Int,
  losses: Int,
  hit_rate: F64?,
}

Row is fields.Fields

fn row_for(board: Board, standing: Standing) -> Row {
  Placing { record, rank } = board.placing(standing)
  decided = record.wins + record.losses
  Row {
    id: standing.player.id,
    rank,
    name: standing.player.name,
    points: record.points,
    setting: standing.setting.record.points,
    choosing: standing.choosing.record.points,
    entries: record.entries,
    wins: record.wins,
    losses: record.losses,
    hit_rate: if decided > 0 { F64(record.wins) / F64(decided) } else { none },
  }
}

fn columns_for(board: Board) -> List<data_table.Column> {
  figures: List<(Text, Text)> = match board {
    :combined => [("setting", "Setting"), ("choosing", "Choosing"), ("points", "Total")]
    :setting => [("entries", "Lines"), ("wins", "Won"), ("losses", "Lost"), ("points", "Points")]
    :choosing => [
      ("wins", "Right"), ("losses", "Wrong"), ("hit_rate", "Hit rate"), ("points", "Points"),
    ]
  }

  [
    data_table.column("rank", "#", width: 56, cell_class: "rank"),
    data_table.column("name", "Player"),
  ] + figures.map(((field, label)) => data_table.column(field, label, numeric: true))
}

pub view BoardTable(board: Board, standings: List<Standing>, season: Int, my_id: Str) {
  live rows = standings
    .map(standing => row_for(board, standing))
    .sorted_by(row => (row.rank else Int.max_value(), row.name))
  live table = data_table.table(@rows, row => row.id, columns_for(board), is_paged: false)

  <data_table.Table
    table={@table}
    label="{board.label} standings"
    empty="Nobody is playing yet."
    cards={false}
    class="board"
  >
    view cell(row, field) {
      match field {
        "rank" => "{format.rank(row.rank)}"
        "name" => <a
          class="person"
          class.is-me={row.id == my_id}
          href="/players/{row.id}?season={season}"
        >
          <Avatar name={row.name}/><span class="name">{row.name}</span>
        </a>
        "points" => <Points points={row.points}/>
        "setting" => "{format.points(row.setting)}"
        "choosing" => "{format.points(row.choosing)}"
        "hit_rate" => if row.hit_rate is some(rate) { "{locale.percent(rate)}" } else { "–" }
        else => "{@table.cell_text(row, field)}"
      }
    }
  </data_table.Table>
}
