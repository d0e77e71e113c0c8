// The standings for setting, for choosing, and for both together.
import server/backend { User }
import ./access
import ./owed
import ./roster { Player }
import ./scoring { Entry, Part }
import ./settlement { Settlement }
import ./state { State }
import ./tally { Record }

// `rank` is none for someone who hasn't yet played that part, whose 0 wasn't earned.
pub data Placing { record: Record, rank: Int? }

pub data Standing { player: Player, setting: Placing, choosing: Placing, combined: Placing }

// The leader comes first.
export query list(user: User, db: State, season: Int?) -> List<Standing> {
  claim succeeds == access.may_look(db, user)
  claim if succeeds {
    every row in result { has_what_is_owed(row, db, season) }
  }

  // Nobody who has won or lost is left out, and nobody is listed twice.
  claim if succeeds {
    every id: Text {
      if owed.in_season(db, season, :setting, id) != 0
          or owed.in_season(db, season, :choosing, id) != 0 {
        any row in result { row.player.id == id }
      }
    }
  }

  claim if succeeds { result.all_distinct(row => row.player.id) }

  // No point is ever made or lost.
  claim if succeeds { result.sum(row => row.combined.record.points) == 0 }

  settled = settlement.in_season(db, access.viewer(db, user), season)
  standings_after(db, settled, including: roster.playing_or_away(db))
}

pub spec fn has_what_is_owed(row: Standing, db: State, season: Int?) -> Bool {
  row.setting.record.points == owed.in_season(db, season, :setting, row.player.id)
    and row.choosing.record.points == owed.in_season(db, season, :choosing, row.player.id)
    and row.combined.record.points == row.setting.record.points + row.choosing.record.points
}

// `totals` has their combined points at the start, and then after each settled question.
pub data Runner { player: Player, totals: List<Int> }

// The leader comes first.
export query race(user: User, db: State, season: Int?) -> List<Runner> {
  settled = settlement.in_season(db, access.viewer(db, user), season)
  standings_after(db, settled)
    .map(it => Runner { player: it.player, totals: running_totals(settled, it.player.id) })
}

fn running_totals(settled: [Settlement], id: Str) -> List<Int> {
  var totals: List<Int> = [0], total = 0
  for question in settled {
    total += question.entry_of(id)?.points else 0
    totals.push(total)
  }

  totals
}

// There's a row for each id in `including`, and for everyone who played any of these questions. So
// someone who has left keeps theirs, and the totals still add up to zero.
pub fn standings_after(db: State, settled: [Settlement], including: [Text] = []) -> List<Standing> {
  claim every row in result {
    row.setting.record.points == settlement.points_in(settled, :setting, row.player.id)
      and row.choosing.record.points == settlement.points_in(settled, :choosing, row.player.id)
      and row.combined.record.points == row.setting.record.points + row.choosing.record.points
  }

  claim every id: Text {
    if settlement.points_in(settled, :setting, id) != 0
        or settlement.points_in(settled, :choosing, id) != 0 {
      any row in result { row.player.id == id }
    }
  }

  claim result.all_distinct(row => row.player.id)
  claim result.sum(row => row.combined.record.points)
    == settled.sum(it => it.ledger.sum(entry => entry.points))

  entries = settled.flat_map(it => it.ledger)
  prove every part: Part {
    every id: Text {
      tally.points_of(entries, part, id) == settlement.points_in(settled, part, id)
    }
  }

  rows_for(db, entries, including)
    .sorted_by(it => (it.combined.rank else Int.max_value(), it.player.name))
}

fn rows_for(db: State, entries: [Entry], including: [Text]) -> List<Standing> {
  claim every row in result {
    row.setting.record.points == tally.points_of(entries, :setting, row.player.id)
      and row.choosing.record.points == tally.points_of(entries, :choosing, row.player.id)
      and row.combined.record.points == row.setting.record.points + row.choosing.record.points
  }

  claim every id: Text {
    if tally.points_of(entries, :setting, id) != 0 or tally.points_of(entries, :choosing, id) != 0 {
      any row in result { row.player.id == id }
    }
  }

  claim result.all_distinct(row => row.player.id)
  claim result.sum(row => row.combined.record.points) == entries.sum(entry => entry.points)

  (setting, choosing) = (tally.records(entries, :setting), tally.records(entries, :choosing))
  combined = combine(setting, choosing)
  ids = Set.of(combined.keys() + including).into_list()
  prove every entry in entries { ids.has(entry.player) }
  proof tally.everyones_points(entries, ids)

  ids.map(id => Standing {
    player: roster.player(db, id),
    setting: placing(setting, id),
    choosing: placing(choosing, id),
    combined: placing(combined, id),
  })
}

fn combine(setting: Map<Text, Record>, choosing: Map<Text, Record>) -> Map<Text, Record> {
  claim every id: Text { result.has(id) == (setting.has(id) or choosing.has(id)) }
  claim every id: Text {
    (result.get(id)?.points else 0)
      == (setting.get(id)?.points else 0) + (choosing.get(id)?.points else 0)
  }

  var combined = copy setting
  for id, record in choosing {
    edit sum = combined.get_or_insert(id, Record {})
    sum.points += record.points
    sum.entries += record.entries
    sum.wins += record.wins
    sum.losses += record.losses
  }

  combined
}

fn placing(records: Map<Text, Record>, id: Str) -> Placing {
  claim result.record.points == (records.get(id)?.points else 0)

  record = records.get(id) else return Placing { record: Record {}, rank: none }
  Placing { record, rank: tally.rank(record.points, records.values().map(it => it.points)) }
}
