// The standings for setting, for choosing, and for both together.
import server/backend { User }
import ./access
import ./roster { Player }
import ./settlement { Settlement }
import ./state { State }
import ./tally { Record }
import ./turns

// `rank` is none for someone who hasn't yet played that part, whose 0 wasn't earned.
pub data Placing { record: Record, rank: Int? }

pub data Standing { player: Player, setting: Placing, choosing: Placing, combined: Placing }

// The leader comes first.
export query list(user: User, db: State, season: Int?) -> List<Standing> {
  settled = settlement.in_season(db, access.viewer(db, user), season)
  standings_after(db, settled, including: turns.order(db))
}

// `totals` has their combined points at the start, and then after each settled question.
pub data Runner { player: Player, totals: List<Int> }

// The leader comes first.
export query race(user: User, db: State, season: Int?) -> List<Runner> {
  settled = settlement.in_season(db, access.viewer(db, user), season)
  standings_after(db, settled)
    .map(it => Runner { player: it.player, totals: running_totals(settled, it.player.id) })
}

fn running_totals(settled: [Settlement], id: Str) -> List<Int> {
  var totals: List<Int> = [0], total = 0
  for question in settled {
    total += question.entry_of(id)?.points else 0
    totals.push(total)
  }

  totals
}

// There's a row for each id in `including`, and for everyone who played any of these questions. So
// someone who has left keeps theirs, and the totals still add up to zero.
pub fn standings_after(db: State, settled: [Settlement], including: [Text] = []) -> List<Standing> {
  entries = settled.flat_map(it => it.ledger)
  (setting, choosing) = (tally.records(entries, :setting), tally.records(entries, :choosing))
  combined = combine(setting, choosing)

  var standings = List<Standing>()
  for id in Set.of(combined.keys() + including) {
    standings.push(Standing {
      player: roster.player(db, id),
      setting: placing(setting, id),
      choosing: placing(choosing, id),
      combined: placing(combined, id),
    })
  }

  standings.sorted_by(it => (it.combined.rank else Int.max_value(), it.player.name))
}

fn combine(setting: Map<Text, Record>, choosing: Map<Text, Record>) -> Map<Text, Record> {
  var combined = copy setting
  for id, record in choosing {
    edit sum = combined.get_or_insert(id, Record {})
    sum.points += record.points
    sum.entries += record.entries
    sum.wins += record.wins
    sum.losses += record.losses
  }

  combined
}

fn placing(records: Map<Text, Record>, id: Str) -> Placing {
  record = records.get(id) else return Placing { record: Record {}, rank: none }
  Placing { record, rank: tally.rank(record.points, records.values().map(it => it.points)) }
}
