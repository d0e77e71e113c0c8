// The standings for setting, for choosing, and for both together.
import server/backend { User }
import ./access
import ./roster { Player }
import ./settlement { Settlement }
import ./state { State }
import ./tally { Record }
import ./turns

// `rank` is none for someone who hasn't yet played that part, whose 0 wasn't earned.
pub data Placing { record: Record, rank: Int? }

pub data Standing { player: Player, setting: Placing, choosing: Placing, combined: Placing }

// The leader comes first.
export query list(user: User, db: State, season: Int?) -> List<Standing> {
  standings_after(db, settlement.in_season(db, access.viewer(db, user), season))
}

// `totals` has their combined points at the start, and then after each settled question.
pub data Runner { player: Player, totals: List<Int> }

// The leader comes first.
export query race(user: User, db: State, season: Int?) -> List<Runner> {
  settled = settlement.in_season(db, access.viewer(db, user), season)
  standings_after(db, settled)
    .filter(standing => standing.combined.rank is not none)
    .map(it => Runner { player: it.player, totals: running_totals(settled, it.player.id) })
}

fn running_totals(settled: [Settlement], id: Str) -> List<Int> {
  var totals: List<Int> = [0], total = 0
  for question in settled {
    total += question.entry_of(id)?.points else 0
    totals.push(total)
  }

  totals
}

pub fn standings_after(db: State, settled: [Settlement]) -> List<Standing> {
  entries = settled.flat_map(it => it.ledger)
  (setting, choosing) = (tally.records(entries, :setting), tally.records(entries, :choosing))
  combined = combine(setting, choosing)

  // Someone who has left keeps their row, so that the totals still add up to zero.
  var ids = Set.of(combined.keys())
  for id in turns.order(db) { ids.add(id) }

  var standings = List<Standing>()
  for id in ids {
    standings.push(Standing {
      player: roster.player(db, id),
      setting: placing(setting, id),
      choosing: placing(choosing, id),
      combined: placing(combined, id),
    })
  }

  standings.sorted_by(it => (it.combined.rank else Int.max_value(), it.player.name))
}

fn combine(setting: Map<Text, Record>, choosing: Map<Text, Record>) -> Map<Text, Record> {
  var combined = copy setting
  for id, record in choosing {
    edit sum = combined.get_or_insert(id, Record {})
    sum.points += record.points
    sum.entries += record.entries
    sum.wins += record.wins
    sum.losses += record.losses
  }

  combined
}

fn placing(records: Map<Text, Record>, id: Str) -> Placing {
  record = records.get(id) else return Placing { record: Record {}, rank: none }
  Placing { record, rank: tally.rank(record.points, records.values().map(it => it.points)) }
}
