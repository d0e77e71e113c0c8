// Adds up each player's points.
import ./scoring { Entry, Part }

// `entries` counts the lines that they set, or the choices that they made. The rest of those moved
// no points.
pub data Record { points: Int = 0, entries: Int = 0, wins: Int = 0, losses: Int = 0 }

// Returns the record of everyone who has an entry for that part of the game, by id.
pub fn records(entries: [Entry], part: Part) -> Map<Text, Record> {
  claim every id: Text {
    (result.get(id)?.points else 0) == points_of(entries, part, id)
  }

  claim every entry in entries { entry.part != part or result.has(entry.player) }

  var found = Map<Text, Record>()
  for entry in entries {
    if entry.part != part { continue }
    edit record = found.get_or_insert(entry.player, Record {})
    record.points += entry.points
    record.entries += 1
    if entry.points > 0 { record.wins += 1 }
    if entry.points < 0 { record.losses += 1 }
  }

  found
}

pub spec fn points_of(entries: [Entry], part: Part, id: Str) -> Int {
  entries.sum(entry => if entry.part == part and entry.player == id { entry.points } else { 0 })
}

// Adding up each player's points counts every entry once.
pub proof fn everyones_points(entries: [Entry], ids: [Text]) {
  require ids.all_distinct(id => id), every entry in entries { ids.has(entry.player) }
  claim ids.sum(id => points_of(entries, :setting, id) + points_of(entries, :choosing, id))
    == entries.sum(entry => entry.points)

  sum_by_rows_or_columns(
    ids,
    entries,
    (id, entry) => share(entry, id),
    id => points_of(entries, :setting, id) + points_of(entries, :choosing, id),
    entry => entry.points,
  )
}

spec fn share(entry: Entry, id: Str) -> Int {
  if entry.player == id { entry.points } else { 0 }
}

// Players who are level share a rank, and the next rank is skipped, as in 1, 1, 3.
pub fn rank(points: Int, everyones: [Int]) -> Int { 1 + everyones.count(other => other > points) }

expect [5, 5, 2, -12].map(points => rank(points, [2, 5, -12, 5])) == [1, 1, 3, 4]
