// One player's season in detail. It only looks at settled questions, so it shows no hidden choice.
import calls
import server/backend { User }
import ./access { Viewer }
import ./roster { Player }
import ./settlement { Settlement }
import ./standings { Standing }
import ./state { Figure, Side, State }

// `side` is none if they set the line.
pub data Play { number: Int, title: Text, side: Side?, line: Figure, answer: Figure, points: Int }

// `points` is what the player has taken from this rival, less what they've paid them.
pub data Rival { player: Player, points: Int }

// The newest play comes first, and so does the rival who has paid the most.
pub data Profile { standing: Standing, plays: List<Play>, rivals: List<Rival> }

export query of_player(user: User, db: State, id: Text, season: Int?) -> Profile {
  claim succeeds == (access.may_look(db, user) and db.seats.has(id))
  claim if succeeds {
    result.standing.player.id == id and standings.has_what_is_owed(result.standing, db, season)
  }

  viewer = access.viewer(db, user)
  if not db.seats.has(id) { fail calls.not_found("There's no such player.") }
  settled = settlement.in_season(db, viewer, season)
  everyone = standings.standings_after(db, settled, including: [id])
  Profile {
    standing: everyone.first_where(it => it.player.id == id) else panic("they were included"),
    plays: plays_in(db, viewer, settled, id),
    rivals: rivals_of(db, settled, id),
  }
}

pub fn plays_in(db: State, viewer: Viewer, settled: [Settlement], id: Str) -> List<Play> {
  settled
    .map(question => play_in(db, viewer, question, id))
    .filter_map(play => copy play)
    .reversed()
}

fn play_in(db: State, viewer: Viewer, settled: Settlement, id: Str) -> Play? {
  entry = try settled.entry_of(id)
  Play {
    number: settled.number,
    title: access.question(db, viewer, settled.number).wording.title,
    side: access.side(db, viewer, settled.number, id),
    line: settled.line.value,
    answer: settled.answer,
    points: entry.points,
  }
}

// Points only ever pass between a setter and a chooser.
fn rivals_of(db: State, settled: [Settlement], id: Str) -> List<Rival> {
  var taken = Map<Text, Int>()
  for question in settled {
    setter = question.line.setter
    for entry in question.ledger {
      if entry.part is :setting { continue }
      if entry.player == id { taken.get_or_insert(setter, 0) += entry.points }
      if setter == id { taken.get_or_insert(entry.player, 0) -= entry.points }
    }
  }

  taken
    .map((rival, points) => Rival { player: roster.player(db, rival), points })
    .sorted_by(rival => (-rival.points, rival.player.name))
}
