// Whose turn it is. The next line is set by whoever has gone longest without setting one, on the
// oldest question that needs one. A turn is only used up when the line is set, so a question that
// never gets one doesn't skip anybody.
import ./state { Seat, State }

// `last_set` is the number of the last question that they set. Lines are set in the order of the
// questions' numbers, so a lower one is longer ago.
data Contender { id: Text, has_set: Bool, last_set: Int, joined: Moment }

fn contender(db: State, id: Str, seat: Seat) -> Contender {
  Contender {
    id,
    has_set: db.questions.count_by(it => it.setter, id) > 0,
    last_set: db.questions.all_with_key(it => it.setter, id).keys().last() else 0,
    joined: seat.since,
  }
}

fn ranked(contenders: List<Contender>) -> List<Contender> {
  claim is_permutation(result, contenders)

  // Nobody sets again while someone else has never had a turn, or has waited longer.
  claim every other in contenders {
    if result[0].has_set { other.has_set and result[0].last_set <= other.last_set }
  }

  contenders.sorted_by(it => (it.has_set, it.last_set, it.joined))
}

// The ids of those who are playing, starting with the next to set.
pub fn order(db: State) -> List<Text> {
  playing = db.seats.all().to_list().filter(((_, seat)) => seat.status is :playing)
  ranked(playing.map(((id, seat)) => contender(db, id, seat))).map(it => it.id)
}

pub fn next_setter(db: State) -> Text? { order(db).first() }

pub fn next_question(db: State) -> Int? { db.numbers_in(:needs_line).first() }

// Who will set this question's line, unless the players or the earlier questions change first.
pub fn expected_setter(db: State, number: Int) -> Text? {
  place = try db.numbers_in(:needs_line).find(number)
  players = order(db)
  if players.is_empty() { none } else { players[place % players.size] }
}
