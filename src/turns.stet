// Whose turn it is. The next line is set by whoever has gone longest without setting one, on the
// oldest question that needs one. A turn is only used up when the line is set, so a question that
// never gets one doesn't skip anybody.
import ./state { State }

// `last_set` is the number of the last question that they set, or 0 if there's none. Lines are set
// in the order of the questions' numbers, so a lower one is longer ago.
data Contender { id: Text, last_set: Int, joined: Moment }

fn ranked(contenders: List<Contender>) -> List<Contender> {
  claim is_permutation(result, contenders)
  claim every i in 1..result.size { result[i - 1].last_set <= result[i].last_set }

  // Nobody is put first while someone else has waited longer, or has never had a turn.
  claim every other in contenders { result[0].last_set <= other.last_set }

  contenders.sorted_by(contender => (contender.last_set, contender.joined))
}

fn last_set(db: State, id: Str) -> Int {
  db.questions.all_with_key(it => it.setter, id).keys().last() else 0
}

// The ids of those who are playing, starting with the next to set.
pub fn order(db: State) -> List<Text> {
  playing = db.seats.all().to_list().filter(((_, seat)) => seat.status is :playing)
  contenders =
    playing.map(((id, seat)) => Contender { id, last_set: last_set(db, id), joined: seat.since })
  ranked(contenders).map(contender => contender.id)
}

pub fn next_setter(db: State) -> Text? { order(db).first() }

pub fn next_question(db: State) -> Int? { db.numbers_in(:needs_line).first() }

// Who will set this question's line, unless the players or the earlier questions change first.
pub fn expected_setter(db: State, number: Int) -> Text? {
  place = try db.numbers_in(:needs_line).find(number)
  players = order(db)
  if players.is_empty() { none } else { players[place % players.size] }
}
