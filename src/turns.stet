// Whose turn it is. The next line is set by whoever has gone longest without setting one, on the
// waiting question whose line is due soonest. A turn is only used up when the line is set, so a
// question that never gets one doesn't skip anybody.
import ./state { HeldTurn, Seat, State }

// Where a line comes among all that have been set, by its question's `line_order` and number. Lower
// is longer ago.
pub data LinePlace { order: Int, number: Int }

LinePlace is Ordered

// `last_line` is none if they've never set one.
data Contender { id: Text, last_line: LinePlace?, joined: Moment }

fn Contender.goes_before(self, other: Contender) -> Bool {
  match (@last_line, other.last_line) {
    (some(own), some(others)) => own < others
    (none, none) => (@joined, @id) < (other.joined, other.id)
    else => @last_line is none
  }
}

fn contender(db: State, id: Str, seat: Seat) -> Contender {
  claim result.id == id
  claim if db.seats.row(id) == seat { describes(result, db) }

  Contender { id, last_line: last_line(db, id), joined: seat.since }
}

fn last_line(db: State, id: Str) -> LinePlace? {
  claim is_last_line(db, id, result)

  number = try db.questions.all_by(it => it.setter_and_order).under(id).keys().last()
  order = db.questions.read(number, it => it.line_order) else panic("an indexed question is there")
  LinePlace { order, number }
}

fn ranked(contenders: List<Contender>) -> List<Contender> {
  claim is_permutation(result, contenders)

  // Nobody sets again while someone else has never had a turn, or has waited longer.
  claim every other in contenders {
    if result[0].last_line is some(first) {
      other.last_line is some(others) and not is_earlier(others, first)
    }
  }

  var queue = contenders
  queue.sort_with((a, b) => a.goes_before(b))
  queue
}

// The ids of those who are playing, starting with the next to set. Given the time, this goes by
// who is away then, even if the job has yet to save that.
pub fn order(db: State, now: Moment? = none) -> List<Text> {
  claim every id: Text { result.has(id) == is_playing(db, id, now) }
  claim every other: Text {
    if is_playing(db, other, now) { may_go_before(db, result[0], other) }
  }

  playing = db.seats.all()
    .to_list()
    .filter(((id, seat)) => seat.status is :playing and not db.is_away(id, now))
  contenders = playing.map(((id, seat)) => contender(db, id, seat))
  prove every it in contenders { describes(it, db) }
  prove every id: Text {
    if is_playing(db, id, now) {
      any it in contenders { it.id == id }
    }
  }

  queue = ranked(contenders)
  prove every it in queue { describes(it, db) and is_playing(db, it.id, now) }
  prove every it in queue { may_go_before(db, queue[0].id, it.id) } by {
    sorts_fairly(db, queue[0], it)
  }

  queue.map(it => it.id)
}

pub fn next_setter(db: State, now: Moment? = none) -> Text? {
  claim if result is some(setter) { is_next(db, setter, now) }

  // It's always somebody's turn, unless nobody is playing.
  claim every id: Text {
    if is_playing(db, id, now) { result is not none }
  }

  order(db, now).first()
}

// Those who are away, and would be ahead of `setter` if they were playing.
pub fn passed_over(db: State, setter: Str, now: Moment) -> List<Text> {
  claim every id: Text { result.has(id) == is_passed_over(db, id, setter, now) }

  db.seats.all()
    .to_list()
    .filter(
      ((id, seat)) => seat.status is :playing and db.is_away(id, now) and goes_first(db, id, setter)
    )
    .map(((id, _)) => id)
}

fn goes_first(db: State, id: Str, other: Str) -> Bool {
  claim result == is_ahead(db, id, other)

  (some(seat), some(others_seat)) = (db.seats.get(id), db.seats.get(other)) else return false
  contender(db, id, seat).goes_before(contender(db, other, others_seat))
}

// The numbers of the questions that need a line, in the order that they'll get one.
pub fn waiting(db: State) -> List<Int> {
  claim every number: Int { result.has(number) == needs_line(db, number, none) }
  claim every j in 0..result.size {
    every i in 0..j { not is_due_before(db, result[j], result[i]) }
  }

  db.questions.all_by(it => it.awaited_line).keys()
}

// Given the time, this passes over a question that has lapsed, even if the job has yet to close it.
pub fn next_question(db: State, now: Moment? = none) -> Int? {
  claim if result is some(next) { is_most_pressing(db, next, now) }
  claim every number: Int {
    if needs_line(db, number, now) { result is not none }
  }

  numbers = waiting(db)
  time = now else return numbers.first()
  numbers.first_where(number => db.questions.get(number)?.is_open_at(time) == true)
}

// The turn that the next setter would begin on this question, or none if nobody is playing.
pub fn turn_on(db: State, number: Int, since: Moment) -> HeldTurn? {
  setter = try next_setter(db)
  HeldTurn { setter, number, due: (try db.questions.get(number)).line_due_at(), since }
}

// Who will set this question's line, unless the players or the waiting questions change first.
pub fn expected_setter(db: State, number: Int) -> Text? {
  place = try waiting(db).find(number)
  players = order(db)
  if players.is_empty() { none } else { players[place % players.size] }
}

// ## What the claims mean, in terms of the saved rows

pub spec fn is_playing(db: State, id: Str, now: Moment?) -> Bool {
  db.seats.row(id)?.status == :playing and not db.is_away(id, now)
}

pub spec fn set_by(db: State, number: Int, id: Str) -> Bool {
  db.questions.row(number)?.line?.setter == id
}

spec fn place_of(db: State, number: Int) -> LinePlace {
  LinePlace { order: db.questions.row(number)?.line_order else 0, number }
}

// This doesn't use LinePlace's own `<`, as the code does.
spec fn is_earlier(place: LinePlace, other: LinePlace) -> Bool {
  place.order < other.order or (place.order == other.order and place.number < other.number)
}

pub spec fn is_last_line(db: State, id: Str, place: LinePlace?) -> Bool {
  (if place is some(last) {
    set_by(db, last.number, id) and place_of(db, last.number) == last
  })
    and every number: Int {
      if set_by(db, number, id) {
        place is some(last) and not is_earlier(last, place_of(db, number))
      }
    }
}

pub spec fn is_after_every_line(db: State, order: Int) -> Bool {
  every number: Int {
    if db.questions.row(number) is some(question) { question.line_order < order }
  }
}

spec fn needs_line(db: State, number: Int, now: Moment?) -> Bool {
  db.questions.row(number) is some(question)
    and question.stage is :open
    and question.line is none
    and if now is some(time) {
      time < question.closes_at and time < (question.line_due else question.closes_at)
    }
}

pub spec fn is_most_pressing(db: State, number: Int, now: Moment?) -> Bool {
  needs_line(db, number, now) and every other: Int {
    if needs_line(db, other, now) { other == number or is_due_before(db, number, other) }
  }
}

// Its line is due sooner than the other's. Or they're due at the same time, and it's the older.
spec fn is_due_before(db: State, number: Int, other: Int) -> Bool {
  first = db.questions.row(number) else return false
  second = db.questions.row(other) else return false
  (due, others_due) = (first.line_due else first.closes_at, second.line_due else second.closes_at)
  due < others_due or (due == others_due and number < other)
}

pub spec fn is_next(db: State, id: Str, now: Moment?) -> Bool {
  is_playing(db, id, now) and every other: Text {
    if is_playing(db, other, now) { may_go_before(db, id, other) }
  }
}

pub spec fn is_passed_over(db: State, id: Str, setter: Str, now: Moment) -> Bool {
  db.seats.row(id)?.status == :playing and db.is_away(id, now) and is_ahead(db, id, setter)
}

// The other has set a line since any of theirs. Or neither has ever set one, and they joined first.
pub spec fn is_ahead(db: State, id: Str, other: Str) -> Bool {
  seat = db.seats.row(id) else return false
  others_seat = db.seats.row(other) else return false
  has_waited_longer = any later: Int {
    set_by(db, later, other) and every number: Int {
      if set_by(db, number, id) { is_earlier(place_of(db, number), place_of(db, later)) }
    }
  }

  neither_has_set = every number: Int {
    not set_by(db, number, id) and not set_by(db, number, other)
  }

  joined_first = seat.since < others_seat.since or (seat.since == others_seat.since and id < other)
  has_waited_longer or (neither_has_set and joined_first)
}

spec fn may_go_before(db: State, first: Str, other: Str) -> Bool {
  has_set_since = every number: Int {
    if set_by(db, number, first) {
      any later: Int {
        is_earlier(place_of(db, number), place_of(db, later)) and set_by(db, later, other)
      }
    }
  }

  has_set = any number: Int { set_by(db, number, other) }
  is_no_older =
    db.seats.row(first) is some(a) and db.seats.row(other) is some(b) and a.since <= b.since
  first == other or (has_set_since and (has_set or is_no_older))
}

spec fn describes(it: Contender, db: State) -> Bool {
  db.seats.row(it.id)?.since == it.joined and is_last_line(db, it.id, it.last_line)
}

proof fn sorts_fairly(db: State, first: Contender, other: Contender) {
  require describes(first, db) and describes(other, db)
  require not other.goes_before(first)
  claim may_go_before(db, first.id, other.id)
}
