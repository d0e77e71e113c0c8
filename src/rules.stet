// The rules that every change to the saved data has to pass. `State.rules` names and applies them.
// They're there for the day that a mutation has a bug, so mutations still check first, and explain
// their refusals.
//
// Each looks at the rows that changed. `was` is none for a new row, and `now` for a removed one.
import server/saved_state { Tx }
import ./roles { Role }
import ./state { Booking, full_timeline, Question, Stage, State, TimeAway }
import ./turns { LinePlace }

fn is_quizmaster(tx: Tx) -> Bool { tx.role >= Role.quizmaster.rank() }

// A question is over as soon as its closing time comes or it lapses, even if the job has yet to
// close it. These don't call Question's methods, as the mutations do, since they would then share a
// slip there.
fn is_running(question: Question?, tx: Tx) -> Bool {
  question is some(it) and it.stage is :open and tx.now < it.closes_at and not is_overdue(it, tx)
}

fn is_overdue(question: Question, tx: Tx) -> Bool { question.line is none and is_due(question, tx) }

fn is_due(question: Question, tx: Tx) -> Bool { tx.now >= due_time(question) }

fn due_time(question: Question) -> Moment { question.line_due else question.closes_at }

// ## People

pub fn names_are_own(before: State, after: State, tx: Tx) -> Bool {
  is_quizmaster(tx) or after.names.all_changes(before.names, (id, _, _) => id == tx.user_id)
}

pub fn mail_settings_are_own(before: State, after: State, tx: Tx) -> Bool {
  after.wants_line_mail.all_changes(before.wants_line_mail, (id, _, _) => id == tx.user_id)
}

// All that a player can do to a seat is accept their own invitation.
pub fn seats_are_given(before: State, after: State, tx: Tx) -> Bool {
  is_quizmaster(tx) or after.seats.all_changes(before.seats, (id, was, now) => {
    id == tx.user_id and was?.status == :invited and now?.status == :playing
  })
}

// First turns go by this time, so changing it would move someone up or down the queue.
pub fn joining_times_stay(before: State, after: State) -> Bool {
  after.seats.all_changes(before.seats, (_, was, now) => {
    was is none or now is none or now?.since == was?.since
  })
}

// `tx.members` has the accounts as the change leaves them.
pub fn only_players_are_seated(before: State, after: State, tx: Tx) -> Bool {
  after.seats.all_changes(
    before.seats,
    (id, _, now) => now?.status != :playing or not is_barred(tx, id),
  )
}

// A change doesn't list the accounts that it disabled, so this looks at every seat.
pub fn nobody_barred_is_playing(after: State, tx: Tx) -> Bool {
  seated(after).all(id => not is_barred(tx, id))
}

pub fn quizmasters_do_not_play(before: State, after: State, tx: Tx) -> Bool {
  not is_quizmaster(tx)
    or (after.all_choice_changes(before, (_, _, _) => false)
      and after.questions.all_changes(before.questions, (_, was, now) => now?.line == was?.line))
}

fn is_barred(tx: Tx, id: Str) -> Bool {
  tx.members.get(id) is some(member) and (member.disabled or member.role >= Role.quizmaster.rank())
}

// Those who have a playing seat, whether or not they're away.
fn seated(db: State) -> List<Text> {
  claim every id: Text { result.has(id) == (db.seats.row(id)?.status == :playing) }

  db.seats.all().to_list().filter(((_, seat)) => seat.status is :playing).map(((id, _)) => id)
}

// ## Time away

// A start or a return counts from that instant, even if the job has yet to save it.
fn is_away(time_away: TimeAway?, tx: Tx) -> Bool {
  match time_away {
    none => false
    some(:booked(booking)) => booking.starts_at <= tx.now and not has_come(booking.returns_at, tx)
    some(:started(booking)) => not has_come(booking.returns_at, tx)
    some(:missed_turn(later)) => not has_come(later?.returns_at, tx)
  }
}

fn has_come(time: Moment?, tx: Tx) -> Bool { time is some(it) and it <= tx.now }

fn booking_in(time_away: TimeAway?) -> Booking? {
  match time_away {
    none => none
    some(:booked(booking) | :started(booking)) => booking
    some(:missed_turn(later)) => later
  }
}

// Apart from its player, only the clock and a quizmaster change it. The clock follows the booking,
// or marks a missed turn. A quizmaster ends time away that has begun, or cancels all of it by
// sitting them out.
pub fn time_away_is_own(before: State, after: State, tx: Tx) -> Bool {
  after.time_away.all_changes(before.time_away, (id, was, now) => {
    is_marked = now == TimeAway.missed_turn(booking_in(was)) and has_missed(before, after, id, tx)
    is_sat_out = now is none and after.seats.get(id)?.status != :playing
    id == tx.user_id
      or (is_quizmaster(tx) and (is_sat_out or is_brought_back(was, now, tx)))
      or (tx.user_id.is_empty() and is_marked)
      or ((is_quizmaster(tx) or tx.user_id.is_empty()) and follows_booking(was, now, tx))
  })
}

// A booking that has yet to start is kept.
fn is_brought_back(was: TimeAway?, now: TimeAway?, tx: Tx) -> Bool {
  if was is some(:missed_turn(some(later))) and tx.now < later.starts_at {
    return now == TimeAway.booked(later)
  }

  is_away(was, tx) and now is none
}

// A question lapses in this change, and the turn on it had been theirs for its last hour.
fn has_missed(before: State, after: State, id: Str, tx: Tx) -> Bool {
  turn = before.held_turn else return false
  question = before.questions.get(turn.number) else return false
  turn.setter == id
    and turn.due == due_time(question)
    and turn.due - turn.since.round_down(1m) >= 1h
    and question.stage is :open
    and is_overdue(question, tx)
    and after.questions.get(turn.number)?.stage == :closed
}

pub fn turns_are_not_backdated(before: State, after: State, tx: Tx) -> Bool {
  after.held_turn is none or after.held_turn == before.held_turn or after.held_turn?.since == tx.now
}

fn follows_booking(was: TimeAway?, now: TimeAway?, tx: Tx) -> Bool {
  booking = booking_in(was) else return false
  if has_come(booking.returns_at, tx) { return now is none }
  booking.starts_at <= tx.now and now == TimeAway.started(booking)
}

pub fn time_away_is_for_players(before: State, after: State) -> Bool {
  after.time_away.all_changes(
    before.time_away,
    (id, was, now) => now is none or was is not none or after.seats.get(id)?.status == :playing,
  )
    and after.seats.all_changes(before.seats, (id, was, now) => {
      was?.status != :playing or now?.status != :sitting_out or not after.time_away.has(id)
    })
}

// Turns and points are worked out from the lines, the choices and the answers.
pub fn time_away_costs_nothing(before: State, after: State) -> Bool {
  after.time_away.all_changes(before.time_away, (_, _, _) => false)
    or (after.all_choice_changes(before, (_, _, _) => false)
      and after.questions.all_changes(before.questions, (_, was, now) => {
        now?.line == was?.line and (now?.stage == was?.stage or was?.line is none)
      }))
}

pub fn nobody_away_moves_a_line(before: State, after: State, tx: Tx) -> Bool {
  not is_away(before.time_away.get(tx.user_id), tx)
    or after.questions.all_changes(before.questions, (_, was, now) => now?.line == was?.line)
}

// ## Questions

pub fn questions_stay(before: State, after: State) -> Bool {
  after.questions.all_changes(before.questions, (_, _, now) => now is not none)
}

pub fn terms_are_quizmasters(before: State, after: State, tx: Tx) -> Bool {
  after.questions.all_new_values(
    before.questions,
    question => (question.wording, question.closes_at),
    _ => is_quizmaster(tx),
  )
}

pub fn wording_is_fixed(before: State, after: State) -> Bool {
  after.questions.all_changes(before.questions, (_, was, now) => {
    was?.line is none or now?.wording == was?.wording
  })
}

// Closing a question or calling it off may bring its time forward to now. That's all that can
// happen to the time of one that's over, and only if it has yet to come.
pub fn closing_times_stay_once_come(before: State, after: State, tx: Tx) -> Bool {
  after.questions.all_changes(before.questions, (_, was, now) => {
    question = now else return true
    earlier = was else return tx.now < question.closes_at
    question.closes_at == earlier.closes_at
      or (is_running(was, tx) and is_running(now, tx))
      or (question.stage is not :open and tx.now == question.closes_at < earlier.closes_at)
  })
}

pub fn stages_are_in_order(before: State, after: State) -> Bool {
  after.questions.all_changes(before.questions, (_, was, now) => may_follow(was?.stage, now?.stage))
}

fn may_follow(was: Stage?, now: Stage?) -> Bool {
  match (was, now) {
    (none, some(:open)) => true
    (some(:open), some(:closed)) => true
    (some(:closed) | some(:answered(_)), some(:answered(_))) => true
    (some(:open) | some(:closed) | some(:answered(_)), some(:called_off(_))) => true
    else => was == now
  }
}

// Moving the closing time is a ruling too, since it can end the choosing just as closing does.
pub fn rulings_are_impartial(before: State, after: State, tx: Tx) -> Bool {
  after.questions.all_changes(before.questions, (number, was, now) => {
    question = was else return true
    has_played = question.line?.setter == tx.user_id or before.has_chosen(number, tx.user_id)
    is_by_the_clock = question.stage is :open and now?.stage == :closed and not is_running(was, tx)
    (is_quizmaster(tx) and not has_played)
      or (now?.closes_at == question.closes_at
        and (now?.stage == question.stage or is_by_the_clock))
  })
}

pub fn answers_have_lines(before: State, after: State) -> Bool {
  after.questions.all_changes(before.questions, (_, was, now) => {
    was?.stage is some(:answered(_))
      or now?.stage is not some(:answered(_))
      or was?.line is not none
  })
}

// ## Lines

pub fn lines_are_setters(before: State, after: State, tx: Tx) -> Bool {
  after.questions.all_changes(before.questions, (_, was, now) => {
    now?.line == was?.line
      or (now?.line?.setter == tx.user_id
        and (was?.line is none or was?.line?.setter == tx.user_id))
  })
}

pub fn lines_stay_once_chosen(before: State, after: State) -> Bool {
  after.questions.all_changes(before.questions, (number, was, now) => {
    was?.line is none or now?.line == was?.line or after.choice_count(number) == 0
  })
}

pub fn lines_stay_once_closed(before: State, after: State, tx: Tx) -> Bool {
  after.questions.all_changes(before.questions, (_, was, now) => {
    now?.line == was?.line or (is_running(was, tx) and is_running(now, tx))
  })
}

pub fn lines_stay_once_due(before: State, after: State, tx: Tx) -> Bool {
  after.questions.all_changes(before.questions, (_, was, now) => {
    now?.line == was?.line or (was is some(question) and not is_due(question, tx))
  })
}

// Posting a question, or moving its closing time, splits the time that's left between the setter
// and the choosers. Nothing else changes when a line is due.
pub fn due_times_leave_time_to_choose(before: State, after: State, tx: Tx) -> Bool {
  after.questions.all_changes(before.questions, (_, was, now) => {
    question = now else return true
    if question.stage is not :open or question.closes_at == was?.closes_at {
      return question.line_due == was?.line_due
    }

    due = question.line_due else return false
    (for_setting, for_choosing) = (due - tx.now, question.closes_at - due)
    is_halved = 0s <= for_setting - for_choosing <= 1us
    (is_halved and for_choosing <= 24h) or (for_choosing == 24h and for_setting >= 24h)
  })
}

// It never gets a setter or an answer, so it uses up nobody's turn and moves no points.
pub fn lapses_are_final(before: State, after: State, tx: Tx) -> Bool {
  after.questions.all_changes(before.questions, (_, was, now) => {
    question = was else return true
    has_lapsed = (question.stage is :open and is_overdue(question, tx))
      or (question.stage is :closed and question.line is none)
    not has_lapsed or now == was or now == Question { ..question, stage: :closed }
  })
}

// ## Turns
//
// These read the rows themselves, and run no function or index that turns.stet does. Their helpers'
// claims only serve to prove that its choice passes.

pub fn questions_are_numbered_in_order(before: State, after: State) -> Bool {
  after.questions.all_changes(before.questions, (number, was, _) => {
    was is not none or number == before.questions.size() + 1
  })
}

pub fn lines_go_on_most_pressing(before: State, after: State, tx: Tx) -> Bool {
  after.questions.all_changes(before.questions, (number, was, now) => {
    not gains_line(was, now) or is_most_pressing(before, number, tx)
  })
}

// Of two that are due at the same time, the older goes first.
fn is_most_pressing(db: State, number: Int, tx: Tx) -> Bool {
  claim if turns.is_most_pressing(db, number, tx.now) { result }

  due = due_time(db.questions.get(number) else return false)
  for row in db.questions.all() {
    if not row.read(question => question.line is none and is_running(question, tx)) { continue }
    if (row.read(due_time), row.key()) < (due, number) { return false }
  }

  true
}

// The rules below go by these counts, to tell who set a line last.
pub fn lines_are_counted_in_order(before: State, after: State) -> Bool {
  after.questions.all_changes(before.questions, (_, was, now) => {
    question = now else return true
    if gains_line(was, now) { return is_after_every_line(before, question.line_order) }
    question.line_order == (was?.line_order else 0)
  })
}

fn is_after_every_line(db: State, order: Int) -> Bool {
  claim result == turns.is_after_every_line(db, order)

  for row in db.questions.all() {
    if row.read(question => question.line_order >= order) { return false }
  }

  true
}

// In every round, each of the other players sets a line between any two of yours.
pub fn nobody_sets_twice(before: State, after: State, tx: Tx) -> Bool {
  after.questions.all_changes(before.questions, (_, was, now) => {
    not gains_line(was, now) or others_have_set_since(before, tx.user_id, tx)
  })
}

fn others_have_set_since(db: State, id: Str, tx: Tx) -> Bool {
  claim if turns.is_next(db, id, tx.now) { result }

  own = last_line(db, id) else return true
  players(db, tx)
    .all(other => other == id or (last_line(db, other) is some(others) and is_earlier(own, others)))
}

fn players(db: State, tx: Tx) -> List<Text> {
  claim every id: Text { result.has(id) == turns.is_playing(db, id, tx.now) }

  seated(db).filter(id => not is_away(db.time_away.get(id), tx))
}

fn last_line(db: State, id: Str) -> LinePlace? {
  claim turns.is_last_line(db, id, result)

  var last: LinePlace? = none
  for row in db.questions.all() {
    if not row.read(question => question.line?.setter == id) { continue }
    place = LinePlace { order: row.read(question => question.line_order), number: row.key() }
    if last is some(later) and is_earlier(place, later) { continue }
    last = place
  }

  last
}

fn is_earlier(place: LinePlace, other: LinePlace) -> Bool {
  (place.order, place.number) < (other.order, other.number)
}

pub fn lines_are_in_turn(before: State, after: State, tx: Tx) -> Bool {
  after.questions.all_changes(before.questions, (_, was, now) => {
    not gains_line(was, now) or is_first_in_line(before, tx.user_id, tx)
  })
}

fn is_first_in_line(db: State, id: Str, tx: Tx) -> Bool {
  claim if turns.is_next(db, id, tx.now) { result }

  own = db.seats.get(id) else return false
  own.status == :playing and players(db, tx).all(other => {
    last_line(db, other) is not none
      or (db.seats.get(other) is some(seat) and own.since <= seat.since)
  })
}

// That's settled when the line is first set, and nothing changes it afterward.
pub fn lines_name_those_passed_over(before: State, after: State, tx: Tx) -> Bool {
  after.questions.all_changes(before.questions, (_, was, now) => {
    question = now else return true
    if gains_line(was, now) { return are_passed_over(before, question.set_in_place_of, tx) }
    earlier = was else return question.set_in_place_of.is_empty()
    question.set_in_place_of == earlier.set_in_place_of
  })
}

fn are_passed_over(db: State, named: [Text], tx: Tx) -> Bool {
  claim if every id: Text {
    named.has(id) == turns.is_passed_over(db, id, tx.user_id, tx.now)
  } {
    result
  }

  ids = seated(db)
  named.all(id => ids.has(id)) and ids.all(id => {
    named.has(id) == (is_away(db.time_away.get(id), tx) and is_ahead(db, id, tx.user_id))
  })
}

fn is_ahead(db: State, id: Str, setter: Str) -> Bool {
  claim result == turns.is_ahead(db, id, setter)

  own = db.seats.get(id) else return false
  setters = db.seats.get(setter) else return false
  match (last_line(db, id), last_line(db, setter)) {
    (none, none) => own.since < setters.since or (own.since == setters.since and id < setter)
    (none, some(_)) => true
    (some(_), none) => false
    (some(own_line), some(setters_line)) => is_earlier(own_line, setters_line)
  }
}

fn gains_line(was: Question?, now: Question?) -> Bool {
  was?.line is none and now?.line is not none
}

// ## Choices

pub fn choices_are_own(before: State, after: State, tx: Tx) -> Bool {
  after.all_choice_changes(before, (_, chooser, owner) => {
    chooser == tx.user_id and owner == chooser
  })
}

pub fn choices_are_in_time(before: State, after: State, tx: Tx) -> Bool {
  after.all_choice_changes(before, (number, _, _) => {
    before.questions.get(number) is some(question)
      and question.line is not none
      and question.stage is :open
      and tx.now < question.closes_at
  })
}

pub fn choosers_are_other_players(before: State, after: State, tx: Tx) -> Bool {
  after.all_choice_changes(before, (number, chooser, _) => {
    before.seats.get(chooser)?.status == :playing
      and not is_away(before.time_away.get(chooser), tx)
      and before.questions.get(number)?.line?.setter != chooser
  })
}

pub fn nobody_dodges(before: State, after: State) -> Bool {
  after.all_choice_changes(before, (number, chooser, _) => {
    before.questions.get(number)?.set_in_place_of.has(chooser) != true
  })
}

// ## Seasons and history

pub fn seasons_are_fixed(before: State, after: State, tx: Tx) -> Bool {
  (after.season == before.season or is_quizmaster(tx))
    and after.questions.all_changes(before.questions, (_, was, now) => {
      now?.season == (was?.season else before.season)
    })
}

pub fn history_only_grows(before: State, after: State) -> Bool {
  after.history.all_old_rows(before.history, _ => false)
}

// A question gets its line once, and closes once, so there's always room for those.
pub fn timelines_are_not_flooded(before: State, after: State, tx: Tx) -> Bool {
  is_quizmaster(tx) or after.history.all_changes(before.history, ((number, place), _, _) => {
    (was, now) = (before.questions.get(number), after.questions.get(number))
    was is not none
      and (0 <= place < full_timeline or gains_line(was, now) or now?.stage != was?.stage)
  })
}
