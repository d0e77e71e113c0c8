// These tests break each rule in rules.stet on purpose. The mutations never do, so nothing else
// would notice if a rule were weakened or removed.

import server/members
import server/private_rows { Private }
import ./state { database, Happening, HeldTurn, Line, Seat, Side, Status, Wording }

const start = Moment.epoch()

// This is as it was saved before due times, so its line is due at its closing time.
const lunches = Question {
  season: 1,
  wording: Wording { title: "Lunches?" },
  closes_at: start + 24h,
}

const due_at_12h = Question { ..lunches, line_due: start + 12h }

fn seat(status: Status) -> Seat { Seat { status, since: start } }

// Ann, Bo and Cy joined in that order, and are playing. Di is sitting out, and Ed has been invited.
// Question 1 has no line.
fn league() -> State {
  var sample = state.empty()
  for i, id in ["ann", "bo", "cy"] {
    sample.seats.put(id, Seat { status: :playing, since: start + 1m * i })
  }

  sample.seats.put("di", seat(:sitting_out))
  sample.seats.put("ed", seat(:invited))
  sample.questions.put(1, lunches)
  sample
}

// Returns the name of the rule that stops `user_id` from making this edit. Quinn is a quizmaster.
fn broken_rule(
  before: State,
  user_id: Str,
  make_edit: fn(edit State),
  now: Moment = start,
) -> Text? {
  role = if user_id == "quinn" { Role.quizmaster } else { Role.player }
  var after = copy before, tx = saved_state.fake_tx(user_id, now, role.rank())
  make_edit(edit after)
  saved_state.run_rules(before, after, edit tx)
  tx.broken_rule.map(rule => "{rule.text()}")
}

test "only a quizmaster can set someone else's name" {
  expect broken_rule(league(), each("ann", "quinn"), db => db.names.put("ann", "Ann")) is none
  expect broken_rule(league(), "bo", db => db.names.put("ann", "Ann"))
    == "only a quizmaster can set someone else's name"
}

test "nobody turns someone else's mail on or off" {
  expect broken_rule(league(), "ann", db => db.wants_line_mail.put("ann", false)) is none
  expect broken_rule(league(), each("bo", "quinn"), db => db.wants_line_mail.put("ann", false))
    == "nobody turns someone else's mail on or off"
}

test "only a quizmaster decides who plays" {
  rule = "only a quizmaster decides who plays"
  expect broken_rule(league(), "quinn", db => db.seats.put("di", seat(:playing))) is none
  expect broken_rule(league(), "ed", db => db.seats.put("ed", seat(:playing))) is none
  expect broken_rule(league(), "di", db => db.seats.put("di", seat(:playing))) == rule
  expect broken_rule(league(), "mal", db => db.seats.put("mal", seat(:playing))) == rule
  expect broken_rule(league(), "ann", db => db.seats.put("ann", seat(:sitting_out))) == rule
  expect broken_rule(league(), "ann", db => db.seats.remove("bo")) == rule
}

test "a seat keeps its place in the order of joining" {
  rule = "a seat keeps its place in the order of joining"
  later = Seat { status: :playing, since: start + 1h }
  expect broken_rule(league(), "quinn", db => db.seats.put("flo", later)) is none
  expect broken_rule(league(), "quinn", db => db.seats.put(each("ann", "di"), later)) == rule
  expect broken_rule(league(), "ed", db => db.seats.put("ed", later)) == rule
}

type Account = ordinary | promoted | disabled

// Returns the rule that's broken if a change leaves someone with that account, and takes their seat
// from `was` to `now`.
fn broken_by_account(account: Account, was: Status, now: Status) -> Text? {
  var tx = saved_state.fake_tx("quinn", start, Role.quizmaster.rank())
  id = members.add_account(edit tx, "flo@example.com", members.no_password(), database).id
  match account {
    :ordinary => {}
    :promoted =>
      members.set_role(edit tx, id, Role.quizmaster.rank(), members.allowed_by_app(), database)
    :disabled => members.disable(edit tx, id, members.allowed_by_app(), database)
  }

  var before = league()
  before.seats.put(id, seat(was))
  var after = copy before
  after.seats.put(id, seat(now))
  saved_state.run_rules(before, after, edit tx)
  tx.broken_rule.map(rule => "{rule.text()}")
}

test "no quizmaster or disabled member holds a playing seat" {
  barred = each(Account.promoted, Account.disabled)
  expect broken_by_account(:ordinary, was: :sitting_out, now: :playing) is none
  expect broken_by_account(barred, was: :playing, now: :sitting_out) is none
  expect broken_by_account(barred, was: each(Status.sitting_out, Status.invited), now: :playing)
    == "no quizmaster or disabled member is given a playing seat"
  expect broken_by_account(barred, was: :playing, now: :playing)
    == "no quizmaster or disabled member is playing"
}

fn change(edit db: State, make_edit: fn(edit Question)) { _ = db.questions.update(1, make_edit) }

const an_hour_off = Booking { starts_at: start + 1h, returns_at: start + 2h }
const booked = TimeAway.booked(an_hour_off)
const started = TimeAway.started(an_hour_off)

// Returns the rule that stops `user_id` from taking Ann's time away from `was` to `now`.
fn broken_by_absence(user_id: Str, was: TimeAway?, now: TimeAway?, at: Duration = 0s) -> Text? {
  var before = league()
  before.set_time_away("ann", was)
  broken_rule(before, user_id, db => db.set_time_away("ann", now), now: start + at)
}

test "no player changes another's time away" {
  rule = "no player changes another's time away"
  expect broken_by_absence("ann", was: none, now: booked) is none
  expect broken_by_absence("ann", was: started, now: none, at: 90m) is none
  expect broken_by_absence(each("", "quinn"), was: booked, now: started, at: 1h) is none
  expect broken_by_absence("", was: each(booked, started), now: none, at: 2h) is none
  expect broken_by_absence("quinn", was: started, now: none, at: 90m) is none

  other = each("bo", "quinn", "")
  expect broken_by_absence(other, was: none, now: started) == rule
  expect broken_by_absence(other, was: booked, now: none) == rule
  expect broken_by_absence(other, was: booked, now: started, at: 1h - 1ms) == rule
  expect broken_by_absence(each("bo", ""), was: started, now: none, at: 2h - 1ms) == rule
}

test "only someone who has been let in has time away, and sitting out cancels it" {
  rule = "only someone who has been let in has time away, and sitting out cancels it"
  outsider = each("di", "ed", "quinn", "mal")
  expect broken_rule(league(), outsider, db => db.time_away.put(outsider, booked)) == rule

  var before = league()
  before.time_away.put("ann", booked)
  expect broken_rule(before, "quinn", db => db.seats.put("ann", seat(:sitting_out))) == rule
  expect broken_rule(before, "quinn", db => {
    db.seats.put("ann", seat(:sitting_out))
    db.time_away.remove("ann")
  }) is none
}

test "going away or coming back uses up no turn, and moves no points" {
  expect broken_rule(with_line(), "bo", db => {
    db.time_away.put("bo", booked)
    if each(true, false) { set_line(edit db, "bo", 2) } else { choose(edit db, "bo") }
  }) == "going away or coming back uses up no turn, and moves no points"
}

test "someone who is away doesn't play and isn't waited for, though the job is late" {
  var before = with_line()
  for id in ["ann", "bo"] { before.time_away.put(id, each(booked, started)) }
  (away, back) = (start + each(1h, 2h - 1ms), start + 2h)
  expect broken_rule(before, "ann", db => move_line(edit db), now: away)
    == "nobody who is away sets or moves a line"
  expect broken_rule(before, "bo", db => set_line(edit db, "bo", 2), now: away)
    == "nobody who is away sets or moves a line"
  expect broken_rule(before, "bo", db => choose(edit db, "bo"), now: away)
    == "only players choose, and never on their own line"
  expect broken_rule(before, "bo", db => choose(edit db, "bo"), now: back) is none
  expect broken_rule(before, "cy", db => stand_in(edit db, "cy", ["bo"]), now: away) is none
  expect broken_rule(before, "cy", db => set_line(edit db, "cy", 2), now: back)
    == "only players set lines, and first turns go in the order that they joined"
}

const anns_turn = HeldTurn { setter: "ann", number: 1, due: start + 12h, since: start + 11h }

// Returns the rule that stops `user_id` from letting question 1 lapse and marking Ann away.
fn broken_by_marking(turn: HeldTurn?, user_id: Str = "", later: Booking? = none) -> Text? {
  var before = with_due_time(league())
  before.held_turn = turn
  broken_rule(before, user_id, now: start + 12h, db => {
    set_stage(edit db, :closed)
    db.time_away.put("ann", :missed_turn(later))
  })
}

test "only the clock marks a player away, as a question lapses after an hour of their turn" {
  rule = "no player changes another's time away"
  expect broken_by_marking(anns_turn) is none
  expect broken_by_marking(anns_turn, each("bo", "quinn")) == rule
  expect broken_by_marking(anns_turn, later: an_hour_off) == rule
  expect broken_by_marking(none) == rule
  expect broken_by_marking(HeldTurn { ..anns_turn, since: start + 11h + 1m }) == rule
  expect broken_by_marking(HeldTurn { ..anns_turn, setter: "bo" }) == rule
  expect broken_by_marking(HeldTurn { ..anns_turn, number: 2 }) == rule
  expect broken_by_marking(HeldTurn { ..anns_turn, due: start + 13h }) == rule

  marked = TimeAway.missed_turn(an_hour_off)
  expect broken_by_absence("quinn", was: marked, now: booked) is none
  expect broken_by_absence("quinn", was: marked, now: none) == rule
}

// `add_to_change` overwrites the turn before the rules see it, so this calls the rule itself.
test "a turn is timed from when it passes, or its due time moves" {
  var after = league()
  after.held_turn = anns_turn
  now = start + each(11h, 12h)
  expect turns_are_not_backdated(league(), after, saved_state.fake_tx("", now, 0))
    == (now == anns_turn.since)
}

fn stand_in(edit db: State, setter: Str, set_in_place_of: List<Text>) {
  db.questions.put(2, Question {
    ..lunches,
    line: Line { setter, value: 100 },
    line_order: 2,
    set_in_place_of,
  })
}

test "a line is set in the place of those who are away, and would have been ahead of its setter" {
  rule = "a line is set in the place of those who are away, and would have been ahead of its setter"
  var before = with_line()
  for id in ["ann", "bo"] { before.time_away.put(id, started) }
  wrong_lists: List<List<Text>> = [[], ["ann"], ["ann", "bo"], ["bo", "cy"], ["bo", "di"]]
  expect broken_rule(before, "cy", db => stand_in(edit db, "cy", ["bo"])) is none
  for wrong in wrong_lists {
    expect broken_rule(before, "cy", db => stand_in(edit db, "cy", wrong)) == rule
  }

  stand_in(edit before, "cy", ["bo"])
  expect broken_rule(before, each("bo", "cy", "quinn"), db => stand_in(edit db, "cy", [])) == rule
}

test "nobody chooses on a line that was set in their place" {
  var before = with_line()
  stand_in(edit before, "cy", ["bo"])
  expect broken_rule(before, "ann", db => choose(edit db, "ann", number: 2)) is none
  expect broken_rule(before, "bo", db => choose(edit db, "bo", number: 2))
    == "nobody chooses on a line that was set in their place"
}

test "no question is deleted" {
  expect broken_rule(league(), "quinn", db => db.questions.remove(1)) == "no question is deleted"
}

test "only a quizmaster can post or edit a question" {
  rule = "only a quizmaster can post or edit a question"
  expect broken_rule(league(), "quinn", db => db.questions.put(2, due_at_12h)) is none
  expect broken_rule(league(), "ann", db => db.questions.put(2, due_at_12h)) == rule
  expect broken_rule(league(), "ann", db => change(edit db, it => { it.closes_at += 1h })) == rule
  expect broken_rule(league(), "ann", db => change(edit db, it => { it.wording.unit = "kg" }))
    == rule
}

fn set_line(edit db: State, setter: Str, number: Int = 1) {
  line_order = db.questions.all().values().count(it => it.line is not none) + 1
  db.questions.put(number, Question { ..lunches, line: Line { setter, value: 100 }, line_order })
}

// Ann has set the line on question 1, and questions 2 and 3 have none.
fn with_line() -> State {
  var db = league()
  set_line(edit db, "ann")
  for number in [2, 3] { db.questions.put(number, lunches) }
  db
}

fn move_line(edit db: State, setter: Str = "ann") {
  change(edit db, it => {
    if it.line is none { it.line_order = 1 }
    it.line = Line { setter, value: 101 }
  })
}

test "questions are numbered in the order that they're posted" {
  expect broken_rule(league(), "quinn", db => db.questions.put(each(0, 3), due_at_12h))
    == "questions are numbered in the order that they're posted"
}

test "a line is set on the waiting question that's due soonest" {
  expect broken_rule(with_line(), "bo", db => set_line(edit db, "bo", 2)) is none
  expect broken_rule(with_line(), "bo", db => set_line(edit db, "bo", 3))
    == "a line is set on the waiting question that's due soonest"

  var lapsed = with_line()
  lapsed.questions.put(2, Question { ..lunches, stage: :closed })
  expect broken_rule(lapsed, "bo", db => set_line(edit db, "bo", 3)) is none

  // The job has yet to close it.
  lapsed.questions.put(2, due_at_12h)
  expect broken_rule(lapsed, "bo", db => set_line(edit db, "bo", 3), now: start + 12h) is none
  expect broken_rule(lapsed, "bo", db => set_line(edit db, "bo", 3), now: start + 12h - 1ms)
    == "a line is set on the waiting question that's due soonest"
}

test "a newer question that's due sooner goes first, even if it closes later" {
  var before = with_line()
  pressing = Question { ..lunches, closes_at: start + 48h, line_due: start + 24h - 1us }
  before.questions.put(3, pressing)
  expect broken_rule(before, "bo", db => set_line(edit db, "bo", 2))
    == "a line is set on the waiting question that's due soonest"
  expect broken_rule(before, "bo", db => db.questions.put(3, Question {
    ..pressing,
    line: Line { setter: "bo", value: 100 },
    line_order: 2,
  })) is none
}

test "only players set lines, and first turns go in the order that they joined" {
  out_of_turn = each("cy", "di", "ed", "quinn", "mal")
  expect broken_rule(with_line(), out_of_turn, db => set_line(edit db, out_of_turn, 2))
    == "only players set lines, and first turns go in the order that they joined"
}

// Returns the rule that stops `next` from setting a line, after those in `setters` have in turn.
fn broken_by_turn(setters: [Str], next: Str) -> Text? {
  var before = league()
  for i, setter in setters { set_line(edit before, setter, i + 1) }
  before.questions.put(setters.size + 1, lunches)
  broken_rule(before, next, db => set_line(edit db, next, setters.size + 1))
}

test "nobody sets twice before everyone has set once, in any round" {
  rule = "nobody sets twice before everyone has set once"
  expect broken_by_turn(["ann"], "ann") == rule
  expect broken_by_turn(["ann", "bo"], "ann") == rule
  expect broken_by_turn(["ann", "bo", "cy"], "ann") is none
  expect broken_by_turn(["ann", "bo", "cy"], each("bo", "cy")) == rule
  expect broken_by_turn(["ann", "bo", "cy", "ann", "bo"], each("ann", "bo")) == rule
  expect broken_by_turn(["ann", "bo", "cy", "ann", "bo"], "cy") is none

  // Di is sitting out, so nobody waits for her, and her line doesn't stand in for Cy's.
  expect broken_by_turn(["di", "ann", "bo", "cy"], "ann") is none
  expect broken_by_turn(["cy", "ann", "bo", "di"], "ann") == rule
}

test "who has waited longest goes by when lines were set, and not by their questions' numbers" {
  var before = league()
  for (setter, number) in [("ann", 3), ("bo", 1), ("cy", 2)] {
    set_line(edit before, setter, number)
  }

  before.questions.put(4, lunches)
  expect turns.order(before) == ["ann", "bo", "cy"]
  expect broken_rule(before, "ann", db => set_line(edit db, "ann", 4)) is none
  expect broken_rule(before, "bo", db => set_line(edit db, "bo", 4))
    == "nobody sets twice before everyone has set once"
}

test "lines from before the order of lines go by their numbers, and before any that are set now" {
  var before = league()
  for (setter, number) in [("cy", 2), ("bo", 3)] {
    before.questions.put(number, Question { ..lunches, line: Line { setter, value: 100 } })
  }

  set_line(edit before, "ann", 1)
  before.questions.put(4, lunches)
  expect turns.order(before) == ["cy", "bo", "ann"]
  expect broken_rule(before, "cy", db => set_line(edit db, "cy", 4)) is none
  early = each("ann", "bo")
  expect broken_rule(before, early, db => set_line(edit db, early, 4))
    == "nobody sets twice before everyone has set once"
}

test "a new line counts as set after all the others, and keeps that place" {
  rule = "a new line counts as set after all the others, and keeps that place"
  expect broken_rule(with_line(), "bo", db => {
    set_line(edit db, "bo", 2)
    _ = db.questions.update(2, it => { it.line_order = each(0, 1) })
  }) == rule

  expect broken_rule(with_line(), each("ann", "quinn"), db => change(edit db, it => {
    it.line_order = each(0, 2)
  })) == rule
}

test "a line is only ever its setter's" {
  rule = "a line is only ever its setter's"
  expect broken_rule(with_line(), "ann", db => move_line(edit db)) is none
  expect broken_rule(with_line(), each("bo", "quinn"), db => move_line(edit db)) == rule
  expect broken_rule(with_line(), "bo", db => move_line(edit db, "bo")) == rule
  expect broken_rule(with_line(), "ann", db => db.questions.put(1, lunches)) == rule
  expect broken_rule(with_line(), "cy", db => set_line(edit db, "bo", 2)) == rule
}

test "the wording is fixed once there's a line" {
  expect broken_rule(with_line(), "quinn", db => change(edit db, it => { it.wording.unit = "kg" }))
    == "the wording is fixed once there's a line"
}

fn choose(edit db: State, chooser: Str, side: Side = :over, number: Int = 1) {
  db.put_choice(number, chooser, Private(chooser, side))
}

// Bo has chosen over on Ann's line.
fn with_choice() -> State {
  var db = with_line()
  choose(edit db, "bo")
  db
}

test "the line can't move once anyone has chosen" {
  expect broken_rule(with_choice(), "ann", db => move_line(edit db))
    == "the line can't move once anyone has chosen"
}

test "a choice is made by its chooser, and is never removed" {
  rule = "a choice is made by its chooser, and is never removed"
  expect broken_rule(with_choice(), "bo", db => choose(edit db, "bo", :under)) is none
  expect broken_rule(with_choice(), each("ann", "quinn"), db => choose(edit db, "bo", :under))
    == rule
  expect broken_rule(with_choice(), "bo", db => state.remove_choice(edit db, 1, "bo")) == rule
  expect broken_rule(with_line(), "bo", db => db.put_choice(1, "bo", Private("cy", Side.over)))
    == rule
}

test "choices are made after the line is set, and before the close" {
  rule = "choices are made after the line is set, and before the close"
  expect broken_rule(with_line(), "bo", db => choose(edit db, "bo", number: each(2, 9))) == rule
  expect broken_rule(with_line(), "bo", db => choose(edit db, "bo"), now: start + 24h) == rule
}

test "only players choose, and never on their own line" {
  chooser = each("ann", "di", "ed", "quinn", "mal")
  expect broken_rule(with_line(), chooser, db => choose(edit db, chooser))
    == "only players choose, and never on their own line"
}

test "a quizmaster never sets a line, moves one or chooses, even from a playing seat" {
  rule = "a quizmaster never sets a line, moves one or chooses"
  var seated = with_line()
  seated.seats.put("quinn", seat(:playing))
  expect broken_rule(seated, "quinn", db => choose(edit db, "quinn")) == rule
  expect broken_rule(seated, "quinn", db => set_line(edit db, "quinn", 2)) == rule
  set_line(edit seated, "quinn")
  expect broken_rule(seated, "quinn", db => move_line(edit db, "quinn")) == rule
}

fn set_stage(edit db: State, stage: Stage) {
  change(edit db, it => { it.stage = stage })
}

fn at_stage(take db: State, stage: Stage) -> State {
  set_stage(edit db, stage)
  db
}

test "nobody chooses on a question that was closed early" {
  expect broken_rule(at_stage(with_line(), :closed), "bo", db => choose(edit db, "bo"))
    == "choices are made after the line is set, and before the close"
}

test "a question closes before it's answered, and never opens again" {
  rule = "a question closes before it's answered, and never opens again"
  ended = at_stage(with_choice(), each(Stage.closed, Stage.answered(90), Stage.called_off("Snow")))
  expect broken_rule(ended, "quinn", db => set_stage(edit db, :open)) == rule
  expect broken_rule(with_choice(), "quinn", db => set_stage(edit db, :answered(90))) == rule
  born_closed = Question { ..lunches, stage: :closed }
  expect broken_rule(league(), "quinn", db => db.questions.put(2, born_closed)) == rule
}

test "no line is set or moved after the close" {
  expect broken_rule(at_stage(with_line(), :closed), "ann", db => move_line(edit db))
    == "no line is set or moved after the close"
}

test "no line is set or moved once the closing time has come, though the job is late" {
  rule = "no line is set or moved after the close"
  (in_time, late) = (start + 24h - 1ms, start + each(24h, 25h))
  expect broken_rule(with_line(), "ann", db => move_line(edit db), now: in_time) is none
  expect broken_rule(with_line(), "ann", db => move_line(edit db), now: late) == rule
  expect broken_rule(with_line(), "bo", db => set_line(edit db, "bo", 2), now: in_time) is none
  expect broken_rule(with_line(), "bo", db => set_line(edit db, "bo", 2), now: late) == rule
}

// Quinn gives question 1 a closing time and a stage. Both times count from `start`.
fn retimed(before: State, to: Duration, at: Duration, stage: Stage = :open) -> Text? {
  broken_rule(before, "quinn", now: start + at, db => change(edit db, it => {
    (it.closes_at, it.stage) = (start + to, stage)
    if stage is :open { it.line_due = start + to - min((to - at) / 2, 24h) }
  }))
}

test "a closing time can't be moved once it has come, or into the past" {
  rule = "a closing time can't be moved once it has come, or into the past"
  expect retimed(with_line(), to: 48h, at: 24h - 1ms) is none
  expect retimed(with_line(), to: 2h, at: 1h) is none
  expect retimed(with_line(), to: 1h, at: 1h, stage: :closed) is none
  expect retimed(with_line(), to: 48h, at: 24h) == rule
  expect retimed(with_line(), to: 25h, at: 25h, stage: :closed) == rule
  expect retimed(with_line(), to: 1h, at: 2h) == rule
  expect retimed(with_line(), to: 1h, at: 2h, stage: :closed) == rule
  expect retimed(at_stage(with_line(), :closed), to: 48h, at: 1h, stage: :closed) == rule
  expect broken_rule(league(), "quinn", db => db.questions.put(2, lunches), now: start + 24h)
    == rule
}

// Question 1's line is due halfway to its close.
fn with_due_time(take db: State) -> State {
  change(edit db, it => { it.line_due = start + 12h })
  db
}

test "no line is set or moved once it's due, though the job is late" {
  (unset, set) = (with_due_time(league()), with_due_time(with_line()))
  (in_time, late) = (start + 12h - 1ms, start + each(12h, 23h))
  expect broken_rule(each(unset, set), "ann", db => move_line(edit db), now: in_time) is none
  expect broken_rule(set, "ann", db => move_line(edit db), now: late)
    == "no line is set or moved once it's due"
  expect broken_rule(unset, "ann", db => move_line(edit db), now: late)
    == "no line is set or moved after the close"
  expect broken_rule(set, "bo", db => choose(edit db, "bo"), now: late) is none
}

// Quinn posts question 2 or revises question 1, with these times, which count from `start`.
fn scheduled(number: Int, closes: Duration, due: Duration?) -> Text? {
  question = Question { ..lunches, closes_at: start + closes, line_due: due.map(it => start + it) }
  broken_rule(with_due_time(league()), "quinn", db => db.questions.put(number, question))
}

test "a line is due in time to leave the choosers half of what's left, or a day" {
  rule = "a line is due in time to leave the choosers half of what's left, or a day"
  number = each(1, 2)
  expect scheduled(number, closes: 8h, due: 4h) is none
  expect scheduled(number, closes: 48h, due: 24h) is none
  expect scheduled(number, closes: 99h, due: 75h) is none
  expect scheduled(number, closes: 8h, due: 4h + each(-1ms, 1ms)) == rule
  expect scheduled(number, closes: 99h, due: each(75h - 1ms, 75h + 1ms, 99h / 2)) == rule
  expect scheduled(number, closes: 8h, due: none) == rule

  // The closing time stays as it is here.
  expect broken_rule(league(), "quinn", db => db.questions.put(1, due_at_12h)) == rule
}

test "a question that lapses is only ever closed" {
  rule = "a question that lapses is only ever closed"
  (unset, due) = (with_due_time(league()), start + 12h)
  expect broken_rule(unset, "", db => set_stage(edit db, :closed), now: due) is none
  expect broken_rule(unset, "", db => set_stage(edit db, :closed), now: due - 1ms)
    == "only the clock, or a quizmaster who didn't play it, rules on a question"
  expect retimed(unset, to: 48h, at: 12h - 1ms) is none
  expect retimed(unset, to: 48h, at: 12h)
    == "a closing time can't be moved once it has come, or into the past"

  lapsed = at_stage(unset, each(Stage.open, Stage.closed))
  expect broken_rule(lapsed, "quinn", db => set_stage(edit db, :called_off("Snow")), now: due)
    == rule
  expect broken_rule(lapsed, "quinn", now: due, db => change(edit db, it => {
    it.wording.unit = "kg"
  })) == rule
}

test "only the clock, or a quizmaster who didn't play it, rules on a question" {
  rule = "only the clock, or a quizmaster who didn't play it, rules on a question"
  expect broken_rule(with_choice(), "quinn", db => set_stage(edit db, :closed)) is none
  expect broken_rule(with_choice(), "", db => set_stage(edit db, :closed), now: start + 24h) is none
  expect broken_rule(with_choice(), each("", "cy"), db => set_stage(edit db, :closed)) == rule

  closed = at_stage(with_choice(), :closed)
  expect broken_rule(closed, "cy", db => set_stage(edit db, :answered(90)), now: start + 48h)
    == rule

  var played = with_line()
  if each(true, false) { choose(edit played, "quinn") } else { set_line(edit played, "quinn") }
  expect broken_rule(played, "quinn", db => set_stage(edit db, :called_off("I lost"))) == rule
  expect retimed(played, to: 1ms, at: 0s) == rule
}

test "only a question with a line is answered" {
  give_answer = Stage.answered(90)
  expect broken_rule(at_stage(with_line(), :closed), "quinn", db => set_stage(edit db, give_answer))
    is none
  expect broken_rule(at_stage(league(), :closed), "quinn", db => set_stage(edit db, give_answer))
    == "only a question with a line is answered"
}

test "history is only added to" {
  var before = league()
  before.history.put((1, 0), Happening { at: start, by: "quinn", event: :answered(90) })
  expect broken_rule(before, "quinn", db => db.history.remove((1, 0))) == "history is only added to"
}

fn record(edit db: State, place: Int, number: Int = 1) {
  db.history.put((number, place), Happening { at: start, by: "ann", event: :line_moved(90) })
}

test "a player can't keep adding to a full timeline" {
  rule = "a player can't keep adding to a full timeline"
  expect broken_rule(with_line(), "ann", db => record(edit db, 199)) is none
  expect broken_rule(with_line(), "ann", db => record(edit db, each(200, -1))) == rule
  expect broken_rule(with_line(), "ann", db => record(edit db, 0, number: 9)) == rule
  expect broken_rule(with_line(), "quinn", db => record(edit db, 200)) is none
  expect broken_rule(league(), "ann", db => {
    set_line(edit db, "ann")
    record(edit db, 200)
  }) is none
}

test "only a quizmaster starts a season, and no question changes season" {
  rule = "only a quizmaster starts a season, and no question changes season"
  expect broken_rule(league(), "quinn", db => { db.season += 1 }) is none
  expect broken_rule(league(), "ann", db => { db.season += 1 }) == rule
  expect broken_rule(league(), "quinn", db => change(edit db, it => { it.season = 2 })) == rule
}
