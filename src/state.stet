// What the server saves. Rows are held in memory, and each change is
// synced to a log on disk before the reply is sent.
import server/members
import server/private_rows { Private, Reader }
import server/saved_state
import server/store
import ./roles { Role }
import ./rules
import ./turn_mail
import ./turn_timing

// A form shows the message that follows each `where`.
pub type UserName = Text
  where not it.is_blank() and it.char_count() <= 100, "Enter a name of up to 100 characters."

// Someone who is `invited` starts playing when they accept.
pub type Status = invited | playing | sitting_out

pub Status is store.Row { sitting_out as "away" }

// A place in the league. Someone who has an account but no seat is waiting to be let in.
pub data Seat { status: Status, since: Moment }

pub data Booking { starts_at: Moment, returns_at: Moment? }

// This is kept apart from a player's seat, which stays `playing` while they're away. So nothing
// that happens to it can let anyone in. A booking is `booked` until it has `started`. Someone
// who has missed a turn is away already, and keeps any booking that has yet to start.
pub type TimeAway = booked(Booking) | started(Booking) | missed_turn(Booking?)

pub fn TimeAway.booking(self) -> Booking? {
  match self {
    :booked(booking) | :started(booking) => booking
    :missed_turn(later) => later
  }
}

// What it has become by `now`, which is none once the return time has come.
pub fn TimeAway.at(self, now: Moment) -> TimeAway? {
  booking = @booking() else return self
  if booking.returns_at is some(time) and time <= now { return none }
  if booking.starts_at <= now { TimeAway.started(booking) } else { self }
}

// Coming back leaves only a booking that has yet to start.
pub fn TimeAway.once_back(self) -> TimeAway? {
  if self is :started(_) { none } else { TimeAway.booked(try @booking()) }
}

pub data TimeAwayIndexes { next_change: store.Due }

pub TimeAwayIndexes is store.Indexes<Text, TimeAway> {
  fn add_keys(edit self, _id: Text, time_away: TimeAway) {
    booking = time_away.booking() else return
    @next_change.add(if time_away is :started(_) { booking.returns_at } else { booking.starts_at })
  }
}

pub type Title = Text
  where not it.is_blank() and it.char_count() <= 200, "Ask a question of up to 200 characters."

pub type Unit = Text where it.char_count() <= 30, "Keep the unit to 30 characters."
pub type Notes = Text where it.char_count() <= 1_000, "Keep the notes to 1,000 characters."

pub data Wording { title: Title, unit: Unit = "", notes: Notes = "" }

// A line or an answer. It's exact, so that an exact hit is never lost to rounding.
pub type Figure = Decimal(3)
  where -1_000_000_000_000 < it < 1_000_000_000_000, "Enter a number that's under a trillion."

pub data Line { setter: Text, value: Figure }

pub type Reason = Text
  where not it.is_blank() and it.char_count() <= 200, "Give a reason of up to 200 characters."

pub type Stage = open | closed | answered(Figure) | called_off(Reason)

pub data Question {
  season: Int,
  wording: Wording,
  closes_at: Moment,
  line_due: Moment? = none,  // In data from before due times it's none, for the closing time.
  line: Line? = none,

  // Lines are counted from 1 in the order that they're set. Those from before the order of lines
  // have 0, and were set in the order of their questions. So compare lines by turns.LinePlace.
  line_order: Int = 0,
  set_in_place_of: List<Text> = [],  // They were away, and can never choose on this line.
  is_line_fixed: Bool = false,  // The job sets this when a line comes due, so that screens follow.
  stage: Stage = :open,

  // Answers and corrections are counted from 1 too, since the clock can stand still or go back.
  // Those from before the order of answers have 0, and go by the times in their timelines.
  answer_order: Int = 0,
}

pub Question is store.Row { line_order as "turn" }

// When the line is due, for a closing time that's given at `now`.
pub fn line_due_for(closes_at: Moment, now: Moment) -> Moment {
  // However late the line comes, the choosers get longer than its setter took, or over a day.
  claim every at: Moment {
    if now <= at < result { closes_at - at > min(at - now, 24h) }
  }

  claim if now < closes_at { now < result <= closes_at }

  halfway = closes_at - (closes_at - now) / 2
  max(halfway, closes_at - 24h)
}

pub fn Question.line_due_at(self) -> Moment { @line_due else @closes_at }

// A question has `lapsed` if nobody set its line before that was due.
pub type Phase = needs_line | choosing | awaiting_answer | settled | lapsed | called_off

pub fn Question.phase(self) -> Phase {
  match (@stage, @line) {
    (:open, none) => :needs_line
    (:open, some(_)) => :choosing
    (:closed, none) => :lapsed
    (:closed, some(_)) => :awaiting_answer
    (:answered(_), _) => :settled
    (:called_off(_), _) => :called_off
  }
}

pub fn Question.answer(self) -> Figure? {
  if @stage is :answered(value) { value } else { none }
}

// The job that closes a question may run late, so this looks at the time too.
pub fn Question.is_open_at(self, now: Moment) -> Bool {
  @stage is :open and now < @closes_at and (@line is not none or now < @line_due_at())
}

// The closing time that the league is shown. A question that lapsed closed when its line was due.
pub fn Question.shown_close(self) -> Moment {
  if @phase() is :lapsed { @line_due_at() } else { @closes_at }
}

pub data QuestionIndexes {
  phase: store.Index<Text>,

  // These end with the question's number, since a proof doesn't know how an index orders its ties.
  setter_and_order: store.Index<(Text, Int, Int)>,
  awaited_line: store.Index<(Moment, Int)>,
  deadline: store.Due,
}

pub QuestionIndexes is store.Indexes<Int, Question> {
  fn add_keys(edit self, number: Int, question: Question) {
    @phase.add(question.phase().name)
    if question.line is some(line) {
      @setter_and_order.add((line.setter, question.line_order, number))
    }

    if question.phase() is :needs_line { @awaited_line.add((question.line_due_at(), number)) }
    if question.stage is :open {
      @deadline.add(
        if question.is_line_fixed { question.closes_at } else { question.line_due_at() }
      )
    }
  }
}

pub type Side = over | under

pub type Event =
  | posted
  | reworded
  | rescheduled(Moment)
  | line_set(Figure)
  | line_moved(Figure)
  | closed
  | answered(Figure)
  | corrected(Figure)
  | called_off
  | missed_by(Text)

// `by` is "" for what the clock did.
pub data Happening { at: Moment, by: Text, event: Event }

// Once a question's timeline is this long, its line can't move. History is never removed, so a
// setter could otherwise fill the store.
pub const full_timeline = 200

// `setter` has had the turn on question `number`, with that due time, from `since`.
pub data HeldTurn { setter: Text, number: Int, due: Moment, since: Moment }

// A new setter, question or due time makes a new turn.
pub fn HeldTurn.is_same_as(self, other: HeldTurn) -> Bool {
  @setter == other.setter and @number == other.number and @due == other.due
}

pub type State {
  // By user id. Show these to others, and not email addresses.
  pub names: store.Table<Text, UserName> = store.Table(),
  pub seats: store.Table<Text, Seat> = store.Table(),  // by user id

  pub wants_line_mail: store.Table<Text, Bool> = store.Table(),  // by user id, once they've said

  // By user id. Only its player may be shown a booking that has yet to start.
  pub time_away: store.Table<Text, TimeAway, store.InMemory, TimeAwayIndexes> = store.Table(),

  // By number, from 1.
  pub questions: store.Table<Int, Question, store.InMemory, QuestionIndexes> = store.Table(),

  // By question and chooser. Any code that has two of these rows can compare them with `==`, which
  // tells one side from the other. So keep this field private, and return no row from this file.
  choices: store.Table<(Int, Text), Private<Side>> = store.Table(),
  pub history: store.Table<(Int, Int), Happening> = store.Table(),  // by question, in order
  pub season: Int = 1,  // New questions count toward this one.
  pub held_turn: HeldTurn? = none,
}

pub State is store.Tables

// The numbers of the questions in that phase, oldest first.
pub fn State.numbers_in(self, phase: Phase) -> List<Int> {
  @questions.all_with_key(it => it.phase, phase.name).keys()
}

// The next count for a `line_order` or an `answer_order`, which is above every question's.
pub fn State.next_count(self, count_of: fn(Question) -> Int) -> Int {
  claim every number: Int {
    if @questions.row(number) is some(question) { count_of(question) < result }
  }

  var highest = 0
  for row in @questions.all() { highest = max(highest, row.read(count_of)) }
  highest + 1
}

pub fn State.has_played(self, id: Str, number: Int) -> Bool {
  @questions.get(number)?.line?.setter == id or @has_chosen(number, id)
}

// ## Time away

// Given the time, this counts a start or a return that the job has yet to save.
pub fn State.time_away_at(self, id: Str, now: Moment?) -> TimeAway? {
  saved = try @time_away.get(id)
  if now is some(time) { saved.at(time) } else { saved }
}

pub fn State.is_away(self, id: Str, now: Moment? = none) -> Bool {
  @time_away_at(id, now) is some(time_away) and time_away is not :booked(_)
}

pub fn State.has_booked_before(self, id: Str, time: Moment) -> Bool {
  @time_away.get(id)?.booking() is some(booking) and booking.starts_at < time
}

pub fn State.set_time_away(edit self, id: Str, time_away: TimeAway?) {
  if time_away is some(it) { @time_away.put(id, it) } else { @time_away.remove(id) }
}

// ## Choices

// The rules and the mutations both rely on these two, so they have claims of their own.
pub fn State.has_chosen(self, number: Int, id: Str) -> Bool {
  claim result == (@choices.row((number, id)) is not none)

  @choices.has((number, id))
}

pub fn State.choice_count(self, number: Int) -> Int {
  claim result == @choices.count_in(:under(number))

  @choices.count_under(number)
}

pub fn State.choice_keys(self, number: Int) -> List<(Int, Text)> {
  @choices.all().under(number).keys()
}

pub fn State.choice_owner(self, number: Int, id: Str) -> Text? { @choices.get((number, id))?.owner }

// Returns none unless the Reader is for the choice's owner. Only access.side can make one.
pub fn State.read_choice(self, number: Int, id: Str, reader: Reader) -> Side? {
  stored = try @choices.get((number, id))
  stored.read(reader)
}

pub fn State.put_choice(edit self, number: Int, id: Str, take choice: Private<Side>) {
  @choices.put((number, id), choice)
}

// Tests each choice that has changed, by its question, its chooser and its owner, who is none if it
// was removed.
pub fn State.all_choice_changes(self, before: State, rule: fn(Int, Str, Text?) -> Bool) -> Bool {
  @choices.all_changes(before.choices, ((number, id), _, now) => rule(number, id, now?.owner))
}

// Only claims can call this.
pub spec fn State.saved_choices(self) -> store.Table<(Int, Text), Private<Side>> { @choices }

// ## The store

pub const database = saved_state.Database<State>.new()

// Users sign in with an email address that they've shown is theirs. Their session is in a cookie.
pub const store_options: saved_state.Options = saved_state.Options {
  members: members.Options {
    token_transport: :cookie,
    names: :confirmed_emails,
    // So that an admin who leaves can be removed by another. Any admin can then demote or disable
    // the rest.
    top_role: Role.admin.rank(),
  },
}

pub State is saved_state.Stored {
  keeps_members = true
  keeps_jobs = true
  staff_role = Role.quizmaster.rank()  // The lowest rank for an export that takes `Staff`.

  fn add_to_change(before: State, edit after: State, edit tx: saved_state.Tx) {
    after.held_turn = turn_timing.held_turn(before, after, tx.now)
    turn_mail.queue_if_turn_passed(before, after, edit tx)
  }

  // This runs after every change, whichever mutation, job or sign-up made it. If a rule is broken,
  // nothing is saved. Each `proved require` has `stet prove` show that no change can break its
  // rule.
  fn rules(before: State, after: State, edit tx: saved_state.Tx) {
    // A new table won't compile until it's listed here. Give it a rule in rules.stet.
    State {
      names: _,
      seats: _,
      wants_line_mail: _,
      time_away: _,
      questions: _,
      choices: _,
      history: _,
      season: _,
      held_turn: _,
    } = after

    names_are_own = tx.keeps_rule(
      "only a quizmaster can set someone else's name",
      rules.names_are_own(before, after, tx),
    )
    proved require names_are_own

    mail_settings_are_own = tx.keeps_rule(
      "nobody turns someone else's mail on or off",
      rules.mail_settings_are_own(before, after, tx),
    )
    proved require mail_settings_are_own

    seats_are_given =
      tx.keeps_rule("only a quizmaster decides who plays", rules.seats_are_given(before, after, tx))
    proved require seats_are_given

    joining_times_stay = tx.keeps_rule(
      "a seat keeps its place in the order of joining",
      rules.joining_times_stay(before, after),
    )
    proved require joining_times_stay

    only_players_are_seated = tx.keeps_rule(
      "no quizmaster or disabled member is given a playing seat",
      rules.only_players_are_seated(before, after, tx),
    )
    proved require only_players_are_seated

    // This is only checked as it runs, since a proof can't follow the library's edits to accounts.
    tx.guard_rule(
      "no quizmaster or disabled member is playing",
      rules.nobody_barred_is_playing(after, tx),
    )

    time_away_is_own = tx.keeps_rule(
      "no player changes another's time away",
      rules.time_away_is_own(before, after, tx),
    )
    proved require time_away_is_own

    time_away_is_for_players = tx.keeps_rule(
      "only someone who has been let in has time away, and sitting out cancels it",
      rules.time_away_is_for_players(before, after),
    )
    proved require time_away_is_for_players

    time_away_costs_nothing = tx.keeps_rule(
      "going away or coming back uses up no turn, and moves no points",
      rules.time_away_costs_nothing(before, after),
    )
    proved require time_away_costs_nothing

    turns_are_not_backdated = tx.keeps_rule(
      "a turn is timed from when it passes, or its due time moves",
      rules.turns_are_not_backdated(before, after, tx),
    )
    proved require turns_are_not_backdated

    questions_stay = tx.keeps_rule("no question is deleted", rules.questions_stay(before, after))
    proved require questions_stay

    terms_are_quizmasters = tx.keeps_rule(
      "only a quizmaster can post or edit a question",
      rules.terms_are_quizmasters(before, after, tx),
    )
    proved require terms_are_quizmasters

    wording_is_fixed = tx.keeps_rule(
      "the wording is fixed once there's a line",
      rules.wording_is_fixed(before, after),
    )
    proved require wording_is_fixed

    closing_times_stay_once_come = tx.keeps_rule(
      "a closing time can't be moved once it has come, or into the past",
      rules.closing_times_stay_once_come(before, after, tx),
    )
    proved require closing_times_stay_once_come

    stages_are_in_order = tx.keeps_rule(
      "a question closes before it's answered, and never opens again",
      rules.stages_are_in_order(before, after),
    )
    proved require stages_are_in_order

    rulings_are_impartial = tx.keeps_rule(
      "only the clock, or a quizmaster who didn't play it, rules on a question",
      rules.rulings_are_impartial(before, after, tx),
    )
    proved require rulings_are_impartial

    answers_have_lines = tx.keeps_rule(
      "only a question with a line is answered",
      rules.answers_have_lines(before, after),
    )
    proved require answers_have_lines

    lines_are_setters =
      tx.keeps_rule("a line is only ever its setter's", rules.lines_are_setters(before, after, tx))
    proved require lines_are_setters

    lines_stay_once_chosen = tx.keeps_rule(
      "the line can't move once anyone has chosen",
      rules.lines_stay_once_chosen(before, after),
    )
    proved require lines_stay_once_chosen

    lines_stay_once_closed = tx.keeps_rule(
      "no line is set or moved after the close",
      rules.lines_stay_once_closed(before, after, tx),
    )
    proved require lines_stay_once_closed

    lines_stay_once_due = tx.keeps_rule(
      "no line is set or moved once it's due",
      rules.lines_stay_once_due(before, after, tx),
    )
    proved require lines_stay_once_due

    due_times_leave_time_to_choose = tx.keeps_rule(
      "a line is due in time to leave the choosers half of what's left, or a day",
      rules.due_times_leave_time_to_choose(before, after, tx),
    )
    proved require due_times_leave_time_to_choose

    lapses_are_final = tx.keeps_rule(
      "a question that lapses is only ever closed",
      rules.lapses_are_final(before, after, tx),
    )
    proved require lapses_are_final

    lines_are_counted_in_order = tx.keeps_rule(
      "a new line counts as set after all the others, and keeps that place",
      rules.lines_are_counted_in_order(before, after),
    )
    proved require lines_are_counted_in_order

    nobody_sets_twice = tx.keeps_rule(
      "nobody sets twice before everyone has set once",
      rules.nobody_sets_twice(before, after, tx),
    )
    proved require nobody_sets_twice

    lines_are_in_turn = tx.keeps_rule(
      "only players set lines, and first turns go in the order that they joined",
      rules.lines_are_in_turn(before, after, tx),
    )
    proved require lines_are_in_turn

    lines_go_on_most_pressing = tx.keeps_rule(
      "a line is set on the waiting question that's due soonest",
      rules.lines_go_on_most_pressing(before, after, tx),
    )
    proved require lines_go_on_most_pressing

    questions_are_numbered_in_order = tx.keeps_rule(
      "questions are numbered in the order that they're posted",
      rules.questions_are_numbered_in_order(before, after),
    )
    proved require questions_are_numbered_in_order

    choices_are_own = tx.keeps_rule(
      "a choice is made by its chooser, and is never removed",
      rules.choices_are_own(before, after, tx),
    )
    proved require choices_are_own

    choices_are_in_time = tx.keeps_rule(
      "choices are made after the line is set, and before the close",
      rules.choices_are_in_time(before, after, tx),
    )
    proved require choices_are_in_time

    choosers_are_other_players = tx.keeps_rule(
      "only players choose, and never on their own line",
      rules.choosers_are_other_players(before, after, tx),
    )
    proved require choosers_are_other_players

    nobody_away_moves_a_line = tx.keeps_rule(
      "nobody who is away sets or moves a line",
      rules.nobody_away_moves_a_line(before, after, tx),
    )
    proved require nobody_away_moves_a_line

    lines_name_those_passed_over = tx.keeps_rule(
      "a line is set in the place of those who are away, and would have been ahead of its setter",
      rules.lines_name_those_passed_over(before, after, tx),
    )
    proved require lines_name_those_passed_over

    nobody_dodges = tx.keeps_rule(
      "nobody chooses on a line that was set in their place",
      rules.nobody_dodges(before, after),
    )
    proved require nobody_dodges

    quizmasters_do_not_play = tx.keeps_rule(
      "a quizmaster never sets a line, moves one or chooses",
      rules.quizmasters_do_not_play(before, after, tx),
    )
    proved require quizmasters_do_not_play

    seasons_are_fixed = tx.keeps_rule(
      "only a quizmaster starts a season, and no question changes season",
      rules.seasons_are_fixed(before, after, tx),
    )
    proved require seasons_are_fixed

    history_only_grows =
      tx.keeps_rule("history is only added to", rules.history_only_grows(before, after))
    proved require history_only_grows

    timelines_are_not_flooded = tx.keeps_rule(
      "a player can't keep adding to a full timeline",
      rules.timelines_are_not_flooded(before, after, tx),
    )
    proved require timelines_are_not_flooded
  }
}
