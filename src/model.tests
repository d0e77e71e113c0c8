// Plays random leagues on the server and on a plain model of the brief. After each step they have
// to agree on whether it was allowed, on the turn order, on the latest results and on what a
// question shows. At the end, they have to agree on each season's standings.
import calls { Edit }
import random
import server/scenarios { TestClient, kill, start, wait }
import ../share/season_choice { all_time }
import ./account { signed_in }
import ./history
import ./main { play }
import ./office {
  answer, book, call_off, cancel_booking, choose, close, come_back, look, move_close, post,
  set_line, turn_order, who_is_away,
}
import ./people { invited }
import ./playing
import ./questions { ShownQuestion }
import ./roster
import ./seasons
import ./standings { Placing }
import ./state { Figure, Phase, Side }

// The first four start the league, and the others join it later.
const names: List<Text> = ["ann", "bo", "cy", "di", "ed", "flo"]

type Step =
  | post
  | set
  | move
  | choose(Side)
  | reschedule
  | close
  | answer
  | call_off
  | toggle_playing
  | toggle_role
  | toggle_disabled
  | newcomer
  | next_season
  | book(starts_now: Bool, returns: Bool)
  | cancel_booking
  | come_back
  | bring_back
  | tick
  | outage

// Some steps are listed several times, so that many questions get as far as an answer, and
// several often wait at once.
const steps: List<Step> = List.filled(8, Step.set)
  + List.filled(7, Step.post)
  + List.filled(8, Step.choose(:over))
  + List.filled(8, Step.choose(:under))
  + List.filled(5, Step.answer)
  + List.filled(3, Step.come_back)
  + List.filled(3, Step.bring_back)
  + List.filled(5, Step.move)
  + [
    :reschedule, :reschedule, :close, :close, :call_off,
    :toggle_playing, :toggle_playing, :toggle_role, :toggle_disabled, :newcomer,
    :next_season, :tick, :tick, :tick, :outage, :book(true, true), :book(true, false),
    :book(false, true), :book(false, false), :cancel_booking,
  ]

// One step, with all that was drawn for it. Players are their places in `names`, and `at` is a
// place in `Model.games`. `value` is a line, an answer or a number of ticks. A ruling is tried by
// `player` if `is_by_player`, and otherwise by Quinn, the quizmaster.
data Action { step: Step, player: Int, at: Int, value: Int, is_by_player: Bool }

// ## The model

// Its times are in quarters of a tick.
data Game {
  season: Int = 1,
  closes: Int,
  due: Int,
  due_order: Int = 0,  // Calls take time, so a due time that's given later falls a moment later.
  setter: Int? = none,
  in_place_of: List<Int> = [],
  line: Int = 0,
  sides: Map<Int, Side> = Map(),
  answer: Int? = none,
  is_closed: Bool = false,
  is_off: Bool = false,
}

fn Game.phase(self) -> Phase {
  if @is_off { return :called_off }
  if @setter is none {
    return if @is_closed { :lapsed } else { :needs_line }
  }

  if @answer is not none { return :settled }
  if @is_closed { :awaiting_answer } else { :choosing }
}

data Person {
  is_sitting_out: Bool = false,
  is_quizmaster: Bool = false,
  is_disabled: Bool = false,
  is_marked: Bool = false,
  leaves: Int? = none,
  returns: Int? = none,
}

// Those who have never set a line go first. Whoever sets one goes to the back of the queue.
data Model {
  people: List<Person> = List.filled(4, Person {}),
  yet_to_set: List<Int> = [0, 1, 2, 3],
  queue: List<Int> = [],
  games: List<Game> = [Game { closes: 10, due: 5 }],
  answered: List<Int> = [],  // The games whose answers were given or corrected, newest first.
  season: Int = 1,
  now: Int = 0,
  due_times_given: Int = 0,
  turn_since: Int = 0,
  marks: Int = 0,
  has_overtaken: Bool = false,  // A question has had its line while an older one waited.
}

fn Model.order(self) -> List<Int> { (@yet_to_set + @queue).filter(player => @is_playing(player)) }

fn Model.is_playing(self, player: Int) -> Bool {
  not @people[player].is_sitting_out and not @is_away(player)
}

fn Model.is_away(self, player: Int) -> Bool { @people[player].is_marked or @has_left(player) }

fn Model.has_left(self, player: Int) -> Bool {
  @people[player].leaves is some(time) and time <= @now
}

// The games that need a line, starting with the one that's due soonest.
fn Model.waiting(self) -> List<Int> {
  List
    .filled_by(@games.size, at => at)
    .filter(at => @games[at].phase() is :needs_line)
    .sorted_by(at => (@games[at].due, @games[at].due_order))
}

// Who has the turn, on which game, and when its line is due.
fn Model.turn(self) -> (Int, Int, Int, Int)? {
  at = try @waiting().first()
  (try @order().first(), at, @games[at].due, @games[at].due_order)
}

fn Model.end_booking(edit self, player: Int) {
  (@people[player].leaves, @people[player].returns) = (none, none)
}

fn Model.come_back(edit self, player: Int) {
  if @has_left(player) { @end_booking(player) }
  @people[player].is_marked = false
}

// What passes the turn during an outage only takes effect at `up_at`, when that ends.
fn Model.pass_quarter(edit self, up_at: Int?) {
  turn = @turn()
  @now += 1
  if turn is some((player, _, due, _)) and due == @now and up_at is none {
    if quarter * (@now - @turn_since) >= 1h {
      @people[player].is_marked = true
      @marks += 1
    }
  }

  now = @now
  for edit game in @games {
    if game.closes <= now or (game.due <= now and game.setter is none) { game.is_closed = true }
  }

  for player in 0..@people.size {
    if @has_left(player) { @people[player].is_marked = false }
    if @people[player].returns == now { @end_booking(player) }
  }

  if @turn() != turn { @turn_since = up_at else now }
}

fn Model.allows(self, action: Action) -> Bool {
  Action { step, player, at, value: _, is_by_player } = action
  (game, person) = (@games[at], @people[player])
  phase = game.phase()
  may_play = phase is :choosing and @is_playing(player)
  has_played = game.setter == player or game.sides.has(player)
  may_rule =
    not is_by_player or (person.is_quizmaster and not person.is_disabled and not has_played)
  match step {
    :post | :toggle_role | :toggle_disabled | :newcomer | :tick | :outage => true
    :set => @order().first() == player and @waiting().first() == at
    :move => may_play and game.setter == player and game.sides.size == 0 and @now < game.due
    :choose(_) => may_play and game.setter != player and not game.in_place_of.has(player)
    :book(_, _) | :cancel_booking | :come_back => not person.is_sitting_out
    :reschedule => may_rule and not game.is_closed
    :close => may_rule and phase is :choosing
    :answer => may_rule and phase is :awaiting_answer | :settled
    :call_off => may_rule and phase is not (:called_off | :lapsed)
    :toggle_playing | :bring_back => not person.is_quizmaster and not person.is_disabled
    :next_season => @games.any(it => it.season == @season)
  }
}

fn Model.apply(edit self, action: Action) {
  Action { step, player, at, value, is_by_player: _ } = action
  (turn, closes, due) = (@turn(), @now + 4 * value + 2, @now + 2 * value + 1)
  if step is :post | :reschedule { @due_times_given += 1 }
  match step {
    :post => @games.push(Game { season: @season, closes, due, due_order: @due_times_given })
    :set => {
      if @waiting().any(other => other < at) { @has_overtaken = true }
      everyone = @yet_to_set + @queue
      ahead = everyone[..everyone.find(player) else panic("they're playing")]
      @games[at].in_place_of = ahead.filter(other => @is_away(other))
      (@games[at].setter, @games[at].line) = (some(player), value)
      @yet_to_set.retain(other => other != player)
      @queue = @queue.filter(other => other != player) + [player]
    }
    :move => @games[at].line = value
    :choose(side) => @games[at].sides[player] = side
    :reschedule => {
      (@games[at].closes, @games[at].due) = (closes, due)
      @games[at].due_order = @due_times_given
    }
    :close => @games[at].is_closed = true
    :answer => if @games[at].answer != value {
      @games[at].answer = value
      @answered = [at] + @answered.filter(other => other != at)
    }
    :call_off => (@games[at].is_closed, @games[at].is_off) = (true, true)
    :toggle_playing => @people[player].is_sitting_out = not @people[player].is_sitting_out
    :toggle_role => {
      @people[player].is_quizmaster = not @people[player].is_quizmaster
      @people[player].is_sitting_out = true
    }
    :toggle_disabled => {
      @people[player].is_disabled = not @people[player].is_disabled
      @people[player].is_sitting_out = true
    }
    :newcomer => if @people.size < names.size {
      @yet_to_set.push(@people.size)
      @people.push(Person {})
    }
    :next_season => @season += 1
    :book(starts_now, returns) => {
      @people[player].leaves = if starts_now { @now } else { @now + 2 }
      @people[player].returns = if returns { closes + 4 } else { none }
      if starts_now { @people[player].is_marked = false }
    }
    :cancel_booking => @end_booking(player)
    :come_back => @come_back(player)
    :bring_back => {
      @come_back(player)
      @people[player].is_sitting_out = false
    }
    :tick | :outage => {
      up_at = if step is :outage { some(@now + 4) } else { none }
      for _ in 0..4 { @pass_quarter(up_at) }
      return
    }
  }

  if @people[player].is_sitting_out {
    @end_booking(player)
    @people[player].is_marked = false
  }

  if @turn() != turn { @turn_since = @now }
}

// A player's points for setting and for choosing. Each is none if they have no result for it.
fn Model.points(self, player: Int, season: Int) -> (Int?, Int?) {
  var setting: Int? = none, choosing: Int? = none
  for game in @games {
    actual = game.answer else continue
    if game.is_off or (season != all_time and game.season != season) { continue }
    if game.setter == player { setting = setting else 0 }
    for chooser, side in game.sides {
      is_right = (side is :over) == (actual > game.line)
      taken = if actual == game.line { 0 } else if is_right { 1 } else { -1 }
      if chooser == player { choosing = (choosing else 0) + taken }
      if game.setter == player { setting = (setting else 0) - taken }
    }
  }

  (setting, choosing)
}

// ## The server

const quarter = 32m
const tick = quarter * 4

// Questions close, and bookings start and end, halfway through a tick. The lines are due a quarter
// or three quarters of the way through one. So the time that the calls take never decides anything.
fn time_left(ticks: Int) -> Duration { tick * ticks + tick / 2 }

data League { admin: TestClient, quinn: TestClient, players: List<(TestClient, Text)> }

// `model` is as it was before the action.
fn League.send(edit self, action: Action, model: Model) {
  Action { step, player, at, value, is_by_player } = action
  (client, id) = copy @players[player]
  ruler = if is_by_player { copy client } else { copy @quinn }
  (number, figure, person) = (at + 1, Figure.units(value), model.people[player])
  match step {
    :post => _ = post(@quinn, closes_in: time_left(value))
    :set => set_line(client, number, figure)
    :move => {
      change = Edit.of(look(client, number).line else 0, figure)
      _ = client.send(Server.playing.move_line(number, change))
    }
    :choose(side) => choose(client, number, side)
    :reschedule => move_close(ruler, number, Clock.now() + time_left(value))
    :close => close(ruler, number)
    :answer => answer(ruler, number, figure)
    :call_off => call_off(ruler, number)
    :toggle_playing => @quinn.send(Server.roster.set_playing(id, person.is_sitting_out))
    :toggle_role => _ = @admin.send(
      Server.people.set_role(id, if person.is_quizmaster { :player } else { :quizmaster })
    )
    :toggle_disabled => {
      _ = @admin.send(Server.people.set_disabled(id, not person.is_disabled))
      if person.is_disabled { @players[player].0 = signed_in(names[player]) }
    }
    :newcomer => if names.get(@players.size) is some(name) { @players.push(invited(name)) }
    :next_season => @quinn.send(Server.seasons.start_next(model.season + 1))
    :book(starts_now, returns) => book(
      client,
      from: if starts_now { none } else { Clock.now() + time_left(0) },
      until: if returns { Clock.now() + time_left(value + 1) } else { none },
    )
    :cancel_booking => cancel_booking(client)
    :come_back => come_back(client)
    :bring_back => @quinn.send(Server.roster.set_playing(id, true))
    :tick => wait(tick)
    :outage => {
      kill()
      wait(tick)
      start([])
      wait(1s)
    }
  }
}

// ## Comparing them

// `viewer` is none for Quinn.
fn expect_shown(shown: ShownQuestion, game: Game, viewer: Int?) {
  expect shown.phase == game.phase()
  expect shown.line == game.setter.map(_ => Figure.units(game.line))
  expect shown.is_set_in_my_place == game.in_place_of.any(player => viewer == player)
  sides = game.sides.map(
    (chooser, side) => (
      names[chooser],
      if game.is_closed or viewer == chooser { some(side) } else { none },
    )
  )
  expect shown.choosers.map(it => (it.player.name, it.side)) == sides.sorted_by(it => it.0)
}

// The first screen has the waiting questions in order, and the players take them in turn.
fn expect_waiting(viewer: TestClient, model: Model) {
  cards = viewer.send(Server.questions.in_play()).filter(it => it.phase is :needs_line)
  expect cards.map(it => it.number - 1) == model.waiting()
  var setters = model.order()
  for card in cards {
    expect card.setter?.name == setters.first().map(it => names[it])
    if not setters.is_empty() { setters.push(setters.remove(0)) }
  }
}

fn expect_latest(viewer: TestClient, model: Model) {
  settled = model.answered.filter(at => model.games[at].phase() is :settled)
  expect viewer.send(Server.questions.latest()).map(it => it.number - 1)
    == settled[..min(2, settled.size)]
}

// A timeline is in order, and agrees with its question on when play stopped.
fn expect_timeline(viewer: TestClient, number: Int) {
  closes_at = look(viewer, number).closes_at
  timeline = viewer.send(Server.history.of_question(number))
  expect timeline == timeline.sorted_by(it => it.at)
  for happening in timeline {
    match happening.event {
      :posted | :reworded | :rescheduled(_) | :line_set(_) | :line_moved(_) =>
        expect happening.at <= closes_at
      :closed | :missed_by(_) => expect happening.at == closes_at
      :answered(_) | :corrected(_) | :called_off => expect happening.at >= closes_at
    }
  }
}

fn expect_standings(viewer: TestClient, model: Model, asked: Int?) {
  table = viewer.send(Server.standings.list(asked))
  race = viewer.send(Server.standings.race(asked))
  expect table.sum(row => row.combined.record.points) == 0

  everyones = List.filled_by(model.people.size, i => model.points(i, asked else model.season))
  totals = everyones.map(((setting, choosing)) => if setting is none and choosing is none {
    none
  } else {
    some((setting else 0) + (choosing else 0))
  })

  for i, person in model.people {
    row = table.first_where(it => it.player.name == names[i])
    expect (row is none) == (person.is_sitting_out and totals[i] is none)
    expect_placing(row?.setting, everyones.map(it => it.0), i)
    expect_placing(row?.choosing, everyones.map(it => it.1), i)
    expect_placing(row?.combined, totals, i)
    expect race.first_where(it => it.player.name == names[i])?.totals.last() == totals[i]
  }
}

fn expect_placing(placing: Placing?, everyones: [Int?], player: Int) {
  expect (placing?.record.points else 0) == (everyones[player] else 0)
  best_first = everyones.filter_map(points => points).sorted().reversed()
  expect placing?.rank
    == everyones[player].map(points => 1 + (best_first.find(points) else panic("it's listed")))
}

// Most steps go to the oldest question that's unfinished, and most lines come from the right
// player. Half of the lines go to the question that's due soonest instead, and half of the moves to
// a line that nobody has chosen on.
fn draw(edit rng: random.Rng, model: Model) -> Action {
  step = steps[rng.below(steps.size)]
  unfinished = match (step, rng.below(2)) {
    (:set, 0) => model.waiting().first()
    (:move, 0) => model.games.find_last_where(it => it.phase() is :choosing and it.sides.size == 0)
    else => model.games.find_where(it => it.phase() is :needs_line | :choosing | :awaiting_answer)
  }

  is_anywhere = step is :call_off or rng.below(5) == 0
  at = if is_anywhere { rng.below(model.games.size) } else { unfinished else 0 }
  likely = match step {
    :set | :book(_, _) => model.order().first()
    :move => model.games[at].setter
    :toggle_playing | :bring_back => model.people.find_where(
      it => (it.is_sitting_out or it.is_marked) and not it.is_quizmaster and not it.is_disabled
    )
    :come_back => model.people.find_where(it => it.is_marked or it.leaves is not none)
    :toggle_role => model.people.find_where(it => it.is_quizmaster)
    :toggle_disabled => model.people.find_where(it => it.is_disabled)
    :reschedule | :close | :answer | :call_off => model.people.find_where(it => it.is_quizmaster)
    else => none
  }

  anyone = rng.below(model.people.size)
  player = if rng.below(4) == 0 { anyone } else { likely else anyone }
  Action { step, player, at, value: rng.below(4), is_by_player: rng.below(4) == 0 }
}

test "the server agrees with a plain model of the game" with scenarios {
  set_time_limit(4m)
  play(() => {
    var rng = random.new(each(1..=6)), model = Model {}, accepted = Set<Step>()
    var league = League {
      admin: signed_in("admin"),
      quinn: invited("quinn", :quizmaster).0,
      players: names[..4].map(name => invited(name)),
    }

    _ = post(league.quinn, closes_in: time_left(2))
    for _ in 0..900 {
      action = draw(edit rng, model)
      is_allowed = model.allows(action)
      if is_allowed {
        league.send(action, model)
        model.apply(action)
        accepted.add(action.step)
      } else {
        // A refusal that came from a broken rule or a panic would have another kind.
        expect league.send(action, model) fails calls.CallError {
          kind: :forbidden | :invalid | :signed_out,
          ..,
        }
      }

      expect turn_order(league.quinn) == model.order().map(it => names[it])
      expect_waiting(league.quinn, model)
      expect_latest(league.quinn, model)
      away = List.filled_by(model.people.size, i => i).filter(it => model.is_away(it))
      expect who_is_away(league.quinn).map(it => it.0) == away.map(it => names[it])
      viewer = rng.below(model.people.size)
      if model.people[viewer].is_disabled {
        expect_shown(look(league.quinn, action.at + 1), model.games[action.at], none)
      } else {
        expect_shown(look(league.players[viewer].0, action.at + 1), model.games[action.at], viewer)
      }
    }

    for at, game in model.games {
      expect_shown(look(league.quinn, at + 1), game, none)
      expect_timeline(league.quinn, at + 1)
    }

    expect_standings(league.quinn, model, none)
    for season in all_time..=model.season { expect_standings(league.quinn, model, season) }

    // The league got far enough for all of that to mean something.
    expect steps.all(step => accepted.has(step))
    expect model.games.any(it => it.phase() is :lapsed) and model.has_overtaken
    expect model.marks > 0 and model.games.any(it => not it.in_place_of.is_empty())
    expect model.games.any(it => it.phase() is :settled and it.season > 1 and it.sides.size > 0)
  })
}
