// Plays random leagues on the server and on a plain model of the brief. After each step they have
// to agree on whether it was allowed, on the turn order and on what a question shows. At the end,
// they have to agree on each season's standings.
import calls { Edit }
import random
import server/scenarios { TestClient, kill, start, wait }
import ../share/season_choice { all_time }
import ./account { signed_in }
import ./history
import ./main { play }
import ./office { answer, call_off, choose, close, look, post, set_line, turn_order }
import ./people { invited }
import ./playing
import ./questions { ShownQuestion }
import ./quizmaster { Terms }
import ./roster
import ./seasons
import ./standings { Placing }
import ./state { Figure, Phase, Side }

// The first four start the league, and the others join it later.
const names: List<Text> = ["ann", "bo", "cy", "di", "ed", "flo"]

type Step =
  | post
  | set
  | move
  | choose(Side)
  | reschedule
  | close
  | answer
  | call_off
  | toggle_playing
  | toggle_role
  | toggle_disabled
  | newcomer
  | next_season
  | tick
  | outage

// Some steps are listed several times, so that many questions get as far as an answer.
const steps: List<Step> = List.filled(6, Step.set)
  + List.filled(6, Step.choose(:over))
  + List.filled(6, Step.choose(:under))
  + List.filled(5, Step.answer)
  + [
    :post, :post, :post, :move, :move, :move, :reschedule, :close, :close, :call_off,
    :toggle_playing, :toggle_playing, :toggle_role, :toggle_disabled, :newcomer,
    :next_season, :tick, :tick, :outage,
  ]

// One step, with all that was drawn for it. Players are their places in `names`, and `at` is a
// place in `Model.games`. `value` is a line, an answer or a number of ticks. A ruling is tried by
// `player` if `is_by_player`, and otherwise by Quinn, the quizmaster.
data Action { step: Step, player: Int, at: Int, value: Int, is_by_player: Bool }

// ## The model

data Game {
  season: Int = 1,
  ticks_left: Int,
  ticks_for_line: Int,
  is_line_due: Bool = false,
  setter: Int? = none,
  line: Int = 0,
  sides: Map<Int, Side> = Map(),
  answer: Int? = none,
  is_closed: Bool = false,
  is_off: Bool = false,
}

fn Game.phase(self) -> Phase {
  if @is_off { return :called_off }
  if @setter is none {
    return if @is_closed { :lapsed } else { :needs_line }
  }

  if @answer is not none { return :settled }
  if @is_closed { :awaiting_answer } else { :choosing }
}

data Person { is_sitting_out: Bool = false, is_quizmaster: Bool = false, is_disabled: Bool = false }

// Those who have never set a line go first. Whoever sets one goes to the back of the queue.
data Model {
  people: List<Person> = List.filled(4, Person {}),
  yet_to_set: List<Int> = [0, 1, 2, 3],
  queue: List<Int> = [],
  games: List<Game> = [Game { ticks_left: 2, ticks_for_line: 1 }],
  season: Int = 1,
}

fn Model.order(self) -> List<Int> {
  (@yet_to_set + @queue).filter(player => not @people[player].is_sitting_out)
}

fn Model.allows(self, action: Action) -> Bool {
  Action { step, player, at, value: _, is_by_player } = action
  (game, person) = (@games[at], @people[player])
  phase = game.phase()
  may_play = phase is :choosing and not person.is_sitting_out
  has_played = game.setter == player or game.sides.has(player)
  may_rule =
    not is_by_player or (person.is_quizmaster and not person.is_disabled and not has_played)
  match step {
    :post | :toggle_role | :toggle_disabled | :newcomer | :tick | :outage => true
    :set => @order().first() == player and @games.find_where(it => it.phase() is :needs_line) == at
    :move => may_play and game.setter == player and game.sides.size == 0 and not game.is_line_due
    :choose(_) => may_play and game.setter != player
    :reschedule => may_rule and not game.is_closed
    :close => may_rule and phase is :choosing
    :answer => may_rule and phase is :awaiting_answer | :settled
    :call_off => may_rule and phase is not (:called_off | :lapsed)
    :toggle_playing => not person.is_quizmaster and not person.is_disabled
    :next_season => @games.any(it => it.season == @season)
  }
}

fn Model.apply(edit self, action: Action) {
  Action { step, player, at, value, is_by_player: _ } = action
  match step {
    :post => @games.push(Game { season: @season, ticks_left: value, ticks_for_line: value / 2 })
    :set => {
      (@games[at].setter, @games[at].line) = (some(player), value)
      @yet_to_set.retain(other => other != player)
      @queue = @queue.filter(other => other != player) + [player]
    }
    :move => @games[at].line = value
    :choose(side) => @games[at].sides[player] = side
    :reschedule => {
      edit game = @games[at]
      (game.ticks_left, game.ticks_for_line, game.is_line_due) = (value, value / 2, false)
    }
    :close => @games[at].is_closed = true
    :answer => @games[at].answer = value
    :call_off => (@games[at].is_closed, @games[at].is_off) = (true, true)
    :toggle_playing => @people[player].is_sitting_out = not @people[player].is_sitting_out
    :toggle_role => {
      @people[player].is_quizmaster = not @people[player].is_quizmaster
      @people[player].is_sitting_out = true
    }
    :toggle_disabled => {
      @people[player].is_disabled = not @people[player].is_disabled
      @people[player].is_sitting_out = true
    }
    :newcomer => if @people.size < names.size {
      @yet_to_set.push(@people.size)
      @people.push(Person {})
    }
    :next_season => @season += 1
    :tick | :outage => for edit game in @games {
      if game.ticks_left == 0 { game.is_closed = true } else { game.ticks_left -= 1 }
      if game.ticks_for_line == 0 { game.is_line_due = true } else { game.ticks_for_line -= 1 }
      if game.is_line_due and game.setter is none { game.is_closed = true }
    }
  }
}

// A player's points for setting and for choosing. Each is none if they have no result for it.
fn Model.points(self, player: Int, season: Int) -> (Int?, Int?) {
  var setting: Int? = none, choosing: Int? = none
  for game in @games {
    actual = game.answer else continue
    if game.is_off or (season != all_time and game.season != season) { continue }
    if game.setter == player { setting = setting else 0 }
    for chooser, side in game.sides {
      is_right = (side is :over) == (actual > game.line)
      taken = if actual == game.line { 0 } else if is_right { 1 } else { -1 }
      if chooser == player { choosing = (choosing else 0) + taken }
      if game.setter == player { setting = (setting else 0) - taken }
    }
  }

  (setting, choosing)
}

// ## The server

const tick = 10m

// Questions close halfway through a tick, and their lines are due a quarter or three quarters of
// the way through one. So the time that the calls take never decides anything.
fn time_left(ticks: Int) -> Duration { tick * ticks + 5m }

data League { admin: TestClient, quinn: TestClient, players: List<(TestClient, Text)> }

// `model` is as it was before the action.
fn League.send(edit self, action: Action, model: Model) {
  Action { step, player, at, value, is_by_player } = action
  (client, id) = copy @players[player]
  ruler = if is_by_player { copy client } else { copy @quinn }
  (number, figure, person) = (at + 1, Figure.units(value), model.people[player])
  match step {
    :post => _ = post(@quinn, closes_in: time_left(value))
    :set => set_line(client, number, figure)
    :move => {
      change = Edit.of(look(client, number).line else 0, figure)
      _ = client.send(Server.playing.move_line(number, change))
    }
    :choose(side) => choose(client, number, side)
    :reschedule => {
      shown = look(ruler, number)
      seen = Terms { wording: shown.wording, closes_at: shown.closes_at }
      change = Edit.of(seen, Terms { ..seen, closes_at: Clock.now() + time_left(value) })
      _ = ruler.send(Server.quizmaster.revise(number, change))
    }
    :close => close(ruler, number)
    :answer => answer(ruler, number, figure)
    :call_off => call_off(ruler, number)
    :toggle_playing => @quinn.send(Server.roster.set_playing(id, person.is_sitting_out))
    :toggle_role => @admin.send(
      Server.people.set_role(id, if person.is_quizmaster { :player } else { :quizmaster })
    )
    :toggle_disabled => {
      @admin.send(Server.people.set_disabled(id, not person.is_disabled))
      if person.is_disabled { @players[player].0 = signed_in(names[player]) }
    }
    :newcomer => if names.get(@players.size) is some(name) { @players.push(invited(name)) }
    :next_season => @quinn.send(Server.seasons.start_next(model.season + 1))
    :tick => wait(tick)
    :outage => {
      kill()
      wait(tick)
      start([])
      wait(1s)
    }
  }
}

// ## Comparing them

// `viewer` is none for Quinn.
fn expect_shown(shown: ShownQuestion, game: Game, viewer: Int?) {
  expect shown.phase == game.phase()
  expect shown.line == game.setter.map(_ => Figure.units(game.line))
  sides = game.sides.map(
    (chooser, side) => (
      names[chooser],
      if game.is_closed or viewer == chooser { some(side) } else { none },
    )
  )
  expect shown.choosers.map(it => (it.player.name, it.side)) == sides.sorted_by(it => it.0)
}

// A timeline is in order, and agrees with its question on when play stopped.
fn expect_timeline(viewer: TestClient, number: Int) {
  closes_at = look(viewer, number).closes_at
  timeline = viewer.send(Server.history.of_question(number))
  expect timeline == timeline.sorted_by(it => it.at)
  for happening in timeline {
    match happening.event {
      :posted | :reworded | :rescheduled(_) | :line_set(_) | :line_moved(_) =>
        expect happening.at <= closes_at
      :closed | :missed_by(_) => expect happening.at == closes_at
      :answered(_) | :corrected(_) | :called_off => expect happening.at >= closes_at
    }
  }
}

fn expect_standings(viewer: TestClient, model: Model, asked: Int?) {
  table = viewer.send(Server.standings.list(asked))
  race = viewer.send(Server.standings.race(asked))
  expect table.sum(row => row.combined.record.points) == 0

  everyones = List.filled_by(model.people.size, i => model.points(i, asked else model.season))
  totals = everyones.map(((setting, choosing)) => if setting is none and choosing is none {
    none
  } else {
    some((setting else 0) + (choosing else 0))
  })

  for i, person in model.people {
    row = table.first_where(it => it.player.name == names[i])
    expect (row is none) == (person.is_sitting_out and totals[i] is none)
    expect_placing(row?.setting, everyones.map(it => it.0), i)
    expect_placing(row?.choosing, everyones.map(it => it.1), i)
    expect_placing(row?.combined, totals, i)
    expect race.first_where(it => it.player.name == names[i])?.totals.last() == totals[i]
  }
}

fn expect_placing(placing: Placing?, everyones: [Int?], player: Int) {
  expect (placing?.record.points else 0) == (everyones[player] else 0)
  best_first = everyones.filter_map(points => points).sorted().reversed()
  expect placing?.rank
    == everyones[player].map(points => 1 + (best_first.find(points) else panic("it's listed")))
}

// Most steps go to the oldest question that's unfinished, and most lines come from the right
// player.
fn draw(edit rng: random.Rng, model: Model) -> Action {
  step = steps[rng.below(steps.size)]
  unfinished =
    model.games.find_where(it => it.phase() is :needs_line | :choosing | :awaiting_answer)
  is_anywhere = step is :call_off or rng.below(5) == 0
  at = if is_anywhere { rng.below(model.games.size) } else { unfinished else 0 }
  likely = match step {
    :set => model.order().first()
    :move => model.games[at].setter
    :toggle_playing => model.people.find_where(
      it => it.is_sitting_out and not it.is_quizmaster and not it.is_disabled
    )
    :toggle_role => model.people.find_where(it => it.is_quizmaster)
    :toggle_disabled => model.people.find_where(it => it.is_disabled)
    :reschedule | :close | :answer | :call_off => model.people.find_where(it => it.is_quizmaster)
    else => none
  }

  anyone = rng.below(model.people.size)
  player = if rng.below(4) == 0 { anyone } else { likely else anyone }
  Action { step, player, at, value: rng.below(4), is_by_player: rng.below(4) == 0 }
}

test "the server agrees with a plain model of the game" with scenarios {
  set_time_limit(4m)
  play(() => {
    var rng = random.new(each(1..=6)), model = Model {}, accepted = Set<Step>()
    var league = League {
      admin: signed_in("admin"),
      quinn: invited("quinn", :quizmaster).0,
      players: names[..4].map(name => invited(name)),
    }

    _ = post(league.quinn, closes_in: time_left(2))
    for _ in 0..500 {
      action = draw(edit rng, model)
      is_allowed = model.allows(action)
      if is_allowed {
        league.send(action, model)
        model.apply(action)
        accepted.add(action.step)
      } else {
        // A refusal that came from a broken rule or a panic would have another kind.
        expect league.send(action, model) fails calls.CallError {
          kind: :forbidden | :invalid | :signed_out,
          ..,
        }
      }

      expect turn_order(league.quinn) == model.order().map(it => names[it])
      viewer = rng.below(model.people.size)
      if model.people[viewer].is_disabled {
        expect_shown(look(league.quinn, action.at + 1), model.games[action.at], none)
      } else {
        expect_shown(look(league.players[viewer].0, action.at + 1), model.games[action.at], viewer)
      }
    }

    for at, game in model.games {
      expect_shown(look(league.quinn, at + 1), game, none)
      expect_timeline(league.quinn, at + 1)
    }

    expect_standings(league.quinn, model, none)
    for season in all_time..=model.season { expect_standings(league.quinn, model, season) }

    // The league got far enough for all of that to mean something.
    expect steps.all(step => accepted.has(step))
    expect model.games.any(it => it.phase() is :lapsed)
    expect model.games.any(it => it.phase() is :settled and it.season > 1 and it.sides.size > 0)
  })
}
