// Plays random leagues on the server and on a plain model of the brief. They have to accept the
// same moves, and end with the same turn order and standings.
import calls { Edit }
import random
import server/scenarios { TestClient }
import ./main { play }
import ./office { answer, call_off, choose, close, look, post, set_line, turn_order }
import ./people { invited }
import ./playing
import ./roster
import ./standings
import ./state { Figure, Side }

const names: List<Text> = ["ann", "bo", "cy", "di"]

type Step = post | set | move | choose(Side) | close | answer | call_off | toggle_playing

// Some steps are listed twice, so that most questions get as far as an answer.
const steps: List<Step> = [
  :post, :set, :set, :set, :move, :choose(:over), :choose(:over), :choose(:under), :choose(:under),
  :choose(:over), :choose(:under), :close, :answer, :answer, :call_off, :toggle_playing,
]

data Game {
  setter: Int? = none,
  line: Int = 0,
  sides: Map<Int, Side> = Map(),
  answer: Int? = none,
  is_closed: Bool = false,
  is_off: Bool = false,
}

// Players are their places in `names`. Whoever sets a line goes to the back of the queue.
data Model {
  queue: List<Int> = [0, 1, 2, 3],
  away: Set<Int> = Set(),
  games: List<Game> = [Game {}],
}

fn Model.order(self) -> List<Int> { @queue.filter(player => not @away.has(player)) }

fn Model.allows(self, step: Step, player: Int, at: Int) -> Bool {
  game = @games[at]
  is_live = not game.is_closed and game.setter is not none
  match step {
    :post | :toggle_playing => true
    :set => @order().first() == player
      and @games.find_where(it => it.setter is none and not it.is_closed) == at
    :move => is_live and not @away.has(player) and game.setter == player and game.sides.size == 0
    :choose(_) => is_live and not @away.has(player) and game.setter != player
    :close => is_live
    :answer => game.is_closed and not game.is_off
    :call_off => not game.is_off
  }
}

fn Model.apply(edit self, step: Step, player: Int, at: Int, value: Int) {
  match step {
    :post => @games.push(Game {})
    :set => {
      (@games[at].setter, @games[at].line) = (some(player), value)
      @queue = @queue.filter(other => other != player) + [player]
    }
    :move => @games[at].line = value
    :choose(side) => @games[at].sides[player] = side
    :close => @games[at].is_closed = true
    :answer => @games[at].answer = value
    :call_off => (@games[at].is_closed, @games[at].is_off) = (true, true)
    :toggle_playing => if @away.has(player) {
      _ = @away.swap_remove(player)
    } else {
      _ = @away.add(player)
    }
  }
}

// A player's points for setting and for choosing.
fn Model.points(self, player: Int) -> (Int, Int) {
  var setting = 0, choosing = 0
  for game in @games {
    actual = game.answer else continue
    if game.is_off or actual == game.line { continue }
    for chooser, side in game.sides {
      taken = if (side is :over) == (actual > game.line) { 1 } else { -1 }
      if chooser == player { choosing += taken }
      if game.setter == player { setting -= taken }
    }
  }

  (setting, choosing)
}

fn send(quinn: TestClient, player: (TestClient, Text), step: Step, number: Int, value: Figure) {
  (client, id) = player
  match step {
    :post => _ = post(quinn)
    :set => set_line(client, number, value)
    :move => {
      change = Edit.of(look(client, number).line else 0, value)
      _ = client.send(Server.playing.move_line(number, change))
    }
    :choose(side) => choose(client, number, side)
    :close => close(quinn, number)
    :answer => answer(quinn, number, value)
    :call_off => call_off(quinn, number)
    :toggle_playing => {
      is_away = quinn.send(Server.roster.list()).away.any(it => it.id == id)
      quinn.send(Server.roster.set_playing(id, is_away))
    }
  }
}

test "the server agrees with a plain model of the game" with scenarios {
  set_time_limit(2m)
  play(() => {
    var rng = random.new(each(1..=6)), model = Model {}
    (quinn, players) = (invited("quinn", :quizmaster).0, names.map(name => invited(name)))
    _ = post(quinn)
    for _ in 0..400 {
      step = steps[rng.below(steps.size)]
      (player, value) = (rng.below(names.size), rng.below(4))
      unfinished = model.games.find_where(it => it.answer is none and not it.is_off)
      is_anywhere = step is :call_off or rng.below(5) == 0
      at = if is_anywhere { rng.below(model.games.size) } else { unfinished else 0 }

      refused = send(quinn, players[player], step, at + 1, Figure.units(value)) fails _
      expect refused != model.allows(step, player, at)
      if not refused { model.apply(step, player, at, value) }
      expect turn_order(quinn) == model.order().map(it => names[it])
    }

    table = quinn.send(Server.standings.list(none))
    expect table.any(row => row.combined.record.entries > 0)
    expect table.sum(row => row.combined.record.points) == 0
    for i, name in names {
      row = table.first_where(it => it.player.name == name)
      (setting, choosing) = model.points(i)
      expect (row?.setting.record.points else 0) == setting
      expect (row?.choosing.record.points else 0) == choosing
      expect (row?.combined.record.points else 0) == setting + choosing
    }
  })
}
