import calls { Edit, Seen }
import tasks
import test_tabs { css }
import server/scenarios { becomes_true }
import ./main { play }
import ./office { look, move_close, office, post, revise, set_line, turn_order }
import ./people { id_of, invited }
import ./playing
import ./roster
import ./history

with scenarios

test "the player whose turn it is sets the line, moves it, and goes to the back" with test_tabs {
  play(() => {
    league = office()
    _ = post(league.quinn)
    (ann, bo) = (league.ann.open_tab("/"), league.bo.open_tab("/"))
    expect bo.is_visible("ann is due to set the line.") and not bo.is_visible("Set the line")
    ann.type("Your line", "1250.5")
    ann.click("Set the line")
    expect ann.texts(css(".line > *")) == ["ann's line", "1,250.5", "lunches"]
    expect ann.texts(css(".turn-order .name")) == ["bo", "cy", "ann"]

    ann.click("Move the line")
    ann.type("New line", "-0.125")
    ann.click("Move it")
    expect becomes_true(5s, () => bo.texts(css(".line strong")) == ["-0.125"])
    expect not bo.is_visible("Move the line")
    expect league.bo.send(Server.playing.move_line(1, Edit.of(-0.125, 7))) fails e
      and e.message == "Only its setter can move a line."
  })
}

test "a line that isn't a number is explained" with test_tabs {
  play(() => {
    league = office()
    _ = post(league.quinn)
    tab = league.ann.open_tab("/")
    tab.type("Your line", each("lots", "1.2345", "1000000000000"))
    tab.click("Set the line")
    expect tab.count(css(".field-error")) == 1 and look(league.ann, 1).line is none
  })
}

test "with several questions waiting, nobody can jump the queue or pick their question" {
  play(() => {
    league = office()
    for _ in 1..=4 { _ = post(league.quinn) }
    expect [1, 2, 3, 4].map(number => look(league.bo, number).setter?.name else "")
      == ["ann", "bo", "cy", "ann"]
    expect set_line(league.bo, 2, 10) fails e and e.message == "It isn't your turn to set the line."
    expect set_line(league.ann, 2, 10) fails e and e.message == "Question 1 needs its line first."
    expect set_line(league.quinn, 1, 10) fails e and e.message == "A quizmaster doesn't play."

    set_line(league.ann, 1, 10)
    expect set_line(league.bo, 1, 10) fails e and e.message == "The line has already been set."
    expect set_line(league.ann, 2, 10) fails e and e.kind is :forbidden
    set_line(league.bo, 2, 10)
    set_line(league.cy, 3, 10)
    set_line(league.ann, 4, 10)
  })
}

test "a newcomer, and someone who missed their turn, set before anyone sets again" {
  play(() => {
    league = office()
    bo_id = id_of(league.quinn, "bo")
    league.quinn.send(Server.roster.set_playing(bo_id, false))
    set_line(league.ann, post(league.quinn), 10)
    second = post(league.quinn)
    expect set_line(league.bo, second, 10) fails e and e.message.contains("You're sitting out")
    set_line(league.cy, second, 10)

    _ = invited("di")
    league.quinn.send(Server.roster.set_playing(bo_id, true))
    expect turn_order(league.ann) == ["bo", "di", "ann", "cy"]
  })
}

test "nobody sets a line on a wording that they haven't seen, and then it's fixed" {
  play(() => {
    league = office()
    seen = look(league.ann, post(league.quinn))
    revise(league.quinn, 1, title: "Dinners?")
    expect league.ann.send(Server.playing.set_line(1, Seen.of(seen.wording), 10)) fails e
      and e.message == "The question has been reworded. Read it again."

    set_line(league.ann, 1, 10)
    expect revise(league.quinn, 1, title: "Lunches?") fails e
      and e.message.contains("only the closing time can change")
    move_close(league.quinn, 1, Clock.now() + 48h)
  })
}

test "a line is stopped once if the question was reworded while it was typed" with test_tabs {
  play(() => {
    league = office()
    _ = post(league.quinn)
    tab = league.ann.open_tab("/")
    tab.type("Your line", "10")
    revise(league.quinn, 1, title: "Dinners?")
    expect becomes_true(5s, () => tab.is_visible("Dinners?"))
    tab.click("Set the line")
    expect tab.has_text(css("form"), "this has changed") and look(league.ann, 1).line is none
    tab.click("Set the line")
    expect look(league.ann, 1).line == 10
  })
}

test "a turn is used once, even if two lines are sent at the same time" {
  play(() => {
    league = office()
    for _ in 1..=2 { _ = post(league.quinn) }
    seen = Seen.of(look(league.ann, 1).wording)
    simulate(only: [], () => {
      replies =
        tasks.map_index(2, i => league.ann.post_call(Server.playing.set_line(i + 1, seen, 10)))
      expect replies.map(reply => reply.status() < 300) == [true, false]
    })
  })
}

test "a line is set once, even if the server crashes or its disk fails" {
  play(() => {
    league = office()
    setting = Server.playing.set_line(1, Seen.of(look(league.ann, post(league.quinn)).wording), 10)
    same_call = league.ann.with_header("idempotency-key", "first-line")
    _ = simulate(() => same_call.post_call(setting))
    same_call.send(setting)
    expect turn_order(league.bo) == ["bo", "cy", "ann"]
    expect league.bo.send(Server.history.of_question(1)).size == 2
  })
}
