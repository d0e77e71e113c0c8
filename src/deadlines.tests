import test_tabs { css }
import server/scenarios { becomes_true, kill, move_clock, start, wait }
import ./main { play }
import ./office { choose, look, move_close, office, post, set_line, turn_order }

with scenarios

test "the choices are shown when the closing time comes, and no more are taken" with test_tabs {
  play(() => {
    league = office()
    set_line(league.ann, post(league.quinn, closes_in: 2m), 100)
    choose(league.bo, 1, :under)
    tab = league.cy.open_tab("/")
    wait(1m)
    expect tab.count(css(".camp")) == 0 and tab.is_enabled("Over")
    expect becomes_true(70s, () => tab.texts(css(".camp.under .name")) == ["bo"])
    expect tab.texts(css(".camp.over .name")).is_empty()
    expect choose(league.cy, 1, :over) fails e and e.message == "This question has closed."
    expect choose(league.bo, 1, :over) fails e and e.message == "This question has closed."
  })
}

test "a question whose time passed while the server was down closes, and can't be extended" {
  play(() => {
    league = office()
    set_line(league.ann, post(league.quinn, closes_in: 1h), 100)
    kill()
    wait(2h)
    start([])
    expect choose(league.bo, 1, :over) fails e and e.message == "This question has closed."
    expect move_close(league.quinn, 1, Clock.now() + 24h) fails e
      and e.message == "This question has closed."
    expect becomes_true(5s, () => look(league.bo, 1).phase is :awaiting_answer)
  })
}

test "a question can't be extended once its time has come, before the job has saved that" {
  play(() => {
    league = office()
    set_line(league.ann, post(league.quinn, closes_in: 1h), 100)
    wait(45m)
    move_clock(1h)
    expect look(league.bo, 1).phase is :choosing  // The job really is late.
    expect move_close(league.quinn, 1, Clock.now() + 24h) fails e
      and e.message == "This question has closed."
  })
}

test "a question that closes without a line doesn't use up the turn" with test_tabs {
  play(() => {
    league = office()
    (_, _) = (post(league.quinn, closes_in: 1h), post(league.quinn, closes_in: 24h * 365 * 500))
    wait(2h)
    expect set_line(league.ann, 1, 100) fails e and e.message == "This question has closed."
    expect league.bo.open_tab("/questions/1").has_text(css("main"), "Nobody set a line in time")
    expect turn_order(league.bo) == ["ann", "bo", "cy"]
    set_line(league.ann, 2, 100)
  })
}
