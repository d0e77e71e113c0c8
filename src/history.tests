import calls { Edit }
import test_tabs { css }
import server/scenarios { kill, start, wait }
import ./main { play }
import ./office {
  answer, call_off, choose, close, look, move_close, office, on, plain, post, post_closing, revise,
  set_line, wait_until,
}
import ./playing
import ./state { Figure }

with scenarios

test "a question's timeline has every change to it, and no choice" with test_tabs {
  play(() => {
    league = office()
    revise(league.quinn, post(league.quinn, closes_in: 1h), title: "Dinners?")
    set_line(league.ann, 1, 100)
    _ = league.ann.send(Server.playing.move_line(1, Edit.of(100, 110.5)))
    choose(league.bo, 1, :over)
    wait(2h)
    answer(league.quinn, 1, 1200)
    answer(league.quinn, 1, 1200)
    answer(league.quinn, 1, 120)
    call_off(league.quinn, 1)
    expect league.cy.open_tab("/questions/1").texts(css(".timeline p")) == [
      "quinn posted it",
      "quinn reworded it",
      "ann set the line at 100",
      "ann moved the line to 110.5",
      "Time ran out",
      "quinn gave the answer, 1,200",
      "quinn corrected the answer to 120",
      "quinn called it off",
    ]
  })
}

test "a timeline says where the close was moved to, and when choosing closes" with test_tabs {
  play(() => {
    league = office()
    _ = post_closing(league.quinn, on(:friday, "12:00"))
    wait_until(:monday, "10:00")
    move_close(league.quinn, 1, on(:wednesday, "17:00"))
    tab = league.ann.open_tab("/questions/1")
    expect plain(tab.texts(css(".timeline p")))
      == ["quinn posted it", "quinn moved the close to Mar 3, 2027, 5:00 PM", "Choosing closes"]
    expect plain(tab.texts(css(".timeline time"))).last() == "Mar 3, 2027, 5:00 PM"
    expect look(league.ann, 1).line_due_at == on(:tuesday, "17:00")
  })
}

test "time runs out at the closing time, even if the server was down then" with test_tabs {
  play(() => {
    league = office()
    set_line(league.ann, post(league.quinn, closes_in: 1h), 100)
    kill()
    wait(48h)
    start([])
    wait(5s)
    tab = league.bo.open_tab("/questions/1")
    expect tab.texts(css(".timeline p")).last() == "Time ran out"
    expect tab.has_text(css(".timeline li:last-child time"), "Mar 1, 2027, 10:00")
  })
}

test "a setter can move a line many times, but can't flood its timeline" {
  play(() => {
    league = office()
    set_line(league.ann, post(league.quinn), 0)
    for line in 0..198 {
      change = Edit.of(Figure.units(line * 1_000), Figure.units((line + 1) * 1_000))
      _ = league.ann.send(Server.playing.move_line(1, change))
    }

    expect league.bo.send(Server.history.of_question(1)).size == 200
    expect league.ann.send(Server.playing.move_line(1, Edit.of(198, 199))) fails e
      and e.message == "This question has been changed so often that its line can't move again."
    expect look(league.ann, 1).my_moves.is_empty()

    // The question is still played out.
    choose(league.bo, 1, :over)
    close(league.quinn, 1)
    answer(league.quinn, 1, 250)
    expect look(league.bo, 1).setter_points == -1
  })
}
