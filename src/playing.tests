import tasks
import test_tabs { css }
import server/scenarios { becomes_true, kill, start, wait }
import ./main { play }
import ./office { choose, look, office_with_line, post }
import ./quizmaster

with scenarios

test "a player chooses and changes sides, and the others only see that they've chosen"
    with test_tabs {
  play(() => {
    league = office_with_line()
    (ann, bo) = (league.ann.open_tab("/"), league.bo.open_tab("/"))
    expect ann.is_visible("Nobody has chosen yet, so the line can still move.")
    bo.click("Over")
    expect bo.texts(css("[aria-pressed=true]")) == ["Over"]
    bo.click("Under")
    expect bo.texts(css("[aria-pressed=true]")) == ["Under"]
    expect bo.is_visible("You chose under. Only you can see that.")

    choose(league.cy, 1, :over)
    expect becomes_true(5s, () => ann.is_visible("bo and cy have chosen."))
    expect ann.count(css("[aria-pressed=true]")) == 0
    expect ann.is_disabled("Over") and not ann.is_visible("Move the line")
  })
}

test "the line can't move once anyone has chosen, even from a form that's already open"
    with test_tabs {
  play(() => {
    league = office_with_line()
    tab = league.ann.open_tab("/")
    tab.click("Move the line")
    tab.type("New line", "140")
    choose(league.bo, 1, :over)
    tab.click("Move it")
    expect tab.is_visible("Someone has chosen, so the line can't move.")
    expect look(league.bo, 1).line == 100
  })
}

test "when a move and two choices race, either the move wins or both choices do" {
  play(() => {
    league = office_with_line()
    simulate(only: [], () => {
      replies = tasks.map_index(3, i => match i {
        0 => league.bo.post_call(Server.playing.choose(1, Seen.of(100), :over))
        1 => league.ann.post_call(Server.playing.move_line(1, Edit.of(100, 900)))
        else => league.cy.post_call(Server.playing.choose(1, Seen.of(100), :under))
      })

      shown = look(league.ann, 1)
      outcome = (replies.map(reply => reply.status() < 300), shown.line, shown.choosers.size)
      expect outcome == ([true, false, true], 100, 2) or outcome == ([false, true, false], 900, 0)
    })
  })
}

test "the setter and the quizmaster can't choose, and nobody can before there's a line" {
  play(() => {
    league = office_with_line()
    expect choose(league.ann, 1, :over) fails e
      and e.message == "You set this line, so you can't choose."
    expect choose(league.quinn, 1, :over) fails e and e.message == "A quizmaster doesn't play."
    expect choose(league.cy, post(league.quinn), :over) fails e
      and e.message == "The line hasn't been set yet."
  })
}

test "a choice survives a bad network and a restart" with test_tabs {
  play(() => {
    league = office_with_line()
    tab = league.bo.open_tab("/")
    tab.set_network(each(:lost_request(1), :lost_reply(1)))
    tab.click("Under")
    wait(45s)
    kill()
    start([])
    shown = look(league.bo, 1)
    expect shown.my_side == :under and shown.choosers.size == 1
  })
}

test "a choice that races the close either counts or is refused" {
  play(() => {
    league = office_with_line()
    simulate(only: [], () => {
      replies = tasks.map_index(2, i => match i {
        0 => league.bo.post_call(Server.playing.choose(1, Seen.of(100), :over))
        else => league.quinn.post_call(Server.quizmaster.close(1))
      })

      shown = look(league.cy, 1)
      expect shown.phase is :awaiting_answer
      expect (replies[0].status() < 300) == (shown.choosers.size == 1)
    })
  })
}
