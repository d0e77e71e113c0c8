import calls { Seen }
import test_tabs { BrowserTab, css }
import server/scenarios
import ./main { play }
import ./office {
  Office, answer, call_off, choose, close, latest_results, look, office, post, set_line,
}
import ./people { id_of, invited }
import ./quizmaster
import ./results
import ./standings

with scenarios

// The points of those who chose under, of the setter, and of those who chose over.
fn points_shown(tab: BrowserTab) -> List<Text> { tab.texts(css(".camps .points")) }

test "the answer moves the points, and a correction moves them again" with test_tabs {
  play(() => {
    (league, (di, _)) = (office(), invited("di"))
    set_line(league.ann, post(league.quinn), 100)
    for player in [copy league.bo, di] { choose(player, 1, :over) }
    choose(league.cy, 1, :under)
    close(league.quinn, 1)

    tab = league.quinn.open_tab("/questions/1")
    expect points_shown(tab).is_empty() and not league.bo.open_tab("/").is_visible("Settle")
    tab.type("The answer", "1204.5")
    tab.click("Settle")
    expect tab.texts(css(".verdict")) == ["The answer was 1,204.5 lunches, so over wins."]
    expect tab.texts(css(".camp .name")) == ["cy", "bo", "di"]
    expect points_shown(tab) == ["−1", "−1", "+1", "+1"]

    tab.click("Correct the answer")
    tab.type("The answer", "99")
    tab.click("Settle")
    expect tab.texts(css(".verdict")) == ["The answer was 99 lunches, so under wins."]
    expect points_shown(tab) == ["+1", "+1", "−1", "−1"]
  })
}

test "an exact hit moves no points, and nor does a question that's then called off" with test_tabs {
  play(() => {
    league = office()
    _ = league.play_question(league.ann, over: [league.bo, league.cy], outcome: 100)
    tab = league.bo.open_tab("/questions/1")
    expect tab.has_text(css(".verdict"), "an exact hit") and points_shown(tab) == ["0", "0", "0"]

    call_off(league.quinn, league.play_question(league.bo, over: [league.ann]))
    tab.visit("/questions/2")
    expect points_shown(tab).is_empty() and tab.count(css(".verdict")) == 0
  })
}

test "an answer is refused before the close, from a player, and over one that wasn't seen" {
  play(() => {
    league = office()
    set_line(league.ann, post(league.quinn), 100)
    expect answer(league.quinn, 1, 120) fails e
      and e.message == "The question has to close before it's answered."
    close(league.quinn, 1)
    expect answer(league.bo, 1, 120) fails e and e.kind is :forbidden
    answer(league.quinn, 1, 120)
    expect league.quinn.send(Server.quizmaster.answer(1, Seen.of(none), 80)) fails e
      and e.message == "Someone else has just given an answer."
    expect look(league.bo, 1).answer == 120
  })
}

test "the spreadsheet, the chart and a player's page go by when the questions closed"
    with test_tabs {
  play(() => {
    league = office()
    Office { quinn, ann, bo, cy } = league
    set_line(ann, post(quinn, "First?"), 100)
    choose(cy, 1, :over)
    _ = league.play_question(bo, under: [cy], title: "Second?")
    close(quinn, 1)
    answer(quinn, 1, 120)
    answer(quinn, 2, 130)

    rows = cy.send(Server.results.spreadsheet(none)).replace("\"", "").lines()[1..]
    expect rows.map(row => Text(row.split(',').list()[1])) == ["2", "2", "1", "1"]
    expect cy.send(Server.standings.race(none)).first_where(it => it.player.name == "cy")?.totals
      == [0, -1, 0]
    tab = cy.open_tab("/players/{id_of(quinn, "cy")}")
    expect tab.texts(css(".plays .name")) == ["First?", "Second?"]

    // These two have orders of their own.
    tab.click("Results")
    expect tab.texts(css(".results .name")) == ["Second?", "First?"]
    expect latest_results(cy) == ["No. 2", "No. 1"]
  })
}
