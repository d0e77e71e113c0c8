import test_tabs { BrowserTab, css }
import server/scenarios
import ./main { play }
import ./office { answer, choose, close, office, post, set_line, turn_order }

with scenarios

fn totals(tab: BrowserTab) -> List<Text> { tab.texts(css(".board .name, .board .points")) }

test "a new season starts from zero, and a question counts for the one that it was posted in"
    with test_tabs {
  play(() => {
    league = office()
    set_line(league.ann, post(league.quinn), 100)
    choose(league.bo, 1, :over)
    tab = league.quinn.open_tab("/standings")
    tab.click("Start a new season")
    tab.click("Start it")
    expect turn_order(league.ann) == ["bo", "cy", "ann"]

    close(league.quinn, 1)
    answer(league.quinn, 1, 120)
    _ = league.play_question(league.bo, over: [league.ann, league.cy])
    tab.reload()
    expect totals(tab) == ["ann", "+1", "cy", "+1", "bo", "−2"]
    tab.type("Season", "Season 1")
    expect totals(tab) == ["bo", "+1", "ann", "−1", "cy", "0"]
    tab.type("Season", "All time")
    expect totals(tab) == ["cy", "+1", "ann", "0", "bo", "−1"]

    tab.click(css(".board .name", text: "bo"))
    expect tab.texts(css(".plays .points")) == ["−2", "+1"]
    tab.type("Season", "Season 1")
    expect tab.texts(css(".plays .points")) == ["+1"]
    tab.click("Results")
    expect tab.texts(css(".results .points")) == ["−2"]
  })
}

test "a season isn't started by a player, twice over, or straight after another" with test_tabs {
  play(() => {
    league = office()
    _ = post(league.quinn)
    expect not league.ann.open_tab("/standings").is_visible("Start a new season")
    expect league.ann.send(Server.seasons.start_next(2)) fails e and e.kind is :forbidden
    league.quinn.send(Server.seasons.start_next(2))
    expect league.quinn.send(Server.seasons.start_next(2)) fails e
      and e.message == "The league is now in season 2."
    expect league.quinn.send(Server.seasons.start_next(3)) fails e
      and e.message == "Season 2 hasn't had a question yet."
  })
}
