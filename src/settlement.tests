import calls { Seen }
import test_tabs { BrowserTab, css }
import server/scenarios
import ./main { play }
import ./office { answer, call_off, choose, close, look, office, post, set_line }
import ./people { invited }
import ./quizmaster

with scenarios

// The points of those who chose under, of the setter, and of those who chose over.
fn points_shown(tab: BrowserTab) -> List<Text> { tab.texts(css(".camps .points")) }

test "the answer moves the points, and a correction moves them again" with test_tabs {
  play(() => {
    (league, (di, _)) = (office(), invited("di"))
    set_line(league.ann, post(league.quinn), 100)
    for player in [copy league.bo, di] { choose(player, 1, :over) }
    choose(league.cy, 1, :under)
    close(league.quinn, 1)

    tab = league.quinn.open_tab("/questions/1")
    expect points_shown(tab).is_empty() and not league.bo.open_tab("/").is_visible("Settle")
    tab.type("The answer", "1204.5")
    tab.click("Settle")
    expect tab.texts(css(".verdict")) == ["The answer was 1,204.5 lunches, so over wins."]
    expect tab.texts(css(".camp .name")) == ["cy", "bo", "di"]
    expect points_shown(tab) == ["−1", "−1", "+1", "+1"]

    tab.click("Correct the answer")
    tab.type("The answer", "99")
    tab.click("Settle")
    expect tab.texts(css(".verdict")) == ["The answer was 99 lunches, so under wins."]
    expect points_shown(tab) == ["+1", "+1", "−1", "−1"]
  })
}

test "an exact hit moves no points, and nor does a question that's then called off" with test_tabs {
  play(() => {
    league = office()
    _ = league.play_question(league.ann, over: [league.bo, league.cy], outcome: 100)
    tab = league.bo.open_tab("/questions/1")
    expect tab.has_text(css(".verdict"), "an exact hit") and points_shown(tab) == ["0", "0", "0"]

    call_off(league.quinn, league.play_question(league.bo, over: [league.ann]))
    tab.visit("/questions/2")
    expect points_shown(tab).is_empty() and tab.count(css(".verdict")) == 0
  })
}

test "the first screen has the two latest results" with test_tabs {
  play(() => {
    league = office()
    _ = league.play_question(league.ann, title: "First?")
    _ = league.play_question(league.bo, title: "Second?")
    _ = league.play_question(league.cy, title: "Third?")
    expect league.bo.open_tab("/").texts(css("article h3")) == ["Third?", "Second?"]
  })
}

test "an answer is refused before the close, from a player, and over one that wasn't seen" {
  play(() => {
    league = office()
    set_line(league.ann, post(league.quinn), 100)
    expect answer(league.quinn, 1, 120) fails e
      and e.message == "The question has to close before it's answered."
    close(league.quinn, 1)
    expect answer(league.bo, 1, 120) fails e and e.kind is :forbidden
    answer(league.quinn, 1, 120)
    expect league.quinn.send(Server.quizmaster.answer(1, Seen.of(none), 80)) fails e
      and e.message == "Someone else has just given an answer."
    expect look(league.bo, 1).answer == 120
  })
}

test "the latest result is the one that closed last, and not the one that was posted last"
    with test_tabs {
  play(() => {
    league = office()
    set_line(league.ann, post(league.quinn, "Slow?"), 100)
    _ = league.play_question(league.bo, title: "Quick?")
    close(league.quinn, 1)
    answer(league.quinn, 1, 999_999_999_999.999)
    tab = league.bo.open_tab("/")
    expect tab.texts(css("article h3")) == ["Slow?", "Quick?"]
    expect tab.texts(css(".verdict strong")) == ["999,999,999,999.999 lunches", "120 lunches"]
  })
}
