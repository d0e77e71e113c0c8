import calls { Seen }
import test_tabs { css }
import server/scenarios { TestClient, move_clock }
import ./main { play }
import ./office {
  Office, answer, call_off, choose, close, latest_results, office, points, post, set_line,
}
import ./people { id_of }
import ./quizmaster
import ./results
import ./seasons

with scenarios

fn to_do(person: TestClient) -> List<Text> { person.open_tab("/").texts(css(".to-do")) }

test "the first screen tells each person what's waiting for them" with test_tabs {
  play(() => {
    league = office()
    expect league.ann.open_tab("/").is_visible("No questions are in play.")
    set_line(league.ann, post(league.quinn, "Soups?"), 100)
    set_line(league.bo, post(league.quinn, "Salads?"), 100)
    _ = post(league.quinn, "Pies?")
    choose(league.ann, 2, :over)
    expect to_do(league.ann) == ["Nothing is waiting for you."]
    expect to_do(league.cy) == ["You have a line to set and 2 choices to make."]
    expect league.cy.open_tab("/").texts(css("article h3")) == ["Pies?", "Soups?", "Salads?"]

    close(league.quinn, 1)
    league.quinn.send(Server.roster.set_playing(id_of(league.quinn, "bo"), false))
    expect to_do(league.quinn) == ["You have 1 answer to give."]
    expect to_do(league.bo) == ["You're sitting out. Ask a quizmaster when you want to play again."]
  })
}

test "the first screen has the two latest results" with test_tabs {
  play(() => {
    league = office()
    _ = league.play_question(league.ann, title: "First?")
    _ = league.play_question(league.bo, title: "Second?")
    _ = league.play_question(league.cy, title: "Third?")
    expect league.bo.open_tab("/").texts(css("article h3")) == ["Third?", "Second?"]
  })
}

test "the latest results show their answers, and don't go by when they were posted" with test_tabs {
  play(() => {
    league = office()
    set_line(league.ann, post(league.quinn, "Slow?"), 100)
    _ = league.play_question(league.bo, title: "Quick?")
    close(league.quinn, 1)
    answer(league.quinn, 1, 999_999_999_999.999)
    tab = league.bo.open_tab("/")
    expect tab.texts(css("article h3")) == ["Slow?", "Quick?"]
    expect tab.texts(css(".verdict strong")) == ["999,999,999,999.999 lunches", "120 lunches"]
  })
}

test "the latest results are those that were answered or corrected last" with test_tabs {
  play(() => {
    league = office()
    Office { quinn, ann, bo, cy } = league
    set_line(ann, post(quinn), 100)
    close(quinn, 1)
    for setter in [bo, cy] { _ = league.play_question(setter) }
    expect latest_results(ann) == ["No. 3", "No. 2"]
    answer(quinn, 1, 120)
    expect latest_results(ann) == ["No. 1", "No. 3"]
    answer(quinn, 2, 80)
    expect latest_results(ann) == ["No. 2", "No. 1"]

    // The Results table goes by their numbers.
    expect ann.send(Server.results.list(none)).map(it => it.number) == [3, 2, 1]
    call_off(quinn, 2)
    expect latest_results(ann) == ["No. 1", "No. 3"]
  })
}

test "answers keep their order, though the clock stands still or is set back between them" {
  play(() => {
    Office { quinn, ann, bo, cy } = office()
    for i, setter in [ann, bo, cy] {
      set_line(setter, post(quinn), 100)
      close(quinn, i + 1)
    }

    step_back = each(0s, 30s, 1h)
    for number in [3, 2, 1] {
      move_clock(-step_back)
      quinn.send(Server.quizmaster.answer(number, Seen.of(none), 120))
    }

    expect ann.send(Server.questions.latest()).map(it => it.number) == [1, 2]

    // Giving the same answer again corrects nothing.
    answer(quinn, 3, 120)
    expect ann.send(Server.questions.latest()).map(it => it.number) == [1, 2]
  })
}

test "a correction in an earlier season is the latest result, and moves only that season's points"
    with test_tabs {
  play(() => {
    league = office()
    Office { quinn, ann, bo, cy } = league
    _ = league.play_question(ann, over: [bo])
    quinn.send(Server.seasons.start_next(2))
    _ = league.play_question(bo, over: [cy])
    answer(quinn, 1, 80)
    expect latest_results(ann) == ["No. 1", "No. 2"]
    expect points(ann, season: 1) == [("ann", 1), ("bo", -1), ("cy", 0)]
    expect points(ann, season: 2) == [("ann", 0), ("bo", -1), ("cy", 1)]
  })
}
