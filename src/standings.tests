import test_tabs { css }
import server/scenarios { becomes_true }
import ./main { play }
import ./office { answer, office, office_with_results, table_rows }
import ./people { id_of, invited }

with scenarios

test "each of the three standings has its own figures and order" with test_tabs {
  play(() => {
    tab = office_with_results().bo.open_tab("/standings")
    expect tab.texts(css(".stats dd"))
      == ["di", "+3 points", "di", "+1 point", "bo and di", "+2 points"]
    expect table_rows(tab, ".board", 5)
      == ["1 di +1 +2 +3", "2 bo −1 +2 +1", "2 cy 0 +1 +1", "4 ann −3 −2 −5", "– ed 0 0 0"]
    expect tab.texts(css(".is-me .name")) == ["bo"]

    tab.click(css("[role=tab]", text: "Setting"))
    expect table_rows(tab, ".board", 6)
      == ["1 di 1 1 0 +1", "2 cy 1 0 0 0", "3 bo 1 0 1 −1", "4 ann 1 0 1 −3", "– ed 0 0 0 0"]

    tab.click(css("[role=tab]", text: "Choosing"))
    expect table_rows(tab, ".board", 6) == [
      "1 bo 2 0 100% +2", "1 di 2 0 100% +2", "3 cy 2 1 67% +1", "4 ann 0 2 0% −2", "– ed 0 0 – 0",
    ]
  })
}

test "the first screen's table follows a correction, and keeps someone who has left"
    with test_tabs {
  play(() => {
    league = office_with_results()
    tab = league.ann.open_tab("/")
    expect tab.texts(css(".top-of-table .points")) == ["+3", "+1", "+1", "−5"]
    _ = league.quinn.send(Server.people.set_disabled(id_of(league.quinn, "di"), true))
    answer(league.quinn, 1, 20)
    expect becomes_true(
      5s,
      () => tab.texts(css(".top-of-table .name")) == ["ann", "di", "bo", "cy"],
    )
    expect tab.texts(css(".top-of-table .points")) == ["+1", "+1", "−1", "−1"]
    expect tab.texts(css(".top-of-table .rank")) == ["1", "1", "3", "3"]
  })
}

test "before any result, nobody leads" with test_tabs {
  play(() => {
    tab = office().ann.open_tab("/standings")
    expect tab.texts(css(".stats dd")) == ["Nobody yet", "Nobody yet", "Nobody yet"]
    expect table_rows(tab, ".board", 5) == ["– ann 0 0 0", "– bo 0 0 0", "– cy 0 0 0"]
    expect tab.count(css(".race")) == 0
  })
}

test "the chart draws each player's running total" with test_tabs {
  play(() => {
    tab = office_with_results().ann.open_tab("/standings")
    expect tab.texts(css(".race .legend .name")) == ["di", "bo", "cy", "ann"]
    expect tab.texts(css(".race .tick")) == ["+4", "+2", "0", "−2", "−4", "−6"]

    // The drawing's y goes down, so it's the total with its sign changed.
    expect tab.attribute(css(".race svg"), "viewBox") == "0 -4 4 10"
    expect tab.attribute(css("polyline.series-1"), "points") == "0,0 1,-1 2,-2 3,-2 4,-3"
    expect tab.attribute(css("polyline.series-4"), "points") == "0,0 1,3 2,4 3,4 4,5"
  })
}

test "someone outside the top five still sees their own place and line" with test_tabs {
  play(() => {
    league = office()
    others = ["di", "ed", "flo", "gus"].map(name => invited(name).0)
    _ = league.play_question(league.ann, over: others + [copy league.bo, copy league.cy])
    tab = league.ann.open_tab("/")
    expect tab.texts(css(".top-of-table .rank")) == ["1", "1", "1", "1", "1", "7"]
    tab.click("All the standings")
    expect tab.texts(css(".legend .name")) == ["bo", "cy", "di", "ed", "flo", "ann"]
    expect tab.count(css("polyline")) == 7 and tab.texts(css(".stats dd"))[0] == "6-way tie"
  })
}
