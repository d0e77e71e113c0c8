import test_tabs { css }
import server/scenarios
import ./main { play }
import ./office { choose, office, office_with_results, post, set_line, table_rows }
import ./people { id_of }

with scenarios

test "a player's page has their points, their plays, their luck and their rivals" with test_tabs {
  play(() => {
    league = office_with_results()
    tab = league.ann.open_tab("/standings")
    tab.click(css(".board .name", text: "bo"))
    expect tab.texts(css(".stats dd")) == ["+1", "Ranked 2", "−1", "Ranked 3", "+2", "Ranked 1"]
    expect table_rows(tab, ".plays", 5) == [
      "Teas? Under 100 99.5 +1",
      "Pies? Over 100 100 0",
      "Salads? Set the line 100 80 −1",
      "Soups? Over 100 120 +1",
    ]
    expect tab.texts(css(".counts span")) == ["1 under", "0 exact", "0 over"]
    expect tab.texts(css(".luck p"))
      == ["2 right and 0 wrong. A coin would do at least as well 25% of the time."]
    expect tab.texts(css(".rivals li > *")) == ["ann", "+2", "di", "0", "cy", "−1"]

    tab.click(css(".rivals .name", text: "cy"))
    expect tab.texts(css(".counts span")) == ["0 under", "1 exact", "0 over"]
  })
}

test "a player's page has nothing from a question that's still open" with test_tabs {
  play(() => {
    league = office()
    set_line(league.ann, post(league.quinn), 100)
    choose(league.bo, 1, :over)
    tab = league.ann.open_tab("/players/{id_of(league.quinn, "bo")}")
    expect tab.is_visible("No results yet.") and tab.count(css("aside section")) == 0
    tab.visit("/players/nobody")
    expect tab.is_visible("There's no such player.")
  })
}
