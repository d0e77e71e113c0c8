import test_tabs { css }
import server/scenarios
import ./main { play }
import ./office { office, office_with_results, post, table_rows }

with scenarios

test "the results list every question that's over, and can be searched" with test_tabs {
  play(() => {
    league = office_with_results()
    _ = post(league.quinn, "Still open?")
    tab = league.cy.open_tab("/results")
    expect table_rows(tab, ".results", 7) == [
      "Buns? Mar 1, 2027 ann 100 – Called off –",
      "Teas? Mar 1, 2027 di 100 99.5 Under +1",
      "Pies? Mar 1, 2027 cy 100 100 Exact hit 0",
      "Salads? Mar 1, 2027 bo 100 80 Under −1",
      "Soups? Mar 1, 2027 ann 100 120 Over −3",
    ]

    tab.type("Search the results", "salad")
    expect tab.texts(css(".results .name")) == ["Salads?"]
  })
}

test "the spreadsheet has everyone's points, and no title runs as a formula" with test_tabs {
  play(() => {
    league = office()
    tab = league.cy.open_tab("/results")
    expect tab.is_visible("No question is over yet.")
    _ = league.play_question(league.ann, under: [league.bo], outcome: 120.5, title: "=1+1")
    tab.click("Download CSV")

    // The writer may put quotes around any cell.
    expect tab.downloads()[0].text().replace("\"", "").lines()[1..] == [
      "1,1,2027-03-01,'=1+1,100.000,120.500,bo,under,-1",
      "1,1,2027-03-01,'=1+1,100.000,120.500,ann,set,1",
    ]
  })
}
