import test_tabs { css }
import server/scenarios { TestClient }
import ./main { play }
import ./office { choose, close, office, post, set_line }
import ./people { id_of }

with scenarios

fn to_do(person: TestClient) -> List<Text> { person.open_tab("/").texts(css(".to-do")) }

test "the first screen tells each person what's waiting for them" with test_tabs {
  play(() => {
    league = office()
    expect league.ann.open_tab("/").is_visible("No questions are in play.")
    set_line(league.ann, post(league.quinn, "Soups?"), 100)
    set_line(league.bo, post(league.quinn, "Salads?"), 100)
    _ = post(league.quinn, "Pies?")
    choose(league.ann, 2, :over)
    expect to_do(league.ann) == ["Nothing is waiting for you."]
    expect to_do(league.cy) == ["You have a line to set and 2 choices to make."]
    expect league.cy.open_tab("/").texts(css("article h3")) == ["Pies?", "Soups?", "Salads?"]

    close(league.quinn, 1)
    league.quinn.send(Server.roster.set_playing(id_of(league.quinn, "bo"), false))
    expect to_do(league.quinn) == ["You have 1 answer to give."]
    expect to_do(league.bo) == ["You're sitting out. Ask a quizmaster when you want to play again."]
  })
}
