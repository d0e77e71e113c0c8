import test_tabs { css }
import server/scenarios { kill, start }
import ./main { play }
import ./office { office, post, terms }
import ./questions

with scenarios

test "a quizmaster posts a question and edits it, and the players see it" with test_tabs {
  play(() => {
    league = office()
    tab = league.quinn.open_tab("/")
    tab.click("Post a question")
    tab.type("Question", "How many lunches?")
    tab.type("Unit", "lunches")
    tab.type("Choosing closes", "2027-03-05T11:00")
    tab.click("Post")
    expect tab.address() == "/questions/1"
    expect tab.has_text(css("time"), "Mar 5, 2027, 11:00")

    tab.click("Edit")
    tab.type("Question", "How many hot lunches?")
    tab.click("Save")
    expect league.ann.open_tab("/").texts(css("article h3")) == ["How many hot lunches?"]
  })
}

test "a closing time that has passed is explained, and what was typed stays" with test_tabs {
  play(() => {
    tab = office().quinn.open_tab("/post")
    tab.type("Question", "How many lunches?")
    tab.type("Choosing closes", "2027-02-26T11:00")
    tab.click("Post")
    expect tab.texts(css(".field-error")) == ["That time has already passed."]
    expect tab.value("Question") == "How many lunches?"
  })
}

test "a player can't post or edit a question" with test_tabs {
  play(() => {
    league = office()
    number = post(league.quinn)
    expect not league.ann.open_tab("/").is_visible("Post a question")
    expect not league.ann.open_tab("/questions/1").is_visible("Edit")
    expect league.ann.open_tab("/post").is_visible("Only a quizmaster can post or edit a question.")
    expect post(league.ann) fails e and e.kind is :forbidden
    change = Edit.of(terms("Lunches?"), terms("Dinners?"))
    expect league.ann.send(Server.quizmaster.revise(number, change)) fails e
      and e.kind is :forbidden
  })
}

test "a question is posted once, even if it's sent again after the server is killed" {
  play(() => {
    league = office()
    same_call = league.quinn.with_header("idempotency-key", "k1")
    lunches = terms("Lunches?")
    expect same_call.send(Server.quizmaster.post(lunches)) == 1
    kill()
    start([])
    expect same_call.send(Server.quizmaster.post(lunches)) == 1
    expect league.ann.send(Server.questions.one(2)) fails e and e.kind is :not_found
  })
}
