import test_tabs { css }
import server/scenarios { becomes_true, kill, start }
import ./account { signed_in }
import ./main { play }
import ./office { call_off, choose, close, look, office, post, set_line, terms, turn_order }
import ./people { id_of }
import ./questions

with scenarios

test "a quizmaster posts a question and edits it, and the players see it" with test_tabs {
  play(() => {
    league = office()
    tab = league.quinn.open_tab("/")
    tab.click("Post a question")
    tab.type("Question", "How many lunches?")
    tab.type("Unit", "lunches")
    tab.type("Choosing closes", "2027-03-05T11:00")
    tab.click("Post")
    expect tab.address() == "/questions/1"
    expect tab.has_text(css(".closes"), "Mar 5, 2027, 11:00")

    tab.click("Edit")
    tab.type("Question", "How many hot lunches?")
    tab.click("Save")
    expect league.ann.open_tab("/").texts(css("article h3")) == ["How many hot lunches?"]
  })
}

test "if the line is set while a question is being reworded, its closing time can still be saved"
    with test_tabs {
  play(() => {
    league = office()
    wording = look(league.quinn, post(league.quinn)).wording
    tab = league.quinn.open_tab("/questions/1/edit")
    field = each("Question", "Unit", "How it will be settled")
    saved = tab.value(field)
    tab.type(field, "Dinners")
    tab.type("Choosing closes", "2027-03-05T11:00")
    set_line(league.ann, 1, 100)
    expect becomes_true(5s, () => tab.has_text(css("form"), "only the closing time can change"))
    expect tab.value(field) == saved

    tab.click("Save")
    expect tab.has_text(css(".closes"), "Mar 5, 2027, 11:00")
    expect look(league.bo, 1).wording == wording
  })
}

test "a closing time that has passed is explained, and what was typed stays" with test_tabs {
  play(() => {
    tab = office().quinn.open_tab("/post")
    tab.type("Question", "How many lunches?")
    tab.type("Choosing closes", "2027-02-26T11:00")
    tab.click("Post")
    expect tab.texts(css(".field-error")) == ["That time has already passed."]
    expect tab.value("Question") == "How many lunches?"
  })
}

test "a player can't post or edit a question" with test_tabs {
  play(() => {
    league = office()
    number = post(league.quinn)
    expect not league.ann.open_tab("/").is_visible("Post a question")
    expect not league.ann.open_tab("/questions/1").is_visible("Edit")
    expect league.ann.open_tab("/post").is_visible("Only a quizmaster can post or edit a question.")
    expect post(league.ann) fails e and e.kind is :forbidden
    change = Edit.of(terms("Lunches?"), terms("Dinners?"))
    expect league.ann.send(Server.quizmaster.revise(number, change)) fails e
      and e.kind is :forbidden
  })
}

test "a question is posted once, even if it's sent again after the server is killed" {
  play(() => {
    league = office()
    same_call = league.quinn.with_header("idempotency-key", "k1")
    lunches = terms("Lunches?")
    expect same_call.send(Server.quizmaster.post(lunches)) == 1
    kill()
    start([])
    expect same_call.send(Server.quizmaster.post(lunches)) == 1
    expect league.ann.send(Server.questions.one(2)) fails e and e.kind is :not_found
  })
}

test "a quizmaster closes a question early, which shows the choices" with test_tabs {
  play(() => {
    league = office()
    set_line(league.ann, post(league.quinn), 100)
    choose(league.bo, 1, :over)
    tab = league.quinn.open_tab("/questions/1")
    tab.click("Close now")
    tab.click("Close it")
    expect tab.texts(css(".camp.over .name")) == ["bo"]
    expect not tab.is_visible("Close now") and not tab.is_visible("Edit")
    expect choose(league.cy, 1, :over) fails e and e.message == "This question has closed."
  })
}

test "a quizmaster calls a question off, and the players are told why" with test_tabs {
  play(() => {
    league = office()
    set_line(league.ann, post(league.quinn), 100)
    tab = league.quinn.open_tab("/questions/1")
    tab.click("Call off")
    tab.type("Reason", "The cafeteria is shut.")
    tab.click("Call it off")
    expect league.bo.open_tab("/questions/1").has_text(css(".alert"), "The cafeteria is shut.")
    expect close(league.quinn, 1) fails e and e.message == "This question has been called off."
    expect look(league.bo, 1).closes_at <= Clock.now()
    expect turn_order(league.bo) == ["bo", "cy", "ann"]
  })
}

test "a player can't rule on a question, nor on one that they played before being promoted" {
  play(() => {
    league = office()
    set_line(league.ann, post(league.quinn), 100)
    expect close(league.ann, 1) fails e and e.kind is :forbidden
    expect call_off(league.ann, 1) fails e and e.kind is :forbidden

    admin = signed_in("admin")
    _ = admin.send(Server.people.set_role(id_of(admin, "ann"), :quizmaster))
    expect look(league.ann, 1).my_rulings.is_empty()
    expect call_off(league.ann, 1) fails e and e.message.contains("You played this question")
  })
}

test "a question isn't called off from a screen that hasn't seen its line" {
  play(() => {
    league = office()
    set_line(league.ann, post(league.quinn), 100)
    expect league.quinn.send(Server.quizmaster.call_off(1, Seen.of(:needs_line), "Stale")) fails e
      and e.message == "The question has moved on. Look at it again."
  })
}

test "a question is asked again with its wording, and a new closing time" with test_tabs {
  play(() => {
    league = office()
    tab = league.quinn.open_tab("/questions/{league.play_question(league.ann, title: "Soups?")}")
    tab.click("Ask again")
    expect tab.value("Choosing closes") == ""
    tab.type("Choosing closes", "2027-03-12T11:00")
    tab.click("Post")
    expect look(league.bo, 2).wording == look(league.bo, 1).wording
    expect look(league.bo, 2).phase is :needs_line
  })
}
