// Scenes get their users from `joined`, `signed_in` and `join_by_form`, and from people.tests.
import test_tabs { BrowserTab, css, open_tab }
import server/scenarios {
  Checkpoint, Reply, TestClient, anonymous, as_user, becomes_true, checkpoint, last_as_reply,
}
import ./main { play }
import ./people { invited }
import ./roster

// `Server.FILE.NAME(…)` makes the call that the page would. A client's `send` sends it and returns
// the result, or fails as it would on the page. `post_call` returns the whole reply.
pub fn joined(name: Str) -> TestClient { joined_at("{name}@example.com", name) }

pub fn joined_at(email: Str, name: Str) -> TestClient {
  since = checkpoint()
  _ = post_join(email, name, none)
  reply = post_join(email, name, code_mailed_to(email, since))
  expect reply.status() == 200
  as_user(name).with_login(reply)
}

fn post_join(email: Str, name: Str, code: Text?) -> Reply {
  anonymous().post_call(Server.account.join(name, email, "a-password", code))
}

pub fn mailed_code(name: Str, since: Checkpoint) -> Text {
  code_mailed_to("{name.lower_ascii()}@example.com", since)
}

// The newest mail to that address starts with its code, or with a link that ends in it.
fn code_mailed_to(email: Str, since: Checkpoint) -> Text {
  to_them: Text = "MAIL {email}"
  expect becomes_true(20s, () => not since.outgoing_calls(to_them).is_empty())
  line = copy last_as_reply(since.outgoing_calls(to_them)).body.lines()[0]
  Text(line.cut('#').1 else line)
}

// The settings in `play` add an admin, who is `signed_in("admin")`.
pub fn signed_in(name: Str) -> TestClient {
  signing_in = Server.account.sign_in("{name}@example.com", "a-password")
  as_user(name).with_login(anonymous().post_call(signing_in))
}

pub fn join_by_form(tab: BrowserTab, name: Str) {
  tab.click("Create an account")
  tab.type("Email", "{name}@example.com")
  tab.type("Name", name)
  tab.type("Password", "a-password")
  since = checkpoint()
  tab.click("Join")
  tab.type("Code", mailed_code(name, since))
  tab.click("Join")
}

pub fn sign_in_by_form(tab: BrowserTab, name: Str, password: Str) {
  tab.type("Email", "{name}@example.com")
  tab.type("Password", password)
  tab.click("Sign in")
}

test "signing in takes the right password, which its owner can change" with scenarios, test_tabs {
  play(() => {
    (_, tab) = (joined("ann"), open_tab("/"))
    sign_in_by_form(tab, "ann", "a-wrong-one")
    expect tab.is_visible("Those details don't match an account.")
    sign_in_by_form(tab, "ann", "a-password")
    tab.visit("/account")
    tab.type("Current password", "a-password")
    tab.type("New password", "another-password")
    tab.click("Change password")
    expect tab.is_visible("Your password has been changed.")
  })
}

test "a visitor creates an account, and is told to wait" with scenarios, test_tabs {
  play(() => {
    tab = open_tab("/")
    join_by_form(tab, "ann")
    expect tab.has_text(css("main"), "ask a quizmaster to let you in")
  })
}

test "nobody joins without the code that was mailed to their address" with scenarios {
  play(() => {
    since = checkpoint()
    _ = post_join("ann@example.com", "ann", none)
    anns_code = mailed_code("ann", since)
    expect post_join("bo@example.com", "bo", anns_code).contains("That code is wrong")
    expect anonymous().send(Server.account.sign_in("bo@example.com", "a-password")) fails _
  })
}

test "the code to join comes from the sender's bare address" with scenarios {
  play(() => {
    since = checkpoint()
    _ = joined("ann")
    [mail] = since.outgoing_calls("MAIL ann@example.com") else panic("she gets one mail")
    expect mail.header("subject") == "Your code to join Set the Line"
    expect mail.header("from") == "app@example.com"
  })
}

test "a player changes the name that the league sees" with scenarios, test_tabs {
  play(() => {
    tab = invited("ann").0.open_tab("/account")
    tab.type("Your name in the league", "Ann Lee")
    tab.click("Change name")
    expect signed_in("admin").send(Server.roster.list()).playing[0].name == "Ann Lee"
  })
}
