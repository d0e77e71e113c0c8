// What happens to pending invitations when an admin is disabled or demoted.
import test_tabs { css }
import server/scenarios { TestClient, anonymous, checkpoint, wait }
import ./account { mailed_code, signed_in }
import ./main { play }
import ./office { mails_to, office, turn_order }
import ./people { id_of, invited }
import ./reset
import ./roles { Role }

with scenarios

// Returns the code in their link.
fn invite(sender: TestClient, name: Str, role: Role) -> Text {
  since = checkpoint()
  sender.send(Server.people.invite(name, "{name}@example.com", role))
  mailed_code(name, since)
}

// Returns false if the link is refused.
pub fn accepts(code: Str) -> Bool {
  anonymous().send(Server.reset.set_password(code, "a-password")) catch error {
    expect error.kind is :invalid
    return false
  }

  true
}

pub fn pending(viewer: TestClient) -> List<(Text, Role)> {
  viewer.send(Server.people.list())
    .filter(it => it.is_invited)
    .map(it => (it.name, it.role))
    .sorted_by(it => it.0)
}

test "disabling an admin withdraws the invitations to be an admin or a quizmaster" with test_tabs {
  play(() => {
    (_, (ada, _), (mo, _)) = (office(), invited("ada", :admin), invited("mo", :admin))
    (max_code, di_code) = (invite(mo, "max", :admin), invite(mo, "di", :player))
    ed_code = invite(mo, "ed", :player)
    _ = mo.post_call(Server.people.set_role(id_of(mo, "ed"), :quizmaster))
    tab = ada.open_tab("/people")
    tab.click("More for mo@example.com")
    tab.click("Disable account")
    expect not accepts(max_code) and not accepts(ed_code)

    // They're mailed no more than once in ten minutes, so this waits for longer.
    wait(11m)
    since = checkpoint()
    for name in ["max", "ed"] {
      anonymous().send(Server.reset.send_link("{name}@example.com"))
    }

    wait(1m)
    expect mails_to("max", since).is_empty() and mails_to("ed", since).is_empty()
    expect tab.texts(css(".toast[data-kind=warning]")) == [
      "2 invitations were withdrawn: ed (ed@example.com) to be a quizmaster and max (max@example.com) to be an admin. You can send them again.",
    ]

    expect accepts(di_code) and turn_order(ada) == ["ann", "bo", "cy", "di"]
    tab.click("More for mo@example.com")
    tab.click("Enable account")
    expect signed_in("mo").send(Server.account.me()).is_admin
    expect not accepts(max_code) and not accepts(ed_code)
  })
}

test "demoting an admin withdraws them too, whoever sent them, and they can be sent again"
    with test_tabs {
  play(() => {
    (_, (ada, _), _) = (office(), invited("ada", :admin), invited("mo", :admin))
    (max_code, old_code) = (invite(ada, "max", :admin), invite(ada, "ed", :quizmaster))
    tab = ada.open_tab("/people")
    for (name, change) in [("max", "Make quizmaster"), ("quinn", "Disable account")] {
      tab.click("More for {name}@example.com")
      tab.click(change)
      expect pending(ada) == [("ed", :quizmaster), ("max", :quizmaster)]
      expect tab.count(css(".toast")) == 0
    }

    tab.click("More for mo@example.com")
    tab.click("Make quizmaster")
    expect pending(ada).is_empty() and not accepts(max_code)
    expect tab.has_text(css(".toast"), "2 invitations were withdrawn")

    new_code = invite(ada, "ed", :quizmaster)
    expect not accepts(old_code) and accepts(new_code)
    me = signed_in("ed").send(Server.account.me())
    expect me.is_quizmaster and not me.is_admin
  })
}

test "People shows the role that each invitation is for" with test_tabs {
  play(() => {
    admin = signed_in("admin")
    _ = (invite(admin, "di", :player), invite(admin, "ed", :player), invite(admin, "max", :admin))
    _ = invite(admin, "zoe", :admin)
    _ = admin.post_call(Server.people.set_role(id_of(admin, "ed"), :quizmaster))
    _ = admin.post_call(Server.people.set_disabled(id_of(admin, "zoe"), true))
    expect admin.open_tab("/people").texts(css("td:has(.badge)")) == [
      "Invited to be a player",
      "Invited to be a quizmaster",
      "Invited to be an admin",
      "Admin",
      "Disabled Invited to be an admin",
    ]
  })
}
