// Withdrawing invitations, by hand or by disabling or demoting an admin.
import random
import tasks
import test_tabs { css }
import server/scenarios { TestClient, anonymous, checkpoint, wait }
import ./account { mailed_code, signed_in }
import ./main { play }
import ./office { mails_to, office, turn_order }
import ./people { Withdrawn, accepts, id_of, invited, pending, send_invitation }
import ./reset
import ./roles { Role }

with scenarios

test "disabling an admin withdraws the invitations to be an admin or a quizmaster" with test_tabs {
  play(() => {
    (_, (ada, _), (mo, _)) = (office(), invited("ada", :admin), invited("mo", :admin))
    (max_code, di_code) = (send_invitation(mo, "max", :admin), send_invitation(mo, "di", :player))
    ed_code = send_invitation(mo, "ed", :player)
    _ = mo.send(Server.people.set_role(id_of(mo, "ed"), :quizmaster))
    tab = ada.open_tab("/people")
    tab.click("More for mo@example.com")
    tab.click("Disable account")
    expect not accepts(max_code) and not accepts(ed_code)

    expect tab.texts(css(".toast[data-kind=warning]")) == [
      "2 invitations were withdrawn: ed (ed@example.com) to be a quizmaster and max (max@example.com) to be an admin. You can invite them again. ×",
    ]

    expect accepts(di_code) and turn_order(ada) == ["ann", "bo", "cy", "di"]
    tab.click("More for mo@example.com")
    tab.click("Enable account")
    expect signed_in("mo").send(Server.account.me()).is_admin
    expect not accepts(max_code) and not accepts(ed_code)
    tab.close()

    // They're mailed no more than once in ten minutes, so this waits for longer.
    wait(11m)
    since = checkpoint()
    for name in ["max", "ed"] {
      anonymous().send(Server.reset.send_link("{name}@example.com"))
    }

    wait(1m)
    expect mails_to("max", since).is_empty() and mails_to("ed", since).is_empty()
  })
}

test "demoting an admin withdraws them too, whoever sent them, and they can be sent again"
    with test_tabs {
  play(() => {
    (_, (ada, _), _) = (office(), invited("ada", :admin), invited("mo", :admin))
    (max_code, old_code) =
      (send_invitation(ada, "max", :admin), send_invitation(ada, "ed", :quizmaster))
    tab = ada.open_tab("/people")
    for (name, change) in [("max", "Make quizmaster"), ("quinn", "Disable account")] {
      tab.click("More for {name}@example.com")
      tab.click(change)
      expect pending(ada) == [("ed", :quizmaster), ("max", :quizmaster)]
      expect tab.count(css(".toast")) == 0
    }

    tab.click("More for mo@example.com")
    tab.click("Make quizmaster")
    expect pending(ada).is_empty() and not accepts(max_code)
    expect tab.has_text(css(".toast"), "2 invitations were withdrawn")

    new_code = send_invitation(ada, "ed", :quizmaster)
    expect not accepts(old_code) and accepts(new_code)
    me = signed_in("ed").send(Server.account.me())
    expect me.is_quizmaster and not me.is_admin
  })
}

test "a withdrawn invitation lets nobody in, and keeps no place for a first turn" with test_tabs {
  play(() => {
    quinn = office().quinn
    old_code = send_invitation(quinn, "di", :player)
    tab = quinn.open_tab("/people")
    tab.click("More for di@example.com")
    tab.click("Withdraw invitation")
    expect not tab.is_visible("di@example.com") and not accepts(old_code)

    for name in ["ed", "di"] { expect accepts(send_invitation(quinn, name, :player)) }
    expect turn_order(quinn) == ["ann", "bo", "cy", "ed", "di"]
  })
}

test "People shows the role that each invitation is for" with test_tabs {
  play(() => {
    admin = signed_in("admin")
    _ = (
      send_invitation(admin, "di", :player),
      send_invitation(admin, "ed", :player),
      send_invitation(admin, "max", :admin),
    )
    _ = send_invitation(admin, "zoe", :admin)
    _ = admin.send(Server.people.set_role(id_of(admin, "ed"), :quizmaster))
    _ = admin.send(Server.people.set_disabled(id_of(admin, "zoe"), true))
    expect admin.open_tab("/people").texts(css("td:has(.badge)")) == [
      "Invited to be a player",
      "Invited to be a quizmaster",
      "Invited to be an admin",
      "Admin",
      "Disabled Invited to be an admin",
    ]
  })
}

test "an invitation that races its sender's removal is refused or withdrawn" {
  play(() => {
    (admin, (mo, mo_id), is_disabled) =
      (signed_in("admin"), invited("mo", :admin), each(true, false))
    simulate(only: [], () => {
      replies = tasks.map_index(2, i => match (i, is_disabled) {
        (0, _) => mo.post_call(Server.people.invite("max", "max@example.com", :admin))
        (_, true) => admin.post_call(Server.people.set_disabled(mo_id, true))
        (_, false) => admin.post_call(Server.people.set_role(mo_id, :quizmaster))
      })

      expect replies[0].status() < 500 and replies[1].status() < 300
      expect pending(admin).is_empty()
    })
  })
}

// ## Random histories

// What the admins have given someone. `link` is the one that should work, if any.
data Grant { role: Role, link: Text? = none, is_accepted: Bool = false, is_disabled: Bool = false }

// `grants` is by name. `links` has every one that was ever mailed.
data Model { grants: Map<Text, Grant> = Map(), links: List<Text> = [] }

fn Model.invite(edit self, sender: TestClient, name: Str, role: Role) {
  link = send_invitation(sender, name, role)
  @links.push(link)
  @grants[name] = Grant { role, link }
}

fn Model.accept(edit self, name: Str) {
  expect accepts(@grants[name].link else return)
  @grants[name] = Grant { ..@grants[name], link: none, is_accepted: true }
}

// Makes one change to one person, on the server and here.
fn Model.take_step(edit self, edit rng: random.Rng, admin: TestClient) {
  (name, role) = (copy guests[rng.below(guests.size)], Role.all[rng.below(3)])
  is_zoe_in = @grants.get("zoe") == Grant { role: :admin, is_accepted: true }
  sender = if is_zoe_in and rng.below(2) == 0 { signed_in("zoe") } else { copy admin }
  was = copy @grants.get(name) else return @invite(sender, name, role)
  var told = List<Withdrawn>()
  match rng.below(5) {
    0 => if not was.is_accepted and not was.is_disabled { @invite(sender, name, role) }
    1 => @accept(name)
    2 => {
      told = admin.send(Server.people.set_disabled(id_of(admin, name), not was.is_disabled))
      @grants[name] = Grant { ..was, link: none, is_disabled: not was.is_disabled }
    }
    else => {
      told = admin.send(Server.people.set_role(id_of(admin, name), role))
      @grants[name].role = role
    }
  }

  (now, earlier) = (copy @grants[name], copy @grants)
  has_lost_powers = now.role != was.role or (now.is_disabled and not was.is_disabled)
  if was.is_accepted and was.role is :admin and has_lost_powers {
    @grants.retain((_, grant) => grant.is_accepted or grant.role is :player)
  }

  gone = earlier.keys().sorted().filter(it => not @grants.has(it))
  expect told.map(it => (it.email, it.role))
    == gone.map(it => ("{it}@example.com", earlier[it].role))
}

const guests: List<Text> = ["di", "ed", "max", "mo", "zoe"]

// Returns the role that they get in with, if they do, once they've asked to reset their password.
fn powers_of(name: Str) -> Role? {
  since = checkpoint()
  anonymous().send(Server.reset.send_link("{name}@example.com"))
  wait(1m)
  if not mails_to(name, since).is_empty() { expect accepts(mailed_code(name, since)) }
  signing_in = Server.account.sign_in("{name}@example.com", "a-password")
  if anonymous().post_call(signing_in).status() >= 300 { return none }
  me = signed_in(name).send(Server.account.me())
  if me.is_admin { :admin } else if me.is_quizmaster { :quizmaster } else { :player }
}

test "no invitation gives powers once an admin has gone, and all the others stand" {
  set_time_limit(2m)
  play(() => {
    var rng = random.new(each(1..=30)), model = Model {}
    admin = signed_in("admin")
    for name in ["mo", "zoe"] {
      model.invite(admin, name, :admin)
      model.accept(name)
    }

    for _ in 0..20 {
      model.take_step(edit rng, admin)
      waiting = model.grants.keys().sorted().filter(name => not model.grants[name].is_accepted)
      expect pending(admin) == waiting.map(name => (name, model.grants[name].role))
    }

    // Everyone is enabled again, and tries every way in that they have.
    for person in admin.send(Server.people.list()).filter(it => it.is_disabled) {
      _ = admin.send(Server.people.set_disabled(person.id, false))
    }

    for link in model.links {
      expect accepts(link) == model.grants.any((_, grant) => grant.link == link)
    }

    // An invitee whose link ended when they were disabled has to be invited again.
    model.grants.retain((_, grant) => grant.is_accepted or grant.link is not none)
    wait(11m)
    for name in guests { expect powers_of(name) == model.grants.get(name)?.role }
  })
}
