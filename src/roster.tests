import tasks
import test_tabs { css }
import server/scenarios { TestClient, anonymous, becomes_true }
import ./account { joined, signed_in }
import ./main { play }
import ./office { turn_order }
import ./people { accepts, id_of, invited, send_invitation }
import ./roles { Role }

with scenarios

test "an invited player is in the league once they've accepted" with test_tabs {
  play(() => {
    (ann, _) = invited("ann")
    _ = invited("quinn", :quizmaster)
    signed_in("admin").send(Server.people.invite("bo", "bo@example.com", :player))
    expect ann.open_tab("/").texts(css(".turn-order .name")) == ["ann"]
  })
}

test "someone who hasn't been let in sees nothing of the league" with test_tabs {
  play(() => {
    stranger = joined("mal")
    expect stranger.send(Server.roster.list()) fails e and e.kind is :forbidden
    expect anonymous().send(Server.roster.list()) fails e and e.kind is :signed_out
    expect stranger.open_tab("/").has_text(css("main"), "ask a quizmaster to let you in")
  })
}

test "a quizmaster lets a newcomer in, sits them out and brings them back" with test_tabs {
  play(() => {
    tab = joined("ann").open_tab("/")
    office = invited("quinn", :quizmaster).0.open_tab("/")
    office.click("1 person is waiting to be let in.")
    expect office.texts(css("td .badge")) == ["Waiting", "Admin", "Quizmaster"]
    office.click("Let in ann@example.com")
    expect becomes_true(15s, () => tab.texts(css(".turn-order .name")) == ["ann"])
    office.click("Sit out ann@example.com")
    expect becomes_true(5s, () => tab.is_visible("Sitting out: ann"))
    office.click("Bring back ann@example.com")
    expect becomes_true(5s, () => tab.texts(css(".turn-order .name")) == ["ann"])
  })
}

test "a player can't decide who plays" {
  play(() => {
    ((ann, ann_id), (_, bo_id)) = (invited("ann"), invited("bo"))
    for id in [ann_id, bo_id] {
      expect ann.send(Server.roster.set_playing(id, false)) fails e and e.kind is :forbidden
    }
  })
}

test "someone who is promoted or disabled stops playing, and can't be brought back" {
  play(() => {
    (admin, (_, ann_id), (_, bo_id)) = (signed_in("admin"), invited("ann"), invited("bo"))
    _ = admin.send(Server.people.set_role(ann_id, :quizmaster))
    _ = admin.send(Server.people.set_disabled(bo_id, true))
    expect turn_order(admin).is_empty()
    expect admin.send(Server.roster.list()).sitting_out.map(it => it.name) == ["ann", "bo"]
    expect admin.send(Server.roster.set_playing(ann_id, true)) fails e
      and e.message == "A quizmaster can't play, since they give the answers."
    expect admin.send(Server.roster.set_playing(bo_id, true)) fails e
      and e.message == "Their account is disabled. Enable it first."
  })
}

test "someone who hasn't accepted their invitation can't be made to play" {
  play(() => {
    admin = signed_in("admin")
    admin.send(Server.people.invite("ann", "ann@example.com", :player))
    expect admin.send(Server.roster.set_playing(id_of(admin, "ann"), true)) fails e
      and e.message.contains("when they accept")
  })
}

test "inviting someone who already plays is refused, and leaves them playing" {
  play(() => {
    (admin, _) = (signed_in("admin"), invited("ann"))
    expect admin.send(Server.people.invite("Ann", "ann@example.com", :player)) fails _
    expect turn_order(admin) == ["ann"]
  })
}

test "an invited player who is promoted before they accept doesn't start playing" {
  play(() => {
    admin = signed_in("admin")
    code = send_invitation(admin, "ann", :player)
    _ = admin.send(Server.people.set_role(id_of(admin, "ann"), :quizmaster))
    expect accepts(code)
    expect turn_order(signed_in("ann")).is_empty()
  })
}

test "someone who is invited as a quizmaster, and then made a player, plays once they accept" {
  play(() => {
    admin = signed_in("admin")
    code = send_invitation(admin, "ann", :quizmaster)
    _ = admin.send(Server.people.set_role(id_of(admin, "ann"), :player))
    expect accepts(code)
    expect turn_order(admin) == ["ann"]
  })
}

test "someone who is disabled before they accept isn't shown to the league" {
  play(() => {
    admin = signed_in("admin")
    admin.send(Server.people.invite("ann", "ann@example.com", :player))
    _ = admin.send(Server.people.set_disabled(id_of(admin, "ann"), true))
    expect admin.send(Server.roster.list()).sitting_out.is_empty()
  })
}

// Disabling someone ends their link, so `suspend` enables them and invites them again.
type InviteeChange = invite_again(Role) | set_role(Role) | suspend

const invitee_changes: List<InviteeChange> = [
  :invite_again(:player), :invite_again(:quizmaster), :set_role(:player), :set_role(:quizmaster),
  :suspend,
]

test "whatever happens to an invitation, a player is in the league from when they accept" {
  play(() => {
    admin = signed_in("admin")
    var role = each(Role.player, Role.quizmaster), code = send_invitation(admin, "ann", role)
    id = id_of(admin, "ann")
    for _ in 0..2 {
      match invitee_changes[each(0..invitee_changes.size)] {
        :invite_again(new_role) =>
          (role, code) = (new_role, send_invitation(admin, "ann", new_role))
        :set_role(new_role) => {
          _ = admin.send(Server.people.set_role(id, new_role))
          role = new_role
        }
        :suspend => {
          _ = admin.send(Server.people.set_disabled(id, true))
          expect_roster(admin, playing: 0)
          _ = admin.send(Server.people.set_disabled(id, false))
          code = send_invitation(admin, "ann", role)
        }
      }

      expect_roster(admin, playing: 0)
    }

    expect accepts(code)
    expect_roster(admin, playing: if role is :player { 1 } else { 0 })
  })
}

test "someone whose invitation is sent again keeps their place for a first turn" {
  play(() => {
    admin = signed_in("admin")
    _ = send_invitation(admin, "ann", :player)
    _ = invited("bo")
    expect accepts(send_invitation(admin, "ann", :player))
    expect turn_order(admin) == ["ann", "bo"]
  })
}

fn expect_roster(viewer: TestClient, playing: Int) {
  shown = viewer.send(Server.roster.list())
  expect shown.playing.size == playing and shown.sitting_out.is_empty()
}

test "someone who is brought back just as they're promoted or disabled ends up sitting out" {
  play(() => {
    (admin, (_, ann_id), is_promoted) = (signed_in("admin"), invited("ann"), each(true, false))
    admin.send(Server.roster.set_playing(ann_id, false))
    simulate(only: [], () => {
      replies = tasks.map_index(2, i => match (i, is_promoted) {
        (0, _) => admin.post_call(Server.roster.set_playing(ann_id, true))
        (_, true) => admin.post_call(Server.people.set_role(ann_id, :quizmaster))
        (_, false) => admin.post_call(Server.people.set_disabled(ann_id, true))
      })

      expect replies[0].status() < 500 and replies[1].status() < 300
      expect turn_order(admin).is_empty()
    })
  })
}
