import test_tabs { css }
import server/scenarios { anonymous }
import ./account { joined, signed_in }
import ./main { play }
import ./people { invited }

with scenarios

test "an invited player is in the league once they've accepted" with test_tabs {
  play(() => {
    (ann, _) = invited("ann")
    _ = invited("quinn", :quizmaster)
    signed_in("admin").send(Server.people.invite("bo", "bo@example.com", :player))
    expect ann.open_tab("/").texts(css(".turn-order .name")) == ["ann"]
  })
}

test "someone who hasn't been let in sees nothing of the league" with test_tabs {
  play(() => {
    stranger = joined("mal")
    expect stranger.send(Server.roster.list()) fails e and e.kind is :forbidden
    expect anonymous().send(Server.roster.list()) fails e and e.kind is :signed_out
    expect stranger.open_tab("/").has_text(css("main"), "ask a quizmaster to let you in")
  })
}
