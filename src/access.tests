import calls { Edit, Seen }
import server/access_test { Customer }
import server/scenarios { TestClient, anonymous }
import server/two_worlds
import ./account { joined, signed_in }
import ./main { play }
import ./office { Office, answer, choose, close, move_close, office, on, post, set_line }
import ./people { id_of, invited }
import ./quizmaster
import ./playing
import ./seasons
import ./time_away { Times }

// This fails if a user can see or change what's another's, or use what's only for quizmasters. It
// finds each export by itself. The game is meant to be shared, so its routes are listed here.
test "each route keeps users apart" with scenarios {
  set_time_limit(5m)
  access_test.run(play, set_up_users, [
    :shared("/_calls/account/join"),
    :shared("/_calls/reset/*"),
    :shared("/_calls/roster/list"),
    :shared("/_calls/questions/*"),
    :shared("/_calls/history/*"),
    :shared("/_calls/playing/*"),
    :shared("/_calls/profiles/*"),
    :shared("/_calls/results/*"),
    :shared("/_calls/seasons/current"),
    :shared("/_calls/standings/*"),
  ])
}

// The test above lets a `:shared` route send anything. This one plays a scene twice, changing only
// a secret, and fails if any route then sends an outsider something different.
test "only staff can tell what a member's email address is" with scenarios {
  set_time_limit(5m)
  two_worlds.run(play, worlds => {
    (admin, (bo, _)) = (signed_in("admin"), invited("bo"))
    _ = worlds.secretly_either(
      owner: admin,
      outsiders: [bo, anonymous()],
      () => admin.post_call(Server.people.invite("Ann", "ann@example.com", :player)),
      () => admin.post_call(Server.people.invite("Ann", "amy@example.com", :player)),
    )

    expect bo.send(Server.seasons.start_next(2)) fails e and e.kind is :forbidden
  })
}

test "nobody else can tell that a player has booked time away, until it starts" with scenarios {
  set_time_limit(5m)
  two_worlds.run(play, worlds => {
    Office { quinn, ann, bo, .. } = office()
    _ = post(quinn, closes_in: 100h)
    times = Times { starts_at: on(:tuesday, "09:00"), returns_at: on(:thursday, "09:00") }
    _ = worlds.secretly(
      owner: ann,
      outsiders: [bo, quinn, signed_in("admin"), anonymous()],
      () => ann.post_call(Server.time_away.book(Edit.of(Times {}, times))),
    )
  })
}

// These two close the question, which is meant to show the choices.
const closing: [Str] = ["POST /_calls/quizmaster/close", "POST /_calls/quizmaster/call_off"]

// When a scene ends, the outsiders try every write, with inputs that two_worlds makes up. It can't
// make up an edit that matches a question's saved terms, so without this example it would leave
// `revise` untested.
fn show_how_to_revise(quinn: TestClient, number: Int) {
  move_close(quinn, number, Clock.now() + 48h)
}

test "nobody else can tell which side a player has chosen, not even an admin" with scenarios {
  set_time_limit(5m)
  two_worlds.run(play, except: closing, worlds => {
    Office { quinn, ann, bo, cy } = office()
    set_line(ann, post(quinn), 100)
    choose(cy, 1, :over)
    _ = worlds.secretly_either(
      owner: bo,
      outsiders: [ann, cy, quinn, signed_in("admin"), anonymous()],
      () => bo.post_call(Server.playing.choose(1, Seen.of(100), :over)),
      () => bo.post_call(Server.playing.choose(1, Seen.of(100), :under)),
    )

    show_how_to_revise(quinn, 1)
  })
}

// Here the results, standings and profiles have something in them, and the secret is a change of
// sides.
test "a side stays hidden in a league that has results, seasons and other open questions"
    with scenarios {
  set_time_limit(5m)
  two_worlds.run(play, except: closing, worlds => {
    league = office()
    Office { quinn, ann, bo, cy } = league
    _ = league.play_question(ann, over: [bo], under: [cy])
    set_line(bo, post(quinn), 100)
    quinn.send(Server.seasons.start_next(2))
    set_line(cy, post(quinn), 100)
    for number in [2, 3] { choose(ann, number, :over) }
    choose(bo, 3, :over)
    _ = worlds.secretly_either(
      owner: ann,
      outsiders: [bo, cy, quinn],
      () => ann.post_call(Server.playing.choose(3, Seen.of(100), :over)),
      () => ann.post_call(Server.playing.choose(3, Seen.of(100), :under)),
    )

    close(quinn, 2)
    answer(quinn, 2, 80)
    show_how_to_revise(quinn, 3)
  })
}

// Everyone knows Cy's side on question 1, so a reply that compared his two would give this one
// away.
test "a side stays hidden from those who know the same player's last one" with scenarios {
  set_time_limit(5m)
  two_worlds.run(play, except: closing, worlds => {
    league = office()
    Office { quinn, ann, bo, cy } = league
    _ = league.play_question(ann, over: [cy])
    set_line(bo, post(quinn), 100)
    _ = worlds.secretly_either(
      owner: cy,
      outsiders: [ann, bo, quinn],
      () => cy.post_call(Server.playing.choose(2, Seen.of(100), :over)),
      () => cy.post_call(Server.playing.choose(2, Seen.of(100), :under)),
    )

    show_how_to_revise(quinn, 2)
  })
}

test "someone who hasn't been let in can't tell what goes on in the league" with scenarios {
  set_time_limit(5m)
  two_worlds.run(play, worlds => {
    (quinn, (ann, _)) = (invited("quinn", :quizmaster).0, invited("ann"))
    stranger = joined("mal")
    _ = worlds.secretly(owner: quinn, outsiders: [stranger, anonymous()], () => {
      set_line(ann, post(quinn), 100)
      quinn.post_call(Server.quizmaster.close(1))
    })

    expect stranger.send(Server.playing.choose(1, Seen.of(100), :over)) fails e
      and e.code == "waiting"
  })
}

// List what a lower role may use after `except`, so that a route that's added later is refused too.
const only_for_admins = """
  /_calls/people/* except /_calls/people/list /_calls/people/invite /_calls/people/withdraw
  /_calls/people/set_disabled
  """

// This is called for each of two users, on one server. If the test can't make an export work, it
// prints a line to add here, and a release waits for that.
fn set_up_users(name: Str) -> Customer {
  (user, signed_out, admin) = (invited(name).0, joined("old-{name}"), signed_in("admin"))
  expect signed_out.post("/_calls/sign_out", "").status() == 204
  ((clerk, _), (leaver, leaver_id)) =
    (invited("clerk-{name}", :quizmaster), invited("left-{name}", :quizmaster))
  admin.send(Server.people.invite("late-{name}", "late-{name}@example.com", :player))
  admin.send(Server.people.withdraw(id_of(admin, "late-{name}")))
  Customer {
    people: [user],
    staff: [copy admin, copy clerk],  // They may see every user's data.
    staff_only: [
      "/_calls/people/*", "/_calls/quizmaster/*", "/_calls/roster/set_playing",
      "/_calls/seasons/start_next",
    ],
    refused: [(signed_out, "/_calls/account/me"), (clerk, only_for_admins)],
    leavers: [(leaver, admin.new_call(Server.people.set_disabled(leaver_id, true)))],
  }
}
