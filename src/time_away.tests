import tasks
import test_tabs { css }
import server/scenarios { becomes_true, checkpoint, kill, move_clock, start, wait }
import ./account { joined, signed_in }
import ./main { play }
import ./office {
  Office, answer, book, cancel_booking, choose, close, come_back, look, mails_to, office, on, plain,
  points, post, post_closing, set_line, turn_order, wait_until, who_is_away,
}
import ./people { id_of, invited }
import ./playing
import ./roster

with scenarios

const in_your_place =
  "This line was set in your place while you were away, so you can't choose on it."

const you_are_away = "You're away. To play again, press \"I'm back\"."

test "the turns go on without a player from their start to their return, in their place" {
  play(() => {
    (Office { quinn, ann, bo, cy }, since) = (office(), checkpoint())
    book(ann, from: on(:tuesday, "09:00"), until: on(:thursday, "09:00"))
    expect turn_order(bo) == ["ann", "bo", "cy"]
    expect who_is_away(bo).is_empty() and who_is_away(quinn).is_empty()

    wait_until(:tuesday, "10:00")
    expect who_is_away(bo) == [("ann", some(on(:thursday, "09:00")))]
    for _ in 1..=3 { _ = post_closing(quinn, on(:friday, "17:00")) }
    expect set_line(ann, 1, 500) fails e and e.message == you_are_away
    for i, setter in [bo, cy, bo] { set_line(setter, i + 1, 500) }

    wait_until(:thursday, "09:00")
    expect mails_to("ann", since).is_empty()
    expect turn_order(bo) == ["ann", "cy", "bo"] and who_is_away(bo).is_empty()
    for number in 1..=3 {
      expect choose(ann, number, :over) fails e and e.message == in_your_place
    }

    set_line(ann, post(quinn), 500)
    expect turn_order(bo) == ["cy", "bo", "ann"]
    expect choose(ann, 3, :over) fails e and e.message == in_your_place
  })
}

test "someone who is away can't choose until they're back, and then their choice stands" {
  play(() => {
    Office { quinn, ann, bo, cy } = office()
    book(cy)
    expect who_is_away(ann) == [("cy", none)]
    expect points(quinn) == [("ann", 0), ("bo", 0), ("cy", 0)]
    set_line(ann, post(quinn), 500)
    expect choose(cy, 1, :over) fails e and e.message == you_are_away
    come_back(cy)
    choose(cy, 1, :over)
    book(cy)
    choose(bo, 1, :under)
    close(quinn, 1)
    answer(quinn, 1, 520)
    expect points(quinn) == [("ann", 0), ("bo", -1), ("cy", 1)]
  })
}

test "a start and a return count at once, before the job has saved them" {
  play(() => {
    Office { quinn, ann, bo, cy } = office()
    for _ in 1..=2 { _ = post(quinn) }
    set_line(ann, 1, 500)
    for player in [ann, bo] { book(player, from: on(:monday, "10:00")) }
    book(cy, until: on(:monday, "10:00"))
    wait(5s)
    move_clock(1h)
    expect turn_order(quinn) == ["bo", "ann"]  // The job really is late.

    // Any write wakes the job, so each of these gets a run of its own.
    match each(0..5) {
      0 => expect ann.send(Server.playing.move_line(1, Edit.of(500, 510))) fails e
        and e.message == you_are_away
      1 => expect set_line(bo, 2, 500) fails e and e.message == you_are_away
      2 => expect choose(bo, 1, :over) fails e and e.message == you_are_away
      3 => choose(cy, 1, :over)
      else => set_line(cy, 2, 500)
    }

    wait(5s)
    expect turn_order(quinn) == ["cy"]
  })
}

test "a booking can be changed or cancelled, before or after it starts" {
  play(() => {
    Office { quinn, ann, .. } = office()
    book(ann, from: on(:monday, "10:00"))
    book(ann, from: on(:monday, "11:00"), until: on(:monday, "12:00"))
    come_back(ann)  // She isn't away, so neither of these does anything.
    quinn.send(Server.roster.set_playing(id_of(quinn, "ann"), true))
    wait_until(:monday, "10:30")
    expect who_is_away(quinn).is_empty()

    wait_until(:monday, "11:30")
    book(ann, from: on(:monday, "11:00"), until: on(:monday, "15:00"))
    wait_until(:monday, "12:30")
    expect who_is_away(quinn) == [("ann", some(on(:monday, "15:00")))]
    expect ann.send(Server.time_away.cancel(Seen.of(Times {}))) fails e
      and e.message.contains("has changed")
    match each(0..3) {
      0 => cancel_booking(ann)
      1 => quinn.send(Server.roster.set_playing(id_of(quinn, "ann"), true))
      else => {
        book(ann, from: on(:monday, "13:00"))
        expect who_is_away(quinn).is_empty()
        cancel_booking(ann)
      }
    }

    wait_until(:monday, "14:00")
    expect turn_order(quinn) == ["ann", "bo", "cy"]
    expect ann.send(Server.time_away.mine()).times == Times {}
  })
}

test "a line is only in the place of those ahead of its setter, however they come back"
    with test_tabs {
  play(() => {
    Office { quinn, ann, bo, cy } = office()
    set_line(ann, post(quinn), 500)
    for player in [ann, bo] { book(player) }
    set_line(cy, post(quinn), 500)  // Bo was ahead of Cy, and Ann wasn't.
    _ = cy.send(Server.playing.move_line(2, Edit.of(500, 510)))
    come_back(ann)
    bo_id = id_of(quinn, "bo")
    match each(0..4) {
      0 => come_back(bo)
      1 => cancel_booking(bo)
      2 => quinn.send(Server.roster.set_playing(bo_id, true))
      else => for is_playing in [false, true] {
        quinn.send(Server.roster.set_playing(bo_id, is_playing))
      }
    }

    for address in ["/", "/questions/2"] {
      expect bo.open_tab(address).texts(css("main .alert")) == [in_your_place]
      expect ann.open_tab(address).count(css("main .alert")) == 0
    }

    expect choose(bo, 2, :over) fails e and e.message == in_your_place
    expect look(bo, 2).my_moves.is_empty()
    choose(bo, 1, :over)
    for player in [ann, invited("di").0] { choose(player, 2, :over) }
  })
}

type Exclusion = sat_out | disabled | promoted

test "sitting out cancels time away, so no return lets anyone in" {
  play(() => {
    Office { quinn, ann, bo, .. } = office()
    (admin, ann_id) = (signed_in("admin"), id_of(quinn, "ann"))
    book(ann, from: each(none, some(on(:tuesday, "18:00"))), until: on(:wednesday, "09:00"))
    wait_until(:tuesday, "09:00")
    how = each(Exclusion.sat_out, Exclusion.disabled, Exclusion.promoted)
    for is_excluded in [true, false] {
      match how {
        :sat_out => quinn.send(Server.roster.set_playing(ann_id, false))
        :disabled => _ = quinn.send(Server.people.set_disabled(ann_id, is_excluded))
        :promoted => _ = admin.send(
          Server.people.set_role(ann_id, if is_excluded { :quizmaster } else { :player })
        )
      }

      expect who_is_away(bo).is_empty()
      wait(1h)
    }

    wait_until(:wednesday, "10:00")
    ann_again = signed_in("ann")
    expect come_back(ann_again) fails e and e.message.contains("You're sitting out")
    expect book(ann_again) fails e and e.message.contains("You're sitting out")
    expect bo.send(Server.roster.list()).sitting_out.map(it => it.name) == ["ann"]
    set_line(bo, post(quinn), 500)
    quinn.send(Server.roster.set_playing(ann_id, true))
    choose(ann_again, 1, :over)
  })
}

test "only a player can book, and only for times that are to come, in order" {
  play(() => {
    Office { quinn, bo, .. } = office()
    (ten, after_start) = (on(:monday, "10:00"), "The return has to be after the start.")
    expect book(bo, from: ten, until: ten) fails e and e.message == after_start
    expect book(bo, from: ten, until: ten - 1m) fails e and e.message == after_start
    expect book(bo, until: on(:monday, "09:00")) fails e and e.message.contains("already passed")
    expect book(bo, from: on(:monday, "08:59")) fails e and e.message.contains("has passed")
    expect book(quinn) fails e and e.message == "A quizmaster doesn't play."
    stranger = joined("mal")
    expect book(stranger) fails e and e.code == "waiting"
    expect come_back(stranger) fails e and e.code == "waiting"
    expect who_is_away(bo).is_empty()

    book(bo, from: on(:monday, "09:00"), until: ten + 24h * 365 * 500)
    expect turn_order(bo) == ["ann", "cy"]
  })
}

test "a start or a return that falls while the server is down takes effect once it's up" {
  play(() => {
    Office { quinn, bo, cy, .. } = office()
    book(bo, from: on(:monday, "10:00"), until: on(:monday, "11:00"))
    book(cy, from: on(:monday, "10:00"), until: on(:monday, "18:00"))
    wait_until(:monday, "09:30")
    kill()
    wait_until(:monday, "12:00")
    start([])
    wait(1s)
    expect turn_order(quinn) == ["ann", "bo"]
    expect who_is_away(quinn) == [("cy", some(on(:monday, "18:00")))]
  })
}

test "someone who comes back or books just as they're sat out ends up sitting out" {
  play(() => {
    Office { quinn, ann, .. } = office()
    (ann_id, is_away) = (id_of(quinn, "ann"), each(true, false))
    if is_away { book(ann) }
    simulate(only: [], () => {
      replies = tasks.map_index(2, i => match (i, is_away) {
        (0, _) => quinn.post_call(Server.roster.set_playing(ann_id, false))
        (_, true) => ann.post_call(Server.time_away.come_back())
        (_, false) => ann.post_call(Server.time_away.book(Edit.of(Times {}, Times {})))
      })

      expect replies[0].status() < 300 and replies[1].status() < 500
      expect turn_order(quinn) == ["bo", "cy"] and who_is_away(quinn).is_empty()
    })
  })
}

test "a player books, changes and cancels time away on their account screen" with test_tabs {
  play(() => {
    Office { ann, bo, .. } = office()
    (tab, others) = (ann.open_tab("/account"), bo.open_tab("/"))
    tab.type("Away from", "2027-03-01T09:02")
    tab.type("Back at", "2027-03-01T09:02")
    tab.click("Book time away")
    expect tab.texts(css(".field-error")) == ["The return has to be after the start."]
    tab.type("Back at", "2027-03-04T09:00")
    tab.click("Book time away")
    expect plain(tab.texts(css(".booking")))
      == ["From Mar 1, 2027, 9:02 AM, you'll be away until Mar 4, 2027, 9:00 AM."]
    expect others.count(css(".turn-order .away")) == 0

    wait_until(:monday, "09:05")
    expect others.texts(css(".turn-order .name")) == ["bo", "cy"]
    expect plain(others.texts(css(".turn-order .away")))
      == ["ann is away until Mar 4, 2027, 9:00 AM."]
    tab.type("Back at", "")
    tab.click("Change booking")
    expect tab.texts(css(".booking")) == ["You're away, with no return time."]
    tab.click("Cancel booking")
    expect turn_order(bo) == ["ann", "bo", "cy"] and tab.value("Away from") == ""
  })
}

test "a player goes away now, adds a return time, and says that they're back" with test_tabs {
  play(() => {
    Office { quinn, cy, .. } = office()
    wait(20s)
    tab = cy.open_tab("/account")
    tab.click("Book time away")
    expect who_is_away(quinn) == [("cy", none)]
    wait(3m)
    tab.type("Back at", "2027-03-01T18:00")
    tab.click("Change booking")
    tab.visit("/")
    expect plain(tab.texts(css(".to-do")))
      == ["You're away until Mar 1, 2027, 6:00 PM. The turns go on without you."]
    tab.click("I'm back")
    expect tab.texts(css(".turn-order .name")) == ["ann", "bo", "cy"]
    expect not tab.is_visible("I'm back")
  })
}

test "someone who can't book has an account screen without the form" with test_tabs {
  play(() => {
    tab = each(office().quinn, joined("mal")).open_tab("/account")
    expect tab.is_visible("Change name") and not tab.is_visible("Book time away")
  })
}

test "a quizmaster brings back one player who is away, and sits out another" with test_tabs {
  play(() => {
    Office { quinn, ann, bo, cy } = office()
    for player in [ann, bo] { book(player) }
    book(cy, from: on(:friday, "09:00"))
    tab = quinn.open_tab("/people")
    expect tab.texts(css("td .badge")) == ["Playing", "Away", "Away", "Admin", "Quizmaster"]
    tab.click("Bring back ann@example.com")
    tab.click("Sit out bo@example.com")
    expect becomes_true(5s, () => who_is_away(quinn).is_empty())
    expect turn_order(quinn) == ["ann", "cy"]
  })
}

test "the rules explain time away, missed turns and dodging" with test_tabs {
  play(() => {
    expect joined("mal").open_tab("/rules").texts(css(".steps h2"))[6..]
      == ["The turns go on while you're away", "A missed turn marks you away", "No dodging"]
  })
}

test "the furthest return time that can be sent doesn't break anyone's screen" with test_tabs {
  play(() => {
    Office { ann, bo, .. } = office()
    book(ann, until: Clock.now() + 24h * 365 * each(7_900, 1_000_000))
    expect bo.open_tab("/").has_text(css(".turn-order .away"), "ann is away until")
    expect ann.open_tab("/account").is_visible("Cancel booking")
  })
}
