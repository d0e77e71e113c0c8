import test_tabs { css }
import server/scenarios { TestClient, checkpoint, kill, move_clock, set_peer, start, wait }
import ./line_mail
import ./main { play }
import ./office {
  Day, Office, asked_for, book, cancel_booking, choose, come_back, look, mails_to, move_close,
  office, on, points, post_closing, set_line, turn_order, wait_until, who_is_away,
}
import ./people { id_of }
import ./roster
import ./time_away

with scenarios

fn away_names(viewer: TestClient) -> List<Text> { who_is_away(viewer).map(it => it.0) }

test "whoever lets a question lapse is marked away, mailed, and named in its timeline"
    with test_tabs {
  play(() => {
    Office { quinn, ann, bo, .. } = office()
    for closes_at in [on(:monday, "17:00"), on(:monday, "17:30"), on(:friday, "12:00")] {
      _ = post_closing(quinn, closes_at)
    }

    wait_until(:monday, "12:59")
    since = checkpoint()
    wait_until(:monday, "13:01")
    expect who_is_away(bo) == [("ann", none)]
    [mail] = mails_to("ann", since) else panic("she gets one mail")
    expect mail.contains("by Monday, March 1, 2027 at 13:00 UTC") and mail.contains("marked away")
    expect mail.contains("press \"I'm back\"") and mail.body.lines().has("https://app.example/")
    expect mails_to("bo", since).map(it => it.contains("/questions/2")) == [true]

    wait_until(:monday, "13:15")
    expect look(bo, 2).phase is :lapsed and turn_order(bo) == ["bo", "cy"]
    expect bo.open_tab("/questions/1").texts(css(".timeline p"))
      == ["quinn posted it", "Time ran out", "ann missed their turn, and was marked away"]
    expect bo.open_tab("/questions/2").texts(css(".timeline p")).last() == "Time ran out"
    expect ann.open_tab("/account").has_text(css(".alert"), "You missed a turn")

    wait_until(:monday, "14:00")
    set_line(bo, 3, 500)
    wait_until(:monday, "15:00")
    quinn.send(Server.roster.set_playing(id_of(quinn, "ann"), true))
    expect turn_order(bo) == ["ann", "cy", "bo"]
    expect choose(ann, 3, :over) fails e and e.message.contains("set in your place")
    expect points(bo) == [("ann", 0), ("bo", 0), ("cy", 0)]
  })
}

test "it takes an hour with the turn" {
  play(() => {
    (Office { quinn, .. }, closes) = (office(), each("11:00", "10:59", "10:58"))
    _ = post_closing(quinn, on(:monday, closes))
    wait_until(:monday, "10:00")
    expect look(quinn, 1).phase is :lapsed
    expect turn_order(quinn)[0] == if closes == "11:00" { "bo" } else { "ann" }
  })
}

test "nobody is marked for a lapse while the server is down, though a restart alone is no excuse" {
  play(() => {
    (Office { quinn, .. }, back_up) = (office(), each("12:59", "13:00", "15:00"))
    _ = post_closing(quinn, on(:monday, "17:00"))
    wait_until(:monday, "12:00")
    kill()
    wait_until(:monday, back_up)
    start([])
    wait_until(:monday, "15:01")
    expect look(quinn, 1).phase is :lapsed
    expect turn_order(quinn)[0] == if back_up == "12:59" { "bo" } else { "ann" }
  })
}

test "nobody is marked for a question that was waiting behind another" with test_tabs {
  play(() => {
    Office { quinn, .. } = office()
    for _ in 1..=2 { _ = post_closing(quinn, on(:friday, "12:00")) }
    wait_until(:thursday, "12:00")
    expect look(quinn, 2).phase is :lapsed and turn_order(quinn) == ["bo", "cy"]
    expect quinn.open_tab("/questions/2").texts(css(".timeline p")).last() == "Time ran out"
  })
}

test "the hour starts again when the turn passes or its due time moves, and not otherwise" {
  play(() => {
    Office { quinn, ann, cy, .. } = office()
    _ = post_closing(quinn, on(:tuesday, "09:00"))
    move_close(quinn, 1, on(:monday, "17:00"))
    wait_until(:monday, "12:10")
    what = each(0..5)
    match what {
      0 => move_close(quinn, 1, on(:monday, "13:50"))
      1 => book(ann)
      2 => book(ann, from: on(:monday, "12:20"), until: on(:monday, "12:30"))
      3 => {
        book(ann, from: on(:monday, "12:20"), until: on(:monday, "12:30"))
        kill()
        wait(30m)
        start([])
      }
      else => {
        book(ann, from: on(:friday, "09:00"))
        book(cy, until: on(:monday, "12:30"))
        _ = post_closing(quinn, on(:friday, "12:00"))
      }
    }

    wait_until(:monday, "13:01")
    expect look(quinn, 1).phase is :lapsed
    expect turn_order(quinn) == if what is 1 | 4 { ["bo", "cy"] } else { ["ann", "bo", "cy"] }
    expect ann.send(Server.time_away.mine()).has_missed_turn == (what == 4)
  })
}

test "a return at the due time doesn't save the setter, but one before it does, if the jobs are late" {
  play(() => {
    (Office { quinn, ann, .. }, early_by) = (office(), each(0s, 1s))
    book(ann, until: on(:thursday, "12:00") - early_by)
    _ = post_closing(quinn, on(:friday, "12:00"))
    wait_until(:thursday, "11:00")
    if each(true, false) { move_clock(2h) } else { wait(2h) }
    wait(5s)
    expect look(quinn, 1).phase is :lapsed
    expect away_names(quinn).has("bo") == (early_by == 0s) and turn_order(quinn)[0] == "ann"
  })
}

test "a later booking is kept, hidden until it starts, and its return time still counts" {
  play(() => {
    Office { quinn, ann, .. } = office()
    book(ann, from: on(:tuesday, "09:00"), until: on(:thursday, "09:00"))
    _ = post_closing(quinn, on(:monday, "17:00"))
    wait_until(:monday, "14:00")
    expect who_is_away(quinn) == [("ann", none)]
    match each(0..4) {
      0 => come_back(ann)
      1 => quinn.send(Server.roster.set_playing(id_of(quinn, "ann"), true))
      2 => {
        cancel_booking(ann)
        book(ann, from: on(:tuesday, "08:00"), until: on(:thursday, "09:00"))
        expect who_is_away(quinn) == [("ann", none)]
      }
      else => {}
    }

    wait_until(:tuesday, "09:00")
    expect who_is_away(quinn) == [("ann", some(on(:thursday, "09:00")))]
    wait_until(:thursday, "09:00")
    expect turn_order(quinn) == ["ann", "bo", "cy"]
  })
}

test "a league in which nobody answers runs out of players, and starts again when one is back" {
  play(() => {
    Office { quinn, bo, .. } = office()
    for day in Day.all { _ = post_closing(quinn, on(day, "17:00")) }
    wait_until(:wednesday, "18:00")
    expect away_names(quinn) == ["ann", "bo", "cy"] and look(quinn, 4).phase is :lapsed
    come_back(bo)
    set_line(bo, 5, 500)
  })
}

test "the mail about a missed turn outlasts an outage and a crash, and can't be turned off" {
  play(() => {
    (Office { quinn, ann, .. }, since) = (office(), checkpoint())
    ann.send(Server.line_mail.set_wanted(false))
    _ = post_closing(quinn, on(:monday, "17:00"))
    expect asked_for("ann", since) == [1]
    wait_until(:monday, "12:50")
    set_peer("smtp", :down)
    wait_until(:monday, "13:05")
    kill()

    later = checkpoint()
    set_peer("smtp", :ok)
    start([])
    wait(1h)
    expect away_names(quinn) == ["ann"]
    [mail] = mails_to("ann", later) else panic("she gets one mail")
    expect mail.header("subject") == "You missed your turn, and are marked away"
    expect mail.body.lines() == [
      "Lunches?",
      "",
      "It was your turn to set that line by Monday, March 1, 2027 at 13:00 UTC. The question lapsed, so you've been marked away, and the turns go on without you.",
      "",
      "You keep your place. To play again, press \"I'm back\":",
      "https://app.example/",
    ]
  })
}

test "while everyone is away nobody has the turn, and whoever comes back gets their own hour"
    with test_tabs {
  play(() => {
    (Office { quinn, ann, bo, cy }, since) = (office(), checkpoint())
    for player in [ann, bo, cy] { book(player) }
    _ = post_closing(quinn, on(:monday, "17:00"))
    tab = quinn.open_tab("/")
    expect tab.is_visible("Nobody is playing, so there's nobody to set the line.")
    expect tab.has_text(css(".turn-order"), "Nobody is playing now.")
    tab.close()

    wait_until(:monday, "12:30")
    expect ["ann", "bo", "cy"].all(name => mails_to(name, since).is_empty())
    come_back(cy)
    wait_until(:monday, "13:00")
    expect asked_for("cy", since) == [1]
    expect look(quinn, 1).phase is :lapsed and turn_order(quinn) == ["cy"]
  })
}
