// When a line is due, and what happens then. Question 1 is posted on Monday, just after 09:00.
import calls { Edit, Seen }
import tasks
import test_tabs { css }
import server/scenarios { becomes_true, kill, move_clock, start, wait }
import ./history
import ./main { play }
import ./office {
  Day, Office, answer, call_off, choose, close, come_back, look, minute_of, move_close, office, on,
  points, post_closing, set_line, turn_order, wait_until,
}
import ./people { id_of }
import ./playing
import ./results
import ./state { Event, line_due_for }

with scenarios

const too_late = "It's past the time when the line was due, so it can't be set or moved."

test "a line can't move once it's due, and choosing goes on until the close" {
  play(() => {
    Office { quinn, ann, bo, cy } = office()
    _ = post_closing(quinn, on(:monday, "17:00"))
    wait_until(:monday, "12:59")
    set_line(ann, 1, 500)
    wait_until(:monday, "13:00")
    expect ann.send(Server.playing.move_line(1, Edit.of(500, 510))) fails e
      and e.message == too_late
    expect look(ann, 1).my_moves.is_empty()

    wait_until(:monday, "16:59")
    for player in [bo, cy] { choose(player, 1, :over) }
    wait_until(:monday, "17:00")
    answer(quinn, 1, 520)
    expect points(quinn) == [("ann", -2), ("bo", 1), ("cy", 1)]
  })
}

test "a question with no line lapses when that's due, even if the server is down then" {
  play(() => {
    Office { quinn, ann, .. } = office()
    _ = post_closing(quinn, on(:monday, "17:00"))
    is_down = each(false, true)
    if is_down {
      wait_until(:monday, "12:00")
      kill()
      wait_until(:monday, "15:00")
      start([])
    } else {
      wait_until(:monday, "13:00")
    }

    expect set_line(ann, 1, 1) fails e and e.message == too_late
    expect move_close(quinn, 1, on(:friday, "12:00")) fails e
      and e.message == "This question closed without a line."
    shown = look(ann, 1)
    expect shown.phase is :lapsed and minute_of(shown.closes_at) == on(:monday, "13:00")
    timeline = ann.send(Server.history.of_question(1))
    var events: List<(Event, Moment)> = [
      (:posted, on(:monday, "09:00")), (:closed, on(:monday, "13:00")),
    ]
    if not is_down {
      events.push((:missed_by(id_of(quinn, "ann")), on(:monday, "13:00")))
    }

    expect timeline.map(it => (it.event, minute_of(it.at))) == events
    expect ann.send(Server.results.list(none)).map(it => it.closes_at) == [shown.closes_at]
    if not is_down { come_back(ann) }
    expect turn_order(ann) == ["ann", "bo", "cy"]
    expect points(ann) == [("ann", 0), ("bo", 0), ("cy", 0)]
  })
}

expect line_due_for(on(:monday, "17:00"), now: on(:monday, "09:00")) == on(:monday, "13:00")
expect line_due_for(on(:friday, "12:00"), now: on(:monday, "09:00")) == on(:thursday, "12:00")
expect line_due_for(on(:monday, "10:20"), now: on(:monday, "10:00")) == on(:monday, "10:10")
expect line_due_for(on(:wednesday, "09:00"), now: on(:monday, "09:00")) == on(:tuesday, "09:00")
expect line_due_for(on(:monday, "09:00") + 1us, now: on(:monday, "09:00")) > on(:monday, "09:00")

test "a lapse counts at once, before the job has saved it" {
  play(() => {
    Office { quinn, ann, .. } = office()
    for day in [Day.monday, Day.friday] { _ = post_closing(quinn, on(day, "17:00")) }
    wait(5s)
    move_clock(4h)
    expect look(ann, 1).phase is :needs_line  // The job really is late.

    // Any write wakes the job, so each of these gets a run of its own.
    has_lapsed = "This question closed without a line."
    match each(0..4) {
      0 => expect set_line(ann, 1, 1) fails e and e.message == too_late
      1 => expect move_close(quinn, 1, on(:friday, "12:00")) fails e and e.message == has_lapsed
      2 => expect call_off(quinn, 1) fails e and e.message == has_lapsed
      else => set_line(ann, 2, 500)
    }

    wait(5s)
    expect look(ann, 1).phase is :lapsed
  })
}

test "a line can't move once it's due, before the job has saved that" {
  play(() => {
    Office { quinn, ann, .. } = office()
    set_line(ann, post_closing(quinn, on(:monday, "17:00")), 500)
    wait(5s)
    move_clock(4h)
    expect look(ann, 1).my_moves == [:move_line]  // The job really is late.
    expect ann.send(Server.playing.move_line(1, Edit.of(500, 510))) fails e
      and e.message == too_late
  })
}

test "moving the closing time gives a new due time, even to a line that was due" {
  play(() => {
    Office { quinn, ann, .. } = office()
    set_line(ann, post_closing(quinn, on(:monday, "17:00")), 500)
    wait_until(:monday, "14:00")
    move_close(quinn, 1, on(:monday, "18:00"))
    wait_until(:monday, "15:59")
    _ = ann.send(Server.playing.move_line(1, Edit.of(500, 510)))
    wait_until(:monday, "16:00")
    expect ann.send(Server.playing.move_line(1, Edit.of(510, 520))) fails e
      and e.message == too_late

    close(quinn, 1)
    expect minute_of(look(ann, 1).closes_at) == on(:monday, "16:00")
  })
}

test "a line that races its due time is either set in time, or refused and uses no turn" {
  play(() => {
    Office { quinn, ann, .. } = office()
    seen = Seen.of(look(ann, post_closing(quinn, Clock.now() + 2s)).wording)
    due = line_due_for(look(ann, 1).closes_at, ann.send(Server.history.of_question(1))[0].at)
    wait(due - Clock.now() + 1ms * each(-20, -3, -2, -1, 0, 1))
    replies = tasks.map_index(2, _ => ann.post_call(Server.playing.set_line(1, seen, 500)))
    wait(100ms)
    last = ann.send(Server.history.of_question(1))[1]
    match replies.count(reply => reply.status() < 300) {
      0 => expect look(ann, 1).phase is :lapsed and last.at == due and turn_order(ann)[0] == "ann"
      1 => expect look(ann, 1).phase is :choosing and last.at < due and turn_order(ann)[0] == "bo"
      else => panic("a line was set twice")
    }
  })
}

test "the card and the screen show when the line is due, which a new closing time moves"
    with test_tabs {
  play(() => {
    Office { quinn, ann, bo, .. } = office()
    _ = post_closing(quinn, on(:friday, "12:00"))
    for viewer in [ann, bo] {
      for address in ["/", "/questions/1"] {
        tab = viewer.open_tab(address)
        expect tab.has_text(css(".due"), "The line is due by Mar 4, 2027, 12:00")
        tab.close()
      }
    }

    wait_until(:wednesday, "10:00")
    tab = quinn.open_tab("/questions/1/edit")
    expect tab.has_text(css("form"), "If you move the close, the line is due halfway from now")
    tab.type("Choosing closes", "2027-03-03T17:00")
    tab.click("Save")
    expect tab.has_text(css(".due"), "Mar 3, 2027, 1:30")

    wait_until(:wednesday, "11:00")
    tab.click("Edit")
    tab.type("Question", "Dinners?")
    tab.click("Save")
    expect tab.texts(css("h1")) == ["Dinners?"] and tab.has_text(css(".due"), "Mar 3, 2027, 1:30")
  })
}

test "an open screen follows a lapse, and gives the due time as when it closed" with test_tabs {
  play(() => {
    Office { quinn, ann, .. } = office()
    tab = ann.open_tab("/questions/{post_closing(quinn, on(:monday, "09:04"))}")
    expect tab.is_visible("Set the line")
    wait_until(:monday, "09:02")
    expect becomes_true(2s, () => tab.is_visible("Nobody set a line in time, so no points move."))
    expect not tab.is_visible("Set the line") and tab.count(css(".due")) == 0
    expect tab.attribute(css(".eyebrow time"), "title")?.contains("9:02") == true
    expect tab.texts(css(".timeline p")).last() == "Time ran out"
    expect tab.has_text(css(".timeline li:last-child time"), "Mar 1, 2027, 9:02")
  })
}

test "an open screen stops saying that a line can move once it's due" with test_tabs {
  play(() => {
    Office { quinn, ann, .. } = office()
    set_line(ann, post_closing(quinn, on(:monday, "09:04")), 500)
    tab = ann.open_tab("/")
    expect tab.is_visible("Move the line") and tab.count(css(".due")) == 0
    wait_until(:monday, "09:02")
    expect becomes_true(2s, () => tab.texts(css(".choosers")) == ["Nobody has chosen yet."])
    expect not tab.is_visible("Move the line")
  })
}

test "the form for posting and the rules explain when a line is due" with test_tabs {
  play(() => {
    tab = office().quinn.open_tab(each("/post", "/rules"))
    expect tab.has_text(css("main"), "to the close, or 24 hours before the close if that's later.")
  })
}
