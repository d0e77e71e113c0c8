// Which waiting question gets the next line. Each scene starts on Monday, just after 09:00.
import calls { Seen }
import tasks
import test_tabs { css }
import server/scenarios { becomes_true, checkpoint, move_clock, wait }
import ./main { play }
import ./office {
  Day, Office, asked_for, book, call_off, choose, come_back, look, mails_to, minute_of, move_close,
  office, on, post_closing, set_line, terms, turn_order, wait_until, who_is_away,
}
import ./playing
import ./quizmaster { Terms }

with scenarios

test "a quick question gets its line before a long one that was posted earlier" {
  play(() => {
    (Office { quinn, ann, bo, .. }, since) = (office(), checkpoint())
    _ = post_closing(quinn, on(:friday, "12:00"))
    expect asked_for("ann", since) == [1]
    wait_until(:monday, "09:10")
    _ = post_closing(quinn, on(:monday, "12:10"))
    expect asked_for("ann", since) == [1, 2]
    expect mails_to("ann", since)[1].contains("due by Monday, March 1, 2027 at 10:40 UTC.")
    expect set_line(ann, 1, 500) fails e and e.message == "Question 2 needs its line first."
    expect asked_for("bo", since).is_empty()

    set_line(ann, 2, 500)
    expect asked_for("bo", since) == [1]
    set_line(bo, 1, 500)
  })
}

test "the first screen lists the waiting questions in order, and who will set each" with test_tabs {
  play(() => {
    Office { quinn, .. } = office()
    for closes_at in [on(:friday, "12:00"), on(:monday, "17:00"), on(:wednesday, "12:00")] {
      _ = post_closing(quinn, closes_at)
    }

    tab = quinn.open_tab("/")
    expect tab.texts(css("article .eyebrow > :nth-child(2)")) == ["No. 2", "No. 3", "No. 1"]
    expect tab.texts(css("article p.muted"))
      == ["ann", "bo", "cy"].map(name => "{name} is due to set the line.")
  })
}

test "of two that are due at the same time, the older goes first" {
  play(() => {
    (Office { quinn, ann, .. }, since) = (office(), checkpoint())
    _ = post_closing(quinn, on(:friday, "12:00"))
    wait_until(:monday, "10:00")
    _ = post_closing(quinn, on(:friday, "12:00"))
    expect [1, 2].all(number => look(ann, number).line_due_at == on(:thursday, "12:00"))
    expect asked_for("ann", since) == [1]
    expect set_line(ann, 2, 500) fails e and e.message == "Question 1 needs its line first."
    set_line(ann, 1, 500)
  })
}

test "it's the due time that counts, and not the closing time" {
  play(() => {
    Office { quinn, ann, .. } = office()
    _ = post_closing(quinn, on(:monday, "17:00"))
    wait_until(:monday, "12:00")
    _ = post_closing(quinn, on(:monday, "15:00"))
    expect [1, 2].map(number => minute_of(look(ann, number).line_due_at))
      == [on(:monday, "13:00"), on(:monday, "13:30")]
    expect set_line(ann, 2, 500) fails e and e.message == "Question 1 needs its line first."
    set_line(ann, 1, 500)
  })
}

test "a new closing time changes which goes first, even for a screen that was open" with test_tabs {
  play(() => {
    (Office { quinn, ann, .. }, since) = (office(), checkpoint())
    _ = post_closing(quinn, on(:wednesday, "12:00"))
    _ = post_closing(quinn, on(:friday, "12:00"))
    wait_until(:monday, "10:00")
    tab = ann.open_tab(each("/questions/1", "/"))
    tab.type("Your line", "500")

    // She presses the button before her screen has heard of the change.
    tab.set_network(:offline)
    move_close(quinn, 2, on(:monday, "14:00"))
    tab.click("Set the line")
    tab.set_network(:ok)
    expect becomes_true(30s, () => tab.screen().contains("Question 2 needs its line first."))
    expect asked_for("ann", since) == [1, 2] and look(ann, 1).line is none
    expect tab.screen().contains("Question 2 needs its line first.")
    expect mails_to("ann", since)[1].contains("due by Monday, March 1, 2027 at 12:00 UTC.")

    wait_until(:monday, "10:30")
    call_off(quinn, 2)
    expect asked_for("ann", since) == [1, 2, 1]
    tab.type("Your line", "500")
    tab.click("Set the line")
    expect look(ann, 1).line == 500
  })
}

test "whoever lets the quick question lapse is marked away, and the long one passes on" {
  play(() => {
    (Office { quinn, .. }, since) = (office(), checkpoint())
    _ = post_closing(quinn, on(:friday, "12:00"))
    _ = post_closing(quinn, on(:monday, "17:00"))
    wait_until(:monday, "13:00")
    expect look(quinn, 2).phase is :lapsed and who_is_away(quinn) == [("ann", none)]
    expect asked_for("bo", since) == [1]
  })
}

test "the hour starts again each time that the setter's question changes" {
  play(() => {
    Office { quinn, .. } = office()
    _ = post_closing(quinn, on(:monday, "17:00"))
    wait_until(:monday, "12:10")
    _ = post_closing(quinn, on(:monday, "12:50"))
    wait_until(:monday, "12:30")
    expect [1, 2].map(number => look(quinn, number).phase) == [:needs_line, :lapsed]
    wait_until(:monday, "13:00")
    expect look(quinn, 1).phase is :lapsed and turn_order(quinn) == ["ann", "bo", "cy"]
  })
}

test "the rules say which question goes first" with test_tabs {
  play(() => {
    tab = office().ann.open_tab("/rules")
    expect tab.has_text(css(".steps"), "on the waiting question whose line is due soonest")
    expect tab.has_text(css(".steps"), "due at the same time, the older goes first.")
    expect tab.has_text(css(".steps"), "You may still pass one by going away")
  })
}

test "a setter can pass a question by going away, at the cost of their choice on it" {
  play(() => {
    Office { quinn, ann, bo, .. } = office()
    for day in [Day.wednesday, Day.friday] { _ = post_closing(quinn, on(day, "12:00")) }
    book(ann)
    set_line(bo, 1, 500)
    come_back(ann)
    set_line(ann, 2, 500)
    expect choose(ann, 1, :over) fails e and e.message.contains("set in your place")
  })
}

// Ann, Bo and Cy set questions 3, 2 and 1, in that order.
fn after_a_round_in_reverse() -> Office {
  league = office()
  for closes_at in [on(:friday, "12:00"), on(:wednesday, "12:00"), on(:monday, "17:00")] {
    _ = post_closing(league.quinn, closes_at)
  }

  for i, setter in [league.ann, league.bo, league.cy] { set_line(setter, 3 - i, 500) }
  league
}

test "the turns go by when each line was set, and not by its question's number" {
  play(() => {
    Office { quinn, ann, cy, .. } = after_a_round_in_reverse()
    expect turn_order(quinn) == ["ann", "bo", "cy"]
    _ = post_closing(quinn, on(:friday, "12:00"))
    expect set_line(cy, 4, 500) fails e and e.message == "It isn't your turn to set the line."
    set_line(ann, 4, 500)
  })
}

test "so does whose place a line is set in" {
  play(() => {
    Office { quinn, ann, bo, cy } = after_a_round_in_reverse()
    for player in [ann, cy] { book(player) }
    set_line(bo, post_closing(quinn, on(:friday, "12:00")), 500)
    for player in [ann, cy] { come_back(player) }
    expect choose(ann, 4, :over) fails e and e.message.contains("set in your place")
    choose(cy, 4, :over)
  })
}

test "a refusal doesn't name a question that has lapsed, though the job is late" {
  play(() => {
    Office { quinn, ann, .. } = office()
    for closes_at in [on(:friday, "12:00"), on(:wednesday, "12:00"), on(:monday, "17:00")] {
      _ = post_closing(quinn, closes_at)
    }

    wait(5s)
    move_clock(4h)
    expect look(ann, 3).phase is :needs_line  // The job really is late.
    expect set_line(ann, 1, 500) fails e and e.message == "Question 2 needs its line first."
  })
}

test "a line that races a quicker question is either set before it's posted, or refused" {
  play(() => {
    Office { quinn, ann, .. } = office()
    seen = Seen.of(look(ann, post_closing(quinn, on(:friday, "12:00"))).wording)
    quick = Terms { ..terms("Soups?"), closes_at: on(:monday, "17:00") }
    head_start = each(0, 1)
    replies = tasks.map_index(2, i => {
      if i != head_start { wait(1ms * each(0, 1, 20)) }
      if i == 0 {
        ann.post_call(Server.playing.set_line(1, seen, 500))
      } else {
        quinn.post_call(Server.quizmaster.post(quick))
      }
    })

    is_set = replies[0].status() < 300
    expect is_set or replies[0].status() == 403
    expect (look(ann, 1).line is not none) == is_set
    expect look(ann, 2).setter?.name == if is_set { "bo" } else { "ann" }
  })
}
