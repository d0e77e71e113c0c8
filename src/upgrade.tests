// Starts this release on data folders that earlier ones saved in scenes.
import calls { Edit }
import test_tabs
import server/scenarios { checkpoint, kill, start, wait, write_file }
import ./account { signed_in }
import ./main { play_before_start }
import ./office {
  answer, asked_for, come_back, latest_results, look, mails_to, minute_of, move_close, on, set_line,
  turn_order, wait_until, who_is_away,
}
import ./people { accepts, id_of, pending }
import ./playing
import ./roster
import ./state { Question, Seat, Wording }

with scenarios

fn upgrade(folder: [(Str, [u8])], monday_at: Str) {
  for (name, bytes) in folder { write_file("data/{name}", bytes) }
  wait_until(:monday, monday_at)
  start([])
}

// ## Before due times

// An `office()` whose two questions were posted on Monday at 09:00 to close at 17:00, and have no
// line.
const before_due_times = embed "golden/before_due_times/"

test "a question from before due times has until its close for a line" {
  play_before_start(() => {
    upgrade(before_due_times, "14:00")
    ann = signed_in("ann")
    wait_until(:monday, "16:00")
    expect look(ann, 1).phase is :needs_line
    set_line(ann, 1, 500)
    wait_until(:monday, "16:59")
    _ = ann.send(Server.playing.move_line(1, Edit.of(500, 510)))
    expect look(ann, 2).phase is :needs_line
    wait_until(:monday, "17:00")
    expect [1, 2].map(it => (look(ann, it).phase, look(ann, it).closes_at))
      == [(:awaiting_answer, on(:monday, "17:00")), (:lapsed, on(:monday, "17:00"))]
  })
}

test "such a question gets a due time when its closing time is moved" {
  play_before_start(() => {
    upgrade(before_due_times, "14:00")
    (quinn, ann) = (signed_in("quinn"), signed_in("ann"))
    move_close(quinn, 1, on(:monday, "18:00"))
    wait_until(:monday, "16:00")
    expect look(ann, 1).phase is :lapsed
    expect minute_of(look(ann, 1).closes_at) == on(:monday, "16:00")
  })
}

// ## Before time away

// An `office()` in which Di is sitting out. On Monday at 09:00, Ann set question 1 at 500, and Cy
// chose over. Question 2's line is due at 13:00, and the mail that asks Bo for it is still queued.
const before_time_away = embed "golden/before_time_away/"

test "whoever was sitting out before the upgrade still is, and nobody is away" {
  play_before_start(() => {
    upgrade(before_time_away, "10:00")
    quinn = signed_in("quinn")
    expect turn_order(quinn) == ["bo", "cy", "ann"]
    expect quinn.send(Server.roster.list()).sitting_out.map(it => it.name) == ["di"]
    expect who_is_away(quinn).is_empty()
  })
}

test "a mail that was queued before the upgrade is sent, once" {
  play_before_start(() => {
    since = checkpoint()
    upgrade(before_time_away, "10:00")
    wait(10m)
    expect mails_to("bo", since).map(it => it.contains("/questions/2")) == [true]
  })
}

test "a turn's hour counts from the upgrade, though nobody uses the app" {
  play_before_start(() => {
    upgraded_at = each("12:00", "12:01")
    upgrade(before_time_away, upgraded_at)
    wait_until(:monday, "13:00")
    quinn = signed_in("quinn")
    expect look(quinn, 2).phase is :lapsed
    expect turn_order(quinn)[0] == if upgraded_at == "12:00" { "cy" } else { "bo" }
  })
}

test "in data that has no saved turn, the setter was told about the oldest question" {
  var db = state.empty()
  db.seats.put("ann", Seat { status: :playing, since: on(:monday, "09:00") })
  for i, closes_at in [on(:friday, "12:00"), on(:monday, "17:00")] {
    db.questions.put(i + 1, Question {
      season: 1,
      wording: Wording { title: "Lunches?" },
      closes_at,
    })
  }

  now = on(:monday, "10:00")
  expect unsaved_turn(db, now)
    == HeldTurn { setter: "ann", number: 1, due: on(:friday, "12:00"), since: now }
}

// ## Before the order of lines

// An `office()` in which Ann has been mailed for question 1, whose line is due on Thursday.
// Question 2's is due on Monday at 13:00. Both were posted at 09:00.
const before_line_order = embed "golden/before_line_order/"

// The same, but her mail is still queued, and question 3's line is due at 13:15.
const with_mail_queued = embed "golden/before_line_order_mail_queued/"

test "if the upgrade changes the setter's question, they're mailed, and their hour starts then" {
  play_before_start(() => {
    (since, upgraded_at) = (checkpoint(), each("11:00", "12:30"))
    upgrade(each(before_line_order, with_mail_queued), upgraded_at)
    expect asked_for("ann", since) == [2]

    // Another start changes nothing.
    wait_until(:monday, "12:45")
    kill()
    start([])
    expect asked_for("ann", since) == [2]

    wait_until(:monday, "13:00")
    quinn = signed_in("quinn")
    expect look(quinn, 2).phase is :lapsed
    expect who_is_away(quinn).map(it => it.0) == if upgraded_at == "11:00" { ["ann"] } else { [] }
  })
}

test "questions that were already waiting get their lines in the new order" {
  play_before_start(() => {
    upgrade(before_line_order, "12:30")
    (ann, bo) = (signed_in("ann"), signed_in("bo"))
    expect set_line(ann, 1, 500) fails e and e.message == "Question 2 needs its line first."
    set_line(ann, 2, 500)
    set_line(bo, 1, 500)
    expect turn_order(ann) == ["cy", "ann", "bo"]
  })
}

test "questions that lapsed during the upgrade don't change the setter's, or lose her mail" {
  play_before_start(() => {
    (since, is_mail_queued) = (checkpoint(), each(false, true))
    upgrade(if is_mail_queued { with_mail_queued } else { before_line_order }, "14:00")
    expect asked_for("ann", since) == if is_mail_queued { [1] } else { [] }
    quinn = signed_in("quinn")
    expect look(quinn, 2).phase is :lapsed and who_is_away(quinn).is_empty()
  })
}

// ## Before the order of answers

// An `office()` with Ada and Mo as admins. Question 1 closed first, and was answered after 2 and 3.
// Mo then invited Max as an admin, who was mailed this code.
const before_answer_order = embed "golden/before_answer_order/"
const maxs_code = "21d54a7ccc5e792f1979c26126800adn"

test "an admin's invitation outlasts the upgrade, until an admin is disabled" {
  play_before_start(() => {
    upgrade(before_answer_order, "10:00")
    (ada, is_mo_disabled) = (signed_in("ada"), each(false, true))
    expect pending(ada) == [("max", :admin)]
    if is_mo_disabled {
      _ = ada.send(Server.people.set_disabled(id_of(ada, "mo"), true))
    }

    expect accepts(maxs_code) == not is_mo_disabled
  })
}

test "answers from before the upgrade are in the latest results by when they were given"
    with test_tabs {
  play_before_start(() => {
    upgrade(before_answer_order, "10:00")
    expect latest_results(signed_in("ann")) == ["No. 1", "No. 3"]

    // A scene's calls get the same keys each time, so Quinn's would be taken for a saved one.
    answer(signed_in("ada"), 2, 80)
    expect latest_results(signed_in("ann")) == ["No. 2", "No. 1"]
  })
}

// ## Data that needs no upgrade

// An `office()` in which Ann, Bo and Cy set questions 3, 2 and 1, in that order. The relay went
// down, Ann let question 4 lapse at 13:00, and Bo set question 5 at 510. Question 6 is waiting.
const each_mail_queued = embed "golden/each_mail_queued/"

test "each kind of mail that was queued is sent once, and the lines keep their order" {
  play_before_start(() => {
    since = checkpoint()
    upgrade(each_mail_queued, "14:00")
    expect asked_for("cy", since) == [6] and mails_to("bo", since).is_empty()
    expect mails_to("cy", since).count(it => it.contains("The line is 510 lunches.")) == 1
    expect mails_to("ann", since).map(it => it.contains("marked away")) == [true]

    // The key that a scene would give this call is among the saved ones.
    ann = signed_in("ann")
    come_back(ann.with_header("idempotency-key", "coming-back"))
    expect turn_order(ann) == ["ann", "cy", "bo"]
  })
}
