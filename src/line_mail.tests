import calls { Edit }
import test_tabs
import server/scenarios { Checkpoint, checkpoint, kill, set_peer, start, wait }
import ./account { joined }
import ./main { play }
import ./office {
  Office, book, call_off, close, come_back, mails_to, office, on, post, post_closing,
  post_with_unit, set_line,
}
import ./people { invited }
import ./playing
import ./roster

with scenarios

expect [plainly(500), plainly(0), plainly(-0.125), plainly(10.50)] == ["500", "0", "-0.125", "10.5"]

// Has a name once for each such mail.
fn told_of_a_line(since: Checkpoint) -> List<Text> {
  wait(10m)
  ["admin", "quinn", "ann", "bo", "cy", "di", "mal"].flat_map(name => {
    mails_to(name, since).filter(it => it.contains("The line is")).map(_ => Text(name))
  })
}

test "only those who may choose when a line is set are mailed it" {
  play(() => {
    Office { quinn, ann, cy, .. } = office()
    quinn.send(Server.roster.set_playing(invited("di").1, false))
    _ = joined("mal")
    book(cy)
    since = checkpoint()
    set_line(ann, post_closing(quinn, on(:friday, "17:00")), 500)
    come_back(cy)
    expect told_of_a_line(since) == ["bo"]
    expect mails_to("bo", since)[0].body.lines()[..5] == [
      "Lunches?",
      "",
      "The line is 500 lunches.",
      "Choose over or under by Friday, March 5, 2027 at 17:00 UTC:",
      "https://app.example/questions/1",
    ]
  })
}

test "a line that has no unit is mailed by itself, to everyone but its setter" {
  play(() => {
    (Office { quinn, ann, .. }, since) = (office(), checkpoint())
    set_line(ann, post_with_unit(quinn, ""), -1250.5)
    expect told_of_a_line(since) == ["bo", "cy"]
    for name in ["bo", "cy"] {
      [mail] = mails_to(name, since) else panic("they get one mail")
      expect mail.body.lines().has("The line is -1250.5.")
      expect mail.header("subject") == "There's a line to choose on"
      expect mail.header("from") == "Set the Line <app@example.com>"
    }
  })
}

test "a player turns the choosers' mail off, and is still mailed their turn" with test_tabs {
  play(() => {
    (Office { quinn, ann, bo, cy }, since) = (office(), checkpoint())
    (tab, switch) = (bo.open_tab("/account"), "Mail me when there's a line to choose on")
    expect tab.is_checked(switch)
    tab.click(switch)
    tab.reload()
    expect not tab.is_checked(switch)

    set_line(ann, post(quinn), 500)
    _ = ann.send(Server.playing.move_line(1, Edit.of(500, 510)))
    expect told_of_a_line(since) == ["cy"] and mails_to("bo", since).is_empty()
    _ = post(quinn)
    wait(30s)
    expect mails_to("bo", since).map(it => it.contains("Your line is due")) == [true]

    set_line(bo, 2, 500)
    tab.click(switch)
    wait(30s)
    later = checkpoint()
    set_line(cy, post(quinn), 500)
    expect told_of_a_line(later) == ["ann", "bo"]
  })
}

test "a mail that was held up isn't sent once the question has closed" {
  play(() => {
    Office { quinn, ann, .. } = office()
    set_peer("smtp", :down)
    set_line(ann, post(quinn, closes_in: 1h), 500)
    wait(5s)
    match each(0..3) {
      0 => close(quinn, 1)
      1 => call_off(quinn, 1)
      else => {
        kill()
        wait(1h)
      }
    }

    since = checkpoint()
    set_peer("smtp", :ok, optional: true)
    start([])
    expect told_of_a_line(since).is_empty()
  })
}

test "a mail that was held up has the line as it stands, and goes only to those who still want it" {
  play(() => {
    (Office { quinn, ann, bo, .. }, (_, di_id)) = (office(), invited("di"))
    set_peer("smtp", :down)
    set_line(ann, post(quinn), 500)
    _ = ann.send(Server.playing.move_line(1, Edit.of(500, 510)))
    bo.send(Server.line_mail.set_wanted(false))
    _ = quinn.send(Server.people.set_disabled(di_id, true))
    kill()
    since = checkpoint()
    set_peer("smtp", :ok)
    start([])
    expect told_of_a_line(since) == ["cy"]
    expect mails_to("cy", since)[0].contains("The line is 510 lunches.")
  })
}
