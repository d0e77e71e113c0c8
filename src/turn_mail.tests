import server/scenarios { Checkpoint, checkpoint, kill, last_as_reply, set_peer, start, wait }
import ./main { play }
import ./office {
  Office, choose, look, mails_to, move_close, office, on, post, post_closing, set_line, turn_order,
  wait_until,
}
import ./people { id_of }
import ./roster

with scenarios

// line_mail.tests has the mail to the choosers.
fn mail_counts(since: Checkpoint) -> List<Int> {
  wait(30s)
  ["ann", "bo", "cy"].map(name => mails_to(name, since).count(it => not it.contains("The line is")))
}

test "a player is mailed once when their turn comes, however it comes" {
  play(() => {
    (league, since) = (office(), checkpoint())
    (_, _) = (post(league.quinn, "Soups?"), post(league.quinn, "Salads?"))
    expect mail_counts(since) == [1, 0, 0]
    set_line(league.ann, 1, 100)
    choose(league.cy, 1, :over)
    expect mail_counts(since) == [1, 1, 0]
    league.quinn.send(Server.roster.set_playing(id_of(league.quinn, "bo"), false))
    expect mail_counts(since) == [1, 1, 1]

    text = last_as_reply(since.outgoing_calls("MAIL cy@example.com")).body
    expect text.contains("Salads?") and text.contains("https://app.example/questions/2")
  })
}

test "a setter is mailed again when their due time moves" {
  play(() => {
    Office { quinn, ann, .. } = office()
    for _ in 1..=2 { _ = post_closing(quinn, on(:friday, "12:00")) }
    wait_until(:wednesday, "10:00")
    since = checkpoint()
    move_close(quinn, 1, on(:wednesday, "11:00"))
    move_close(quinn, 2, on(:friday, "17:00"))  // Nobody has the turn on this one yet.
    expect mail_counts(since) == [1, 0, 0]
    expect mails_to("ann", since)[0].contains("due by Wednesday, March 3, 2027 at 10:30 UTC.")

    wait_until(:wednesday, "10:30")
    expect look(ann, 1).phase is :lapsed and turn_order(ann) == ["ann", "bo", "cy"]
  })
}

test "a due time that moves again before its mail has gone is only mailed once" {
  play(() => {
    Office { quinn, .. } = office()
    set_peer("smtp", :down)
    _ = post_closing(quinn, on(:friday, "12:00"))
    move_close(quinn, 1, on(:friday, "17:00"))
    wait(5s)
    since = checkpoint()
    set_peer("smtp", :ok)
    wait(10m)
    expect mails_to("ann", since).map(it => it.contains("March 4, 2027 at 17:00 UTC")) == [true]
  })
}

test "when a question lapses within the hour, the same player is mailed for the next one" {
  play(() => {
    Office { quinn, ann, .. } = office()
    _ = post_closing(quinn, on(:monday, "10:00"))
    _ = post_closing(quinn, on(:friday, "12:00"))
    wait_until(:monday, "09:29")
    since = checkpoint()
    wait_until(:monday, "09:31")
    mails = since.outgoing_calls("MAIL ann@example.com")
    expect mails.size == 1 and mails[0].contains("https://app.example/questions/2")
    expect mails[0].contains("Your line is due by Thursday, March 4, 2027 at 12:00 UTC.")
    set_line(ann, 2, 500)
  })
}

test "nobody is asked for a line on a question that lapsed during an outage" {
  play(() => {
    Office { quinn, .. } = office()
    for _ in 1..=30 { _ = post_closing(quinn, on(:monday, "17:00")) }
    _ = post_closing(quinn, on(:friday, "12:00"))
    wait_until(:monday, "12:00")
    kill()
    wait_until(:monday, "15:00")
    since = checkpoint()
    start([])
    wait(1m)
    expect since.outgoing_calls("MAIL ann@example.com").map(it => it.contains("/questions/31"))
      == [true]
  })
}
