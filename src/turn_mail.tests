import server/scenarios { Checkpoint, checkpoint, last_as_reply, wait }
import ./main { play }
import ./office { choose, office, post, set_line }
import ./people { id_of }
import ./roster

with scenarios

fn mail_counts(since: Checkpoint) -> List<Int> {
  wait(30s)
  ["ann", "bo", "cy"].map(name => since.outgoing_calls("MAIL {name}@example.com").size)
}

test "a player is mailed once when their turn comes, however it comes" {
  play(() => {
    (league, since) = (office(), checkpoint())
    (_, _) = (post(league.quinn, "Soups?"), post(league.quinn, "Salads?"))
    expect mail_counts(since) == [1, 0, 0]
    set_line(league.ann, 1, 100)
    choose(league.cy, 1, :over)
    expect mail_counts(since) == [1, 1, 0]
    league.quinn.send(Server.roster.set_playing(id_of(league.quinn, "bo"), false))
    expect mail_counts(since) == [1, 1, 1]

    text = last_as_reply(since.outgoing_calls("MAIL cy@example.com")).body
    expect text.contains("Salads?") and text.contains("https://app.example/questions/2")
  })
}
