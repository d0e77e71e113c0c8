// Starts this release on the data folder that the last one without time away saved in a scene.
//
// It's an `office()` in which Di is sitting out. On Monday at 09:00, Ann set question 1 at 500, and
// Cy chose over. Question 2's line is due at 13:00, and the mail that asks Bo for it is still
// queued.
import server/scenarios { TestClient, checkpoint, start, wait, write_file }
import ./account { signed_in }
import ./main { play_before_start }
import ./office { mails_to, turn_order, wait_until }
import ./roster

with scenarios

const before_time_away = embed "golden/before_time_away/"

// Returns Quinn.
fn upgrade(monday_at: Str) -> TestClient {
  for (name, bytes) in before_time_away { write_file("data/{name}", bytes) }
  wait_until(:monday, monday_at)
  start([])
  signed_in("quinn")
}

test "whoever was sitting out before the upgrade still is" {
  play_before_start(() => {
    quinn = upgrade("10:00")
    expect turn_order(quinn) == ["bo", "cy", "ann"]
    expect quinn.send(Server.roster.list()).sitting_out.map(it => it.name) == ["di"]
  })
}

test "a mail that was queued before the upgrade is sent, once" {
  play_before_start(() => {
    since = checkpoint()
    _ = upgrade("10:00")
    wait(10m)
    expect mails_to("bo", since).map(it => it.contains("/questions/2")) == [true]
  })
}
