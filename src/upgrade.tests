// Starts this release on the data folder that the last one without time away saved in a scene.
//
// It's an `office()` in which Di is sitting out. On Monday at 09:00, Ann set question 1 at 500, and
// Cy chose over. Question 2's line is due at 13:00, and the mail that asks Bo for it is still
// queued.
import server/scenarios { checkpoint, start, wait, write_file }
import ./account { signed_in }
import ./main { play_before_start }
import ./office { mails_to, look, turn_order, wait_until, who_is_away }
import ./roster

with scenarios

const before_time_away = embed "golden/before_time_away/"

fn upgrade(monday_at: Str) {
  for (name, bytes) in before_time_away { write_file("data/{name}", bytes) }
  wait_until(:monday, monday_at)
  start([])
}

test "whoever was sitting out before the upgrade still is, and nobody is away" {
  play_before_start(() => {
    upgrade("10:00")
    quinn = signed_in("quinn")
    expect turn_order(quinn) == ["bo", "cy", "ann"]
    expect quinn.send(Server.roster.list()).sitting_out.map(it => it.name) == ["di"]
    expect who_is_away(quinn).is_empty()
  })
}

test "a mail that was queued before the upgrade is sent, once" {
  play_before_start(() => {
    since = checkpoint()
    upgrade("10:00")
    wait(10m)
    expect mails_to("bo", since).map(it => it.contains("/questions/2")) == [true]
  })
}

test "a turn's hour counts from the upgrade, though nobody uses the app" {
  play_before_start(() => {
    upgraded_at = each("12:00", "12:01")
    upgrade(upgraded_at)
    wait_until(:monday, "13:00")
    quinn = signed_in("quinn")
    expect look(quinn, 2).phase is :lapsed
    expect turn_order(quinn)[0] == if upgraded_at == "12:00" { "cy" } else { "bo" }
  })
}
