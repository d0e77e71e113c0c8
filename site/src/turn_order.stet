// The players, in the order in which they'll set lines.
import avatar { Avatar }
import locale
import ../../src/roster { Roster }
import ./format

pub view TurnOrder(roster: Roster) {
  <section class="card turn-order" aria-label="Turn order">
    <h2>"Turn order"</h2>
    if roster.playing.is_empty() {
      <p class="muted">"Nobody is playing {if roster.away.is_empty() { "yet" } else { "now" }}."</p>
    }
    <ol>
      for i, player in roster.playing {
        <li>
          <Avatar name={player.name}/><a class="name" href="/players/{player.id}">{player.name}</a>
          if i == 0 { <span class="badge primary">"Sets next"</span> }
        </li>
      }
    </ol>
    for absentee in roster.away key absentee.player.id {
      <p class="muted away">"{absentee.player.name} is {format.away(absentee.returns_at)}."</p>
    }
    if not roster.sitting_out.is_empty() {
      <p class="muted">
        "Sitting out: {locale.list(roster.sitting_out.map(player => player.name))}"
      </p>
    }
  </section>
}
