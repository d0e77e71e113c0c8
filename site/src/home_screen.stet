// The first screen.
import ./layout { Shell }
import ./turn_order { TurnOrder }
import ../../src/roster

view HomeScreen() at "/" in Shell {
  live roster = await Server.roster.list()

  <h1>"Questions"</h1>
  <TurnOrder roster={@roster}/>
}
