// One player's season.
import avatar { Avatar }
import locale
import ../../src/profiles { Play, Rival }
import ../../src/seasons
import ../../src/standings { Placing }
import ./format
import ./layout { Shell }
import ./luck
import ./plays_table { PlaysTable }
import ./question_parts { Points }
import ./season_controls { SeasonPicker }

view PlayerScreen(id: Text, edit season: Int? = none) at "/players/{id}" in Shell {
  live profile = await Server.profiles.of_player(id, @season)
  live current = await Server.seasons.current()
  live standing = @profile.standing

  <title>"{@standing.player.name} · Set the Line"</title>
  <header>
    <div class="person">
      <Avatar name={@standing.player.name}/>
      <h1>{@standing.player.name}</h1>
    </div>
    <div class="row"><SeasonPicker season={edit @season} current={@current}/></div>
  </header>
  <dl class="stats">
    <PlacingStat title="Combined" placing={@standing.combined}/>
    <PlacingStat title="Setting" placing={@standing.setting}/>
    <PlacingStat title="Choosing" placing={@standing.choosing}/>
  </dl>
  <div class="with-aside">
    <div><PlaysTable plays={@profile.plays}/></div>
    <aside>
      <Calibration lines={@profile.plays.filter(play => play.side is none)}/>
      <SkillOrLuck right={@standing.choosing.record.wins} wrong={@standing.choosing.record.losses}/>
      <HeadToHead rivals={@profile.rivals}/>
    </aside>
  </div>
}

view PlacingStat(title: Str, placing: Placing) {
  <div>
    <dt>{title}</dt>
    <dd>{format.points(placing.record.points)}</dd>
    <dd>
      if placing.rank is some(rank) { "Ranked {rank}" } else { "Not ranked yet" }
    </dd>
  </div>
}

view Calibration(lines: List<Play>) {
  live under = lines.count(play => play.answer < play.line)
  live over = lines.count(play => play.answer > play.line)
  live exact = lines.size - @under - @over

  if lines.is_empty() { return }
  <section class="card calibration">
    <h2>"Where the answers fell"</h2>
    <div class="split-bar" aria-hidden="true">
      <span class="under" style.flex-grow={@under}></span>
      <span style.flex-grow={@exact}></span>
      <span class="over" style.flex-grow={@over}></span>
    </div>
    <p class="counts">
      <span>"{@under} under"</span><span>"{@exact} exact"</span><span>"{@over} over"</span>
    </p>
    <p class="muted">"Against well-judged lines, about half of the answers fall on each side."</p>
  </section>
}

view SkillOrLuck(right: Int, wrong: Int) {
  if right + wrong == 0 { return }

  chance = luck.chance_by_coin(right, wrong)
  how_often = if chance < 0.01 { "under 1%" } else { locale.percent(chance) }

  <section class="card luck">
    <h2>"Skill or luck?"</h2>
    <p>
      "{right} right and {wrong} wrong. A coin would do at least as well {how_often} of the time."
    </p>
  </section>
}

view HeadToHead(rivals: List<Rival>) {
  if rivals.is_empty() { return }
  <section class="card rivals">
    <h2>"Head to head"</h2>
    <p class="muted">"Points taken from each player, less points paid to them."</p>
    <ul>
      for rival in rivals key rival.player.id {
        <li>
          <a class="name" href="/players/{rival.player.id}">{rival.player.name}</a>
          <Points points={rival.points}/>
        </li>
      }
    </ul>
  </section>
}
