// The standings for setting, for choosing, and for both together.
import locale
import widgets/tabs
import ../../src/account
import ../../src/seasons
import ../../src/standings { Standing }
import ./boards { Board, BoardTable }
import ./format
import ./layout { Shell }
import ./race_chart { RaceChart }
import ./season_controls { NewSeasonButton, SeasonPicker }

view StandingsScreen(
  edit season: Int? = none,
  edit board: Board = :combined,
) at "/standings" in Shell {
  live me = await Server.account.me()
  live standings = await Server.standings.list(@season)
  live runners = await Server.standings.race(@season)
  live current = await Server.seasons.current()

  <title>"Standings · Set the Line"</title>
  <header>
    <h1>"Standings"</h1>
    <div class="row">
      <SeasonPicker season={edit @season} current={@current}/>
      if @me.is_quizmaster { <NewSeasonButton current={@current}/> }
    </div>
  </header>
  <dl class="stats">
    <Leaders title="Leading overall" board={:combined} standings={@standings}/>
    <Leaders title="Best setter" board={:setting} standings={@standings}/>
    <Leaders title="Best chooser" board={:choosing} standings={@standings}/>
  </dl>
  <div class="stack">
    <tabs.Tabs
      id="boards"
      aria-label="Standings"
      items={Board.all}
      selected={@board}
      on.select={@board = value}
    >
      view label(item) { {item.label} }
    </tabs.Tabs>
    <tabs.Panel id="boards" class="stack">
      <p class="muted">{@board.caption}</p>
      <BoardTable
        key={@board}
        board={@board}
        standings={@standings}
        season={@season else @current}
        my_id={@me.id}
      />
    </tabs.Panel>
  </div>
  if not @runners.is_empty() { <RaceChart runners={@runners} my_id={@me.id}/> }
}

view Leaders(title: Str, board: Board, standings: List<Standing>) {
  live leaders = standings.filter(standing => board.placing(standing).rank == 1)

  <div>
    <dt>{title}</dt>
    if @leaders.first() is some(first) {
      <dd>{name_all(@leaders)}</dd>
      <dd>{format.points_in_words(board.placing(first).record.points)}</dd>
    } else {
      <dd>"Nobody yet"</dd>
    }
  </div>
}

fn name_all(leaders: [Standing]) -> Text {
  if leaders.size > 2 { return "{leaders.size}-way tie" }
  locale.list(leaders.map(standing => standing.player.name).sorted())
}
