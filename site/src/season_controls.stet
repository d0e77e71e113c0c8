// Choosing which season to look at, and starting the next.
import widgets/dialog
import ../../share/season_choice { all_time }
import ../../src/seasons

// There's nothing to pick during the first season.
pub view SeasonPicker(edit season: Int?, current: Int) {
  if current == 1 { return }
  <select aria-label="Season" value={@season else current} on.change={@season = value}>
    for number in reverse 1..=current key number {
      <option value={number}>"Season {number}"</option>
    }
    <option value={all_time}>"All time"</option>
  </select>
}

pub view NewSeasonButton(current: Int) {
  fn confirm_start(next: Int) {
    detail = "The standings start again from zero, and the old ones are kept. Questions that are still in play count toward the old season."
    if await dialog.confirm("Start season {next}?", detail: detail, accept: "Start it") {
      await Server.seasons.start_next(next)
    }
  }

  <button on.click={await confirm_start(current + 1)}>"Start a new season"</button>
}
