// The leaders, and the viewer if they aren't among them.
import ../../src/standings { Standing }
import ./format
import ./question_parts { Points }

const leader_count = 5

pub view TopOfTable(standings: List<Standing>, my_id: Str) {
  live ranked = standings.filter(standing => standing.combined.rank is not none)

  if @ranked.is_empty() { return }
  <section class="card top-of-table" aria-label="Top of the table">
    <h2>"Top of the table"</h2>
    <ol>
      for i, standing in @ranked key standing.player.id {
        is_me = standing.player.id == my_id
        if i >= leader_count and not is_me { continue }
        <li class.mine={is_me}>
          <span class="rank">{format.rank(standing.combined.rank)}</span>
          <a class="name" href="/players/{standing.player.id}">{standing.player.name}</a>
          <Points points={standing.combined.record.points}/>
        </li>
      }
    </ol>
    <a href="/standings">"All the standings"</a>
  </section>
}
