// Each player's combined total, question by question. The leaders and the viewer are in color.
import ../../src/standings { Runner }
import ./format
import ./question_parts { Points }

const leader_count = 5

// Returns which of the chart's colors a runner has, or none if they're gray.
fn series_of(place: Int, is_me: Bool) -> Int? {
  if place < leader_count { return place + 1 }
  if is_me { leader_count + 1 } else { none }
}

// The vertical axis. It takes in zero, and ends on round numbers.
data Axis { low: Int, high: Int, step: Int }

fn axis_for(totals: [Int]) -> Axis {
  (low, high) = (min(totals.min() else 0, -1), max(totals.max() else 0, 1))
  var step = 1
  while high - low > 6 * step {
    step = if step == 2 { 5 } else { step * 2 }
  }

  Axis { low: low.floor_div(step) * step, high: high.ceil_div(step) * step, step }
}

fn Axis.ticks(self) -> List<Int> {
  List.filled_by((@high - @low) / @step + 1, i => @high - i * @step)
}

expect axis_for([0, 0]).ticks() == [1, 0, -1]
expect axis_for([-12, 31]).ticks() == [40, 30, 20, 10, 0, -10, -20]

fn path_of(totals: [Int]) -> Text {
  List.filled_by(totals.size, i => "{i},{-totals[i]}").join(" ")
}

pub view RaceChart(runners: List<Runner>, my_id: Str) {
  live axis = axis_for(runners.flat_map(runner => runner.totals))
  live question_count = (runners.first()?.totals.size else 1) - 1

  <section class="race">
    <h2>"The race so far"</h2>
    <div class="plot">
      <div class="ticks" aria-hidden="true">
        for tick in @axis.ticks() key tick {
          <div class.zero={tick == 0}><span class="tick">{format.points(tick)}</span></div>
        }
      </div>
      <svg
        viewBox="0 {-@axis.high} {@question_count} {@axis.high - @axis.low}"
        preserveAspectRatio="none"
        role="img"
        aria-label="Each player's combined total after each question"
      >
        // The leaders are drawn last, so that they're on top.
        for place, runner in reverse runners key runner.player.id {
          is_me = runner.player.id == my_id
          <polyline
            class="series-{series_of(place, is_me) else 0}"
            class.mine={is_me}
            points={path_of(runner.totals)}
          />
        }
      </svg>
    </div>
    <p class="ends">
      <span>"Start"</span>
      <span>"After {@question_count.with_noun("question", "questions")}"</span>
    </p>
    <ul class="legend">
      for place, runner in runners key runner.player.id {
        series = series_of(place, runner.player.id == my_id) else continue
        <li class="series-{series}">
          <span class="name">{runner.player.name}</span>
          <Points points={runner.totals.last() else 0}/>
        </li>
      }
    </ul>
  </section>
}
