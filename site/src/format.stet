// How numbers and sides are written.
import locale
import ../../src/state { Figure, Side }

pub fn figure(value: Figure) -> Text { locale.number(value, decimals: places_in(value)) }

pub fn optional_figure(value: Figure?) -> Text { value.map(it => figure(it)) else "–" }

fn places_in(value: Figure) -> Int {
  if value.units % 1000 == 0 { return 0 }
  if value.units % 100 == 0 { return 1 }
  if value.units % 10 == 0 { 2 } else { 3 }
}

pub table side(side: Side) -> Str {
  :over  => "Over"
  :under => "Under"
}

pub fn points(count: Int) -> Text {
  if count > 0 { return "+{count}" }
  if count < 0 { "−{count.abs()}" } else { "0" }
}

pub fn with_unit(value: Figure, unit: Str) -> Text { "{figure(value)} {unit.trim()}".trim() }

// Someone who hasn't played has no rank.
pub fn rank(place: Int?) -> Text {
  if place is some(number) { "{number}" } else { "–" }
}

pub fn points_in_words(count: Int) -> Text {
  if count.abs() == 1 { "{points(count)} point" } else { "{points(count)} points" }
}

pub fn away(returns_at: Moment?) -> Text {
  time = returns_at else return "away, with no return time"
  "away until {locale.date_time(time)}"
}
