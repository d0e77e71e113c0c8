// How numbers and sides are written.
import locale
import ../../src/state { Figure, Side }

pub fn figure(value: Figure) -> Text { locale.number(value, decimals: places_in(value)) }

fn places_in(value: Figure) -> Int {
  if value.units % 1000 == 0 { return 0 }
  if value.units % 100 == 0 { return 1 }
  if value.units % 10 == 0 { 2 } else { 3 }
}

pub table side(side: Side) -> Str {
  :over  => "Over"
  :under => "Under"
}
