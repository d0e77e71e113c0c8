// How much of a record could be luck.

// The chance that tossing a coin would get at least `right` of `right + wrong` choices right. It
// works in logarithms, since the chance of any one long run is too small for a float.
pub fn chance_by_coin(right: Int, wrong: Int) -> F64 {
  tosses = right + wrong
  var log_chance = F64(tosses) * F64(0.5).ln(), total = 0.0
  for misses in 0..=wrong {
    total += log_chance.exp()
    log_chance += (F64(tosses - misses) / F64(misses + 1)).ln()
  }

  total
}

expect chance_by_coin(2, 0).to_fixed(4) == "0.2500"
expect chance_by_coin(0, 3).to_fixed(4) == "1.0000"
expect chance_by_coin(8, 2).to_fixed(4) == "0.0547"
expect chance_by_coin(1000, 1000).to_fixed(4) == "0.5089"
