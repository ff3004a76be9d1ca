expect z_score(0.95).is_near(1.959964, 1e-6)
expect z_score(0.99).is_near(2.575829, 1e-6)

test "z leaves as much in the tails as the confidence allows" {
  tails = each(0.999, 0.5, 1e-3, 1e-6, 1e-9, 1e-12, 1e-15)
  confidence: Confidence = 1.0 - tails
  left = (z_score(confidence) / F64(2).sqrt()).erfc()
  expect 1.0 - 1e-12 < left / (1.0 - confidence) <= 1.0
}

// The chance of exactly this many yeses.
fn probability(yeses: Int, trials: Int, chance: F64) -> F64 {
  (k, n) = (F64(yeses), F64(trials))
  log_orders = (n + 1.0).ln_gamma() - (k + 1.0).ln_gamma() - (n - k + 1.0).ln_gamma()
  (log_orders + k * chance.ln() + (n - k) * (1.0 - chance).ln()).exp()
}

test "each limit is wrong at most half as often as the confidence allows" {
  trials = each(1, 2, 3, 10, 57, 400)
  confidence: Confidence = each(0.5, 0.95, 0.999, 0.999999)
  (n, z) = (F64(trials), z_score(confidence))
  lows = List.filled_by(trials + 1, yeses => lower_limit(F64(yeses) / n, n, z))
  highs = List.filled_by(trials + 1, yeses => upper_limit(F64(yeses) / n, n, z))

  // A limit is wrong most often when the true chance lies just beyond it.
  for chance in lows.map(low => low - 1e-9) + highs.map(high => high + 1e-9) {
    if not (0.0 < chance < 1.0) { continue }
    var too_high = 0.0, too_low = 0.0
    for yeses in 0..=trials {
      if lows[yeses] > chance { too_high += probability(yeses, trials, chance) }
      if highs[yeses] < chance { too_low += probability(yeses, trials, chance) }
    }

    expect max(too_high, too_low) <= (1.0 - confidence) / 2.0
  }
}

test "with many trials, the limits are the usual 1.96 standard errors" {
  trials = each(1e6, 1e12, 9e18)
  margin = 1.959964 * (0.3 * 0.7 / trials).sqrt()
  expect 0.99 < (upper_limit(0.3, trials, z_score(0.95)) - 0.3) / margin < 1.01
  expect 0.99 < (0.3 - lower_limit(0.3, trials, z_score(0.95))) / margin < 1.01
}
