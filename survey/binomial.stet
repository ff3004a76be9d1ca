// Confidence limits for the chance of a yes, given how many of some independent trials were one.
//
// The usual "plus or minus two standard errors" misses too often when counts are small. These
// limits rest on an inequality that holds for every count (Zubkov and Serov, 2013). For a binomial
// X with n trials and a chance of p, and k + 1 <= np,
//
//     P(X <= k) <= Φ(-sqrt(2n · divergence((k + 1) / n, p)))
//
// So they contain the exact Clopper-Pearson limits, and are at most about one count wider. They
// also hold when the trials have different chances, whose mean is p (Hoeffding, 1956).

// The chance that an error range holds the truth, such as 0.95.
pub type Confidence = F64 where 0.0 < it < 1.0

// Returns the z for which a normal variable lies within z standard deviations that often.
internal fn z_score(confidence: Confidence) -> F64 {
  // No F64 below 1 is close enough to it to need 10 standard deviations.
  boundary(0.0, 10.0, z => (z / F64(2).sqrt()).erfc() > 1.0 - confidence)
}

// The highest chance that could plausibly have led to this rate of yeses.
internal fn upper_limit(rate: F64, trials: F64, z: F64) -> F64 {
  next_rate = rate + 1.0 / trials
  if next_rate >= 1.0 { return 1.0 }
  boundary(next_rate, 1.0, chance => 2.0 * trials * divergence(next_rate, chance) < z * z)
}

internal fn lower_limit(rate: F64, trials: F64, z: F64) -> F64 {
  1.0 - upper_limit(1.0 - rate, trials, z)
}

// The Kullback-Leibler divergence of two coins. log1p keeps it accurate when they're close.
fn divergence(rate: F64, chance: F64) -> F64 {
  gap = chance - rate
  (1.0 - rate) * (gap / (1.0 - chance)).log1p() - rate * (gap / rate).log1p()
}

// Finds by bisection where a test stops being true, erring on the high side.
fn boundary(low: F64, high: F64, is_below: fn(F64) -> Bool) -> F64 {
  var below = low, above = high
  for _ in 0..64 {
    middle = (below + above) / 2.0
    if is_below(middle) { below = middle } else { above = middle }
  }

  above
}
