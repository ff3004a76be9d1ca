// States what it means for one single-choice scheme to have less noise than the other.

part of mechanism

// A reply says yes to the true option with a chance of `if_true / whole`, and to each other option
// with a chance of `if_false / whole`. These are the exact chances, before they're made tickets.
internal spec data Odds { if_true: Int, if_false: Int, whole: Int }

internal spec fn direct_odds(options: Int, ratio: Ratio) -> Odds {
  Odds {
    if_true: ratio.units,
    if_false: ratio_scale,
    whole: ratio.units + (options - 1) * ratio_scale,
  }
}

// The chances are 1 / 2 and 1 / (ratio + 1).
internal spec fn unary_odds(ratio: Ratio) -> Odds {
  Odds {
    if_true: ratio.units + ratio_scale,
    if_false: 2 * ratio_scale,
    whole: 2 * (ratio.units + ratio_scale),
  }
}

// A spot check's yes or no, and a number's high or low, are direct choices between two things.
internal spec fn Mechanism.odds(self) -> Odds {
  match @scheme {
    :direct => direct_odds(@options, @ratio)
    :unary => unary_odds(@ratio)
    :spot_check | :rounding => direct_odds(2, @ratio)
  }
}

// Whether some tickets are less than `margin` away from `part / whole` of them all.
internal spec fn is_within(margin: Int, tickets: Int, part: Int, whole: Int) -> Bool {
  (tickets - margin) * whole < ticket_count * part < (tickets + margin) * whole
}

// With chances of p and q, the variance that one report adds to the k totals is
// (p(1 - p) + (k - 1)q(1 - q)) / (p - q)². This returns its numerator and denominator.
internal spec fn variance(odds: Odds, options: Int) -> (Int, Int) {
  (p, q) = (odds.if_true, odds.if_false)
  (p * (odds.whole - p) + (options - 1) * q * (odds.whole - q), (p - q) * (p - q))
}

internal spec fn is_no_noisier(a: Odds, b: Odds, options: Int) -> Bool {
  (of_a, of_b) = (variance(a, options), variance(b, options))
  of_a.0 * of_b.1 <= of_b.0 * of_a.1
}
