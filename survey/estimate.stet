// Works back from a tally's noisy counts to what people truly answered.

import ./binomial { lower_limit, upper_limit }
import ./mechanism { YesTickets, ticket_count }

// An estimate about the people who reported, with its error range.
pub data Estimate {
  // The best guess that's possible, so a share is from 0 to 1.
  value: F64,
  low: F64,
  high: F64,
  // The guess before it's brought within what's possible. Noise can make a share negative, but its
  // errors cancel out, so this is the one to add up or average.
  unbiased: F64,
}

// The estimate is none if no report has said anything about the option.
pub data OptionEstimate { option: Text, estimate: Estimate? }

// How many reports said yes to an option, and how many said no.
internal data Count { yes: Int, no: Int }

// Estimates the share of people for whom a yes would have been the truth.
internal fn true_share(count: Count, yes_tickets: YesTickets, z: F64) -> Estimate? {
  proved require count.yes >= 0, count.no >= 0, count.yes + count.no <= Int.max_value()
  proved require yes_tickets.are_far_apart()
  claim (result is none) == (count.yes + count.no == 0)

  // If that share of people had chosen it, the rate of yeses to expect is the one that was seen.
  claim if result is some(share) {
    (expected_rate(share.unbiased, yes_tickets) - F64(count.yes) / F64(count.yes + count.no)).abs()
      <= 1e-9
  }

  claim if result is some(share) {
    share.unbiased.abs() <= 1e5 and share.value == share.unbiased.clamp(0.0, 1.0)
  }

  if count.yes + count.no == 0 { return none }
  trials = F64(count.yes + count.no)
  observed = F64(count.yes) / trials

  // The rates of yeses to expect if it's true of nobody, and if it's true of everybody.
  least = F64(yes_tickets.if_false) / F64(ticket_count)
  most = F64(yes_tickets.if_true) / F64(ticket_count)

  prove 0.0 <= observed <= 1.001
  prove 0.0 <= least and most <= 1.001 and most - least >= 5e-5
  unbiased = position(observed, least, most)

  // The range goes around a rate that's possible. That only widens it, and keeps a run of unlucky
  // coins from shrinking it to a falsely certain "0 to 0".
  rate = observed.clamp(least, most)
  Estimate {
    value: unbiased.clamp(0.0, 1.0),
    low: position(max(lower_limit(rate, trials, z), least), least, most),
    high: position(min(upper_limit(rate, trials, z), most), least, most),
    unbiased,
  }
}

internal spec fn expected_rate(share: F64, yes_tickets: YesTickets) -> F64 {
  if_true = F64(yes_tickets.if_true) / F64(ticket_count)
  if_false = F64(yes_tickets.if_false) / F64(ticket_count)
  share * if_true + (1.0 - share) * if_false
}

// Returns 0 at `from` and 1 at `to`.
fn position(x: F64, from: F64, to: F64) -> F64 {
  // These are the ranges of two chances that are far apart, with room for rounding.
  claim if 0.0 <= x <= 1.001 and 0.0 <= from and to <= 1.001 and to - from >= 5e-5 {
    result.abs() <= 1e5 and (result * to + (1.0 - result) * from - x).abs() <= 1e-10
  }

  (x - from) / (to - from)
}

// Moves a share to a scale where 0 is `start` and 1 is `end`.
internal fn Estimate.stretched(self, start: F64, end: F64) -> Estimate {
  claim is_stretched(@value, start, end, result.value)
  claim is_stretched(@low, start, end, result.low) and is_stretched(@high, start, end, result.high)
  claim if -1e19 <= start <= end <= 1e19 and @unbiased.abs() <= 1e5 {
    (result.unbiased - ((1.0 - @unbiased) * start + @unbiased * end)).abs()
      <= 1e-9 * (start.abs() + end.abs() + 1.0)
  }

  Estimate {
    value: point_between(start, end, @value),
    low: point_between(start, end, @low),
    high: point_between(start, end, @high),
    unbiased: start + @unbiased * (end - start),
  }
}

// Whether the point is that share of the way from `start` to `end`, and not outside them. Every Int
// is within 1e19 of 0.
spec fn is_stretched(share: F64, start: F64, end: F64, point: F64) -> Bool {
  not (-1e19 <= start <= end <= 1e19 and 0.0 <= share <= 1.0)
    or (start <= point <= end
      and (point - ((1.0 - share) * start + share * end)).abs()
        <= 1e-12 * (start.abs() + end.abs() + 1.0))
}

// Any question's bounds are a `start` and an `end` that those claims cover.
internal proof fn floats_keep_order(low: Int, high: Int) {
  require -(1 << 63) <= low < high < 1 << 63
  claim -1e19 <= F64(low) <= F64(high) <= 1e19
}

// `end - start` may be rounded, so adding it back to `start` could miss `end` on either side.
fn point_between(start: F64, end: F64, share: F64) -> F64 {
  if share >= 1.0 { end } else { min(start + share * (end - start), end) }
}

// Turns an estimate for the average person into one for all of them together.
internal fn Estimate.times(self, people: F64) -> Estimate {
  claim identical(
    [result.value, result.low, result.high, result.unbiased],
    [people * @value, people * @low, people * @high, people * @unbiased],
  )

  Estimate {
    value: @value * people,
    low: @low * people,
    high: @high * people,
    unbiased: @unbiased * people,
  }
}
