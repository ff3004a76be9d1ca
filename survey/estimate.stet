// Works back from a tally's noisy counts to what people truly answered.

import ./binomial { lower_limit, upper_limit }
import ./mechanism { YesTickets, ticket_count }

// An estimate about the people who reported, with its error range.
pub data Estimate {
  // The best guess that's possible, so a share is from 0 to 1.
  value: F64,
  low: F64,
  high: F64,
  // The guess before it's brought within what's possible. Noise can make a share negative, but its
  // errors cancel out, so this is the one to add up or average.
  unbiased: F64,
}

// The estimate is none if no report has said anything about the option.
pub data OptionEstimate { option: Text, estimate: Estimate? }

// How many reports said yes to an option, and how many said no.
internal data Count { yes: Int, no: Int }

// Estimates the share of people for whom a yes would have been the truth.
internal fn true_share(count: Count, yes_tickets: YesTickets, z: F64) -> Estimate? {
  proved require count.yes >= 0, count.no >= 0, count.yes + count.no <= Int.max_value()

  if count.yes + count.no == 0 { return none }
  trials = F64(count.yes + count.no)
  observed = F64(count.yes) / trials

  // The rates of yeses to expect if it's true of nobody, and if it's true of everybody.
  least = F64(yes_tickets.if_false) / F64(ticket_count)
  most = F64(yes_tickets.if_true) / F64(ticket_count)

  // The range goes around a rate that's possible. That only widens it, and keeps a run of unlucky
  // coins from shrinking it to a falsely certain "0 to 0".
  rate = observed.clamp(least, most)
  Estimate {
    value: position(rate, least, most),
    low: position(max(lower_limit(rate, trials, z), least), least, most),
    high: position(min(upper_limit(rate, trials, z), most), least, most),
    unbiased: position(observed, least, most),
  }
}

// Returns 0 at `from` and 1 at `to`.
fn position(x: F64, from: F64, to: F64) -> F64 { (x - from) / (to - from) }

// Moves a share to a scale where 0 is `start` and 1 is `end`.
internal fn Estimate.stretched(self, start: F64, end: F64) -> Estimate {
  Estimate {
    value: point_between(start, end, @value),
    low: point_between(start, end, @low),
    high: point_between(start, end, @high),
    unbiased: start + @unbiased * (end - start),
  }
}

// `end - start` may be rounded, so adding it back to `start` could miss `end` on either side.
fn point_between(start: F64, end: F64, share: F64) -> F64 {
  if share >= 1.0 { end } else { min(start + share * (end - start), end) }
}

// Turns an estimate for the average person into one for all of them together.
internal fn Estimate.times(self, people: F64) -> Estimate {
  Estimate {
    value: @value * people,
    low: @low * people,
    high: @high * people,
    unbiased: @unbiased * people,
  }
}
