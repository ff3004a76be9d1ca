const last_ticket = ticket_count - 1
const quarter = ticket_count / 4

test "at a ratio of 3, a yes-or-no question is answered falsely one time in four" {
  mechanism = Mechanism.for_single_choice(2, 3)
  expect mechanism.reply(:choice(1), [each(0, quarter - 1)]) == :direct(0)
  expect mechanism.reply(:choice(1), [each(quarter, last_ticket)]) == :direct(1)
  expect mechanism.reply(:choice(0), [each(quarter, 2 * quarter - 1)]) == :direct(1)
  expect mechanism.reply(:choice(0), [each(quarter - 1, 2 * quarter)]) == :direct(0)
}

test "unary says yes to the true option half of the time, and to the others less often" {
  mechanism = Mechanism { scheme: :unary, options: 3, ratio: 3 }
  expect mechanism.reply(:choice(1), [quarter - 1, 2 * quarter - 1, quarter])
    == :unary([true, true, false])
  expect mechanism.reply(:choice(1), [quarter, 2 * quarter, 0]) == :unary([false, false, true])
}

// The textbook variance of one report's estimates, added up over the options.
fn total_variance(scheme: Scheme, options: Int, ratio: F64) -> F64 {
  k = F64(options)
  (p, q) = if scheme is :direct {
    (ratio / (ratio + k - 1.0), 1.0 / (ratio + k - 1.0))
  } else {
    (0.5, 1.0 / (ratio + 1.0))
  }

  (p * (1.0 - p) + (k - 1.0) * q * (1.0 - q)) / (p - q).powi(2)
}

test "the scheme with less noise is chosen" {
  ratio: Ratio = each(1.001, 1.5, 2.718, 3, 10, 54.598)
  for options in 2..200 {
    chosen = Mechanism.for_single_choice(options, ratio).scheme
    noise = total_variance(chosen, options, F64(ratio))
    expect noise <= total_variance(:direct, options, F64(ratio))
    expect noise <= total_variance(:unary, options, F64(ratio))
  }
}

expect Mechanism.for_single_choice(9, 3).scheme == :direct
expect Mechanism.for_single_choice(10, 3).scheme == :unary

test "any settings leave the truth likelier than a lie" (options: OptionCount, ratio: Ratio) {
  mechanism = if options == 1 {
    Mechanism.for_multiple_choice(options, ratio)
  } else {
    Mechanism.for_single_choice(options, ratio)
  }

  outcomes = if mechanism.scheme is :direct { options } else { 2 }
  expect 0 < i128(mechanism.lie_tickets()) * outcomes < ticket_count
}

test "each ticket comes from its own eight bytes" {
  random = concat([u64(7).le_bytes(), u64.max_value().le_bytes(), "spare"])
  expect tickets_from(random, 2) == [1, last_ticket]
}

test "a spot check draws an option, and then answers falsely one time in four" {
  mechanism = Mechanism.for_multiple_choice(3, 3)
  truth = Truth.choices([true, false, false])
  expect mechanism.reply(truth, [3, 3 * quarter - 1]) == :spot_check(option: 0, is_yes: true)
  expect mechanism.reply(truth, [3, 3 * quarter]) == :spot_check(option: 0, is_yes: false)
  expect mechanism.reply(truth, [5, quarter - 1]) == :spot_check(option: 2, is_yes: true)
  expect mechanism.reply(truth, [5, quarter]) == :spot_check(option: 2, is_yes: false)
}

test "a number is reported as high from one time in four to three in four" {
  mechanism = Mechanism.for_number(3)
  (level, highs) = each((0, quarter), (2 * quarter, 2 * quarter), (ticket_count, 3 * quarter))
  expect mechanism.reply(:number(level), [highs - 1]) == :rounding(is_high: true)
  expect mechanism.reply(:number(level), [highs]) == :rounding(is_high: false)
}
