import random
import ./binomial { Confidence, z_score }
import /tests/helpers { multiple_choice, single_choice, survey, tally_of }
import ./mechanism { Ratio, Reply }
import ./question { Answer, Question }
import ./tally { Tally, WrongKind }

// The replies to a choice of two options, where a yes names the first.
fn yeses_and_noes(yeses: Int, noes: Int) -> List<Reply> {
  List.filled_by(yeses + noes, at => Reply.direct(if at < yeses { 0 } else { 1 }))
}

fn highs_and_lows(highs: Int, lows: Int) -> List<Reply> {
  List.filled_by(highs + lows, at => Reply.rounding(is_high: at < highs))
}

fn first(estimates: [OptionEstimate]) -> Estimate {
  estimates[0].estimate else panic("the first option has reports")
}

test "when a quarter of the replies are false, 40% saying yes means that 30% meant it" {
  tally = tally_of(single_choice(2), yeses_and_noes(4000, 6000))
  expect tally.shares().map(share => share.option) == ["0", "1"]

  // The standard error is 2 × sqrt(0.4 × 0.6 / 10000), or 0.0098.
  share = first(tally.shares())
  expect share.value.is_near(0.3, 1e-9) and share.unbiased == share.value
  expect 0.280 < share.low < 0.281 and 0.319 < share.high < 0.320
  expect 0.325 < first(tally.shares(0.99)).high < 0.326

  total = first(tally.totals())
  expect total.value.round() == 3000.0 and 2800.0 < total.low < 2810.0
}

test "an empty tally has no estimates" {
  expect Tally.new(single_choice(2)).shares().map(share => share.estimate) == [none, none]
}

test "unlucky coins give neither a negative share nor a certain one" {
  share = first(tally_of(single_choice(2), yeses_and_noes(0, 100)).shares())
  expect share.unbiased == -0.5 and share.value == 0.0 and share.low == 0.0 and share.high > 0.15
}

test "a range is possible and holds its value" (
  yeses: u8,
  noes: u8,
  ratio: Ratio,
  sure: Confidence,
) {
  tally = tally_of(single_choice(2, ratio), yeses_and_noes(Int(yeses) + 1, noes))
  share = first(tally.shares(sure))
  expect 0.0 <= share.low <= share.value <= share.high <= 1.0 and share.unbiased.is_finite()
}

const surveys = 300

// Surveys the same people many times, with new coins, and compares the estimates with the truth.
fn expect_honest(
  question: Question,
  answers: [Answer],
  truth: F64,
  estimate_of: fn(Tally) -> Estimate,
) {
  var rng = random.new(1), misses = 0, error = 0.0, squared_error = 0.0, width = 0.0
  for _ in 0..surveys {
    estimate = estimate_of(survey(question, answers, edit rng))
    if not (estimate.low <= truth <= estimate.high) { misses += 1 }
    error += estimate.unbiased - truth
    squared_error += (estimate.unbiased - truth).powi(2)
    width += estimate.high - estimate.low
  }

  spread = (squared_error / F64(surveys)).sqrt()
  expect misses <= surveys / 20
  expect (error / F64(surveys)).abs() < 3.0 * spread / F64(surveys).sqrt()

  // A perfect range would be 3.9 times the spread.
  expect width / F64(surveys) < 5.5 * spread
}

test "a single choice's estimates are unbiased, and their ranges hold" {
  question = single_choice(each(2, 5, 12))
  chose_first = each(0, 120, 400)
  answers = List.filled_by(400, at => Answer.choice(if at < chose_first { "0" } else { "1" }))
  expect_honest(question, answers, F64(chose_first), tally => first(tally.totals()))
}

test "a multiple choice's estimates are unbiased, and their ranges hold" {
  chose_first = each(0, 120, 400)
  answers = List.filled_by(
    400,
    at => Answer.choices(if at < chose_first { ["0", "2"] } else { ["1", "2"] }),
  )
  expect_honest(multiple_choice(3), answers, F64(chose_first), tally => first(tally.totals()))
}

test "an option that no report has mentioned has no estimate" {
  tally = tally_of(multiple_choice(2), [:spot_check(option: 1, is_yes: true)])
  expect tally.shares().map(share => share.estimate is none) == [true, false]
}

test "a number's estimates are unbiased, and their ranges hold" {
  question = Question.number("q", -10, 30, 3)
  (even, odd) = each((-10, -10), (-10, 30), (3, 18), (30, 30))
  answers = List.filled_by(400, at => Answer.number(if at % 2 == 0 { even } else { odd }))
  expect_honest(
    question,
    answers,
    F64(even + odd) / 2.0,
    tally => tally.mean() else panic("no mean"),
  )
  expect_honest(
    question,
    answers,
    F64(even + odd) * 200.0,
    tally => tally.sum() else panic("no sum"),
  )
}

test "a number has no shares, and a choice has no mean" {
  numbers = Tally.new(Question.number("q", 0, 9, 3))
  expect numbers.mean() is none and numbers.sum() is none
  expect numbers.shares() fails WrongKind {}
  expect tally_of(single_choice(2), yeses_and_noes(1, 1)).mean() fails WrongKind {}
}

test "a question with 50,000 options goes from answer to estimate" {
  var rng = random.new(1)
  answers = List.filled(40, Answer.choice("0"))
  shares = survey(single_choice(50_000, 1000), answers, edit rng).shares()
  expect shares.size == 50_000 and first(shares).low > 0.3
}

// These bounds are further apart than an F64 can say exactly.
test "if everyone gives a bound as their answer, the mean is that bound" {
  (far, near) = each((-9_007_199_254_740_993, 2), (Int.min_value(), 100), (Int.min_value(), -1))
  up_to_near = Question.number("q", far, near, 3)
  top = tally_of(up_to_near, highs_and_lows(75, 25)).mean() else panic("no mean")
  expect top.value == F64(near) and top.high == F64(near)

  from_near = Question.number("q", near, -(far + 1), 3)
  bottom = tally_of(from_near, highs_and_lows(25, 75)).mean() else panic("no mean")
  expect bottom.value == F64(near) and bottom.low == F64(near)
}

test "a mean's range is within the bounds and holds its value" (
  a: Int,
  b: Int,
  highs: u8,
  lows: u8,
  ratio: Ratio,
  sure: Confidence,
) {
  if a == b { return }
  (low, high) = (min(a, b), max(a, b))
  tally = tally_of(Question.number("q", low, high, ratio), highs_and_lows(Int(highs) + 1, lows))
  mean = tally.mean(sure) else panic("no mean")
  expect F64(low) <= mean.low <= mean.value <= mean.high <= F64(high) and mean.unbiased.is_finite()
}

type Many = Int where 0 <= it < 1 << 62

// Counts like these can't be reached one report at a time, but a saved tally can hold them.
test "a range holds its value, however many reports there are" (
  yes: Many,
  no: Many,
  ratio: Ratio,
  sure: Confidence,
) {
  chances = single_choice(each(2, 12), ratio).mechanism().yes_tickets()
  share = true_share(Count { yes, no: no + 1 }, chances, z_score(each(sure, 1e-12, 1.0 - 1e-12)))
    else panic("there are reports")
  expect 0.0 <= share.low <= share.value <= share.high <= 1.0 and share.unbiased.is_finite()
}
