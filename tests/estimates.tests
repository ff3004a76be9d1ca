// Compares every estimate with a slow model, which works from the replies and the textbook's
// formulas. It shares no code with the package.

import deniable { Confidence, Estimate, Question, Ratio, Reply, Tally }
import json
import random
import ./helpers { choice_of, multiple_choice, saved_tally, tally_of }

// What the replies said of one option, and the chance of a yes if that's false and if it's true.
data Evidence { yeses: Int, trials: Int, if_false: F64, if_true: F64 }

fn evidence(question: Question, options: Int, replies: [Reply], option: Int) -> Evidence {
  said = replies.filter_map(reply => match reply {
    :direct(named) => some(named == option)
    :unary(flags) => flags[option]
    :spot_check(drawn, is_yes) => if drawn == option { is_yes } else { none }
    :rounding(is_high) => is_high
  })

  (r, k) = (F64(question.ratio), F64(options))
  (if_false, if_true) = match question.scheme() {
    :direct => (1.0 / (r + k - 1.0), r / (r + k - 1.0))
    :unary => (1.0 / (r + 1.0), 0.5)
    :spot_check | :rounding => (1.0 / (r + 1.0), r / (r + 1.0))
  }

  Evidence { yeses: said.count(is_yes => is_yes), trials: said.size, if_false, if_true }
}

fn chance_of_at_most(yeses: Int, trials: Int, chance: F64) -> F64 {
  var term = (1.0 - chance).powi(trials), total = 0.0
  for count in 0..=yeses {
    total += term
    term *= F64(trials - count) / F64(count + 1) * chance / (1.0 - chance)
  }

  total
}

// Clopper and Pearson's limit, which is the chance at which so few yeses become too unlikely.
fn exact_upper_limit(yeses: Int, trials: Int, confidence: F64) -> F64 {
  if yeses >= trials { return 1.0 }
  var low = 0.0, high = 1.0
  for _ in 0..40 {
    middle = (low + high) / 2.0
    is_likely = chance_of_at_most(yeses, trials, middle) > (1.0 - confidence) / 2.0
    if is_likely { low = middle } else { high = middle }
  }

  high
}

fn exact_lower_limit(yeses: Int, trials: Int, confidence: F64) -> F64 {
  1.0 - exact_upper_limit(trials - yeses, trials, confidence)
}

// The estimate is on a scale where nobody is `from` and everybody is `to`.
fn expect_as_modeled(estimate: Estimate?, seen: Evidence, confidence: F64, from: F64, to: F64) {
  expect (estimate is none) == (seen.trials == 0)
  found = estimate else return
  (trials, least, most) = (seen.trials, seen.if_false, seen.if_true)
  tolerance = 1e-9

  // Each figure is turned back into the rate of yeses that it stands for.
  [unbiased, value, low, high] = [found.unbiased, found.value, found.low, found.high].map(
    figure => least + (most - least) * (figure - from) / (to - from)
  ) else panic("four figures")
  rate = F64(seen.yeses) / F64(trials)
  expect unbiased.is_near(rate, tolerance) and value.is_near(rate.clamp(least, most), tolerance)

  // The range holds the exact one, and is at most one count wider. It goes around the nearest count
  // that could be expected, which needn't be whole.
  count = F64(seen.yeses).clamp(least * F64(trials), most * F64(trials))
  (below, above) = (count.floor().to_int_clamped(0, trials), count.ceil().to_int_clamped(0, trials))
  expect min(exact_upper_limit(below, trials, confidence), most) - tolerance
    <= high
    <= min(exact_upper_limit(above + 1, trials, confidence), most) + tolerance
  expect max(exact_lower_limit(below - 1, trials, confidence), least) - tolerance
    <= low
    <= max(exact_lower_limit(above, trials, confidence), least) + tolerance
}

// Later options get more yeses, so that one option's estimate can't pass for another's.
fn skewed_reply(question: Question, options: Int, edit rng: random.Rng) -> Reply {
  match question.scheme() {
    :direct => :direct(max(rng.below(options), rng.below(options)))
    :unary => :unary(List.filled_by(options, at => rng.below(2 * options) <= at))
    :spot_check => {
      option = rng.below(options)
      :spot_check(option, is_yes: rng.below(options + 1) <= option)
    }
    :rounding => :rounding(is_high: rng.below(5) < 3)
  }
}

type Reports = Int where 0 <= it <= 120

test "every option's share and total are the model's" (reports: Reports, seed: u32) {
  options = each(2, 5, 12)
  ratio: Ratio = each(1.1, 3, 20)
  labels = List.filled_by(options, at => "option {options - at}")
  question = choice_of(each(:single, :multiple), labels, ratio)

  var rng = random.new(seed)
  replies = List.filled_by(reports, _ => skewed_reply(question, options, edit rng))
  tally = tally_of(question, replies)
  confidence: Confidence = 0.3 + 0.699 * rng.float()
  (shares, totals) = (tally.shares(confidence), tally.totals(confidence))
  expect shares.map(share => share.option) == labels and totals.map(total => total.option) == labels
  for option in 0..options {
    seen = evidence(question, options, replies, option)
    expect_as_modeled(shares[option].estimate, seen, confidence, 0.0, 1.0)
    expect_as_modeled(totals[option].estimate, seen, confidence, 0.0, F64(reports))
  }

  expect tally.shares() == tally.shares(0.95) and tally.totals() == tally.totals(0.95)
}

test "a number's mean and sum are the model's" (reports: Reports, seed: u32) {
  (low, high) = each((0, 1), (18, 99), (-10, 30), (-500, -200))
  question = Question.number("q", low, high, each(1.1, 3, 20))

  var rng = random.new(seed)
  replies = List.filled_by(reports, _ => skewed_reply(question, 1, edit rng))
  tally = tally_of(question, replies)
  confidence: Confidence = 0.3 + 0.699 * rng.float()
  seen = evidence(question, 1, replies, 0)
  expect_as_modeled(tally.mean(confidence), seen, confidence, F64(low), F64(high))
  expect_as_modeled(
    tally.sum(confidence),
    seen,
    confidence,
    F64(low * reports),
    F64(high * reports),
  )
  expect tally.mean() == tally.mean(0.95) and tally.sum() == tally.sum(0.95)
}

// With this many reports the exact model is too slow, and the normal curve is as good.
test "a large tally's range is the usual number of standard errors" {
  reports = each(1_000_000, 1_000_000_000, 1_000_000_000_000, 9_000_000_000_000_000_000)
  (confidence, errors) = each((0.8, 1.281552), (0.95, 1.959964), (0.999999, 4.891638))
  (question, yeses) = (Question.number("q", 0, 1, 3), reports / 5 * 2)
  tally = json.decode<Tally>(saved_tally(question, reports, [(yeses, reports - yeses)]))

  // A quarter of the replies are false, so 40% of them stand for 30%, and the error is doubled.
  mean = tally.mean(confidence) else panic("no mean")
  margin = 2.0 * errors * (0.4 * 0.6 / F64(reports)).sqrt()
  expect mean.value.is_near(0.3, 1e-12)
  expect 0.999 < (mean.high - 0.3) / margin < 1.005 and 0.999 < (0.3 - mean.low) / margin < 1.005
}

test "500 made-up reports among 100,000 move a long multiple choice's share from 0 to a half" {
  question = multiple_choice(100)
  var tally = json.decode<Tally>(saved_tally(question, 100_000, List.filled(100, (250, 750))))
  before = tally.shares()
  expect before.all(share => share.estimate?.value == 0.0)

  tally.merge(tally_of(question, List.filled(500, Reply.spot_check(option: 0, is_yes: true))))
  after = tally.shares()
  moved = after[0].estimate else panic("the first option has reports")
  expect [moved.value, moved.low, moved.high].map(figure => figure.to_fixed(3))
    == ["0.500", "0.448", "0.552"]
  expect after[1..] == before[1..]
}
