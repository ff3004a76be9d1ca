// Follows answers all the way to their estimates. The ratio is so high that no report is false, so
// nothing hides an answer that's lost or moved on the way.

import deniable { Answer, Question, Ratio }
import random
import ./helpers { survey }

const no_privacy: Ratio = 1_000_000_000_000_000

const months: [Str; 12] = [
  "jan", "feb", "mar", "apr", "may", "jun", "jul", "aug", "sep", "oct", "nov", "dec",
]

type Month = Int where 0 <= it < 12

test "each option's total is the number of people who chose it" (chosen: List<Month>, seed: u32) {
  question = Question.single_choice("q", months, no_privacy)
  var rng = random.new(seed)
  tally = survey(question, chosen.map(month => Answer.choice(months[month])), edit rng)
  expect tally.totals().map(total => total.estimate?.value.round() else 0.0)
    == List.filled_by(12, month => F64(chosen.count(each => each == month)))
}

test "a multiple choice keeps every tick, and adds none" (ticked: List<Month>, seed: u32) {
  question = Question.multiple_choice("q", months, no_privacy)
  answer = Answer.choices(ticked.map(month => Text(months[month])))
  var rng = random.new(seed)

  // With this many people, every option gets a spot check.
  for month, share in survey(question, List.filled(600, answer), edit rng).shares() {
    estimate = share.estimate else panic("{share.option} was never drawn")
    expect estimate.value.is_near(if ticked.has(month) { 1.0 } else { 0.0 }, 1e-9)
  }
}

test "a number that everyone gives is the mean" {
  number = each(18..=28)
  question = Question.number("q", 18, 28, no_privacy)
  var rng = random.new(1)
  tally = survey(question, List.filled(10_000, Answer.number(number)), edit rng)
  mean = tally.mean() else panic("no mean")

  // Each report still names one end of the range, so the standard error is up to 0.05.
  expect mean.value.is_near(F64(number), 0.2)
}

// Unary is never free of noise, since it drops the true option's yes half of the time.
test "in a long list, only the option that everyone chose gets a large share" {
  chosen = each(0..12)
  question = Question.single_choice("q", months, 3)
  expect question.scheme() == :unary

  var rng = random.new(1)
  tally = survey(question, List.filled(4000, Answer.choice(months[chosen])), edit rng)
  for month, share in tally.shares() {
    estimate = share.estimate else panic("no estimate")
    expect estimate.value.is_near(if month == chosen { 1.0 } else { 0.0 }, 0.15)
  }
}
