import random
import /tests/helpers { coins_for, first_report, multiple_choice, single_choice }
import ./tally { Tally }

type Pick = Int where 0 <= it < 3

test "an answer always gets its first report, whatever came between" (
  asks: List<(Pick, Pick)>,
  seed: u32,
) {
  questions = [single_choice(3), single_choice(3, 2), single_choice(40)]
  var respondent = Respondent.new(), rng = random.new(seed), firsts = Map<(Int, Int), Report>()
  for (which, option) in asks {
    question = questions[which]
    bytes = coins_for(question, edit rng)
    fresh = first_report(question, :choice("{option}"), bytes)
    expect respondent.report(question, :choice("{option}"), bytes)
      == firsts.get_or_insert((which, option), fresh)
  }
}

test "an answer that the question doesn't allow is refused, and isn't remembered" {
  var respondent = Respondent.new()
  expect respondent.report(single_choice(2), :choice("2"), [0; 8]) fails :not_allowed
  expect respondent.report(single_choice(2), :choices(["0"]), [0; 16]) fails :not_allowed
  expect respondent.report(multiple_choice(2), :choices(["0", "2"]), [0; 16]) fails :not_allowed
  expect respondent.report(multiple_choice(2), :choice("0"), [0; 16]) fails :not_allowed
  expect respondent.report(single_choice(2), :number(0), [0; 8]) fails :not_allowed
  expect respondent.report(
    Question.number("q", 1, 5, 3),
    :number(each(0, 6)),
    [0; 8],
  ) fails :not_allowed
  expect respondent.replies.is_empty()
}

test "the same choices in another order, or repeated, are an unchanged answer" {
  var respondent = Respondent.new()
  report = respondent.report(multiple_choice(3), :choices(["0", "2"]), [0; 16])
  expect respondent.report(multiple_choice(3), :choices(["2", "0", "2"]), [255; 16]) == report
  expect respondent.report(multiple_choice(3), :choices(["2"]), [255; 16]) != report
}

test "only a new report needs random bytes" {
  var respondent = Respondent.new()
  question = single_choice(2)
  expect respondent.report(question, :choice("1"), [0; 7]) fails :too_few_random_bytes(8)
  report = respondent.report(question, :choice("1"), [0; 8])
  expect respondent.report(question, :choice("1"), []) == report
}

// One call of `Random.bytes` gives at most 1,048,576.
test "a single choice of 131,073 options is answered only with all of its 1,048,584 bytes" {
  question = single_choice(131_073)
  expect question.random_bytes_needed() == 1_048_584

  var respondent = Respondent.new(), tally = Tally.new(question), rng = random.new(1)
  coins = coins_for(question, edit rng)
  too_few = coins[..1_048_576]
  expect respondent.report(question, :choice("0"), too_few) fails :too_few_random_bytes(1_048_584)
  expect tally.add(respondent.report(question, :choice("0"), coins)) succeeds
}

// Counts how often each reply comes up among many people who give the same answer.
fn reply_counts(question: Question, answer: Answer, edit rng: random.Rng) -> Map<Reply, Int> {
  var counts = Map<Reply, Int>()
  for _ in 0..100_000 {
    counts.increment(first_report(question, answer, coins_for(question, edit rng)).reply)
  }

  counts
}

// The margin allows for the noise in the counts.
fn expect_ratio_is_reached_but_not_passed(question: Question, a: Answer, b: Answer) {
  var rng = random.new(1), largest = 0.0
  under_b = reply_counts(question, b, edit rng)
  for reply, count in reply_counts(question, a, edit rng) {
    largest = max(largest, F64(count) / F64(under_b.get(reply) else 0))
  }

  expect 0.97 < largest / F64(question.ratio) < 1.2
}

test "a single choice is as deniable as declared, and no noisier" {
  question = single_choice(each(2, 5, 7), 1.5)
  expect_ratio_is_reached_but_not_passed(question, :choice("0"), :choice("1"))
}

test "choosing everything is as deniable as declared against choosing nothing" {
  expect_ratio_is_reached_but_not_passed(
    multiple_choice(3),
    :choices(["0", "1", "2"]),
    :choices([]),
  )
}

test "the two ends of a number's range are as deniable as declared" {
  expect_ratio_is_reached_but_not_passed(Question.number("q", -5, 20, 3), :number(-5), :number(20))
}
