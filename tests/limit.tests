// A person's overall privacy limit, seen as a user of the package sees it.

import deniable { Question, Ratio, Respondent }
import json
import ./helpers { reloaded, say_yes, with_limit, yes_or_no }

test "new reports use up the limit, and remembered ones are still returned" {
  var respondent = with_limit(9)
  expect respondent.left() == 9
  first = say_yes(edit respondent, "A", 3)
  expect respondent.left() == 3
  _ = say_yes(edit respondent, "B", 3)
  expect respondent.left() == 1

  (a, c) = (yes_or_no("A", 3), yes_or_no("C", 3))
  before = json.encode(respondent)
  random = List.filled(each(0, 8), u8(0))
  expect respondent.report(c, :choice(each("yes", "no")), random) fails :over_limit
  expect respondent.report(a, :choice("no"), random) fails :over_limit
  expect respondent.report(c, :choice("maybe"), random) fails :not_allowed
  expect respondent.report(a, :choice("yes"), []) == first
  expect json.encode(respondent) == before
}

test "spending is never rounded" {
  (limit, ratio, answered): (Ratio, Ratio, Int) = each((1.331, 1.1, 3), (2, 1.001, 693))
  var respondent = with_limit(limit)
  for at in 0..answered { _ = say_yes(edit respondent, "{at}", ratio) }
  expect say_yes(edit respondent, "one more", ratio) fails :over_limit
}

test "what's left is the highest ratio that's still answered" {
  var respondent = with_limit(10)
  _ = say_yes(edit respondent, "A", 3)
  expect respondent.left() == 3.333
  expect say_yes(edit respondent, "B", 3.334) fails :over_limit
  _ = say_yes(edit respondent, "B", 3.333)
  expect respondent.left() == 1
}

test "spending is counted without a limit, which can then be set, lowered and raised" {
  age = Question.number("age", 18, 99, 3)
  var respondent = Respondent.new()
  reports = [40, 41, 40].map(years => respondent.report(age, :number(years), [0; 8]))
  expect respondent.limit() is none and respondent.left() is none

  respondent.set_limit(20)
  expect respondent.left() == 2.222
  respondent.set_limit(5)
  expect respondent.left() == 1
  expect respondent.report(age, :number(41), []) == reports[1]
  expect say_yes(edit respondent, "A", 1.001) fails :over_limit

  respondent = reloaded(respondent)
  expect respondent.limit() == 5
  respondent.set_limit(27)
  expect respondent.left() == 3
}

test "too few bytes cost nothing" {
  var respondent = with_limit(9)
  expect respondent.report(yes_or_no("A", 3), :choice("yes"), [0; 7]) fails :too_few_random_bytes(8)
  expect respondent.left() == 9
}

// Work that grew with the reports so far would run out of steps.
test "without a limit, a report is as quick after 200,000 others" {
  question = Question.number("q", 0, 200_000, 3)
  var respondent = Respondent.new()
  for number in 0..=200_000 { _ = respondent.report(question, :number(number), [0; 8]) }
  expect respondent.left() is none
}
