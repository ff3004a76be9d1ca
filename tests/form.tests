// Whole forms, seen as a user of the package sees them.

import deniable { Answer, Question, Respondent }
import json
import random
import ./helpers { first_report, with_limit, yes_or_no }

fn x() -> Question { yes_or_no("X", 2) }
fn y() -> Question { Question.multiple_choice("Y", ["a", "b", "c"], 3) }
fn z() -> Question { Question.number("Z", 0, 10, 2.5) }

test "a form needs as many bytes as its questions do together" {
  week = Question.single_choice("day", ["mo", "tu", "we", "th", "fr", "sa", "su"], 1.5)
  expect Respondent.random_bytes_needed([]) == 0
  expect Respondent.random_bytes_needed([x(), y(), z()]) == 32
  expect Respondent.random_bytes_needed([week, x()]) == 64
}

test "questions fit if a new report for each would keep to the limit" {
  expect Respondent.new().fits_limit([x(), y(), z()])
  expect with_limit(15).fits_limit([x(), y(), z()])
  expect not with_limit(each(12, 14.999)).fits_limit([x(), y(), z()])
  expect not with_limit(3.999).fits_limit([x(), x()])
}

test "no questions fit even a limit that's below the spending" {
  var respondent = Respondent.new()
  _ = respondent.report(x(), :choice("yes"), [0; 8])
  respondent.set_limit(1.5)
  expect respondent.fits_limit([]) and not respondent.fits_limit([x()])
}

fn xyz(to_x: Str = "yes", to_z: Int = 7) -> List<(Question, Answer)> {
  [(x(), :choice(to_x)), (y(), :choices(["a", "c"])), (z(), :number(to_z))]
}

fn fresh_bytes(seed: Int, count: Size) -> List<u8> {
  var rng = random.new(seed)
  rng.bytes(count)
}

test "a form is refused whole, or each question is answered from its own bytes" {
  (form, bytes) = (xyz(), fresh_bytes(each(0..40), 40))
  var respondent = with_limit(12)
  expect respondent.report_form(form, bytes[..each(0, 32)]) fails :over_limit
  expect respondent.left() == 12

  respondent.set_limit(15)
  expect respondent.report_form(form, bytes[..31]) fails :too_few_random_bytes(32)
  expect json.encode(respondent) == json.encode(with_limit(15))

  expect respondent.report_form(form, bytes[..each(32, 40)]) == [
    first_report(form[0].0, form[0].1, bytes[..8]),
    first_report(form[1].0, form[1].1, bytes[8..24]),
    first_report(form[2].0, form[2].1, bytes[24..32]),
  ]
  expect respondent.left() == 1
}

test "a remembered report in a form costs nothing, but keeps its stretch of bytes" {
  (form, bytes) = (xyz(), fresh_bytes(each(0..40), 32))
  var respondent = with_limit(30)
  first = respondent.report(form[1].0, form[1].1, fresh_bytes(99, 16))
  expect respondent.left() == 10 and not respondent.fits_limit([x(), y(), z()])

  expect respondent.report_form(form, bytes[..31]) fails :too_few_random_bytes(32)
  reports = respondent.report_form(form, bytes)
  expect reports == [
    first_report(form[0].0, form[0].1, bytes[..8]),
    first,
    first_report(form[2].0, form[2].1, bytes[24..]),
  ]
  expect respondent.left() == 2
  expect respondent.report_form(form, []) == reports
  expect respondent.report_form(xyz("no", 8), bytes) fails :over_limit
  expect respondent.left() == 2

  respondent.set_limit(1.5)
  expect respondent.report_form(form, []) == reports
  expect respondent.report_form([], []).is_empty()
}

test "a form with a bad answer or a repeated question is refused, and an empty one isn't" {
  var respondent = with_limit(100)
  expect respondent.report_form(xyz(to_z: 11), [0; 32]) fails :not_allowed(2)
  again = (x(), Answer.choice(each("yes", "no")))
  expect respondent.report_form([xyz()[0], xyz()[1], again], [0; 32]) fails :repeated_question
  expect respondent.report_form([], []).is_empty()
  expect respondent.left() == 100 and json.encode(respondent) == json.encode(with_limit(100))
}

test "the reason for refusing a form is the first that applies" {
  var respondent = with_limit(2)
  bad = xyz("maybe", 11)
  expect respondent.report_form(bad + [bad[1]], []) fails :repeated_question
  expect respondent.report_form(bad, []) fails :not_allowed(0)
  expect respondent.report_form(xyz(to_z: 11), []) fails :not_allowed(2)
  expect respondent.report_form(xyz(), []) fails :over_limit
}

test "questions that only share a name aren't repeats" {
  var respondent = with_limit(6)
  form: List<(Question, Answer)> = [(x(), :choice("no")), (yes_or_no("X", 3), :choice("no"))]
  expect respondent.report_form(form, [0; 16]).size == 2 and respondent.left() == 1
}

// Exact arithmetic in Python gave this count.
test "the highest limit allows 36,778 reports at the lowest ratio, and no more" {
  set_time_limit(120s)
  form = List.filled_by(36_779, at => (yes_or_no("{at}", 1.001), Answer.choice("yes")))
  bytes = List.filled(8 * form.size, u8(0))
  var respondent = with_limit(9_223_372_036_854_775.807)
  _ = respondent.report_form(form[..20_000], bytes)
  expect respondent.report_form(form, bytes) fails :over_limit
  expect respondent.report_form(form[..36_778], bytes).size == 36_778
  expect respondent.report_form(form, bytes) fails :over_limit
}
