// Whole forms, seen as a user of the package sees them.

import deniable { Question, Respondent }
import ./helpers { with_limit, yes_or_no }

fn x() -> Question { yes_or_no("X", 2) }
fn y() -> Question { Question.multiple_choice("Y", ["a", "b", "c"], 3) }
fn z() -> Question { Question.number("Z", 0, 10, 2.5) }

test "a form needs as many bytes as its questions do together" {
  week = Question.single_choice("day", ["mo", "tu", "we", "th", "fr", "sa", "su"], 1.5)
  expect Respondent.random_bytes_needed([]) == 0
  expect Respondent.random_bytes_needed([x(), y(), z()]) == 32
  expect Respondent.random_bytes_needed([week, x()]) == 64
}

test "questions fit if a new report for each would keep to the limit" {
  expect Respondent.new().fits_limit([x(), y(), z()])
  expect with_limit(15).fits_limit([x(), y(), z()])
  expect not with_limit(each(12, 14.999)).fits_limit([x(), y(), z()])
  expect not with_limit(3.999).fits_limit([x(), x()])
}

test "no questions fit even a limit that's below the spending" {
  var respondent = Respondent.new()
  _ = respondent.report(x(), :choice("yes"), [0; 8])
  respondent.set_limit(1.5)
  expect respondent.fits_limit([]) and not respondent.fits_limit([x()])
}
