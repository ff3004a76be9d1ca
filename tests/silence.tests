// What a person's silence at their limit can show a collector, as README.md warns.

import deniable { Question, Respondent }
import ./helpers { with_limit, yes_or_no }

test "at the limit, only a carried answer is reported, and its question doesn't fit" {
  (agrees, smokes) = (yes_or_no("Do you agree to take part?", 3), yes_or_no("Do you smoke?", 3))
  var respondent = with_limit(3)
  first = respondent.report(agrees, :choice("yes"), [0; 8])
  respondent.carry_over(agrees, smokes)

  expect not respondent.fits_limit([smokes])
  expect respondent.report(smokes, :choice("yes"), []).reply == first.reply
  expect respondent.report(smokes, :choice("no"), [0; 8]) fails :over_limit
}

test "at the limit, only an unchanged answer is reported, and its question doesn't fit" {
  questions = List.filled_by(693, at => yes_or_no("{at}", 1.001))
  var respondent = with_limit(2)
  firsts = questions.map(question => respondent.report(question, :choice("no"), [0; 8]))

  at = each(0, 692)
  expect not respondent.fits_limit([questions[at]])
  expect respondent.report(questions[at], :choice("no"), []) == firsts[at]
  expect respondent.report(questions[at], :choice("yes"), [0; 8]) fails :over_limit
}

test "asking first doesn't hide that an earlier answer changed, since that was paid for" {
  var respondent = with_limit(9)
  _ = respondent.report(yes_or_no("A", 3), :choice("no"), [0; 8])

  again = each("no", "yes")
  expect respondent.fits_limit([yes_or_no("A", 3)])
  _ = respondent.report(yes_or_no("A", 3), :choice(again), [0; 8])
  expect respondent.fits_limit([yes_or_no("B", 3)]) == (again == "no")
}
