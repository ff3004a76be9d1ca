// What earlier releases saved and sent still means the same. They wrote the files in
// earlier_releases/. Don't write one again to mend a test: a device that can't find its old report
// sends a second one.

import deniable { Question, Report, Respondent, Tally }
import json
import ./helpers { load, one_of_each_scheme, reloaded, say_yes, yes_or_no }

// The first release wrote these, for one person's answers to `one_of_each_scheme`.
pub const first_memory: [u8] = embed "earlier_releases/first_memory.json"
const first_reports: [u8] = embed "earlier_releases/first_reports.json"
const first_tallies: [u8] = embed "earlier_releases/first_tallies.json"

// The last release without limits saved this, after "yes" to A and an age of 40.
const memory_before_limits: [u8] = embed "earlier_releases/memory_before_limits.json"

// The last release without carrying over saved this, after "yes" to A with a limit of 9.
const memory_before_carry_over: Str = embed "earlier_releases/memory_before_carry_over.json"

// The last release that allowed a move saved this, after "yes" to a choice of "yes", "no" was
// carried over to one of "no", "yes".
const memory_with_moved_option: Str = embed "earlier_releases/memory_with_moved_option.json"

test "what the first release saved and sent still means the same" {
  var respondent = load(first_memory)
  reports = json.decode<List<Report>>(first_reports)
  tallies = json.decode<List<Tally>>(first_tallies)
  for at, (question, answer) in one_of_each_scheme() {
    expect respondent.report(question, answer, []) == reports[at]

    var tally = Tally.new(question)
    tally.add(reports[at])
    expect tally == tallies[at]
  }
}

test "each of the first release's reports counts once at the ratio that's stated" {
  var respondent = load(first_memory)
  expect respondent.set_limit(96) fails :older_reports_need_a_ratio
  respondent.state_older_ratio(2)
  respondent.set_limit(96)
  expect respondent.left() == 3
}

test "an older memory takes a limit once a ratio is stated for its reports" {
  var respondent = load(memory_before_limits)
  expect respondent.limit() is none and respondent.left() is none
  expect respondent.report(yes_or_no("A", 3), :choice("yes"), []).reply == :direct(0)
  expect respondent.report(Question.number("age", 18, 99, 3), :number(40), []).reply
    == :rounding(is_high: false)
  _ = say_yes(edit respondent, "B", 2)

  respondent = reloaded(respondent)
  expect respondent.set_limit(100) fails :older_reports_need_a_ratio
  expect respondent.limit() is none

  respondent.state_older_ratio(3)
  if each(false, true) { respondent = reloaded(respondent) }
  respondent.set_limit(100)
  expect respondent.left() == 5.555
  expect respondent.state_older_ratio(each(2, 3)) fails :every_cost_is_known
  expect respondent.left() == 5.555
}

test "an older report that's carried over still counts once" {
  var respondent = load(memory_before_limits)
  respondent.carry_over(yes_or_no("A", 3), yes_or_no("B", 3))
  if each(false, true) { respondent = reloaded(respondent) }
  expect respondent.report(yes_or_no("B", 3), :choice("yes"), []).reply == :direct(0)
  expect respondent.set_limit(100) fails :older_reports_need_a_ratio

  respondent.state_older_ratio(3)
  respondent.set_limit(100)
  expect respondent.left() == 11.111
}

test "a memory with no older reports takes a limit, and no ratio for them" {
  var respondent = each(Respondent.new(), load(`{"replies":[]}`))
  _ = say_yes(edit respondent, "A", 3)
  expect respondent.state_older_ratio(2) fails :every_cost_is_known
  respondent.set_limit(9)
  expect respondent.left() == 3
}

test "carrying over leaves alone all that the release before it reads" {
  var respondent = load(memory_before_carry_over)
  respondent.carry_over(yes_or_no("A", 3), yes_or_no("B", 3))
  expect respondent.report(yes_or_no("B", 3), :choice("yes"), []).reply == :direct(0)
  expect respondent.left() == 3

  saved = json.encode(respondent)
  expect saved.starts_with(memory_before_carry_over.cut_text(`"spending"`).0)
  expect saved.ends_with(memory_before_carry_over.cut_text(`"spending"`).1 else panic("it has one"))
}

test "a reply that was already carried over to a moved option stays there" {
  moved = Question.single_choice("q", ["no", "yes"], 3)
  var respondent = load(memory_with_moved_option)
  expect respondent.carry_over(yes_or_no("q", 3), moved) fails :moved_option
  expect respondent.report(moved, :choice("no"), []).reply == :direct(0)
  expect json.encode(respondent) == memory_with_moved_option
}
