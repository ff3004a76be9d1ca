// Carrying answers over to a corrected question, seen as a user of the package sees it.

import deniable { Answer, Question, Ratio, Report, Respondent, Tally }
import json
import random
import ./helpers { ChoiceKind, choice_of, numbered, reloaded, with_limit, yes_or_no }

fn typo() -> Question { yes_or_no("Do you smoek?", 3) }
fn corrected() -> Question { yes_or_no("Do you smoke?", 3) }

// With two or three options, these bytes make a reply name the first one, or else the true one.
const names_first: [u8; 8] = [0; 8]
const names_truth: [u8; 8] = [255; 8]

test "a carried answer gets the same reply for nothing, as a report for the corrected question" {
  var respondent = with_limit(9)
  first = respondent.report(typo(), :choice("yes"), each(names_first, [64; 8]))
  expect respondent.left() == 3

  respondent.carry_over(typo(), corrected())
  report = respondent.report(corrected(), :choice("yes"), [])
  expect report.reply == first.reply and respondent.left() == 3
  expect respondent.report(typo(), :choice("yes"), []) == first

  var new_tally = Tally.new(corrected()), old_tally = Tally.new(typo())
  new_tally.add(report)
  expect old_tally.add(report) fails :different_settings
  expect new_tally.merge(old_tally) fails :different_settings

  expect respondent.report(corrected(), :choice("no"), []) fails :too_few_random_bytes(8)
  _ = respondent.report(corrected(), :choice("no"), [0; 8])
  expect respondent.left() == 1
}

test "options are matched by position" {
  before = Question.single_choice("How often?", ["never", "somtimes", "often"], 3)
  after = Question.single_choice("How often?", ["never", "sometimes", "often"], 3)
  var respondent = with_limit(9)
  first = respondent.report(before, :choice("somtimes"), names_truth)
  second = respondent.report(before, :choice("often"), names_truth)
  expect first.reply != second.reply and respondent.left() == 1

  respondent.carry_over(before, after)
  expect respondent.report(after, :choice("sometimes"), []).reply == first.reply
  expect respondent.report(after, :choice("often"), []).reply == second.reply
  expect respondent.report(after, :choice("never"), [0; 8]) fails :over_limit
  expect respondent.report(after, :choice("somtimes"), [0; 8]) fails :not_allowed
}

fn ticks(name: Str) -> Question { Question.multiple_choice(name, ["a", "b", "c"], 3) }
fn score(name: Str) -> Question { Question.number(name, 0, 10, 2.5) }

test "carried answers are saved, and are remembered reports in a form" (seed: u32) {
  var respondent = with_limit(7.5), rng = random.new(seed)
  firsts = respondent.report_form(
    [(ticks("tikcs"), :choices(["a", "c"])), (score("scroe"), :number(4))],
    rng.bytes(24),
  )

  respondent.carry_over(ticks("tikcs"), ticks("ticks"))
  respondent.carry_over(score("scroe"), score("score"))
  respondent = reloaded(respondent)
  form: List<(Question, Answer)> = [
    (ticks("ticks"), :choices(["c", "a"])),
    (score("score"), :number(4)),
  ]

  expect respondent.report_form(form, []) == [
    Report { fingerprint: ticks("ticks").fingerprint, reply: firsts[0].reply },
    Report { fingerprint: score("score").fingerprint, reply: firsts[1].reply },
  ]
  respondent.set_limit(15)
  expect respondent.left() == 2
}

test "another kind, number of options or bounds is refused, and changes nothing" {
  (choice, age) = (yes_or_no("q", 3), Question.number("age", 18, 99, 3))
  var respondent = Respondent.new()
  if each(true, false) {
    _ = respondent.report_form([(choice, :choice("yes")), (age, :number(40))], [0; 16])
  }

  before = json.encode(respondent)
  longer = Question.single_choice("q", ["yes", "no", "unsure"], 3)
  multiple = Question.multiple_choice("q", ["yes", "no"], 3)
  expect respondent.carry_over(choice, longer) fails :different_option_count
  expect respondent.carry_over(longer, choice) fails :different_option_count
  expect respondent.carry_over(multiple, ticks("q")) fails :different_option_count
  expect respondent.carry_over(choice, each(multiple, age)) fails :different_kind

  (low, high) = each((18, 100), (17, 99), (19, 100))
  expect respondent.carry_over(age, Question.number("age", low, high, 3)) fails :different_bounds
  expect json.encode(respondent) == before
}

test "a correction that moves an option is refused, and changes nothing" {
  (from, answer, to) = each(
    (yes_or_no("q", 3), Answer.choice("yes"), Question.single_choice("q", ["no", "yes"], 3)),
    (ticks("q"), Answer.choices(["b"]), Question.multiple_choice("q", ["a", "c", "b"], 3)),
    (ticks("q"), Answer.choices(["b"]), Question.multiple_choice("q", ["b", "x", "c"], 3)),
  )

  var respondent = with_limit(9)
  if each(true, false) { _ = respondent.report(from, answer, [0; 16]) }

  before = json.encode(respondent)
  expect respondent.carry_over(from, to) fails :moved_option
  expect json.encode(respondent) == before
}

test "an empty text can move like any other, and one with a space added is a new text" {
  var respondent = Respondent.new()
  (ends_empty, starts_empty) = (choice_of(:single, ["a", ""]), choice_of(:single, ["", "b"]))
  expect respondent.carry_over(ends_empty, starts_empty) fails :moved_option

  (plain, spaced) = (choice_of(:single, ["a", "b"]), choice_of(:single, ["c", "a "]))
  expect respondent.carry_over(plain, spaced) succeeds
}

test "options that are reworded as well as moved are still matched by position" {
  after = Question.single_choice("q", ["No", "Yes"], 3)
  var respondent = with_limit(3)
  first = respondent.report(yes_or_no("q", 3), :choice("yes"), names_truth)
  respondent.carry_over(yes_or_no("q", 3), after)
  expect respondent.report(after, :choice("No"), []).reply == first.reply
  expect respondent.report(after, :choice("Yes"), names_truth) fails :over_limit
}

// Work that grew with the square of the options would run out of steps.
test "a move is found among 100,000 options, and rewording them is no move" {
  kind = each(ChoiceKind.all)
  options = numbered(100_000)
  from = choice_of(kind, options)
  var respondent = Respondent.new()

  swapped = choice_of(kind, options[..99_998] + ["99999", "99998"])
  expect respondent.carry_over(from, swapped) fails :moved_option
  expect respondent.carry_over(from, choice_of(kind, options[..99_999] + ["last"])) succeeds
  expect respondent.carry_over(from, choice_of(kind, options.map(text => "{text}."))) succeeds
}

test "another ratio is refused whatever has been answered, and changes nothing" {
  ratio: Ratio = each(2, 2.999, 3.001)
  (from, answer, to) = each(
    (typo(), Answer.choice("yes"), yes_or_no("Do you smoke?", ratio)),
    (Question.number("aeg", 18, 99, 3), Answer.number(40), Question.number("age", 18, 99, ratio)),
  )

  var respondent = with_limit(27)
  for question in [from, to][..each(0..=2)] { _ = respondent.report(question, answer, [0; 8]) }

  before = json.encode(respondent)
  expect respondent.carry_over(from, to) fails :different_ratio
  expect json.encode(respondent) == before
}

test "the reason is the first of kind, number of options or bounds, a moved option and ratio" {
  from = yes_or_no("q", 3)
  var respondent = Respondent.new()
  if each(true, false) { _ = respondent.report(from, :choice("yes"), [0; 8]) }

  multiple = Question.multiple_choice("q", ["no", "yes"], 2)
  longer = Question.single_choice("q", ["no", "yes", "unsure"], 2)
  moved = Question.single_choice("q", ["no", "yes"], 2)
  expect respondent.carry_over(from, multiple) fails :different_kind
  expect respondent.carry_over(from, longer) fails :different_option_count
  expect respondent.carry_over(from, moved) fails :moved_option

  (age, wider) = (Question.number("age", 18, 99, 3), Question.number("age", 18, 100, 2))
  expect respondent.carry_over(age, wider) fails :different_bounds
}

test "with nothing left to carry over, it succeeds and changes nothing" {
  var newcomer = Respondent.new()
  newcomer.carry_over(typo(), corrected())
  expect json.encode(newcomer) == json.encode(Respondent.new())

  var respondent = with_limit(9)
  _ = respondent.report(typo(), :choice("yes"), [0; 8])
  respondent.carry_over(typo(), corrected())
  before = json.encode(respondent)
  if each(false, true) { respondent = reloaded(respondent) }

  respondent.carry_over(each(typo(), corrected()), each(typo(), corrected()))
  expect json.encode(respondent) == before
}

test "a carried answer can be carried on" {
  [a, b, c] = ["A", "B", "C"].map(name => yes_or_no(name, 3)) else panic("three questions")
  var respondent = with_limit(5)
  first = respondent.report(a, :choice("yes"), each(names_first, [64; 8]))
  respondent.carry_over(a, b)
  respondent.carry_over(b, c)
  expect respondent.report(c, :choice("yes"), []).reply == first.reply
  expect respondent.left() == 1.666
}

test "answers can be carried there and back, and each is paid for once" {
  (a, b) = (yes_or_no("A", 3), yes_or_no("B", 3))
  var respondent = with_limit(9)
  _ = respondent.report(a, :choice("yes"), names_first)
  respondent.carry_over(a, b)
  _ = respondent.report(b, :choice("no"), names_truth)
  respondent.carry_over(b, a)

  expect respondent.report(a, :choice("no"), []).reply == :direct(1)
  expect respondent.report(b, :choice("yes"), []).reply == :direct(0)
  expect respondent.left() == 1
}

test "an answer that comes later isn't carried over, in either direction" {
  var respondent = Respondent.new()
  respondent.carry_over(typo(), corrected())
  _ = respondent.report(typo(), :choice("yes"), [0; 8])
  _ = respondent.report(corrected(), :choice("no"), [0; 8])
  expect respondent.report(corrected(), :choice("yes"), []) fails :too_few_random_bytes(8)
  expect respondent.report(typo(), :choice("no"), []) fails :too_few_random_bytes(8)
}

test "an answer keeps the reply that it already has under the corrected question" {
  var respondent = Respondent.new()
  source = each(corrected(), yes_or_no("Do you somke?", 3))
  kept = respondent.report(source, :choice("no"), names_truth)
  respondent.carry_over(source, corrected())

  expect respondent.report(typo(), :choice("no"), names_first).reply != kept.reply
  yes = respondent.report(typo(), :choice("yes"), names_first)
  respondent.carry_over(typo(), corrected())
  expect respondent.report(corrected(), :choice("no"), []).reply == kept.reply
  expect respondent.report(corrected(), :choice("yes"), []).reply == yes.reply
}

// Work that grew with the square of the answers would run out of steps.
test "100,000 answers are carried over in one call" {
  (before, after) = (Question.number("a", 1, 100_000, 3), Question.number("b", 1, 100_000, 3))
  var respondent = Respondent.new(), rng = random.new(1)
  firsts = List.filled_by(100_000, at => respondent.report(before, :number(at + 1), rng.bytes(8)))
  respondent.carry_over(before, after)
  for at, first in firsts {
    expect respondent.report(after, :number(at + 1), []).reply == first.reply
  }
}
