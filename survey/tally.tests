import random
import /tests/helpers { coins_for, first_report, multiple_choice, single_choice, tally_of }
import ./mechanism { Reply, Scheme }
import ./question { Answer }

test "a tally counts what each report says of each option" {
  direct = tally_of(single_choice(3), [:direct(0), :direct(2), :direct(2)])
  expect direct.reports == 3
  expect direct.stand_in().counts.map(count => (count.yes, count.no)) == [(1, 2), (0, 3), (2, 1)]

  unary = tally_of(single_choice(6, 1.1), [:unary([true, false, false, false, true, true])])
  expect unary.stand_in().counts.map(count => count.yes) == [1, 0, 0, 0, 1, 1]

  spot_checks = tally_of(multiple_choice(3), [
    :spot_check(option: 0, is_yes: true),
    :spot_check(option: 2, is_yes: false),
  ])
  expect spot_checks.stand_in().counts.map(count => (count.yes, count.no))
    == [(1, 0), (0, 0), (0, 1)]
}

type Site = Int where 0 <= it < 3

fn expect_exact_merge(question: Question, answer: Answer, sites: [Site], seed: u32) {
  var rng = random.new(seed)
  var whole = Tally.new(question)
  var parts = List.filled(3, Tally.new(question))
  for site in sites {
    report = first_report(question, answer, coins_for(question, edit rng))
    whole.add(report)
    parts[site].add(report)
  }

  rng.shuffle(edit parts)
  var merged = Tally.new(question)
  for site_tally in parts { merged.merge(site_tally) }
  expect merged == whole and merged.reports == sites.size
}

test "tallies merge exactly, in any order" (sites: List<Site>, seed: u32) {
  expect_exact_merge(single_choice(3), :choice("1"), sites, seed)
  expect_exact_merge(single_choice(12), :choice("1"), sites, seed)
  expect_exact_merge(multiple_choice(3), :choices(["1"]), sites, seed)
  expect_exact_merge(Question.number("q", 0, 9, 3), :number(4), sites, seed)
}

test "reports and tallies made under other settings are refused" {
  question = Question.single_choice("q", ["a", "b"], 3)
  other = each(
    Question.single_choice("r", ["a", "b"], 3),
    Question.single_choice("q", ["b", "a"], 3),
    Question.single_choice("q", ["a", "b"], 3.001),
  )

  var tally = tally_of(question, [:direct(0)])
  expect tally.add(Report {
    fingerprint: other.fingerprint,
    reply: :direct(0),
  }) fails :different_settings

  expect tally.merge(tally_of(other, [:direct(0)])) fails :different_settings
  expect tally == tally_of(question, [:direct(0)])
}

fn expect_malformed(question: Question, reply: Reply) {
  var tally = Tally.new(question)
  expect tally.add(Report { fingerprint: question.fingerprint, reply }) fails :malformed_report
  expect tally == Tally.new(question)
}

test "a report that no respondent could have made is refused" {
  expect_malformed(single_choice(2), :direct(2))
  expect_malformed(single_choice(2), :unary([true, true]))
  expect_malformed(single_choice(12), :direct(0))
  expect_malformed(single_choice(12), :unary(List.filled(each(0, 11, 13), true)))
  expect_malformed(single_choice(2), :spot_check(option: 0, is_yes: true))
  expect_malformed(multiple_choice(2), :spot_check(option: 2, is_yes: true))
  expect_malformed(multiple_choice(2), :direct(0))
  expect_malformed(multiple_choice(2), :rounding(is_high: true))
  expect_malformed(Question.number("q", 0, 9, 3), :direct(0))
}

test "no scheme counts another's reply, even one that fits its options" {
  (question, options) = each(
    (single_choice(2), 2),
    (single_choice(12), 12),
    (multiple_choice(1), 1),
    (multiple_choice(12), 12),
    (Question.number("q", 0, 9, 3), 1),
  )

  (scheme, reply) = each(
    (Scheme.direct, Reply.direct(0)),
    (Scheme.unary, Reply.unary(List.filled(options, true))),
    (Scheme.spot_check, Reply.spot_check(option: 0, is_yes: true)),
    (Scheme.rounding, Reply.rounding(is_high: true)),
  )

  if scheme == question.scheme() {
    expect tally_of(question, [reply]).reports == 1
  } else {
    expect_malformed(question, reply)
  }
}

test "a tally refuses what it couldn't count exactly" {
  question = single_choice(2)
  most = Int.max_value()
  full = Tally { question, reports: most, yeses: [most, 0], draws: [] }

  var tally = copy full
  expect tally.add(Report {
    fingerprint: question.fingerprint,
    reply: :direct(0),
  }) fails :too_many_reports

  expect tally.merge(tally_of(question, [:direct(1)])) fails :too_many_reports
  expect tally == full
}
