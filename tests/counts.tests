// A tally holds exactly the counts of its reports, and is quick to count them.

import deniable { Answer, Question, Ratio, Reply, Report, Tally }
import json
import random
import ./helpers { coins_for, first_report, multiple_choice, saved_tally, single_choice }

// The slow model, which works out an option's yeses and noes from a plain list of the replies.
fn count_of(replies: [Reply], option: Int) -> (Int, Int) {
  said = replies.filter_map(reply => match reply {
    :direct(named) => some(named == option)
    :unary(flags) => some(flags[option])
    :spot_check(drawn, is_yes) => if drawn == option { some(is_yes) } else { none }
    :rounding(is_high) => some(is_high)
  })

  (said.count(is_yes => is_yes), said.count(is_yes => not is_yes))
}

fn uniform_reply(question: Question, options: Size, edit rng: random.Rng) -> Reply {
  match question.scheme() {
    :direct => :direct(rng.below(options))
    :unary => :unary(List.filled_by(options, _ => rng.below(2) == 0))
    :spot_check => :spot_check(option: rng.below(options), is_yes: rng.below(2) == 0)
    :rounding => :rounding(is_high: rng.below(2) == 0)
  }
}

type Site = Int where 0 <= it < 3
type Step = add(Site) | merge(into: Site, from: Site) | reload(Site)

// A merge can double the replies.
type Steps = List<Step> where it.size <= 16

test "a tally holds just the counts of its reports, through merges, saves and loads" (
  steps: Steps,
  seed: u32,
) {
  (question, options) = each(
    (single_choice(3, 3), 3),
    (single_choice(6, 1.1), 6),
    (Question.multiple_choice("q", ["a", "b", "c"], 3), 3),
    (Question.number("q", 0, 9, 3), 1),
  )

  var rng = random.new(seed)
  var tallies = List.filled(3, Tally.new(question)), replies = List.filled(3, List<Reply>())
  for step in steps {
    match step {
      :add(site) => {
        reply = uniform_reply(question, options, edit rng)
        tallies[site].add(Report { fingerprint: question.fingerprint, reply })
        replies[site].push(reply)
      }
      :merge(into, from) => {
        tallies[into].merge(copy tallies[from])
        replies[into] += copy replies[from]
      }
      :reload(site) => tallies[site] = json.decode<Tally>(json.encode(tallies[site]))
    }

    for site, tally in tallies {
      counts = List.filled_by(options, option => count_of(replies[site], option))
      saved = saved_tally(question, replies[site].size, counts)
      expect json.encode(tally) == saved and json.decode<Tally>(saved) == tally
    }
  }
}

// Work that grew with the options, and not with the replies, would run out of steps.
test "counting takes time in proportion to what the reports say" {
  options = each(2, 200, 100_000)
  ratio: Ratio = each(1.001, 3, 100, 22_026, 50_000, 9_223_372_036_854_775.807)
  (question, answer) = each(
    (single_choice(options, ratio), Answer.choice("1")),
    (multiple_choice(options, ratio), Answer.choices(["1"])),
    (Question.number("q", 0, options, ratio), Answer.number(1)),
  )

  var rng = random.new(1), tally = Tally.new(question)
  report = first_report(question, answer, coins_for(question, edit rng))
  people = 200_000 / if report.reply is :unary(flags) { flags.size } else { 1 }
  for _ in 0..people { tally.add(report) }
  expect tally.reports == people
}

// Each of the replies arrives as JSON that many times.
fn tally_of_sent(question: Question, replies: [Reply], times: Int) -> Tally {
  var tally = Tally.new(question)
  for reply in replies {
    sent = json.encode(Report { fingerprint: question.fingerprint, reply })
    for _ in 0..times { tally.add(json.decode<Report>(sent)) }
  }

  tally
}

// Visiting every option for each report would run out of steps here too.
fn expect_counts(question: Question, replies: [Reply], times: Int, counts: [(Int, Int)]) {
  whole = tally_of_sent(question, replies, times)
  expect json.encode(whole) == saved_tally(question, replies.size * times, counts)

  saved_half = json.encode(tally_of_sent(question, replies, times / 2))
  var merged = json.decode<Tally>(saved_half)
  merged.merge(json.decode<Tally>(saved_half))
  expect merged == whole
}

test "a long choice's counts are exact after a great many reports, whole or merged" {
  named: [Size; 3] = [0, 1, 40_999]
  counts = List.filled_by(41_000, option => {
    if named.has(option) { (1_000_000, 2_000_000) } else { (0, 3_000_000) }
  })

  directs = named.map(option => Reply.direct(option))
  expect_counts(single_choice(41_000, 22_026), directs, 1_000_000, counts)

  spot_checks = List.filled_by(50_000, option => Reply.spot_check(option, is_yes: true))
  expect_counts(multiple_choice(50_000), spot_checks, 8, List.filled(50_000, (8, 0)))
}
