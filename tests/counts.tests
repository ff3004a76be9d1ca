// Compares saved tallies with counts that are worked out from a plain list of their replies.

import deniable { Question, Reply, Report, Tally }
import json
import random
import ./helpers { saved_tally, single_choice }

fn count_of(replies: [Reply], option: Int) -> (Int, Int) {
  said = replies.filter_map(reply => match reply {
    :direct(named) => some(named == option)
    :unary(flags) => some(flags[option])
    :spot_check(drawn, is_yes) => if drawn == option { some(is_yes) } else { none }
    :rounding(is_high) => some(is_high)
  })

  (said.count(is_yes => is_yes), said.count(is_yes => not is_yes))
}

fn uniform_reply(question: Question, options: Size, edit rng: random.Rng) -> Reply {
  match question.scheme() {
    :direct => :direct(rng.below(options))
    :unary => :unary(List.filled_by(options, _ => rng.below(2) == 0))
    :spot_check => :spot_check(option: rng.below(options), is_yes: rng.below(2) == 0)
    :rounding => :rounding(is_high: rng.below(2) == 0)
  }
}

type Site = Int where 0 <= it < 3
type Step = add(Site) | merge(into: Site, from: Site) | reload(Site)

// A merge can double the replies.
type Steps = List<Step> where it.size <= 16

test "a tally holds just the counts of its reports, through merges, saves and loads" (
  steps: Steps,
  seed: u32,
) {
  (question, options) = each(
    (single_choice(3, 3), 3),
    (single_choice(6, 1.1), 6),
    (Question.multiple_choice("q", ["a", "b", "c"], 3), 3),
    (Question.number("q", 0, 9, 3), 1),
  )

  var rng = random.new(seed)
  var tallies = List.filled(3, Tally.new(question)), replies = List.filled(3, List<Reply>())
  for step in steps {
    match step {
      :add(site) => {
        reply = uniform_reply(question, options, edit rng)
        tallies[site].add(Report { fingerprint: question.fingerprint, reply })
        replies[site].push(reply)
      }
      :merge(into, from) => {
        tallies[into].merge(copy tallies[from])
        replies[into] += copy replies[from]
      }
      :reload(site) => tallies[site] = json.decode<Tally>(json.encode(tallies[site]))
    }

    for site, tally in tallies {
      counts = List.filled_by(options, option => count_of(replies[site], option))
      saved = saved_tally(question, replies[site].size, counts)
      expect json.encode(tally) == saved and json.decode<Tally>(saved) == tally
    }
  }
}

fn tally_of_sent(question: Question, named: [Size], times: Int) -> Tally {
  var tally = Tally.new(question)
  for option in named {
    sent = json.encode(Report { fingerprint: question.fingerprint, reply: :direct(option) })
    for _ in 0..times { tally.add(json.decode<Report>(sent)) }
  }

  tally
}

// Visiting every option for each report would run out of steps.
test "3 million reports of a single choice with 41,000 options are counted quickly" {
  question = single_choice(41_000, 22_026)
  named: [Size; 3] = [0, 1, 40_999]
  whole = tally_of_sent(question, named, 1_000_000)
  counts = List.filled_by(41_000, option => {
    if named.has(option) { (1_000_000, 2_000_000) } else { (0, 3_000_000) }
  })

  expect json.encode(whole) == saved_tally(question, 3_000_000, counts)

  saved_half = json.encode(tally_of_sent(question, named, 500_000))
  var merged = json.decode<Tally>(saved_half)
  merged.merge(json.decode<Tally>(saved_half))
  expect merged == whole
}
