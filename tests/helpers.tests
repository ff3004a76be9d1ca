// What the tests here and in survey/ share. It uses only what a user of the package can.

import deniable { Answer, Question, Ratio, Reply, Report, Respondent, Tally }
import json
import random

pub type ChoiceKind = single | multiple

pub fn choice_of(kind: ChoiceKind, options: [Text], ratio: Ratio = 3) -> Question {
  texts = options.map(option => option[..])
  match kind {
    :single => Question.single_choice("q", texts, ratio)
    :multiple => Question.multiple_choice("q", texts, ratio)
  }
}

// Returns "0", "1" and so on.
pub fn numbered(options: Size) -> List<Text> { List.filled_by(options, option => "{option}") }

pub fn single_choice(options: Size, ratio: Ratio = 3) -> Question {
  choice_of(:single, numbered(options), ratio)
}

pub fn multiple_choice(options: Size, ratio: Ratio = 3) -> Question {
  choice_of(:multiple, numbered(options), ratio)
}

pub fn yes_or_no(name: Str, ratio: Ratio) -> Question {
  Question.single_choice(name, ["yes", "no"], ratio)
}

pub fn one_of_each_scheme() -> List<(Question, Answer)> {
  [
    (Question.single_choice("pet", ["cat", "dog"], 3), :choice("dog")),
    (Question.single_choice("day", ["mo", "tu", "we", "th", "fr", "sa", "su"], 1.5), :choice("fr")),
    (Question.multiple_choice("pets", ["cat", "dog"], 3), :choices(["cat"])),
    (Question.multiple_choice("smoker", ["yes"], 3), :choices([])),
    (Question.number("age", 18, 99, 3), :number(40)),
  ]
}

pub fn with_limit(limit: Ratio) -> Respondent {
  var respondent = Respondent.new()
  respondent.set_limit(limit)
  respondent
}

pub fn say_yes(edit respondent: Respondent, name: Str, ratio: Ratio) -> Report {
  respondent.report(yes_or_no(name, ratio), :choice("yes"), [0; 8])
}

// Loads a memory in the way that README.md gives.
pub fn load(saved: [u8]) -> Respondent { json.decode_saved<Respondent>(saved) }

pub fn reloaded(respondent: Respondent) -> Respondent { load(json.encode(respondent)) }

// The random bytes for one new report.
pub fn coins_for(question: Question, edit rng: random.Rng) -> List<u8> {
  rng.bytes(question.random_bytes_needed())
}

// The report of someone who hasn't been asked before.
pub fn first_report(question: Question, answer: Answer, coins: [u8]) -> Report {
  var respondent = Respondent.new()
  respondent.report(question, answer, coins)
}

// The tally of a survey in which each answer is another person's.
pub fn survey(question: Question, answers: [Answer], edit rng: random.Rng) -> Tally {
  var tally = Tally.new(question)
  for answer in answers {
    tally.add(first_report(question, answer, coins_for(question, edit rng)))
  }

  tally
}

pub fn tally_of(question: Question, replies: [Reply]) -> Tally {
  var tally = Tally.new(question)
  for reply in replies {
    tally.add(Report { fingerprint: question.fingerprint, reply })
  }

  tally
}

// The text that every release has saved for a tally with these yeses and noes.
pub fn saved_tally(question: Question, reports: Int, counts: [(Int, Int)]) -> Text {
  listed = counts.map(((yes, no)) => "\{\"yes\":{yes},\"no\":{no}}").join(",")
  "\{\"question\":{json.encode(question)},\"reports\":{reports},\"counts\":[{listed}]}"
}
