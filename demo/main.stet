// Surveys a made-up town, and prints each estimate beside the truth, which a real collector would
// never see.

import deniable { Answer, Estimate, Question, Report, Respondent, Tally }
import json

const people = 20_000

// Runs on a person's device. A real one would save its Respondent before it sends the report, and
// load it again for the next question.
fn report_from_device(question: Question, answer: Answer) -> Text {
  var respondent = Respondent.new()
  json.encode(respondent.report(question, answer, Random.bytes(question.random_bytes_needed())))
}

// Two servers each receive half of the reports, and then merge their tallies.
fn survey(question: Question, answers: [Answer]) -> Tally {
  var tallies = List.filled(2, Tally.new(question))
  for person, answer in answers {
    tallies[person % 2].add(json.decode<Report>(report_from_device(question, answer)))
  }

  var merged = Tally.new(question)
  for tally in tallies { merged.merge(tally) }
  Console.print("{question.name} ({merged.reports} reports, by the {question.scheme()} scheme)")
  merged
}

fn print_row(label: Str, estimate: Estimate?, truth: F64) {
  shown = if estimate is some(known) {
    "{known.value.to_fixed(2)} ({known.low.to_fixed(2)} to {known.high.to_fixed(2)})"
  } else {
    "unknown"
  }

  Console.print("  {label.pad_end(10)} {shown}, truly {truth.to_fixed(2)}")
}

fn survey_choices(question: Question, answers: [Answer]) {
  for share in survey(question, answers).shares() {
    chose_it = answers.count(answer => match answer {
      :choice(option) => option == share.option
      :choices(options) => options.has(share.option)
      :number(_) => false
    })

    print_row(share.option, share.estimate, F64(chose_it) / F64(answers.size))
  }
}

fn main() {
  fares = Question.single_choice("Do you dodge fares?", ["never", "sometimes", "often"], 3)
  survey_choices(fares, List.filled_by(people, person => match person % 10 {
    0 => Answer.choice("often")
    1..=3 => Answer.choice("sometimes")
    else => Answer.choice("never")
  }))

  lies = Question.multiple_choice("What have you lied about?", ["age", "income", "health"], 3)
  survey_choices(lies, List.filled_by(people, person => match person % 4 {
    0 => Answer.choices(["age", "income"])
    1 => Answer.choices(["income"])
    else => Answer.choices([])
  }))

  drinks = Question.number("How many drinks do you have in a week?", 0, 30, 3)
  counts = List.filled_by(people, person => person % 15)
  tally = survey(drinks, counts.map(count => Answer.number(count)))
  print_row("mean", tally.mean(), F64(counts.sum()) / F64(people))
}
