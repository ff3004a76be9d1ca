import random
import ./mechanism { Ratio }
import ./question { Answer, Question }
import ./report { Report }
import ./respondent { Respondent }

// The options are "0", "1" and so on.
pub fn single_choice(options: Size, ratio: Ratio = 3) -> Question {
  labels = List.filled_by(options, option => "{option}")
  Question.single_choice("q", labels.map(label => label[..]), ratio)
}

pub fn multiple_choice(options: Size, ratio: Ratio = 3) -> Question {
  labels = List.filled_by(options, option => "{option}")
  Question.multiple_choice("q", labels.map(label => label[..]), ratio)
}

// The report of someone who hasn't been asked before.
pub fn first_report(question: Question, answer: Answer, edit rng: random.Rng) -> Report {
  var respondent = Respondent.new()
  respondent.report(question, answer, rng.bytes(question.random_bytes_needed()))
}
