// Several questions that are answered together, or not at all.

part of respondent

// Like an AnswerError, these leave out the answers.
pub type FormError =
  | repeated_question
  // The position, from 0, of the first question that doesn't allow its answer.
  | not_allowed(at: Size)
  | over_limit
  | too_few_random_bytes(needed: i128)

pub FormError is Shown {
  fn text(self) -> Text {
    match self {
      :repeated_question => "the form lists a question twice"
      :not_allowed(at) => "question {at + 1} of the form doesn't allow that answer"
      :over_limit => "the form would take this person's spending above their privacy limit"
      :too_few_random_bytes(needed) => "the form needs {needed} random bytes"
    }
  }
}

// No list that fits in memory is this large.
pub data FormTooLarge {}

pub FormTooLarge is Shown {
  fn text(self) -> Text { "the number of random bytes wouldn't fit in an Int" }
}

// How many random bytes a form of these questions takes. It doesn't depend on who answers, or how.
pub fn Respondent.random_bytes_needed(questions: [Question]) -> Int fails FormTooLarge {
  Int.of(questions.sum(question => i128(question.random_bytes_needed()))) else fail FormTooLarge {}
}

// Whether a new report for each of these questions would keep to the limit. A form that doesn't fit
// may still be answered, if some of its reports are remembered.
pub fn Respondent.fits_limit(self, questions: [Question]) -> Bool {
  @can_spend(questions.map(question => question.ratio))
}

// Returns the report for each answer, in order, or else fails and changes nothing.
//
// `random` has to be fresh, secret bytes, as many as `Respondent.random_bytes_needed` says. Each
// question has its own stretch of them, and gets the report that `report` would make from that.
pub fn Respondent.report_form(edit self, form: [(Question, Answer)], random: [u8]) -> List<Report>
    fails FormError {
  if repeats_a_question(form) { fail :repeated_question }

  keys = keys_of(form)
  costs = @costs_of(form, keys)
  if not @can_spend(costs) { fail :over_limit }

  needed = form.sum(((question, _)) => i128(question.random_bytes_needed()))
  if not costs.is_empty() and random.size < needed { fail :too_few_random_bytes(needed) }

  // Nothing may fail from here on, since a failure wouldn't undo the reports before it.
  var reports = List<Report>(), rest = random
  for at, (question, _) in form {
    // There may be no bytes, if every report is remembered.
    stretch = rest.first_items(question.random_bytes_needed())
    rest = rest[stretch.size..]
    reply = @replies.get(keys[at]) else @new_reply(question, keys[at], stretch)
    reports.push(Report { fingerprint: question.fingerprint, reply })
  }

  reports
}

fn repeats_a_question(form: [(Question, Answer)]) -> Bool {
  var seen = Set<Str>()
  for (question, _) in form {
    if seen.has(question.fingerprint) { return true }
    seen.add(question.fingerprint)
  }

  false
}

// What each answer is remembered under.
fn keys_of(form: [(Question, Answer)]) -> List<Asked> {
  var keys = List<Asked>()
  for at, (question, answer) in form {
    truth = question.truth_of(answer) else fail FormError.not_allowed(at)
    keys.push(Asked { fingerprint: question.fingerprint, truth })
  }

  keys
}

// The ratios of the reports that would be new.
fn Respondent.costs_of(self, form: [(Question, Answer)], keys: [Asked]) -> List<Ratio> {
  var costs = List<Ratio>()
  for at, (question, _) in form {
    if not @replies.has(keys[at]) { costs.push(question.ratio) }
  }

  costs
}
