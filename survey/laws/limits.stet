// A person's limit holds over any series of calls.

part of proved

// Whatever a collector asks, the ratios of the new reports that it gets multiply to no more than
// the limit. This keeps its own list of them, and doesn't go by what the Respondent has counted.
pub fn no_survey_passes_the_limit(limit: Ratio, steps: [Step]) -> List<Ratio> {
  claim if succeeds { Product.one().times_each(result).is_within(limit) }

  var respondent = Respondent.new(), sent = List<Ratio>()
  respondent.set_limit(limit)
  for step in steps {
    invariant respondent.limit() == limit and respondent.is_within_limit()
    invariant respondent.spent() == Product.one().times_each(sent)

    ratios = match step {
      :single(ask) => new_ratios_in([(ask.question, ask.answer)], respondent)
      :form(form, _) => new_ratios_in(form, respondent)
      :carry_over(_) | :save_and_load => List<Ratio>()
    }

    take_step(edit respondent, step) catch _ { continue }
    proof lists_multiply(Product.one(), sent, ratios)
    sent += ratios
  }

  sent
}

fn new_ratios_in(form: [(Question, Answer)], respondent: Respondent) -> List<Ratio> {
  claim result == respondent.new_ratios(form)

  var ratios = List<Ratio>()
  for (question, answer) in form {
    if needs_coins(respondent, question, answer) { ratios.push(question.ratio) }
  }

  ratios
}

// Only a report that's been sent before can be had with no random bytes.
fn needs_coins(respondent: Respondent, question: Question, answer: Answer) -> Bool {
  claim result == (respondent.remembered(question, answer) is none)

  var trial = copy respondent
  _ = trial.report(question, answer, []) catch _ { return true }
  false
}

proof fn lists_multiply(start: Product, a: [Ratio], b: [Ratio]) {
  claim start.times_each(a + b) == start.times_each(a).times_each(b)
}
