// What one report can tell a collector, and that asking again tells no more.

part of proved

// For any question, no reply is likelier under one allowed answer than under another by more than
// the ratio that was declared, which is in thousandths here.
pub proof fn every_report_is_deniable(question: Question, a: Answer, b: Answer, reply: Reply) {
  claim if question.truth_of(a) is some(truth_a) and question.truth_of(b) is some(truth_b) {
    1000 * question.mechanism().ways(truth_a, reply)
      <= question.ratio.units * question.mechanism().ways(truth_b, reply)
  }

  truth_a = question.truth_of(a) else return
  truth_b = question.truth_of(b) else return
  ratio_holds(question.mechanism(), truth_a, truth_b, reply)
}

// An answer gets the same report again, with any random bytes, and whatever happened in between.
pub fn asking_again_teaches_nothing(
  edit respondent: Respondent,
  ask: Ask,
  between: [Step],
  new_random: [u8],
) -> Bool {
  claim succeeds and result

  first = respondent.report(ask.question, ask.answer, ask.random) catch _ { return true }
  for step in between {
    invariant respondent.remembered(ask.question, ask.answer) == first.reply

    take_step(edit respondent, step) catch _ { continue }
  }

  respondent.report(ask.question, ask.answer, new_random) == first
}

// The same choices in another order, or repeated, are an unchanged answer. Any others are a changed
// one, so they never get a report that was made for something else.
pub proof fn only_the_ticks_matter(question: Question, a: List<Text>, b: List<Text>) {
  require question.allows(:choices(a)), question.allows(:choices(b))
  claim (question.truth_of(:choices(a)) == question.truth_of(:choices(b)))
    == (a.all(option => b.has(option)) and b.all(option => a.has(option)))
}
