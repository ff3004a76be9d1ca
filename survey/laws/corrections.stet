// Where carrying answers over puts each reply, when it's refused, and that it's free.

part of proved

// After a correction, an answer gets the reply that the matching one got before it, with no random
// bytes and under any limit, unless it had one of its own.
pub fn a_carried_answer_gets_its_reply(
  edit respondent: Respondent,
  correction: Correction,
  before: Answer,
  after: Answer,
) -> Report {
  spec from = correction.from
  spec to = correction.to

  claim if are_alike(from.kind, to.kind)
      and not moves_an_option(from.kind, to.kind)
      and from.ratio == to.ratio
      and match_by_position(from, before, to, after)
      and (old respondent).remembered(from, before) is some(reply) {
    succeeds
      and result.fingerprint == to.fingerprint
      and result.reply == ((old respondent).remembered(to, after) else reply)
  }

  respondent.carry_over(correction.from, correction.to)
  respondent.report(correction.to, after, [])
}

spec fn match_by_position(from: Question, before: Answer, to: Question, after: Answer) -> Bool {
  to.allows(after) and match from.kind {
    :single_choice(options) | :multiple_choice(options) => every at in 0..options.size {
      is_chosen(from, before, at) == is_chosen(to, after, at)
    }
    :number(_) => before == after
  }
}

// An answer that both questions allow is given its own reply, and never another answer's.
pub fn an_unchanged_answer_keeps_its_reply(
  edit respondent: Respondent,
  correction: Correction,
  answer: Answer,
) {
  spec from = correction.from
  spec to = correction.to

  claim if succeeds and from.truth_of(answer) is not none and to.truth_of(answer) is not none {
    respondent.remembered(to, answer)
      == ((old respondent).remembered(to, answer) else (old respondent).remembered(from, answer))
  }

  respondent.carry_over(correction.from, correction.to)
  proof an_unmoved_answer_is_the_same(from, to, answer)
}

proof fn an_unmoved_answer_is_the_same(from: Question, to: Question, answer: Answer) {
  require are_alike(from.kind, to.kind), not moves_an_option(from.kind, to.kind)
  claim if from.allows(answer) and to.allows(answer) {
    from.truth_of(answer) == to.truth_of(answer)
  }
}

// If an option's text is on both lists, two answers that match by position both choose it, or
// neither does. `a_carried_answer_gets_its_reply` says that a reply goes to the matching answer,
// and `Respondent.carry_over` claims that it goes nowhere else. So none goes to another option.
pub fn matching_answers_choose_the_same_options(
  edit respondent: Respondent,
  correction: Correction,
  before: Answer,
  after: Answer,
  option: Text,
) {
  spec from = correction.from
  spec to = correction.to

  claim if succeeds
      and match_by_position(from, before, to, after)
      and chooses(from, before, option) is some(did)
      and chooses(to, after, option) is some(does) {
    did == does
  }

  respondent.carry_over(correction.from, correction.to)
}

// It's none if the question has no option with that text.
spec fn chooses(question: Question, answer: Answer, option: Text) -> Bool? {
  match question.kind {
    :single_choice(options) | :multiple_choice(options) =>
      is_chosen(question, answer, try options.find(option))
    :number(_) => none
  }
}

// Whether a correction is refused, and why, is the same for any two people. So one that passes a
// program's tests passes on every device, and a refusal tells nothing of what was answered.
pub fn a_refusal_ignores_the_memory(
  edit first: Respondent,
  edit second: Respondent,
  correction: Correction,
) -> Bool {
  claim result

  refusal_of(edit first, correction) == refusal_of(edit second, correction)
}

fn refusal_of(edit respondent: Respondent, correction: Correction) -> CarryError? {
  respondent.carry_over(correction.from, correction.to) catch reason { return reason }
  none
}

// Corrections cost nothing, whether or not they're refused, and nor do saves and loads.
pub fn corrections_are_free(edit respondent: Respondent, steps: [Step]) {
  require steps.all(step => step is :carry_over(_) | :save_and_load)
  claim respondent.spent() == (old respondent).spent()
  claim respondent.limit() == (old respondent).limit()

  for step in steps {
    invariant respondent.spent() == (old respondent).spent()

    take_step(edit respondent, step) catch _ { continue }
  }
}
