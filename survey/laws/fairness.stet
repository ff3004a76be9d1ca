// Each person's report says yes with just the chance that the estimates assume.

part of proved

// The chance of a yes to an option is the one that the estimates expect of someone who chose it, or
// of someone who didn't.
pub proof fn a_choice_counts_fairly(question: Question, answer: Answer, option: Size) {
  spec yes = question.mechanism().yes_tickets()

  claim if question.truth_of(answer) is some(truth)
      and is_chosen(question, answer, option) is some(is_true) {
    question.mechanism().yeses(truth, option) == if is_true { yes.if_true } else { yes.if_false }
  }

  truth = question.truth_of(answer) else return
  if option < question.mechanism().options { count_yeses(question.mechanism(), truth, option) }
}

// It's none if the question has no option at that position.
spec fn is_chosen(question: Question, answer: Answer, at: Int) -> Bool? {
  match (question.kind, answer) {
    (:single_choice(options), :choice(chosen)) => chosen == try options.get(at)
    (:multiple_choice(options), :choices(chosen)) => chosen.has(try options.get(at))
    else => none
  }
}

// The chance of a yes rises in a straight line from the low bound to the high one. Rounding takes
// less than two tickets off that.
pub proof fn a_number_counts_fairly(question: Question, number: Int) {
  spec yes = question.mechanism().yes_tickets()

  claim if question.kind is :number(bounds) and question.truth_of(:number(number)) is some(truth) {
    extra = question.mechanism().yeses(truth, 0) - yes.if_false
    extra * (bounds.high - bounds.low)
      <= (yes.if_true - yes.if_false) * (number - bounds.low)
      < (extra + 2) * (bounds.high - bounds.low)
  }

  truth = question.truth_of(:number(number)) else return
  :number(range) = question.kind else return
  :number(level) = truth else return
  count_yeses(question.mechanism(), truth, 0)
  rounding_twice(
    number - range.low,
    range.high - range.low,
    level,
    yes.if_true - yes.if_false,
    question.mechanism().yeses(truth, 0) - yes.if_false,
  )
}

// A fraction is rounded down to a level, and then that much of the gap is rounded down to tickets.
proof fn rounding_twice(part: Int, whole: Int, level: Int, gap: Int, extra: Int) {
  require whole > 0, 0 < gap < ticket_count
  require level * whole <= part * ticket_count < (level + 1) * whole
  require extra * ticket_count <= gap * level < (extra + 1) * ticket_count
  claim extra * whole <= gap * part < (extra + 2) * whole

  mul_monotonic(extra * ticket_count, gap * level, whole)
}
