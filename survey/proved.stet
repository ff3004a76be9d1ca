// Laws about several calls. This file is only here for its proofs, and users can't import it.

import json
import ./mechanism { Ratio, Reply, count_yeses, ratio_holds, ticket_count }
import ./question { Answer, Question }
import ./report { Report }
import ./respondent { CarryError, Respondent, are_alike, moves_an_option }
import ./spending { Product }
import ./tally { Tally }

// For any question, no reply is likelier under one allowed answer than under another by more than
// the ratio that was declared, which is in thousandths here.
pub proof fn every_report_is_deniable(question: Question, a: Answer, b: Answer, reply: Reply) {
  claim if question.truth_of(a) is some(truth_a) and question.truth_of(b) is some(truth_b) {
    1000 * question.mechanism().ways(truth_a, reply)
      <= question.ratio.units * question.mechanism().ways(truth_b, reply)
  }

  truth_a = question.truth_of(a) else return
  truth_b = question.truth_of(b) else return
  ratio_holds(question.mechanism(), truth_a, truth_b, reply)
}

// The chance of a yes to an option is the one that the estimates expect of someone who chose it, or
// of someone who didn't.
pub proof fn a_choice_counts_fairly(question: Question, answer: Answer, option: Size) {
  spec yes = question.mechanism().yes_tickets()

  claim if question.truth_of(answer) is some(truth)
      and is_chosen(question, answer, option) is some(is_true) {
    question.mechanism().yeses(truth, option) == if is_true { yes.if_true } else { yes.if_false }
  }

  truth = question.truth_of(answer) else return
  if option < question.mechanism().options { count_yeses(question.mechanism(), truth, option) }
}

// It's none if the question has no option at that position.
spec fn is_chosen(question: Question, answer: Answer, at: Int) -> Bool? {
  match (question.kind, answer) {
    (:single_choice(options), :choice(chosen)) => chosen == try options.get(at)
    (:multiple_choice(options), :choices(chosen)) => chosen.has(try options.get(at))
    else => none
  }
}

// The chance of a yes rises in a straight line from the low bound to the high one. Rounding takes
// less than two tickets off that.
pub proof fn a_number_counts_fairly(question: Question, number: Int) {
  spec yes = question.mechanism().yes_tickets()

  claim if question.kind is :number(bounds) and question.truth_of(:number(number)) is some(truth) {
    extra = question.mechanism().yeses(truth, 0) - yes.if_false
    extra * (bounds.high - bounds.low)
      <= (yes.if_true - yes.if_false) * (number - bounds.low)
      < (extra + 2) * (bounds.high - bounds.low)
  }

  truth = question.truth_of(:number(number)) else return
  :number(range) = question.kind else return
  :number(level) = truth else return
  count_yeses(question.mechanism(), truth, 0)
  rounding_twice(
    number - range.low,
    range.high - range.low,
    level,
    yes.if_true - yes.if_false,
    question.mechanism().yeses(truth, 0) - yes.if_false,
  )
}

// A fraction is rounded down to a level, and then that much of the gap is rounded down to tickets.
proof fn rounding_twice(part: Int, whole: Int, level: Int, gap: Int, extra: Int) {
  require whole > 0, 0 < gap < ticket_count
  require level * whole <= part * ticket_count < (level + 1) * whole
  require extra * ticket_count <= gap * level < (extra + 1) * ticket_count
  claim extra * whole <= gap * part < (extra + 2) * whole

  mul_monotonic(extra * ticket_count, gap * level, whole)
}

// The same choices in another order, or repeated, are an unchanged answer. Any others are a changed
// one, so they never get a report that was made for something else.
pub proof fn only_the_ticks_matter(question: Question, a: List<Text>, b: List<Text>) {
  require question.allows(:choices(a)), question.allows(:choices(b))
  claim (question.truth_of(:choices(a)) == question.truth_of(:choices(b)))
    == (a.all(option => b.has(option)) and b.all(option => a.has(option)))
}

pub data Ask { question: Question, answer: Answer, random: List<u8> }
pub data Correction { from: Question, to: Question }

pub type Step =
  | single(Ask)
  | form(List<(Question, Answer)>, List<u8>)
  | carry_over(Correction)
  | save_and_load

// An answer gets the same report again, with any random bytes, and whatever happened in between.
pub fn asking_again_teaches_nothing(
  edit respondent: Respondent,
  ask: Ask,
  between: [Step],
  new_random: [u8],
) -> Bool {
  claim succeeds and result

  first = respondent.report(ask.question, ask.answer, ask.random) catch _ { return true }
  for step in between {
    invariant respondent.remembered(ask.question, ask.answer) == first.reply

    match step {
      :single(other) => {
        _ = respondent.report(other.question, other.answer, other.random) catch _ { continue }
      }
      :form(form, random) => {
        _ = respondent.report_form(form, random) catch _ { continue }
      }
      :carry_over(correction) => {
        respondent.carry_over(correction.from, correction.to) catch _ { continue }
      }
      :save_and_load => {
        proof a_memory_reads_back(respondent)
        respondent = json.decode_saved<Respondent>(json.encode(respondent)) catch _ { continue }
      }
    }
  }

  respondent.report(ask.question, ask.answer, new_random) == first
}

// After a correction, an answer gets the reply that the matching one got before it, with no random
// bytes and under any limit, unless it had one of its own.
pub fn a_carried_answer_gets_its_reply(
  edit respondent: Respondent,
  correction: Correction,
  before: Answer,
  after: Answer,
) -> Report {
  spec from = correction.from
  spec to = correction.to

  claim if are_alike(from.kind, to.kind)
      and not moves_an_option(from.kind, to.kind)
      and from.ratio == to.ratio
      and match_by_position(from, before, to, after)
      and (old respondent).remembered(from, before) is some(reply) {
    succeeds
      and result.fingerprint == to.fingerprint
      and result.reply == ((old respondent).remembered(to, after) else reply)
  }

  respondent.carry_over(correction.from, correction.to)
  respondent.report(correction.to, after, [])
}

spec fn match_by_position(from: Question, before: Answer, to: Question, after: Answer) -> Bool {
  to.allows(after) and match from.kind {
    :single_choice(options) | :multiple_choice(options) => every at in 0..options.size {
      is_chosen(from, before, at) == is_chosen(to, after, at)
    }
    :number(_) => before == after
  }
}

// An answer that both questions allow is given its own reply, and never another answer's.
pub fn an_unchanged_answer_keeps_its_reply(
  edit respondent: Respondent,
  correction: Correction,
  answer: Answer,
) {
  spec from = correction.from
  spec to = correction.to

  claim if succeeds and from.truth_of(answer) is not none and to.truth_of(answer) is not none {
    respondent.remembered(to, answer)
      == ((old respondent).remembered(to, answer) else (old respondent).remembered(from, answer))
  }

  respondent.carry_over(correction.from, correction.to)
  proof an_unmoved_answer_is_the_same(from, to, answer)
}

proof fn an_unmoved_answer_is_the_same(from: Question, to: Question, answer: Answer) {
  require are_alike(from.kind, to.kind), not moves_an_option(from.kind, to.kind)
  claim if from.allows(answer) and to.allows(answer) {
    from.truth_of(answer) == to.truth_of(answer)
  }
}

// A reply only goes to the answer that matches by position. If an option's text is on both lists,
// then both of those answers choose it, or neither does.
pub fn no_reply_goes_to_another_option(
  edit respondent: Respondent,
  correction: Correction,
  before: Answer,
  after: Answer,
  option: Text,
) {
  spec from = correction.from
  spec to = correction.to

  claim if succeeds
      and match_by_position(from, before, to, after)
      and chooses(from, before, option) is some(did)
      and chooses(to, after, option) is some(does) {
    did == does
  }

  respondent.carry_over(correction.from, correction.to)
}

// It's none if the question has no option with that text.
spec fn chooses(question: Question, answer: Answer, option: Text) -> Bool? {
  match question.kind {
    :single_choice(options) | :multiple_choice(options) =>
      is_chosen(question, answer, try options.find(option))
    :number(_) => none
  }
}

// Whether a correction is refused, and why, is the same for any two people. So one that passes a
// program's tests passes on every device, and a refusal tells nothing of what was answered.
pub fn a_refusal_ignores_the_memory(
  edit first: Respondent,
  edit second: Respondent,
  correction: Correction,
) -> Bool {
  claim result

  refusal_of(edit first, correction) == refusal_of(edit second, correction)
}

fn refusal_of(edit respondent: Respondent, correction: Correction) -> CarryError? {
  respondent.carry_over(correction.from, correction.to) catch reason { return reason }
  none
}

// Corrections cost nothing, whether or not they're refused. A none stands for a save and a load.
pub fn corrections_are_free(edit respondent: Respondent, steps: [Correction?]) {
  claim respondent.spent() == (old respondent).spent()
  claim respondent.limit() == (old respondent).limit()

  for step in steps {
    invariant respondent.spent() == (old respondent).spent()

    if step is some(correction) {
      respondent.carry_over(correction.from, correction.to) catch _ { continue }
    } else {
      proof a_memory_reads_back(respondent)
      respondent = json.decode_saved<Respondent>(json.encode(respondent))
    }
  }
}

// Whatever a collector asks, the ratios of the new reports that it gets multiply to no more than
// the limit. This keeps its own list of them, and doesn't go by what the Respondent has counted.
pub fn no_survey_passes_the_limit(limit: Ratio, steps: [Step]) -> List<Ratio> {
  claim if succeeds { Product.one().times_each(result).is_within(limit) }

  var respondent = Respondent.new(), sent = List<Ratio>()
  respondent.set_limit(limit)
  for step in steps {
    invariant respondent.limit() == limit and respondent.is_within_limit()
    invariant respondent.spent() == Product.one().times_each(sent)

    match step {
      :single(ask) => {
        is_new = needs_coins(respondent, ask.question, ask.answer)
        _ = respondent.report(ask.question, ask.answer, ask.random) catch _ { continue }
        if is_new { sent.push(ask.question.ratio) }
      }
      :form(form, random) => {
        ratios = new_ratios_in(form, respondent)
        _ = respondent.report_form(form, random) catch _ { continue }
        proof lists_multiply(Product.one(), sent, ratios)
        sent += ratios
      }
      :carry_over(correction) => {
        respondent.carry_over(correction.from, correction.to) catch _ { continue }
      }
      :save_and_load => {
        proof a_memory_reads_back(respondent)
        respondent = json.decode_saved<Respondent>(json.encode(respondent))
      }
    }
  }

  sent
}

fn new_ratios_in(form: [(Question, Answer)], respondent: Respondent) -> List<Ratio> {
  claim result == respondent.new_ratios(form)

  var ratios = List<Ratio>()
  for (question, answer) in form {
    if needs_coins(respondent, question, answer) { ratios.push(question.ratio) }
  }

  ratios
}

// Only a report that's been sent before can be had with no random bytes.
fn needs_coins(respondent: Respondent, question: Question, answer: Answer) -> Bool {
  claim result == (respondent.remembered(question, answer) is none)

  var trial = copy respondent
  _ = trial.report(question, answer, []) catch _ { return true }
  false
}

proof fn lists_multiply(start: Product, a: [Ratio], b: [Ratio]) {
  claim start.times_each(a + b) == start.times_each(a).times_each(b)
}

// No honest report is thrown away, which would bias the estimates against some answers.
pub fn a_new_report_is_counted(edit tally: Tally, answer: Answer, random: [u8]) {
  claim if (old tally).question.allows(answer)
      and random.size >= (old tally).question.random_bytes_needed()
      and (old tally).reports < Int.max_value() {
    succeeds and tally.reports == (old tally).reports + 1
  }

  var respondent = Respondent.new()
  tally.add(respondent.report(tally.question, answer, random))
}

// It makes no difference whether a report is counted before or after a merge. So however reports
// are split among tallies, merging those gives the tally of them all.
pub fn adding_commutes_with_merging(first: Tally, second: Tally, report: Report) -> Bool {
  claim succeeds
    == (first.question == second.question
      and report.fingerprint == first.question.fingerprint
      and first.question.mechanism().could_give(report.reply)
      and first.reports + second.reports < Int.max_value())
  claim if succeeds { result }

  var merged_then_added = copy first
  merged_then_added.merge(second)
  merged_then_added.add(report)

  var added_then_merged = copy first, with_report = copy second
  with_report.add(report)
  added_then_merged.merge(with_report)

  merged_then_added == added_then_merged
}

pub fn merging_ignores_order(first: Tally, second: Tally) -> Bool {
  claim succeeds
    == (first.question == second.question and first.reports + second.reports <= Int.max_value())
  claim if succeeds { result }

  var forward = copy first, backward = copy second
  forward.merge(second)
  backward.merge(first)
  forward == backward
}

pub fn merging_an_empty_tally_changes_nothing(tally: Tally) -> Bool {
  claim succeeds and result

  var merged = copy tally
  merged.merge(Tally.new(tally.question))
  merged == tally
}

// Saving and loading loses nothing, so a device that restarts still repeats its reports.
pub proof fn a_memory_reads_back(respondent: Respondent) {
  claim if json.encode(respondent) returns saved {
    if json.try_decode<Respondent>(saved) returns loaded { json.is_copy(loaded, respondent) }
  }

  claim if json.encode(respondent) returns saved {
    if json.decode_saved<Respondent>(saved) returns loaded { json.is_copy(loaded, respondent) }
  }
}

// Being strict about names never locks a person out of a memory that was just saved.
pub fn a_saved_memory_is_never_refused(respondent: Respondent) {
  claim succeeds

  _ = json.decode_saved<Respondent>(json.encode(respondent))
}

pub proof fn a_report_reads_back(report: Report) {
  claim json.try_decode<Report>(json.encode(report)) == report
}
