// Every honest report is counted, and it doesn't matter how they're split among tallies.

part of proved

// No honest report is thrown away, which would bias the estimates against some answers.
pub fn a_new_report_is_counted(edit tally: Tally, answer: Answer, random: [u8]) {
  claim if (old tally).question.allows(answer)
      and random.size >= (old tally).question.random_bytes_needed()
      and (old tally).reports < Int.max_value() {
    succeeds and tally.reports == (old tally).reports + 1
  }

  var respondent = Respondent.new()
  tally.add(respondent.report(tally.question, answer, random))
}

// It makes no difference whether a report is counted before or after a merge. So however reports
// are split among tallies, merging those gives the tally of them all.
pub fn adding_commutes_with_merging(first: Tally, second: Tally, report: Report) -> Bool {
  claim succeeds
    == (first.question == second.question
      and report.fingerprint == first.question.fingerprint
      and first.question.mechanism().could_give(report.reply)
      and first.reports + second.reports < Int.max_value())
  claim if succeeds { result }

  var merged_then_added = copy first
  merged_then_added.merge(second)
  merged_then_added.add(report)

  var added_then_merged = copy first, with_report = copy second
  with_report.add(report)
  added_then_merged.merge(with_report)

  merged_then_added == added_then_merged
}

pub fn merging_ignores_order(first: Tally, second: Tally) -> Bool {
  claim succeeds
    == (first.question == second.question and first.reports + second.reports <= Int.max_value())
  claim if succeeds { result }

  var forward = copy first, backward = copy second
  forward.merge(second)
  backward.merge(first)
  forward == backward
}

pub fn merging_an_empty_tally_changes_nothing(tally: Tally) -> Bool {
  claim succeeds and result

  var merged = copy tally
  merged.merge(Tally.new(tally.question))
  merged == tally
}
