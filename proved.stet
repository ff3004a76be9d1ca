// Laws about several calls. This file is only here for its proofs, and users can't import it.

import ./survey/report { Report }
import ./survey/tally { Tally }

// It makes no difference whether a report is counted before or after a merge. So however reports
// are split among tallies, merging those gives the tally of them all.
pub fn adding_commutes_with_merging(first: Tally, second: Tally, report: Report) -> Bool {
  claim if succeeds { result }

  var merged_then_added = copy first
  merged_then_added.merge(second)
  merged_then_added.add(report)

  var added_then_merged = copy first, with_report = copy second
  with_report.add(report)
  added_then_merged.merge(with_report)

  merged_then_added == added_then_merged
}

pub fn merging_ignores_order(first: Tally, second: Tally) -> Bool {
  claim if succeeds { result }

  var forward = copy first, backward = copy second
  forward.merge(second)
  backward.merge(first)
  forward == backward
}

pub fn merging_an_empty_tally_changes_nothing(tally: Tally) -> Bool {
  claim succeeds and result

  var merged = copy tally
  merged.merge(Tally.new(tally.question))
  merged == tally
}
