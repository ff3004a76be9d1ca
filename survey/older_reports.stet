// Reports that were saved before there were limits, so that their cost isn't known.

part of respondent

pub type LimitError = older_reports_need_a_ratio | every_cost_is_known

pub LimitError is Shown {
  fn text(self) -> Text {
    match self {
      :older_reports_need_a_ratio =>
        "a limit needs a ratio to be stated for the older reports first"
      :every_cost_is_known => "the older reports already have a ratio, or there are none"
    }
  }
}

// Counts each report from before there were limits once, at this ratio. It can't be stated again,
// so if their ratios differed, give the highest.
pub fn Respondent.state_older_ratio(edit self, ratio: Ratio) fails LimitError {
  spec count = (old self).older_reports()

  claim succeeds == (count > 0)
  claim @older_reports() == 0 and @spent() == (old self).spent().times(ratio, count)
  claim identical(self, Respondent { ..old self, spending: @spending })

  older = @older_reports()
  if older == 0 { fail :every_cost_is_known }
  @spending.add(ratio, older)
}

// How many reports have a cost that isn't known.
fn Respondent.older_reports(self) -> Size { @replies.size - @spending.reports }
