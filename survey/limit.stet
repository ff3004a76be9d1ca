// A limit on what all of a person's reports may tell together.

part of respondent

// Sets, raises or lowers the limit, even to below what's been spent. A memory that holds reports
// from before there were limits needs `state_older_ratio` first.
pub fn Respondent.set_limit(edit self, limit: Ratio) fails LimitError {
  claim succeeds == ((old self).older_reports() == 0)
  claim if succeeds { @limit() == limit } else { identical(self, old self) }
  claim identical(self, Respondent { ..old self, quoted_limit: @quoted_limit })

  if @older_reports() > 0 { fail :older_reports_need_a_ratio }
  @quoted_limit = QuotedRatio { ratio: limit }
}

// The most that this person's spending may reach, if there's a limit. Their spending is the product
// of the ratios of all their reports, where one that's repeated counts once.
pub fn Respondent.limit(self) -> Ratio? { @quoted_limit?.ratio }

// The limit divided by the spending, rounded down and at least 1, or none if there's no limit.
pub fn Respondent.left(self) -> Allowance? {
  claim (result is none) == (@limit() is none)
  claim if @limit() is some(limit) and result is some(left) {
    left.units == max(limit.units * @spent().denominator / @spent().numerator, 1000)
  }

  @spending.left_of(try @limit())
}

// Whether a new report for each of these questions would keep to the limit. A form that doesn't fit
// may still be answered, if some of its reports are remembered.
pub fn Respondent.fits_limit(self, questions: [Question]) -> Bool {
  claim result == @affords(questions.map(question => question.ratio))

  @can_spend(questions.map(question => question.ratio))
}

// Whether a new report at each of these ratios would keep to the limit. Making none always does,
// even if the limit has been lowered below the spending.
fn Respondent.can_spend(self, ratios: [Ratio]) -> Bool {
  claim result == @affords(ratios)

  limit = @limit() else return true
  ratios.is_empty() or @spending.can_add(ratios, limit)
}

internal spec fn Respondent.spent(self) -> Product { @spending.total() }

internal spec fn Respondent.is_within_limit(self) -> Bool {
  if @limit() is some(limit) { @spent().is_within(limit) } else { true }
}

// Whether the limit allows a new report at each of these ratios.
internal spec fn Respondent.affords(self, ratios: [Ratio]) -> Bool {
  limit = @limit() else return true
  ratios.size == 0 or @spent().times_each(ratios).is_within(limit)
}
