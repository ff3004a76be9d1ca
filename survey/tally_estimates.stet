// The estimates that a collector asks a tally for. estimate.stet has their arithmetic.

part of tally

// A choice has shares and totals, and a number has a mean and a sum.
pub data WrongKind {}

pub WrongKind is Shown {
  fn text(self) -> Text { "this kind of question has no such estimate" }
}

// Estimates the share of people, from 0 to 1, who chose each option. The confidence is for each
// range by itself.
pub fn Tally.shares(self, confidence: Confidence = 0.95) -> List<OptionEstimate> fails WrongKind {
  claim fails == (@question.kind is :number(_))
  claim if succeeds { @lists_each_option(result, confidence, 1.0) }

  @option_estimates(confidence, 1.0)
}

// Estimates how many people chose each option.
pub fn Tally.totals(self, confidence: Confidence = 0.95) -> List<OptionEstimate> fails WrongKind {
  claim fails == (@question.kind is :number(_))
  claim if succeeds { @lists_each_option(result, confidence, F64(@reports)) }

  @option_estimates(confidence, F64(@reports))
}

fn Tally.option_estimates(self, confidence: Confidence, scale: F64) -> List<OptionEstimate> {
  options = match @question.kind {
    :single_choice(listed) | :multiple_choice(listed) => listed
    :number(_) => fail WrongKind {}
  }

  yes_tickets = @question.mechanism().yes_tickets()
  z = z_score(confidence)
  List.filled_by(options.size, at => OptionEstimate {
    option: options[at],
    estimate: true_share(@count(at), yes_tickets, z).map(share => share.times(scale)),
  })
}

// Estimates the mean of people's numbers. Returns none if there are no reports.
pub fn Tally.mean(self, confidence: Confidence = 0.95) -> Estimate? fails WrongKind {
  claim succeeds == (@question.kind is :number(_))
  claim if succeeds { (result is none) == (@reports == 0) }
  claim if succeeds and @question.kind is :number(range) {
    identical(
      result,
      @share_of(0, confidence).map(each => each.stretched(F64(range.low), F64(range.high))),
    )
  }

  // A mean is never one that the question doesn't allow.
  claim if succeeds and @question.kind is :number(range) and result is some(mean) {
    F64(range.low) <= mean.value <= F64(range.high)
  }

  :number(bounds) = @question.kind else fail WrongKind {}
  share = try true_share(@count(0), @question.mechanism().yes_tickets(), z_score(confidence))
  proof floats_keep_order(bounds.low, bounds.high)
  share.stretched(F64(bounds.low), F64(bounds.high))
}

// Estimates the sum of people's numbers. Returns none if there are no reports.
pub fn Tally.sum(self, confidence: Confidence = 0.95) -> Estimate? fails WrongKind {
  claim succeeds == (@question.kind is :number(_))
  claim if succeeds {
    identical(result, @mean(confidence).map(each => each.times(F64(@reports))))
  }

  @mean(confidence).map(mean => mean.times(F64(@reports)))
}

// Whether there's an entry for each option, in order, and each is made from that option's counts.
spec fn Tally.lists_each_option(
  self,
  entries: [OptionEstimate],
  confidence: Confidence,
  people: F64,
) -> Bool {
  (@question.kind is :single_choice(options) | :multiple_choice(options))
    and entries.size == options.size
    and every at, entry in entries {
      entry.option == options[at]
        and identical(entry.estimate, @share_of(at, confidence).map(share => share.times(people)))
    }
}

spec fn Tally.share_of(self, option: Int, confidence: Confidence) -> Estimate? {
  if not (0 <= option < @yeses.size) { return none }
  true_share(@count(option), @question.mechanism().yes_tickets(), z_score(confidence))
}
