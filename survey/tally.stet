// The side that collects reports. A tally holds only whole numbers, so merging loses nothing.

import cost
import json { Json }
import ./binomial { Confidence, z_score }
import ./estimate { Count, Estimate, OptionEstimate, true_share }
import ./mechanism { Reply }
import ./question { Question }
import ./report { Report }

// The reports so far for one question. Its size doesn't grow with their number.
pub type Tally {
  pub readonly question: Question,
  // How many reports it holds.
  pub readonly reports: Int,
  // One for each option.
  counts: List<Count>,
}
  claim @reports >= 0 and @counts.size == @question.mechanism().options
  claim every count in @counts {
    count.yes >= 0 and count.no >= 0 and count.yes + count.no <= @reports
  }

  // These also catch a damaged tally when it's read.
  claim if @question.scheme() is :direct { @counts.sum(count => count.yes) == @reports }
  claim if @question.scheme() is :spot_check {
    @counts.sum(count => count.yes + count.no) == @reports
  } else {
    every count in @counts { count.yes + count.no == @reports }
  }

pub Tally is Equal
pub Tally is Json { is_saved = true }

pub type TallyError = different_settings | malformed_report | too_many_reports

pub TallyError is Shown {
  fn text(self) -> Text {
    match self {
      :different_settings => "it was made under other settings than this tally's"
      :malformed_report => "no respondent could have made that report for this question"
      :too_many_reports => "the number of reports wouldn't fit in an Int"
    }
  }
}

// A choice has shares and totals, and a number has a mean and a sum.
pub data WrongKind {}

pub WrongKind is Shown {
  fn text(self) -> Text { "this kind of question has no such estimate" }
}

pub fn Tally.new(take question: Question) -> Tally {
  claim result.question == old question and result.reports == 0

  counts = List.filled(question.mechanism().options, Count { yes: 0, no: 0 })
  Tally { question, reports: 0, counts }
}

// Counts one report. One that's refused changes nothing.
pub fn Tally.add(edit self, report: Report) fails TallyError {
  spec is_same = report.fingerprint == (old @question).fingerprint

  claim if not is_same { fails TallyError.different_settings }
  claim succeeds
    == (is_same
      and @question.mechanism().could_give(report.reply)
      and old @reports < Int.max_value())
  claim if fails { identical(self, old self) }
  claim if succeeds { @question == old @question and @reports == old @reports + 1 }
  claim if succeeds {
    every option, count in @counts {
      is_counted(old @counts[option], report.reply.says(option), count)
    }
  }

  // The work follows the report's own size, whatever the number of options and the ratio.
  claim cost.steps() <= report.fingerprint.size + options_named(report.reply)

  if report.fingerprint != @question.fingerprint { fail :different_settings }
  if not @question.mechanism().could_give(report.reply) { fail :malformed_report }

  @reports = @reports.checked_add(1) else fail :too_many_reports

  // A spot check speaks of one option, however long the list is.
  if report.reply is :spot_check(drawn, is_yes) {
    if is_yes { @counts[drawn].yes += 1 } else { @counts[drawn].no += 1 }
    return
  }

  for option, edit count in @counts {
    invariant if report.reply is :direct(named) {
      @counts.sum(each => each.yes) == old @reports + Int(named < option)
    }

    if report.reply.says(option) == true { count.yes += 1 } else { count.no += 1 }
  }
}

spec fn options_named(reply: Reply) -> Int {
  if reply is :unary(flags) { flags.size } else { 1 }
}

spec fn is_counted(before: Count, said: Bool?, after: Count) -> Bool {
  after.yes == before.yes + Int(said == true) and after.no == before.no + Int(said == false)
}

// Counts all of another tally's reports. A tally that's refused changes nothing.
pub fn Tally.merge(edit self, other: Tally) fails TallyError {
  claim if other.question != @question { fails TallyError.different_settings }
  claim succeeds
    == (other.question == @question and old @reports + other.reports <= Int.max_value())
  claim if fails { identical(self, old self) }
  claim if succeeds {
    @question == old @question and @reports == old @reports + other.reports
  }

  claim if succeeds {
    every option, count in @counts {
      count.yes == old @counts[option].yes + other.counts[option].yes
        and count.no == old @counts[option].no + other.counts[option].no
    }
  }

  if other.question != @question { fail :different_settings }

  @reports = @reports.checked_add(other.reports) else fail :too_many_reports
  for option, edit count in @counts {
    count.yes += other.counts[option].yes
    count.no += other.counts[option].no
  }
}

// Estimates the share of people, from 0 to 1, who chose each option. The confidence is for each
// range by itself.
pub fn Tally.shares(self, confidence: Confidence = 0.95) -> List<OptionEstimate> fails WrongKind {
  claim fails == (@question.kind is :number(_))
  claim if succeeds { @lists_each_option(result, confidence, 1.0) }

  @option_estimates(confidence, 1.0)
}

// Estimates how many people chose each option.
pub fn Tally.totals(self, confidence: Confidence = 0.95) -> List<OptionEstimate> fails WrongKind {
  claim fails == (@question.kind is :number(_))
  claim if succeeds { @lists_each_option(result, confidence, F64(@reports)) }

  @option_estimates(confidence, F64(@reports))
}

// Whether there's an entry for each option, in order, and each is made from that option's counts.
spec fn Tally.lists_each_option(
  self,
  entries: [OptionEstimate],
  confidence: Confidence,
  people: F64,
) -> Bool {
  (@question.kind is :single_choice(options) | :multiple_choice(options))
    and entries.size == options.size
    and every at, entry in entries {
      entry.option == options[at]
        and identical(entry.estimate, @share_of(at, confidence).map(share => share.times(people)))
    }
}

spec fn Tally.share_of(self, option: Int, confidence: Confidence) -> Estimate? {
  true_share(try @counts.get(option), @question.mechanism().yes_tickets(), z_score(confidence))
}

fn Tally.option_estimates(self, confidence: Confidence, scale: F64) -> List<OptionEstimate> {
  options = match @question.kind {
    :single_choice(listed) | :multiple_choice(listed) => listed
    :number(_) => fail WrongKind {}
  }

  yes_tickets = @question.mechanism().yes_tickets()
  z = z_score(confidence)
  List.filled_by(options.size, at => OptionEstimate {
    option: options[at],
    estimate: true_share(@counts[at], yes_tickets, z).map(share => share.times(scale)),
  })
}

// Estimates the mean of people's numbers. Returns none if there are no reports.
pub fn Tally.mean(self, confidence: Confidence = 0.95) -> Estimate? fails WrongKind {
  claim succeeds == (@question.kind is :number(_))
  claim if succeeds { (result is none) == (@reports == 0) }
  claim if succeeds and @question.kind is :number(range) {
    identical(
      result,
      @share_of(0, confidence).map(each => each.stretched(F64(range.low), F64(range.high))),
    )
  }

  // A mean is never one that the question doesn't allow.
  claim if succeeds and @question.kind is :number(range) and result is some(mean) {
    F64(range.low) <= mean.value <= F64(range.high)
  }

  :number(bounds) = @question.kind else fail WrongKind {}
  share = try true_share(@counts[0], @question.mechanism().yes_tickets(), z_score(confidence))
  proof floats_keep_order(bounds.low, bounds.high)
  share.stretched(F64(bounds.low), F64(bounds.high))
}

// Estimates the sum of people's numbers. Returns none if there are no reports.
pub fn Tally.sum(self, confidence: Confidence = 0.95) -> Estimate? fails WrongKind {
  claim succeeds == (@question.kind is :number(_))
  claim if succeeds {
    identical(result, @mean(confidence).map(each => each.times(F64(@reports))))
  }

  @mean(confidence).map(mean => mean.times(F64(@reports)))
}

proof fn floats_keep_order(low: Int, high: Int) {
  require -(1 << 63) <= low < high < 1 << 63
  claim -1e19 <= F64(low) <= F64(high) <= 1e19
}
