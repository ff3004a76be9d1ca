// The side that collects reports. A tally holds only whole numbers, so merging loses nothing.

import json { Json }
import ./binomial { Confidence, z_score }
import ./estimate { Count, Estimate, OptionEstimate, true_share }
import ./question { Question }
import ./report { Report }

// The reports so far for one question. Its size doesn't grow with their number.
pub type Tally {
  pub readonly question: Question,
  // How many reports it holds.
  pub readonly reports: Int,
  // For each option, how many reports said yes to it. Noes aren't kept, since a report that names
  // one option says no to all the others, and adding it would have to visit them.
  yeses: List<Int>,
  // For each option, how many spot checks drew it. It's empty for any other scheme, where every
  // report speaks of every option.
  draws: List<Int>,
}
  claim @reports >= 0 and @yeses.size == @question.mechanism().options
  claim @draws.size == if @question.scheme() is :spot_check { @yeses.size } else { 0 }
  claim every yes in @yeses { 0 <= yes <= @reports }
  claim every option, drawn in @draws { @yeses[option] <= drawn <= @reports }
  claim if @question.scheme() is :direct { @yeses.sum() == @reports }
  claim if @question.scheme() is :spot_check { @draws.sum() == @reports }

pub Tally is Equal
pub Tally is Json { is_saved = true }

// A tally as it's saved, with each option's noes written out. Its claims catch a damaged one when
// it's read.
type SavedTally { question: Question, reports: Int, counts: List<Count> }
  claim @reports >= 0 and @counts.size == @question.mechanism().options
  claim every count in @counts {
    count.yes >= 0 and count.no >= 0 and count.yes + count.no <= @reports
  }

  claim if @question.scheme() is :direct { @counts.sum(count => count.yes) == @reports }
  claim if @question.scheme() is :spot_check {
    @counts.sum(count => count.yes + count.no) == @reports
  } else {
    every count in @counts { count.yes + count.no == @reports }
  }

pub SavedTally is Json

pub Tally is StandIn {
  fn stand_in(self) -> SavedTally {
    claim @is_saved_as(result)

    counts = List.filled_by(@yeses.size, option => @count(option))
    SavedTally { question: @question, reports: @reports, counts }
  }

  fn from_stand_in(take saved: SavedTally) -> Tally? {
    claim result is some(tally) and tally.is_saved_as(old saved)

    yeses = saved.counts.map(count => count.yes)
    draws = if saved.question.scheme() is :spot_check {
      saved.counts.map(count => count.yes + count.no)
    } else {
      List<Int>()
    }

    Tally { question: saved.question, reports: saved.reports, yeses, draws }
  }
}

// A saved form fits only one tally, so turning a tally into it and back gives an equal one.
internal proof fn saved_counts_are_enough(a: Tally, b: Tally, saved: SavedTally) {
  claim if a.is_saved_as(saved) and b.is_saved_as(saved) { a == b }
}

spec fn Tally.is_saved_as(self, saved: SavedTally) -> Bool {
  saved.question == @question
    and saved.reports == @reports
    and saved.counts.size == @yeses.size
    and every option, count in saved.counts { count == @count(option) }
}

fn Tally.count(self, option: Size) -> Count {
  proved require option < @yeses.size

  heard = if @question.scheme() is :spot_check { @draws[option] } else { @reports }
  Count { yes: @yeses[option], no: heard - @yeses[option] }
}

pub type TallyError = different_settings | malformed_report | too_many_reports

pub TallyError is Shown {
  fn text(self) -> Text {
    match self {
      :different_settings => "it was made under other settings than this tally's"
      :malformed_report => "no respondent could have made that report for this question"
      :too_many_reports => "the number of reports wouldn't fit in an Int"
    }
  }
}

// A choice has shares and totals, and a number has a mean and a sum.
pub data WrongKind {}

pub WrongKind is Shown {
  fn text(self) -> Text { "this kind of question has no such estimate" }
}

pub fn Tally.new(take question: Question) -> Tally {
  claim result.question == old question and result.reports == 0

  yeses = List.filled(question.mechanism().options, 0)
  draws = List.filled(if question.scheme() is :spot_check { yeses.size } else { 0 }, 0)
  Tally { question, reports: 0, yeses, draws }
}

// Counts one report, in time that follows its size. One that's refused changes nothing.
pub fn Tally.add(edit self, report: Report) fails TallyError {
  spec is_same = report.fingerprint == (old @question).fingerprint

  claim if not is_same { fails TallyError.different_settings }
  claim succeeds
    == (is_same
      and @question.mechanism().could_give(report.reply)
      and old @reports < Int.max_value())
  claim if fails { identical(self, old self) }
  claim if succeeds { @question == old @question and @reports == old @reports + 1 }
  claim if succeeds {
    every option in 0..@yeses.size {
      is_counted((old self).count(option), report.reply.says(option), @count(option))
    }
  }

  if report.fingerprint != @question.fingerprint { fail :different_settings }
  if not @question.mechanism().could_give(report.reply) { fail :malformed_report }

  @reports = @reports.checked_add(1) else fail :too_many_reports

  match report.reply {
    :direct(named) => @yeses[named] += 1
    :unary(flags) => for option, is_yes in flags { @yeses[option] += Int(is_yes) }
    :spot_check(drawn, is_yes) => {
      @draws[drawn] += 1
      @yeses[drawn] += Int(is_yes)
    }
    :rounding(is_high) => @yeses[0] += Int(is_high)
  }
}

spec fn is_counted(before: Count, said: Bool?, after: Count) -> Bool {
  after.yes == before.yes + Int(said == true) and after.no == before.no + Int(said == false)
}

// Counts all of another tally's reports. A tally that's refused changes nothing.
pub fn Tally.merge(edit self, other: Tally) fails TallyError {
  claim if other.question != @question { fails TallyError.different_settings }
  claim succeeds
    == (other.question == @question and old @reports + other.reports <= Int.max_value())
  claim if fails { identical(self, old self) }
  claim if succeeds {
    @question == old @question and @reports == old @reports + other.reports
  }

  claim if succeeds {
    every option in 0..@yeses.size {
      @count(option).yes == (old self).count(option).yes + other.count(option).yes
        and @count(option).no == (old self).count(option).no + other.count(option).no
    }
  }

  if other.question != @question { fail :different_settings }

  @reports = @reports.checked_add(other.reports) else fail :too_many_reports
  for option, edit yes in @yeses { yes += other.yeses[option] }
  for option, edit drawn in @draws { drawn += other.draws[option] }
}

// Estimates the share of people, from 0 to 1, who chose each option. The confidence is for each
// range by itself.
pub fn Tally.shares(self, confidence: Confidence = 0.95) -> List<OptionEstimate> fails WrongKind {
  claim fails == (@question.kind is :number(_))
  claim if succeeds { @lists_each_option(result, confidence, 1.0) }

  @option_estimates(confidence, 1.0)
}

// Estimates how many people chose each option.
pub fn Tally.totals(self, confidence: Confidence = 0.95) -> List<OptionEstimate> fails WrongKind {
  claim fails == (@question.kind is :number(_))
  claim if succeeds { @lists_each_option(result, confidence, F64(@reports)) }

  @option_estimates(confidence, F64(@reports))
}

// Whether there's an entry for each option, in order, and each is made from that option's counts.
spec fn Tally.lists_each_option(
  self,
  entries: [OptionEstimate],
  confidence: Confidence,
  people: F64,
) -> Bool {
  (@question.kind is :single_choice(options) | :multiple_choice(options))
    and entries.size == options.size
    and every at, entry in entries {
      entry.option == options[at]
        and identical(entry.estimate, @share_of(at, confidence).map(share => share.times(people)))
    }
}

spec fn Tally.share_of(self, option: Int, confidence: Confidence) -> Estimate? {
  if not (0 <= option < @yeses.size) { return none }
  true_share(@count(option), @question.mechanism().yes_tickets(), z_score(confidence))
}

fn Tally.option_estimates(self, confidence: Confidence, scale: F64) -> List<OptionEstimate> {
  options = match @question.kind {
    :single_choice(listed) | :multiple_choice(listed) => listed
    :number(_) => fail WrongKind {}
  }

  yes_tickets = @question.mechanism().yes_tickets()
  z = z_score(confidence)
  List.filled_by(options.size, at => OptionEstimate {
    option: options[at],
    estimate: true_share(@count(at), yes_tickets, z).map(share => share.times(scale)),
  })
}

// Estimates the mean of people's numbers. Returns none if there are no reports.
pub fn Tally.mean(self, confidence: Confidence = 0.95) -> Estimate? fails WrongKind {
  claim succeeds == (@question.kind is :number(_))
  claim if succeeds { (result is none) == (@reports == 0) }
  claim if succeeds and @question.kind is :number(range) {
    identical(
      result,
      @share_of(0, confidence).map(each => each.stretched(F64(range.low), F64(range.high))),
    )
  }

  // A mean is never one that the question doesn't allow.
  claim if succeeds and @question.kind is :number(range) and result is some(mean) {
    F64(range.low) <= mean.value <= F64(range.high)
  }

  :number(bounds) = @question.kind else fail WrongKind {}
  share = try true_share(@count(0), @question.mechanism().yes_tickets(), z_score(confidence))
  proof floats_keep_order(bounds.low, bounds.high)
  share.stretched(F64(bounds.low), F64(bounds.high))
}

// Estimates the sum of people's numbers. Returns none if there are no reports.
pub fn Tally.sum(self, confidence: Confidence = 0.95) -> Estimate? fails WrongKind {
  claim succeeds == (@question.kind is :number(_))
  claim if succeeds {
    identical(result, @mean(confidence).map(each => each.times(F64(@reports))))
  }

  @mean(confidence).map(mean => mean.times(F64(@reports)))
}

proof fn floats_keep_order(low: Int, high: Int) {
  require -(1 << 63) <= low < high < 1 << 63
  claim -1e19 <= F64(low) <= F64(high) <= 1e19
}
