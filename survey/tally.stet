// The side that collects reports. A tally holds only whole numbers, so merging loses nothing.

part saved_tally, tally_estimates

import json { Json }
import ./binomial { Confidence, z_score }
import ./estimate { Count, Estimate, OptionEstimate, floats_keep_order, true_share }
import ./question { Question }
import ./report { Report }

// The reports so far for one question. Its size doesn't grow with their number.
pub type Tally {
  pub readonly question: Question,
  // How many reports it holds.
  pub readonly reports: Int,
  // For each option, how many reports said yes to it. Noes aren't kept, since a report that names
  // one option says no to all the others, and adding it would have to visit them.
  yeses: List<Int>,
  // For each option, how many spot checks drew it. It's empty for any other scheme, where every
  // report speaks of every option.
  draws: List<Int>,
}
  claim @reports >= 0 and @yeses.size == @question.mechanism().options
  claim @draws.size == if @question.scheme() is :spot_check { @yeses.size } else { 0 }
  claim every yes in @yeses { 0 <= yes <= @reports }
  claim every option, drawn in @draws { @yeses[option] <= drawn <= @reports }
  claim if @question.scheme() is :direct { @yeses.sum() == @reports }
  claim if @question.scheme() is :spot_check { @draws.sum() == @reports }

pub Tally is Equal

pub type TallyError = different_settings | malformed_report | too_many_reports

pub TallyError is Shown {
  fn text(self) -> Text {
    match self {
      :different_settings => "it was made under other settings than this tally's"
      :malformed_report => "no respondent could have made that report for this question"
      :too_many_reports => "the number of reports wouldn't fit in an Int"
    }
  }
}

pub fn Tally.new(take question: Question) -> Tally {
  claim result.question == old question and result.reports == 0

  yeses = List.filled(question.mechanism().options, 0)
  draws = List.filled(if question.scheme() is :spot_check { yeses.size } else { 0 }, 0)
  Tally { question, reports: 0, yeses, draws }
}

// Counts one report, in time that follows its size. One that's refused changes nothing.
pub fn Tally.add(edit self, report: Report) fails TallyError {
  spec is_same = report.fingerprint == (old @question).fingerprint

  claim if not is_same { fails TallyError.different_settings }
  claim succeeds
    == (is_same
      and @question.mechanism().could_give(report.reply)
      and old @reports < Int.max_value())
  claim if fails { identical(self, old self) }
  claim if succeeds { @question == old @question and @reports == old @reports + 1 }
  claim if succeeds {
    every option in 0..@yeses.size {
      is_counted((old self).count(option), report.reply.says(option), @count(option))
    }
  }

  if report.fingerprint != @question.fingerprint { fail :different_settings }
  if not @question.mechanism().could_give(report.reply) { fail :malformed_report }

  @reports = @reports.checked_add(1) else fail :too_many_reports

  match report.reply {
    :direct(named) => @yeses[named] += 1
    :unary(flags) => for option, is_yes in flags { @yeses[option] += Int(is_yes) }
    :spot_check(drawn, is_yes) => {
      @draws[drawn] += 1
      @yeses[drawn] += Int(is_yes)
    }
    :rounding(is_high) => @yeses[0] += Int(is_high)
  }
}

// Counts all of another tally's reports. A tally that's refused changes nothing.
pub fn Tally.merge(edit self, other: Tally) fails TallyError {
  claim if other.question != @question { fails TallyError.different_settings }
  claim succeeds
    == (other.question == @question and old @reports + other.reports <= Int.max_value())
  claim if fails { identical(self, old self) }
  claim if succeeds {
    @question == old @question and @reports == old @reports + other.reports
  }

  claim if succeeds {
    every option in 0..@yeses.size {
      @count(option).yes == (old self).count(option).yes + other.count(option).yes
        and @count(option).no == (old self).count(option).no + other.count(option).no
    }
  }

  if other.question != @question { fail :different_settings }

  @reports = @reports.checked_add(other.reports) else fail :too_many_reports
  for option, edit yes in @yeses { yes += other.yeses[option] }
  for option, edit drawn in @draws { drawn += other.draws[option] }
}

fn Tally.count(self, option: Size) -> Count {
  proved require option < @yeses.size

  heard = if @question.scheme() is :spot_check { @draws[option] } else { @reports }
  Count { yes: @yeses[option], no: heard - @yeses[option] }
}

spec fn is_counted(before: Count, said: Bool?, after: Count) -> Bool {
  after.yes == before.yes + Int(said == true) and after.no == before.no + Int(said == false)
}
