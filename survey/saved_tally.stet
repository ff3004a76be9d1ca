// How a Tally is written as JSON. Every later release has to read this form.

part of tally

pub Tally is Json { is_saved = true }

// A tally as it's saved, with each option's noes written out. Its claims catch a damaged one when
// it's read.
type SavedTally { question: Question, reports: Int, counts: List<Count> }
  claim @reports >= 0 and @counts.size == @question.mechanism().options
  claim every count in @counts {
    count.yes >= 0 and count.no >= 0 and count.yes + count.no <= @reports
  }

  claim if @question.scheme() is :direct { @counts.sum(count => count.yes) == @reports }
  claim if @question.scheme() is :spot_check {
    @counts.sum(count => count.yes + count.no) == @reports
  } else {
    every count in @counts { count.yes + count.no == @reports }
  }

pub SavedTally is Json

pub Tally is StandIn {
  fn stand_in(self) -> SavedTally {
    claim @is_saved_as(result)

    counts = List.filled_by(@yeses.size, option => @count(option))
    SavedTally { question: @question, reports: @reports, counts }
  }

  fn from_stand_in(take saved: SavedTally) -> Tally? {
    claim result is some(tally) and tally.is_saved_as(old saved)

    yeses = saved.counts.map(count => count.yes)
    draws = if saved.question.scheme() is :spot_check {
      saved.counts.map(count => count.yes + count.no)
    } else {
      List<Int>()
    }

    Tally { question: saved.question, reports: saved.reports, yeses, draws }
  }
}

// A saved form fits only one tally, so turning a tally into it and back gives an equal one.
internal proof fn saved_counts_are_enough(a: Tally, b: Tally, saved: SavedTally) {
  claim if a.is_saved_as(saved) and b.is_saved_as(saved) { a == b }
}

spec fn Tally.is_saved_as(self, saved: SavedTally) -> Bool {
  saved.question == @question
    and saved.reports == @reports
    and saved.counts.size == @yeses.size
    and every option, count in saved.counts { count == @count(option) }
}
