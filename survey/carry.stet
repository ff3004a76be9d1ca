// Lets a corrected question repeat the replies that were made for the old one.

part of respondent

pub type CarryError = different_kind | different_option_count | different_bounds | different_ratio

pub CarryError is Shown {
  fn text(self) -> Text {
    match self {
      :different_kind => "the two questions are of different kinds"
      :different_option_count => "the two questions have different numbers of options"
      :different_bounds => "the two questions have different bounds"
      :different_ratio => "a reply can't be carried over to a question with another ratio"
    }
  }
}

// Gives each answer that's now remembered for `from` the same reply under `to`, at no cost. Options
// are matched by position. An answer that already has a reply under `to` keeps it, so it's safe to
// call this at every start.
//
// It's only for a correction that keeps the meaning of the question and of each option.
pub fn Respondent.carry_over(edit self, from: Question, to: Question) fails CarryError {
  if mismatch(from.kind, to.kind) is some(reason) { fail reason }

  copies = @missing_copies(from, to)
  if copies.is_empty() { return }

  // A reply that was made at another ratio could tell more than `to` declares, and would bias its
  // tally.
  if from.ratio != to.ratio { fail :different_ratio }

  for asked, reply in copies { @carried[asked] = reply }
}

// Why an answer to one kind of question can't stand for an answer to the other, if it can't.
fn mismatch(from: Kind, to: Kind) -> CarryError? {
  match (from, to) {
    (:single_choice(a), :single_choice(b)) | (:multiple_choice(a), :multiple_choice(b)) => {
      if a.size == b.size { none } else { :different_option_count }
    }
    (:number(a), :number(b)) => if a == b { none } else { :different_bounds }
    else => :different_kind
  }
}

// The replies that `from` has and `to` lacks, under the keys that they'd have for `to`.
fn Respondent.missing_copies(self, from: Question, to: Question) -> Map<Asked, Reply> {
  var copies = Map<Asked, Reply>()
  for truth in truths_in(@replies, from) + truths_in(@carried, from) {
    asked = Asked { fingerprint: to.fingerprint, truth }
    if @recall(asked) is none
        and @recall(Asked { fingerprint: from.fingerprint, truth }) is some(reply) {
      copies[asked] = reply
    }
  }

  copies
}

fn truths_in(replies: Map<Asked, Reply>, question: Question) -> List<Truth> {
  replies.filter_map((asked, _) => {
    if asked.fingerprint == question.fingerprint { asked.truth } else { none }
  })
}
