// Lets a corrected question repeat the replies that were made for the old one.

part of respondent

pub type CarryError =
  | different_kind
  | different_option_count
  | different_bounds
  // An option's exact text is in both questions, at different positions.
  | moved_option
  | different_ratio

pub CarryError is Shown {
  fn text(self) -> Text {
    match self {
      :different_kind => "the two questions are of different kinds"
      :different_option_count => "the two questions have different numbers of options"
      :different_bounds => "the two questions have different bounds"
      :moved_option => "an option is at different positions in the two questions"
      :different_ratio => "a reply can't be carried over to a question with another ratio"
    }
  }
}

// Gives each answer that's now remembered for `from` the same reply under `to`, at no cost. Options
// are matched by position. An answer that already has a reply under `to` keeps it, so it's safe to
// call this at every start.
//
// It's only for a correction that keeps the meaning of the question and of each option. Whether
// it's refused, and why, depends only on the two questions.
pub fn Respondent.carry_over(edit self, from: Question, to: Question) fails CarryError {
  spec is_alike = are_alike(from.kind, to.kind)
  spec is_moved = moves_an_option(from.kind, to.kind)
  spec has_work = any truth: Truth { (old self).lacks_copy(from, to, truth) }

  claim succeeds == (is_alike and not is_moved and from.ratio == to.ratio)
  claim (fails :different_kind) == not are_same_kind(from.kind, to.kind)
  claim (fails :different_bounds)
    == (from.kind is :number(_) and to.kind is :number(_) and not is_alike)
  claim (fails :moved_option) == (is_alike and is_moved)
  claim (fails :different_ratio) == (is_alike and not is_moved and from.ratio != to.ratio)
  claim if fails or not has_work { identical(self, old self) }

  // No reply is replaced, and the only ones that are added are those that `from` had.
  claim every asked: Asked {
    if (old self).recall(asked) is none and succeeds and asked.fingerprint == to.fingerprint {
      @recall(asked) == (old self).recall(Asked { ..asked, fingerprint: from.fingerprint })
    } else {
      @recall(asked) == (old self).recall(asked)
    }
  }

  // A reply never goes to a question that would have randomized it another way.
  claim identical(self, old self) or from.mechanism() == to.mechanism()

  claim @spent() == (old self).spent() and @limit() == (old self).limit()
  claim @older_reports() == (old self).older_reports()

  if refusal(from, to) is some(reason) { fail reason }

  var copies = Map<Asked, Reply>()
  @find_copies(@replies, from, to, edit copies)
  @find_copies(@carried, from, to, edit copies)
  for asked, reply in copies { @carried[asked] = reply }
}

// The first reason that a reply to one question can't stand for a reply to the other, if any.
fn refusal(from: Question, to: Question) -> CarryError? {
  match (from.kind, to.kind) {
    (:single_choice(a), :single_choice(b)) | (:multiple_choice(a), :multiple_choice(b)) => {
      if a.size != b.size { return :different_option_count }
      if has_moved_option(a, b) { return :moved_option }
    }
    (:number(a), :number(b)) => if a != b { return :different_bounds }
    else => return :different_kind
  }

  // A reply that was made at another ratio could tell more than `to` declares, and would bias its
  // tally.
  if from.ratio != to.ratio { return :different_ratio }

  none
}

fn has_moved_option(from: [Text], to: [Text]) -> Bool {
  proved require from.size == to.size, to.all_distinct(option => option)
  claim result == share_at_other_positions(from, to)

  listed = Set.of(to)
  for at, option in from {
    if option != to[at] and listed.has(option) { return true }
  }

  false
}

// Adds to `copies` each reply to `from` in `source` that `to` lacks, under its key for `to`. If an
// answer is found twice, the first reply stands, as it does in `recall`.
fn Respondent.find_copies(
  self,
  source: Map<Asked, Reply>,
  from: Question,
  to: Question,
  edit copies: Map<Asked, Reply>,
) {
  claim every key: Asked {
    if key.fingerprint == to.fingerprint and @recall(key) is none and not (old copies).has(key) {
      copies.get(key) == source.get(Asked { ..key, fingerprint: from.fingerprint })
    } else {
      copies.get(key) == (old copies).get(key)
    }
  }

  for original, reply in source {
    invariant every key: Asked {
      if key.fingerprint == to.fingerprint
          and @recall(key) is none
          and not (old copies).has(key)
          and not _rest.has(Asked { ..key, fingerprint: from.fingerprint }) {
        copies.get(key) == source.get(Asked { ..key, fingerprint: from.fingerprint })
      } else {
        copies.get(key) == (old copies).get(key)
      }
    }

    if original.fingerprint != from.fingerprint { continue }
    asked = Asked { fingerprint: to.fingerprint, truth: original.truth }
    if @recall(asked) is none { _ = copies.get_or_insert(asked, reply) }
  }
}

spec fn Respondent.lacks_copy(self, from: Question, to: Question, truth: Truth) -> Bool {
  @recall(Asked { fingerprint: from.fingerprint, truth }) is not none
    and @recall(Asked { fingerprint: to.fingerprint, truth }) is none
}

spec fn are_same_kind(a: Kind, b: Kind) -> Bool {
  (a is :single_choice(_)) == (b is :single_choice(_)) and (a is :number(_)) == (b is :number(_))
}

// Whether they differ in no more than the wording or the order of their options.
internal spec fn are_alike(a: Kind, b: Kind) -> Bool {
  match a {
    :single_choice(options) => b is :single_choice(others) and others.size == options.size
    :multiple_choice(options) => b is :multiple_choice(others) and others.size == options.size
    :number(_) => a == b
  }
}

internal spec fn moves_an_option(a: Kind, b: Kind) -> Bool {
  (a is :single_choice(options) | :multiple_choice(options))
    and (b is :single_choice(others) | :multiple_choice(others))
    and share_at_other_positions(options, others)
}

spec fn share_at_other_positions(a: [Text], b: [Text]) -> Bool {
  any here in 0..a.size {
    any there in 0..b.size { here != there and a[here] == b[there] }
  }
}
