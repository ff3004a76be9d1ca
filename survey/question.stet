// A question's settings, which the respondents and the collector have to share.

import codec
import json { Json }
import sha256
import ./mechanism { Mechanism, Ratio, Scheme, Truth, bytes_per_ticket, ticket_count }

// What can be answered.
pub type Kind = single_choice(List<Text>) | multiple_choice(List<Text>) | number(Bounds)

// Both ends are allowed.
pub data Bounds { low: Int, high: Int }

fn Bounds.width(self) -> i128 { i128(@high) - @low }

// A person's true answer. The order of several choices doesn't matter, and nor do repeats.
pub type Answer = choice(Text) | choices(List<Text>) | number(Int)

// Everything that a user says about a question.
pub data Declaration is Json { name: Text, kind: Kind, ratio: Ratio }

pub type Question {
  pub readonly name: Text,
  pub readonly kind: Kind,
  pub readonly ratio: Ratio,
  // A hash of the other fields. A report carries it, to show what settings it was made under.
  pub readonly fingerprint: Text,
}
  claim is_sound(@kind)

spec fn is_sound(kind: Kind) -> Bool {
  match kind {
    :single_choice(options) => options.size >= 2 and options.all_distinct(option => option)
    :multiple_choice(options) => options.size >= 1 and options.all_distinct(option => option)
    :number(bounds) => bounds.low < bounds.high
  }
}

pub Question is Equal
pub Question is Json

// Only the declaration is written. The rest is worked out again when it's read, so whoever sends a
// question can't give a device less privacy than its ratio says.
pub Question is StandIn {
  fn stand_in(self) -> Declaration { Declaration { name: @name, kind: @kind, ratio: @ratio } }

  rejection = "must have enough options and no repeats, or a low bound below its high bound"

  fn from_stand_in(take declaration: Declaration) -> Question? {
    claim (result is not none) == is_sound((old declaration).kind)
    claim if result is some(question) { question.stand_in() == old declaration }
    claim if result is some(question) { question.has_own_fingerprint() }

    Question.declared(declaration) catch _ { none }
  }
}

pub type QuestionError = too_few_options | repeated_option(Text) | bad_bounds

pub QuestionError is Shown {
  fn text(self) -> Text {
    match self {
      :too_few_options => "a single choice needs at least two options, and a multiple choice one"
      :repeated_option(option) => "the option \"{option}\" is listed twice"
      :bad_bounds => "a number's low bound has to be less than its high bound"
    }
  }
}

// Declares a question whose answer is exactly one of the options.
pub fn Question.single_choice(name: Str, options: [Str], ratio: Ratio) -> Question
    fails QuestionError {
  claim succeeds == (options.size >= 2 and options.all_distinct(option => option))
  claim if succeeds { result.name == name and result.ratio == ratio }
  claim if succeeds { result.has_own_fingerprint() }
  claim if succeeds {
    result.kind is :single_choice(listed) and are_same(listed, options)
  }

  Question.declared(Declaration { name, kind: :single_choice(owned(options)), ratio })
}

// Declares a question whose answer is any number of the options, even none.
pub fn Question.multiple_choice(name: Str, options: [Str], ratio: Ratio) -> Question
    fails QuestionError {
  claim succeeds == (options.size >= 1 and options.all_distinct(option => option))
  claim if succeeds { result.name == name and result.ratio == ratio }
  claim if succeeds { result.has_own_fingerprint() }
  claim if succeeds {
    result.kind is :multiple_choice(listed) and are_same(listed, options)
  }

  Question.declared(Declaration { name, kind: :multiple_choice(owned(options)), ratio })
}

// Declares a question whose answer is a whole number from `low` to `high`. The noise grows with the
// distance between them, so keep them as close as the real answers allow.
pub fn Question.number(name: Str, low: Int, high: Int, ratio: Ratio) -> Question
    fails QuestionError {
  claim succeeds == (low < high)
  claim if succeeds { result.name == name and result.ratio == ratio }
  claim if succeeds { result.has_own_fingerprint() }
  claim if succeeds { result.kind == :number(Bounds { low, high }) }

  Question.declared(Declaration { name, kind: :number(Bounds { low, high }), ratio })
}

fn owned(options: [Str]) -> List<Text> { options.map(option => Text(option)) }

spec fn are_same(listed: [Text], options: [Str]) -> Bool {
  listed.size == options.size and every at, option in options { listed[at] == option }
}

fn Question.declared(take declaration: Declaration) -> Question {
  claim succeeds == is_sound((old declaration).kind)
  claim if succeeds { result.stand_in() == old declaration }
  claim if succeeds { result.fingerprint == fingerprint_of(old declaration) }

  match declaration.kind {
    :single_choice(options) => check_options(options, fewest: 2)
    :multiple_choice(options) => check_options(options, fewest: 1)
    :number(bounds) => if bounds.low >= bounds.high { fail QuestionError.bad_bounds }
  }

  fingerprint = fingerprint_of(declaration)
  Declaration { name, kind, ratio } = take declaration
  Question { name, kind, ratio, fingerprint }
}

fn check_options(options: [Text], fewest: Size) {
  claim succeeds == (options.size >= fewest and options.all_distinct(option => option))

  if options.size < fewest { fail QuestionError.too_few_options }

  var seen = Set<Str>()
  for at, option in options {
    invariant every text: Str {
      seen.has(text) == any before in 0..at { options[before] == text }
    }

    if seen.has(option) { fail QuestionError.repeated_option(option) }
    seen.add(option)
  }
}

// If a release ever changes a scheme, or which one is chosen, it has to change this prefix too, so
// that older reports are refused and not misread. A saved tally holds no fingerprint, so Tally
// would also need a new version, or its old counts would be read by the new scheme.
const fingerprint_prefix = "deniable 1 "

fn fingerprint_of(declaration: Declaration) -> Text {
  codec.hex(sha256.sha256(settings_text(declaration)))
}

// So a question has the same fingerprint wherever it's declared or read, and devices still know it.
spec fn Question.has_own_fingerprint(self) -> Bool { @fingerprint == fingerprint_of(@stand_in()) }

fn settings_text(declaration: Declaration) -> Text { fingerprint_prefix + json.encode(declaration) }

// The hashed text leaves no setting out, so only a SHA-256 collision could confuse two questions.
internal proof fn settings_are_told_apart(a: Declaration, b: Declaration) {
  claim if settings_text(a) == settings_text(b) {
    json.try_decode<Declaration>(json.encode(a)) == a and a == b
  }
}

internal fn Question.mechanism(self) -> Mechanism {
  claim result.ratio == @ratio
  claim if @kind is :single_choice(options) {
    result == Mechanism.for_single_choice(options.size, @ratio)
  }

  match @kind {
    :single_choice(options) => Mechanism.for_single_choice(options.size, @ratio)
    :multiple_choice(options) => Mechanism.for_multiple_choice(options.size, @ratio)
    :number(_) => Mechanism.for_number(@ratio)
  }
}

// The scheme that was chosen for this question.
pub fn Question.scheme(self) -> Scheme { @mechanism().scheme }

// How many random bytes a new report takes. It doesn't depend on the answer.
pub fn Question.random_bytes_needed(self) -> Int {
  claim result == match @kind {
    :single_choice(options) => if @scheme() is :unary { 8 * options.size } else { 8 }
    :multiple_choice(_) => 16
    :number(_) => 8
  }

  @mechanism().tickets_needed() * bytes_per_ticket
}

// Returns none if the question doesn't allow this answer.
internal fn Question.truth_of(self, answer: Answer) -> Truth? {
  claim (result is not none) == @allows(answer)
  claim if result is some(truth) { @mechanism().accepts(truth) and @means(answer, truth) }

  match (@kind, answer) {
    (:single_choice(options), :choice(chosen)) => :choice(try options.find(chosen))
    (:multiple_choice(options), :choices(chosen)) => {
      chosen_set = Set.of(chosen)
      if not Set.of(options).has_all(chosen_set) { return none }
      :choices(options.map(option => chosen_set.has(option)))
    }
    (:number(bounds), :number(number)) => {
      if not (bounds.low <= number <= bounds.high) { return none }
      :number(Int((i128(number) - bounds.low) * ticket_count / bounds.width()))
    }
    else => none
  }
}

// Whether the answer is of the question's kind, and keeps to its options or its bounds.
internal spec fn Question.allows(self, answer: Answer) -> Bool {
  match (@kind, answer) {
    (:single_choice(options), :choice(chosen)) => options.has(chosen)
    (:multiple_choice(options), :choices(chosen)) => every option in chosen { options.has(option) }
    (:number(bounds), :number(number)) => bounds.low <= number <= bounds.high
    else => false
  }
}

// Whether the truth says just what the answer does.
internal spec fn Question.means(self, answer: Answer, truth: Truth) -> Bool {
  match (@kind, answer, truth) {
    (:single_choice(options), :choice(chosen), :choice(at)) =>
      at < options.size and options[at] == chosen
    (:multiple_choice(options), :choices(chosen), :choices(ticks)) => ticks.size == options.size
      and every at, option in options { ticks[at] == chosen.has(option) }

    // The level is the number's fraction of the way from low to high, rounded down.
    (:number(bounds), :number(number), :number(level)) => level * (bounds.high - bounds.low)
      <= (number - bounds.low) * ticket_count
      < (level + 1) * (bounds.high - bounds.low)
    else => false
  }
}
