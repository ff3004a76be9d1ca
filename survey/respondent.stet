// The side that runs on a respondent's device.

part carry, form

import json { Json }
import ./mechanism { Level, Ratio, Reply, Truth, tickets_from }
import ./question { Answer, Kind, Question }
import ./report { Report }
import ./spending { Allowance, Product, QuotedRatio, Spending }

// One person's memory of what they've reported. Without it, a collector could ask again and again,
// and average the noise away. It holds their true answers, so it must stay on their device.
pub type Respondent {
  // The replies that were randomized here. Each one is a report that has a cost.
  replies: Map<Asked, Reply>,
  // Free copies of those, under corrected questions. They're kept apart so that they aren't counted
  // as reports, which would make them look like older ones whose cost isn't known.
  carried: Map<Asked, Reply> = Map(),
  // This leaves out any replies that were saved before spending was counted.
  spending: Spending = Spending.new(),
  quoted_limit: QuotedRatio? = none,
}
  claim @spending.reports <= @replies.size

  // A limit covers every report.
  claim if @quoted_limit is not none { @spending.reports == @replies.size }

pub Respondent is Json {
  is_saved = true
  quoted_limit as "limit"
}

// Earlier answers are kept too, so that switching back and forth doesn't give out more reports.
data Asked { fingerprint: Text, truth: Truth }

// A level has up to 19 digits, which many readers of JSON would round, and the answer would then
// look new. So it's saved as an i128, which goes in quotes. The first release wrote `number`.
data SavedAsked is Json { fingerprint: Text, truth: SavedTruth }
type SavedTruth = choice(Size) | choices(List<Bool>) | number(Level) | level(i128)

pub Asked is StandIn {
  fn stand_in(self) -> SavedAsked {
    truth: SavedTruth = match @truth {
      :choice(at) => :choice(at)
      :choices(ticks) => :choices(ticks)
      :number(level) => :level(level)
    }

    SavedAsked { fingerprint: @fingerprint, truth }
  }

  fn from_stand_in(take saved: SavedAsked) -> Asked? {
    truth: Truth = match saved.truth {
      :choice(at) => :choice(at)
      :choices(ticks) => :choices(ticks)
      :number(level) => :number(level)
      :level(quoted) => :number(try Level.of(quoted))
    }

    Asked { fingerprint: saved.fingerprint, truth }
  }
}

// These leave out the answer, since a failure may end up in a log.
pub type AnswerError = not_allowed | over_limit | too_few_random_bytes(needed: Int)

pub AnswerError is Shown {
  fn text(self) -> Text {
    match self {
      :not_allowed => "the question doesn't allow that answer"
      :over_limit => "a new report would take this person's spending above their privacy limit"
      :too_few_random_bytes(needed) => "a report for this question needs {needed} random bytes"
    }
  }
}

pub type LimitError = older_reports_need_a_ratio | every_cost_is_known

pub LimitError is Shown {
  fn text(self) -> Text {
    match self {
      :older_reports_need_a_ratio =>
        "a limit needs a ratio to be stated for the older reports first"
      :every_cost_is_known => "the older reports already have a ratio, or there are none"
    }
  }
}

pub fn Respondent.new() -> Respondent {
  claim result.limit() is none and result.spent() == Product.one() and result.older_reports() == 0

  Respondent { replies: Map() }
}

// The most that this person's spending may reach, if there's a limit. Their spending is the product
// of the ratios of all their reports, where one that's repeated counts once.
pub fn Respondent.limit(self) -> Ratio? { @quoted_limit?.ratio }

// The limit divided by the spending, rounded down and at least 1, or none if there's no limit.
pub fn Respondent.left(self) -> Allowance? {
  claim (result is none) == (@limit() is none)
  claim if @limit() is some(limit) and result is some(left) {
    left.units == max(limit.units * @spent().denominator / @spent().numerator, 1000)
  }

  @spending.left_of(try @limit())
}

// Sets, raises or lowers the limit, even to below what's been spent. A memory that holds reports
// from before there were limits needs `state_older_ratio` first.
pub fn Respondent.set_limit(edit self, limit: Ratio) fails LimitError {
  claim succeeds == ((old self).older_reports() == 0)
  claim if succeeds { @limit() == limit } else { identical(self, old self) }
  claim identical(self, Respondent { ..old self, quoted_limit: @quoted_limit })

  if @older_reports() > 0 { fail :older_reports_need_a_ratio }
  @quoted_limit = QuotedRatio { ratio: limit }
}

// Counts each report from before there were limits once, at this ratio. It can't be stated again,
// so if their ratios differed, give the highest.
pub fn Respondent.state_older_ratio(edit self, ratio: Ratio) fails LimitError {
  spec count = (old self).older_reports()

  claim succeeds == (count > 0)
  claim @older_reports() == 0 and @spent() == (old self).spent().times(ratio, count)
  claim identical(self, Respondent { ..old self, spending: @spending })

  older = @older_reports()
  if older == 0 { fail :every_cost_is_known }
  @spending.add(ratio, older)
}

// The reply to repeat for an answer, if there is one.
fn Respondent.recall(self, asked: Asked) -> read Reply? {
  @replies.get(asked) else @carried.get(asked)
}

// How many reports have a cost that isn't known.
fn Respondent.older_reports(self) -> Size { @replies.size - @spending.reports }

// Whether a new report at each of these ratios would keep to the limit. Making none always does,
// even if the limit has been lowered below the spending.
fn Respondent.can_spend(self, ratios: [Ratio]) -> Bool {
  claim result == @affords(ratios)

  limit = @limit() else return true
  ratios.is_empty() or @spending.can_add(ratios, limit)
}

// Returns the report to send for a true answer. If this person has given that answer to the
// question before, it's the same report as then. A new one has to fit within their limit.
//
// `random` has to be fresh, secret bytes, as from `Random.bytes(question.random_bytes_needed())`.
// Anyone who knows or can guess them can undo the randomizing.
pub fn Respondent.report(edit self, question: Question, answer: Answer, random: [u8]) -> Report
    fails AnswerError {
  spec key = question.truth_of(answer)
    .map(known => Asked { fingerprint: question.fingerprint, truth: known })
  spec earlier = (old self).remembered(question, answer)
  spec has_enough = random.size >= question.random_bytes_needed()
  spec is_in_limit = (old self).affords([question.ratio])

  claim succeeds == (key is not none and (earlier is not none or (is_in_limit and has_enough)))
  claim (fails :not_allowed) == (key is none)
  claim (fails :over_limit) == (key is not none and earlier is none and not is_in_limit)
  claim if fails { identical(self, old self) }
  claim if succeeds {
    result.fingerprint == question.fingerprint and @remembered(question, answer) == result.reply
  }

  claim if earlier is some(reply) {
    succeeds and result.reply == reply and identical(self, old self)
  }

  claim every other: Asked { key == other or @recall(other) == (old self).recall(other) }

  // A new reply is the one that the privacy proof counts for these random bytes.
  claim if succeeds and earlier is none {
    question.truth_of(answer) is some(known)
      and question.mechanism()
        .gives(known, tickets_from(random, question.mechanism().tickets_needed()), result.reply)
  }

  // A new report is paid for, and never passes the limit.
  claim @limit() == (old self).limit() and @older_reports() == (old self).older_reports()
  claim if succeeds and earlier is none {
    @spent() == (old self).spent().times(question.ratio, 1) and @is_within_limit()
  }

  truth = question.truth_of(answer) else fail :not_allowed
  asked = Asked { fingerprint: question.fingerprint, truth }
  if @recall(asked) is some(reply) { return Report { fingerprint: asked.fingerprint, reply } }

  if not @can_spend([question.ratio]) { fail :over_limit }

  needed = question.random_bytes_needed()
  if random.size < needed { fail :too_few_random_bytes(needed) }

  Report { fingerprint: question.fingerprint, reply: @new_reply(question, asked, random) }
}

// Randomizes an answer, remembers the reply, and adds its ratio to the spending. The caller has
// checked the limit, which a form does once for all of its reports.
fn Respondent.new_reply(edit self, question: Question, asked: Asked, random: [u8]) -> Reply {
  proved require @recall(asked) is none, question.mechanism().accepts(asked.truth)
  proved require random.size >= question.random_bytes_needed()
  claim @recall(asked) == result
  claim every other: Asked { other == asked or @recall(other) == (old self).recall(other) }

  claim question.mechanism()
    .gives(asked.truth, tickets_from(random, question.mechanism().tickets_needed()), result)
  claim @limit() == (old self).limit() and @older_reports() == (old self).older_reports()
  claim @spent() == (old self).spent().times(question.ratio, 1)

  mechanism = question.mechanism()
  reply = mechanism.reply(asked.truth, tickets_from(random, mechanism.tickets_needed()))
  @replies[asked] = reply
  @spending.add(question.ratio, 1)
  reply
}

internal spec fn Respondent.remembered(self, question: Question, answer: Answer) -> Reply? {
  @recall(Asked { fingerprint: question.fingerprint, truth: try question.truth_of(answer) })
}

internal spec fn Respondent.spent(self) -> Product { @spending.total() }

internal spec fn Respondent.is_within_limit(self) -> Bool {
  if @limit() is some(limit) { @spent().is_within(limit) } else { true }
}

// Whether the limit allows a new report at each of these ratios.
internal spec fn Respondent.affords(self, ratios: [Ratio]) -> Bool {
  limit = @limit() else return true
  ratios.size == 0 or @spent().times_each(ratios).is_within(limit)
}
