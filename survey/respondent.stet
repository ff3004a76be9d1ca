// The side that runs on a respondent's device. This file makes and remembers single reports.

part carry, form, limit, older_reports, saved_memory

import json { Json }
import ./mechanism { Level, Ratio, Reply, Truth, tickets_from }
import ./question { Answer, Kind, Question }
import ./report { Report }
import ./spending { Allowance, Product, QuotedRatio, Spending }

// One person's memory of what they've reported. Without it, a collector could ask again and again,
// and average the noise away. It holds their true answers, so it must stay on their device.
pub type Respondent {
  // The replies that were randomized here. Each one is a report that has a cost.
  replies: Map<Asked, Reply>,
  // Free copies of those, under corrected questions. They're kept apart so that they aren't counted
  // as reports, which would make them look like older ones whose cost isn't known.
  carried: Map<Asked, Reply> = Map(),
  // This leaves out any replies that were saved before spending was counted.
  spending: Spending = Spending.new(),
  quoted_limit: QuotedRatio? = none,
}
  claim @spending.reports <= @replies.size

  // A limit covers every report.
  claim if @quoted_limit is not none { @spending.reports == @replies.size }

// Earlier answers are kept too, so that switching back and forth doesn't give out more reports.
data Asked { fingerprint: Text, truth: Truth }

// These leave out the answer, since a failure may end up in a log.
pub type AnswerError = not_allowed | over_limit | too_few_random_bytes(needed: Int)

pub AnswerError is Shown {
  fn text(self) -> Text {
    match self {
      :not_allowed => "the question doesn't allow that answer"
      :over_limit => "a new report would take this person's spending above their privacy limit"
      :too_few_random_bytes(needed) => "a report for this question needs {needed} random bytes"
    }
  }
}

pub fn Respondent.new() -> Respondent {
  claim result.limit() is none and result.spent() == Product.one() and result.older_reports() == 0

  Respondent { replies: Map() }
}

// Returns the report to send for a true answer. If this person has given that answer to the
// question before, it's the same report as then. A new one has to fit within their limit.
//
// `random` has to be fresh, secret bytes, as from `Random.bytes(question.random_bytes_needed())`.
// Anyone who knows or can guess them can undo the randomizing.
pub fn Respondent.report(edit self, question: Question, answer: Answer, random: [u8]) -> Report
    fails AnswerError {
  spec key = question.truth_of(answer)
    .map(known => Asked { fingerprint: question.fingerprint, truth: known })
  spec earlier = (old self).remembered(question, answer)
  spec has_enough = random.size >= question.random_bytes_needed()
  spec is_in_limit = (old self).affords([question.ratio])

  claim succeeds == (key is not none and (earlier is not none or (is_in_limit and has_enough)))
  claim (fails :not_allowed) == (key is none)
  claim (fails :over_limit) == (key is not none and earlier is none and not is_in_limit)
  claim if fails { identical(self, old self) }
  claim if succeeds {
    result.fingerprint == question.fingerprint and @remembered(question, answer) == result.reply
  }

  claim if earlier is some(reply) {
    succeeds and result.reply == reply and identical(self, old self)
  }

  claim every other: Asked { key == other or @recall(other) == (old self).recall(other) }

  // A new reply is the one that the privacy proof counts for these random bytes.
  claim if succeeds and earlier is none {
    question.truth_of(answer) is some(known)
      and question.mechanism()
        .gives(known, tickets_from(random, question.mechanism().tickets_needed()), result.reply)
  }

  // A new report is paid for, and never passes the limit.
  claim @limit() == (old self).limit() and @older_reports() == (old self).older_reports()
  claim if succeeds and earlier is none {
    @spent() == (old self).spent().times(question.ratio, 1) and @is_within_limit()
  }

  truth = question.truth_of(answer) else fail :not_allowed
  asked = Asked { fingerprint: question.fingerprint, truth }
  if @recall(asked) is some(reply) { return Report { fingerprint: asked.fingerprint, reply } }

  if not @can_spend([question.ratio]) { fail :over_limit }

  needed = question.random_bytes_needed()
  if random.size < needed { fail :too_few_random_bytes(needed) }

  Report { fingerprint: question.fingerprint, reply: @new_reply(question, asked, random) }
}

// The reply to repeat for an answer, if there is one.
fn Respondent.recall(self, asked: Asked) -> read Reply? {
  @replies.get(asked) else @carried.get(asked)
}

// Randomizes an answer, remembers the reply, and adds its ratio to the spending. The caller has
// checked the limit, which a form does once for all of its reports.
fn Respondent.new_reply(edit self, question: Question, asked: Asked, random: [u8]) -> Reply {
  proved require @recall(asked) is none, question.mechanism().accepts(asked.truth)
  proved require random.size >= question.random_bytes_needed()
  claim @recall(asked) == result
  claim every other: Asked { other == asked or @recall(other) == (old self).recall(other) }

  claim question.mechanism()
    .gives(asked.truth, tickets_from(random, question.mechanism().tickets_needed()), result)
  claim @limit() == (old self).limit() and @older_reports() == (old self).older_reports()
  claim @spent() == (old self).spent().times(question.ratio, 1)

  mechanism = question.mechanism()
  reply = mechanism.reply(asked.truth, tickets_from(random, mechanism.tickets_needed()))
  @replies[asked] = reply
  @spending.add(question.ratio, 1)
  reply
}

internal spec fn Respondent.remembered(self, question: Question, answer: Answer) -> Reply? {
  @recall(Asked { fingerprint: question.fingerprint, truth: try question.truth_of(answer) })
}
