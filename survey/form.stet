// Several questions that are answered together, or not at all.

part of respondent

// Like an AnswerError, these leave out the answers.
pub type FormError =
  | repeated_question
  // The position, from 0, of the first question that doesn't allow its answer.
  | not_allowed(at: Size)
  | over_limit
  | too_few_random_bytes(needed: i128)

pub FormError is Shown {
  fn text(self) -> Text {
    match self {
      :repeated_question => "the form lists a question twice"
      :not_allowed(at) => "question {at + 1} of the form doesn't allow that answer"
      :over_limit => "the form would take this person's spending above their privacy limit"
      :too_few_random_bytes(needed) => "the form needs {needed} random bytes"
    }
  }
}

// No list that fits in memory is this large.
pub data FormTooLarge {}

pub FormTooLarge is Shown {
  fn text(self) -> Text { "the number of random bytes wouldn't fit in an Int" }
}

// How many random bytes a form of these questions takes. It doesn't depend on who answers, or how.
pub fn Respondent.random_bytes_needed(questions: [Question]) -> Int fails FormTooLarge {
  spec total = questions.sum(question => question.random_bytes_needed())

  claim if total <= Int.max_value() { succeeds and result == total }

  Int.of(questions.sum(question => i128(question.random_bytes_needed()))) else fail FormTooLarge {}
}

// Returns the report for each answer, in order, or else fails and changes nothing.
//
// `random` has to be fresh, secret bytes, as many as `Respondent.random_bytes_needed` says. Each
// question has its own stretch of them, and gets the report that `report` would make from that.
pub fn Respondent.report_form(edit self, form: [(Question, Answer)], random: [u8]) -> List<Report>
    fails FormError {
  spec is_distinct = form.all_distinct(entry => entry.0.fingerprint)
  spec is_allowed = every entry in form { entry.0.allows(entry.1) }
  spec new_ratios = (old self).new_ratios(form)
  spec is_in_limit = (old self).affords(new_ratios)
  spec has_enough = new_ratios.size == 0 or random.size >= bytes_for(form)

  claim succeeds == (is_distinct and is_allowed and is_in_limit and has_enough)
  claim (fails :repeated_question) == not is_distinct
  claim (fails :not_allowed(_)) == (is_distinct and not is_allowed)
  claim if fails :not_allowed(at) { form.find_where(entry => not entry.0.allows(entry.1)) == at }
  claim (fails :over_limit) == (is_distinct and is_allowed and not is_in_limit)
  claim if fails :too_few_random_bytes(count) { count == bytes_for(form) }

  // A form is answered whole, or leaves the memory as it was.
  claim if fails or new_ratios.size == 0 { identical(self, old self) }
  claim if succeeds { result.size == form.size }
  claim if succeeds {
    every at, entry in form {
      result[at].fingerprint == entry.0.fingerprint
        and @remembered(entry.0, entry.1) == result[at].reply
    }
  }

  // A remembered reply is repeated, and a new one comes from its question's own bytes.
  claim every asked: Asked {
    if (old self).recall(asked) is not none { @recall(asked) == (old self).recall(asked) }
  }

  claim if succeeds {
    every at, entry in form {
      if (old self).remembered(entry.0, entry.1) is none {
        is_from_own_stretch(form, at, random, result[at].reply)
      }
    }
  }

  // Just the new reports are paid for, and they never pass the limit.
  claim @limit() == (old self).limit() and @older_reports() == (old self).older_reports()
  claim if succeeds { @spent() == (old self).spent().times_each(new_ratios) }
  claim if succeeds and new_ratios.size > 0 { @is_within_limit() }

  if repeats_a_question(form) { fail :repeated_question }

  keys = keys_of(form)
  costs = @costs_of(form, keys)
  if not @can_spend(costs) { fail :over_limit }

  needed = form.sum(((question, _)) => i128(question.random_bytes_needed()))
  if not costs.is_empty() and random.size < needed { fail :too_few_random_bytes(needed) }

  // Nothing may fail from here on, since a failure wouldn't undo the reports before it.
  var reports = List<Report>(), rest = random
  for at, (question, _) in form {
    invariant reports.size == at
    invariant rest == random[min(bytes_for(form[..at]), random.size)..]
    invariant @limit() == (old self).limit() and @older_reports() == (old self).older_reports()
    invariant @spent() == (old self).spent().times_each((old self).new_ratios(form[..at]))
    invariant if costs.is_empty() { identical(self, old self) }
    invariant every asked: Asked {
      if (old self).recall(asked) is not none { @recall(asked) == (old self).recall(asked) }
    }

    invariant every later in at..form.size {
      @recall(keys[later]) == (old self).recall(keys[later])
    }

    invariant every done in 0..at {
      reports[done].fingerprint == form[done].0.fingerprint
        and @recall(keys[done]) == reports[done].reply
    }

    invariant every done in 0..at {
      if (old self).recall(keys[done]) is none {
        is_from_own_stretch(form, done, random, reports[done].reply)
      }
    }

    // There may be no bytes, if every report is remembered.
    stretch = rest.first_items(question.random_bytes_needed())
    rest = rest[stretch.size..]
    reply = @recall(keys[at]) else @new_reply(question, keys[at], stretch)
    reports.push(Report { fingerprint: question.fingerprint, reply })
  }

  reports
}

fn repeats_a_question(form: [(Question, Answer)]) -> Bool {
  claim result == not form.all_distinct(entry => entry.0.fingerprint)

  var seen = Set<Str>()
  for at, (question, _) in form {
    invariant every text: Str {
      seen.has(text) == any before in 0..at { form[before].0.fingerprint == text }
    }

    if seen.has(question.fingerprint) { return true }
    seen.add(question.fingerprint)
  }

  false
}

// What each answer is remembered under.
fn keys_of(form: [(Question, Answer)]) -> List<Asked> {
  claim succeeds == every entry in form { entry.0.allows(entry.1) }
  claim if fails {
    fails :not_allowed(at) and form.find_where(entry => not entry.0.allows(entry.1)) == at
  }

  claim if succeeds { are_keys_of(form, result) }

  var keys = List<Asked>()
  for at, (question, answer) in form {
    truth = question.truth_of(answer) else fail FormError.not_allowed(at)
    keys.push(Asked { fingerprint: question.fingerprint, truth })
  }

  keys
}

// The ratios of the reports that would be new.
fn Respondent.costs_of(self, form: [(Question, Answer)], keys: [Asked]) -> List<Ratio> {
  proved require are_keys_of(form, keys)
  claim result == @new_ratios(form)

  var costs = List<Ratio>()
  for at, (question, _) in form {
    if @recall(keys[at]) is none { costs.push(question.ratio) }
  }

  costs
}

spec fn are_keys_of(form: [(Question, Answer)], keys: [Asked]) -> Bool {
  keys.size == form.size and every at, entry in form {
    keys[at].fingerprint == entry.0.fingerprint and entry.0.truth_of(entry.1) == keys[at].truth
  }
}

// The ratios of the questions whose answers this person hasn't given before.
internal spec fn Respondent.new_ratios(self, form: [(Question, Answer)]) -> [Ratio] {
  form.filter(entry => @remembered(entry.0, entry.1) is none).map(entry => entry.0.ratio)
}

spec fn bytes_for(form: [(Question, Answer)]) -> Int {
  form.sum(entry => entry.0.random_bytes_needed())
}

// Whether the reply is the one that the privacy proof counts for the bytes that come after those of
// the questions before it.
spec fn is_from_own_stretch(
  form: [(Question, Answer)],
  at: Int,
  random: [u8],
  reply: Reply,
) -> Bool {
  (question, answer) = form.get(at) else return false
  truth = question.truth_of(answer) else return false
  start = bytes_for(form[..at])
  end = start + question.random_bytes_needed()
  0 <= start <= end <= random.size
    and question.mechanism()
      .gives(truth, tickets_from(random[start..end], question.mechanism().tickets_needed()), reply)
}
