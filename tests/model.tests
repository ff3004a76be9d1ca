// Compares a Respondent with a slow, plain model of the rules for limits, forms and carrying over.

import big { Integer }
import deniable { Answer, CarryError, Question, Ratio, Report, Respondent }
import json
import random
import ./helpers { first_report, load, reloaded }

// With so few questions and answers, steps often repeat one. The short list and the cheap one
// differ only in ratio, and the long one is long enough to take eight bytes for each option.
table Topic  | kind: Kind | options: Int | ratio: Ratio | bytes: Int {
  short_list | :single    | 2            | 2            | 8
  ticks      | :multiple  | 2            | 3            | 16
  number     | :number    | 0            | 2.5          | 8
  long_list  | :single    | 7            | 1.5          | 56
  cheap_list | :single    | 2            | 1.001        | 8
}

type Kind = single | multiple | number
type Wording = first | second | third | swapped
data Version { topic: Topic, wording: Wording }

// No question allows a maybe.
type Said = yes | no | maybe
data Entry { version: Version, said: Said }
type Entries = List<Entry> where it.size <= 4

// Most of the limits are products of the questions' ratios, so that they can be reached exactly.
const limits: [Ratio; 10] = [1.001, 2, 3.003, 6, 7.5, 15, 22.5, 44.999, 90, 1000]
type Limit = Int where 0 <= it < 10
type Supply = enough | one_short | nothing

type Step =
  | single(Entry, Supply)
  | form(Entries, Supply)
  | set_limit(Limit)
  | state_older(Topic)
  | carry_over(from: Version, to: Version)
  | reload

// Each wording has its own name, and its own spelling of "yes".
fn Version.yes(self) -> Text { "yes {@wording}" }

// The swapped wording lists "no" before "yes". A number has no options to swap.
fn Version.is_swapped(self) -> Bool { @wording is :swapped and @topic.kind is not :number }

fn Version.question(self) -> Question {
  (name, yes) = ("q {@wording}", @yes())
  (a, b): (Str, Str) = if @is_swapped() { ("no", yes) } else { (yes, "no") }
  options: [Str; 7] = [a, b, "c", "d", "e", "f", "g"]
  match @topic.kind {
    :single => Question.single_choice(name, options[..@topic.options], @topic.ratio)
    :multiple => Question.multiple_choice(name, options[..@topic.options], @topic.ratio)
    :number => Question.number(name, 0, 1, @topic.ratio)
  }
}

fn Entry.answer(self) -> Answer {
  (word, number): (Text, Int) = match @said {
    :yes => (@version.yes(), 0)
    :no => ("no", 1)
    :maybe => ("maybe", 2)
  }

  match @version.topic.kind {
    :single => :choice(word)
    :multiple => :choices([word])
    :number => :number(number)
  }
}

data Model {
  reports: Map<Entry, Report> = Map(),
  costs: List<Ratio> = [],
  unknown_costs: Int = 0,
  limit: Ratio? = none,
}

// The limit divided by the product of the costs, in thousandths and rounded down.
fn thousandths_left(limit: Ratio, costs: [Ratio]) -> Int {
  var top = Integer.from_int(limit.units), bottom = Integer.from_int(1)
  for cost in costs {
    top = top.mul_int(1000)
    bottom = bottom.mul_int(cost.units)
  }

  top.div_rem_floor(bottom)?.quotient.to_int() else panic("it's no more than the limit")
}

fn Model.fits(self, more: [Ratio]) -> Bool {
  limit = @limit else return true
  more.is_empty() or thousandths_left(limit, @costs + more) >= 1000
}

type Outcome = reports(List<Report>) | twice | not_allowed(Int) | over_limit | too_few(i128)

fn Model.answer(edit self, entries: [Entry], bytes: [u8]) -> Outcome {
  if Set.of(entries.map(entry => entry.version)).size < entries.size { return :twice }
  if entries.find_where(entry => entry.said is :maybe) is some(at) { return :not_allowed(at) }

  costs = entries.filter(entry => not @reports.has(entry)).map(entry => entry.version.topic.ratio)
  if not @fits(costs) { return :over_limit }
  if not costs.is_empty() and bytes.size < bytes_for(entries) {
    return :too_few(bytes_for(entries))
  }

  @costs += costs
  for at, entry in entries {
    if @reports.has(entry) { continue }
    stretch = bytes[bytes_for(entries[..at])..bytes_for(entries[..at + 1])]
    @reports[entry] = first_report(entry.version.question(), entry.answer(), stretch)
  }

  :reports(entries.map(entry => @reports[entry]))
}

// Returns the reason, if it's refused.
fn Model.carry_over(edit self, from: Version, to: Version) -> CarryError? {
  if from.topic.kind != to.topic.kind { return :different_kind }
  if from.topic.options != to.topic.options { return :different_option_count }
  if from.is_swapped() != to.is_swapped() { return :moved_option }
  if from.topic.ratio != to.topic.ratio { return :different_ratio }

  for said in Said.all {
    report = @reports.get(Entry { version: from, said }) else continue
    if @reports.has(Entry { version: to, said }) { continue }
    @reports[Entry { version: to, said }] = Report {
      fingerprint: to.question().fingerprint,
      reply: report.reply,
    }
  }

  none
}

fn bytes_for(entries: [Entry]) -> Int { entries.sum(entry => entry.version.topic.bytes) }

fn Supply.bytes(self, entries: [Entry], edit rng: random.Rng) -> List<u8> {
  rng.bytes(match self {
    :enough => bytes_for(entries)
    :one_short => max(bytes_for(entries) - 1, 0)
    :nothing => 0
  })
}

fn answer_single(edit respondent: Respondent, entry: Entry, bytes: [u8]) -> Outcome {
  question = entry.version.question()
  report = respondent.report(question, entry.answer(), bytes) catch e {
    return match e {
      :not_allowed => :not_allowed(0)
      :over_limit => :over_limit
      :too_few_random_bytes(needed) => :too_few(needed)
    }
  }

  :reports([report])
}

fn answer_form(edit respondent: Respondent, entries: [Entry], bytes: [u8]) -> Outcome {
  form = entries.map(entry => (entry.version.question(), entry.answer()))
  reports = respondent.report_form(form, bytes) catch e {
    return match e {
      :repeated_question => :twice
      :not_allowed(at) => :not_allowed(at)
      :over_limit => :over_limit
      :too_few_random_bytes(needed) => :too_few(needed)
    }
  }

  :reports(reports)
}

fn carry_over(edit respondent: Respondent, from: Version, to: Version) -> CarryError? {
  (before, after) = (from.question(), to.question())
  respondent.carry_over(before, after) catch reason { return reason }
  none
}

// The memory as a release without limits would have saved it.
fn as_older(respondent: Respondent) -> Respondent {
  load(json.encode(respondent).cut_text(`,"carried"`).0 + "}")
}

// Among all 20 versions, steps would seldom meet. So each run keeps to one wording of every
// question, or to every wording of one, or to the two questions that differ only in ratio.
type Focus = one_wording | one_question(Topic) | two_ratios

fn Focus.version(self, drawn: Version) -> Version {
  match self {
    :one_wording => Version { ..drawn, wording: :first }
    :one_question(topic) => Version { ..drawn, topic }
    :two_ratios => match drawn.topic {
      :short_list | :ticks | :number => Version { ..drawn, topic: :short_list }
      :long_list | :cheap_list => Version { ..drawn, topic: :cheap_list }
    }
  }
}

fn Focus.entry(self, drawn: Entry) -> Entry { Entry { ..drawn, version: @version(drawn.version) } }

fn Focus.step(self, drawn: Step) -> Step {
  match drawn {
    :single(entry, supply) => :single(@entry(entry), supply)
    :form(entries, supply) => :form(entries.map(entry => @entry(entry)), supply)
    :carry_over(from, to) => :carry_over(@version(from), @version(to))
    else => drawn
  }
}

test "a respondent agrees with the model" (
  older: Entries,
  steps: List<Step>,
  topic: Topic,
  seed: u32,
) {
  focus = each(Focus.one_wording, :one_question(topic), :two_ratios)
  var respondent = Respondent.new(), model = Model {}, rng = random.new(seed)
  for drawn in if each(false, true) { older[..] } else { older[..0] } {
    entry = focus.entry(drawn)
    bytes = Supply.enough.bytes([entry], edit rng)
    expect answer_single(edit respondent, entry, bytes) == model.answer([entry], bytes)
  }

  respondent = as_older(respondent)
  model.unknown_costs = model.reports.size
  model.costs.clear()

  for step in steps {
    before = json.encode(respondent)
    was = copy model
    take_step(edit respondent, edit model, focus.step(step), edit rng)
    expect (json.encode(respondent) == before) == (model == was)
    expect respondent.limit() == model.limit
    expect respondent.left()?.units
      == model.limit.map(limit => max(thousandths_left(limit, model.costs), 1000))
  }

  for entry, report in model.reports {
    expect answer_single(edit respondent, entry, []) == :reports([report])
  }
}

fn take_step(edit respondent: Respondent, edit model: Model, step: Step, edit rng: random.Rng) {
  match step {
    :single(entry, supply) => {
      bytes = supply.bytes([entry], edit rng)
      expect answer_single(edit respondent, entry, bytes) == model.answer([entry], bytes)
    }
    :form(entries, supply) => {
      questions = entries.map(entry => entry.version.question())
      expect Respondent.random_bytes_needed(questions) == bytes_for(entries)
      expect respondent.fits_limit(questions)
        == model.fits(entries.map(entry => entry.version.topic.ratio))

      bytes = supply.bytes(entries, edit rng)
      expect answer_form(edit respondent, entries, bytes) == model.answer(entries, bytes)
    }
    :set_limit(at) if model.unknown_costs > 0 => {
      expect respondent.set_limit(limits[at]) fails :older_reports_need_a_ratio
    }
    :set_limit(at) => {
      respondent.set_limit(limits[at])
      model.limit = limits[at]
    }
    :state_older(topic) if model.unknown_costs == 0 => {
      expect respondent.state_older_ratio(topic.ratio) fails :every_cost_is_known
    }
    :state_older(topic) => {
      respondent.state_older_ratio(topic.ratio)
      model.costs += List.filled(model.unknown_costs, topic.ratio)
      model.unknown_costs = 0
    }
    :carry_over(from, to) => {
      expect carry_over(edit respondent, from, to) == model.carry_over(from, to)
    }
    :reload => respondent = reloaded(respondent)
  }
}
