# deniable

Survey answers that their authors can deny. Each person's answer is randomized on their own device,
so any one report might be the work of a coin. From many reports, the collector estimates what the
group really said, with error ranges. This is local differential privacy, for single choices,
multiple choices and bounded numbers.

Add it to a Stet program with `stet add PATH_TO_THIS_FOLDER surveys/deniable`, and then:

```stet
import json
import surveys/deniable { Question, Report, Respondent, Tally }

fn main() {
  // Both sides declare the same question. At a ratio of 3, no report is more than 3 times likelier
  // under one true answer than under another.
  question = Question.single_choice("Do you dodge fares?", ["never", "sometimes", "often"], 3)

  // On a person's device. Save the Respondent before sending, and load it next time (see below).
  var respondent = Respondent.new()
  respondent.set_limit(27)  // This covers all their reports, such as three at a ratio of 3.
  random = Random.bytes(question.random_bytes_needed())
  sent = json.encode(respondent.report(question, :choice("sometimes"), random))

  // At the collector, for each report that arrives.
  var tally = Tally.new(question)
  tally.add(json.decode<Report>(sent))

  for share in tally.shares() {
    estimate = share.estimate else continue
    Console.print("{share.option}: {estimate.low.to_fixed(2)} to {estimate.high.to_fixed(2)}")
  }
}
```

One report tells too little, so that prints 0.00 to 1.00 each time. `stet run demo/main.stet`
surveys 20,000 made-up people, and gets each share to within about two percentage points.

## Questions
| Declare | Answer with | Estimate with | A report says |
|-|-|-|-|
| `Question.single_choice(name, options, ratio)` | `:choice("a")` | `shares()`, `totals()` | One option, or for a long list, yes or no to each |
| `Question.multiple_choice(name, options, ratio)` | `:choices(["a", "c"])` | `shares()`, `totals()` | Yes or no to one option, drawn at random |
| `Question.number(name, low, high, ratio)` | `:number(42)` | `mean()`, `sum()` | "Low" or "high" |

- **The ratio** is any number above 1, with up to three decimal places (it's e^ε). A lower one is
  more private, and needs more people.
- **A single choice** gets whichever of its two schemes has less noise. At a ratio of 3, the change
  comes at 10 options. `question.scheme()` says which was chosen.
- **A multiple choice** always gets a spot check. For two or three options at a high ratio (from
  about 4 with two, or 8 with three), a single choice among the combinations has less noise.
- **An estimate** has a `value`, and a range from `low` to `high` at 95% confidence, or at another,
  as in `shares(0.99)`. It's none until some report bears on it. To add or average estimates, use
  their `unbiased` field, which isn't kept within the possible range. The range covers the noise of
  randomizing, for the people who reported.
- **`tally.merge(other)`** combines tallies from several servers or days.
- Questions, reports and tallies go through `json.encode` and `json.decode`.

## Saving and loading a memory
A `Respondent` is one person's memory of what they've reported. Save it with `json.encode`, and load
it with `json.decode_saved`, also when it's inside a record of your own.

```stet
import io
import json
import surveys/deniable { Question, Respondent }

// Only a missing file means a new person. Any other failure has to stop the survey.
fn load(file: Path) -> Respondent {
  saved = io.read(file) catch e {
    if e.reason is not :missing { fail e }
    var newcomer = Respondent.new()
    newcomer.set_limit(9)
    return newcomer
  }

  json.decode_saved<Respondent>(saved)
}

fn main() {
  question = Question.single_choice("Do you smoke?", ["yes", "no"], 3)
  var respondent = load("memory.json")
  if not respondent.fits_limit([question]) { return }

  report = respondent.report(question, :choice("no"), Random.bytes(question.random_bytes_needed()))
  io.save_private("memory.json", json.encode(respondent))  // Save it before the report is sent.
  Console.print(json.encode(report))
}
```

- **A name that this release doesn't know is refused,** at any depth. Don't use `json.decode`, which
  skips one: a memory whose `"limit"` had become `"mimit"` would load with no limit.
- **Other damage may not be noticed,** such as a changed digit or a part that's gone. That can
  change or drop the limit, or lose a remembered report.
- **Every memory that an earlier release saved still loads.**

**Going back to a release from before `carry_over` stops a device from answering.** Loaded this way,
every memory that this release saved is refused there, even if it has no limit and nothing was
carried over. Keep the file, which loads as it was once you're back. Any release that has
`carry_over` reads it in full.

If the program that you go back to uses `json.decode`, it reads the memory, but loses part of it:
- **A release from before `carry_over` drops the carried copies,** and would make a second report
  for the same answer. Don't ask a corrected question there, and carry the answers over again when
  you're back.
- **A release from before there were limits also drops the limit and the spending,** and answers
  with no limit. When you're back, and before answering anything, call `state_older_ratio` with the
  highest ratio that you've ever used (if the memory holds any reports), and then `set_limit` again.
- **The first release** still can't read a memory that holds a number.

## A limit on all of a person's reports
The ratio covers one report. At a ratio of 3, a collector who rewords a question 15 times guesses
98.6% of answers, against 75% from one. A limit covers the reports together. A person's *spending*
starts at 1, and each new report multiplies it by its question's ratio, exactly. A new report that
would take it above the limit fails with `:over_limit`. A remembered one is free, and always
returned. Spending is counted with or without a limit, and never runs down.

```stet
import surveys/deniable { Question, Respondent }

fn main() {
  smokes = Question.single_choice("Do you smoke?", ["yes", "no"], 2)
  drinks = Question.number("How many drinks do you have in a week?", 0, 30, 3)

  var respondent = Respondent.new()
  respondent.set_limit(10)

  // Ask before the person answers, so that staying silent doesn't depend on what they'd say.
  if not respondent.fits_limit([smokes, drinks]) { return }

  // A form is answered whole, or else it's refused and changes nothing.
  random = Random.bytes(Respondent.random_bytes_needed([smokes, drinks]))
  reports = respondent.report_form([(smokes, :choice("no")), (drinks, :number(4))], random)
  if respondent.left() is some(left) {
    Console.print("{reports.size} reports leave {left}")  // 2 reports leave 1.666
  }
}
```

- **`set_limit(ratio)`** sets, raises or lowers the limit, even below the spending. A new
  `Respondent` has none. The limit and the spending are saved with it.
- **`limit()` and `left()`** are none without a limit. What's left is the limit divided by the
  spending, rounded down to three places, and at least 1.
- **`fits_limit(questions)`** takes every report to be new, so a form that doesn't fit may still be
  answered if some are remembered.
- **`report_form(form, random)`** returns a report for each question, in order. Each has its own
  stretch of the bytes. `Respondent.random_bytes_needed(questions)` adds those up, though none are
  needed if every report is remembered.
- **A refusal** gives the first reason that applies, of `:repeated_question`, `:not_allowed`,
  `:over_limit` and `:too_few_random_bytes`. A form's `:not_allowed(at)` holds the position, from 0,
  of the first such answer.
- **A memory from before there were limits** doesn't know what its reports cost. If it holds any,
  `set_limit` fails with `:older_reports_need_a_ratio` until you call `state_older_ratio(ratio)`.
  Each then counts once at that ratio. It can't be stated again, so give the highest one used.

**A limit doesn't hide that an answer changed.** A changed answer gets a new report, or is refused
once the limit is reached, while an unchanged one gets its old report. So a changed report, or
silence, can still reveal that an answer changed.

**A collector who knows one answer can arrange this, and learn another for certain, within the
limit.** It can use up the limit on questions whose answers it knows, and ask them again later. The
person is then silent for just those that have changed. A correction can do the same (see below).

**Asking `fits_limit` first prevents that telling silence, at the cost of sending nothing at the
limit,** not even a remembered report. Ask before every report or form, and if it doesn't fit, send
nothing, whatever the answer. Below the limit, a change can still show: its report may differ, and
it's paid for, so a later question stops fitting sooner.

## Correcting a question
Fixing a typo makes a different question, whose ratio everyone would pay again. To avoid that, carry
their answers over. **This is only for corrections that keep a question's meaning,** and that of
each option in its place. The package can't check that. If the meaning changed, a repeated report
would show the collector that the person's answers to two different questions match.

**A correction must never come from the collector,** so write each one into your own program. If
"Do you agree to take part?" is carried over to "Do you smoke?" at the limit, exactly the smokers
send a report.

```stet
import surveys/deniable { Question, Respondent }

fn main() {
  typo = Question.single_choice("Do you smoek?", ["yes", "no"], 3)
  corrected = Question.single_choice("Do you smoke?", ["yes", "no"], 3)

  var respondent = Respondent.new()
  respondent.set_limit(5)
  first = respondent.report(typo, :choice("yes"), Random.bytes(typo.random_bytes_needed()))

  // Do this before asking the corrected question. It's safe to do at every start.
  respondent.carry_over(typo, corrected)

  // The limit has no room for a new report, but this one is remembered.
  random = Random.bytes(corrected.random_bytes_needed())
  again = respondent.report(corrected, :choice("yes"), random)
  Console.print("{again.reply == first.reply}")  // true
}
```

- **`carry_over(from, to)`** gives each answer that's now remembered for `from` the same reply under
  `to`. It's a remembered report there, alone or in a form, so it's free and needs no random bytes.
  Any other answer gets a new report. With nothing left to carry over, it changes nothing.
- **Options are matched by position,** so you can correct their wording, but not their order. It's
  refused if an option's exact text is in both questions at different positions. **An option that's
  both reworded and moved can't be noticed,** in one correction or over several. From "yes", "no" to
  "No", "Yes", each reply goes to the opposite answer. A reply that an earlier release carried over
  to a moved option stays there.
- **An answer that already has a reply under `to` keeps it.**
- **The ratio can't change,** since a reply only suits its own.
- **A refusal** changes nothing, and gives the first reason that applies, of `:different_kind`,
  `:different_option_count` or `:different_bounds`, `:moved_option` and `:different_ratio`. It
  depends only on the two questions, so it's the same in your tests as on every device.
- **The report is for the corrected question,** so only that one's tally accepts it. The two tallies
  don't merge.
- **A report from before there were limits** still counts once at the stated ratio.

## What your program has to do
- **Pass fresh, secret random bytes** for each report. Whoever knows them can undo the randomizing.
- **Keep each person's `Respondent`, on their device only.** It holds their true answers, and the
  reports to repeat. If it's lost, so is their spending, and the next report is a new one. The two
  tell more than one did, so if a saved one can't be read, don't start a new one in its place.
- **Give everyone an answer that's allowed.** Any other is refused, and sending nothing can give it
  away. Offer an option such as "other", and bring a number within the bounds before you pass it.
- **Set a limit** before answering questions that came from the collector. Without one, any ratio is
  answered, any number of times. Each other question or changed answer spends its ratio again. Round
  a number that drifts, since even a change of 1 is a new answer.
- **Count each person once.** A tally can't spot a repeated report, or a made-up one that's well
  formed. Repeats make the ranges too narrow, so don't merge days on which the same people reported.

## What's proved
**Privacy**
- For every question, no new report is likelier under one allowed answer than under another by more
  than the declared ratio, as long as the bytes are uniformly random.
- An answer that's given again gets the same report, whatever was asked or carried over in between.
  The same choices in another order, or repeated, are the same answer.
- A `Respondent` that's saved and loaded as shown above is never refused, and is unchanged. A report
  reads back from JSON unchanged too.

**Limits and forms**
- Each new report multiplies the spending by exactly its question's ratio, and never takes it above
  the limit. A remembered report, a refusal and a change of limit leave the spending as it was.
- So if a new respondent is given a limit and keeps it, the ratios of all their new reports multiply
  to no more than that, over any series of single reports, forms, corrections, saves and loads.
- A report or a form is refused only for the four reasons above, and gives the first that applies.
  A refusal changes nothing.
- A form that's answered has a report for each question, in order. A remembered one is repeated, and
  a new one is made from that question's own stretch of the bytes, as it would be alone.
- `left`, `fits_limit` and `Respondent.random_bytes_needed` return just what's described above.
- `set_limit` succeeds exactly when every report's cost is known. Otherwise, and only then,
  `state_older_ratio` succeeds, and counts each report of unknown cost once. That a memory from
  before there were limits loads with all of its costs unknown is only tested.

**Corrections**
- Carrying answers over never changes the spending or the limit, over any series of corrections,
  saves and loads. A carried copy isn't counted by `state_older_ratio` either.
- It's refused exactly when described above, and for that reason, whatever the person has answered.
  If it's refused, or there's nothing left to carry over, the memory is as it was.
- Once it succeeds, each answer that was remembered for the old question gets the same reply under
  the corrected one, with no random bytes and under any limit. Options are matched by position. An
  answer that already had a reply there keeps it, and no other reply is added or changed.
- If an option's exact text is in both questions, its reply never goes to another option. An answer
  that both allow is given its own reply, or none.
- A reply is only carried over to a question with the same scheme, ratio and number of options.

**Questions and answers**
- A declaration succeeds exactly when it has enough options and no repeats, or a low bound below its
  high one. The question then has just the settings that were declared. Its fingerprint depends on
  those alone, whether it was declared or read from JSON.
- An answer is allowed exactly when it's of the question's kind and keeps to its options or bounds.
- What's randomized is the answer that was given. For a number, that's how far it is from the low
  bound to the high one, as a fraction that's rounded down by less than 2^-62.
- A single choice gets the scheme with less noise, which is the textbook variance added up over the
  options. The chances in use are the textbook's, to within 2^-62 for each option.

**Tallies**
- A person's first report is accepted by a tally of the same question, unless it already holds
  2^63 - 1 reports.
- Adding a report or merging a tally adds exactly its counts. The order of a merge doesn't matter,
  and nor does whether a report is added before or after it.
- A tally's saved form has exactly its counts, and turning that form back gives an equal tally. The
  trip through JSON's text is only tested.
- A report or a tally of a different question is refused. Whatever is refused changes nothing.

**Estimates**
- A new report says yes to an option with exactly the chance that the estimates assume, both for
  someone who chose it and for someone who didn't. For a number, the chance of "high" rises in a
  straight line between the bounds, to within 2^-61. A spot check draws each option equally often,
  to within 2^-62, whatever the answer.
- Each option's `unbiased` share is worked back from its own counts: if that share had chosen it,
  the rate of yeses to expect would be the one that was seen, to within 1e-9. Its `value` is that
  share, brought within 0 to 1.
- A mean is worked back in the same way from the rate of "high", and scaled to the bounds. Its
  `value` is never outside them. Bounds beyond 2^53 are first rounded to the nearest F64.
- A total is the share times the number of reports, and a sum is the mean times that number.

No call into this package panics, unless memory runs out.

**Where the proofs stop**
- **Privacy is proved for one report at a time.** For a limit, what's proved is the arithmetic. That
  several reports together tell no more than the product of their ratios is a textbook result, which
  isn't proved here. Nothing hides whether an answer changed, or that someone sent nothing.
- **Error ranges are only tested,** including that they meet the confidence that you ask for. So is
  the last step of the argument that estimates are unbiased, which averages over a whole survey.
- **Saves and loads are those of this release, with no damage in between.** An earlier one can
  refuse a memory or drop part of it, as described above. That was tried by hand.
- **Reports and memories tell questions apart by their fingerprints.** The text that's hashed for
  one is proved to differ whenever any setting does. That the hashes then differ rests on SHA-256.

## What's only tested
- That a range holds the truth as often as it says, isn't much wider than it needs to be, holds its
  own `value`, and keeps to what's possible. Tests compare every figure of every option's estimate
  with a slow model that uses exact binomial chances, for up to 120 reports. They compare ranges
  with the normal curve for a million reports and more.
- That whole surveys come out unbiased. Tests run hundreds of simulated ones.
- That the default confidence is 95%, and that a fingerprint is the hash of its whole text.
- That questions and tallies read back from JSON unchanged, and that what the first release saved
  and sent still means the same.
- That a memory from before there were limits loads with no limit, and repeats its reports.
- That a memory from before `carry_over` loads with its limit and spending, and that a carried
  report is accepted by the corrected question's tally.
- That a memory with an unknown name is refused, and that a reply that an earlier release carried
  over to a moved option stays there.
- That a saved `Respondent` and a report survive a reader of JSON that rounds long numbers.
- That a report whose reply doesn't fit the question's scheme or options is refused.
- That adding a report takes time that follows its own size, with up to 100,000 options and at
  ratios up to the highest. Checking a correction of that many options is quick too.
- That a report without a limit stays quick, however many came before it, and so does carrying
  many answers over.
- That a refused answer's message doesn't depend on the answer.

## What's checked at run time
- A question or a tally that's read from JSON is refused unless it keeps the rules of its type, such
  as that a tally's counts add up. So is a `Respondent` that has counted more reports than it holds,
  or has a limit and has counted fewer.
- A `Ratio` is above 1, and a `Confidence` is between 0 and 1. Your own code checks that where it
  makes one.
