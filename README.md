# deniable

This package is for surveys whose questions people would rather not answer. Each answer is
randomized on the person's own device, so any one report might be the work of a coin. From many
reports, the collector estimates what the group really said, with error ranges. This is known as
local differential privacy.

## A first survey
Make a program with `stet new poll tool empty`. In its folder, run
`stet add PATH_TO_THIS_FOLDER surveys/deniable`, put this in src/main.stet, and run `stet run`.

```stet
import json
import surveys/deniable { Question, Report, Respondent, Tally }

fn main() {
  // Both sides declare the same question, here with a ratio of 3.
  question = Question.single_choice("Do you dodge fares?", ["never", "sometimes", "often"], 3)
  var tally = Tally.new(question)

  // Of 20,000 made-up people, 60% never do, 30% sometimes do and 10% often do.
  for (answer, people) in [("never", 12_000), ("sometimes", 6000), ("often", 2000)] {
    for _ in 0..people {
      // This runs on a person's device. A real one also saves its Respondent, as shown below.
      var respondent = Respondent.new()
      random = Random.bytes(question.random_bytes_needed())
      sent = json.encode(respondent.report(question, :choice(answer), random))

      // This runs at the collector.
      tally.add(json.decode<Report>(sent))
    }
  }

  for share in tally.shares() {
    estimate = share.estimate else continue
    range = "{estimate.low.to_fixed(2)} to {estimate.high.to_fixed(2)}"
    Console.print("{share.option}: {estimate.value.to_fixed(2)} ({range})")
  }
}
```

It prints something like this. In this folder, `stet run demo/main.stet` tries every kind of
question.

```text
never: 0.61 (0.59 to 0.62)
sometimes: 0.29 (0.28 to 0.31)
often: 0.10 (0.09 to 0.12)
```

## Questions and estimates
| Declare it with | Answer with | Estimate with | A report says |
|-|-|-|-|
| `Question.single_choice(name, options, ratio)` | `:choice("a")` | `shares()`, `totals()` | One option, or for a long list, yes or no to each |
| `Question.multiple_choice(name, options, ratio)` | `:choices(["a", "c"])` | `shares()`, `totals()` | Yes or no to one option, drawn at random |
| `Question.number(name, low, high, ratio)` | `:number(42)` | `mean()`, `sum()` | "Low" or "high" |

At a **ratio** of 3, no report is more than 3 times likelier under one true answer than under
another. A ratio (e^ε) is above 1, with up to three decimal places. A lower one is more private, and
needs more people. For two or three options at a high ratio (from about 4 with two, or 8 with
three), a single choice among their combinations has less noise than a multiple choice.

An **estimate** has a `value`, and a range from `low` to `high` at 95% confidence, or at another, as
in `shares(0.99)`. The range covers the noise of randomizing, for the people who reported. To add or
average estimates, use their `unbiased` field, which isn't kept within what's possible.

`tally.merge(other)` combines tallies from several servers or days. Questions, reports and tallies
all go through `json.encode` and `json.decode`.

## On a person's device
A `Respondent` is one person's memory. It repeats its report when an answer is given again, so the
noise can't be averaged away. This program keeps one in a file. To allow that, add the line
`may edit memory.json` under `limits src/main.stet` in package.stet, or run `stet needs --fix`.

```stet
import io
import json
import surveys/deniable { Question, Respondent }

// Only a missing file means a new person. Any other failure has to stop the survey.
fn load(file: Path) -> Respondent {
  saved = io.read(file) catch e {
    if e.reason is not :missing { fail e }
    var newcomer = Respondent.new()
    newcomer.set_limit(9)  // This allows two reports at a ratio of 3.
    return newcomer
  }

  json.decode_saved<Respondent>(saved)
}

fn main() {
  question = Question.single_choice("Do you smoke?", ["yes", "no"], 3)
  var respondent = load("memory.json")
  if not respondent.fits_limit([question]) { return }

  report = respondent.report(question, :choice("no"), Random.bytes(question.random_bytes_needed()))
  io.save_private("memory.json", json.encode(respondent))  // Save it before the report is sent.
  Console.print(json.encode(report))
}
```

- **Pass fresh, secret random bytes.** Whoever knows them can undo the randomizing. A single choice
  of over 131,072 options can need more than one call of `Random.bytes` gives, so join several.
- **Keep the memory, on that device only.** It holds the true answers. If it's lost, the person
  reports anew and tells more, so never replace one that can't be read.
- **Use one copy of it at a time.** Two copies, as in two tabs, each spend the whole limit.
- **Load it with `json.decode_saved`,** even inside a record of your own. That refuses an unknown
  name, where `json.decode` would skip a damaged `"limit"` and load with none. Other damage, such as
  a changed digit or a missing part, can still change or drop a limit or a report unnoticed.
- **Give everyone an answer that's allowed.** Any other is refused, and sending nothing can give it
  away. Offer an option such as "other", and bring a number within its bounds yourself.
- **Don't let anyone time a report.** That can give away the answer to a long single choice.

## At the collector
- **Count each person once.** A tally can't spot a repeated report. Repeats make the ranges too
  narrow, so don't merge days on which the same people reported.
- **Keep out made-up reports.** A tally can't spot those either, and a few can move a long multiple
  choice's share a long way. With 100 options and 100,000 people, 500 move one from 0 to 50%.
- **Silence at the limit can bias an estimate,** since those who go silent may not be typical.

## Limits and forms
The ratio covers one report. At a ratio of 3, a collector who rewords a yes-or-no question 15 times
guesses 98.3% of answers, against 75% from one report. So **set a limit before answering a
collector's questions.** A new `Respondent` has none, and answers at any ratio, any number of times.

A person's *spending* starts at 1, never runs down, and is counted with or without a limit. Each new
report multiplies it by its question's ratio, and fails with `:over_limit` if that would pass the
limit. A remembered report is free, needs no random bytes, and is always returned. A changed answer
is a new report, so round a number that drifts.

```stet
import surveys/deniable { Question, Respondent }

fn main() {
  smokes = Question.single_choice("Do you smoke?", ["yes", "no"], 2)
  drinks = Question.number("How many drinks do you have in a week?", 0, 30, 3)

  var respondent = Respondent.new()
  respondent.set_limit(10)  // It can be raised or lowered at any time.
  if not respondent.fits_limit([smokes, drinks]) { return }

  // A form is several questions that are answered together, or not at all.
  random = Random.bytes(Respondent.random_bytes_needed([smokes, drinks]))
  reports = respondent.report_form([(smokes, :choice("no")), (drinks, :number(4))], random)

  // What's left is the limit divided by the spending, rounded down, and at least 1.
  if respondent.left() is some(left) {
    Console.print("{reports.size} reports leave {left}")  // 2 reports leave 1.666
  }
}
```

A refusal gives the first reason that applies, of `:repeated_question`, `:not_allowed`,
`:over_limit` and `:too_few_random_bytes`.

**Silence can give an answer away.** At the limit, an unchanged answer gets its report and a changed
one is refused. A collector can use up the limit on questions whose answers it knows, ask them again
later, and learn for certain which have changed.

**To prevent that, ask `fits_limit` before every report or form,** and send nothing if it says no.
It takes every report to be new, so it doesn't depend on the answer. The cost is that nothing is
sent at the limit, not even a remembered report. Below the limit, a changed answer can still show:
its report may differ, and it's paid for, so a later question stops fitting sooner.

## Correcting a question
Fixing a typo makes a different question, with a tally of its own, whose ratio everyone would pay
again. `carry_over` avoids that, by giving each answer that's remembered for the old question the
same reply under the corrected one, unless it already has one there.

```stet
import surveys/deniable { Question, Respondent }

fn main() {
  typo = Question.single_choice("Do you smoek?", ["yes", "no"], 3)
  corrected = Question.single_choice("Do you smoke?", ["yes", "no"], 3)

  var respondent = Respondent.new()
  respondent.set_limit(5)
  first = respondent.report(typo, :choice("yes"), Random.bytes(typo.random_bytes_needed()))

  // Do this before asking the corrected question. It's safe to do at every start.
  respondent.carry_over(typo, corrected)

  // The limit has no room for a new report, but this one is remembered.
  again = respondent.report(corrected, :choice("yes"), [])
  Console.print("{again.reply == first.reply}")  // true
}
```

- **The meaning must stay the same,** which the package can't check. Otherwise a repeated reply
  shows that the person's answers to two different questions match.
- **A correction must never come from the collector.** If "Do you agree to take part?" is carried
  over to "Do you smoke?" at the limit, exactly the smokers send a report.
- **Options are matched by position.** One that's both reworded and moved can't be noticed, in one
  correction or over several. From "yes", "no" to "No", "Yes", each reply goes to the opposite
  answer.
- **Only the wording may change.** A refusal gives the first reason that applies, of
  `:different_kind`, `:different_option_count` or `:different_bounds`, `:moved_option` (the same
  text is at another position) and `:different_ratio`.

## What's proved
No call panics unless memory runs out, and a report, form, correction or merge that's refused
changes nothing. The laws about several calls are in survey/laws/.

**Privacy**
- If the bytes are uniformly random, no new report is likelier under one allowed answer than under
  another by more than the ratio.
- An answer that's given again gets the same report, whatever was asked, carried over, saved or
  loaded in between. The same choices in another order, or repeated, are the same answer.
- A memory that this release has just saved is never refused, and loads unchanged. A report reads
  back from JSON unchanged too.

**Limits and forms**
- Only new reports are paid for, each at exactly its ratio. If a new respondent is given a limit and
  keeps it, their ratios never multiply to more, over any series of reports, forms, corrections,
  saves and loads.
- A report or a form is refused just for the reasons above. A form's new reports are each made from
  their own stretch of the bytes, as they would be alone.
- `left` and `fits_limit` return just what's described above. A limit can be set just when every
  report's cost is known, and `state_older_ratio` (see below) counts each of the others once.

**Corrections**
- A correction never changes the spending or the limit. It's refused just for the reasons above,
  whatever the person has answered.
- It copies replies as described, and adds or changes no other. A reply only goes to a question that
  randomizes in the same way, and never to another option if its own option's text is in both.

**Questions and tallies**
- A question is accepted just if it has enough options and no repeats, or a low bound below its high
  one. An answer is allowed just if it's of that kind and keeps to the options or bounds. What's
  randomized is the answer that was given, and for a number, to within 2^-62 of its range.
- A single choice gets whichever of its two schemes has less noise, by the textbook's variance.
- A person's first report is accepted by its question's tally, up to 2^63 - 1 reports. A report or a
  tally of another question is refused. A report names its question by a *fingerprint*, a hash of
  just its settings. That other settings get another one rests on SHA-256.
- Adding and merging add exactly the counts, in either order, and a tally's saved form has exactly
  its counts.

**Estimates**
- A new report says yes with the chance that the estimates assume, to within 2^-61. A multiple
  choice draws each option equally often, to within 2^-62, whatever the answer.
- Each `unbiased` share or mean is the one that would lead to the rate of yeses that was seen, to
  within the rounding of floats. Its `value` is that figure, brought within what's possible. A total
  or a sum is a share or a mean times the number of reports.

Privacy is proved for one report at a time. That several together tell no more than the product of
their ratios is a textbook result, which isn't proved here. Nothing hides whether an answer changed,
or that someone sent nothing.

## What's only tested
- Error ranges hold the truth as often as they say, aren't much too wide, hold their own `value` and
  keep to what's possible. Tests compare them with exact binomial chances for up to 120 reports, and
  with the normal curve for a million and more.
- Whole surveys come out unbiased. Tests run hundreds of simulated ones.
- The default confidence is 95%.
- Questions and tallies read back from JSON's text, and a fingerprint covers a long question whole.
- What earlier releases saved and sent still means the same.
- A memory with an unknown name is refused. A memory and a report survive a reader of JSON that
  rounds long numbers, as JavaScript's does.
- A tally accepts a carried report, and refuses a reply that doesn't fit its question.
- A refusal's message doesn't depend on the answer.
- Adding a report takes time that follows its own size, at any ratio. Corrections stay quick with
  100,000 options or answers, and so do reports without a limit after 200,000 others.

Some rules are checked at run time. A question, tally or memory is refused as it's read if it breaks
its type's rules, as when its counts don't add up. Your own code checks a `Ratio` or a `Confidence`
where it makes one.

## Earlier releases
Every memory that an earlier release saved still loads. A reply that one carried over to a moved
option stays there. A memory from before there were limits has none, and doesn't know what its
reports cost. If it holds any, `set_limit` fails until you call `state_older_ratio` with the highest
ratio that you've ever used. That can only be done once.

**Going back to a release from before `carry_over` stops a device from answering,** because
`json.decode_saved` there refuses every memory that this release saved. Keep the file, which loads
again once you're back. If that older program uses `json.decode`, it loses part of the memory
instead. These cases were tried by hand:
- **A release from before `carry_over` drops the carried copies,** so don't ask a corrected question
  there, and carry the answers over again when you're back. If two old wordings are carried over to
  one question, doing that again can change a report that was sent.
- **A release from before limits also drops the limit and the spending,** and answers with no limit.
  When you're back, state the older ratio and set the limit before answering anything.
- **The first release** can't read a memory that holds a number.
