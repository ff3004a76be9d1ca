# deniable

Survey answers that their authors can deny. Each person's answer is randomized on their own device,
so any one report might be the work of a coin. From many reports, the collector estimates what the
group really said, with error ranges. This is local differential privacy, for single choices,
multiple choices and bounded numbers.

Add it to a Stet program with `stet add PATH_TO_THIS_FOLDER surveys/deniable`, and then:

```stet
import json
import surveys/deniable { Question, Report, Respondent, Tally }

fn main() {
  // Both sides declare the same question. At a ratio of 3, no report is more than 3 times likelier
  // under one true answer than under another.
  question = Question.single_choice("Do you dodge fares?", ["never", "sometimes", "often"], 3)

  // On a person's device. Save the Respondent before sending, and load it the next time.
  var respondent = Respondent.new()
  random = Random.bytes(question.random_bytes_needed())
  sent = json.encode(respondent.report(question, :choice("sometimes"), random))

  // At the collector, for each report that arrives.
  var tally = Tally.new(question)
  tally.add(json.decode<Report>(sent))

  for share in tally.shares() {
    estimate = share.estimate else continue
    Console.print("{share.option}: {estimate.low.to_fixed(2)} to {estimate.high.to_fixed(2)}")
  }
}
```

One report tells too little, so that prints 0.00 to 1.00 each time. `stet run demo/main.stet`
surveys 20,000 made-up people, and gets each share to within about two percentage points.

## Questions
| Declare | Answer with | Estimate with | A report says |
|-|-|-|-|
| `Question.single_choice(name, options, ratio)` | `:choice("a")` | `shares()`, `totals()` | One option, or for a long list, yes or no to each |
| `Question.multiple_choice(name, options, ratio)` | `:choices(["a", "c"])` | `shares()`, `totals()` | Yes or no to one option, drawn at random |
| `Question.number(name, low, high, ratio)` | `:number(42)` | `mean()`, `sum()` | "Low" or "high" |

- **The ratio** is any number above 1, with up to three decimal places (it's e^ε). A lower one is
  more private, and needs more people.
- **A single choice** gets whichever of its two schemes has less noise. At a ratio of 3, the change
  comes at 10 options. `question.scheme()` says which was chosen.
- **An estimate** has a `value`, and a range from `low` to `high` at 95% confidence, or at another,
  as in `shares(0.99)`. It's none until some report bears on it. To add or average estimates, use
  their `unbiased` field, which isn't kept within the possible range. The range covers the noise of
  randomizing, for the people who reported.
- **`tally.merge(other)`** combines tallies from several servers or days.
- Questions, reports, tallies and respondents all go through `json.encode` and `json.decode`.

## What your program has to do
- **Pass fresh, secret random bytes** for each report. Whoever knows them can undo the randomizing.
- **Keep each person's `Respondent`, on their device only.** It holds their true answers, and the
  reports to repeat. If it's lost, the next report is a new one, and the two tell more than one did.
- **Check `question.ratio`** before answering a question that came from the collector, and limit how
  many you answer. The ratio covers one report. Each other question or changed answer spends it
  again, and a collector who sees a person's report change knows that their answer did.
- **Count each person once.** A tally can't spot a repeated report, or a made-up one that's well
  formed.

## What's proved
- For every question, no report is likelier under one allowed answer than under another by more than
  the declared ratio. The proof counts the exact draws that lead to each report, and assumes only
  that the bytes are uniformly random.
- An answer that's given again gets the same report, whatever was asked in between.
- Adding a report or merging a tally adds exactly its counts. The order of a merge doesn't matter,
  and nor does whether a report is added before or after it.
- A tally of a different question is refused, and so is a report with a different fingerprint of its
  settings. Whatever is refused changes nothing.
- A single choice gets the scheme whose variance, added up over the options, is smaller. That's by
  the textbook formula, before chances are rounded to multiples of 2^-62.
- No call panics, unless memory runs out.

## What's only tested
- That estimates are unbiased, and that their ranges hold the truth as often as they say. Tests run
  hundreds of simulated surveys, and check the ranges against exact binomial chances.
- That different settings have different fingerprints, which are SHA-256 hashes.
- Which answers a question allows, and that reordered choices count as the same answer.
- That values read back from JSON unchanged, and that a damaged question or tally is refused.
