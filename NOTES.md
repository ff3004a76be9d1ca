# Notes

## Open questions about the spec
- **Does the ratio cover one report, or all of a person's reports?** It covers one. A changed answer
  gets a new report, so a collector who can link a person's reports may see that the answer changed,
  and each different answer or question spends the ratio again. The package keeps no overall budget.
  That matters most for a number that drifts: at a ratio of 3, a month of slightly different daily
  answers tells 2,000 steps from 18,000 for 99 people in 100. The alternative is a limit on new
  reports for each question, or to remember a number by which of a few ranges it's in.
- **What should happen to a true answer that the question doesn't allow?** It's refused, and there's
  no report. So a collector who sees who stayed silent learns for certain that their number was out
  of range, or their choice wasn't listed. The alternative is to move a number to the nearer bound,
  and send pure noise for a choice, which would hide that but bias the estimates.
- **Who makes sure that a person is counted once?** The program that collects. A report doesn't say
  who sent it, so a tally can't tell a repeated report from a second person's. A repeat has the same
  noise, so if the same people report on 7 days and those are merged, a 95% range holds the truth
  about 59% of the time. The alternative is an id in each report, which would make it traceable. A
  long list's report is already distinctive enough to recognize when it's repeated.
- **Is the choice of scheme meant for every kind of question?** Only a single choice has two schemes.
  A multiple choice is always a spot check, which beats the other two candidates at a ratio of 3.
  Saying yes or no to every option only wins from about 20. But naming a whole set of ticks can win
  from about 4 with two options, or 8 with three, and at 10 with two it nearly halves the variance.
  To adopt it would change those questions' fingerprints, so devices would report again. A number is
  estimated as a mean and a sum. For the shares of its values, ask a single choice of ranges.

## Rules that must always hold
1. Whatever my device sends, it's at most the declared ratio likelier under my true answer than
   under any other.
2. Asking me again teaches nothing: an answer that I've given before gets the same report.
3. Merging tallies gives exactly the tally of all their reports, however they were split up.
4. A report or a tally that was made under other settings is refused, and changes nothing.
5. My single choice goes through whichever of the two schemes has less noise for that many options.
6. An estimate's `unbiased` figure is right on average, and its error range holds the truth at least
   as often as it says.

## Other rules
- A question's settings are its name, its kind, its ratio, and its bounds or its options in order.
  Texts are compared byte for byte, so a reworded question is a different one.
- A single choice needs two options and a multiple choice needs one, with none listed twice. A
  number's low bound is less than its high bound, and both are allowed as answers.
- Numbers are whole. For fractions, ask in a smaller unit, such as cents.
- An answer that the question doesn't allow is refused, and a number is never moved into range. The
  failure doesn't quote the answer.
- A multiple choice may be answered with no options. Their order and repeats don't matter.
- Every earlier answer is remembered, so going back to one gets its first report.
- A remembered report needs no random bytes. A new one is refused if there are too few, and ignores
  any extra.
- A report and a saved `Respondent` survive a reader of JSON that rounds long numbers, as
  JavaScript's does. A question whose bounds or ratio have over 15 digits may not. It then becomes a
  different question, whose reports are refused.
- Every release reads what earlier ones saved. The first release can't read a later `Respondent`
  that holds a number.
- A report whose reply doesn't fit its question's scheme or options is refused.
- Asking a choice for its mean, or a number for its shares, fails.
- Estimates are F64s, good to about 15 digits of the larger bound. A mean and its range stay within
  the bounds, and can reach either one, however far apart they are.
- The confidence is for each range by itself, and not for all of a question's ranges together.
- A fingerprint stays the same between releases, unless the schemes change.
