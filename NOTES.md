# Notes

## Open questions about the spec
- **Should a changed answer be hidden below the limit too?** Asking `fits_limit` first keeps silence
  from depending on the answer that's being given. But only a changed answer is paid for. Under a
  limit of 9, someone who's asked A twice and then B, all at 3, is silent for B just if A changed.
  Charging for repeats would hide that, but they're meant to be free, so README.md only warns of it.

## Rules that must always hold
1. Whatever my device sends, it's at most the declared ratio likelier under my true answer than
   under any other.
2. Asking me again teaches nothing: an answer that I've given before gets the same report.
3. A tally holds exactly the counts of its reports, however they were added, merged, saved and
   loaded. So merging tallies gives the tally of all their reports, however they were split up.
4. A report or a tally that was made under other settings is refused, and changes nothing.
5. My single choice goes through whichever of the two schemes has less noise for that many options.
6. An estimate's `unbiased` figure is right on average, and its error range holds the truth at least
   as often as it says.
7. No new report ever takes my spending above my limit, however the questions are worded, ordered or
   grouped, and however often my memory is saved and loaded.
8. A form is answered whole, or leaves my memory as it was.
9. Carrying my answers over never changes my spending or my limit, however often my memory is saved
   and loaded.
10. If carrying my answers over is refused, my memory is as it was.
11. Carrying over never gives my reply for one option to another, when the first one's exact text is
    still on the list.
12. Whether a correction is refused, and why, depends only on the two questions, and never on what
    I've answered.

## Other rules
- A question's settings are its name, its kind, its ratio, and its bounds or its options in order.
  Texts are compared byte for byte, so a reworded question is a different one.
- A single choice needs two options and a multiple choice needs one, with none listed twice. A
  number's low bound is less than its high bound, and both are allowed as answers.
- Numbers are whole. For fractions, ask in a smaller unit, such as cents.
- An answer that the question doesn't allow is refused, and a number is never moved into range. The
  failure doesn't quote the answer.
- A multiple choice may be answered with no options. Their order and repeats don't matter.
- Every earlier answer is remembered, so going back to one gets its first report.
- A remembered report needs no random bytes. A new one is refused if there are too few, and ignores
  any extra.
- Carrying over gives each answer that's remembered for the old question at that time, even one that
  was itself carried over, the same reply under the corrected one. Options are matched by position.
  It's then a remembered report of the corrected question, and the old question keeps its own.
- An answer that already has a reply under the corrected question keeps it.
- A correction is refused for the first that applies of: another kind, another number of options or
  other bounds, an option whose exact text is at another position, another ratio.
- Spending starts at 1, and each new report multiplies it by its question's ratio, exactly, with or
  without a limit. A remembered report and a refusal cost nothing, and time gives nothing back.
- A limit is a `Ratio`, so it's above 1. It can be changed at any time, even to below the spending,
  but not removed. A new report may reach it exactly, and a remembered one is returned regardless.
- What's left is the limit divided by the spending, rounded down to three places, and at least 1.
- The reason for a refusal is the first that applies of: a question listed twice, an answer that
  isn't allowed, over the limit, too few bytes. A form gives the position, from 0, of the first
  answer that isn't allowed.
- A form lists a question twice if two have all the same settings, whatever their answers.
- A form needs all of its questions' bytes, unless every report is remembered. Each question has its
  own stretch of them, in order, whether or not it uses it.
- Asking whether questions fit takes every report to be new, and counts a repeated question each
  time. An empty list always fits, and so does any list when there's no limit.
- A memory from before there were limits has none. If it holds reports, setting one is refused until
  a ratio is stated for them, and each then counts once at that ratio, however often it's carried
  over. Stating a ratio is refused when no report needs one, whether it was stated before or there
  never were any.
- A report and a saved `Respondent`, with its limit and spending, survive a reader of JSON that
  rounds long numbers, as JavaScript's does. A question whose bounds or ratio have over 15 digits
  may not. It then becomes a different question, whose reports are refused.
- Every release reads what earlier ones saved. A memory is loaded by `json.decode_saved`, so one
  with an unknown name is refused. README.md says what that means for going back a release.
- A report whose reply doesn't fit its question's scheme or options is refused.
- Adding a report takes time that follows the report's own size, at any ratio.
- Only a single choice has two schemes. A multiple choice is always a spot check, even where another
  scheme has less noise, since a change would make devices report again.
- Asking a choice for its mean, or a number for its shares, fails.
- Estimates are F64s, good to about 15 digits of the larger bound. A mean and its range stay within
  the bounds, and can reach either one, however far apart they are.
- The confidence is for each range by itself, and not for all of a question's ranges together.
- A fingerprint stays the same between releases, unless the schemes change.
