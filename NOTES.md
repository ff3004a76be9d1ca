# Notes

## Rules that must always hold
1. Whatever my device sends, it's at most the declared ratio likelier under my true answer than
   under any other.
2. Asking me again teaches nothing: an answer that I've given before gets the same report.
3. A tally holds exactly the counts of its reports, however they were added, merged, saved and
   loaded. So merging tallies gives the tally of all their reports, however they were split up.
4. A report or a tally that was made under other settings is refused, and changes nothing.
5. My single choice goes through whichever of the two schemes has less noise for that many options.
6. An estimate's `unbiased` figure is right on average, and its error range holds the truth at least
   as often as it says.
7. No new report ever takes my spending above my limit, however the questions are worded, ordered or
   grouped, and however often my memory is saved and loaded.
8. A form is answered whole or refused, and a refused form or correction leaves my memory as it was.
9. Carrying my answers over never changes my spending or my limit, however often my memory is saved
   and loaded.
10. Carrying over never gives my reply for one option to another, when the first one's exact text is
    still on the list.
11. Whether a correction is refused, and why, depends only on the two questions, and never on what
    I've answered.

## Other rules
README.md and SPEC.md give the rest.

- A question's settings are its name, its kind, its ratio, and its bounds or its options in order.
  Texts are compared byte for byte. Two questions are the same, in a form too, just if all of their
  settings are. A fingerprint stays the same between releases, unless the schemes change.
- A single choice needs two options and a multiple choice needs one, with none listed twice. A
  multiple choice may be answered with no options.
- A number's bounds are both allowed as answers. Numbers are whole, so for fractions, ask in a
  smaller unit, such as cents.
- A new report is refused if there are too few random bytes, and ignores any extra. A form needs all
  of its questions' bytes, unless every report is remembered, and each question has its own stretch
  of them, in order, whether or not it uses it.
- A form's `:not_allowed` holds the position, from 0, of the first answer that isn't allowed.
- A carried answer is a remembered one, so it can be carried on. The old question keeps its replies.
- A limit is a `Ratio`, so it's above 1. It may be set below the spending, but can't be removed.
  Without one, `limit()` and `left()` are none.
- `fits_limit` counts a repeated question each time. An empty list always fits, and so does any list
  when there's no limit.
- Stating a ratio for older reports is refused when there are none. One that's been carried over
  still counts once.
- A question whose bounds or ratio have over 15 digits may not survive a reader of JSON that rounds
  long numbers. It then becomes a different question, whose reports are refused.
- An estimate is none until some report bears on it. Asking a choice for its mean, or a number for
  its shares, fails.
- Estimates are F64s, good to about 15 digits of the larger bound. A mean and its range can reach
  either bound, however far apart they are.
- The confidence is for each range by itself, and not for all of a question's ranges together.
