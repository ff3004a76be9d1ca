# Notes

## Open questions about the spec
- **Does the ratio cover one report, or all of a person's reports?** It covers one. A changed answer
  gets a new report, so a collector who can link a person's reports may see that the answer changed,
  and each different answer or question spends the ratio again. The package keeps no overall budget.
- **Who makes sure that a person is counted once?** The program that collects. A report doesn't say
  who sent it, so a tally can't tell a repeated report from a second person's.

## Rules that must always hold
1. Whatever my device sends, it's at most the declared ratio likelier under my true answer than
   under any other.
2. Asking me again teaches nothing: an answer that I've given before gets the same report.
3. Merging tallies gives exactly the tally of all their reports, however they were split up.
4. A report or a tally that was made under other settings is refused, and changes nothing.
5. My single choice goes through whichever of the two schemes has less noise for that many options.
6. Estimates aren't biased, and an error range holds the truth at least as often as it says.
