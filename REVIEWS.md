# Reviews

## 2027-01-07, of 2b7dd5b
**No bug was found.** There are six gaps below for the owner to decide.

### What was tried
All of it was done from callers outside the package, which aren't committed.
- **Known answers.** Surveys of 20,000 and 200,000 people, in all four schemes, through limits,
  forms and corrections. The estimates matched what people had said.
- **Error ranges,** against exact chances worked out in Python, for up to 200 reports, ratios from
  1.001 to 9e15, and confidences from 1e-9 to 0.999999. Every range held the truth at least as often
  as it says (96.7% at worst, for 95%), and `unbiased` was right on average to 1e-12. With up to
  2^63 - 1 reports, each range still held its own `value`.
- **Odd JSON.** Ratios that are too long, too large or given twice, odd text, a memory cut at every
  byte, and one written twice. Each was read rightly or refused. A memory that's edited by hand to
  hold an impossible reply does load. A forged `Question` doesn't compile.
- **Going back** to the first release, the last before limits and the last before `carry_over`, and
  then forward again. README.md's steps work, apart from gaps 1 and 2.
- **Size.** A million answers are carried over in 0.9 s, and saved and loaded in 1.1 s. Using up a
  limit with 13,822 reports at 1.001 takes 1.5 s. With 100,000 options, a report takes up to about
  10 ms.
- README.md's three examples and the demo run as it says.

### Gaps for the owner to decide
Every ratio is 3, unless another is given.
1. **Going back and carrying over again can change a report that's been sent.** A program carries A1
   and then A2 over to C at each start. A person answers "yes" to A2, gets its reply under C, and
   later answers "yes" to A1. After a release from before `carry_over` has saved the memory,
   carrying over again, as README.md says to, gives C the reply of A1: `direct: 1` where it had sent
   `direct: 0`. That's an exception to rule 2, though both replies were already paid for. It takes
   two old wordings of one question. Is a warning enough?
2. **The first release can't read a memory that holds a number.** It fails with "its name must be
   choice, choices or number". NOTES.md says so, but README.md says that a release from before
   limits "reads the memory". Should it name the exception?
3. **Options that are only reordered are carried over without complaint.** From "yes", "no" to "no",
   "yes", each reply is filed under the opposite answer. At a limit of 5, all of 20,000 people were
   then refused their unchanged answer. With no limit, they all paid again. README.md warns of it.
   Should a correction be refused when an option's exact text has moved to another position?
4. **A correction that changes the ratio passes on a new device, and fails on a real one.** From 3
   to 2, it succeeds for a new respondent, and is `:different_ratio` once they've answered. So a
   program that does it at every start could pass its tests, and then fail to start for those who
   answered. This is the first open question in NOTES.md.
5. **At the limit, exactly those whose answer changed go silent.** Of 20,000 people at a limit of 5,
   half of the 4,000 smokers quit, and were asked again. Just those 2,000 sent nothing. README.md
   says that this reveals a change. It also skews the result, which was 11.1% where the whole group
   was at 10%. Should collectors be warned of that too?
6. **Two jobs that are left to the caller go wrong with no warning from the package.**
   - Merging 30 days of the same 1,000 people's remembered reports gave a 95% range that missed the
     truth in 265 of 400 surveys. README.md says not to.
   - A single choice of 131,073 options needs more bytes than one call of `Random.bytes` gives, so a
     device that's written like README.md's examples panics. That matters if the collector sends the
     questions.
