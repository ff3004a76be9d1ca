# Reviews

## 2027-01-07, of af96a7f
**One bug was found,** which costs time but gives no wrong answer. There are six more gaps for the
owner to decide. The code is the same as in the earlier review below, so this one looked elsewhere.

### Bug: counting a long single choice at a high ratio takes minutes
- **Input.** A single choice of 41,000 options, such as postal codes, at a ratio of 22,026 (ε = 10).
  Decode 3 million of its reports, and add each to one tally, in a program made by `stet build`.
- **The right answer** is a second or so, since each report is about 105 bytes and names one option.
  A multiple choice with the same options and ratio counts as many reports in 0.3 s.
- **What it did.** It took 103 s, and 116 s in another run. With 7,000 options at 2,981 (ε = 8),
  20 million reports took 108 s, against 1.3 s. With 100,000 options at 50,000, a million took
  132 s, against 0.14 s.

It only matters at ratios in the thousands: with 240 options at 100, 3 million reports take 1.1 s.
README.md allows any ratio above 1, though it says that speed is only tested up to 100.

### What was tried
All of it was done from callers outside the package, which aren't committed.
- **Other targets.** 200 random series of forms, limits, corrections, merges, estimates, saves and
  loads, with odd text and the largest ratio and bounds. Native, JavaScript and WebAssembly builds
  printed the same bytes, and no estimate was NaN or infinite.
- **One document inside another.** A question whose name and options are a question's, a memory's
  and a report's JSON, and memories and tallies inside a caller's own record. All read back, also
  once indented or normalized.
- **Corrections in a circle,** from A to B to A, and from A to itself. They cost nothing, and a
  second round changed nothing.
- **The largest limit.** A form of 36,778 questions at 1.001 is answered in 0.2 s, and one of 36,779
  is refused, as exact arithmetic in Python says. `left` takes 10 ms after 100,000 reports.
- **Each bit flipped** in two saved tallies. None that read as a different tally could be merged
  into a tally of the true question. For a memory, see gap 5.
- **A hostile collector or sender, two copies of a memory, and `json.decode_saved`,** as below.

### Gaps for the owner to decide
Every ratio is 3, unless another is given.
1. **A collector who knows one answer can learn another for certain, within a limit.** README.md
   says that silence reveals a change, but not that a collector can arrange one. Should it say so,
   and that a correction must never come from the collector?
   - Under a limit of 2, a person was asked 693 questions like "Have you done X since 7 January?" at
     1.001, on the day itself, when every answer is "no". Asked again later, they were silent for
     just the things that they'd done, which gave away all 693.
   - Under a limit of 3, 20,000 people said "yes" to "Do you agree to take part?", which was then
     carried over to "Do you smoke?". Exactly the smokers sent a report.
   - Asking `fits_limit` first, as README.md's second example does, stops both. But it also keeps a
     person at their limit from sending any remembered or carried report.
2. **Two copies of a memory each spend the whole limit.** A memory with a limit of 3 was loaded
   twice, as by two tabs or from a backup, and each copy answered "yes" to the same question. Both
   made a new report, which is 9 in all, and the two differed for 7,559 of 20,000 people. README.md
   only warns of a lost memory. Should it tell programs to use one copy at a time?
3. **The time that a report takes can give away a single choice.** With 100,000 options at 1.001,
   `report` typically took 0.13 ms for the first option and 0.67 ms for the last. Timed on the
   device, that told the two apart in 1,897 of 2,000 calls, where a report allows about half. A
   multiple choice showed no difference. It wasn't tried over a network. Should README.md say so?
4. **Going back a release depends on which reader the program uses.** README.md says that earlier
   releases read the memory, and they do by `json.decode`. By `json.decode_saved`, which Stet's docs
   recommend for a file that's saved again, 4d47dfa and d5327ec both refuse today's memory, even if
   nothing was ever carried over. That loses nothing, but the device can't answer. Which should
   README.md recommend?
5. **A damaged memory can load without its limit.** Of the 1,672 one-bit changes to a memory with
   one report and a limit, `json.decode` accepted 519. In 35 the limit was gone, in 14 it had
   changed, and in 407 the report was forgotten or changed. `json.decode_saved` refuses the 35. Is
   noticing damage the caller's job?
6. **A made-up report counts for far more in a multiple choice.** With 100 options and 100,000
   people who chose none, 500 made-up reports moved one share from 0 to 50%, with a range of 45% to
   55%. README.md says that a tally can't spot them. Should it say how few it takes?

## 2027-01-07, of 2b7dd5b
**No bug was found.** There are six gaps below for the owner to decide.

### What was tried
All of it was done from callers outside the package, which aren't committed.
- **Known answers.** Surveys of 20,000 and 200,000 people, in all four schemes, through limits,
  forms and corrections. The estimates matched what people had said.
- **Error ranges,** against exact chances worked out in Python, for up to 200 reports, ratios from
  1.001 to 9e15, and confidences from 1e-9 to 0.999999. Every range held the truth at least as often
  as it says (96.7% at worst, for 95%), and `unbiased` was right on average to 1e-12. With up to
  2^63 - 1 reports, each range still held its own `value`.
- **Odd JSON.** Ratios that are too long, too large or given twice, odd text, a memory cut at every
  byte, and one written twice. Each was read rightly or refused. A memory that's edited by hand to
  hold an impossible reply does load. A forged `Question` doesn't compile.
- **Going back** to the first release, the last before limits and the last before `carry_over`, and
  then forward again. README.md's steps work, apart from gaps 1 and 2.
- **Size.** A million answers are carried over in 0.9 s, and saved and loaded in 1.1 s. Using up a
  limit with 13,822 reports at 1.001 takes 1.5 s. With 100,000 options, a report takes up to about
  10 ms.
- README.md's three examples and the demo run as it says.

### Gaps for the owner to decide
Every ratio is 3, unless another is given.
1. **Going back and carrying over again can change a report that's been sent.** A program carries A1
   and then A2 over to C at each start. A person answers "yes" to A2, gets its reply under C, and
   later answers "yes" to A1. After a release from before `carry_over` has saved the memory,
   carrying over again, as README.md says to, gives C the reply of A1: `direct: 1` where it had sent
   `direct: 0`. That's an exception to rule 2, though both replies were already paid for. It takes
   two old wordings of one question. Is a warning enough?
2. **The first release can't read a memory that holds a number.** It fails with "its name must be
   choice, choices or number". NOTES.md says so, but README.md says that a release from before
   limits "reads the memory". Should it name the exception?
3. **Options that are only reordered are carried over without complaint.** From "yes", "no" to "no",
   "yes", each reply is filed under the opposite answer. At a limit of 5, all of 20,000 people were
   then refused their unchanged answer. With no limit, they all paid again. README.md warns of it.
   Should a correction be refused when an option's exact text has moved to another position?
4. **A correction that changes the ratio passes on a new device, and fails on a real one.** From 3
   to 2, it succeeds for a new respondent, and is `:different_ratio` once they've answered. So a
   program that does it at every start could pass its tests, and then fail to start for those who
   answered. This is the first open question in NOTES.md.
5. **At the limit, exactly those whose answer changed go silent.** Of 20,000 people at a limit of 5,
   half of the 4,000 smokers quit, and were asked again. Just those 2,000 sent nothing. README.md
   says that this reveals a change. It also skews the result, which was 11.1% where the whole group
   was at 10%. Should collectors be warned of that too?
6. **Two jobs that are left to the caller go wrong with no warning from the package.**
   - Merging 30 days of the same 1,000 people's remembered reports gave a 95% range that missed the
     truth in 265 of 400 surveys. README.md says not to.
   - A single choice of 131,073 options needs more bytes than one call of `Random.bytes` gives, so a
     device that's written like README.md's examples panics. That matters if the collector sends the
     questions.
