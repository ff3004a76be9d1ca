// Questions, reports and tallies as JSON, seen as a user of the package sees them.

import deniable { Question, Report, Tally }
import json
import random
import ./helpers {
  coins_for, first_report, multiple_choice, one_of_each_scheme, saved_tally, single_choice,
}

test "questions, reports and tallies read back as they were written" (seed: u32) {
  var rng = random.new(seed)
  for (question, answer) in one_of_each_scheme() {
    var tally = Tally.new(question)
    report = first_report(question, answer, coins_for(question, edit rng))
    tally.add(report)
    expect json.decode<Question>(json.encode(question)) == question
    expect json.decode<Report>(json.encode(report)) == report
    expect json.decode<Tally>(json.encode(tally)) == tally
  }
}

test "a report holds only the fingerprint and the reply" {
  question = Question.single_choice("pet", ["cat", "dog"], 3)
  expect json.encode(first_report(question, :choice("dog"), [0; 8]))
    == `{"fingerprint":"` + question.fingerprint + `","reply":{"direct":0}}`
}

const pet = `{"name":"pet","kind":{"single_choice":["cat","dog"]},"ratio":3}`

test "a question that's read is checked like one that's declared" {
  expect json.decode<Question>(pet) == Question.single_choice("pet", ["cat", "dog"], 3)
  (good, bad) = each(
    (`"dog"`, `"cat"`),
    (`,"dog"`, ""),
    ("3", "1"),
    ("3", "3.0005"),
    (`"single_choice":["cat","dog"]`, `"number":{"low":5,"high":5}`),
  )

  expect json.try_decode<Question>(pet.replace(good, bad)) is none
}

test "a tally that no reports could add up to can't be read" {
  (single, multiple, most) = (single_choice(2), multiple_choice(2), Int.max_value())
  expect json.try_decode<Tally>(saved_tally(single, 3, [(1, 2), (2, 1)])) is not none
  expect json.try_decode<Tally>(saved_tally(multiple, 3, [(1, 0), (1, 1)])) is not none

  impossible = each(
    saved_tally(single, 3, [(3, 0)]),
    saved_tally(single, 3, [(-1, 4), (4, -1)]),
    saved_tally(single, 3, [(2, 1), (2, 1)]),
    saved_tally(single, 3, [(1, 0), (2, 0)]),
    saved_tally(single, most, [(most, most), (most, most)]),
    saved_tally(multiple, 3, [(1, 1), (1, 1)]),
  )

  expect json.try_decode<Tally>(impossible) is none
}
