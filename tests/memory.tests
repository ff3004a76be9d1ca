// Saving and loading a person's memory, seen as a user of the package sees it.

import deniable { Question, Report, Respondent }
import json { Json }
import random
import ./earlier_releases { first_memory }
import ./helpers { coins_for, load, one_of_each_scheme, reloaded, say_yes, with_limit, yes_or_no }

test "a device that restarts from its saved memory repeats its report" (seed: u32) {
  var rng = random.new(seed)
  for (question, answer) in one_of_each_scheme() {
    var before = Respondent.new()
    report = before.report(question, answer, coins_for(question, edit rng))
    var after = reloaded(before)
    expect after.report(question, answer, coins_for(question, edit rng)) == report
  }
}

test "a memory is saved as exactly this text" {
  (typo, corrected) = (Question.number("aeg", 18, 99, 3), Question.number("age", 18, 99, 3))
  var respondent = with_limit(10)
  _ = respondent.report(typo, :number(40), [0; 8])
  respondent.carry_over(typo, corrected)

  expect respondent.left() == 3.333
  expect json.encode(respondent)
    == `{"replies":[`
      + `[{"fingerprint":"2b5c9393fd35a664945fe5e94219242d4f0dd7bb41327b8338160e92578c5b46",`
      + `"truth":{"level":"1252556696362994245"}},{"rounding":true}]],"carried":[`
      + `[{"fingerprint":"9f496b0a3bd9ae066b1eb9a0851b89ec318d854a40d8c655875c6b5d83ca1140",`
      + `"truth":{"level":"1252556696362994245"}},{"rounding":true}]],`
      + `"spending":{"reports":1,"counts":[["3.000",1]]},"limit":"10.000"}`
}

test "two copies of a memory each spend the whole limit" {
  saved = json.encode(with_limit(3))
  var first = load(saved), second = load(saved)
  expect first.report(yes_or_no("A", 3), :choice("yes"), [0; 8]).reply == :direct(0)
  expect second.report(yes_or_no("A", 3), :choice("yes"), [64; 8]).reply == :direct(1)
  expect first.left() == 1 and second.left() == 1
}

// 1.001 to the power 2,303 is 9.993, and has 6,910 digits, which is more than JSON reads as a
// number.
test "a spending of thousands of digits is saved exactly" {
  var respondent = Respondent.new()
  for at in 0..2302 { _ = say_yes(edit respondent, "{at}", 1.001) }
  respondent.set_limit(10)

  respondent = reloaded(respondent)
  expect respondent.left() == 1.001
  _ = say_yes(edit respondent, "the last", 1.001)
  expect say_yes(edit respondent, "one more", 1.001) fails :over_limit
}

// What JavaScript's `JSON.stringify(JSON.parse(text))` makes of a text that has no escaped quotes.
// It holds every number as a float, as many other readers of JSON do.
fn through_javascript(text: Str) -> Text {
  var output = "", digits = "", is_quoted = false
  for c in text.chars {
    if c.is_digit() and not is_quoted {
      digits.push_char(c)
      continue
    }

    if digits.to_float() is some(number) { output.add("{number}") }
    digits.clear()
    if c == '"' { is_quoted = not is_quoted }
    output.push_char(c)
  }

  output
}

expect through_javascript(`[7,1252556696362994245,"1252556696362994245"]`)
  == `[7,1252556696362994200,"1252556696362994245"]`

test "an age is still remembered after JavaScript has read and written the memory" {
  question = Question.number("age", 18, 99, 3)
  var before = Respondent.new()
  report = before.report(question, :number(40), [0; 8])
  var after = load(through_javascript(json.encode(before)))
  expect after.report(question, :number(40), [255; 8]) == report
}

test "a carried age is still remembered after JavaScript has read and written the memory" {
  (typo, corrected) = (Question.number("aeg", 18, 99, 3), Question.number("age", 18, 99, 3))
  var before = Respondent.new()
  report = before.report(typo, :number(40), [0; 8])
  before.carry_over(typo, corrected)
  var after = load(through_javascript(json.encode(before)))
  expect after.report(corrected, :number(40), []).reply == report.reply
}

test "no memory or report is changed by a reader that holds numbers as floats" (
  numbers: List<(Int, Int, Int)>,
  seed: u32,
) {
  var asks = one_of_each_scheme()
  for (a, b, c) in numbers {
    [low, number, high] = [a, b, c].sorted() else panic("three numbers")
    if low < high {
      asks.push((Question.number("q", low, high, 3), :number(number)))
    }
  }

  var rng = random.new(seed), before = Respondent.new(), reports = List<Report>()
  for (question, answer) in asks {
    reports.push(before.report(question, answer, coins_for(question, edit rng)))
  }

  // With no random bytes, an answer that was forgotten fails.
  var after = load(through_javascript(json.encode(before)))
  for at, (question, answer) in asks {
    expect after.report(question, answer, []) == reports[at]
    expect json.decode<Report>(through_javascript(json.encode(reports[at]))) == reports[at]
  }
}

test "the longest limit and spending survive a reader that holds numbers as floats" {
  question = Question.number("q", 0, 9, 1_317_624_576_693_539.401)
  var before = Respondent.new()
  before.set_limit(9_223_372_036_854_775.807)
  _ = before.report(question, :number(1), [0; 8])

  var after = load(through_javascript(json.encode(before)))
  expect after.limit() == 9_223_372_036_854_775.807 and after.left() == 7
  after.set_limit(9_223_372_036_854_775.806)
  expect after.left() == 6.999
}

data AppState is Json { respondent: Respondent }

test "a memory reads the same by itself and inside an app's own state" {
  first = json.decode<AppState>(concat([`{"respondent":`, first_memory, "}"]))
  alone = json.encode(first.respondent)
  expect alone == json.encode(json.decode<Respondent>(first_memory))
  expect alone.contains(`"truth":{"level":"1252556696362994245"}`)

  inside = `{"respondent":` + alone + "}"
  expect json.encode(first) == inside and json.encode(json.decode<AppState>(inside)) == inside
  expect json.encode(json.decode_saved<AppState>(inside)) == inside
  expect json.decode_saved<AppState>(inside.replace("carried", "barried")) fails json.Error { .. }
}

// It has a limit, a reply of each scheme and a carried one, so it holds every name that's written.
fn full_memory() -> Text {
  var respondent = with_limit(1000)
  for (question, answer) in one_of_each_scheme() {
    _ = respondent.report(question, answer, [0; 56])
  }

  respondent.carry_over(Question.number("age", 18, 99, 3), Question.number("Age", 18, 99, 3))
  json.encode(respondent)
}

test "a memory is refused if any bit of any name has changed" {
  saved = each(copy full_memory().bytes, copy first_memory)
  expect load(saved) succeeds

  for colon, byte in saved {
    if byte != ':' { continue }
    quote = saved[..colon - 1].find_last('"') else panic("a name is in quotes")
    for at in quote + 1..colon - 1 {
      for bit in 0..8 {
        var damaged = copy saved
        damaged[at] ^= u8(1 << bit)
        expect load(damaged) fails json.Error { .. }
      }
    }
  }
}

test "a memory is refused if any object in it has one more name" {
  saved = each(copy full_memory().bytes, copy first_memory)
  member = each(`"extra":1`, `"extra":null`, `"extra":[]`)
  for at, byte in saved {
    if byte == '{' {
      expect load(concat([saved[..at + 1], member, ",", saved[at + 1..]])) fails json.Error { .. }
    } else if byte == '}' {
      expect load(concat([saved[..at], ",", member, saved[at..]])) fails json.Error { .. }
    }
  }
}

test "a memory with a damaged name is refused, and isn't loaded without that part" {
  var respondent = with_limit(9)
  _ = say_yes(edit respondent, "A", 3)
  saved = json.encode(respondent)
  expect load(saved).left() == 3

  (good, bad) = each((`"limit"`, `"mimit"`), (`"carried"`, `"barried"`))
  expect load(saved.replace(good, bad)) fails json.Error { .. }
}

test "a saved limit or spending that's damaged can't be read" {
  var respondent = with_limit(9)
  _ = say_yes(edit respondent, "A", 3)
  saved = json.encode(respondent)
  expect saved.ends_with(`"spending":{"reports":1,"counts":[["3.000",1]]},"limit":"9.000"}`)

  (good, bad) = each(
    (`"9.000"`, `"1.000"`),
    (`"9.000"`, `"9.0005"`),
    (`"3.000"`, `"0.500"`),
    (`"3.000",1`, `"3.000",0`),
    (`"3.000",1`, `"3.000",2`),
    (`"3.000",1`, `"3.000",2],["2.000",-1`),
    (`"3.000",1`, `"3.000",1],["3",1`),
    (`1,"counts":[["3.000",1]]`, `0,"counts":[]`),
    (`1,"counts":[["3.000",1]]},"limit":"9.000"`, `9000000000,"counts":[["3.000",9000000000]]}`),
    (`"spending":{"reports":1,"counts":[["3.000",1]]},`, ""),
  )

  damaged = saved.replace(good, bad)
  expect load(damaged) fails json.Error { .. }

  // A program that skips unknown names refuses it too.
  expect json.try_decode<Respondent>(damaged) is none
}
