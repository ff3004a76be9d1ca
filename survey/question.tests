test "a question needs enough options, and no repeats" {
  expect Question.single_choice("q", [], 3) fails :too_few_options
  expect Question.single_choice("q", ["a"], 3) fails :too_few_options
  expect Question.single_choice("q", ["a", "b", "a"], 3) fails :repeated_option("a")
  expect Question.multiple_choice("q", [], 3) fails :too_few_options
  expect Question.multiple_choice("q", ["a"], 3).scheme() == :spot_check
  expect Question.multiple_choice("q", ["a", "a"], 3) fails :repeated_option("a")
}

test "a number's bounds need room between them" {
  expect Question.number("q", 5, each(5, 4), 3) fails :bad_bounds
}

test "the widest bounds still place a number correctly" {
  question = Question.number("q", Int.min_value(), Int.max_value(), 3)
  expect question.truth_of(:number(Int.min_value())) == :number(0)
  expect question.truth_of(:number(0)) == :number(ticket_count / 2)
  expect question.truth_of(:number(Int.max_value())) == :number(ticket_count)
}

test "a longer list of options gets another scheme, which takes more random bytes" {
  short = Question.single_choice("q", ["a", "b"], 1.5)
  long = Question.single_choice("q", ["a", "b", "c", "d", "e", "f", "g"], 1.5)
  expect (short.scheme(), short.random_bytes_needed()) == (:direct, 8)
  expect (long.scheme(), long.random_bytes_needed()) == (:unary, 56)
}

test "every setting changes the fingerprint" {
  questions = [
    Question.single_choice("q", ["a", "b"], 3),
    Question.multiple_choice("q", ["a", "b"], 3),
    Question.number("q", 0, 10, 3),
    Question.number("q", 1, 10, 3),
    Question.number("q", 0, 11, 3),
    Question.single_choice("r", ["a", "b"], 3),
    Question.single_choice("q", ["b", "a"], 3),
    Question.single_choice("q", ["a", "b"], 3.001),
    Question.single_choice("q", ["a", "b", "c"], 3),
    Question.single_choice("q", ["a", "bc"], 3),
    Question.single_choice("q", ["ab", "c"], 3),
    Question.single_choice("q", ["a", `b","c`], 3),
  ]

  expect Set.of(questions.map(question => question.fingerprint)).size == questions.size
}

test "the fingerprint covers the whole of a long question" {
  long = "x".repeat(100_000)
  (a, b) = (long + "a", long + "b")
  expect Question.number(a, 0, 1, 3).fingerprint != Question.number(b, 0, 1, 3).fingerprint
  expect Question.single_choice("q", [long, a], 3).fingerprint
    != Question.single_choice("q", [long, b], 3).fingerprint
  expect Question.multiple_choice(long, [a], 3).fingerprint
    != Question.multiple_choice(long, [a], 3.001).fingerprint
}

// Devices keep their reports by fingerprint, so a change here would make all of them forget.
test "a fingerprint stays the same from one release to the next" {
  expect Question.single_choice("q", ["a", "b"], 3).fingerprint
    == "24a7be21101c49546052f721ee3d6d4e57b44e3a005e1c1b860b7e81cb6a9fe0"

  // JSON allows several ways to write these characters, and the hash depends on which is used.
  expect Question.number("¿\"Sí\" </\\\n\u{1}\u{2028}😀", -5, 5, 2.718).fingerprint
    == "9a7edf3e930ba848a938596cced532eb55f4cbd75af21847bb661083b4cce681"
}
