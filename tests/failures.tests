import deniable { Answer, Question, Respondent }
import ./helpers { yes_or_no }

fn message_of<E: Shown>(call: fn() fails E) -> Text {
  call() catch failure { return "{failure}" }
  panic("the call didn't fail")
}

// A failure may end up in a log, where the answer would no longer be deniable.
test "a refused answer's message is the same whatever the answer was" (secret: Text, number: Int) {
  question = Question.number("q", 0, 9, 3)
  var respondent = Respondent.new()
  answer = each(Answer.choice(secret), :choices([secret]), :number(max(number, 10)))
  expect message_of(() => { _ = respondent.report(question, answer, [0; 8]) })
    == "the question doesn't allow that answer"
  expect message_of(() => {
    _ = respondent.report(question, :number(number.floor_mod(10)), [])
  }) == "a report for this question needs 8 random bytes"
}

test "a refused form's message names the question, and not the answer" (secret: Text, number: Int) {
  var respondent = Respondent.new()
  form: List<(Question, Answer)> = [
    (Question.number("first", 0, 9, 3), :number(number.floor_mod(10))),
    (Question.number("second", 0, 9, 3), each(Answer.choice(secret), :number(max(number, 10)))),
  ]

  expect message_of(() => { _ = respondent.report_form(form, [0; 16]) })
    == "question 2 of the form doesn't allow that answer"
}

fn refusal_of(from: Question, to: Question) -> Text {
  var respondent = Respondent.new()
  message_of(() => respondent.carry_over(from, to))
}

test "a refused correction's message gives the reason" {
  (a, age) = (yes_or_no("A", 3), Question.number("age", 18, 99, 3))
  expect refusal_of(a, age) == "the two questions are of different kinds"
  expect refusal_of(a, Question.single_choice("A", ["yes", "no", "unsure"], 3))
    == "the two questions have different numbers of options"
  expect refusal_of(age, Question.number("age", 18, 100, 3))
    == "the two questions have different bounds"
  expect refusal_of(a, Question.single_choice("A", ["no", "yes"], 3))
    == "an option is at different positions in the two questions"
  expect refusal_of(a, yes_or_no("A", 2))
    == "a reply can't be carried over to a question with another ratio"
}
