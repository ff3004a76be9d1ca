import deniable { Answer, Question, Respondent }

fn message_of<E: Shown>(call: fn() fails E) -> Text {
  call() catch failure { return "{failure}" }
  panic("the call didn't fail")
}

// A failure may end up in a log, where the answer would no longer be deniable.
test "a refused answer's message is the same whatever the answer was" (secret: Text, number: Int) {
  question = Question.number("q", 0, 9, 3)
  var respondent = Respondent.new()
  answer = each(Answer.choice(secret), :choices([secret]), :number(max(number, 10)))
  expect message_of(() => { _ = respondent.report(question, answer, [0; 8]) })
    == "the question doesn't allow that answer"
  expect message_of(() => {
    _ = respondent.report(question, :number(number.floor_mod(10)), [])
  }) == "a report for this question needs 8 random bytes"
}

test "a refused form's message names the question, and not the answer" (secret: Text, number: Int) {
  var respondent = Respondent.new()
  form: List<(Question, Answer)> = [
    (Question.number("first", 0, 9, 3), :number(number.floor_mod(10))),
    (Question.number("second", 0, 9, 3), each(Answer.choice(secret), :number(max(number, 10)))),
  ]

  expect message_of(() => { _ = respondent.report_form(form, [0; 16]) })
    == "question 2 of the form doesn't allow that answer"
}
