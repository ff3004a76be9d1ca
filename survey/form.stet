// Several questions that are answered together, or not at all.

part of respondent

// No list that fits in memory is this large.
pub data FormTooLarge {}

pub FormTooLarge is Shown {
  fn text(self) -> Text { "the number of random bytes wouldn't fit in an Int" }
}

// How many random bytes a form of these questions takes. It doesn't depend on who answers, or how.
pub fn Respondent.random_bytes_needed(questions: [Question]) -> Int fails FormTooLarge {
  Int.of(questions.sum(question => i128(question.random_bytes_needed()))) else fail FormTooLarge {}
}

// Whether a new report for each of these questions would keep to the limit. A form that doesn't fit
// may still be answered, if some of its reports are remembered.
pub fn Respondent.fits_limit(self, questions: [Question]) -> Bool {
  @can_spend(questions.map(question => question.ratio))
}
