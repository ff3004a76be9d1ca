import deniable { Question, Ratio, Respondent }
import json

pub fn yes_or_no(name: Str, ratio: Ratio) -> Question {
  Question.single_choice(name, ["yes", "no"], ratio)
}

pub fn with_limit(limit: Ratio) -> Respondent {
  var respondent = Respondent.new()
  respondent.set_limit(limit)
  respondent
}

// Loads a memory in the way that README.md gives.
pub fn load(saved: [u8]) -> Respondent { json.decode_saved<Respondent>(saved) }

pub fn reloaded(respondent: Respondent) -> Respondent { load(json.encode(respondent)) }
