// The package's laws, with a file in laws/ for each subject. A rule about one call is a claim on
// that function instead. This module is only here for its proofs, and users can't import it.

part laws/corrections, laws/fairness, laws/limits, laws/privacy, laws/saving, laws/tallies

import json
import ./mechanism { Ratio, Reply, count_yeses, ratio_holds, ticket_count }
import ./question { Answer, Question }
import ./report { Report }
import ./respondent { CarryError, Respondent, are_alike, moves_an_option }
import ./spending { Product }
import ./tally { Tally }

pub data Ask { question: Question, answer: Answer, random: List<u8> }
pub data Correction { from: Question, to: Question }

// One call in a series. A law about every series takes a list of these.
pub type Step =
  | single(Ask)
  | form(List<(Question, Answer)>, List<u8>)
  | carry_over(Correction)
  | save_and_load

// Makes the real call, and fails if it's refused.
fn take_step(edit respondent: Respondent, step: Step) {
  match step {
    :single(ask) => _ = respondent.report(ask.question, ask.answer, ask.random)
    :form(form, random) => _ = respondent.report_form(form, random)
    :carry_over(correction) => respondent.carry_over(correction.from, correction.to)
    :save_and_load => {
      proof a_memory_reads_back(respondent)
      respondent = json.decode_saved<Respondent>(json.encode(respondent))
    }
  }
}
