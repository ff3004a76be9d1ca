// A memory and a report come back from JSON as they were.

part of proved

// Saving and loading loses nothing, so a device that restarts still repeats its reports.
pub proof fn a_memory_reads_back(respondent: Respondent) {
  claim if json.encode(respondent) returns saved {
    if json.try_decode<Respondent>(saved) returns loaded { json.is_copy(loaded, respondent) }
  }

  claim if json.encode(respondent) returns saved {
    if json.decode_saved<Respondent>(saved) returns loaded { json.is_copy(loaded, respondent) }
  }
}

// Being strict about names never locks a person out of a memory that was just saved.
pub fn a_saved_memory_is_never_refused(respondent: Respondent) {
  claim succeeds

  _ = json.decode_saved<Respondent>(json.encode(respondent))
}

pub proof fn a_report_reads_back(report: Report) {
  claim json.try_decode<Report>(json.encode(report)) == report
}
