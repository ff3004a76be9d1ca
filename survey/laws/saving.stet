// A memory and a report come back from JSON as they were.

part of proved

// A memory that was just saved is never refused, and loads as it was. So a device that restarts
// still repeats its reports.
pub proof fn a_memory_reads_back(respondent: Respondent) {
  claim if json.encode(respondent) returns saved {
    json.decode_saved<Respondent>(saved) returns loaded and json.is_copy(loaded, respondent)
  }

  // A program that skips unknown names gets the same.
  claim if json.encode(respondent) returns saved {
    if json.try_decode<Respondent>(saved) returns loaded { json.is_copy(loaded, respondent) }
  }
}

pub proof fn a_report_reads_back(report: Report) {
  claim json.try_decode<Report>(json.encode(report)) == report
}
