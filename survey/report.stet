import ./mechanism { Reply }

// All that leaves a respondent's device.
pub data Report {
  // The fingerprint of the question that this answers.
  fingerprint: Text,
  reply: Reply,
}
