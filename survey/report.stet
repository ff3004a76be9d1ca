import json { Json }
import ./mechanism { Reply }

// All that leaves a respondent's device.
pub data Report is Json {
  // The fingerprint of the question that this answers.
  fingerprint: Text,
  reply: Reply,
}
