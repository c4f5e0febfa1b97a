// What's in an interview's file.
import json { Json }
import ./interview { Interview }
import ./parser
import ./sheet { Sheet }

// The questionnaire's text is saved too, so that editing its file can't change what an answer
// meant.
data Saved { questionnaire: Text, sheet: Sheet, finished_at: Moment? }
Saved is Json { is_saved = true }

pub fn encode(interview: Interview) -> Text {
  json.encode(Saved {
    questionnaire: interview.questionnaire.source,
    sheet: interview.sheet,
    finished_at: interview.finished_at,
  })
}

pub fn decode(contents: [u8]) -> Interview? {
  saved = json.decode_saved<Saved>(contents) catch _ { return none }
  questionnaire = parser.parse(saved.questionnaire, is_strict: false) catch _ { return none }
  Interview.resume(questionnaire, saved.sheet, saved.finished_at)
}

// An interview that's read back has the same answers, shelved or not, and is finished if it was.
pub proof fn reads_back(interview: Interview) {
  claim if decode(encode(interview).bytes) is some(resumed) {
    resumed.sheet == interview.sheet and resumed.finished_at == interview.finished_at
  }
}
