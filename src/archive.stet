// The folder of interviews. Each is a file of its own, which is replaced whole at every change.
import io
import json { Json }
import ./interview { Interview }
import ./parser
import ./record
import ./sheet { Sheet }

// The questionnaire's text is saved too, so that editing its file can't change what an answer
// meant.
data Saved { questionnaire: Text, sheet: Sheet, finished_at: Moment? }
Saved is Json { is_saved = true }

pub data Damaged { number: Int }

Damaged is Shown {
  fn text(self) -> LogLine { "interview-{@number}.json is damaged" }
}

pub type Archive { folder: Path }

pub fn Archive.new(take folder: Path) -> Archive { Archive { folder } }

fn Archive.path(self, number: Int) -> Path { "{@folder}/interview-{number}.json" }

// The numbers of the interviews in the folder, in order.
pub fn Archive.numbers(self) -> List<Int> {
  io.list_names(@folder).filter_map(name => number_of(name)).sorted()
}

fn number_of(file_name: Str) -> Int? {
  number = try file_name.trim_prefix("interview-").trim_suffix(".json").to_int()
  if number > 0 and file_name == "interview-{number}.json" { number } else { none }
}

// Saves an interview under a new number, which it returns.
pub fn Archive.add(self, interview: Interview) -> Int {
  number = (@numbers().last() else 0) + 1
  io.save_new(@path(number), encode(interview))
  number
}

pub fn Archive.save(self, number: Int, interview: Interview) {
  io.save(@path(number), encode(interview))
}

fn encode(interview: Interview) -> Text {
  json.encode(Saved {
    questionnaire: interview.questionnaire.source,
    sheet: interview.sheet,
    finished_at: interview.finished_at,
  })
}

pub fn Archive.load(self, number: Int) -> Interview {
  contents = io.read(@path(number))
  decode(contents) else fail Damaged { number }
}

fn decode(contents: [u8]) -> Interview? {
  saved = json.decode_saved<Saved>(contents) catch _ { return none }
  questionnaire = parser.parse(saved.questionnaire) catch _ { return none }
  Interview.resume(questionnaire, saved.sheet, saved.finished_at)
}

// Writes the records to a file in the folder, and returns its path and how many there are.
pub fn Archive.export(self) -> (Path, Size) {
  lines = @records()
  path: Path = "{@folder}/records.jsonl"
  io.save(path, lines.join(""))
  (path, lines.size)
}

// A line for each finished interview. This fails if any file can't be read, since an export that
// left it out would look complete.
pub fn Archive.records(self) -> List<Text> {
  var lines = List<Text>()
  for number in @numbers() {
    interview = @load(number)
    finished = interview.finished_at else continue
    lines.push(record.line(number, interview.questionnaire.title, finished, interview.route))
  }

  lines
}
