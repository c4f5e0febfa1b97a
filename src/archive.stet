// The folder of interviews. Each is a file of its own, which is replaced whole at every change.
import io
import json { Json }
import ./interview { Interview }
import ./parser
import ./record
import ./sheet { Sheet }

// The questionnaire's text is saved too, so that editing its file can't change what an answer
// meant.
data Saved { questionnaire: Text, sheet: Sheet, finished_at: Moment? }
Saved is Json { is_saved = true }

pub data Damaged { number: Int }

Damaged is Shown {
  fn text(self) -> LogLine { "interview-{@number}.json is damaged" }
}

// The folder's memory of the highest number that it has given out, which outlasts that interview's
// file.
data Counter { last_number: InterviewNumber }
Counter is Json { is_saved = true }

type InterviewNumber = Int where it > 0

pub data DamagedCounter {}

DamagedCounter is Shown {
  fn text(self) -> LogLine { "counter.json is damaged" }
}

pub type Archive { folder: Path }

pub fn Archive.new(take folder: Path) -> Archive { Archive { folder } }

fn Archive.path(self, number: Int) -> Path { "{@folder}/interview-{number}.json" }

fn Archive.counter_path(self) -> Path { "{@folder}/counter.json" }

// The numbers of the interviews in the folder, in order.
pub fn Archive.numbers(self) -> List<Int> {
  claim if succeeds {
    every at in 1..result.size { result[at - 1] < result[at] }
  }

  claim if succeeds {
    last io.list_names returned names and every number: Int {
      result.has(number) == names.any(name => number_of(name) == number)
    }
  }

  var numbers = io.list_names(@folder).filter_map(name => number_of(name)).sorted()

  // A file that a run replaces while an export is listing the folder may be listed twice.
  numbers.dedup()
  numbers
}

fn number_of(file_name: Str) -> Int? {
  claim every number: Int {
    (result == number) == (number > 0 and file_name == "interview-{number}.json")
  }

  number = try file_name.trim_prefix("interview-").trim_suffix(".json").to_int()
  if number > 0 and file_name == "interview-{number}.json" { number } else { none }
}

// Saves an interview under a new number, which it returns. The caller has to hold the folder's
// lock.
pub fn Archive.add(self, interview: Interview) -> Int {
  claim if succeeds {
    last Archive.last_number returned remembered
      and last Archive.numbers returned listed
      and result == max(remembered, listed.last() else 0) + 1
      and every number in listed { number < result }
  }

  // A number is remembered before it's used, so a crash can pass over one, but can't repeat it.
  claim before io.save_new(path, _, _) {
    last Archive.remember(_, number) returned _ and path == @path(number)
  }

  claim if succeeds {
    last Archive.remember(_, number) returned _ and number == result and io.save_new returned _
  }

  remembered = @last_number()
  highest = max(remembered, @numbers().last() else 0)
  number = highest.checked_add(1) else fail io.error(
    if highest == remembered { @counter_path() } else { @path(highest) },
    :too_large,
  )

  @remember(number)
  io.save_new(@path(number), encode(interview))
  number
}

// This is 0 if the folder has no counter. A link to one that's missing is a failure.
fn Archive.last_number(self) -> Int {
  if not io.exists(@counter_path()) { return 0 }
  contents = io.read(@counter_path())
  counter = json.decode_saved<Counter>(contents) catch _ { fail DamagedCounter {} }
  counter.last_number
}

fn Archive.remember(self, number: InterviewNumber) {
  claim if succeeds {
    any io.save(path, contents, durable) returned _ {
      path == @counter_path()
        and contents == json.encode(Counter { last_number: number })
        and durable
    }
  }

  io.save(@counter_path(), json.encode(Counter { last_number: number }))
}

pub fn Archive.save(self, number: Int, interview: Interview) {
  claim if succeeds {
    any io.save(path, contents, _) returned _ {
      path == @path(number) and contents == encode(interview)
    }
  }

  io.save(@path(number), encode(interview))
}

fn encode(interview: Interview) -> Text {
  json.encode(Saved {
    questionnaire: interview.questionnaire.source,
    sheet: interview.sheet,
    finished_at: interview.finished_at,
  })
}

pub fn Archive.load(self, number: Int) -> Interview {
  claim if succeeds {
    any io.read(path, _) returned contents {
      path == @path(number) and decode(contents) is some(saved) and identical(saved, result)
    }
  }

  contents = io.read(@path(number))
  decode(contents) else fail Damaged { number }
}

fn decode(contents: [u8]) -> Interview? {
  saved = json.decode_saved<Saved>(contents) catch _ { return none }
  questionnaire = parser.parse(saved.questionnaire, is_strict: false) catch _ { return none }
  Interview.resume(questionnaire, saved.sheet, saved.finished_at)
}

// An interview that's read back has the same answers, shelved or not, and is finished if it was.
pub proof fn reads_back(interview: Interview) {
  claim if decode(encode(interview).bytes) is some(resumed) {
    resumed.sheet == interview.sheet and resumed.finished_at == interview.finished_at
  }
}

// Writes the records to a file in the folder, and returns its path and how many there are.
pub fn Archive.export(self) -> (Path, Size) {
  claim before io.save(_, contents, _) {
    last Archive.records returned lines and contents == lines.join("")
  }

  claim if succeeds { io.save returned _ }

  lines = @records()
  path: Path = "{@folder}/records.jsonl"
  io.save(path, lines.join(""))
  (path, lines.size)
}

// A line for each finished interview. This fails if any file can't be read, since an export that
// left it out would look complete.
pub fn Archive.records(self) -> List<Text> {
  // Each interview is loaded once, in order, and the lines are the records of just those loads.
  claim before Archive.load(_, number) {
    last Archive.numbers returned listed and listed.get(Archive.load.calls.size) == number
  }

  claim if succeeds {
    last Archive.numbers returned listed
      and Archive.load.calls.size == listed.size
      and Archive.load never failed
      and result == records_of(listed, Archive.load.calls.map(call => call.result))
  }

  var lines = List<Text>()
  numbers = @numbers()
  for at, number in numbers {
    invariant Archive.load.calls.size == at and Archive.load never failed
    invariant lines == records_of(numbers, Archive.load.calls.map(call => call.result))

    if record_of(number, @load(number)) is some(line) { lines.push(line) }
  }

  lines
}

spec fn records_of(numbers: [Int], loaded: [Interview?]) -> [Text] {
  at = loaded.size - 1
  if at < 0 { return [] }
  earlier = records_of(numbers, loaded[..at])
  (some(number), some(interview)) = (numbers.get(at), loaded[at]) else return earlier
  if record_of(number, interview) is some(line) { earlier + [line] } else { earlier }
}

fn record_of(number: Int, interview: Interview) -> Text? {
  claim (result is not none) == (interview.finished_at is not none)
  claim if interview.finished_at is some(finished) {
    result == record.line(number, interview.questionnaire.title, finished, interview.route)
  }

  record.line(number, interview.questionnaire.title, try interview.finished_at, interview.route)
}
