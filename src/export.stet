// The records of a folder's finished interviews.
import io
import system
import ./archive { Archive }
import ./file_names { is_misnamed, looks_like_an_interview, name_of, number_of, numbers_among }
import ./interview { Interview }
import ./links
import ./record

pub data Misnamed { name: Text }

Misnamed is Shown {
  fn text(self) -> LogLine {
    "{system.unquoted_line(@name)} is misnamed, so rename it or move it out of the folder"
  }
}

const records_name = "records.jsonl"

// Writes the records to a file in the folder, and returns how many there are.
pub fn save(archive: Archive) -> Size {
  claim before io.Folder.save(_, _, contents, _, _) {
    last records returned lines and contents == lines.join("")
  }

  claim if succeeds { io.Folder.save returned _ }

  lines = records(archive)
  archive.folder.save(links.follow(archive.folder, records_name), lines.join(""))
  lines.size
}

// Where `save` puts the records, for a message.
pub fn destination(archive: Archive) -> Text {
  has_its_name = archive.has_its_name() catch _ { false }
  folder = archive.opened_as.display()
  if has_its_name {
    "{folder}/{records_name}"
  } else {
    "{records_name} in the folder that was {folder}"
  }
}

// A line for each finished interview. This fails if any file is misnamed or can't be read, since
// an export that left it out would look complete.
pub fn records(archive: Archive) -> List<Text> {
  // No file that's named like an interview is passed over.
  claim if succeeds {
    last io.Folder.list_names returned names and every name in names {
      if looks_like_an_interview(name) {
        any Archive.load(_, number) returned _ { name == name_of(number) }
      }
    }
  }

  // Each interview is loaded once, in order, and the lines are the records of just those loads.
  claim before Archive.load(_, number) {
    last numbers_among returned listed and listed.get(Archive.load.calls.size) == number
  }

  claim if succeeds {
    last io.Folder.list_names returned names
      and last numbers_among(among) returned listed
      and among == names
      and Archive.load.calls.size == listed.size
      and Archive.load never failed
      and result == records_of(listed, Archive.load.calls.map(call => call.result))
  }

  listing = archive.folder.list_names()
  if listing.first_where(name => is_misnamed(name)) is some(name) { fail Misnamed { name } }

  var lines = List<Text>()
  numbers = numbers_among(listing)
  prove every name in listing {
    if looks_like_an_interview(name) {
      number_of(name) is some(number) and numbers.has(number) and name == name_of(number)
    }
  }

  for at, number in numbers {
    invariant Archive.load.calls.size == at and Archive.load never failed
    invariant every done in numbers[..at] { Archive.load(number: done) returned _ }
    invariant lines == records_of(numbers, Archive.load.calls.map(call => call.result))

    if record_of(number, archive.load(number)) is some(line) { lines.push(line) }
  }

  lines
}

spec fn records_of(numbers: [Int], loaded: [Interview?]) -> [Text] {
  at = loaded.size - 1
  if at < 0 { return [] }
  earlier = records_of(numbers, loaded[..at])
  (some(number), some(interview)) = (numbers.get(at), loaded[at]) else return earlier
  if record_of(number, interview) is some(line) { earlier + [line] } else { earlier }
}

fn record_of(number: Int, interview: Interview) -> Text? {
  claim (result is not none) == (interview.finished_at is not none)
  claim if interview.finished_at is some(finished) {
    result == record.line(number, interview.questionnaire.title, finished, interview.route)
  }

  record.line(number, interview.questionnaire.title, try interview.finished_at, interview.route)
}
