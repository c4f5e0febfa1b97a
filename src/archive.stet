// The folder of interviews. Each is a file of its own, which is replaced whole at every change.
import io
import system
import ./counter
import ./file_names { is_misnamed, looks_like_an_interview, name_of, number_of, numbers_among }
import ./interview { Interview }
import ./links
import ./record
import ./saved_interview { decode, encode }

pub data Damaged { number: Int }

Damaged is Shown {
  fn text(self) -> LogLine { "{system.unquoted_line(name_of(@number))} is damaged" }
}

pub data Misnamed { name: Text }

Misnamed is Shown {
  fn text(self) -> LogLine {
    "{system.unquoted_line(@name)} is misnamed, so rename it or move it out of the folder"
  }
}

const records_name = "records.jsonl"

// The folder is kept open, since it may be renamed and another may take its name. So `opened_as` is
// only for messages.
pub type Archive { folder: io.Folder, opened_as: Path }

pub fn Archive.new(take path: Path) -> Archive {
  Archive { folder: io.Folder.open_to_edit(path), opened_as: path }
}

// Fails with :busy if another run has the lock.
pub fn Archive.lock(self) -> io.Lock { @folder.lock(0s) }

// The numbers of the interviews in the folder, in order.
pub fn Archive.numbers(self) -> List<Int> {
  claim if succeeds {
    last io.Folder.list_names returned names and result == numbers_among(names)
  }

  numbers_among(@folder.list_names())
}

// Saves an interview under a new number, which it returns. The caller has to hold the folder's
// lock.
pub fn Archive.add(self, interview: Interview) -> Int {
  claim if succeeds {
    last counter.last_number returned remembered
      and last Archive.numbers returned listed
      and result == max(remembered, listed.last() else 0) + 1
      and every number in listed { number < result }
  }

  // A number is remembered before it's used, so a crash can pass over one, but can't repeat it.
  claim before io.Folder.save_new(_, path, _, _, _) {
    last counter.remember(_, number) returned _ and path == name_of(number)
  }

  claim if succeeds {
    last counter.remember(_, number) returned _
      and number == result
      and io.Folder.save_new returned _
  }

  remembered = counter.last_number(@folder)
  highest = max(remembered, @numbers().last() else 0)
  number = highest.checked_add(1) else fail @folder.error(
    if highest == remembered { counter.file_name } else { name_of(highest) },
    :too_large,
  )

  counter.remember(@folder, number)
  @folder.save_new(name_of(number), encode(interview))
  number
}

pub fn Archive.save(self, number: Int, interview: Interview) {
  claim if succeeds {
    any io.Folder.save(_, path, contents, _, _) returned _ {
      path == name_of(number) and contents == encode(interview)
    }
  }

  // This follows no link, since one could lead to another interview.
  @folder.save(name_of(number), encode(interview))
}

pub fn Archive.load(self, number: Int) -> Interview {
  claim if succeeds {
    any io.Folder.read(_, path, _) returned contents {
      last links.follow(_, name) returned located
        and name == name_of(number)
        and path == located
        and decode(contents) is some(saved)
        and identical(saved, result)
    }
  }

  contents = @folder.read(links.follow(@folder, name_of(number)))
  decode(contents) else fail Damaged { number }
}

// Writes the records to a file in the folder, and returns how many there are.
pub fn Archive.export(self) -> Size {
  claim before io.Folder.save(_, _, contents, _, _) {
    last Archive.records returned lines and contents == lines.join("")
  }

  claim if succeeds { io.Folder.save returned _ }

  lines = @records()
  @folder.save(links.follow(@folder, records_name), lines.join(""))
  lines.size
}

// Where `export` puts the records, for a message.
pub fn Archive.export_place(self) -> Text {
  has_its_name = @has_its_name() catch _ { false }
  folder = @opened_as.display()
  if has_its_name {
    "{folder}/{records_name}"
  } else {
    "{records_name} in the folder that was {folder}"
  }
}

fn Archive.has_its_name(self) -> Bool {
  io.stat(@opened_as) is some(named) and @folder.stat() is some(own) and named.is_same_file(own)
}

// A line for each finished interview. This fails if any file is misnamed or can't be read, since
// an export that left it out would look complete.
pub fn Archive.records(self) -> List<Text> {
  // No file that's named like an interview is passed over.
  claim if succeeds {
    last io.Folder.list_names returned names and every name in names {
      if looks_like_an_interview(name) {
        any Archive.load(_, number) returned _ { name == name_of(number) }
      }
    }
  }

  // Each interview is loaded once, in order, and the lines are the records of just those loads.
  claim before Archive.load(_, number) {
    last numbers_among returned listed and listed.get(Archive.load.calls.size) == number
  }

  claim if succeeds {
    last io.Folder.list_names returned names
      and last numbers_among(among) returned listed
      and among == names
      and Archive.load.calls.size == listed.size
      and Archive.load never failed
      and result == records_of(listed, Archive.load.calls.map(call => call.result))
  }

  listing = @folder.list_names()
  if listing.first_where(name => is_misnamed(name)) is some(name) { fail Misnamed { name } }

  var lines = List<Text>()
  numbers = numbers_among(listing)
  prove every name in listing {
    if looks_like_an_interview(name) {
      number_of(name) is some(number) and numbers.has(number) and name == name_of(number)
    }
  }

  for at, number in numbers {
    invariant Archive.load.calls.size == at and Archive.load never failed
    invariant every done in numbers[..at] { Archive.load(number: done) returned _ }
    invariant lines == records_of(numbers, Archive.load.calls.map(call => call.result))

    if record_of(number, @load(number)) is some(line) { lines.push(line) }
  }

  lines
}

spec fn records_of(numbers: [Int], loaded: [Interview?]) -> [Text] {
  at = loaded.size - 1
  if at < 0 { return [] }
  earlier = records_of(numbers, loaded[..at])
  (some(number), some(interview)) = (numbers.get(at), loaded[at]) else return earlier
  if record_of(number, interview) is some(line) { earlier + [line] } else { earlier }
}

fn record_of(number: Int, interview: Interview) -> Text? {
  claim (result is not none) == (interview.finished_at is not none)
  claim if interview.finished_at is some(finished) {
    result == record.line(number, interview.questionnaire.title, finished, interview.route)
  }

  record.line(number, interview.questionnaire.title, try interview.finished_at, interview.route)
}
