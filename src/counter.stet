// A folder's memory of the highest number that it has given out, which outlasts that interview's
// file.
import io
import json { Json }
import ./links

data Counter { last_number: InterviewNumber }
Counter is Json { is_saved = true }

pub type InterviewNumber = Int where it > 0

pub data Damaged {}

Damaged is Shown {
  fn text(self) -> LogLine { "counter.json is damaged" }
}

pub const file_name = "counter.json"

// This is 0 if the folder has no counter. A link to one that's missing is a failure.
pub fn last_number(folder: io.Folder) -> Int {
  if not folder.exists(file_name) { return 0 }
  contents = folder.read(links.follow(folder, file_name))
  counter = json.decode_saved<Counter>(contents) catch _ { fail Damaged {} }
  counter.last_number
}

pub fn remember(folder: io.Folder, number: InterviewNumber) {
  claim if succeeds {
    any io.Folder.save(_, path, contents, _, durable) returned _ {
      last links.follow(_, name) returned located
        and name == file_name
        and path == located
        and contents == json.encode(Counter { last_number: number })
        and durable
    }
  }

  folder.save(links.follow(folder, file_name), json.encode(Counter { last_number: number }))
}
