import file_details
import io
import system { FakeDisk }
import ./desk { launch }
import ./helpers { data_folder, single_spaced, two_cars }
import ./keys { down, enter, escape, finish_anyway, page_up, refuse, up }

with Fs, Disk, FileInfo, FileControl = FakeDisk.new()

test "interviews are listed as suspended or finished" {
  expect launch().press(enter).contains("There are none yet")
  screen = single_spaced(launch().press("nAnn{enter}{escape}nBo{enter}{finish_anyway}"))
  expect screen.contains("1 Suspended 3 Ann") and screen.contains("2 Finished 3 Bo")
  expect screen.contains("Interview 2 is finished.")
}

test "a resumed interview opens at its first gap, with the questionnaire that it began with" {
  launch().press("nAnn{enter}40{enter}yFiat{enter}")
  edited = `survey "Other" text pet "Any pets?"`
  expect single_spaced(launch(edited).press(enter)).contains("Which cars does it have? │ │ 1. Fiat")
  expect launch(edited).press("n").contains("Any pets?")
}

test "a damaged interview is left alone, and doesn't hold up the others" {
  data_folder().save(1, two_cars())
  io.save("data/interview-2.json", "oops")
  screen = single_spaced(launch().press("{down}{enter}"))
  expect screen.contains("2 Unreadable") and screen.contains("interview-2.json is damaged")
  expect launch().press("e").contains("Nothing was exported: interview-2.json is damaged")
  expect launch().press("n").contains("interview 3")
  expect io.read_text("data/interview-2.json") == "oops"
}

test "e exports the finished interviews, and leaves out one that has been reopened" {
  expect launch()
    .press("nAnn{enter}{finish_anyway}nBo{enter}{finish_anyway}e")
    .contains("Exported 2 records to data/records.jsonl")
  expect launch().press("{enter}{up}Anna{enter}").contains("Reopened")
  expect launch().press("e").contains("Exported 1 record ")
  records = io.read_text("data/records.jsonl")
  expect records.contains("Bo") and not records.contains("Ann")
}

test "when a file has taken the last number, no interview is started, and the screen says so" {
  data_folder().save(Int.max_value(), two_cars())
  expect launch().press("n").contains("Can't start an interview")
}

test "when the counter has reached the last number, the screen names it" {
  io.make_folders("data")
  io.save("data/counter.json", "\{\"last_number\":{Int.max_value()}}")
  expect launch().press("n").contains(`Can't start an interview: "data/counter.json"`)
}

test "a damaged counter stops new interviews, and the others can be changed and exported" {
  launch().press("nAnn{enter}{finish_anyway}")
  damaged = each(
    "",
    "oops",
    "\{}",
    `{"last_number":1`,
    `{"last_number":0}`,
    `{"last_number":-1}`,
    `{"last_number":1.5}`,
    `{"last_number":99999999999999999999}`,
  )
  io.save("data/counter.json", damaged)
  expect launch().press("n").contains("Can't start an interview: counter.json is damaged")
  expect data_folder().numbers() == [1] and io.read_text("data/counter.json") == damaged

  expect launch().press("{enter}{up}Anna{enter}{finish_anyway}e").contains("Exported 1 record ")
  expect io.read_text("data/records.jsonl").contains("Anna")
}

type Obstacle = denied | folder | broken_link

test "a counter that can't be opened isn't taken for a missing one" {
  launch().press("nAnn{enter}")
  obstacle = each(Obstacle.all)
  if obstacle is not :denied { io.remove("data/counter.json") }
  match obstacle {
    :denied => file_details.chmod("data/counter.json", 0)
    :folder => io.make_folders("data/counter.json")
    :broken_link => file_details.make_symlink("lost.json", "data/counter.json")
  }

  expect launch().press("n").contains(`Can't start an interview: "data/counter.json"`)
  expect data_folder().numbers() == [1]
}

test "a file may be a link to another inside the folder, but not to one outside" {
  launch().press("nAnn{enter}{finish_anyway}e")
  io.make_folders("data/kept")
  for name in ["interview-1.json", "counter.json", "records.jsonl"] {
    io.rename("data/{name}", "data/kept/{name}")
    file_details.make_symlink_below(io.Folder.open_to_edit("data"), name, "kept/{name}")
  }

  expect launch().press("nBo{enter}{finish_anyway}e").contains("Exported 2 records")
  expect io.read_text("data/kept/counter.json") == `{"last_number":2}`
  expect io.read_text("data/kept/records.jsonl").contains("Bo")
  expect launch().press("{enter}{refuse}").contains("Not recorded")

  io.rename("data/interview-2.json", "outside.json")
  file_details.make_symlink("../outside.json", "data/interview-2.json")
  expect launch().press("e").contains(`Nothing was exported: "data/interview-2.json": access is`)
}

test "when a file has taken the last id, no item is added, and the screen says so" {
  launch().press("nAnn{enter}40{enter}y")
  saved = io.read_text("data/interview-1.json")
  io.save("data/interview-1.json", saved.replace(`"next_id":0`, "\"next_id\":{Size.largest()}"))
  expect launch().press("{enter}Fiat{enter}").contains("This interview can't take any more items.")
}

// Where each number stands in a saved file, outside its texts, as the offset of its first digit.
fn number_offsets(saved: Str) -> List<Int> {
  List.filled_by(saved.size, at => at).filter(at => {
    at > 0 and saved[at].is_digit() and saved[at - 1] is ':' | '[' | ','
  })
}

test "whichever number in the folder is set to an extreme, using it doesn't panic" {
  set_time_limit(120s)
  data_folder().save(1, two_cars())
  saved = io.read_text("data/interview-1.json")
  io.remove("data/interview-1.json")

  extreme = each(Int.min_value(), -1, 0, Size.largest() - 1, Size.largest(), Int.max_value() - 1)
  at = each(number_offsets(saved))
  edited = "{saved[..at]}{extreme}{saved[saved.skip(at, ascii_set("0123456789"))..]}"
  io.save("data/interview-{max(extreme, 1)}.json", edited)

  // If it opens, this goes to the list of cars, adds two and finishes. Then it starts two more.
  launch().press("{enter}{page_up}{up}Mini{enter}Kia{enter}{enter}{finish_anyway}")
  launch().press("en{escape}n")
  expect launch().press("").contains("Suspended")
}
