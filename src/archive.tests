import file_details
import json
import system { FakeDisk }
import ./helpers { choice, data_folder, find, give, give_list, two_cars }

with Fs, Disk, FileInfo, FileControl = FakeDisk.new()

fn finished() -> Interview {
  var interview = two_cars()
  interview.finish(Moment.epoch())
  interview
}

test "shelved answers are still there after a suspension" {
  archive = data_folder()
  var interview = two_cars()
  give(edit interview, "has_car", choice("no"))
  archive.save(1, interview)

  var resumed = archive.load(1)
  expect resumed.route.steps == interview.route.steps
  give(edit resumed, "has_car", choice("yes"))
  expect resumed.route.steps == two_cars().route.steps
}

test "a deleted item's id isn't used again after a suspension" {
  archive = data_folder()
  var interview = two_cars()
  interview.change_list(find(interview, "drivers/Fiat"), :delete(2))
  archive.save(1, interview)

  var resumed = archive.load(1)
  give_list(edit resumed, "drivers/Fiat", ["Bo"])
  expect resumed.items(find(resumed, "drivers/Fiat"))[0].id == 3
}

test "finished interviews are exported once each, in order, and others aren't" {
  archive = data_folder()
  archive.save(10, finished())
  archive.save(3, two_cars())
  archive.save(2, finished())
  io.copy_file("data/interview-2.json", "data/interview-2.json.bak")
  expect archive.records().map(line => json.parse(line).at("interview").int()) == [2, 10]
}

test "a file that's named like an interview is exported, or else stops the export" {
  start = each("interview-", "Interview-", "INTERVIEW-")
  middle = each("2", "02", "0", "-2", "+2", "", "2 (1)", "two", "2.json", "٢", "9".repeat(20))
  name = start + middle + each(".json", ".Json", ".JSON")
  archive = data_folder()
  archive.save(1, finished())
  io.copy_file("data/interview-1.json", "data/{name}")
  outcome = ("{archive.export()} records") catch _ { "stopped" }
  expect outcome == if name == "interview-2.json" { "2 records" } else { "stopped" }
  expect io.exists("data/records.jsonl") == (name == "interview-2.json")
}

test "the records can be read from a folder that can't be written" {
  data_folder().save(1, finished())
  file_details.chmod("data", 0o500)
  expect Archive.new("data").records().size == 1
}

test "a file that's damaged or doesn't fit its questionnaire stops the export" {
  archive = data_folder()
  archive.save(1, finished())
  (was, now) = each(
    (`"next_id":3`, `"next_id":2`),
    (`{"number":40}`, `{"number":4}`),
    (`{"choice":"diesel"}`, `{"choice":"coal"}`),
    (`"question":"age"`, `"question":"height"`),
    (`"about":[1]`, `"about":["1"]`),
    ("yesno has_car", "maybe has_car"),
    (`"sheet":{`, `"sheet":`),
  )
  io.save("data/interview-1.json", io.read_text("data/interview-1.json").replace(was, now))
  expect archive.records() fails Damaged { number: 1 }
}

test "a file in which two items have the same id is damaged, since they'd share their answers" {
  archive = data_folder()
  archive.save(1, finished())

  // This gives the Fiat's id to the other car, or to its driver.
  was = each(`"id":1,`, `"id":2,`)
  io.save("data/interview-1.json", io.read_text("data/interview-1.json").replace(was, `"id":0,`))
  expect archive.load(1) fails Damaged { number: 1 }
}

test "an interview that began with a stray backslash or brace keeps its route" {
  archive = data_folder()
  source = `survey "Old" text unit "Unit?" if unit = "H\R" { text why "Why {unit|{it}}?" }`
  io.save(
    "data/interview-1.json",
    `{"questionnaire":`
      + json.encode(source)
      + `,"sheet":{"entries":[`
      + `[{"question":"unit","items":[]},{"reply":{"answered":{"text":"HR"}},"items":[]}]`
      + `],"next_id":0}}`,
  )
  expect archive.load(1).route.steps[1].status == :unanswered
}

test "a file from before there were multi questions keeps each answer with its item" {
  saved = `{"questionnaire":"survey \"Cars\" list cars \"?\" for car in cars { text why \"?\" }",`
    + `"sheet":{"entries":[[{"question":"cars","items":[]},`
    + `{"reply":{"answered":"listed"},"items":[{"id":1,"name":"Saab"}]}],`
    + `[{"question":"why","items":[1]},{"reply":"refused","items":[]}]],"next_id":2}}`
  interview = decode(saved) else panic("it's read")
  expect interview.route.steps[find(interview, "why/Saab")].status == :refused
  expect decode(encode(interview))?.sheet == interview.sheet
}
