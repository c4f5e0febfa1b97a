import json
import system { FakeDisk }
import ./helpers { choice, data_folder, find, finished_interview, give, give_list, two_cars }

with Fs, Disk, FileInfo, FileControl = FakeDisk.new()

test "shelved answers are still there after a suspension" {
  archive = data_folder()
  var interview = two_cars()
  give(edit interview, "has_car", choice("no"))
  archive.save(1, interview)

  var resumed = archive.load(1)
  expect resumed.route.steps == interview.route.steps
  give(edit resumed, "has_car", choice("yes"))
  expect resumed.route.steps == two_cars().route.steps
}

test "a deleted item's id isn't used again after a suspension" {
  archive = data_folder()
  var interview = two_cars()
  interview.change_list(find(interview, "drivers/Fiat"), :delete(2))
  archive.save(1, interview)

  var resumed = archive.load(1)
  give_list(edit resumed, "drivers/Fiat", ["Bo"])
  expect resumed.items(find(resumed, "drivers/Fiat"))[0].id == 3
}

test "a file in which two items have the same id is damaged, since they'd share their answers" {
  archive = data_folder()
  archive.save(1, finished_interview())

  // This gives the Fiat's id to the other car, or to its driver.
  was = each(`"id":1,`, `"id":2,`)
  io.save("data/interview-1.json", io.read_text("data/interview-1.json").replace(was, `"id":0,`))
  expect archive.load(1) fails Damaged { number: 1 }
}

test "an interview that began with a stray backslash or brace keeps its route" {
  archive = data_folder()
  source = `survey "Old" text unit "Unit?" if unit = "H\R" { text why "Why {unit|{it}}?" }`
  io.save(
    "data/interview-1.json",
    `{"questionnaire":`
      + json.encode(source)
      + `,"sheet":{"entries":[`
      + `[{"question":"unit","items":[]},{"reply":{"answered":{"text":"HR"}},"items":[]}]`
      + `],"next_id":0}}`,
  )
  expect archive.load(1).route.steps[1].status == :unanswered
}

test "a file from before there were multi questions keeps each answer with its item" {
  saved = `{"questionnaire":"survey \"Cars\" list cars \"?\" for car in cars { text why \"?\" }",`
    + `"sheet":{"entries":[[{"question":"cars","items":[]},`
    + `{"reply":{"answered":"listed"},"items":[{"id":1,"name":"Saab"}]}],`
    + `[{"question":"why","items":[1]},{"reply":"refused","items":[]}]],"next_id":2}}`
  interview = decode(saved) else panic("it's read")
  expect interview.route.steps[find(interview, "why/Saab")].status == :refused
  expect decode(encode(interview))?.sheet == interview.sheet
}
