import file_details
import json
import system { FakeDisk }
import ./archive { Damaged }
import ./helpers { data_folder, finished_interview, two_cars }

with Fs, Disk, FileInfo, FileControl = FakeDisk.new()

test "finished interviews are exported once each, in order, and others aren't" {
  archive = data_folder()
  archive.save(10, finished_interview())
  archive.save(3, two_cars())
  archive.save(2, finished_interview())
  io.copy_file("data/interview-2.json", "data/interview-2.json.bak")
  expect records(archive).map(line => json.parse(line).at("interview").int()) == [2, 10]
}

test "a file that's named like an interview is exported, or else stops the export" {
  start = each("interview-", "Interview-", "INTERVIEW-")
  middle = each("2", "02", "0", "-2", "+2", "", "2 (1)", "two", "2.json", "٢", "9".repeat(20))
  name = start + middle + each(".json", ".Json", ".JSON")
  archive = data_folder()
  archive.save(1, finished_interview())
  io.copy_file("data/interview-1.json", "data/{name}")
  outcome = ("{save(archive)} records") catch _ { "stopped" }
  expect outcome == if name == "interview-2.json" { "2 records" } else { "stopped" }
  expect io.exists("data/records.jsonl") == (name == "interview-2.json")
}

test "the records can be read from a folder that can't be written" {
  data_folder().save(1, finished_interview())
  file_details.chmod("data", 0o500)
  expect records(Archive.new("data")).size == 1
}

test "a file that's damaged or doesn't fit its questionnaire stops the export" {
  archive = data_folder()
  archive.save(1, finished_interview())
  (was, now) = each(
    (`"next_id":3`, `"next_id":2`),
    (`{"number":40}`, `{"number":4}`),
    (`{"choice":"diesel"}`, `{"choice":"coal"}`),
    (`"question":"age"`, `"question":"height"`),
    (`"about":[1]`, `"about":["1"]`),
    ("yesno has_car", "maybe has_car"),
    (`"sheet":{`, `"sheet":`),
  )
  io.save("data/interview-1.json", io.read_text("data/interview-1.json").replace(was, now))
  expect records(archive) fails Damaged { number: 1 }
}
