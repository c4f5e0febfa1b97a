// These tests run the real main on a simulated machine.
import file_details
import io
import json
import tasks
import extra/tui
import server/scenarios {
  CommandResult, HostProcess, becomes_true, main_host, read_file, remove_file, run_command,
  start_command, write_file,
}
import ./helpers { cars_survey, cities_survey, options_on, people_survey, sample, single_spaced }
import ./keys {
  alt, enter, escape, finish_anyway, interrupt, left_arrow, line_end, line_start, page_up, refuse,
  up,
}

fn with_machine(scene: fn()) {
  files = [("travel", sample), ("cars", cars_survey), ("broken", "survey \"A\"\nif x = 1 \{ }")]
  scenarios.run(main, autostart: false, files: files.map(x => (x.0, x.1.bytes)), scene)
}

fn start(survey: Str = "travel") -> HostProcess {
  start_command("run {survey} data", has_terminal: true)
}

fn screen(app: HostProcess) -> Text {
  var pane = tui.Pane.new(80, 24, 0)
  _ = pane.push(app.terminal_output().bytes)
  pane.frame(0).text()
}

// Types the keys, and waits for the screen to show the text.
fn press(app: HostProcess, keys: Str, expected: Str) {
  app.type_text(keys)
  expect becomes_true(5s, () => screen(app).contains(expected))
}

test "an answer that was shown is there after a kill" with scenarios {
  with_machine(() => {
    first = start()
    press(first, "nAnn{enter}", "How old are you, Ann?")
    first.signal(:kill)
    _ = first.wait_for_exit(5s)

    second = start()
    press(second, enter, "How old are you, Ann?")
    press(second, escape, "Interview 1 is suspended.")
    second.type_text("q")
    expect second.wait_for_exit(5s) == 0
  })
}

test "after a kill, each person is offered their own ticks" with scenarios {
  with_machine(() => {
    write_file("people", people_survey)
    first = start("people")
    press(first, "nAnn{enter}Bo{enter}{enter}12{enter}23{enter}1", "│ Which does Bo use most?")
    first.signal(:kill)
    _ = first.wait_for_exit(5s)

    second = start("people")
    press(second, enter, "│ Which does Bo use most?")
    expect options_on(screen(second)) == "1 Bus, 2 Bicycle"
    press(second, "1{enter}", "Interview 1 is finished.")
    expect run_command("export data").stdout.ends_with(
      `{"question":"most","about":[{"item":"Ann","number":1}],"status":"answered","value":"car"},`
        + `{"question":"most","about":[{"item":"Bo","number":2}],"status":"answered","value":"bus"}`
        + "]}\n"
    )
  })
}

test "going back a word with Alt-B doesn't erase what's typed" with scenarios {
  with_machine(() => {
    app = start()
    press(app, "nAnn Lee", "> Ann Lee")
    press(app, "{alt}bMay {enter}", "How old are you, Ann May Lee?")
  })
}

test "no key that's pressed with Alt drops what's typed, or leaves the question" with scenarios {
  with_machine(() => {
    app = start()
    press(app, "nAnn ", "> Ann")
    for key in List.filled_by(96, at => "{Char(u8(32 + at))}") + [enter, left_arrow] {
      // The last word is there for Alt-Backspace, and Ctrl-E goes back to the end.
      app.type_text("{line_end} Lee{alt}{key}")
      _ = tasks.sleep(1s)
      press(app, line_start, "> Ann ")
    }
  })
}

test "a second run on the same folder is refused, and Ctrl-C ends the first" with scenarios {
  with_machine(() => {
    first = start()
    press(first, "n", "first name")
    expect run_command("run travel data")
      == CommandResult { exit_code: 1, stderr: "interviewer: \"data\" is in use by another run\n" }
    first.type_text(interrupt)
    expect first.wait_for_exit(5s) == 130
  })
}

test "it says why it can't start" with scenarios {
  with_machine(() => {
    expect run_command("run broken data") == CommandResult {
      exit_code: 1,
      stderr: "interviewer: broken:2:4: no earlier question is called x\n",
    }

    expect run_command("run lost data").stderr == "interviewer: \"lost\": no such file or folder\n"
    expect run_command("run travel data").stderr.contains("can't use the terminal")
    expect run_command("run travel").exit_code == 2
  })
}

test "export prints the finished interviews, even while another is under way" with scenarios {
  with_machine(() => {
    app = start()
    press(app, "nAnn{enter}{finish_anyway}nBo{enter}", "How old are you, Bo?")
    exported = run_command("export data")
    expect exported.exit_code == 0 and exported.stdout.lines().size == 1
    expect exported.stdout.contains(`"value":"Ann"`)

    write_file("data/interview-3.json", "oops")
    expect run_command("export data")
      == CommandResult { exit_code: 1, stderr: "interviewer: interview-3.json is damaged\n" }
    expect run_command("export lost").exit_code == 1
  })
}

test "exports beside a run have each interview once, and never one that's half corrected"
    with scenarios {
  with_machine(() => {
    app = start()
    press(app, "nAnn{enter}{finish_anyway}nBo{enter}{finish_anyway}", "Interview 2 is finished.")
    finished = run_command("export data").stdout.lines().map(line => copy line)
    simulate(only: [], () => {
      // The second interview is reopened as Cy's, and finished as Di's. No export is waited for.
      var exporters = List<HostProcess>()
      for keys in ["{enter}{page_up}Cy{enter}", "{page_up}Di{enter}", finish_anyway] {
        app.type_text(keys)
        exporters.push(start_command("export data"))
        _ = tasks.sleep(100ms)
        exporters.push(start_command("export data"))
      }

      for exporter in exporters {
        expect exporter.wait_for_exit(10m) == 0
        printed = exporter.stdout()
        lines = printed.lines()
        expect lines[0] == finished[0] and lines.size <= 2
        if lines.get(1) is some(second) {
          expect second == finished[1] or second.contains(`"value":"Di"`)
        }
      }
    })

    expect becomes_true(
      10m,
      () => screen(app).contains("Di") and screen(app).contains("2 is finished"),
    )
    lines = run_command("export data").stdout.lines().map(line => copy line)
    expect lines.size == 2 and lines[0] == finished[0] and lines[1].contains(`"value":"Di"`)
  })
}

// Runs the program for one whole interview, which has to get this number.
fn interview_as(number: Int, name: Str) {
  app = start("cars")
  press(app, "n{name}{enter}{refuse}n{enter}", "Interview {number} is finished.")
  app.type_text("q")
  expect app.wait_for_exit(5s) == 0
}

fn move_out(number: Int) -> ignorable Text {
  contents = read_file("data/interview-{number}.json") else panic("the interview has a file")
  remove_file("data/interview-{number}.json")
  contents
}

// The number and the name in each record.
fn exported_names() -> List<Text> {
  run_command("export data").stdout.lines().map(line => {
    record = json.parse(line)
    "{record.at("interview").int()} {record.at("answers").item(0).at("value").text()}"
  })
}

test "a number isn't given again when its file has been moved out" with scenarios {
  with_machine(() => {
    interview_as(1, "Ann")
    interview_as(2, "Bo")
    second = move_out(2)
    interview_as(3, "Cy")
    write_file("data/interview-2.json", second)
    expect exported_names() == ["1 Ann", "2 Bo", "3 Cy"]

    for number in 1..=3 { move_out(number) }
    interview_as(4, "Di")
    write_file("data/interview-9.json", second)
    interview_as(10, "Ed")
    expect exported_names() == ["4 Di", "9 Bo", "10 Ed"]
  })
}

test "a folder that has only interviews goes by them, and then remembers, even after a kill"
    with scenarios {
  with_machine(() => {
    // The program wrote and printed these before folders remembered their numbers.
    saved = `{"questionnaire":"survey \"Cars\" text name \"Your name?\"","sheet":{"entries":[`
      + `[{"question":"name","items":[]},{"reply":{"answered":{"text":"Ann"}},"items":[]}]`
      + `],"next_id":0},"finished_at":"2027-01-06T07:21:32.655091Z"}`
    record = `"survey":"Cars","finished":"2027-01-06T07:21:32.655091Z","answers":[`
      + `{"question":"name","about":[],"status":"answered","value":"Ann"}]}`
    for number in [1, 2] { write_file("data/interview-{number}.json", saved) }
    expect run_command("export data").stdout
      == "\{\"interview\":1,{record}\n\{\"interview\":2,{record}\n"

    app = start("cars")
    press(app, enter, "interview 1, finished")
    press(app, escape, "Interview 1 is finished.")
    press(app, "n", "interview 3")
    app.signal(:kill)
    _ = app.wait_for_exit(5s)
    move_out(3)
    interview_as(4, "Di")
  })
}

fn mode_of(path: Path) -> Int? {
  main_host().run_function(() => file_details.metadata(path, false)?.mode)
}

test "the folder, and every file in it, is private to the user" with scenarios {
  with_machine(() => {
    expect mode_of("answers") is none
    app = start_command("run cars answers", has_terminal: true)
    press(app, "nAnn{enter}{refuse}n{enter}e", "Exported 1 record")
    expect mode_of("answers") == 0o700

    names = main_host().run_function(() => io.list_names("answers"))
    expect names.has("interview-1.json") and names.has("records.jsonl")
    for name in names { expect mode_of("answers/{name}") == 0o600 }
  })
}

fn start_cities() -> HostProcess {
  write_file("cities", cities_survey)
  start("cities")
}

fn rename(from: Path, to: Path) { main_host().run_function(() => io.rename(from, to)) }

// The name and the contents of each file.
fn files_in(folder: Path) -> List<(Text, Text)> {
  main_host().run_function(() => {
    io.list_names(folder).map(name => (copy name, io.read_text("{folder}/{name}")))
  })
}

// The name and the city in each record.
fn exported_cities(folder: Str) -> List<Text> {
  run_command("export {folder}").stdout.lines().map(line => {
    record = json.parse(line)
    [0, 1].map(at => "{record.at("answers").item(at).at("value").text()}").join(" ")
  })
}

test "a run whose folder is renamed goes on in it, and leaves the new one alone" with scenarios {
  has_quit = each(false, true)
  with_machine(() => {
    first = start_cities()
    press(first, "nAnn{enter}", "│ City?")
    rename("data", "monday")

    second = start_cities()
    press(second, "nBo{enter}Oslo{enter}{enter}", "Interview 1 is finished.")
    if has_quit {
      second.type_text("q")
      expect second.wait_for_exit(5s) == 0
    }

    left = files_in("data")
    press(first, "Rome{enter}{enter}", "Interview 1 is finished.")
    expect exported_cities("data") == ["Bo Oslo"] and exported_cities("monday") == ["Ann Rome"]

    press(first, enter, "interview 1, finished")
    expect screen(first).contains("Rome") and not screen(first).contains("Oslo")
    press(first, "{enter}e", "Exported 1 record to records.jsonl in the folder that was data")
    press(first, "n", "interview 2")
    expect files_in("data") == left
    expect files_in("monday").map(file => file.0)
      == ["counter.json", "interview-1.json", "interview-2.json", "records.jsonl"]
    expect run_command("run cities monday").stderr.contains("in use by another run")
  })
}

test "a run goes on in a folder that was renamed and has its name back" with scenarios {
  with_machine(() => {
    app = start_cities()
    press(app, "nAnn{enter}", "│ City?")
    rename("data", "monday")
    rename("monday", "data")
    press(app, "Rome{enter}{enter}e", "Exported 1 record to data/records.jsonl")
    expect exported_cities("data") == ["Ann Rome"]
  })
}

// Finishes and exports Ann's interview, copies its file under this name, and finishes Bo's.
fn run_with_copy(name: Str) -> HostProcess {
  app = start_cities()
  press(app, "nAnn{enter}Rome{enter}{enter}e", "Exported 1 record")
  write_file("data/{name}", read_file("data/interview-1.json") else panic("it was saved"))
  press(app, "nBo{enter}Oslo{enter}{enter}", "is finished.")
  app
}

test "a misnamed interview stops the export, and nothing else" with scenarios {
  name = each("interview-1 (1).json", "interview-03.json", "Interview-4.JSON", "interview-0.json")
  with_machine(() => {
    app = run_with_copy(name)
    expect screen(app).contains("Interview 2 is finished.")
    before = files_in("data")
    expect run_command("export data") == CommandResult {
      exit_code: 1,
      stderr: "interviewer: {name} is misnamed, so rename it or move it out of the folder\n",
    }

    press(app, "e", "Nothing was exported: {name} is misnamed")
    app.type_text("q")
    expect app.wait_for_exit(5s) == 0

    again = start_cities()
    press(again, "", "Bo")
    expect screen(again).count("Finished") == 2 and not screen(again).contains("Unreadable")
    press(again, enter, "interview 1, finished")
    expect files_in("data") == before
  })
}

test "a copy is exported if it has an interview's name, and ignored if it's unlike one"
    with scenarios {
  (name, count) = each(
    ("interview-1.json.bak", 2),
    ("._interview-1.json", 2),
    ("interviews.json", 2),
    ("interview-5.json", 3),
  )
  with_machine(() => {
    press(run_with_copy(name), "e", "Exported {count} records")
    expect exported_cities("data").size == count
  })
}

test "a suspended interview is listed by its first answer, and isn't exported even with no gaps"
    with scenarios {
  with_machine(() => {
    app = start_cities()
    press(app, "n{refuse}Rome{enter}", "That was the last question.")
    press(app, escape, "Interview 1 is suspended.")
    expect single_spaced(screen(app)).contains("1 Suspended 0 Rome")
    press(app, "e", "Exported 0 records")
    expect read_file("data/records.jsonl") == ""
    expect run_command("export data") == CommandResult { exit_code: 0 }
  })
}

fn link(path: Path, target: Path) {
  main_host().run_function(() => {
    io.remove(path)
    file_details.make_symlink(target, path)
  })
}

test "an interview that's a link is exported only if it leads straight to its file" with scenarios {
  with_machine(() => {
    app = start_cities()
    press(app, "nAnn{enter}Rome{enter}{enter}", "Interview 1 is finished.")
    app.type_text("q")
    expect app.wait_for_exit(5s) == 0
    write_file("data/kept/x", move_out(1))
    link("data/kept/y", "x")

    link("data/interview-1.json", "kept/x")
    expect exported_cities("data") == ["Ann Rome"]

    roundabout: List<Path> = ["kept/y", "kept/../kept/x"]
    for target in roundabout {
      link("data/interview-1.json", target)
      exported = run_command("export data")
      expect exported.stdout == "" and exported.exit_code == 1
    }
  })
}

test "a CR alone is reported with its line and column" with scenarios {
  (source, place) = each(
    ("survey \"S\"\rtext a \"A\"\r# note\rtext b \"B\"\r", "1:11"),
    ("survey \"S\"\ntext a \"A\"\n# note\rtext b \"B\"\n", "3:7"),
  )
  with_machine(() => {
    write_file("old", source)
    expect run_command("run old data") == CommandResult {
      exit_code: 1,
      stderr: "interviewer: old:{place}: lines must end in LF or CRLF, and not in CR alone\n",
    }

    write_file("new", source.replace("\r", "\n").replace("\n", "\r\n"))
    press(start("new"), "nx{enter}", "│ B ")
  })
}

test "an interview that was saved with a CR alone keeps the questions that it began with"
    with scenarios {
  with_machine(() => {
    write_file(
      "data/interview-1.json",
      `{"questionnaire":"survey \"S\"\rtext a \"A\"\r# note\rtext b \"B\"\r","sheet":{"entries":[[`
        + `{"stet_version":2,"question":"a","about":[]},`
        + `{"reply":{"answered":{"text":"x"}},"items":[]}`
        + `]],"next_id":0},"finished_at":"2027-01-06T11:29:44.458786Z"}`,
    )
    only_a = `"answers":[{"question":"a","about":[],"status":"answered","value":`
    expect run_command("export data").stdout.ends_with("{only_a}\"x\"}]}\n")
    press(start(), "{enter}{up}y{enter}{enter}", "Interview 1 is finished.")
    expect run_command("export data").stdout.ends_with("{only_a}\"y\"}]}\n")
  })
}
