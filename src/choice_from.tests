// Types at choice questions that take their choices from a multi.
import io
import system { FakeDisk }
import ./archive { Archive }
import ./desk { Desk, exported, resume, start }
import ./helpers { main_mode_survey, options_on, people_survey }
import ./keys { back_tab, clear, delete_first_item, down, enter, finish_anyway, refuse, tab, up }

with Fs, Disk, FileInfo, FileControl = FakeDisk.new()

// The answers in a record of `main_mode_survey`. Each is given as its status, or else as its value
// in JSON.
fn record(went: Str, modes: Str, main: Str, helmet: Str) -> Text {
  answers = [
    ("went", went),
    ("modes", modes),
    ("main", main),
    ("helmet", helmet),
    ("why", `"Cheap"`),
  ]
  answers
    .map(((question, state)) => {
      outcome = if state[0].is_letter() { "\"{state}\"" } else { "\"answered\",\"value\":{state}" }
      "\{\"question\":\"{question}\",\"about\":[],\"status\":{outcome}}"
    })
    .join(",")
}

const yes = `"yes"`

// Finishes an interview, and opens it again.
fn cyclist() -> Desk {
  var desk = start(main_mode_survey)
  expect options_on(desk.press("y32{enter}")) == "1 Bus, 2 Bicycle" and desk.place() == "main"
  desk.press("3")
  expect desk.place() == "main" and resume().state("main") == "unanswered"
  expect desk.press("2y").contains("│ Why Bicycle?")
  desk.press("Cheap{enter}{enter}")
  resume()
}

test "just the ticked choices are offered, and the answer is tested, quoted and exported" {
  _ = cyclist()
  expect exported() == record(yes, `["bus","bike"]`, `"bike"`, yes)
}

test "another tick moves the keys, but not the answer" {
  var desk = cyclist()
  desk.press_at("modes", "1{enter}")
  expect desk.place() == "end" and desk.shelved() == 0
  expect options_on(desk.press_at("main", "")) == "1 Car, 2 Bus, 3 Bicycle ✓"
  expect desk.press("1").contains("1 answer shelved.")
  desk.press(enter)
  expect exported() == record(yes, `["car","bus","bike"]`, `"car"`, "skipped")
}

test "it's asked even if only one is offered, and can be refused" {
  var desk = start(main_mode_survey)
  expect options_on(desk.press("y4{enter}")) == "1 Walking"
  expect desk.press(enter).contains("Give an answer") and desk.state("main") == "unanswered"
  expect desk.press(refuse).contains("│ Why not?")
  expect desk.press("{up}{enter}").contains("│ Why not?")
  desk.press("Cheap{enter}{enter}")
  expect exported() == record(yes, `["foot"]`, "refused", "skipped")
}

test "it's skipped if the multi is skipped or refused, or has only an exclusive tick" {
  (keys, went, modes) =
    each(("n", `"no"`, "skipped"), ("y5{enter}", yes, `["none"]`), ("y" + refuse, yes, "refused"))
  var desk = start(main_mode_survey)
  expect desk.press(keys).contains("│ Why not?")
  desk.press("Cheap{enter}{enter}")
  expect exported() == record(went, modes, "skipped", "skipped")
}

test "it waits while the multi is unanswered" {
  var desk = start(main_mode_survey)
  expect desk.state("main") == "waiting"
  desk.press("y{down}")
  expect desk.place() == "why" and desk.state("main") == "waiting"
  expect desk.press("Cheap{enter}").contains("1 question is unanswered.")
  desk.press("{enter}y")
  expect exported() == record(yes, "unanswered", "unanswered", "unanswered")
}

test "Tab goes round just the choices that are offered, and Ctrl-X clears the answer" {
  var desk = start(main_mode_survey)
  pick_bicycle = each(tab.repeat(2), back_tab, tab.repeat(5))
  expect desk.press("y23{enter}{pick_bicycle}{enter}").contains("Why Bicycle?")
  expect options_on(desk.press(up + clear)) == "1 Bus, 2 Bicycle"
  expect resume().state("main") == "unanswered" and desk.shelved() == 0
}

test "the keys start at 1 even if just Yes and No are offered" {
  var desk = start(`
    survey "Votes"
    multi cast "How have you voted?" { yes "Yes"  no "No"  blank "Blank" }
    choice latest "And the last time?" from cast
    `)
  expect options_on(desk.press("12{enter}y")) == "1 Yes, 2 No" and desk.place() == "latest"
  desk.press("2{enter}")
  expect exported().ends_with(`"value":"no"}`)
}

// The bicycle was used most, and has now been unticked.
fn former_cyclist() -> Desk {
  var desk = cyclist()
  expect desk.press_at("modes", "3{enter}").contains("2 answers shelved. Reopened")
  desk
}

test "unticking the chosen one leaves it unanswered, in conditions, wording and the record" {
  var desk = former_cyclist()
  screen = desk.press("")
  expect desk.place() == "main" and options_on(screen) == "1 Bus"
  expect screen.contains("(unanswered) shelved") and screen.contains("1 unanswered, 2 shelved")
  expect screen.contains("Why not?") and desk.state("helmet") == "waiting"
  expect desk.press(enter).contains("Give an answer") and desk.place() == "main"

  desk.press(finish_anyway)
  expect exported() == record(yes, `["bus"]`, "unanswered", "unanswered")
}

test "the answer returns with its tick, even after resuming" {
  var desk = former_cyclist()
  if each(false, true) { desk = resume() }
  expect desk.press_at("modes", "3{enter}").contains("2 answers brought back.")
  expect desk.place() == "end" and desk.shelved() == 0
  desk.press(enter)
  expect exported() == record(yes, `["bus","bike"]`, `"bike"`, yes)
}

test "an answer isn't brought back just because its question is asked again" {
  var desk = cyclist()
  desk.press_at("modes", each("5{enter}", refuse, clear))
  expect not desk.press_at("modes", "2{enter}").contains("brought back")
  expect desk.place() == "main" and desk.state("main") == "unanswered" and desk.shelved() == 2
}

test "answering, refusing or clearing erases the answer that was shelved" {
  (key, state, quoted) =
    each(("1", "answered", "Bus"), (refuse, "refused", "not"), (clear, "unanswered", "not"))
  var desk = former_cyclist()
  expect not desk.press(key).contains("brought back") and desk.shelved() == 1
  expect desk.press_at("modes", "3{enter}").contains("Why {quoted}?")
    and desk.state("main") == state
}

test "a refusal stays when the ticks change" {
  var desk = cyclist()
  desk.press_at("main", refuse)
  desk.press_at("modes", "123{enter}")
  expect desk.state("main") == "refused" and desk.place() == "end"
}

test "one person's ticks shelve only their own answer, whoever is deleted" {
  var desk = start(people_survey)
  desk.press("Ann{enter}Bo{enter}{enter}12{enter}23{enter}21")
  expect desk.press_at("uses/Bo", "2{enter}").contains("1 answer shelved.")
  expect desk.place() == "most/Bo" and desk.state("most/Ann") == "answered"
  expect not desk.press_at("people", delete_first_item).contains("brought back")
  expect desk.press_at("uses/Bo", "2{enter}").contains("1 answer brought back.")
  desk.press(enter)
  expect exported().ends_with(`[{"item":"Bo","number":1}],"status":"answered","value":"bus"}`)
}

test "a file with an answer that could never have been offered is damaged" {
  _ = cyclist()
  saved = io.read_text("data/interview-1.json")
  answer = each(`"choice":"tram"`, `"choice":"none"`, `"ticked":["bike"]`, `"text":"bike"`)
  io.save("data/interview-1.json", saved.replace(`"choice":"bike"`, answer))
  expect Archive.new("data").load(1) fails archive.Damaged { number: 1 }
}

test "from can still be a name" {
  var desk = start(main_mode_survey.replace(each("modes", "main", "bike"), "from"))
  expect desk.press("y23{enter}2y").contains("│ Why Bicycle?")
}
