// Types at multi questions, and reads the screen, the saved interview and the export.
import io
import system { FakeDisk }
import ./archive { Archive }
import ./desk { Desk, exported, resume, start }
import ./helpers { commuters_survey, trips_survey }
import ./keys {
  back_tab, clear, delete_first_item, down, enter, escape, page_down, page_up, refuse, tab,
  to_finish, to_first_gap, up,
}

with Fs, Disk, FileInfo, FileControl = FakeDisk.new()

// The labels that the screen shows as ticked.
fn ticks_on(screen: Str) -> Text {
  screen.lines().filter_map(line => line.cut_text("[✓]").1?.trim_suffix("│").trim()).join(", ")
}

const modes = `
  survey "Modes"
  multi modes "How?" at most 2 { car "Car" bus "Bus" bike "Bicycle" none "None" (exclusive) }
  text why "Why {modes|not}?"
  `

test "ticks are recorded, read out and exported in the questionnaire's order" {
  var desk = start(modes)
  screen = desk.press(each("31", "{tab}{tab}{tab} {back_tab}{back_tab} ", "3{tab} {tab}"))
  expect ticks_on(screen) == "Car, Bicycle" and screen.contains("2 [ ] Bus")
  expect screen.contains("2 ticked, at most 2. Press a choice's key, or Tab and Space.")
  expect screen.contains("Why not?") and resume().state("modes") == "unanswered"

  expect desk.press(enter).contains("Why Car and Bicycle?")
  desk.press("No bus{enter}{enter}")
  expect exported().contains(`"value":["car","bike"]`) and exported().contains(`"value":"No bus"`)
}

test "a choice that's only picked isn't recorded, and Space needs one that's picked" {
  var desk = start(modes)
  expect desk.press(" ").contains("Press Tab to pick")
  expect desk.press("{tab}{enter}").contains("Tick at least one")
    and desk.state("modes") == "unanswered"
}

test "changed ticks hold the form until Esc brings back the recorded ones" {
  var desk = start(modes)
  desk.press("2{enter}{up}{each("1", "2", "4")}")
  screen = desk.press(each(up, down, page_up, page_down, to_first_gap, to_finish))
  expect screen.contains("Press Enter to record the ticks") and desk.place() == "modes"
  expect ticks_on(desk.press(escape)) == "Bus" and desk.has_form()
  desk.press("11{down}")
  expect desk.place() == "why"
}

test "Enter on the recorded ticks goes to the next question, and on others to the first gap" {
  var desk = start(modes)
  desk.press("2{enter}Cheap{enter}")
  desk.press_at("modes", each(enter, "{tab}{enter}", "42{enter}"))
  expect desk.place() == "why"
  expect desk.press_at("modes", "4{enter}").contains("Why None?") and desk.place() == "end"
}

test "refusing or clearing erases the ticks, entered or not" {
  var desk = start(modes)
  (key, state) = each((refuse, "refused"), (clear, "unanswered"))
  desk.press("2{enter}{up}1{key}")
  expect ticks_on(desk.press_at("modes", "")) == "" and resume().state("modes") == state
}

test "Enter keeps a refusal unless something is ticked, and the hint says which" {
  var desk = start(modes)
  expect desk.press(refuse + up + each("", tab, "11")).contains("refusal.")
  desk.press(enter)
  expect desk.state("modes") == "refused" and desk.place() == "why"
  expect not desk.press_at("modes", "1").contains("refusal.")
  desk.press(enter)
  expect desk.state("modes") == "car"
}

test "ticks that can't be saved stay on the screen, and can be entered again" {
  var desk = start(modes)
  Fs.free_bytes = 0
  screen = desk.press("12{enter}")
  expect screen.contains("Not recorded") and ticks_on(screen) == "Car, Bus"
  expect desk.state("modes") == "unanswered"

  Fs.free_bytes = 1 << 20
  desk.press(enter)
  expect resume().state("modes") == "car bus"
}

fn forty_choices() -> Desk {
  choices = List.filled_by(40, at => "c{at + 1} \"Choice {at + 1}.\"").join(" ")
  start("survey \"Many\" multi pick \"Which?\" at most 35 \{ {choices} }")
}

test "a choice that has no key is ticked with Shift-Tab and Space" {
  var desk = forty_choices()
  desk.press("{back_tab} {enter}")
  expect resume().state("pick") == "c40"
}

test "ticks that are scrolled out of view are named below the choices" {
  var desk = forty_choices()
  expect desk.press("Z1{enter}{up}").contains("Ticked: Choice 1. and Choice 35.")
}

test "on a small screen, the latest tick or pick is in view, with the limit and how to answer" {
  var desk = forty_choices()
  desk.resize(each((40, 14), (40, 16), (80, 14), (80, 24)))
  expect desk.press(refuse + up + back_tab).contains("refusal.")
  for at, key in "123456789abcdefghijklmnopqrstuvwxyz".char_list() {
    screen = desk.press("{key}")
    expect screen.contains("{key} [✓] Choice {at + 1}.")
    expect screen.contains("{at + 1} ticked, at most 35.") and screen.contains("ticks.")
  }

  screen = desk.press("{back_tab} ")
  expect screen.contains("[ ] Choice 39.") and screen.contains("At most 35 can be ticked.")
}

// Ann and Bo each take the bus to work.
fn commuters() -> Desk {
  var desk = start(commuters_survey)
  expect desk.press("Ann{enter}Bo{enter}{enter}2{enter}").contains("Bus: where to?")
  desk.press("Work{enter}{enter}3{enter}2{enter}Work{enter}{enter}8{enter}")
  desk
}

test "a choice's nested list comes back with it, after another person is deleted" {
  var desk = commuters()
  expect desk.press_at("uses/Bo", "12{enter}").contains("2 answers shelved.")
  desk.press_at("people", delete_first_item)
  if each(false, true) { desk = resume() }
  desk.press_at("uses/Bo", "12{enter}")
  expect desk.place() == "end" and desk.shelved() == 0

  desk.press(enter)
  expect exported().cut_text(`"question":"km",`).1
    == `"about":[{"item":"Bo","number":1},{"item":"bus","number":2},{"item":"Work","number":1}],`
      + `"status":"answered","value":8}`
}

test "deleting a person erases what's shelved about their choices too" {
  var desk = commuters()
  desk.press_at("uses/Ann", each("12{enter}", refuse, clear))
  expect desk.shelved() == 2 and desk.form().confirming is none
  desk.press_at("people", delete_first_item)
  expect desk.shelved() == 0 and desk.state("km/Bo/Bus/Work") == "answered"
}

test "a file whose ticks or choices don't fit its questionnaire is damaged" {
  _ = commuters()
  (was, now) = each(
    (`"ticked":["bus"]`, `"ticked":[]`),
    (`"ticked":["bus"]`, `"ticked":["tram"]`),
    (`"ticked":["bus"]`, `"ticked":["bus","bus"]`),
    (`"ticked":["bus"]`, `"choice":"bus"`),
    (`"listed"`, `{"ticked":["bus"]}`),
    (`[0,"bus"]`, `[0,"tram"]`),
    (`[0,"bus"]`, `[0,1]`),
  )
  io.save("data/interview-1.json", io.read_text("data/interview-1.json").replace(was, now))
  expect Archive.new("data").load(1) fails archive.Damaged { number: 1 }
}

const car_and_bus_answers = [
  `{"question":"went","about":[],"status":"answered","value":"yes"}`,
  `{"question":"modes","about":[],"status":"answered","value":["car","bus"]}`,
  `{"question":"days","about":[{"item":"car","number":1}],"status":"answered","value":5}`,
  `{"question":"pass","about":[{"item":"car","number":1}],"status":"skipped"}`,
  `{"question":"days","about":[{"item":"bus","number":2}],"status":"answered","value":2}`,
  `{"question":"pass","about":[{"item":"bus","number":2}],"status":"answered","value":"yes"}`,
  `{"question":"parking","about":[],"status":"answered","value":"no"}`,
  `{"question":"drives","about":[],"status":"skipped"}`,
  `{"question":"best","about":[],"status":"answered","value":"Bus"}`,
].join(",")

// Finishes an interview, and opens it again.
fn car_and_bus() -> Desk {
  var desk = start(trips_survey)
  expect desk.press("y21{enter}").contains("│ Car: on how many days?")
  expect desk.press("5{enter}2{enter}yn").contains("│ Of Car and Bus, which is best?")
  desk.press("Bus{enter}{enter}")
  resume()
}

test "each ticked choice is asked about, and exported with its code and its place" {
  _ = car_and_bus()
  expect exported() == car_and_bus_answers
}

test "an unticked choice's answers go to no other, and return with it" {
  var desk = car_and_bus()
  expect desk.press_at("modes", "13{enter}").contains("2 answers shelved. Reopened")
  expect desk.place() == "days/Bicycle"
  desk.press("4{enter}y{enter}")
  answers = exported()
  expect answers.contains(`"value":["bus","bike"]`) and not answers.contains("car")
  expect answers.contains(`[{"item":"bus","number":2}],"status":"answered","value":2}`)
  expect answers.contains(`[{"item":"bike","number":3}],"status":"answered","value":4}`)
  expect answers.contains(`"parking","about":[],"status":"skipped"`)

  desk = resume()
  desk.press_at("modes", "13{enter}")
  expect desk.place() == "end" and desk.shelved() == 2
  desk.press(enter)
  expect exported() == car_and_bus_answers
}

test "an exclusive choice opens no section, and what it shelves is there after resuming" {
  var desk = car_and_bus()
  expect not desk.press_at("modes", "5{enter}").contains("days")
  expect desk.state("modes") == "none" and desk.shelved() == 5 and desk.place() == "drives"

  desk = resume()
  desk.press_at("modes", "2{enter}")
  expect desk.state("modes") == "bus" and desk.shelved() == 3 and desk.place() == "drives"
  steps = desk.form().interview.route.steps
  expect steps[2].status == :answered(:number(2)) and steps[3].status == :answered(:choice("yes"))
}

test "an answer needs a tick and keeps to the limit, and ticks affect nothing until Enter" {
  var desk = start(trips_survey)
  expect desk.press("y{enter}").contains("Tick at least one")
    and desk.state("modes") == "unanswered"
  screen = desk.press("1234")
  expect ticks_on(screen) == "Car, Bus, Bicycle" and screen.contains("At most 3 can be ticked.")
  expect desk.state("parking") == "waiting" and desk.state("drives") == "waiting"
  expect desk.press(down).contains("Press Enter to record") and desk.place() == "modes"
  expect ticks_on(desk.press("5")) == "None of these"
  expect ticks_on(desk.press(escape)) == "" and desk.has_form()
}

test "the same ticks, or none, change nothing, and ticks after a refusal bring all back" {
  var desk = car_and_bus()
  desk.press_at("modes", "11{enter}")
  expect desk.place() == "days/Car" and desk.form().interview.finished_at is not none
  expect desk.press_at("modes", "12{enter}").contains("Tick at least one")
  expect exported() == car_and_bus_answers

  desk.press(escape + refuse)
  expect desk.shelved() == 5 and desk.place() == "drives"
  expect ticks_on(desk.press_at("modes", "")) == ""
  desk.press(enter)
  expect desk.state("modes") == "refused" and desk.place() == "drives"
  expect desk.press_at("modes", "12{enter}").contains("5 answers brought back.")
  expect desk.place() == "end"
}

test "a multi that's skipped shelves its ticks and its sections" {
  var desk = car_and_bus()
  expect desk.press_at("went", "n").contains("6 answers shelved.")
  desk.press("y{enter}")
  for name in ["modes", "parking", "best"] {
    expect exported().contains("\"{name}\",\"about\":[],\"status\":\"skipped\"")
  }

  expect not exported().contains("days") and not exported().contains("pass")
  desk = resume()
  desk.press_at("went", "y{enter}")
  expect exported() == car_and_bus_answers
}

type Press = choice(Index) | tab | space | enter | drop | refusal | clearing | restart
type Index = Int where 0 <= it < 5

// A plain reading of the rules for the modes in `trips_survey`. `picked` is 5 for none.
data Boxes {
  shown: [Bool; 5] = [false; 5],
  recorded: [Bool; 5] = [false; 5],
  is_refused: Bool = false,
  picked: Int = 5,
}

fn Boxes.flip(edit self, at: Size) {
  var next = @shown
  if at == 4 { next = [false; 5] } else { next[4] = false }
  next[at] = not @shown[at]
  if next.count(is_ticked => is_ticked) <= 3 { @shown = next }
}

fn Boxes.press(edit self, key: Press) {
  match key {
    :choice(at) => @flip(at)
    :tab => @picked = (@picked + 1) % 6
    :space => if @picked < 5 { @flip(@picked) }
    :enter if @shown.has(true) => self = Boxes { shown: @shown, recorded: @shown }
    :enter => if @is_refused { @picked = 5 }
    :drop | :restart => (@shown, @picked) = (@recorded, 5)
    :refusal | :clearing => self = Boxes { is_refused: key is :refusal }
  }
}

fn typed_as(key: Press) -> Text {
  match key {
    :choice(at) => "{at + 1}"
    :tab => tab
    :space => " "
    :enter => enter
    :drop => escape
    :refusal => refuse
    :clearing => clear
    :restart => ""
  }
}

fn those_ticked(boxes: [Bool], names: [Str]) -> List<Text> {
  var found = List<Text>()
  for at, name in names {
    if boxes[at] { found.push(name) }
  }

  found
}

test "after any keys, the ticks that are shown and saved are the model's" (keys: List<Press>) {
  var desk = start(trips_survey), boxes = Boxes {}
  desk.press("y")
  for key in [Press.choice(1), :choice(3)] + keys {
    boxes.press(key)
    desk.press(typed_as(key))
    if key is :restart or (key is :drop and not desk.has_form()) { desk = resume() }
    screen = if desk.place() == "modes" { desk.press("") } else { desk.press_at("modes", "") }
    expect ticks_on(screen)
      == those_ticked(boxes.shown, ["Car", "Bus", "Bicycle", "Walking", "None of these"]).join(", ")

    var state = those_ticked(boxes.recorded, ["car", "bus", "bike", "foot", "none"]).join(" ")
    if state == "" {
      state = if boxes.is_refused { "refused" } else { "unanswered" }
    }

    expect resume().state("modes") == state
  }
}
