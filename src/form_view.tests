import random
import system { FakeDisk }
import ./desk { Desk, exported, open, resume, start }
import ./export
import ./helpers { blank_interview, cars_survey, cities_survey, data_folder, find, two_cars }
import ./keys {
  back_tab, backspace, clear, delete_first_item, delete_item, down, enter, escape, page_up,
  read_back, read_on, refuse, tab, to_finish, to_first_gap, up,
}
import ./parser

with Fs, Disk, FileInfo, FileControl = FakeDisk.new()

const to_cars = page_up + down

fn has_row(screen: Str, left: Str, right: Str) -> Bool {
  screen.lines().any(line => line.contains(left) and line.contains(right))
}

test "listing three cars opens three sets of questions" {
  var desk = open(blank_interview())
  var screen = desk.press("Ann{enter}40{enter}YFiat{enter}Saab{enter}Mini{enter}{enter}")
  expect screen.contains("1. Fiat › year") and screen.contains("from 1900 to 2030")
  for car in ["Fiat", "Saab", "Mini"] {
    expect screen.contains("In which year was the {car} built?")
    screen = desk.press(down.repeat(3))
  }
}

test "each status has its own word on the screen" {
  var desk = open(blank_interview())
  screen = desk.press("Ann{enter}{refuse}{down}n")
  expect has_row(screen, "first name", "Ann")
    and has_row(screen, "How old are you, Ann?", "(refused)")
  expect has_row(screen, "18 or over", "(unanswered)")
    and has_row(screen, "Which cars", "(skipped)")
  expect has_row(screen, "like to have one", "(may apply)")
}

test "going back to change an answer shelves what hung on it" {
  var desk = open(two_cars())
  screen = desk.press("{page_up}{up}{up}n")
  expect desk.place() == "wants_car" and screen.contains("10 answers shelved.")
  expect has_row(screen, "Which cars", "(skipped) shelved") and not screen.contains("Fiat")
}

test "editing, refusing and replacing a number each lead down their own branch of an else if" {
  var desk = start(`
    survey "S"
    number age "Age?"
    if age < 18 { text a "A?" } else if age < 65 { text b "B?" } else { text c "C?" }
    `)
  desk.press("18{enter}x{enter}")
  expect desk.press_at("age", "{tab}0{enter}").contains("1 answer shelved.")
  expect desk.status("age") == :answered(:number(180)) and desk.place() == "c"
  desk.press_at("age", refuse)
  expect desk.place() == "c"
  desk.press_at("age", "64{enter}")
  expect desk.place() == "end"

  desk.press(enter)
  expect exported()
    == [
      `{"question":"age","about":[],"status":"answered","value":64}`,
      `{"question":"a","about":[],"status":"skipped"}`,
      `{"question":"b","about":[],"status":"answered","value":"x"}`,
      `{"question":"c","about":[],"status":"skipped"}`,
    ].join(",")
}

test "spaces and what Tab filled in don't hold the form, but Esc drops them before it suspends" {
  var desk = start(cities_survey)
  desk.press("  {down}")
  expect desk.place() == "city"
  desk.press(to_first_gap)
  expect desk.place() == "name"
  desk.press("  {escape}")
  expect desk.has_form()

  desk.press("Ann{enter}{up}{tab}{down}")
  expect desk.place() == "city"
  expect desk.press("{up}{tab}a{down}").contains("Press Enter to record what you typed")
  expect desk.place() == "name"
  desk.press(escape + each("", tab + escape))
  expect desk.status("name") == :answered(:text("Ann"))
  expect desk.press(escape).contains("Interview 1 is suspended.")
}

test "an item is deleted after y, and kept after n" {
  var desk = open(two_cars())
  screen = desk.press("{page_up}{up}{tab}{delete_item}")
  expect screen.contains("Delete Fiat?")
  expect desk.press("n").contains("Fiat and Saab")
  expect not desk.press("{delete_item}y").contains("Fiat")
}

test "deleting an item needs a pick, and erasing its name asks first" {
  var desk = start(`survey "S" list cars "Cars?" for car in cars { number year "Year?" }`)
  desk.press("Kia{enter}{enter}1999{enter}")
  expect desk.press_at("cars", delete_item).contains("Press Tab to pick the item to delete.")
  expect desk.press("{tab}{backspace.repeat(3)}{enter}").contains("Delete Kia?")

  desk.press("n{escape}{to_finish}{enter}")
  expect exported()
    == [
      `{"question":"cars","about":[],"status":"answered","value":["Kia"]}`,
      `{"question":"year","about":[{"item":"Kia","number":1}],"status":"answered","value":1999}`,
    ].join(",")
}

fn cars_of(desk: Desk) -> List<Text> {
  interview = desk.form().interview
  interview.route.steps[find(interview, "cars")].subjects.map(item => item.name)
}

test "stepping through a finished interview with Enter keeps a list's refusal" {
  var desk = start(cars_survey)
  archive = data_folder()
  desk.press("Ann{enter}{refuse}n{enter}")
  exported = export.records(archive)
  expect exported[0].contains(`"cars","about":[],"status":"refused"`)
  expect exported[0].contains(`"why","about":[],"status":"skipped"`)

  desk = resume()
  desk.press("{page_up}{enter}{enter}")
  expect desk.place() == "more" and desk.form().interview.finished_at is not none
  expect export.records(archive) == exported
}

// Bo has listed a Fiat from 1999, and then refused to name any cars.
fn withdrawn_fiat() -> Desk {
  var desk = start(cars_survey)
  desk.press("Bo{enter}Fiat{enter}{enter}1999{enter}n{to_cars}{refuse}")
  desk
}

test "Enter leaves a refused list's items out, until it's cleared and ended" {
  var desk = withdrawn_fiat()
  expect desk.press("{to_cars}{enter}").contains("1 shelved")
  expect desk.place() == "more" and desk.status("cars") == :refused

  desk.press("{to_cars}{clear}{enter}")
  expect desk.status("cars") == :answered(:listed) and cars_of(desk) == ["Fiat"]
  expect desk.status("year/Fiat") == :answered(:number(1999)) and desk.place() == "end"
}

test "adding an item to a refused list, and ending it, brings back the others" {
  var desk = withdrawn_fiat()
  desk.press("{to_cars}Audi{enter}{enter}")
  expect cars_of(desk) == ["Fiat", "Audi"] and desk.status("year/Fiat") == :answered(:number(1999))
  expect desk.place() == "year/Audi"
}

test "the hint under a refused list says what Enter does, and how to withdraw the refusal" {
  var desk = withdrawn_fiat()
  screen = desk.press(to_cars)
  expect screen.contains("Enter alone keeps the refusal. To withdraw it, add an item, or press ^X")
  expect not screen.contains("ends the list")
  expect desk.press(clear).contains("Enter alone ends the list.")
}

test "a choice that has no key is reached with Tab" {
  choices = List.filled_by(40, n => "c{n} \"Choice {n}\"").join(" ")
  var desk = start("survey \"Many\" choice pick \"Which?\" \{ {choices} }")
  expect desk.press(back_tab).contains("33 to 40 of 40")
  expect has_row(desk.press(enter), "Which?", "Choice 39")
}

test "a long consent statement can be read to its end" {
  statement = "Taking part is voluntary, and you may stop at any time. ".repeat(25)
  source = "survey \"Long\" yesno consent \"Welcome. {statement}Do you agree?\""
  var desk = start(source)
  expect desk.press(read_on).contains("agree?")
  expect desk.press(read_on + read_back).contains("│ Welcome.")
}

fn numbered_words(prefix: Str, count: Size) -> Text {
  List.filled_by(count, n => "{prefix}{n}").join(" ")
}

// Reads on until the screen stops changing, and expects each of these words to have been on it.
fn expect_readable(edit desk: Desk, words: Str) {
  var seen = Set<Text>(), previous = "", screen = desk.press("")
  while screen != previous {
    for word in screen.words() { seen.add(word) }
    previous = screen
    screen = desk.press(read_on)
  }

  expect words.words().filter(word => not seen.has(word)).is_empty()
}

test "every word of a question and its choices or items can be read, and what's picked is in view" (
  seed: Int,
) {
  var rng = random.new(seed)
  wording = numbered_words("w", 1 + rng.below(400))
  options = List.filled_by(1 + rng.below(10), at => numbered_words("o{at}w", 1 + rng.below(40)))
  choices = List.filled_by(options.size, at => "c{at} \"{options[at]}\"").join(" ")
  kind = ["list", "choice", "multi"][rng.below(3)]
  is_list = kind == "list"
  question = "{kind} q \"{wording}\"" + if is_list { "" } else { " \{ {choices} }" }
  var interview = Interview.new(parser.parse("survey \"Long\" {question}"))
  if is_list {
    for name in options { interview.change_list(0, :add(name)) }
  }

  // A refused list has a longer hint, which leaves less room.
  if rng.below(2) == 0 { _ = interview.reply(0, :refused) }

  var desk = open(interview)
  desk.resize((40 + rng.below(80), 14 + rng.below(26)))
  desk.press(up)
  expect_readable(edit desk, wording)
  for at, option in options {
    desk.press(tab)
    expect ui.highlighted_text(desk.frame()).contains("o{at}w0")
    expect_readable(edit desk, option)
  }
}

// Some keys only do much when they come together.
const gestures: List<List<Text>> = [
  [enter],
  ["1"],
  ["2000", enter],
  ["y"],
  ["n"],
  [up],
  [down],
  [page_up],
  [tab],
  [escape],
  [to_first_gap],
  [to_finish],
  [refuse],
  [clear],
  [delete_item],
  [tab, delete_item, "y"],
]

type GestureIndex = Int where 0 <= it < gestures.size

test "after any keys, the form is at a question that applies, and all it shows is saved" (
  drawn: List<GestureIndex>,
) {
  var desk = open(two_cars())
  desk.resize((40, 14))
  to_the_list: List<Text> = [page_up, up]
  for keys in to_the_list + drawn.flat_map(at => gestures[at]) {
    shown = copy desk.form().interview
    desk.press(keys)
    saved = data_folder().load(1)
    if not desk.has_form() {
      expect saved.sheet == shown.sheet
      expect (saved.finished_at == desk.now) == (desk.app.summaries[0].progress is :finished)
      desk.press(enter)
    }

    form = desk.form()
    steps = form.interview.route.steps
    expect form.at == steps.size or steps[form.at].status.applies()
    expect saved.sheet == form.interview.sheet and saved.finished_at == form.interview.finished_at
  }
}

test "a screen of any size can be drawn" (columns: u8, rows: u8, back: u8) {
  var desk = open(two_cars())
  desk.press(up.repeat(Int(back) % 16))
  desk.resize((Int(columns), Int(rows)))
  _ = desk.frame()
}
