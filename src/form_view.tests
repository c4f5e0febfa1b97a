import io
import random
import system { FakeDisk }
import extra/tui { Frame }
import ./archive { Archive }
import ./helpers { blank_interview, cars_survey, find, label, two_cars }
import ./keys {
  back_tab, clear, delete_first_item, delete_item, down, enter, escape, page_up, read_back, read_on,
  refuse, tab, to_finish, to_first_gap, up,
}
import ./parser
import ./route { Status }

with Fs, Disk, FileInfo, FileControl = FakeDisk.new()

const to_cars = page_up + down

fn open(interview: Interview) -> Form {
  io.make_folders("data")
  Form.new(1, interview)
}

fn render(edit session: ui.Session, edit form: Form) -> Frame {
  session.render((edit provider) => with ui.View = edit provider {
    show(edit form, Archive.new("data"), Moment.epoch())
  })
}

fn screen_after(edit form: Form, keys: Str) -> ignorable Text {
  var session = ui.Session.new((80, 24))
  session.send_keys(keys)
  render(edit session, edit form).text()
}

fn has_row(screen: Str, left: Str, right: Str) -> Bool {
  screen.lines().any(line => line.contains(left) and line.contains(right))
}

test "listing three cars opens three sets of questions" {
  var form = open(blank_interview())
  var screen =
    screen_after(edit form, "Ann{enter}40{enter}YFiat{enter}Saab{enter}Mini{enter}{enter}")
  expect screen.contains("1. Fiat › year") and screen.contains("from 1900 to 2030")
  for car in ["Fiat", "Saab", "Mini"] {
    expect screen.contains("In which year was the {car} built?")
    screen = screen_after(edit form, down.repeat(3))
  }
}

test "each status has its own word on the screen" {
  var form = open(blank_interview())
  screen = screen_after(edit form, "Ann{enter}{refuse}{down}n")
  expect has_row(screen, "first name", "Ann")
    and has_row(screen, "How old are you, Ann?", "(refused)")
  expect has_row(screen, "18 or over", "(unanswered)")
    and has_row(screen, "Which cars", "(skipped)")
  expect has_row(screen, "like to have one", "(may apply)")
}

test "going back to change an answer shelves what hung on it" {
  var form = open(two_cars())
  screen = screen_after(edit form, "{page_up}{up}{up}n")
  expect label(form.interview, form.at) == "wants_car" and screen.contains("10 answers shelved.")
  expect has_row(screen, "Which cars", "(skipped) shelved") and not screen.contains("Fiat")
}

test "an item is deleted after y, and kept after n" {
  var form = open(two_cars())
  screen = screen_after(edit form, "{page_up}{up}{tab}{delete_item}")
  expect screen.contains("Delete Fiat?")
  expect screen_after(edit form, "n").contains("Fiat and Saab")
  expect not screen_after(edit form, "{delete_item}y").contains("Fiat")
}

fn Form.place(self) -> Text { label(@interview, @at) }

fn Form.status(self, step: Str) -> Status { @interview.route.steps[find(@interview, step)].status }

fn Form.cars(self) -> List<Text> {
  @interview.route.steps[find(@interview, "cars")].members.map(item => item.name)
}

test "stepping through a finished interview with Enter keeps a list's refusal" {
  var form = open(Interview.new(parser.parse(cars_survey)))
  archive = Archive.new("data")
  screen_after(edit form, "Ann{enter}{refuse}n{enter}")
  exported = archive.records()
  expect exported[0].contains(`"cars","about":[],"status":"refused"`)
  expect exported[0].contains(`"why","about":[],"status":"skipped"`)

  form = open(archive.load(1))
  screen_after(edit form, "{page_up}{enter}{enter}")
  expect form.place() == "more" and form.interview.finished_at is not none
  expect archive.records() == exported
}

// Bo has listed a Fiat from 1999, and then refused to name any cars.
fn withdrawn_fiat() -> Form {
  var form = open(Interview.new(parser.parse(cars_survey)))
  screen_after(edit form, "Bo{enter}Fiat{enter}{enter}1999{enter}n{to_cars}{refuse}")
  form
}

test "Enter leaves a refused list's items out, until it's cleared and ended" {
  var form = withdrawn_fiat()
  expect screen_after(edit form, "{to_cars}{enter}").contains("1 shelved")
  expect form.place() == "more" and form.status("cars") == :refused

  screen_after(edit form, "{to_cars}{clear}{enter}")
  expect form.status("cars") == :answered(:listed) and form.cars() == ["Fiat"]
  expect form.status("year/Fiat") == :answered(:number(1999)) and form.place() == "end"
}

test "adding an item to a refused list, and ending it, brings back the others" {
  var form = withdrawn_fiat()
  screen_after(edit form, "{to_cars}Audi{enter}{enter}")
  expect form.cars() == ["Fiat", "Audi"] and form.status("year/Fiat") == :answered(:number(1999))
  expect form.place() == "year/Audi"
}

test "the hint under a refused list says what Enter does, and how to withdraw the refusal" {
  var form = withdrawn_fiat()
  screen = screen_after(edit form, to_cars)
  expect screen.contains("Enter alone keeps the refusal. To withdraw it, add an item, or press ^X")
  expect not screen.contains("ends the list")
  expect screen_after(edit form, clear).contains("Enter alone ends the list.")
}

test "a choice that has no key is reached with Tab" {
  choices = List.filled_by(40, n => "c{n} \"Choice {n}\"").join(" ")
  var form =
    open(Interview.new(parser.parse("survey \"Many\" choice pick \"Which?\" \{ {choices} }")))
  expect screen_after(edit form, back_tab).contains("33 to 40 of 40")
  expect has_row(screen_after(edit form, enter), "Which?", "Choice 39")
}

test "a long consent statement can be read to its end" {
  statement = "Taking part is voluntary, and you may stop at any time. ".repeat(25)
  source = "survey \"Long\" yesno consent \"Welcome. {statement}Do you agree?\""
  var form = open(Interview.new(parser.parse(source)))
  expect screen_after(edit form, read_on).contains("agree?")
  expect screen_after(edit form, read_on + read_back).contains("│ Welcome.")
}

fn numbered_words(prefix: Str, count: Size) -> Text {
  List.filled_by(count, n => "{prefix}{n}").join(" ")
}

// Reads on until the screen stops changing, and expects each of these words to have been on it.
fn expect_readable(edit session: ui.Session, edit form: Form, words: Str) {
  var seen = Set<Text>(), previous = ""
  loop {
    screen = render(edit session, edit form).text()
    if screen == previous { break }
    for word in screen.words() { seen.add(word) }
    previous = screen
    session.send_keys(read_on)
  }

  expect words.words().filter(word => not seen.has(word)).is_empty()
}

test "every word of a question and its choices or items can be read, and what's picked is in view" (
  seed: Int,
) {
  var rng = random.new(seed)
  wording = numbered_words("w", 1 + rng.below(400))
  options = List.filled_by(1 + rng.below(10), at => numbered_words("o{at}w", 1 + rng.below(40)))
  choices = List.filled_by(options.size, at => "c{at} \"{options[at]}\"").join(" ")
  kind = ["list", "choice", "multi"][rng.below(3)]
  is_list = kind == "list"
  question = "{kind} q \"{wording}\"" + if is_list { "" } else { " \{ {choices} }" }
  var interview = Interview.new(parser.parse("survey \"Long\" {question}"))
  if is_list {
    for name in options { interview.change_list(0, :add(name)) }
  }

  // A refused list has a longer hint, which leaves less room.
  if rng.below(2) == 0 { _ = interview.reply(0, :refused) }

  var form = open(interview), session = ui.Session.new((40 + rng.below(80), 14 + rng.below(26)))
  form.move(-1)
  expect_readable(edit session, edit form, wording)
  for at, option in options {
    session.send_keys(tab)
    expect ui.highlighted_text(render(edit session, edit form)).contains("o{at}w0")
    expect_readable(edit session, edit form, option)
  }
}

table Press    | keys: Str {
  enter        | enter
  digit        | "1"
  year         | "2000{enter}"
  yes          | "y"
  no           | "n"
  previous     | up
  next         | down
  far_back     | page_up
  tab          | tab
  escape       | escape
  gap          | to_first_gap
  finish       | to_finish
  refuse       | refuse
  clear        | clear
  delete       | delete_item
  delete_first | delete_first_item
}

test "after any keys, the form is at a question that applies, and all it shows is saved" (
  presses: List<Press>,
) {
  var form = open(two_cars()), session = ui.Session.new((40, 14))
  Archive.new("data").save(1, form.interview)
  for press in [Press.far_back, :previous] + presses {
    session.send_keys(press.keys)
    _ = render(edit session, edit form)
    steps = form.interview.route.steps
    expect form.at == steps.size or steps[form.at].status.applies()
  }

  saved = Archive.new("data").load(1)
  expect saved.sheet == form.interview.sheet and saved.finished_at == form.interview.finished_at
}

test "a screen of any size can be drawn" (columns: u8, rows: u8, back: u8) {
  var form = open(two_cars()), session = ui.Session.new((Int(columns), Int(rows)))
  form.move(-(Int(back) % 16))
  _ = render(edit session, edit form)
}
