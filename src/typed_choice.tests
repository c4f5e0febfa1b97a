// Types at choices that are too long for keys, or whose labels could be mistaken for keys.
import system { FakeDisk }
import ./desk { Desk, resume, start }
import ./helpers { find, options_on }
import ./keys { backspace, down, enter, escape, refuse, tab, up }

with Fs, Disk, FileInfo, FileControl = FakeDisk.new()

const scales = `
  survey "Scales"
  choice score "How likely?" {
    0 "0 Not at all"  1 "1"  2 "2"  3 "3"  4 "4"  5 "5"
    6 "6"  7 "7"  8 "8"  9 "9"  10 "10 Certainly"
  }
  choice kids "How many children do you teach?" {
    zero "0"  one "1"  two "2"  some "3 to 39"  many "40 or more"
  }
  choice stars "How many stars?" { a "1 star"  b "2 stars"  c "3 stars" }
  `

const countries = `
  survey "Countries"
  choice country "Which country?" {
    at "Austria"  au "Australia"  nz "New Zealand"  dk "Denmark"  za "South Africa"
    kr "South Korea"  it "Italy"  ne "Niger"  ng "Nigeria"  nw "Norway"
  }
  yesno born "Were you born there?"
  `

const no_match = "No choice matches that."
const several_match = "Several choices match that."

// The recorded code, or else the name of the step's status.
fn code(desk: Desk, step: Str) -> Text {
  if desk.status(step) is :answered(:choice(chosen)) { chosen } else { desk.state(step) }
}

test "a number on a scale is recorded as itself, and keys that match their labels stay" {
  var desk = start(scales)
  desk.press("7")
  expect desk.place() == "score" and code(resume(), "score") == "unanswered"
  desk.press(enter)
  expect desk.place() == "kids" and code(resume(), "score") == "7"
  desk.press("2{enter}2")
  expect desk.place() == "end" and code(desk, "kids") == "two" and code(desk, "stars") == "b"
}

test "Enter records the label that's typed, or the only one that begins with those words" {
  (source, step, typed, expected) = each(
    (scales, "score", "0", "0"),
    (scales, "score", "1", "1"),
    (scales, "score", "10", "10"),
    (scales, "kids", "3", "some"),
    (countries, "country", "Denmark", "dk"),
    (countries, "country", "Norway", "nw"),
    (countries, "country", " niger ", "ne"),
    (countries, "country", "new", "nz"),
  )
  var desk = start(source)
  desk.press_at(step, typed)
  expect desk.place() == step and resume().form().interview.sheet.entries.is_empty()
  desk.press(enter)
  expect code(resume(), step) == expected and desk.form().interview.sheet.entries.size == 1
  expect desk.form().at == find(desk.form().interview, step) + 1
}

test "text that names no label, or several, stays in the line with a message" {
  (source, step, typed, message) = each(
    (scales, "score", "11", no_match),
    (scales, "kids", "4", no_match),
    (countries, "country", "South", several_match),
    (countries, "country", "Den", no_match),
    (countries, "country", "Spain", no_match),
    (countries, "country", "dk", no_match),
    (countries, "country", "4", no_match),
  )
  var desk = start(source)
  screen = desk.press_at(step, "{typed}{enter}")
  expect screen.contains(message) and screen.contains("> {typed} ")
  expect desk.place() == step and resume().form().interview.sheet.entries.is_empty()
}

test "two equal labels both match, even beside a longer one, and Tab picks between them" {
  var desk = start(`survey "S" choice c "Which?" { z "0" a "Other" b "Other" c "Other car" }`)
  expect desk.press("Other{enter}").contains(several_match)
  desk.press(" car{enter}")
  expect code(desk, "c") == "c"
  desk.press_at("c", tab.repeat(3) + enter)
  expect code(desk, "c") == "b"
}

test "accents and inner spaces count, and a pick counts again once the text is erased" {
  var desk = start(`survey "S" choice c "Which?" { z "0" ci "Côte d'Ivoire" nz "New Zealand" }`)
  expect desk.press(each("cote", "New  Zealand") + enter).contains(no_match)
  desk.press("{escape}CÔTE{enter}")
  expect code(desk, "c") == "ci"
  expect desk.press_at("c", "{tab}x{enter}").contains(no_match) and code(desk, "c") == "ci"
  desk.press(backspace + enter)
  expect code(desk, "c") == "z"
}

test "y and n are the keys of just Yes and then No, in a multi or a choice" {
  var desk = start(`
    survey "S"
    multi m "Which?" { yes "Yes" no "No" }
    choice c "And?" { yes "Yes" no "No" }
    choice d "Or?" { no "No" yes "Yes" }
    `)
  expect desk.press("1").contains("0 ticked.")
  desk.press("ny{enter}2")
  expect desk.state("m") == "yes no" and desk.place() == "c" and code(desk, "c") == "unanswered"
  desk.press("ny")
  expect code(desk, "c") == "no" and desk.place() == "d" and code(desk, "d") == "unanswered"
  desk.press("2")
  expect code(desk, "d") == "yes"
}

test "ten labels are shown without keys, and nine with them" {
  var desk = start(countries)
  screen = desk.press("")
  expect screen.contains("│ Austria ") and screen.contains("│ > ")

  desk = start(countries.replace(`nw "Norway"`, ""))
  expect desk.press("").contains("│ 1 Austria ")
  desk.press("4")
  expect code(desk, "country") == "dk"
}

test "typed text holds the form and outranks a pick, and Enter alone keeps the reply" {
  var desk = start(countries)
  expect desk.press("Ital{each(down, tab)}").contains("or Esc to drop it")
  expect desk.place() == "country"
  desk.press(escape)
  desk.press("{refuse}{up}{enter}")
  expect code(desk, "country") == "refused" and desk.place() == "born"
  desk.press("{up}{tab}{enter}")
  expect code(desk, "country") == "at"
  desk.press("{up}{tab}Italy{enter}{up}{enter}")
  expect code(desk, "country") == "it" and desk.place() == "born"
}

test "a choice from a multi is typed or not by what it offers at that moment" {
  var desk = start(
    countries
      .replace("choice country", "multi country")
      .replace("yesno born", `choice most "Which most?" from country yesno born`)
  )
  desk.press("123456789a{enter}Norway{enter}")
  expect code(desk, "most") == "nw" and desk.place() == "born"
  desk.press_at("country", "1{enter}")
  expect options_on(desk.press_at("most", "")).ends_with("8 Nigeria, 9 Norway ✓")
  desk.press("1")
  expect code(desk, "most") == "au"
}
