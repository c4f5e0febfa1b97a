import ./helpers { commuters_survey, main_mode_survey, people_survey, sample, trips_survey }

// Returns the mistake in a questionnaire whose second line is `line`.
fn mistake(line: Str) -> Text { mistake_in("survey \"Test\"\n{line}") }

fn mistake_in(source: Str) -> Text {
  _ = parse(source) catch e { return "{e.line}:{e.column} {e.message}" }
  "none"
}

test "each kind of question is read" {
  parsed = parse(`
    survey "Pets"  # a comment
    text name "Who is \"top dog\" #1?"
    number legs "How many legs?" from -1 to 8
    number fleas "How many fleas?"
    yesno bites "Does it bite?"
    choice size "How big?" { s "Small"  2 "Très grand" }
    `)
  expect parsed.title == "Pets" and parsed.body.size == 5
  expect parsed.questions.values().map(question => question.kind) == [
    Kind.text,
    :number(Bounds { low: -1, high: 8 }),
    :number(Bounds {}),
    :choice(yes_or_no),
    :choice([Choice { code: "s", label: "Small" }, Choice { code: "2", label: "Très grand" }]),
  ]
}

test "a file from a Windows editor is read" {
  expect parse("\u{feff}survey \"A\"\r\ntext a \"A?\"\r\n").questions.size == 1
}

test "a CR changes nothing before an LF, and anywhere else it's reported where it is" {
  source = """
    survey "S"  # a comment
    number n "N?" from 1

    # another
    if n >= 2 \{ text why "Why \{n|not}?" }
    """
  at = each(0..source.size + 1)
  edited = "{each("", "\u{feff}")}{source[..at]}\r{source[at..]}"
  if source.get(at) == '\n' {
    expect Questionnaire { ..parse(edited), source } == parse(source)
    return
  }

  lines = source[..at].split('\n').list()
  place = "{lines.size}:{lines[lines.size - 1].size + 1}"
  expect mistake_in(edited) == "{place} lines must end in LF or CRLF, and not in CR alone"
}

test "a mistake in a question is reported where it is" {
  expect parse(`text a "A?"`) fails ParseError { message: "expected the word survey", .. }
  expect mistake("") == "2:1 expected a question"
  expect mistake(`text a "A?" text a "B?"`) == "2:18 the name a is already in use"
  expect mistake(`text not "A?"`) == "2:6 not can't be used as a name"
  expect mistake(`text 1a "A?"`) == "2:6 1a can't be used as a name"
  expect mistake(`text a A?`) == "2:8 expected text in double quotes"
  expect mistake("text a \"A?\ntext b \"B?\"") == "2:11 a closing quote or brace is missing"
  expect mistake(`text a " "`) == "2:8 this text is blank"
  expect mistake(`number a "A?" from 2 to 1`) == "2:15 no number is in this range"
  expect mistake(`number a "A?" to 9223372036854775808`) == "2:18 this number is too large"
  expect mistake(`choice a "A?" { }`) == "2:17 expected a choice's code"
  expect mistake(`choice a "A?" { x "X" x "Y" }`) == "2:23 there's already a choice called x"
}

test "a multi is read with its limit and its exclusive choices" {
  (written, limit) = each(("", 0), ("at most 1", 1), ("at most 9", 9))
  parsed = parse(`survey "A" multi a "A?" ` + written + ` { x "X" (exclusive) y "Y" }`)
  :multi(multi) = parsed.questions["a"].kind else panic("it's a multi")
  expect multi.choices == [Choice { code: "x", label: "X" }, Choice { code: "y", label: "Y" }]
  expect multi.exclusive.keys() == ["x"] and multi.limit == Limit.of(limit)
}

test "a mistake in a limit or an exclusive choice is reported where it is" {
  (line, expected) = each(
    (`multi a "A?" at most 0 { x "X" }`, "2:22 the limit has to be at least 1"),
    (`multi a "A?" at most -1 { x "X" }`, "2:22 the limit has to be at least 1"),
    (`multi a "A?" at least 1 { x "X" }`, "2:17 expected the word most"),
    (`multi a "A?" { x "X" (only) }`, "2:23 expected the word exclusive"),
    (`multi a "A?" { x "X" x "Y" }`, "2:22 there's already a choice called x"),
    (`choice a "A?" at most 1 { x "X" }`, "2:15 only a multi question can have at most"),
    (`list a "A?" at most 1`, "2:13 only a multi question can have at most"),
    (`choice a "A?" { x "X" (exclusive) }`, "2:23 only a multi's choice can be exclusive"),
  )
  expect mistake(line) == expected
}

const asked = `number n "N?" text t "T?" yesno y "Y?"` + "\n"

fn condition_of(text: Str) -> Condition {
  parsed = parse("survey \"Test\" {asked} if {text} \{ }")
  :branch(branch) = parsed.body[3] else panic("it's an if")
  branch.condition
}

test "not binds tighter than and, which binds tighter than or" {
  expect condition_of("not n < 1 and y = yes or t is refused")
    == condition_of("((not (n < 1)) and y = yes) or t is refused")
  expect condition_of("n <= -1")
    == :compare(:answer(Reference { question: "n" }), :at_most, :constant(:number(-1)))
}

test "a mistake in a condition is reported where it is" {
  expect mistake(asked + `if z = 1 { } number z "Z?"`) == "3:4 no earlier question is called z"
  expect mistake(asked + `if y = maybe { }`) == "3:8 expected one of: yes, no"
  expect mistake(asked + `if y < no { }`) == "3:6 only numbers can be compared with <"
  expect mistake(asked + `if t = 1 { }`) == "3:8 expected text in double quotes"
  expect mistake(asked + `if n = t { }`) == "3:8 expected a number"
  expect mistake(asked + `if y { }`) == "3:6 expected is, =, !=, <, <=, > or >="
  expect mistake(asked + `if y is blue { }`) == "3:9 expected answered, refused or skipped"
  expect mistake(asked + `if y = no { text a "A?"`) == "3:11 this brace is never closed"
}

test "endless nesting is refused" {
  for opening in [
    "if n = 1 \{ ".repeat(2000),
    "if " + "(".repeat(2000),
    "if " + "not ".repeat(2000),
  ] {
    expect mistake(asked + opening).ends_with("this is nested too deeply")
  }
}

test "a mistake in a repeating section is reported where it is" {
  cars = `list cars "?" for car in cars { number year "?" }` + "\n"
  expect mistake(cars + `for car in cars { if year > count(cars) { } }`) == "none"
  expect mistake(cars + `if year > 1 { }`)
    == "3:4 year can only be used in a section that repeats for cars"
  expect mistake(cars + `for a in cars { for b in cars { } }`)
    == "3:26 this is already inside a section that repeats for cars"
  expect mistake(cars + `for car in cars { text car "?" }`) == "3:24 the name car is already in use"
  expect mistake(cars + `if cars = 1 { }`) == "3:11 a list can't be compared, but its count(…) can"
  expect mistake(asked + `for x in n { }`) == "3:10 expected a list or multi question"
}

test "a mistake in a condition on a multi or its choice is reported where it is" {
  inside = `multi modes "?" { car "Car" bus "Bus" } list people "?" `
    + `for person in people { for mode in modes {`
    + "\n"
  (condition, expected) = each(
    ("modes has tram", "4:14 expected one of: car, bus"),
    ("mode = tram", "4:11 expected one of: car, bus"),
    ("mode != tram", "4:12 expected one of: car, bus"),
    ("mode < bus", "4:9 expected = or !="),
    ("mode has bus", "4:9 expected = or !="),
    ("modes = car", "4:12 a multi can't be compared, so use has or count(…)"),
    ("n = modes", "4:8 expected a number"),
    ("person = bus", "4:4 a list's item can't be compared"),
    ("y has yes", "4:6 only a multi question can be tested with has"),
    ("people has car", "4:11 only a multi question can be tested with has"),
    ("count(modes) has car", "4:17 only a multi question can be tested with has"),
  )
  expect mistake("{asked}{inside}if {condition} \{ } } }") == expected
}

test "a slip in a whole questionnaire with a multi is reported where it is" {
  (source, was, now, expected) = each(
    (trips_survey, "modes has car", "modes has tram", "13:14"),
    (trips_survey, "mode = bus", "mode = tram", "10:15"),
    (trips_survey, "modes has car", "modes = car", "13:12"),
    (trips_survey, "went = yes", "went has yes", "3:9"),
    (trips_survey, "at most 3", "at most 0", "4:30"),
    (trips_survey, "multi", "choice", "4:23"),
    (commuters_survey, "for use in uses", "if person = bus", "5:6"),
  )
  expect mistake_in(source.replace(was, now)).starts_with("{expected} ")
}

test "a mistake with from is reported with its line and column" {
  main = `choice main "Which did you use most?" from modes`
  (was, now, expected) = each(
    ("from modes", "from went", "9:44 expected a multi question"),
    ("from modes", "from trams", "9:44 no earlier question is called trams"),
    ("from modes", "from main", "9:44 no earlier question is called main"),
    ("from modes", `from modes choice b "?" from main`, "9:68 expected a multi question"),
    (
      "from modes",
      `from modes { car "Car" }`,
      "9:50 a choice can have from or braces, but not both",
    ),
    (
      "from modes",
      `{ car "Car" } from modes`,
      "9:53 a choice can have from or braces, but not both",
    ),
    ("choice main", "multi main", "9:38 a multi can't take its choices from another"),
    (
      main,
      `multi main "?" at most 1 from modes`,
      "9:26 a multi can't take its choices from another",
    ),
    ("main = bike", "main = tram", "10:11 expected one of: car, bus, bike, foot, none"),
    ("main = bike", "main has bike", "10:9 only a multi question can be tested with has"),
  )
  expect mistake_in(main_mode_survey.replace(was, now)) == expected
  expect mistake_in(main_mode_survey.replace(main, "").replace("yesno went", "{main} yesno went"))
    == "2:44 no earlier question is called modes"
}

test "from can't name a list, or a repeated multi outside its section" {
  expect mistake_in(people_survey.replace("from uses", "from people"))
    == "7:52 expected a multi question"
  expect mistake_in(people_survey + "\n" + `choice best "?" from uses`)
    == "9:22 uses can only be used in a section that repeats for people"
}

test "a choice with from can be compared with an exclusive choice" {
  expect mistake_in(main_mode_survey.replace("main = bike", "main = none")) == "none"
}

test "the words of a multi can still be names and codes" {
  expect mistake(`
    yesno multi "?" multi has "?" at most 1 { has "?" and "?" } number at "?" text most "?"
    list exclusive "?"
    if multi = yes and has has has and has has and or at > count(exclusive) or most is refused { }
    `)
    == "none"
  expect mistake(`yesno has "?" if has = yes or has is refused { }`) == "none"
  expect mistake(`multi a "?" { has "?" } for has in a { if has = has { } }`) == "none"
}

test "a mistake in a quoted answer is reported where it is" {
  expect mistake(`text a "Is {a} right?"`) == "2:13 no earlier question is called a"
  expect mistake(asked + `text a "Is {t right?"`) == "3:15 expected } or |"
  expect mistake(asked + `text a "Is {t|it"`) == "3:18 a closing quote or brace is missing"
  expect mistake(asked + `choice a "?" { x "{t}" }`)
    == "3:19 only a question's wording can quote an answer"
}

test "a stray backslash, or a quotation in a fallback, is reported and not garbled" {
  (line, expected) = each(
    (`text a "Is he\she in?"`, `3:14 write \\ for a backslash`),
    (`if t = "HR\Payroll" { }`, `3:11 write \\ for a backslash`),
    (`text a "Hello {t|{n}}"`, "3:18 the words after | can't quote an answer"),
  )
  expect mistake(asked + line) == expected
}

// Writes words as README.md says to, with a backslash before each of these characters.
fn escaped(words: Str, specials: Str = `\"{`) -> Text {
  words.char_list()
    .map(char => if specials.char_list().has(char) { "\\{char}" } else { "{char}" })
    .join("")
}

fn written(piece: Piece) -> Text {
  match piece {
    :words(words) => escaped(words)
    :quote(reference, none) => "\{{reference.question}}"
    :quote(reference, some(fallback)) => "\{{reference.question}|{escaped(fallback, `\"{}`)}}"
    :subject(_) => panic("there are no sections")
  }
}

// Every text of one to six characters that can be made of these.
fn short_texts(chars: Str) -> List<Text> {
  var texts = List<Text>(), longest: List<Text> = [""]
  for _ in 0..6 {
    longest = longest.flat_map(text => chars.char_list().map(char => "{text}{char}"))
    texts.extend(longest)
  }

  texts
}

test "quoted text that's accepted can be written back just as it was, so none is lost or misread" {
  // Outside a fallback, a closing brace means the same with or without a backslash.
  for text in short_texts(`n\{|}`).filter(text => not text.contains(`\}`)) {
    parsed = parse("survey \"Test\" {asked} text a \"{text}\"") catch _ { continue }
    expect parsed.questions["a"].wording.map(written).join("") == text
  }

  for text in short_texts(`n\{`) {
    parsed = parse("survey \"{text}\" {asked}") catch _ { continue }
    expect escaped(parsed.title) == text
  }
}

test "any words are read back from quoted text in which they're escaped" (drawn: Text) {
  words = "x" + drawn.replace("\n", "").replace("\r", "")
  text = escaped(words, `\"{}`)
  parsed = parse("survey \"{text}\" {asked} text a \"{text}\{n|{text}}\"")
  expect parsed.title == words
  expect parsed.questions["a"].wording
    == [Piece.words(words), :quote(Reference { question: "n" }, words), :words("")]
}

test "a damaged file is read or refused, and never causes a panic" (position: u16, byte: u8?) {
  var damaged = copy sample.bytes
  at = Int(position) % damaged.size
  if byte is some(new) { damaged[at] = new } else { damaged.truncate(at) }
  _ = parse(damaged.utf8_lossy()) catch _ { return }
}
