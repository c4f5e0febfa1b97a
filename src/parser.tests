// Returns the mistake in a questionnaire whose second line is `line`.
fn mistake(line: Str) -> Text {
  _ = parse("survey \"Test\"\n{line}") catch e { return "{e.line}:{e.column} {e.message}" }
  "none"
}

test "each kind of question is read" {
  parsed = parse(`
    survey "Pets"  # a comment
    text name "Who is \"top dog\" #1?"
    number legs "How many legs?" from -1 to 8
    number fleas "How many fleas?"
    yesno bites "Does it bite?"
    choice size "How big?" { s "Small"  2 "Très grand" }
    `)
  expect parsed.title == "Pets" and parsed.body.size == 5
  expect parsed.questions.values().map(question => question.kind) == [
    Kind.text,
    :number(Bounds { low: -1, high: 8 }),
    :number(Bounds {}),
    :choice(yes_or_no),
    :choice([Choice { code: "s", label: "Small" }, Choice { code: "2", label: "Très grand" }]),
  ]
}

test "a file from a Windows editor is read" {
  expect parse("\u{feff}survey \"A\"\r\ntext a \"A?\"\r\n").questions.size == 1
}

test "a mistake in a question is reported where it is" {
  expect parse(`text a "A?"`) fails ParseError { message: "expected the word survey", .. }
  expect mistake("") == "2:1 expected a question"
  expect mistake(`text a "A?" text a "B?"`) == "2:18 the name a is already in use"
  expect mistake(`text not "A?"`) == "2:6 not can't be used as a name"
  expect mistake(`text 1a "A?"`) == "2:6 1a can't be used as a name"
  expect mistake(`text a A?`) == "2:8 expected text in double quotes"
  expect mistake("text a \"A?\ntext b \"B?\"") == "2:11 the closing quote is missing"
  expect mistake(`text a " "`) == "2:8 this text is blank"
  expect mistake(`number a "A?" from 2 to 1`) == "2:15 no number is in this range"
  expect mistake(`number a "A?" to 9223372036854775808`) == "2:18 this number is too large"
  expect mistake(`choice a "A?" { }`) == "2:17 expected a choice's code"
  expect mistake(`choice a "A?" { x "X" x "Y" }`) == "2:23 there's already a choice called x"
}
