fn modes(limit: Limit?) -> Multi {
  codes: List<Text> = ["car", "none", "bus", "bike", "unsure"]
  exclusive: List<Text> = ["none", "unsure"]
  Multi.new(codes.map(code => Choice { code, label: code }), Set.of(exclusive), limit)
}

// Toggles each of these choices in turn.
fn after(presses: Str, limit: Limit? = none) -> Text {
  multi = modes(limit)
  var ticks = List<Text>()
  for code in presses.words() {
    index = multi.choices.find_where(choice => choice.code == code) else panic("it's a choice")
    ticks = multi.toggled(ticks, index) else return "no room for {code}"
    expect ticks.is_empty() or multi.accepts(ticks)
  }

  ticks.join(" ")
}

test "ticks are in the questionnaire's order, and a second press unticks" {
  expect after("bike car bus") == "car bus bike"
  expect after("bike car bus car") == "bus bike"
  expect after("none none") == ""
}

test "an exclusive choice unticks all others, and any other unticks it" {
  expect after("car bus none") == "none"
  expect after("car none bus") == "bus"
  expect after("none unsure") == "unsure"
}

test "only a tick that would leave more than the limit is turned down" {
  expect after("car bus bike", 2) == "no room for bike"
  expect after("car bus car bike", 2) == "bus bike"
  expect after("car none bus", 1) == "bus"
}

test "an answer can't be empty, unknown, repeated, out of order, too long or partly exclusive" {
  ticks =
    each("", "tram", "car tram", "car car", "bus car", "car bus bike", "car none", "none unsure")
  expect not modes(2).accepts(ticks.words().map(code => copy code))
}
