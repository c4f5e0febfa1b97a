// Compares interviews on drawn questionnaires with a model that reads them by plain recursion.
// It has no slots or depths: it knows the current subject of each roster by the roster's name.
import json
import random { Rng }
import ./drawn_surveys { Ask, Part, Rule, Survey, codes, draw_survey }
import ./helpers { choice, number, ticked }
import ./interview { Interview }
import ./parser
import ./record
import ./sheet { Reply }
import ./wording { question_text }

// Names are often the same, so an item is known by its `tag`, which never is. A choice has a
// `code`.
data Thing { tag: Text, name: Text, code: Text? = none }
data Current { roster: Text, thing: Thing, number: Int }

// `state` is a number, "listed", "ticked a b", "chose:a", "refused", "skipped", "unanswered" or
// "waiting". `offered` has the codes that a choice question offers.
data Row {
  ask: Ask,
  currents: List<Current>,
  state: Text,
  things: List<Thing>,
  offered: List<Text>,
}

type Model {
  survey: Survey,
  replies: Map<Text, Text> = Map(),
  things: Map<Text, List<Thing>> = Map(),
  tags_used: Int = 0,
}

type Rows = Map<Text, Row>

fn Model.key(self, question: Str, currents: [Current]) -> Text {
  rosters = @survey.asks[question].rosters
  own = currents.filter(current => rosters.has(current.roster))
  "{question} {own.map(current => current.thing.tag).sorted()}"
}

fn Model.rows(self) -> Rows {
  var rows = Map<Text, Row>()
  @read(@survey.parts, [], yes, edit rows)
  rows
}

// With these, "and" is the lesser of two, "or" is the greater, and "not" changes the sign.
const no = -1
const unknown = 0
const yes = 1

fn Model.read(self, parts: [Part], currents: [Current], applies: Int, edit rows: Rows) {
  for part in parts {
    match part {
      :ask(ask) => {
        key = @key(ask.name, currents)
        var is_asked = applies, offered = List<Text>()
        if ask.from is some(multi) {
          source = rows[@key(multi, currents)]
          offered = ticks_in(source.state).filter(code => code != "x")
          if offered.is_empty() {
            is_asked = min(applies, if status(source) == "unanswered" { unknown } else { no })
          }
        }

        var state = if is_asked == no { "skipped" } else { "waiting" }
        if is_asked == yes { state = @replies.get(key) else "unanswered" }
        if chosen_in(state) is some(code) and not offered.has(code) { state = "unanswered" }
        things: List<Thing> = if state == "listed" {
          @things.get(key) else []
        } else {
          ticks_in(state)
            .filter(code => code != "x")
            .map(code => Thing { tag: "{ask.name} {code}", name: "The {code}", code })
        }

        rows[key] = Row { ask, currents, state, things, offered }
      }
      :branch(rule, if_true, if_false) => {
        truth = @truth(rule, currents, rows)
        @read(if_true, currents, min(applies, truth), edit rows)
        @read(if_false, currents, min(applies, -truth), edit rows)
      }
      :repeat(roster, body) => for at, thing in copy rows[@key(roster, currents)].things {
        place = codes.find_where(code => thing.code == code) else at
        @read(body, currents + [Current { roster, thing, number: place + 1 }], applies, edit rows)
      }
    }
  }
}

fn ticks_in(state: Str) -> List<Text> { codes.filter(code => state.words().has(code)) }

fn chosen_in(state: Str) -> Text? { try state.strip_prefix("chose:") }

fn Model.truth(self, rule: Rule, currents: [Current], rows: Rows) -> Int {
  match rule {
    :is_small(question) => is_below(rows[@key(question, currents)].state, "50")
    :is_below(question, other) =>
      is_below(rows[@key(question, currents)].state, rows[@key(other, currents)].state)
    :has_several(roster) => {
      row = rows[@key(roster, currents)]
      is_below("1", if status(row) == "answered" { "{row.things.size}" } else { row.state })
    }
    :has_ticked(multi, code) => {
      row = rows[@key(multi, currents)]
      if status(row) == "unanswered" { return unknown }
      if ticks_in(row.state).has(code) { yes } else { no }
    }
    :has_chosen(question, code, is_equal) => {
      row = rows[@key(question, currents)]
      if status(row) == "unanswered" { return unknown }
      if chosen_in(row.state) is some(chosen) and (chosen == code) == is_equal { yes } else { no }
    }
    :is_about(multi, code, is_equal) => if currents.any(
      at => at.roster == multi and at.thing.code == code
    ) == is_equal {
      yes
    } else {
      no
    }
    :ended_as(question, outcome) => match status(rows[@key(question, currents)]) {
      "unanswered" => unknown
      ended => if ended == outcome { yes } else { no }
    }
    :negated(inner) => -@truth(inner, currents, rows)
    :both(first, second) => min(@truth(first, currents, rows), @truth(second, currents, rows))
    :either(first, second) => max(@truth(first, currents, rows), @truth(second, currents, rows))
  }
}

fn is_below(left: Str, right: Str) -> Int {
  if left is "refused" | "skipped" or right is "refused" | "skipped" { return no }
  (some(a), some(b)) = (left.to_int(), right.to_int()) else return unknown
  if a < b { yes } else { no }
}

fn status(row: Row) -> Text {
  match row.state {
    "refused" | "skipped" => row.state
    "unanswered" | "waiting" => "unanswered"
    else => "answered"
  }
}

fn Model.quote(self, name: Str, currents: [Current], rows: Rows) -> Text {
  if currents.first_where(current => name == "of_{current.roster}") is some(current) {
    return current.thing.name
  }

  row = rows[@key(name, currents)]
  if status(row) != "answered" { return "[{name}]" }
  names = match row.ask.sort {
    :number => return row.state
    :choice => return row.state.replace("chose:", "The ")
    :list => row.things.map(thing => thing.name)
    :multi => ticks_in(row.state).map(code => "The {code}")
  }

  match names {
    [] => "none"
    [a] => a
    [a, b] => "{a} and {b}"
    [a, b, c, ..] => "{a}, {b} and {c}"
  }
}

fn exported(row: Row) -> Text {
  about = row.currents.map(
    at => "\{\"item\":\"{at.thing.code else at.thing.name}\",\"number\":{at.number}}"
  )
  written = match row.ask.sort {
    :number => row.state
    :choice => json.encode(chosen_in(row.state))
    :list => json.encode(row.things.map(thing => thing.name))
    :multi => json.encode(ticks_in(row.state))
  }

  value = if status(row) == "answered" { ",\"value\":{written}" } else { "" }
  "\{\"question\":\"{row.ask.name}\",\"about\":[{about.join(",")}],\"status\":\"{status(row)}\"{value}}"
}

fn expect_agreement(interview: Interview, model: Model) {
  rows = model.rows()
  line = record.line(1, "", Moment.epoch(), interview.route)
  expect line.cut_text(`"answers":`).1 == "[{rows.values().map(exported).join(",")}]}\n"
  for at, row in rows.values() {
    quoted = row.ask.quotes.map(name => model.quote(name, row.currents, rows) + ";")
    step = interview.route.steps[at]
    expect question_text(interview.questionnaire, interview.route, step) == quoted.join("") + "?"
    expect (step.status is :waiting) == (row.state == "waiting")
    if row.ask.sort is :choice {
      expect interview.choices(at).map(offer => (offer.code, offer.label))
        == row.offered.map(code => (code, "The {code}"))
    }
  }
}

type Pair { interview: Interview, model: Model, rng: Rng }

fn Pair.new(seed: Int) -> Pair {
  var rng = random.new(seed)
  survey = draw_survey(edit rng)
  Pair { interview: Interview.new(parser.parse(survey.source())), model: Model { survey }, rng }
}

// Returns the position to go to.
fn Pair.reply(edit self, at: Size, key: Str, state: Str) -> ignorable Size {
  @model.replies[key] = state
  @interview.reply(at, match state {
    "refused" => Reply.refused
    "unanswered" => :unanswered
    "listed" => :answered(:listed)
    _ if state.strip_prefix("ticked ") is some(ticks) => ticked(ticks)
    _ if chosen_in(state) is some(code) => choice(code)
    else => number(state.to_int() else panic("any other state is a number"))
  })
}

fn Pair.draw_answer(edit self, row: Row) -> Text {
  if @rng.below(12) == 0 { return "refused" }
  match row.ask.sort {
    :number => "{@rng.below(100)}"
    :list => "listed"
    :choice => "chose:" + row.offered[@rng.below(row.offered.size)]
    :multi => "ticked " + ["x", "a", "b", "c", "a b", "a c", "b c", "a b c"][@rng.below(8)]
  }
}

fn Pair.add_item(edit self, at: Size, key: Str) {
  name = "name {@rng.below(5)}"
  @interview.change_list(at, :add(name))
  @model.tags_used += 1
  @model.things.get_or_insert(key, []).push(Thing { tag: "{@model.tags_used}", name })
  if @model.replies.get(key) == "refused" { @model.replies[key] = "unanswered" }
}

// Goes from gap to gap, as an interviewer would.
fn Pair.fill_gaps(edit self) {
  while @interview.route.steps.get(@interview.route.next_gap(0)) is not none {
    at = @interview.route.next_gap(0)
    (key, row) = @model.row_at(at)
    while row.ask.sort is :list and @interview.items(at).size < 2 { @add_item(at, key) }
    @reply(at, key, @draw_answer(row))
  }
}

fn Model.row_at(self, at: Size) -> (Text, Row) {
  entry = @rows().entry_list()[at]
  (entry.key, entry.value)
}

// Changes one question that applies. Rosters are fewer, so they're picked more often.
fn Pair.correct(edit self) {
  only_rosters = @rng.below(2) == 0
  var open = List<Size>()
  for at, row in @model.rows().values() {
    if row.state is not "skipped" | "waiting"
        and (row.ask.sort is :list | :multi or not only_rosters) {
      open.push(at)
    }
  }

  at = open[@rng.below(open.size)]
  (key, row) = @model.row_at(at)
  items = @interview.items(at)
  which = @rng.below(max(items.size, 1))
  match @rng.below(7) {
    0 | 1 if row.ask.sort is :list and items.size < 3 => @add_item(at, key)
    2 if not items.is_empty() => {
      name = "name {@rng.below(5)}"
      @interview.change_list(at, :rename(items[which].id, name))
      @model.things[key][which].name = name
    }
    3 if not items.is_empty() => {
      @interview.change_list(at, :delete(items[which].id))
      _ = @model.things[key].remove(which)
    }
    4 => @reply(at, key, if @rng.below(2) == 0 { "refused" } else { "unanswered" })
    else => {
      next = @reply(at, key, @draw_answer(row))
      after = @model.rows().values()
      start = if row.state == "unanswered" { at } else { 0 }
      expect next - start
        == (after[start..].find_where(later => later.state == "unanswered") else after.size - start)
    }
  }
}

test "on any questionnaire, the wording, the record and the next question are the model's" (
  seed: Int,
) {
  var pair = Pair.new(seed)
  for _ in 0..2 {
    pair.fill_gaps()
    expect_agreement(pair.interview, pair.model)
    for _ in 0..6 {
      pair.correct()
      expect_agreement(pair.interview, pair.model)
    }
  }
}

// The choice questions that apply, and whose answer has been unticked.
fn Model.unticked(self) -> List<Text> {
  rows = @rows()
  rows.keys().filter(key => {
    rows[key].state == "unanswered" and (@replies.get(key) else "").starts_with("chose:")
  })
}

test "the drawn corrections untick a chosen one, and tick it again" {
  for seed in 0..100 {
    var pair = Pair.new(seed)
    pair.fill_gaps()
    for _ in 0..12 {
      (before, replies) = (pair.model.unticked(), copy pair.model.replies)
      pair.correct()
      expect_agreement(pair.interview, pair.model)
      rows = pair.model.rows()
      if before.any(key => rows.get(key)?.state == replies[key]) { return }
    }
  }

  panic("no answer came back")
}

// The awkward ways in which this question's sections stand to each other, and to those of the ones
// that it quotes.
fn shapes(ask: Ask, survey: Survey) -> List<Text> {
  var found = List<Text>()
  for quoted in ask.quotes.filter_map(name => survey.asks.get(name)?.rosters) {
    depths = quoted.filter_map(roster => ask.rosters.find(roster))
    if depths == [1] {
      found.push("a roster that was outermost is nested in an unrelated one")
    }

    if not depths.is_sorted() { found.push("two rosters are nested the other way round") }
    if depths == [0, 2] { found.push("an unrelated roster comes between two others") }
  }

  if ask.from is some(multi) {
    if not survey.asks[multi].rosters.is_empty() { found.push("a choice is from a repeated multi") }
    if ask.rosters.has(multi) { found.push("a choice is inside its own multi's section") }
  }

  for at in 1..ask.rosters.size {
    (outer, inner) = (survey.asks[ask.rosters[at - 1]], survey.asks[ask.rosters[at]])
    found.push("a {inner.sort.name}'s section is inside a {outer.sort.name}'s")
  }

  found
}

test "the drawn questionnaires repeat twice over a list, and nest unrelated lists and multis" {
  var seen = Set<Text>()
  for seed in 0..100 {
    var pair = Pair.new(seed)
    survey = copy pair.model.survey
    found = Set.of(survey.asks.values().flat_map(ask => shapes(ask, survey)))
    if seen.has_all(found) { continue }
    seen.add_all(found)
    pair.fill_gaps()
    expect_agreement(pair.interview, pair.model)
  }

  expect seen.size == 9
}
