// Compares interviews with a model of the sample questionnaire. The model has no ids, slots or
// parser: answers live inside the car or the driver that they're about, and the routing is by hand.
import json
import ./helpers { blank_interview, choice, number, text, ticked }
import ./interview { Interview }
import ./record
import ./sheet { Reply }

// The household, whose parts are cars, or a car, whose parts are drivers, or a driver.
// A reply is "refused", "listed" or a value as JSON.
type Thing { name: Text = "", replies: Map<Text, Text> = Map(), parts: List<Thing> = [] }

// `state` is a reply, "skipped", "unanswered" or "waiting". `problem` is an index in `problems`.
type Row { question: Text, path: List<Size>, state: Text, problem: Size? }

const problems = ["delays", "cost", "crowds"]

// The household keeps a reply about a problem under a name such as "often cost".
fn reply_name(question: Str, problem: Size?) -> Text {
  if problem is some(at) { "{question} {problems[at]}" } else { question }
}

// In these, none means that it isn't known yet.
fn and_also(a: Bool?, b: Bool?) -> Bool? {
  if a == false or b == false { false } else if a == true and b == true { true } else { none }
}

fn negate(a: Bool?) -> Bool? { not try a }

fn is_one_of(state: Str, wanted: [Str]) -> Bool? {
  if state is "unanswered" | "waiting" { none } else { wanted.has(state) }
}

fn ask(
  edit rows: List<Row>,
  thing: Thing,
  path: [Size],
  question: Str,
  applies: Bool?,
  problem: Size? = none,
) -> ignorable Text {
  var state = if applies is none { "waiting" } else { "skipped" }
  if applies == true {
    state = thing.replies.get(reply_name(question, problem)) else "unanswered"
  }

  rows.push(Row { question, path, state, problem })
  state
}

fn model_rows(home: Thing) -> List<Row> {
  var rows = List<Row>()
  ask(edit rows, home, [], "name", true)
  age = ask(edit rows, home, [], "age", true)
  adult = ask(edit rows, home, [], "adult", is_one_of(age, ["refused"]))
  has_car = is_one_of(ask(edit rows, home, [], "has_car", true), [`"yes"`])
  cars = ask(edit rows, home, [], "cars", has_car)
  var has_several = is_one_of(cars, [])
  if cars == "listed" {
    for at, car in home.parts { car_rows(edit rows, car, at) }
    has_several = home.parts.size > 1
  }

  ask(edit rows, home, [], "favorite", and_also(has_car, has_several))
  is_minor = and_also(negate(is_one_of(age, ["18"])), negate(is_one_of(adult, [`"yes"`])))
  ask(edit rows, home, [], "wants_car", and_also(negate(has_car), negate(is_minor)))
  commute = ask(edit rows, home, [], "commute", true)
  travels = negate(is_one_of(commute, [`"home"`, "refused"]))
  ask(edit rows, home, [], "minutes", travels)
  problem_rows(edit rows, home, travels)
  rows
}

fn problem_rows(edit rows: List<Row>, home: Thing, travels: Bool?) {
  named = ask(edit rows, home, [], "problems", travels)
  for at, problem in problems {
    if not named.contains(problem) { continue }
    ask(edit rows, home, [], "often", true, at)
    ask(edit rows, home, [], "late", problem == "delays", at)
  }

  is_costly = is_one_of(named, [`["delays","cost"]`])
  ask(edit rows, home, [], "would_switch", and_also(travels, is_costly))
}

fn car_rows(edit rows: List<Row>, car: Thing, at: Size) {
  year = ask(edit rows, car, [at], "year", true)
  is_electric = is_one_of(ask(edit rows, car, [at], "fuel", true), [`"electric"`])
  ask(edit rows, car, [at], "home_charging", is_electric)
  ask(edit rows, car, [at], "replacing", and_also(negate(is_electric), is_one_of(year, ["2009"])))
  if ask(edit rows, car, [at], "drivers", true) == "listed" {
    for place, driver in car.parts { ask(edit rows, driver, [at, place], "days", true) }
  }
}

fn Thing.change(edit self, path: [Size], change: fn(edit Thing)) {
  if path.is_empty() { change(edit self) } else { @parts[path[0]].change(path[1..], change) }
}

fn model_answer(home: Thing, row: Row) -> Text {
  var thing = home, about = List<Text>()
  for at in row.path {
    thing = thing.parts[at]
    about.push(`{"item":"` + thing.name + `","number":` + "{at + 1}}")
  }

  if row.problem is some(at) {
    about.push(`{"item":"` + problems[at] + `","number":` + "{at + 1}}")
  }

  outcome: Text = match row.state {
    "refused" | "skipped" | "unanswered" => "\"{row.state}\""
    "waiting" => `"unanswered"`
    "listed" => `"answered","value":` + json.encode(thing.parts.map(part => part.name))
    else => `"answered","value":` + row.state
  }

  "\{\"question\":\"{row.question}\",\"about\":[{about.join(",")}],\"status\":{outcome}}"
}

// Two answers to each question, one on each side of any condition that reads it.
fn answer_to(question: Str, is_first: Bool) -> (Reply, Text) {
  (first, second) = match question {
    "cars" | "drivers" => return (:answered(:listed), "listed")
    "name" | "favorite" => return if is_first { (text("A"), `"A"`) } else { (text("B"), `"B"`) }
    "problems" if is_first => return (ticked("delays cost"), `["delays","cost"]`)
    "problems" => return (ticked("delays crowds"), `["delays","crowds"]`)
    "age" => ("17", "18")
    "year" => ("2009", "2010")
    "days" | "minutes" | "often" => ("1", "2")
    "fuel" => ("diesel", "electric")
    "commute" => ("bike", "home")
    else => ("yes", "no")
  }

  word = if is_first { first } else { second }
  if word.to_int() is some(n) { (number(n), word) } else { (choice(word), "\"{word}\"") }
}

type Action = answer(is_first: Bool) | refuse | clear | add(u8) | rename(u8) | delete(u8)

// Takes the action on both, at one of the questions that it suits.
fn act(edit interview: Interview, edit home: Thing, pick: u8, action: Action) {
  rows = model_rows(home)
  var suitable = List<Size>()
  for at, row in rows {
    is_suited = row.question is "cars" | "drivers" or action is :answer(_) | :refuse | :clear
    if is_suited and row.state is not "skipped" | "waiting" { suitable.push(at) }
  }

  if suitable.is_empty() { return }
  at = suitable[pick % suitable.size]
  row = rows[at]
  stored_as = reply_name(row.question, row.problem)
  items = interview.items(at)
  match action {
    :answer(_) | :refuse => {
      (reply, state) = if action is :answer(is_first) {
        answer_to(row.question, is_first)
      } else {
        (Reply.refused, "refused")
      }

      next = interview.reply(at, reply)
      home.change(row.path, thing => thing.replies[stored_as] = state)
      after = model_rows(home)
      start = if row.state == "unanswered" { at } else { 0 }
      gap = after[start..].find_where(later => later.state == "unanswered")
      expect next == if gap is some(offset) { start + offset } else { after.size }
    }
    :clear => {
      _ = interview.reply(at, :unanswered)
      home.change(row.path, thing => thing.replies[stored_as] = "unanswered")
    }
    :add(name) => {
      interview.change_list(at, :add("{name % 3}"))
      home.change(row.path, thing => {
        thing.parts.push(Thing { name: "{name % 3}" })
        if row.state == "refused" { thing.replies[stored_as] = "unanswered" }
      })
    }
    :rename(which) => if not items.is_empty() {
      interview.change_list(at, :rename(items[which % items.size].id, "new"))
      home.change(row.path, thing => thing.parts[which % items.size].name = "new")
    }
    :delete(which) => if not items.is_empty() {
      interview.change_list(at, :delete(items[which % items.size].id))
      home.change(row.path, thing => { _ = thing.parts.remove(which % items.size) })
    }
  }
}

// Random actions seldom get as far as the drivers, so these list three cars and then answer the
// rest.
fn fill_in(edit interview: Interview, edit home: Thing) {
  act(edit interview, edit home, 2, :answer(true))
  for name in 0..3 { act(edit interview, edit home, 0, :add(u8(name))) }
  act(edit interview, edit home, 3, :answer(true))
  for list in [1, 1, 2, 3] { act(edit interview, edit home, u8(list), :add(0)) }
  for pick in 3..24 {
    act(edit interview, edit home, u8(pick), :answer(pick % 4 != 0))
  }

  expect home.parts.size == 3 and home.parts[0].parts.all(driver => driver.replies.has("days"))
}

test "the export and the next question match the model's" (
  is_filled: Bool,
  actions: List<(u8, Action)>,
) {
  var interview = blank_interview(), home = Thing {}
  if is_filled { fill_in(edit interview, edit home) }
  for (pick, action) in actions {
    act(edit interview, edit home, pick, action)
    answers = model_rows(home).map(row => model_answer(home, row)).join(",")
    line = record.line(1, "", Moment.epoch(), interview.route)
    expect line.cut_text(`"answers":`).1 == "[{answers}]}\n"
  }
}
