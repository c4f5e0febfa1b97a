import ./helpers { number, ticked }
import ./parser
import ./sheet { Reply }

const yes = Reply.answered(:choice("yes"))
const no = Reply.answered(:choice("no"))

fn statuses(source: Str, replies: [(Str, Reply)]) -> List<Status> {
  var sheet = Sheet.new()
  for (question, reply) in replies { sheet.set_reply(Slot { question }, reply) }
  follow(parser.parse("survey \"Test\" {source}"), sheet).steps.map(step => step.status)
}

const work = `
  yesno works "Do you work?"
  if works = yes { number hours "How many hours?" }
  if hours > 40 { text why "Why so many?" } else { text hobby "What else do you do?" }
  `

test "a shelved answer doesn't open the questions that hung on it" {
  expect statuses(work, [("works", yes), ("hours", number(50))])[1..]
    == [Status.answered(:number(50)), :unanswered, :skipped]
  expect statuses(work, [("works", no), ("hours", number(50))])[1..]
    == [Status.skipped, :skipped, :unanswered]
}

test "neither branch is taken or skipped while the deciding question is unanswered" {
  expect statuses(work, [("hours", number(50))])
    == [Status.unanswered, :waiting, :waiting, :waiting]
}

test "a refusal that doesn't apply is shelved like any other reply" {
  expect statuses(work, [("works", yes), ("hours", :refused)])[1] == :refused
  expect statuses(work, [("works", no), ("hours", :refused)])[1] == :skipped
}

// What becomes of a question under this condition.
fn under(condition: Str) -> Status {
  source = `
    number two "?" number three "?" number secret "?" number gap "?" text town "?"
    if two = 0 { number passed "?" }
    `
  statuses("{source} if {condition} \{ text probe \"?\" }", [
    ("two", number(2)),
    ("three", number(3)),
    ("secret", :refused),
    ("town", :answered(:text("ÅRHUS"))),
    ("passed", number(1)),
  ])[6]
}

test "conditions that hold" {
  expect under(
    each(
      "two = 2",
      "two != 3",
      "two < three",
      "two <= 2",
      "2 >= two",
      "three > two",
      `town = "Århus"`,
      "two is answered",
      "secret is refused",
      "passed is skipped",
      "not secret = 1",
      "gap = 1 or two = 2",
      "two = 2 and three = 3",
    )
  ) == :unanswered
}

test "conditions that don't hold" {
  expect under(
    each(
      "two = 3",
      "two != 2",
      "two < 2",
      "three <= two",
      "two >= 3",
      "two > 2",
      `town != "århus"`,
      "secret = 1",
      "secret != 1",
      "passed = 1",
      "two > passed",
      "gap = secret",
      "secret is skipped",
      "secret is answered",
      "passed is refused",
      "passed is answered",
      "gap = 1 and two = 3",
      "two = 3 or three = 2",
    )
  ) == :skipped
}

test "conditions that can't be decided yet" {
  expect under(
    each(
      "gap = 1",
      "not gap = 1",
      "two < gap",
      "gap is answered",
      "gap is refused",
      "gap is skipped",
      "gap = 1 and two = 2",
      "gap = 1 or two = 3",
    )
  ) == :waiting
}

const garage = `
  survey "Garage"
  list people "?"
  for person in people { number age "?" }
  list cars "?"
  for car in cars {
    list trips "?"
    for trip in trips { number miles "?" }
    for person in people { if age >= 17 { yesno drives "?" } }
  }
  if count(cars) > 1 { text favorite "?" }
  `

fn give_list(edit sheet: Sheet, list: Slot, names: [Str]) {
  for name in names { sheet.add_item(list, name) }
  sheet.set_reply(list, :answered(:listed))
}

// Ann, who's 40, and Bo, who's 9, have a Fiat, which has made one trip, and a Saab.
fn family() -> Sheet {
  var sheet = Sheet.new()
  give_list(edit sheet, Slot { question: "people" }, ["Ann", "Bo"])
  sheet.set_reply(Slot { question: "age", about: [:item(0)] }, number(40))
  sheet.set_reply(Slot { question: "age", about: [:item(1)] }, number(9))
  give_list(edit sheet, Slot { question: "cars" }, ["Fiat", "Saab"])
  give_list(edit sheet, Slot { question: "trips", about: [:item(2)] }, ["Rome"])
  sheet
}

fn asked(sheet: Sheet) -> Text {
  follow(parser.parse(garage), sheet).steps
    .filter(step => step.status.applies())
    .map(step => ([step.slot.question] + step.about.map(round => round.name)).join("/"))
    .join(" ")
}

test "sections repeat and nest, and a condition reads the answer about its own item" {
  expect asked(family())
    == "people age/Ann age/Bo cars trips/Fiat miles/Fiat/Rome "
      + "drives/Fiat/Ann trips/Saab drives/Saab/Ann favorite"
}

test "a list opens no sections while it's refused or half done" {
  var sheet = family()
  sheet.set_reply(Slot { question: "cars" }, each(Reply.refused, Reply.unanswered))
  expect asked(sheet) == "people age/Ann age/Bo cars"
}

// What becomes of a question under this condition, after this reply to a multi.
fn under_multi(condition: Str, reply: Reply, went: Reply = yes) -> Status {
  source = `
    yesno went "?"
    if went = yes { multi modes "?" { car "Car" bus "Bus" none "None" (exclusive) } }
    `
  statuses("{source} if {condition} \{ text probe \"?\" }", [("went", went), ("modes", reply)])[2]
}

test "has looks for any ticked choice, and count leaves out an exclusive one" {
  (codes, condition) = each(
    ("bus", "modes has bus and not modes has car and count(modes) = 1"),
    ("car bus", "modes has bus and modes has car and count(modes) = 2"),
    ("none", "modes has none and modes is answered and count(modes) = 0"),
  )
  expect under_multi(condition, ticked(codes)) == :unanswered
}

test "has and count are false of a refused or skipped multi, and wait for an unanswered one" {
  condition = each("modes has car", "count(modes) >= 0")
  expect under_multi("modes is refused and not {condition}", :refused) == :unanswered
  expect under_multi("modes is skipped and not {condition}", ticked("car"), no) == :unanswered
  expect under_multi(each("", "not ") + condition, :unanswered) == :waiting
}

test "a condition tests the choice of the section that it names, though codes are shared" {
  source = `
    multi a "?" { x "X" y "Y" } multi b "?" { x "X" y "Y" }
    for outer in a { for inner in b { if outer = y and inner != y { text probe "?" } } }
    `
  expect statuses(source, [("a", ticked("x y")), ("b", ticked("x y"))])[2..]
    == [Status.skipped, :skipped, :unanswered, :skipped]
}
