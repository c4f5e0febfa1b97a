// Questionnaires and interviews for the tests of several modules, and ways to name their steps.
import io
import ./archive { Archive }
import ./form { Form }
import ./interview { Interview }
import ./parser
import ./route { Status }
import ./sheet { Reply }

pub const sample: Str = embed "../examples/travel.survey"

pub const cities_survey = `survey "S" text name "Name?" text city "City?"`

pub const cars_survey = """
  survey "Cars"
  text name "Your name?"
  list cars "Which cars?"
  for car in cars \{ number year "When was the \{car} built?" }
  if count(cars) = 0 \{ text why "Why no car?" }
  yesno more "Anything else?"
  """

pub const people_survey = `
  survey "People"
  list people "Who lives here?"
  for person in people {
    multi uses "What does {person} use?" { car "Car"  bus "Bus"  bike "Bicycle" }
  }
  for person in people {
    choice most "Which does {person} use most?" from uses
  }
  `

pub const commuters_survey = `
  survey "People"
  list people "Who lives here?"
  for person in people {
    multi uses "What does {person} use?" { car "Car"  bus "Bus" }
    for use in uses {
      list trips "{use}: where to?"
      for trip in trips { number km "How far is {trip}?" }
    }
  }
  `

pub const trips_survey = `
  survey "Trips"
  yesno went "Did you travel last week?"
  if went = yes {
    multi modes "How?" at most 3 {
      car "Car"  bus "Bus"  bike "Bicycle"  foot "Walking"
      none "None of these" (exclusive)
    }
    for mode in modes {
      number days "{mode}: on how many days?" from 1 to 7
      if mode = bus { yesno pass "Do you have a pass?" }
    }
  }
  if modes has car { yesno parking "Do you pay to park?" } else { yesno drives "Can you drive?" }
  if count(modes) > 1 { text best "Of {modes}, which is best?" }
  `

pub const main_mode_survey = `
  survey "Trips"
  yesno went "Did you travel last week?"
  if went = yes {
    multi modes "How?" {
      car "Car"  bus "Bus"  bike "Bicycle"  foot "Walking"
      none "None of these" (exclusive)
    }
  }
  choice main "Which did you use most?" from modes
  if main = bike { yesno helmet "Do you wear a helmet?" }
  text why "Why {main|not}?"
  `

// Opens data/, which is made if it's missing. The test provides the disk.
pub fn data_folder() -> Archive {
  io.make_folders("data")
  Archive.new("data")
}

pub fn single_spaced(screen: Str) -> Text { screen.words().list().join(" ") }

// The rows of the screen that offer a choice, as in "1 Car, 2 Bus ✓".
pub fn options_on(screen: Str) -> Text {
  rows = screen.lines().filter_map(line => line.strip_prefix("│ ")?.trim_suffix("│").trim())
  rows.filter(row => row.get(1) == ' ').join(", ")
}

pub fn choice(code: Str) -> Reply { :answered(:choice(code)) }
pub fn ticked(codes: Str) -> Reply { :answered(:ticked(codes.words().map(code => copy code))) }
pub fn number(n: Int) -> Reply { :answered(:number(n)) }
pub fn text(words: Str) -> Reply { :answered(:text(words)) }

// Names a step by its question and items, as in "days/Fiat/Ann". Past the last step is "end".
pub fn label(interview: Interview, at: Size) -> Text {
  step = interview.route.steps.get(at) else return "end"
  ([step.slot.question] + step.about.map(round => round.name)).join("/")
}

pub fn find(interview: Interview, wanted: Str) -> Size {
  for at in 0..interview.route.steps.size {
    if label(interview, at) == wanted { return at }
  }

  panic("there's no {wanted} on the route")
}

pub fn place_of(form: Form) -> Text { label(form.interview, form.at) }

pub fn status_of(form: Form, step: Str) -> Status {
  form.interview.route.steps[find(form.interview, step)].status
}

// Returns the label of the step that comes next.
pub fn give(edit interview: Interview, step: Str, reply: Reply) -> ignorable Text {
  next = interview.reply(find(interview, step), reply)
  label(interview, next)
}

pub fn give_list(edit interview: Interview, step: Str, names: [Str]) {
  for name in names { interview.change_list(find(interview, step), :add(name)) }
  give(edit interview, step, :answered(:listed))
}

pub fn blank_interview() -> Interview { Interview.new(parser.parse(sample)) }

// Ann has a Fiat and a Saab, and no question is left.
pub fn two_cars() -> Interview {
  var interview = blank_interview()
  give(edit interview, "name", text("Ann"))
  give(edit interview, "age", number(40))
  give(edit interview, "has_car", choice("yes"))
  give_list(edit interview, "cars", ["Fiat", "Saab"])
  give(edit interview, "year/Fiat", number(2021))
  give(edit interview, "fuel/Fiat", choice("electric"))
  give(edit interview, "home_charging/Fiat", :refused)
  give_list(edit interview, "drivers/Fiat", ["Bo"])
  give(edit interview, "days/Fiat/Bo", number(5))
  give(edit interview, "year/Saab", number(2011))
  give(edit interview, "fuel/Saab", choice("diesel"))
  give_list(edit interview, "drivers/Saab", [])
  give(edit interview, "favorite", text("The old one"))
  give(edit interview, "commute", choice("home"))
  interview
}

pub fn finished_interview() -> Interview {
  var interview = two_cars()
  interview.finish(Moment.epoch())
  interview
}
