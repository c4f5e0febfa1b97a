// The exported form of a finished interview: one line of JSON, which README.md describes.
import json { Json, Tree }
import ./route { Route, Status, Step }

data Record is Json { interview: Int, survey: Text, finished: Moment, answers: List<Answer> }

// The outcome is kept apart from the value, so that no answer can pass for a refusal or a skip.
data Answer is Json { question: Text, about: List<Subject>, status: Outcome, value: Tree? }

// `number` is the item's place in its list, which tells two items of the same name apart.
data Subject is Json { item: Text, number: Int }

type Outcome = answered | refused | skipped | unanswered

// This is given the route and not the sheet, so it can't see a shelved answer.
pub fn line(interview: Int, survey: Str, finished: Moment, route: Route) -> Text {
  json.encode(Record { interview, survey, finished, answers: route.steps.map(answer) }) + "\n"
}

fn answer(step: Step) -> Answer {
  claim (result.status is :answered) == (step.status is :answered(_))
  claim (result.status is :refused) == (step.status is :refused)
  claim (result.status is :skipped) == (step.status is :skipped)
  claim (result.value is not none) == (result.status is :answered)

  Answer {
    question: step.slot.question,
    about: step.rounds.map(round => Subject { item: round.item.name, number: round.number }),
    status: outcome(step.status),
    value: value(step),
  }
}

table outcome(status: Status) -> Outcome {
  :answered(_)            => :answered
  :refused                => :refused
  :skipped                => :skipped
  :unanswered or :waiting => :unanswered  // Nobody found out whether a waiting question applied.
}

fn value(step: Step) -> Tree? {
  :answered(given) = step.status else return none
  match given {
    :text(text) | :choice(text) => :text(text)
    :number(number) => :number(json.Number.from_int(number))
    :listed => :list(step.items.map(item => Tree.text(item.name)))
  }
}
