// The exported form of a finished interview: one line of JSON, which README.md describes.
import json { Json, Tree }
import ./route { Route, Status, Step, Subject }
import ./sheet { Value }

data Record is Json { interview: Int, survey: Text, finished: Moment, answers: List<Answer> }

// The outcome is kept apart from the value, so that no answer can pass for a refusal or a skip.
data Answer is Json { question: Text, about: List<WrittenSubject>, status: Outcome, value: Tree? }

// `number` is the item's place in its list, which tells two items of the same name apart. A
// choice has its code as its `item`, and its place among all of its question's choices.
data WrittenSubject is Json { item: Text, number: Int }

type Outcome = answered | refused | skipped | unanswered

// This is given the route and not the sheet, so it can't see a shelved answer.
pub fn line(interview: Int, survey: Str, finished: Moment, route: Route) -> Text {
  claim any record: Record {
    result == json.encode(record) + "\n"
      and record.interview == interview
      and record.survey == survey
      and record.finished == finished
      and record.answers.size == route.steps.size
      and every at, step in route.steps { reports(record.answers[at], step) }
  }

  record = Record { interview, survey, finished, answers: route.steps.map(answer) }
  json.encode(record) + "\n"
}

// The answer has the step's own question, subjects, status and value.
spec fn reports(answer: Answer, step: Step) -> Bool {
  answer.question == step.slot.question
    and answer.about.size == step.about.size
    and (every depth, subject in step.about {
      answer.about[depth].item == (if subject.id is :choice(code) { code } else { subject.name })
        and answer.about[depth].number == subject.number
    })
    and match step.status {
      :answered(given) => answer.status is :answered
        and answer.value is some(written)
        and is_written_as(given, step.subjects, written)
      :refused => answer.status is :refused and answer.value is none
      :skipped => answer.status is :skipped and answer.value is none
      :unanswered | :waiting => answer.status is :unanswered and answer.value is none
    }
}

spec fn is_written_as(given: Value, items: [Subject], written: Tree) -> Bool {
  match given {
    :text(text) => written is :text(same) and same == text
    :choice(code) => written is :text(same) and same == code
    :number(number) => written is :number(digits) and digits.source == signed_decimal(number)
    :ticked(codes) => written is :list(texts)
      and texts.size == codes.size
      and every at, code in codes { texts[at] is :text(same) and same == code }
    :listed => written is :list(names)
      and names.size == items.size
      and every at, item in items { names[at] is :text(name) and name == item.name }
  }
}

fn answer(step: Step) -> Answer {
  claim reports(result, step)

  Answer {
    question: step.slot.question,
    about: step.about.map(written_subject),
    status: outcome(step.status),
    value: value(step),
  }
}

fn written_subject(subject: Subject) -> WrittenSubject {
  match subject.id {
    :item(_) => WrittenSubject { item: subject.name, number: subject.number }
    :choice(code) => WrittenSubject { item: code, number: subject.number }
  }
}

table outcome(status: Status) -> Outcome {
  :answered(_)            => :answered
  :refused                => :refused
  :skipped                => :skipped
  :unanswered or :waiting => :unanswered  // Nobody found out whether a waiting question applied.
}

fn value(step: Step) -> Tree? {
  :answered(given) = step.status else return none
  match given {
    :text(text) | :choice(text) => :text(text)
    :number(number) => :number(json.Number.from_int(number))
    :ticked(codes) => :list(codes.map(code => Tree.text(code)))
    :listed => :list(step.subjects.map(item => Tree.text(item.name)))
  }
}
