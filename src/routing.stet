// Finds the route through a questionnaire. It's found from the start after every change, so it
// depends on the answers alone, and not on the order in which they were given or corrected.
part routing_proofs

import ./conditions { Truth, both, evaluate, meaning, opposite }
import ./multi { Multi }
import ./questionnaire { Node, Questionnaire }
import ./route { Route, Status, Step, Subject, named_step }
import ./sheet { Entry, Item, Sheet, Slot, Value }

// A question that the walk has come to.
type Place { slot: Slot, about: List<Subject>, applies: Truth }
  claim @slot.about == @about.map(subject => subject.id)

// The rest of a block.
data Task { nodes: [Node], about: List<Subject> = [], applies: Truth }

// A Walk never sees the sheet. It stops at each question, and `follow` tells it the reply.
type Walk { route: Route, tasks: List<Task>, place: Place? = none }

pub fn follow(questionnaire: Questionnaire, sheet: Sheet) -> Route {
  claim result.steps.map(step => asking_of(step))
    == block_askings(questionnaire.body, [], :yes, result.steps)
  claim every step in result.steps {
    shows_its_own_entry(step, questionnaire, sheet, result.steps)
  }

  claim every step in result.steps { is_a_ticked_choice(step, questionnaire, result.steps) }
  claim walked(questionnaire, sheet, result.steps.size) is some(ended)
    and identical(result, ended.route)
    and ended.place is none
  claim every at, step in result.steps {
    is_step_at(walked(questionnaire, sheet, at), step, result.steps)
  }

  var walk = Walk.new(questionnaire)
  while walk.place is some(place) {
    invariant walked(questionnaire, sheet, walk.route.steps.size) is some(same)
      and identical(walk, same)
    invariant every steps: List<Step> {
      if walk.route.steps.is_prefix_of(steps) {
        walk.route.steps.map(step => asking_of(step)) + still_to_ask(walk.place, walk.tasks, steps)
          == block_askings(questionnaire.body, [], :yes, steps)
      }
    }

    invariant every steps: List<Step> {
      if walk.route.steps.is_prefix_of(steps) {
        every step in walk.route.steps { shows_its_own_entry(step, questionnaire, sheet, steps) }
      }
    }

    invariant every steps: List<Step> {
      if walk.route.steps.is_prefix_of(steps) {
        every at, step in walk.route.steps {
          is_step_at(walked(questionnaire, sheet, at), step, steps)
        }
      }
    }

    invariant walk.place is not none or walk.tasks.is_empty()

    walk = walk.past(questionnaire, visible_entry(questionnaire, walk.route, place, sheet))
  }

  walk.route
}

// This is where answers are shelved: the sheet isn't read for a question that doesn't apply, and an
// answer that its question no longer offers is left on it.
fn visible_entry(questionnaire: Questionnaire, route: Route, place: Place, sheet: Sheet) -> Entry {
  claim every steps: List<Step> {
    if route.steps.is_prefix_of(steps) { result == entry_at(place, questionnaire, sheet, steps) }
  }

  if place.applies is not :yes { return Entry {} }
  entry = sheet.entry(place.slot)
  if entry.reply is :answered(value)
      and questionnaire.questions[place.slot.question].kind is :choice_from(origin)
      and not is_among(value, route.look_up(origin, place.about).subjects) {
    return Entry {}
  }

  entry
}

fn is_among(value: Value, subjects: [Subject]) -> Bool {
  value is :choice(code)
    and subjects.any(subject => subject.id is :choice(ticked) and ticked == code)
}

fn Walk.new(questionnaire: Questionnaire) -> Walk {
  claim result.route.steps.is_empty()
  claim result.place is not none or result.tasks.is_empty()
  claim every steps: List<Step> {
    still_to_ask(result.place, result.tasks, steps)
      == block_askings(questionnaire.body, [], :yes, steps)
  }

  var walk = Walk { route: Route.new(), tasks: [Task { nodes: questionnaire.body, applies: :yes }] }
  walk.place = next_place(edit walk.tasks, walk.route)
  walk
}

// Records the question that the walk is at, and moves on to the next.
fn Walk.past(take self, questionnaire: Questionnaire, take entry: Entry) -> Walk {
  claim old @place is some(here)
    and result.route.steps == old @route.steps + [step_at(questionnaire, here, entry)]
  claim result.place is not none or result.tasks.is_empty()
  claim every steps: List<Step> {
    if result.route.steps.is_prefix_of(steps) {
      still_to_ask(result.place, result.tasks, steps) == pending(old @tasks, steps)
    }
  }

  place = @place.take() else panic("the walk hasn't ended")
  @route.push(step_at(questionnaire, place, entry))
  @place = next_place(edit @tasks, @route)
  self
}

fn step_at(questionnaire: Questionnaire, take place: Place, entry: Entry) -> Step {
  status: Status = match (place.applies, entry.reply) {
    (:no, _) => :skipped
    (:unknown, _) => :waiting
    (:yes, :answered(value)) => :answered(value)
    (:yes, :refused) => :refused
    (:yes, :unanswered) => :unanswered
  }

  subjects: List<Subject> = match status {
    :answered(:ticked(codes)) => choice_subjects(questionnaire.multi(place.slot.question), codes)
    :answered(_) => item_subjects(entry.items)
    else => []
  }

  Step { slot: place.slot, about: place.about, status, subjects }
}

fn item_subjects(items: [Item]) -> List<Subject> {
  claim are_listed(result, items)

  List.filled_by(items.size, at => Subject {
    id: :item(items[at].id),
    name: items[at].name,
    number: at + 1,
  })
}

fn choice_subjects(multi: Multi, ticks: [Text]) -> List<Subject> {
  claim are_ticked(result, multi, ticks, multi.choices.size)

  ticked = Set.of(ticks)
  var subjects = List<Subject>()
  for at, choice in multi.choices {
    if ticked.has(choice.code) and not multi.exclusive.has(choice.code) {
      subjects.push(Subject { id: :choice(choice.code), name: choice.label, number: at + 1 })
    }
  }

  subjects
}

fn next_place(edit tasks: List<Task>, route: Route) -> Place? {
  claim result is not none or tasks.is_empty()
  claim every steps: List<Step> {
    if route.steps.is_prefix_of(steps) {
      still_to_ask(result, tasks, steps) == pending(old tasks, steps)
    }
  }

  while tasks.pop() is some(task) {
    invariant every steps: List<Step> {
      if route.steps.is_prefix_of(steps) { pending(tasks, steps) == pending(old tasks, steps) }
    }

    if task.nodes.is_empty() { continue }
    tasks.push(Task { ..task, nodes: task.nodes[1..] })
    match task.nodes[0] {
      :ask(question) => {
        slot = Slot { question, about: task.about.map(subject => subject.id) }
        return Place { slot, about: task.about, applies: task.applies }
      }
      :branch(branch) => {
        truth = evaluate(branch.condition, route, task.about)
        tasks.push(Task {
          ..task,
          nodes: branch.if_false,
          applies: both(task.applies, opposite(truth)),
        })

        tasks.push(Task { ..task, nodes: branch.if_true, applies: both(task.applies, truth) })
      }
      :repeat(roster, body) => {
        subjects = route.look_up(roster, task.about).subjects
        spec below = tasks
        for at, subject in reverse subjects {
          invariant every steps: List<Step> {
            pending(tasks, steps)
              == section_askings(body, subjects, at, task.about, task.applies, steps)
                + pending(below, steps)
          }

          tasks.push(Task { ..task, nodes: body, about: task.about + [subject] })
        }
      }
    }
  }

  none
}
