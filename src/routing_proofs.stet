// What's proved about routes.
part of routing

// A question that applies has just the reply that the sheet holds for it, so a shelved answer is
// back as soon as it applies and is offered. One that doesn't apply has nothing.
spec fn shows_its_own_entry(
  step: Step,
  questionnaire: Questionnaire,
  sheet: Sheet,
  steps: [Step],
) -> Bool {
  entry = offered_entry(step.slot, step.about, questionnaire, sheet, steps)
  match step.status {
    :answered(:ticked(codes)) => entry.reply == :answered(:ticked(codes))
      and questionnaire.questions.get(step.slot.question)?.kind is some(:multi(multi))
      and are_ticked(step.subjects, multi, codes, multi.choices.size)
    :answered(value) => entry.reply == :answered(value) and are_listed(step.subjects, entry.items)
    :refused => entry.reply is :refused and step.subjects.is_empty()
    :unanswered => entry.reply is :unanswered and step.subjects.is_empty()
    :skipped | :waiting => step.subjects.is_empty()
  }
}

// The sheet's entry, unless it's an answer to a choice from a multi that isn't among those offered.
spec fn offered_entry(
  slot: Slot,
  about: [Subject],
  questionnaire: Questionnaire,
  sheet: Sheet,
  steps: [Step],
) -> Entry {
  entry = sheet.entry(slot)
  :answered(value) = entry.reply else return entry
  some(:choice_from(origin)) = questionnaire.questions.get(slot.question)?.kind else return entry
  is_offered = value is :choice(code)
    and named_step(steps, origin, about) is some(ticks)
    and any subject in ticks.subjects { subject.id == :choice(code) }
  if is_offered { entry } else { Entry {} }
}

// Nobody is said to have picked what they didn't tick, or an exclusive choice.
pub spec fn is_a_ticked_choice(step: Step, questionnaire: Questionnaire, steps: [Step]) -> Bool {
  :answered(value) = step.status else return true
  some(:choice_from(origin)) =
    questionnaire.questions.get(step.slot.question)?.kind else return true
  value is :choice(code)
    and named_step(steps, origin, step.about) is some(ticks)
    and (any subject in ticks.subjects { subject.id == :choice(code) })
    and ticks.status is :answered(:ticked(codes))
    and codes.has(code)
    and questionnaire.questions.get(origin.question)?.kind is some(:multi(multi))
    and not multi.exclusive.has(code)
}

// There's a subject for each item, in order, with its own id, name and place.
spec fn are_listed(subjects: [Subject], items: [Item]) -> Bool {
  subjects.size == items.size and every at, item in items {
    subjects[at].id == :item(item.id)
      and subjects[at].name == item.name
      and subjects[at].number == at + 1
  }
}

// Of the first `count` choices, there's a subject for just those that are ticked and aren't
// exclusive, in the questionnaire's order, with the choice's own code, label and place.
spec fn are_ticked(subjects: [Subject], multi: Multi, ticks: [Text], count: Int) -> Bool {
  (every subject in subjects {
    subject.number <= count
      and multi.choices.get(subject.number - 1) is some(choice)
      and subject.id == :choice(choice.code)
      and subject.name == choice.label
      and ticks.has(choice.code)
      and not multi.exclusive.has(choice.code)
  })
    and (every at in 1..subjects.size { subjects[at - 1].number < subjects[at].number })
    and every at, choice in multi.choices {
      if at < count and ticks.has(choice.code) and not multi.exclusive.has(choice.code) {
        any subject in subjects { subject.number == at + 1 }
      }
    }
}

// Two sheets that differ only in what's shelved give the same route.
pub fn shelved_answers_have_no_effect(
  questionnaire: Questionnaire,
  a: Sheet,
  b: Sheet,
) -> ProofOnly<Bool> {
  claim result

  (first, second) = (follow(questionnaire, a), follow(questionnaire, b))
  spec agree = agree_on(questionnaire, first.steps, a, b)
  prove if agree { identical(first, second) } by {
    walks_agree(questionnaire, a, b, first.steps, min(first.steps.size, second.steps.size))
  }

  proof_only(if agree { identical(first, second) })
}

// The sheets have the same entry for each of these questions that applies, but for answers that
// aren't offered.
spec fn agree_on(questionnaire: Questionnaire, steps: [Step], a: Sheet, b: Sheet) -> Bool {
  every step in steps {
    step.status is :skipped | :waiting
      or offered_entry(step.slot, step.about, questionnaire, a, steps)
        == offered_entry(step.slot, step.about, questionnaire, b, steps)
  }
}

proof fn walks_agree(questionnaire: Questionnaire, a: Sheet, b: Sheet, steps: [Step], count: Int) {
  require 0 <= count <= steps.size
  require every at, step in steps { is_step_at(walked(questionnaire, a, at), step, steps) }
  require agree_on(questionnaire, steps, a, b)

  claim identical(walked(questionnaire, a, count), walked(questionnaire, b, count))

  if count > 0 { walks_agree(questionnaire, a, b, steps, count - 1) }
}

// The walk after this many questions, or none if it doesn't get that far without a panic.
spec fn walked(questionnaire: Questionnaire, sheet: Sheet, count: Int) -> Walk? {
  if count <= 0 { return started(questionnaire) }
  before = try walked(questionnaire, sheet, count - 1)
  if before.place is some(place) {
    advanced(questionnaire, before, entry_at(place, questionnaire, sheet, before.route.steps))
  } else {
    before
  }
}

spec fn entry_at(place: Place, questionnaire: Questionnaire, sheet: Sheet, steps: [Step]) -> Entry {
  if place.applies is not :yes { return Entry {} }
  offered_entry(place.slot, place.about, questionnaire, sheet, steps)
}

// To a proof, these are none if the call doesn't return.
fn started(questionnaire: Questionnaire) -> Walk? { Walk.new(questionnaire) }

fn advanced(questionnaire: Questionnaire, walk: Walk, entry: Entry) -> Walk? {
  walk.past(questionnaire, entry)
}

spec fn is_step_at(walk: Walk?, step: Step, steps: [Step]) -> Bool {
  walk is some(before)
    and before.route.steps.is_prefix_of(steps)
    and before.place is some(here)
    and here.slot == step.slot
    and here.about == step.about
    and (here.applies is :yes) == (step.status is not :skipped | :waiting)
}

// A question, the subjects that it's about, and whether it applies.
spec data Asking { question: Text, about: [Subject], applies: Truth }

spec fn asking_of(step: Step) -> Asking {
  applies: Truth = match step.status {
    :skipped => :no
    :waiting => :unknown
    :answered(_) | :refused | :unanswered => :yes
  }

  Asking { question: step.slot.question, about: step.about, applies }
}

// What a block of the questionnaire asks, in order, if its conditions and sections read these
// steps.
spec fn block_askings(nodes: [Node], about: [Subject], applies: Truth, steps: [Step]) -> [Asking] {
  if nodes.is_empty() { return [] }
  first: [Asking] = match nodes[0] {
    :ask(question) => [Asking { question, about, applies }]
    :branch(branch) => {
      truth = meaning(branch.condition, steps, about)
      block_askings(branch.if_true, about, both(applies, truth), steps)
        + block_askings(branch.if_false, about, both(applies, opposite(truth)), steps)
    }
    :repeat(roster, body) => match named_step(steps, roster, about) {
      some(step) => section_askings(body, step.subjects, 0, about, applies, steps)
      none => []
    }
  }

  first + block_askings(nodes[1..], about, applies, steps)
}

// A section is gone through once for each subject, from the one at `from`.
spec fn section_askings(
  body: [Node],
  subjects: List<Subject>,
  from: Int,
  about: [Subject],
  applies: Truth,
  steps: [Step],
) -> [Asking] {
  if not (0 <= from < subjects.size) { return [] }
  block_askings(body, about + [subjects[from]], applies, steps)
    + section_askings(body, subjects, from + 1, about, applies, steps)
}

spec fn pending(tasks: [Task], steps: [Step]) -> [Asking] {
  top = tasks.last() else return []
  block_askings(top.nodes, top.about, top.applies, steps) + pending(tasks[..tasks.size - 1], steps)
}

spec fn still_to_ask(place: Place?, tasks: [Task], steps: [Step]) -> [Asking] {
  here = place else return pending(tasks, steps)
  [Asking { question: here.slot.question, about: here.about, applies: here.applies }]
    + pending(tasks, steps)
}
