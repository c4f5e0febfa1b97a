// Where each question stands, given the answers. Conditions, wording and the export all read a
// Route and never the sheet, and a Route has no room for a shelved answer.
import ./questionnaire { Reference }
import ./sheet { Slot, SubjectId, Value }

// A question is `waiting` while an unanswered one leaves it open whether it applies.
pub type Status = answered(Value) | refused | unanswered | skipped | waiting

pub fn Status.applies(self) -> Bool { self is not :skipped | :waiting }

pub fn Status.is_reply(self) -> Bool { self is :answered(_) | :refused }

// What a section repeats for. It has an item's name and its place in its list, from 1, or a
// choice's label and its place among all of its question's choices.
pub data Subject { id: SubjectId, name: Text, number: Int }

// `about` has the subject of each section around the question, outermost first. `subjects` has the
// question's own, and is empty unless it's a roster that's answered.
pub data Step { slot: Slot, about: List<Subject>, status: Status, subjects: List<Subject> }

// The steps are in the order of asking, and include those that don't apply.
pub type Route { pub readonly steps: List<Step> = [], positions: Map<Slot, Size> = Map() }
  // Each step is found at its own position, so no two have the same slot.
  claim every at, step in @steps { @positions.get(step.slot) == at }
  claim every slot, at in @positions { at < @steps.size and @steps[at].slot == slot }

  // A step's answer is stored under the same subjects that it's shown and exported with.
  claim every step in @steps { step.slot.about == step.about.map(subject => subject.id) }

pub fn Route.new() -> Route { Route {} }

pub fn Route.push(edit self, take step: Step) {
  proved require step.slot.about == step.about.map(subject => subject.id)

  claim @steps == old @steps + [step]

  if @positions.put(step.slot, @steps.size) is not none {
    panic("a question is asked only once about the same subjects")
  }

  @steps.push(step)
}

pub fn Route.position(self, slot: Slot) -> Size? { @positions.get(slot) }

// Returns the step that a reference means, when it's made in the sections for these subjects.
pub fn Route.look_up(self, reference: Reference, about: [Subject]) -> read Step {
  claim @steps.has(result) and is_named(result, reference, about)
  claim every step in @steps {
    if is_named(step, reference, about) { step == result }
  }

  // It's about none but the current subjects.
  claim every own in result.about { about.any(current => current.id == own.id) }

  // It's still the same step when the route has grown.
  claim every later: List<Step> {
    if @steps.is_prefix_of(later) { named_step(later, reference, about) == result }
  }

  slot = Slot {
    question: reference.question,
    about: reference.depths.map(depth => about[depth].id),
  }

  @steps[@position(slot) else panic("the parser only lets an earlier question be mentioned")]
}

pub spec fn named_step(steps: [Step], reference: Reference, about: [Subject]) -> Step? {
  steps[try steps.find_where(step => is_named(step, reference, about))]
}

// The step is an asking of the reference's question, about the subjects at the reference's depths.
pub spec fn is_named(step: Step, reference: Reference, about: [Subject]) -> Bool {
  step.slot.question == reference.question
    and step.about.size == reference.depths.size
    and every at, depth in reference.depths {
      depth < about.size and step.about[at].id == about[depth].id
    }
}

// A gap is a question that applies and has no reply. Returns the position of the first one at or
// after `start`, or the number of steps if there's none.
pub fn Route.next_gap(self, start: Size) -> Size {
  claim result == @steps.size
    or (start <= result < @steps.size and @steps[result].status is :unanswered)
  claim every at in start..result { @steps[at].status is not :unanswered }

  for at in start..@steps.size {
    if @steps[at].status is :unanswered { return at }
  }

  @steps.size
}

pub fn Route.gap_count(self) -> Int { @steps.count(step => step.status is :unanswered) }
