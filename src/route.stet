// Where each question stands, given the answers. Conditions, wording and the export all read a
// Route and never the sheet, and a Route has no room for a shelved answer.
import ./questionnaire { Reference }
import ./sheet { Slot, Value }

// A question is `waiting` while an unanswered one leaves it open whether it applies.
pub type Status = answered(Value) | refused | unanswered | skipped | waiting

pub fn Status.applies(self) -> Bool { self is not :skipped | :waiting }

pub data Step { slot: Slot, status: Status }

// The steps are in the order of asking, and include those that don't apply.
pub type Route { pub readonly steps: List<Step> = [], positions: Map<Slot, Size> = Map() }

pub fn Route.new() -> Route { Route {} }

pub fn Route.push(edit self, take step: Step) {
  @positions[step.slot] = @steps.size
  @steps.push(step)
}

pub fn Route.position(self, slot: Slot) -> Size? { @positions.get(slot) }

pub fn Route.look_up(self, reference: Reference) -> read Step {
  slot = Slot { question: reference.question }
  @steps[@position(slot) else panic("the parser only lets an earlier question be mentioned")]
}
