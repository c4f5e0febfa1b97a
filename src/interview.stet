// One respondent's interview, and the changes that can be made to it. A question is named by its
// position on the route. Changing it leaves it in that position, since nothing earlier depends on
// it.
import ./questionnaire { Choice, Kind, Questionnaire }
import ./route { Route }
import ./routing { follow, is_a_ticked_choice }
import ./sheet { Entry, Item, ItemId, Reply, Sheet, Slot, is_renamed }

pub type Interview {
  pub readonly questionnaire: Questionnaire,
  pub readonly sheet: Sheet,
  pub readonly route: Route,
  pub readonly finished_at: Moment?,
}
  // The route is never out of date.
  claim identical(@route, follow(@questionnaire, @sheet))
  claim @sheet.ids_are_distinct()

  // A question that applies is shown as refused just when a refusal is stored for it.
  claim every step in @route.steps {
    if step.status.applies() {
      (step.status is :refused) == (@sheet.entry(step.slot).reply is :refused)
    }
  }

  // A choice from a multi is only ever answered with one that's ticked at present.
  claim every step in @route.steps { is_a_ticked_choice(step, @questionnaire, @route.steps) }

  // Whatever ticks are recorded, shelved or not, keep to their own question's rules.
  claim ticks_are_answers(@questionnaire, @sheet)

spec fn ticks_are_answers(questionnaire: Questionnaire, sheet: Sheet) -> Bool {
  every slot: Slot {
    if sheet.entry(slot).reply is :answered(:ticked(codes)) {
      questionnaire.questions.get(slot.question)?.kind is some(:multi(multi))
        and multi.is_answer(codes)
    }
  }
}

pub type ListChange = add(name: Text) | rename(ItemId, name: Text) | delete(ItemId)

pub fn Interview.new(take questionnaire: Questionnaire) -> Interview {
  claim result.finished_at is none and result.sheet.entries.is_empty()

  sheet = Sheet.new()
  route = follow(questionnaire, sheet)
  Interview { questionnaire, sheet, route, finished_at: none }
}

// Returns none if the sheet has an answer that the questionnaire wouldn't have accepted, or has two
// items with one id.
pub fn Interview.resume(
  take questionnaire: Questionnaire,
  take sheet: Sheet,
  finished_at: Moment?,
) -> Interview? {
  claim if result is some(resumed) {
    identical(resumed.questionnaire, old questionnaire)
      and identical(resumed.sheet, old sheet)
      and resumed.finished_at == finished_at
  }

  if not sheet.entries.all((slot, entry) => fits(questionnaire, slot, entry)) { return none }
  if sheet.repeats_an_id() { return none }
  route = follow(questionnaire, sheet)
  Interview { questionnaire, sheet, route, finished_at }
}

fn fits(questionnaire: Questionnaire, slot: Slot, entry: Entry) -> Bool {
  question = questionnaire.questions.get(slot.question) else return false
  if entry.reply is :answered(value) and not question.kind.accepts(value, questionnaire) {
    return false
  }

  if slot.about.size != question.rosters.size { return false }
  for depth, subject in slot.about {
    if not questionnaire.questions[question.rosters[depth]].kind.can_repeat_for(subject) {
      return false
    }
  }

  question.kind is :list or entry.items.is_empty()
}

pub fn Interview.kind(self, at: Size) -> read Kind {
  @questionnaire.questions[@route.steps[at].slot.question].kind
}

// What a choice question offers at present.
pub fn Interview.choices(self, at: Size) -> List<Choice> {
  // The answer to a choice from a multi is always one of them.
  claim if @kind(at) is :choice_from(_) and @route.steps[at].status is :answered(value) {
    any choice in result { value == :choice(choice.code) }
  }

  match @kind(at) {
    :choice(choices) => choices
    :choice_from(origin) => @route.look_up(origin, @route.steps[at].about).subjects.map(subject => {
      :choice(code) = subject.id else panic("a multi's subjects are choices")
      Choice { code, label: subject.name }
    })
    else => panic("only a choice question offers choices")
  }
}

// The items that have been given for a list question, even if it isn't complete.
pub fn Interview.items(self, at: Size) -> List<Item> { @sheet.entry(@route.steps[at].slot).items }

// Records a reply, and returns the position to go to, which is past the last step if there's no
// gap.
// allow(slow-guard): it only goes through one question's choices.
pub fn Interview.reply(edit self, at: Size, reply: Reply) -> Size {
  require at < @route.steps.size and @route.steps[at].status.applies()
  require if reply is :answered(value) { @kind(at).accepts(value, @questionnaire) }

  spec step = (old self).route.steps[at]
  claim @sheet.entry(step.slot) == Entry { reply, items: (old self).sheet.entry(step.slot).items }
  claim every other: Slot {
    other == step.slot or @sheet.entry(other) == (old self).sheet.entry(other)
  }

  // A different reply reopens a finished interview, and the same one doesn't.
  claim @finished_at
    == if reply == (old self).sheet.entry(step.slot).reply { old @finished_at } else { none }

  // After a correction, it's the first gap of all.
  claim result == @route.steps.size or @route.steps[result].status is :unanswered
  claim if step.status is not :unanswered {
    every before in 0..result { @route.steps[before].status is not :unanswered }
  }

  is_correction = @route.steps[at].status is not :unanswered
  var sheet = @sheet
  sheet.set_reply(@route.steps[at].slot, reply)
  @replace_sheet(sheet)

  // A first reply doesn't go back to a gap that the interviewer has chosen to pass.
  @route.next_gap(if is_correction { 0 } else { at })
}

pub fn Interview.change_list(edit self, at: Size, change: ListChange) {
  require at < @route.steps.size and @route.steps[at].status.applies() and @kind(at) is :list

  spec slot = (old self).route.steps[at].slot
  spec before = (old self).sheet.entry(slot)
  claim match change {
    :add(name) =>
      @sheet.entry(slot).items == before.items + [Item { id: (old self).sheet.next_id, name }]
    :rename(id, name) => is_renamed(before.items, @sheet.entry(slot).items, id, name)
    :delete(id) => @sheet.entry(slot).items == before.items.filter(item => item.id != id)
  }

  claim @sheet.entry(slot).reply
    == if change is :add(_) and before.reply is :refused { Reply.unanswered } else { before.reply }

  // Nothing has been said about a new item, and nothing is left of one that's deleted.
  claim every other: Slot {
    if change is :add(_) and other.about.has(:item((old self).sheet.next_id)) {
      @sheet.entry(other) == Entry {}
    }
  }

  claim every other: Slot {
    if change is :delete(id) and other.about.has(:item(id)) { @sheet.entry(other) == Entry {} }
  }

  // Only the list itself changes, and what was said about an item that's deleted.
  claim every other: Slot {
    other == slot
      or (change is :delete(id) and other.about.has(:item(id)))
      or @sheet.entry(other) == (old self).sheet.entry(other)
  }

  // Any change to the list reopens a finished interview, and renaming an item as it was doesn't.
  claim @finished_at == if @sheet.entry(slot) == before { old @finished_at } else { none }

  list = @route.steps[at].slot
  var sheet = @sheet
  match change {
    :add(name) => sheet.add_item(list, name)
    :rename(id, name) => sheet.rename_item(list, id, name)
    :delete(id) => sheet.delete_item(list, id)
  }

  // Someone who names an item is no longer refusing.
  if change is :add(_) and sheet.entry(list).reply is :refused {
    sheet.set_reply(list, :unanswered)
  }

  @replace_sheet(sheet)
}

pub fn Interview.finish(edit self, now: Moment) {
  claim @finished_at == (old @finished_at else now) and identical(@sheet, old @sheet)

  if @finished_at is none { @finished_at = now }
}

// Any change reopens a finished interview, so that a half-made correction is never exported.
fn Interview.replace_sheet(edit self, take sheet: Sheet) {
  proved require sheet.ids_are_distinct() and ticks_are_answers(@questionnaire, sheet)

  if sheet != @sheet { @finished_at = none }
  @route = follow(@questionnaire, sheet)
  @sheet = sheet
}

// The questions that have a reply on the sheet, but don't apply or don't offer it at present.
pub fn Interview.shelved(self) -> Set<Slot> {
  var slots = Set<Slot>()
  for slot, entry in @sheet.entries {
    if entry.reply is not :unanswered and not @shows_reply(slot) { slots.add(slot) }
  }

  slots
}

pub fn Interview.shows_reply(self, slot: Slot) -> Bool {
  @route.position(slot) is some(at) and @route.steps[at].status.is_reply()
}
