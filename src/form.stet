// An interview that's open on the screen, and what the interviewer can do to it. Every change is
// saved before it's shown, so there's nothing left to save when the form closes.
import unicode
import ./answering { Answering, answering_at }
import ./archive { Archive }
import ./interview { Interview, ListChange }
import ./questionnaire { Bounds, Choice, Kind }
import ./sheet { Item, Reply, Slot }
import ./typed_choice
import ./draft { Draft }

pub type Confirmation = delete(Item) | finish

pub type Form {
  pub readonly number: Int,
  pub readonly interview: Interview,
  // A question that applies, or the finishing row, which is just past the last step.
  pub readonly at: Size,
  // This is worked out on arriving at a question, since only earlier ones can change it, and it may
  // have thousands of choices. It's none on the finishing row.
  pub readonly answering: Answering?,
  pub draft: Draft = Draft.new(),
  pub notice: Text = "",
  pub confirming: Confirmation? = none,
  pub readonly is_closed: Bool = false,
}
  // Whatever changes the interview that's shown has saved just that interview.
  claim every method {
    @number == old @number
      and (identical(@interview, old @interview)
        or last Archive.save(_, number, saved) returned _
          and number == @number
          and identical(saved, @interview))
  }

pub fn Form.new(number: Int, take interview: Interview) -> Form {
  at = interview.route.next_gap(0)
  answering = answering_at(interview, at)
  Form { number, interview, at, answering }
}

// This is none on the finishing row.
pub fn Form.kind(self) -> read Kind? {
  if @at < @interview.route.steps.size { @interview.kind(@at) } else { none }
}

// Moves by this many questions, passing over those that don't apply.
pub fn Form.move(edit self, count: Int) {
  steps = @interview.route.steps
  var to = @at
  for _ in 0..count.abs() {
    if count < 0 {
      to = steps[..to].find_last_where(step => step.status.applies()) else break
    } else if to < steps.size {
      to += 1
      while to < steps.size and not steps[to].status.applies() { to += 1 }
    }
  }

  @leave_for(to)
}

pub fn Form.go_to_first_gap(edit self) { @leave_for(@interview.route.next_gap(0)) }

pub fn Form.go_to_end(edit self) { @leave_for(@interview.route.steps.size) }

fn Form.leave_for(edit self, at: Size) {
  if @draft.pending().stops_moving { @warn_of_draft() } else { @go_to(at) }
}

fn Form.warn_of_draft(edit self) {
  @notice = if @draft.pending() is :ticks {
    "Press Enter to record the ticks, or Esc to drop the changes."
  } else {
    "Press Enter to record what you typed, or Esc to drop it."
  }
}

fn Form.go_to(edit self, at: Size) {
  @at = at
  @answering = answering_at(@interview, at)
  @drop_draft()
}

fn Form.drop_draft(edit self) { @draft = Draft.new() }

// Drops what has been typed, picked or ticked. If there's nothing, it suspends the interview.
pub fn Form.cancel(edit self) {
  if @draft.pending().stops_suspending { @drop_draft() } else { @is_closed = true }
}

// Moves through the choices or the items, or fills in the recorded answer for editing.
pub fn Form.pick_next(edit self, is_forward: Bool) {
  if @draft.pending().stops_tab { return @warn_of_draft() }
  match @kind() else return {
    :choice(_) | :choice_from(_) => @draft.pick_next(@choices().size, is_forward)
    :multi(multi) => @draft.pick_next(multi.choices.size, is_forward)
    :list => @draft.pick_next(@interview.items(@at).size, is_forward)
    :text | :number(_) => {}
  }

  @draft.prefill(@text_to_edit())
}

fn Form.text_to_edit(self) -> Text {
  if @picked_item() is some(item) { return item.name }
  match @interview.route.steps[@at].status {
    :answered(:text(text)) => text
    :answered(:number(number)) => "{number}"
    else => ""
  }
}

pub fn Form.enter(edit self, archive: Archive, now: Moment) {
  spec before = (old self).interview
  spec is_alone = unicode.trim(old @draft.typed).is_empty()
    and old @draft.picked is none
    and old @draft.changed_ticks is none

  // Enter alone never changes a refusal, on this question or any other.
  claim every slot: Slot {
    if is_alone and before.sheet.entry(slot).reply is :refused {
      @interview.sheet.entry(slot) == before.sheet.entry(slot)
    }
  }

  // On a refused question it's no change at all, so a finished interview stays finished.
  claim if is_alone and before.route.steps.get(old @at)?.status == :refused {
    identical(@interview, before) and Archive.save never called
  }

  typed = copy unicode.trim(@draft.typed)
  match copy @kind() else return @ask_to_finish(archive, now) {
    :list => @enter_item(archive, typed)
    :choice(_) | :choice_from(_) => @enter_choice(archive, typed)
    :multi(_) => @enter_ticks(archive)
    :text | :number(_) if typed.is_empty() => @move_on_if_replied()
    :text => @reply(archive, :answered(:text(typed)))
    :number(bounds) => if typed.to_int() is some(number) and bounds.has(number) {
      @reply(archive, :answered(:number(number)))
    } else {
      @notice = "That isn't {describe(bounds)}."
    }
  }
}

pub fn describe(bounds: Bounds) -> Text {
  match (bounds.low, bounds.high) {
    (some(low), some(high)) => "a whole number from {low} to {high}"
    (some(low), none) => "a whole number of {low} or more"
    (none, some(high)) => "a whole number of {high} or less"
    (none, none) => "a whole number"
  }
}

fn Form.move_on_if_replied(edit self) {
  if @interview.route.steps[@at].status is :unanswered {
    @notice = "Give an answer, or press Down to leave this unanswered."
  } else {
    @move(1)
  }
}

pub fn Form.choices(self) -> List<Choice> { @interview.choices(@at) }

pub fn Form.choose(edit self, archive: Archive, index: Size) {
  @reply(archive, :answered(:choice(@choices()[index].code)))
}

fn Form.enter_choice(edit self, archive: Archive, typed: Str) {
  // Whatever is picked, text records a label that it names, or else nothing.
  spec before = (old self).interview
  claim typed.is_empty() or identical(@interview, before) or any choice in before.choices(old @at) {
    typed_choice.names(typed, choice.label)
      and @interview.sheet.entry(before.route.steps[old @at].slot).reply
        == :answered(:choice(choice.code))
  }

  if typed.is_empty() {
    return if @draft.picked is some(at) { @choose(archive, at) } else { @move_on_if_replied() }
  }

  match typed_choice.matches(@choices(), typed) {
    [] => @notice = "No choice matches that."
    [choice] => @reply(archive, :answered(:choice(choice.code)))
    else => @notice = "Several choices match that."
  }
}

// The ticks that are on the screen, whether or not they've been entered.
pub fn Form.ticks(self) -> List<Text> { @draft.changed_ticks else @recorded_ticks() }

fn Form.recorded_ticks(self) -> List<Text> {
  if @interview.route.steps[@at].status is :answered(:ticked(codes)) { codes } else { [] }
}

// Ticks or unticks a choice. Nothing is recorded until Enter.
pub fn Form.toggle(edit self, index: Size) {
  claim identical(@interview, old @interview) and Archive.save never called

  some(:multi(multi)) = @kind() else panic("only a multi question has ticks")
  ticks = multi.toggled(@ticks(), index) else {
    limit = multi.limit else panic("only a limit turns a tick down")
    @notice = "At most {limit} can be ticked. Untick one first."
    return
  }

  @draft.set_ticks(ticks, @recorded_ticks(), index)
}

pub fn Form.toggle_picked(edit self) {
  if @draft.picked is some(at) {
    @toggle(at)
  } else {
    @notice = "Press Tab to pick the choice to tick."
  }
}

fn Form.enter_ticks(edit self, archive: Archive) {
  ticks = @ticks()
  if ticks.is_empty() and @interview.route.steps[@at].status is not :refused {
    @notice = "Tick at least one choice."
  } else if @draft.changed_ticks is none {
    @move_on_if_replied()
  } else {
    @reply(archive, :answered(:ticked(ticks)))
  }
}

pub fn Form.refuse(edit self, archive: Archive) {
  if @kind() is not none { @reply(archive, :refused) }
}

// Takes the reply back, and stays on the question.
pub fn Form.clear(edit self, archive: Archive) {
  if @kind() is none { return }
  var changed = @interview
  _ = changed.reply(@at, :unanswered)
  if @save_change(archive, changed) { @drop_draft() }
}

fn Form.reply(edit self, archive: Archive, reply: Reply) {
  // Once a correction is saved, the form is at the first gap.
  claim if Archive.save returned _
      and (old self).interview.route.steps[old @at].status is not :unanswered {
    @at == @interview.route.next_gap(0)
  }

  var changed = @interview
  next = changed.reply(@at, reply)
  if @save_change(archive, changed) { @go_to(next) }
}

fn Form.enter_item(edit self, archive: Archive, name: Str) {
  if @picked_item() is some(item) {
    if name.is_empty() { return @ask_to_delete() }
    @change_list(archive, :rename(item.id, name))
  } else if name.is_empty() {
    is_refused = @interview.route.steps[@at].status is :refused
    if is_refused { @move_on_if_replied() } else { @reply(archive, :answered(:listed)) }
  } else if @interview.sheet.next_id == Size.largest() {
    // Only a file that was edited by hand can have used up the ids.
    @notice = "This interview can't take any more items."
  } else {
    @change_list(archive, :add(name))
  }
}

fn Form.picked_item(self) -> Item? {
  if @kind() is some(:list) { @interview.items(@at)[try @draft.picked] } else { none }
}

pub fn Form.ask_to_delete(edit self) {
  if @picked_item() is some(item) {
    @confirming = :delete(item)
  } else if @kind() is some(:list) {
    @notice = "Press Tab to pick the item to delete."
  }
}

fn Form.change_list(edit self, archive: Archive, change: ListChange) {
  var changed = @interview
  changed.change_list(@at, change)
  if @save_change(archive, changed) { @drop_draft() }
}

fn Form.ask_to_finish(edit self, archive: Archive, now: Moment) {
  has_gaps = @interview.route.gap_count() > 0
  if has_gaps and @interview.finished_at is none {
    @confirming = :finish
  } else {
    @finish(archive, now)
  }
}

fn Form.finish(edit self, archive: Archive, now: Moment) {
  var changed = @interview
  changed.finish(now)
  if @save_change(archive, changed) { @is_closed = true }
}

pub fn Form.confirm(edit self, archive: Archive, now: Moment) {
  match @confirming.take() else return {
    :delete(item) => @change_list(archive, :delete(item.id))
    :finish => @finish(archive, now)
  }
}

// Every change goes through here. Returns false, and changes nothing, if it can't be saved.
fn Form.save_change(edit self, archive: Archive, take changed: Interview) -> Bool {
  claim if result {
    identical(@interview, old changed)
      and any Archive.save(_, number, saved) returned _ {
        number == @number and identical(saved, @interview)
      }
  } else {
    identical(@interview, old @interview)
  }

  claim result == (Archive.save returned _)

  archive.save(@number, changed) catch e {
    @notice = "Not recorded, since it couldn't be saved: {e.unquoted()}"
    return false
  }

  @notice = describe_change(@interview, changed)
  @interview = changed
  true
}

fn describe_change(before: Interview, after: Interview) -> Text {
  var sentences = List<Text>()
  (was_shelved, now_shelved) = (before.shelved(), after.shelved())
  shelved = now_shelved.difference(was_shelved).size

  // A shelved answer that has been replaced by a new reply hasn't come back.
  restored = was_shelved.count(slot => {
    after.shows_reply(slot) and after.sheet.entry(slot).reply == before.sheet.entry(slot).reply
  })

  if shelved > 0 {
    sentences.push("{shelved.with_noun("answer", "answers")} shelved.")
  }

  if restored > 0 {
    sentences.push("{restored.with_noun("answer", "answers")} brought back.")
  }

  if before.finished_at is not none and after.finished_at is none {
    sentences.push("Reopened: finish it again to export it.")
  }

  sentences.join(" ")
}
