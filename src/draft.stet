// What the interviewer has typed, picked or ticked at a question, and hasn't entered yet.
import unicode

pub type Draft {
  pub typed: Text = "",
  // What Tab put in the input, to be edited.
  prefilled: Text = "",
  // The choice or the item that Tab has moved to.
  pub readonly picked: Size? = none,
  // A multi's ticks, while they differ from the recorded ones.
  pub readonly changed_ticks: List<Text>? = none,
  // The choice or the item that was last picked, ticked or unticked, which has to stay in view.
  pub readonly focus: Size? = none,
}

pub fn Draft.new() -> Draft { Draft {} }

// What would be lost with a draft. Scraps are a pick, spaces, or text just as Tab filled it in.
// Those aren't worth holding the form on its question for, but Esc does drop them. Only text holds
// up Tab, which would overwrite it, and which is needed to reach more ticks.
pub table Pending | stops_moving: Bool | stops_tab: Bool | stops_suspending: Bool {
  nothing         | false              | false           | false
  scraps          | false              | false           | true
  ticks           | true               | false           | true
  text            | true               | true            | true
}

pub fn Draft.pending(self) -> Pending {
  if @changed_ticks is not none { return :ticks }
  if @typed != @prefilled and not unicode.trim(@typed).is_empty() { return :text }
  if @typed.is_empty() and @picked is none { :nothing } else { :scraps }
}

// Moves the pick through this many choices or items. Nothing is picked between the last and the
// first.
pub fn Draft.pick_next(edit self, count: Size, is_forward: Bool) {
  next = ((@picked else count) + if is_forward { 1 } else { count }) % (count + 1)
  @picked = if next == count { none } else { next }
  @focus = @picked
}

pub fn Draft.prefill(edit self, text: Str) { (@typed, @prefilled) = (text, text) }

// The choice at `toggled` has just been ticked or unticked.
pub fn Draft.set_ticks(edit self, take ticks: List<Text>, recorded: [Text], toggled: Size) {
  @changed_ticks = if ticks == recorded { none } else { ticks }
  @focus = toggled
}
