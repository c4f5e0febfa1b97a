// How a question is answered at the keyboard. The keys, the panel and its hint all go by this.
import ./interview { Interview }
import ./multi { Multi }
import ./questionnaire { Bounds, Choice, Kind, yes_or_no }
import ./typed_choice { is_typed }

pub type Answering =
  | keyed_choice(List<Choice>, keys: List<Char>)
  | typed_choice(List<Choice>)
  | ticks(Multi, keys: List<Char>)
  | items
  | text
  | number(Bounds)

// This is none past the last step.
pub fn answering_at(interview: Interview, at: Size) -> Answering? {
  if at >= interview.route.steps.size { return none }
  kind = interview.kind(at)
  match kind {
    :choice(_) | :choice_from(_) => {
      choices = interview.choices(at)
      if is_typed(choices) { return :typed_choice(choices) }
      :keyed_choice(choices, keys_for(kind, choices))
    }
    :multi(multi) => :ticks(multi, keys_for(kind, multi.choices))
    :list => :items
    :text => :text
    :number(bounds) => :number(bounds)
  }
}

// A multi's choices beyond the last key are reached with Tab.
fn keys_for(kind: Kind, choices: [Choice]) -> List<Char> {
  // A choice from a multi is always numbered, even if just Yes and No happen to be ticked.
  if choices == yes_or_no and kind is not :choice_from(_) { return ['y', 'n'] }
  "123456789abcdefghijklmnopqrstuvwxyz".first_bytes(choices.size).char_list()
}
