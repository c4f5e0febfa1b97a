// A question whose answer is several of its choices. Its ticks are a list of their codes, which is
// always in the questionnaire's order.
import ./questionnaire { Choice }

pub type Limit = Int where it >= 1

// `exclusive` has the codes of the choices that can only be ticked alone.
pub type Multi {
  pub readonly choices: List<Choice>,
  pub readonly exclusive: Set<Text>,
  pub readonly limit: Limit?,
}
  claim codes_differ(@choices)

pub spec fn codes_differ(choices: [Choice]) -> Bool {
  every at, choice in choices {
    every earlier in 0..at { choices[earlier].code != choice.code }
  }
}

pub fn Multi.new(take choices: List<Choice>, take exclusive: Set<Text>, limit: Limit?) -> Multi {
  proved require codes_differ(choices)

  Multi { choices, exclusive, limit }
}

// An answer has only this question's choices, each once: at least one, no more than the limit, and
// an exclusive one only by itself.
pub spec fn Multi.is_answer(self, ticks: [Text]) -> Bool {
  ticks.size >= 1 and (if @limit is some(most) { ticks.size <= most }) and every at, code in ticks {
    (any choice in @choices { choice.code == code })
      and (every earlier in 0..at { ticks[earlier] != code })
      and (ticks.size == 1 or not @exclusive.has(code))
  }
}

// The choices that have these codes, in the questionnaire's order.
pub fn Multi.chosen(self, codes: [Text]) -> List<Choice> {
  wanted = Set.of(codes)
  @choices.filter(choice => wanted.has(choice.code))
}

// Whether a question that takes its choices from this one offers this code, once it's ticked.
pub fn Multi.can_offer(self, code: Str) -> Bool {
  @choices.any(choice => choice.code == code) and not @exclusive.has(code)
}

fn Multi.in_order(self, codes: [Text]) -> List<Text> { @chosen(codes).map(choice => choice.code) }

fn Multi.is_within_limit(self, ticks: [Text]) -> Bool { ticks.size <= (@limit else ticks.size) }

pub fn Multi.accepts(self, ticks: [Text]) -> Bool {
  claim if result { @is_answer(ticks) }

  not ticks.is_empty()
    and @is_within_limit(ticks)
    and ticks == @in_order(ticks)
    and (ticks.size == 1 or not ticks.any(code => @exclusive.has(code)))
}

// Ticks or unticks the choice at this index. Returns none if that would leave too many.
pub fn Multi.toggled(self, ticks: [Text], index: Size) -> List<Text>? {
  spec pressed = @choices[index].code

  // That choice changes, and the others stay as they were, unless one side is exclusive.
  claim if result is some(after) {
    every choice in @choices {
      after.has(choice.code)
        == if choice.code == pressed {
          not ticks.has(pressed)
        } else {
          ticks.has(choice.code)
            and (ticks.has(pressed) or not (@exclusive.has(pressed) or @exclusive.has(choice.code)))
        }
    }
  }

  claim if ticks.has(pressed) or @exclusive.has(pressed) or @limit is none { result is not none }

  code = @choices[index].code
  if ticks.has(code) { return ticks.filter(other => other != code) }
  if @exclusive.has(code) { return [code] }
  more = @in_order(ticks.filter(other => not @exclusive.has(other)) + [code])
  if @is_within_limit(more) { more } else { none }
}
