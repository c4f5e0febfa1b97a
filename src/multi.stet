// A question whose answer is several of its choices. Its ticks are a list of their codes, which is
// always in the questionnaire's order.
import ./questionnaire { Choice }

pub type Limit = Int where it >= 1

// `exclusive` has the codes of the choices that can only be ticked alone.
pub data Multi { choices: List<Choice>, exclusive: Set<Text>, limit: Limit? }

// The choices that have these codes, in the questionnaire's order.
pub fn Multi.chosen(self, codes: [Text]) -> List<Choice> {
  wanted = Set.of(codes)
  @choices.filter(choice => wanted.has(choice.code))
}

fn Multi.in_order(self, codes: [Text]) -> List<Text> { @chosen(codes).map(choice => choice.code) }

fn Multi.is_within_limit(self, ticks: [Text]) -> Bool { ticks.size <= (@limit else ticks.size) }

pub fn Multi.accepts(self, ticks: [Text]) -> Bool {
  not ticks.is_empty()
    and @is_within_limit(ticks)
    and ticks == @in_order(ticks)
    and (ticks.size == 1 or not ticks.any(code => @exclusive.has(code)))
}

// Ticks or unticks the choice at this index. Returns none if that would leave too many.
pub fn Multi.toggled(self, ticks: [Text], index: Size) -> List<Text>? {
  code = @choices[index].code
  if ticks.has(code) { return ticks.filter(other => other != code) }
  if @exclusive.has(code) { return [code] }
  more = @in_order(ticks.filter(other => not @exclusive.has(other)) + [code])
  if @is_within_limit(more) { more } else { none }
}
