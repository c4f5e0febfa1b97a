// Draws questionnaires at random, for tests that compare the program with a plain reading of them.
// Everything here is known by its name, so none of it shares the parser's depths.
import random { Rng }

pub type Sort = number | list | multi | choice

// Every multi has these choices, so that only its question tells two apart. Only "x" is exclusive.
pub const codes: List<Text> = ["a", "x", "b", "c"]
const choices_source = ` { a "The a" x "The x" (exclusive) b "The b" c "The c" }`

// `rosters` has the lists and multis of the sections around the question, and its wording is just
// what it `quotes`, which is every subject and question that it may mention. A choice is always
// `from` a multi.
pub data Ask { name: Text, sort: Sort, rosters: List<Text>, quotes: List<Text>, from: Text? }

pub type Part =
  | ask(Ask)
  | branch(Rule, if_true: List<Part>, if_false: List<Part>)
  | repeat(roster: Text, body: List<Part>)

pub type Rule =
  | is_small(question: Text)
  | is_below(question: Text, other: Text)
  | has_several(roster: Text)
  | has_ticked(multi: Text, code: Text)
  | has_chosen(choice: Text, code: Text, is_equal: Bool)
  | is_about(multi: Text, code: Text, is_equal: Bool)
  | ended_as(question: Text, outcome: Text)
  | negated(Box<Rule>)
  | both(Box<Rule>, Box<Rule>)
  | either(Box<Rule>, Box<Rule>)

pub data Survey { parts: List<Part> = [], asks: Map<Text, Ask> = Map() }

// These keep a route to about a hundred steps.
const max_questions = 13
const max_nesting = 4
const max_sections = 3

pub fn draw_survey(edit rng: Rng) -> Survey {
  var survey = Survey {}

  // Two lists and a multi come first, so that there's something to repeat for and to nest.
  for sort in [Sort.list, :list, :multi] {
    survey.parts.push(draw_ask(edit rng, edit survey.asks, [], sort))
  }

  for _ in 0..4 {
    survey.parts.push(draw_part(edit rng, edit survey.asks, [], 0))
  }

  survey
}

fn in_scope(asks: Map<Text, Ask>, rosters: [Text]) -> List<Ask> {
  asks.values().filter(ask => ask.rosters.all(roster => rosters.has(roster)))
}

fn draw_ask(edit rng: Rng, edit asks: Map<Text, Ask>, rosters: [Text], sort: Sort) -> Part {
  quotes = rosters.map(roster => "of_{roster}") + in_scope(asks, rosters).map(ask => ask.name)
  multis = in_scope(asks, rosters).filter(known => known.sort is :multi)
  from = if sort is :choice { rng.choice(multis)?.name } else { none }
  ask = Ask { name: "q{asks.size}", sort, rosters, quotes, from }
  asks[ask.name] = ask
  :ask(ask)
}

fn draw_part(edit rng: Rng, edit asks: Map<Text, Ask>, rosters: [Text], nesting: Int) -> Part {
  known = in_scope(asks, rosters)
  unused = known.filter(ask => ask.sort is :list | :multi and not rosters.has(ask.name))
  roll = if nesting < max_nesting and asks.size < max_questions { rng.below(10) } else { 9 }
  if roll < 5 - rosters.size
      and rosters.size < max_sections
      and rng.choice(unused) is some(roster) {
    return :repeat(
      roster.name,
      draw_block(edit rng, edit asks, rosters + [roster.name], nesting + 1),
    )
  }

  if roll is 5 | 6 {
    rule = draw_rule(edit rng, known, rosters, 2)
    if_true = draw_block(edit rng, edit asks, rosters, nesting + 1)
    return :branch(rule, if_true, draw_block(edit rng, edit asks, rosters, nesting + 1))
  }

  sort = [Sort.list, :multi, :choice, :number, :number][rng.below(5)]
  draw_ask(edit rng, edit asks, rosters, sort)
}

fn draw_block(
  edit rng: Rng,
  edit asks: Map<Text, Ask>,
  rosters: [Text],
  nesting: Int,
) -> List<Part> {
  var parts = List<Part>()
  for _ in 0..1 + rng.below(2) { parts.push(draw_part(edit rng, edit asks, rosters, nesting)) }
  parts
}

fn draw_rule(edit rng: Rng, known: [Ask], rosters: [Text], nesting: Int) -> Rule {
  if nesting > 0 and rng.below(3) == 0 {
    first = Box.of(draw_rule(edit rng, known, rosters, nesting - 1))
    second = Box.of(draw_rule(edit rng, known, rosters, nesting - 1))
    return match rng.below(3) {
      0 => :negated(first)
      1 => :both(first, second)
      else => :either(first, second)
    }
  }

  code = codes[rng.below(codes.size)]
  around = known.filter(ask => ask.sort is :multi and rosters.has(ask.name))
  if rng.below(3) == 0 and rng.choice(around) is some(multi) {
    return :is_about(multi.name, code, rng.below(2) == 0)
  }

  // The later of two is more often a repeated question.
  ask = known[max(rng.below(known.size), rng.below(known.size))]
  other = known[rng.below(known.size)]
  if rng.below(4) == 0 {
    return :ended_as(ask.name, ["answered", "refused", "skipped"][rng.below(3)])
  }

  if ask.sort is :multi and rng.below(2) == 0 { return :has_ticked(ask.name, code) }
  if ask.sort is :choice { return :has_chosen(ask.name, code, rng.below(2) == 0) }
  if ask.sort is not :number { return :has_several(ask.name) }
  if other.sort is not :number or other == ask {
    :is_small(ask.name)
  } else {
    :is_below(ask.name, other.name)
  }
}

pub fn Survey.source(self) -> Text { "survey \"Drawn\"\n{block_source(@parts)}" }

fn block_source(parts: [Part]) -> Text { parts.map(part => part_source(part) + "\n").join("") }

fn part_source(part: Part) -> Text {
  match part {
    :ask(ask) => {
      wording = ask.quotes.map(name => "\{{name}};").join("")
      from = if ask.from is some(multi) { " from {multi}" } else { "" }
      "{ask.sort.name} {ask.name} \"{wording}?\"{from}"
        + if ask.sort is :multi { choices_source } else { "" }
    }
    :branch(rule, if_true, if_false) =>
      "if {rule_source(rule)} \{\n{block_source(if_true)}} else \{\n{block_source(if_false)}}"
    :repeat(roster, body) => "for of_{roster} in {roster} \{\n{block_source(body)}}"
  }
}

fn rule_source(rule: Rule) -> Text {
  match rule {
    :is_small(question) => "{question} < 50"
    :is_below(question, other) => "{question} < {other}"
    :has_several(roster) => "count({roster}) > 1"
    :has_ticked(multi, code) => "{multi} has {code}"
    :has_chosen(choice, code, is_equal) => "{choice} {if is_equal { "=" } else { "!=" }} {code}"
    :is_about(multi, code, is_equal) => "of_{multi} {if is_equal { "=" } else { "!=" }} {code}"
    :ended_as(question, outcome) => "{question} is {outcome}"
    :negated(inner) => "not ({rule_source(inner)})"
    :both(first, second) => "({rule_source(first)} and {rule_source(second)})"
    :either(first, second) => "({rule_source(first)} or {rule_source(second)})"
  }
}
