// Reads the condition of an `if`, and checks that it compares like with like.
part of parser

fn Parser.condition(edit self) -> Condition {
  var parts: List<Condition> = [@conjunction()]
  while @eat_keyword("or") { parts.push(@conjunction()) }
  if parts.size == 1 { parts.remove(0) } else { :any_of(parts) }
}

fn Parser.conjunction(edit self) -> Condition {
  var parts: List<Condition> = [@simple_condition()]
  while @eat_keyword("and") { parts.push(@simple_condition()) }
  if parts.size == 1 { parts.remove(0) } else { :all_of(parts) }
}

fn Parser.simple_condition(edit self) -> Condition {
  max_depth 1000

  if @eat_keyword("not") { return :negated(@simple_condition()) }
  if @input.eat_token("(") {
    inner = @condition()
    @input.expect_token(")")
    return inner
  }

  (left, kind) = @term()
  if left is :answer(reference) and @eat_keyword("is") {
    return :has_outcome(reference, @outcome())
  }

  comparison = @comparison(kind)
  :compare(left, comparison, @term_like(kind))
}

fn Parser.outcome(edit self) -> Outcome {
  start = @next_offset()
  Outcome.from_name(@input.eat_word(name_bytes))
    else fail @input.error_at(start, "expected answered, refused or skipped")
}

fn Parser.comparison(edit self, kind: Kind) -> Comparison {
  start = @next_offset()
  for comparison in Comparison.all {
    if not @input.eat(comparison.symbol) { continue }
    if kind is :number(_) or comparison is :equal | :unequal { return comparison }
    fail @input.error_at(start, "only numbers can be compared with {comparison.symbol}")
  }

  fail @input.error_at(start, "expected is, =, !=, <, <=, > or >=")
}

fn Parser.term(edit self) -> (Term, Kind) {
  if @input.skip_to_token() is some('-' | '0'..='9') {
    return (:constant(:number(@number())), :number(Bounds {}))
  }

  if @eat_keyword("count") {
    @input.expect_token("(")
    list = @list_reference()
    @input.expect_token(")")
    return (:count(list), :number(Bounds {}))
  }

  (reference, kind) = @reference()
  (:answer(reference), kind)
}

// Reads the right side of a comparison whose left side is of this kind.
fn Parser.term_like(edit self, kind: Kind) -> Term {
  start = @next_offset()
  match kind {
    :list => fail @input.error_at(start, "a list can't be compared, but its count(…) can")
    :text => :constant(:text(@string()))
    :number(_) => {
      (term, :number(_)) = @term() else fail @input.error_at(start, "expected a number")
      term
    }
    :choice(choices) => {
      code = @input.eat_word(name_bytes)
      codes = choices.map(choice => choice.code)
      if not codes.has(code) {
        fail @input.error_at(start, "expected one of: {codes.join(", ")}")
      }

      :constant(:choice(code))
    }
  }
}
