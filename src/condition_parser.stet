// Reads the condition of an `if`, and checks that it compares like with like.
part of parser

fn Parser.condition(edit self) -> Condition {
  var parts: List<Condition> = [@conjunction()]
  while @eat_keyword("or") { parts.push(@conjunction()) }
  if parts.size == 1 { parts.remove(0) } else { :any_of(parts) }
}

fn Parser.conjunction(edit self) -> Condition {
  var parts: List<Condition> = [@simple_condition()]
  while @eat_keyword("and") { parts.push(@simple_condition()) }
  if parts.size == 1 { parts.remove(0) } else { :all_of(parts) }
}

fn Parser.simple_condition(edit self) -> Condition {
  max_depth 1000

  if @eat_keyword("not") { return :negated(@simple_condition()) }
  if @input.eat_token("(") {
    inner = @condition()
    @input.expect_token(")")
    return inner
  }

  if @subject_test() is some(condition) { return condition }
  left = @term()
  if left is :answer(reference) and @eat_keyword("is") {
    return :has_outcome(reference, @outcome())
  }

  start = @next_offset()
  if @eat_keyword("has") {
    if left is :answer(reference) and @kind(reference) is :multi(_) {
      return :has_choice(reference, @code_of(reference.question))
    }

    fail @input.error_at(start, "only a multi question can be tested with has")
  }

  comparison = @comparison(@is_number(left))
  right = @term_like(left)
  :compare(left, comparison, right)
}

// Reads `mode = bus` or `mode != bus`. Returns none unless the next word is one that a `for` named.
fn Parser.subject_test(edit self) -> Condition? {
  start = @next_offset()
  depth = try @sections.find_where(section => @is_keyword_next(section.subject))
  section = copy @sections[depth]
  if @questions[section.roster].kind is :list {
    fail @input.error_at(start, "a list's item can't be compared")
  }

  @expect_keyword(section.subject)
  is_negated = @input.eat_token("!=")
  if not is_negated and not @input.eat_token("=") { fail @input.error("expected = or !=") }
  is_choice = Condition.is_choice(depth, @code_of(section.roster))
  if is_negated { :negated(is_choice) } else { is_choice }
}

fn Parser.outcome(edit self) -> Outcome {
  start = @next_offset()
  Outcome.from_name(@input.eat_word(name_bytes))
    else fail @input.error_at(start, "expected answered, refused or skipped")
}

fn Parser.comparison(edit self, is_of_numbers: Bool) -> Comparison {
  start = @next_offset()
  for comparison in Comparison.all {
    if not @input.eat(comparison.symbol) { continue }
    if is_of_numbers or comparison is :equal | :unequal { return comparison }
    fail @input.error_at(start, "only numbers can be compared with {comparison.symbol}")
  }

  fail @input.error_at(start, "expected is, =, !=, <, <=, > or >=")
}

fn Parser.term(edit self) -> Term {
  if @input.skip_to_token() is some('-' | '0'..='9') { return :constant(:number(@number())) }
  if @eat_keyword("count") {
    @input.expect_token("(")
    roster = @roster_reference()
    @input.expect_token(")")
    return :count(roster)
  }

  :answer(@reference())
}

fn Parser.is_number(self, term: Term) -> Bool {
  match term {
    :constant(value) => value is :number(_)
    :answer(reference) => @kind(reference) is :number(_)
    :count(_) => true
  }
}

// Reads the right side of a comparison that has this left side.
fn Parser.term_like(edit self, left: Term) -> Term {
  :answer(reference) = left else return @number_term()
  start = @next_offset()
  match @kind(reference) {
    :list => fail @input.error_at(start, "a list can't be compared, but its count(…) can")
    :multi(_) => fail @input.error_at(start, "a multi can't be compared, so use has or count(…)")
    :text => :constant(:text(@string()))
    :number(_) => @number_term()
    :choice(_) => :constant(:choice(@code_of(reference.question)))
    :choice_from(origin) => :constant(:choice(@code_of(origin.question)))
  }
}

fn Parser.number_term(edit self) -> Term {
  start = @next_offset()
  term = @term()
  if not @is_number(term) { fail @input.error_at(start, "expected a number") }
  term
}

fn Parser.code_of(edit self, question: Str) -> Text {
  start = @next_offset()
  code = @input.eat_word(name_bytes)
  codes = @codes[question]
  if not codes.has(code) {
    fail @input.error_at(start, "expected one of: {codes.keys().join(", ")}")
  }

  code
}
