// Reads a questionnaire file, whose format README.md describes. Every mistake is found here, so
// that none can turn up halfway through an interview.
part condition_parser

import scan { ParseError, Scanner }
import unicode
import ./multi { Limit, Multi, codes_differ }
import ./questionnaire {
  Bounds, Branch, Choice, Comparison, Condition, Kind, Node, Outcome, Piece, Question,
  Questionnaire, Reference, Term, yes_or_no,
}

const name_bytes = ascii_set_where(c => c is 'a'..='z' | 'A'..='Z' | '0'..='9' | '_')
const digits = ascii_set("0123456789")
const reserved_names: List<Text> = ["and", "or", "not", "count"]
const from_and_braces = "a choice can have from or braces, but not both"

type Parser {
  input: Scanner,
  is_strict: Bool,
  questions: Map<Text, Question> = Map(),
  // The codes of each choice or multi question, which may have thousands.
  codes: Map<Text, Set<Text>> = Map(),
  sections: List<Section> = [],
}

// A repeating section that the parser is inside: `for subject in roster`.
data Section { subject: Text, roster: Text }

// A saved interview may have a questionnaire with a stray backslash or CR, or a brace in a
// fallback. That has to be read as it was when the interview began, so it's parsed with `is_strict`
// false.
pub fn parse(source: Str, is_strict: Bool = true) -> Questionnaire fails ParseError {
  text = source.trim_prefix("\u{feff}")
  var parser = Parser { input: scan.new(text, scan.Comments { line: "#" }), is_strict }
  if is_strict and find_lone_cr(text) is some(at) {
    fail parser.input.error_at(at, "lines must end in LF or CRLF, and not in CR alone")
  }

  parser.expect_keyword("survey")
  title = parser.string()

  var body = List<Node>()
  while parser.input.skip_to_token() is not none {
    body.push(parser.node() catch TooDeep(_) {
      fail parser.input.error("this is nested too deeply")
    })
  }

  if parser.questions.is_empty() { fail parser.input.error("expected a question") }

  Questionnaire { source, title, questions: parser.questions, body }
}

// An editor may show such a CR as the end of a line, but it wouldn't end a comment.
fn find_lone_cr(text: Str) -> Size? {
  for at, byte in text.bytes {
    if byte == '\r' and text.get(at + 1) != '\n' { return at }
  }

  none
}

fn Parser.node(edit self) -> Node {
  max_depth 1000

  start = @next_offset()
  keyword = @input.eat_word(name_bytes)
  if keyword is "text" | "number" | "yesno" | "choice" | "multi" | "list" {
    return @asking(@question(keyword))
  }

  if keyword == "if" { return @branch() }
  if keyword == "for" { return @repeat() }
  fail @input.error_at(start, "expected text, number, yesno, choice, multi, list, if or for")
}

// A choice from a multi is asked as if it were inside `if count(multi) > 0`.
fn Parser.asking(self, name: Str) -> Node {
  :choice_from(origin) = @questions[name].kind else return :ask(name)
  condition = Condition.compare(:count(origin), :above, :constant(:number(0)))
  :branch(Branch { condition, if_true: [Node.ask(name)], if_false: [] })
}

fn Parser.block(edit self) -> List<Node> {
  start = @next_offset()
  @input.expect_token("\{")
  var nodes = List<Node>()
  while not @input.eat_token("}") {
    if @input.is_at_end() { fail @input.error_at(start, "this brace is never closed") }
    nodes.push(@node())
  }

  nodes
}

fn Parser.branch(edit self) -> Node {
  condition = @condition()
  if_true = @block()
  var if_false = List<Node>()
  if @eat_keyword("else") {
    if_false = if @is_keyword_next("if") { [@node()] } else { @block() }
  }

  :branch(Branch { condition, if_true, if_false })
}

fn Parser.repeat(edit self) -> Node {
  subject = @new_name()
  @expect_keyword("in")
  start = @next_offset()
  roster = @roster_reference()
  if @depth_of(roster.question) is not none {
    fail @input.error_at(
      start,
      "this is already inside a section that repeats for {roster.question}",
    )
  }

  @sections.push(Section { subject, roster: roster.question })
  body = @block()
  _ = @sections.pop()
  :repeat(roster, body)
}

fn Parser.depth_of(self, roster: Str) -> Size? {
  @sections.find_where(section => section.roster == roster)
}

fn Parser.roster_reference(edit self) -> Reference {
  start = @next_offset()
  reference = @reference()
  if @kind(reference) is not :list | :multi(_) {
    fail @input.error_at(start, "expected a list or multi question")
  }

  reference
}

fn Parser.kind(self, reference: Reference) -> read Kind { @questions[reference.question].kind }

// Only an earlier question can be mentioned, so no answer can depend on itself.
fn Parser.reference(edit self) -> Reference {
  claim if succeeds { last Parser.word returned word and word == result.question }

  // Each of the question's rosters takes its subject from the section that repeats for it.
  claim if succeeds {
    @questions.get(result.question) is some(named)
      and result.depths.size == named.rosters.size
      and every at, depth in result.depths { @sections.get(depth)?.roster == named.rosters[at] }
  }

  start = @next_offset()
  name = @word("the name of a question")
  question =
    @questions.get(name) else fail @input.error_at(start, "no earlier question is called {name}")
  var depths = List<Size>()
  for at, roster in question.rosters {
    invariant depths.size == at and every i, depth in depths {
      depth < @sections.size and @sections[depth].roster == question.rosters[i]
    }

    depth = @depth_of(roster) else fail @input.error_at(
      start,
      "{name} can only be used in a section that repeats for {roster}",
    )
    depths.push(depth)
  }

  Reference { question: name, depths }
}

// Adds a question, and returns its name.
fn Parser.question(edit self, keyword: Str) -> Text {
  claim if succeeds {
    not (old @questions).has(result)
      and @questions.get(result)?.rosters == (old @sections).map(section => section.roster)
  }

  name = @new_name()
  wording = @wording()
  rest = @next_offset()
  if keyword != "multi" and @is_keyword_next("at") {
    fail @input.error_at(rest, "only a multi question can have at most")
  }

  kind: Kind = match keyword {
    "number" => :number(@bounds())
    "yesno" => :choice(yes_or_no)
    "choice" if @is_keyword_next("from") => :choice_from(@from_clause())
    "choice" => :choice(@choices(is_multi: false).0)
    "multi" => :multi(@multi())
    "list" => :list
    else => :text
  }

  if kind is :choice(choices) { @codes[name] = Set.of(choices.map(choice => choice.code)) }
  if kind is :multi(multi) {
    @codes[name] = Set.of(multi.choices.map(choice => choice.code))
  }

  @questions[name] = Question { kind, wording, rosters: @sections.map(section => section.roster) }
  name
}

fn Parser.bounds(edit self) -> Bounds {
  start = @next_offset()
  var bounds = Bounds {}
  if @eat_keyword("from") { bounds.low = @number() }
  if @eat_keyword("to") { bounds.high = @number() }
  if bounds.low is some(low) and not bounds.has(low) {
    fail @input.error_at(start, "no number is in this range")
  }

  bounds
}

// Reads `from modes`.
fn Parser.from_clause(edit self) -> Reference {
  @expect_keyword("from")
  start = @next_offset()
  reference = @reference()
  if @kind(reference) is not :multi(_) { fail @input.error_at(start, "expected a multi question") }
  if @input.skip_to_token() == '{' { fail @input.error(from_and_braces) }
  reference
}

fn Parser.multi(edit self) -> Multi {
  limit = @limit()
  (choices, exclusive) = @choices(is_multi: true)
  Multi.new(choices, exclusive, limit)
}

fn Parser.limit(edit self) -> Limit? {
  if not @eat_keyword("at") { return none }
  @expect_keyword("most")
  start = @next_offset()
  Limit.of(@number()) else fail @input.error_at(start, "the limit has to be at least 1")
}

// Returns the choices, and the codes of the exclusive ones.
fn Parser.choices(edit self, is_multi: Bool) -> (List<Choice>, Set<Text>) {
  claim if succeeds { codes_differ(result.0) }

  @expect_no_from(is_multi)
  @input.expect_token("\{")
  var choices = List<Choice>(), codes = Set<Text>(), exclusive = Set<Text>()
  loop {
    invariant codes_differ(choices) and every choice in choices { codes.has(choice.code) }

    start = @next_offset()
    code = @word("a choice's code")
    if not codes.add(code) {
      fail @input.error_at(start, "there's already a choice called {code}")
    }

    choices.push(Choice { code, label: @string() })
    mark = @next_offset()
    if @input.eat("(") {
      @expect_keyword("exclusive")
      @input.expect_token(")")
      if not is_multi {
        fail @input.error_at(mark, "only a multi's choice can be exclusive")
      }

      exclusive.add(code)
    }

    if @input.eat_token("}") {
      @expect_no_from(is_multi)
      return (choices, exclusive)
    }
  }
}

// `from` is a mistake on either side of the braces.
fn Parser.expect_no_from(edit self, is_multi: Bool) {
  start = @next_offset()
  if not @is_keyword_next("from") { return }
  message = if is_multi { "a multi can't take its choices from another" } else { from_and_braces }
  fail @input.error_at(start, message)
}

fn Parser.new_name(edit self) -> Text {
  start = @next_offset()
  name = @word("a name")
  if name[0].is_digit() or reserved_names.has(name) {
    fail @input.error_at(start, "{name} can't be used as a name")
  }

  if @questions.has(name) or @sections.any(section => section.subject == name) {
    fail @input.error_at(start, "the name {name} is already in use")
  }

  name
}

fn Parser.word(edit self, expected: Str) -> Text {
  word = @input.eat_word(name_bytes)
  if word.is_empty() { fail @input.error("expected {expected}") }
  word
}

fn Parser.number(edit self) -> Int {
  start = @next_offset()
  _ = @input.eat("-")
  if @input.eat_while(digits).is_empty() { fail @input.error_at(start, "expected a whole number") }
  @input.text_since(start).to_int() else fail @input.error_at(start, "this number is too large")
}

fn Parser.string(edit self) -> Text {
  start = @open_quote()
  var text = ""
  while not @input.eat(`"`) {
    if @input.peek() == '{' {
      fail @input.error("only a question's wording can quote an answer")
    }

    text.push_char(@quoted_char())
  }

  if unicode.trim(text).is_empty() { fail @input.error_at(start, "this text is blank") }
  text
}

fn Parser.wording(edit self) -> List<Piece> {
  start = @open_quote()
  var pieces = List<Piece>(), words = ""
  while not @input.eat(`"`) {
    if @input.eat("\{") {
      pieces.push(:words(replace(edit words, "")))
      pieces.push(@placeholder())
    } else {
      words.push_char(@quoted_char())
    }
  }

  if pieces.is_empty() and unicode.trim(words).is_empty() {
    fail @input.error_at(start, "this text is blank")
  }

  pieces + [Piece.words(words)]
}

// Reads the rest of `{subject}`, `{question}` or `{question|fallback}`.
fn Parser.placeholder(edit self) -> Piece {
  claim if succeeds and result is :subject(depth) {
    depth < @sections.size
      and last Parser.eat_keyword(_, word) returned true
      and word == @sections[depth].subject
  }

  for depth, section in copy @sections {
    if @eat_keyword(section.subject) {
      @input.expect_token("}")
      return :subject(depth)
    }
  }

  reference = @reference()
  if @input.eat_token("}") { return :quote(reference, none) }
  if not @input.eat("|") { fail @input.error("expected } or |") }
  var fallback = ""
  while not @input.eat("}") {
    if @is_strict and @input.peek() == '{' {
      fail @input.error("the words after | can't quote an answer")
    }

    fallback.push_char(@quoted_char())
  }

  :quote(reference, fallback)
}

// Returns the offset of the quote.
fn Parser.open_quote(edit self) -> Size {
  start = @next_offset()
  if not @input.eat(`"`) { fail @input.error("expected text in double quotes") }
  start
}

// A backslash makes a quote, a brace or another backslash an ordinary character.
fn Parser.quoted_char(edit self) -> Char {
  backslash = @input.offset()
  if @input.eat(`\`) and @is_strict and @input.peek() is not some('"' | '{' | '}' | '\\') {
    fail @input.error_at(backslash, `write \\ for a backslash`)
  }

  start = @input.offset()
  match @input.next() {
    none | some('\n' | '\r') => fail @input.error_at(start, "a closing quote or brace is missing")
    some(char) => char
  }
}

fn Parser.eat_keyword(edit self, keyword: Str) -> Bool { @input.eat_keyword(keyword, name_bytes) }

fn Parser.is_keyword_next(self, keyword: Str) -> Bool {
  var ahead = @input
  ahead.eat_keyword(keyword, name_bytes)
}

fn Parser.expect_keyword(edit self, keyword: Str) {
  if not @eat_keyword(keyword) { fail @input.error("expected the word {keyword}") }
}

// Where the next token begins, for a message about it.
fn Parser.next_offset(edit self) -> Size {
  _ = @input.skip_to_token()
  @input.offset()
}
