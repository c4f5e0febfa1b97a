// A questionnaire, once its file has been read and checked.
//
// A *roster* is a question that a section can repeat for: a list or a multi. Its *subjects* are the
// list's items, or the multi's ticked choices that aren't exclusive.
import ./multi { Multi }
import ./sheet { SubjectId, Value }

pub data Questionnaire {
  source: Text,
  title: Text,
  questions: Map<Text, Question>,
  body: List<Node>,
}

pub fn Questionnaire.multi(self, name: Str) -> read Multi {
  :multi(multi) = @questions[name].kind else panic("only a multi question has ticks")
  multi
}

pub type Node = ask(name: Text) | branch(Branch) | repeat(roster: Reference, body: List<Node>)

pub data Branch { condition: Condition, if_true: List<Node>, if_false: List<Node> }

// `rosters` names the roster of each repeating section around the question, outermost first.
pub data Question { kind: Kind, wording: List<Piece>, rosters: List<Text> }

pub type Piece =
  | words(Text)
  | subject(depth: Size)  // what the section at this depth is repeating for
  | quote(Reference, fallback: Text?)

pub type Kind =
  | text
  | number(Bounds)
  | choice(List<Choice>)
  | choice_from(origin: Reference)  // it offers a multi's ticked choices that aren't exclusive
  | multi(Multi)
  | list

// Both ends are included, and one that's missing sets no limit.
pub data Bounds { low: Int? = none, high: Int? = none }

// Conditions and the export use the code, and the respondent hears the label.
pub data Choice { code: Text, label: Text }

pub const yes_or_no: List<Choice> = [
  Choice { code: "yes", label: "Yes" },
  Choice { code: "no", label: "No" },
]

// Whether this could ever be the question's answer, even if it isn't offered at present.
pub fn Kind.accepts(self, value: Value, questionnaire: Questionnaire) -> Bool {
  match self {
    :text => value is :text(_)
    :number(bounds) => value is :number(number) and bounds.has(number)
    :choice(choices) => value is :choice(code) and choices.any(choice => choice.code == code)
    :choice_from(origin) =>
      value is :choice(code) and questionnaire.multi(origin.question).can_offer(code)
    :multi(multi) => value is :ticked(codes) and multi.accepts(codes)
    :list => value is :listed
  }
}

pub fn Kind.can_repeat_for(self, subject: SubjectId) -> Bool {
  match subject {
    :item(_) => self is :list
    :choice(code) => self is :multi(multi) and multi.choices.any(choice => choice.code == code)
  }
}

pub fn Bounds.has(self, number: Int) -> Bool { (@low else number) <= number <= (@high else number) }

// A mention of an earlier question. If that's a repeated one, `depths` says for each of its rosters
// which of the sections around the mention supplies the subject, where 0 is the outermost.
pub data Reference { question: Text, depths: List<Size> = [] }

pub type Condition =
  | compare(Term, Comparison, Term)
  | has_outcome(Reference, Outcome)
  | has_choice(Reference, code: Text)
  | is_choice(depth: Size, code: Text)  // the section at this depth is repeating for this choice
  | negated(Condition)
  | all_of(List<Condition>)
  | any_of(List<Condition>)

pub type Term = constant(Value) | answer(Reference) | count(Reference)

pub type Outcome = answered | refused | skipped

// A symbol comes before any that it begins with, since the parser takes the first that matches.
pub table Comparison | symbol: Str {
  equal              | "="
  unequal            | "!="
  at_most            | "<="
  at_least           | ">="
  below              | "<"
  above              | ">"
}
