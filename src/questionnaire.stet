// A questionnaire, once its file has been read and checked.
import ./sheet { Value }

pub data Questionnaire { title: Text, questions: Map<Text, Question>, body: List<Node> }

pub type Node = ask(name: Text) | branch(Branch)

pub data Branch { condition: Condition, if_true: List<Node>, if_false: List<Node> }

pub data Question { kind: Kind, wording: Text }

pub type Kind = text | number(Bounds) | choice(List<Choice>)

// Both ends are included, and one that's missing sets no limit.
pub data Bounds { low: Int? = none, high: Int? = none }

// Conditions and the export use the code, and the respondent hears the label.
pub data Choice { code: Text, label: Text }

pub const yes_or_no: List<Choice> = [
  Choice { code: "yes", label: "Yes" },
  Choice { code: "no", label: "No" },
]

pub fn Bounds.has(self, number: Int) -> Bool { (@low else number) <= number <= (@high else number) }

// A mention of an earlier question.
pub data Reference { question: Text }

pub type Condition =
  | compare(Term, Comparison, Term)
  | has_outcome(Reference, Outcome)
  | negated(Condition)
  | all_of(List<Condition>)
  | any_of(List<Condition>)

pub type Term = constant(Value) | answer(Reference)

pub type Outcome = answered | refused | skipped

// A symbol comes before any that it begins with, since the parser takes the first that matches.
pub table Comparison | symbol: Str {
  equal              | "="
  unequal            | "!="
  at_most            | "<="
  at_least           | ">="
  below              | "<"
  above              | ">"
}
