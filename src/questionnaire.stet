// A questionnaire, once its file has been read and checked.

pub data Questionnaire { title: Text, questions: Map<Text, Question>, body: List<Node> }

pub type Node = ask(name: Text)

pub data Question { kind: Kind, wording: Text }

pub type Kind = text | number(Bounds) | choice(List<Choice>)

// Both ends are included, and one that's missing sets no limit.
pub data Bounds { low: Int? = none, high: Int? = none }

// Conditions and the export use the code, and the respondent hears the label.
pub data Choice { code: Text, label: Text }

pub const yes_or_no: List<Choice> = [
  Choice { code: "yes", label: "Yes" },
  Choice { code: "no", label: "No" },
]

pub fn Bounds.has(self, number: Int) -> Bool { (@low else number) <= number <= (@high else number) }
