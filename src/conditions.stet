// Works out whether a condition holds on the route so far.
import unicode
import ./questionnaire { Comparison, Condition, Outcome, Term }
import ./route { Round, Route, Status }
import ./sheet { Value }

// A condition is `unknown` while it hangs on a question that hasn't been answered yet.
pub type Truth = no | unknown | yes

pub table both(left: Truth, right: Truth) -> Truth {
  :no  | _    => :no
  _    | :no  => :no
  :yes | :yes => :yes
  _    | _    => :unknown
}

pub table opposite(truth: Truth) -> Truth {
  :no      => :yes
  :unknown => :unknown
  :yes     => :no
}

fn either(left: Truth, right: Truth) -> Truth { opposite(both(opposite(left), opposite(right))) }

fn truth_of(holds: Bool) -> Truth {
  if holds { :yes } else { :no }
}

pub fn evaluate(condition: Condition, route: Route, rounds: [Round]) -> Truth {
  match condition {
    :compare(left, comparison, right) =>
      compare(term_status(left, route, rounds), comparison, term_status(right, route, rounds))
    :has_outcome(reference, outcome) =>
      has_outcome(route.look_up(reference, rounds).status, outcome)
    :negated(inner) => opposite(evaluate(inner, route, rounds))
    :all_of(parts) => {
      var truth = Truth.yes
      for part in parts { truth = both(truth, evaluate(part, route, rounds)) }
      truth
    }
    :any_of(parts) => {
      var truth = Truth.no
      for part in parts { truth = either(truth, evaluate(part, route, rounds)) }
      truth
    }
  }
}

fn term_status(term: Term, route: Route, rounds: [Round]) -> Status {
  match term {
    :constant(value) => :answered(value)
    :answer(reference) => route.look_up(reference, rounds).status
    :count(reference) => {
      list = route.look_up(reference, rounds)
      if list.status is :answered(_) { :answered(:number(list.items.size)) } else { list.status }
    }
  }
}

fn has_outcome(status: Status, outcome: Outcome) -> Truth {
  match status {
    :answered(_) => truth_of(outcome is :answered)
    :refused => truth_of(outcome is :refused)
    :skipped => truth_of(outcome is :skipped)
    :unanswered | :waiting => :unknown
  }
}

// A refused or skipped question has no value, so every comparison with it is false, even `!=`.
fn compare(left: Status, comparison: Comparison, right: Status) -> Truth {
  if left is :refused | :skipped or right is :refused | :skipped { return :no }
  (:answered(a), :answered(b)) = (left, right) else return :unknown
  truth_of(match comparison {
    :equal => is_same(a, b)
    :unequal => not is_same(a, b)
    :at_most => number(a) <= number(b)
    :at_least => number(a) >= number(b)
    :below => number(a) < number(b)
    :above => number(a) > number(b)
  })
}

// Text was typed by a person, so its case doesn't count.
fn is_same(left: Value, right: Value) -> Bool {
  if left is :text(a) and right is :text(b) { return unicode.name_key(a) == unicode.name_key(b) }
  left == right
}

fn number(value: Value) -> Int {
  :number(n) = value else panic("the parser only lets numbers be ordered")
  n
}
