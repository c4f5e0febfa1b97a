// Works out whether a condition holds on the route so far.
import unicode
import ./questionnaire { Comparison, Condition, Outcome, Term }
import ./route { Route, Status, Step, Subject, named_step }
import ./sheet { Value }

// A condition is `unknown` while it hangs on a question that hasn't been answered yet.
pub type Truth = no | unknown | yes

pub table both(left: Truth, right: Truth) -> Truth {
  :no  | _    => :no
  _    | :no  => :no
  :yes | :yes => :yes
  _    | _    => :unknown
}

pub table opposite(truth: Truth) -> Truth {
  :no      => :yes
  :unknown => :unknown
  :yes     => :no
}

fn either(left: Truth, right: Truth) -> Truth { opposite(both(opposite(left), opposite(right))) }

fn truth_of(holds: Bool) -> Truth {
  if holds { :yes } else { :no }
}

pub fn evaluate(condition: Condition, route: Route, about: [Subject]) -> Truth {
  // This holds for the route so far, and for whatever it grows into.
  claim every steps: List<Step> {
    if route.steps.is_prefix_of(steps) { result == meaning(condition, steps, about) }
  }

  match condition {
    :compare(left, comparison, right) =>
      compare(term_status(left, route, about), comparison, term_status(right, route, about))
    :has_outcome(reference, outcome) => has_outcome(route.look_up(reference, about).status, outcome)
    :has_choice(reference, code) => has_choice(route.look_up(reference, about).status, code)
    :is_choice(depth, code) => truth_of(about[depth].id == :choice(code))
    :negated(inner) => opposite(evaluate(inner, route, about))
    :all_of(parts) => {
      var truth = Truth.yes
      for at, part in parts {
        invariant every steps: List<Step> {
          if route.steps.is_prefix_of(steps) {
            truth == all_hold(parts[..at].map(done => meaning(done, steps, about)))
          }
        }

        truth = both(truth, evaluate(part, route, about))
      }

      truth
    }
    :any_of(parts) => {
      var truth = Truth.no
      for at, part in parts {
        invariant every steps: List<Step> {
          if route.steps.is_prefix_of(steps) {
            truth == one_holds(parts[..at].map(done => meaning(done, steps, about)))
          }
        }

        truth = either(truth, evaluate(part, route, about))
      }

      truth
    }
  }
}

fn term_status(term: Term, route: Route, about: [Subject]) -> Status {
  claim every steps: List<Step> {
    if route.steps.is_prefix_of(steps) { term_meaning(term, steps, about) == result }
  }

  match term {
    :constant(value) => :answered(value)
    :answer(reference) => route.look_up(reference, about).status
    :count(reference) => {
      roster = route.look_up(reference, about)
      if roster.status is :answered(_) {
        :answered(:number(roster.subjects.size))
      } else {
        roster.status
      }
    }
  }
}

fn has_outcome(status: Status, outcome: Outcome) -> Truth {
  claim (result is :unknown) == (status is :unanswered | :waiting)
  claim (result is :yes)
    == ((status, outcome) is (:answered(_), :answered)
      | (:refused, :refused)
      | (:skipped, :skipped))

  match status {
    :answered(_) => truth_of(outcome is :answered)
    :refused => truth_of(outcome is :refused)
    :skipped => truth_of(outcome is :skipped)
    :unanswered | :waiting => :unknown
  }
}

fn has_choice(status: Status, code: Text) -> Truth {
  claim (result is :unknown) == (status is :unanswered | :waiting)
  claim (result is :yes) == (status is :answered(:ticked(codes)) and codes.has(code))

  match status {
    :answered(value) => truth_of(value is :ticked(codes) and codes.has(code))
    :refused | :skipped => :no
    :unanswered | :waiting => :unknown
  }
}

// A refused or skipped question has no value, so every comparison with it is false, even `!=`.
fn compare(left: Status, comparison: Comparison, right: Status) -> Truth {
  claim if left is :refused | :skipped or right is :refused | :skipped {
    result is :no
  } else {
    (result is :unknown) == (left is not :answered(_) or right is not :answered(_))
  }

  claim if left is :answered(:number(a)) and right is :answered(:number(b)) {
    (result is :yes)
      == if a < b {
        comparison is :below | :at_most | :unequal
      } else if a == b {
        comparison is :equal | :at_most | :at_least
      } else {
        comparison is :above | :at_least | :unequal
      }
  }

  claim if left is :answered(:choice(a)) and right is :answered(:choice(b)) {
    (result is :yes) == ((a == b) == (comparison is :equal))
  }

  if left is :refused | :skipped or right is :refused | :skipped { return :no }
  (:answered(a), :answered(b)) = (left, right) else return :unknown
  truth_of(match comparison {
    :equal => is_same(a, b)
    :unequal => not is_same(a, b)
    :at_most => number(a) <= number(b)
    :at_least => number(a) >= number(b)
    :below => number(a) < number(b)
    :above => number(a) > number(b)
  })
}

// Text was typed by a person, so its case doesn't count.
fn is_same(left: Value, right: Value) -> Bool {
  if left is :text(a) and right is :text(b) { return unicode.name_key(a) == unicode.name_key(b) }
  left == right
}

fn number(value: Value) -> Int {
  :number(n) = value else panic("the parser only lets numbers be ordered")
  n
}

// What a condition says about the steps that it names. The arms for a step that's missing are never
// used, since the code panics there.
pub spec fn meaning(condition: Condition, steps: [Step], about: [Subject]) -> Truth {
  match condition {
    :compare(left, comparison, right) => compare(
      term_meaning(left, steps, about) else :waiting,
      comparison,
      term_meaning(right, steps, about) else :waiting,
    )
    :has_outcome(reference, outcome) =>
      has_outcome(named_step(steps, reference, about)?.status else :waiting, outcome)
    :has_choice(reference, code) =>
      has_choice(named_step(steps, reference, about)?.status else :waiting, code)
    :is_choice(depth, code) => if about.get(depth)?.id == :choice(code) { :yes } else { :no }
    :negated(inner) => opposite(meaning(inner, steps, about))
    :all_of(parts) => all_hold(parts.map(part => meaning(part, steps, about)))
    :any_of(parts) => one_holds(parts.map(part => meaning(part, steps, about)))
  }
}

spec fn term_meaning(term: Term, steps: [Step], about: [Subject]) -> Status? {
  match term {
    :constant(value) => :answered(value)
    :answer(reference) => named_step(steps, reference, about)?.status
    :count(reference) => {
      roster = try named_step(steps, reference, about)
      if roster.status is :answered(_) {
        :answered(:number(roster.subjects.size))
      } else {
        roster.status
      }
    }
  }
}

spec fn all_hold(truths: [Truth]) -> Truth {
  if truths.has(:no) { :no } else if truths.has(:unknown) { :unknown } else { :yes }
}

spec fn one_holds(truths: [Truth]) -> Truth {
  if truths.has(:yes) { :yes } else if truths.has(:unknown) { :unknown } else { :no }
}
