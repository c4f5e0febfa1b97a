import ./helpers { blank_interview, choice, find, give, number, text, two_cars }

test "a correction shelves answers and goes to the new gap, and undoing it brings them back" {
  var interview = two_cars()
  expect interview.route.gap_count() == 0 and interview.shelved().size == 0

  expect give(edit interview, "has_car", choice("no")) == "wants_car"
  expect interview.shelved().size == 10
  expect give(edit interview, "wants_car", choice("yes")) == "end"

  expect give(edit interview, "has_car", choice("yes")) == "end"
  expect interview.route.steps == two_cars().route.steps and interview.shelved().size == 1
}

test "a first reply moves on past an earlier gap, and a correction goes back to it" {
  var interview = blank_interview()
  expect give(edit interview, "age", number(30)) == "has_car"
  expect give(edit interview, "age", :refused) == "name"
  expect give(edit interview, "name", text("Ann")) == "adult"
}

test "deleting the first car leaves the second with its own answers" {
  var interview = two_cars()
  interview.change_list(find(interview, "cars"), :delete(0))
  year = interview.route.steps[find(interview, "year/Saab")]
  expect year.status == :answered(:number(2011)) and year.about[0].number == 1

  // The question about a favorite needs two cars. The Fiat's answers aren't shelved, but gone.
  expect interview.shelved().size == 1
}

test "a refused list comes back with its items' answers" {
  var interview = two_cars()
  give(edit interview, "cars", :refused)
  expect interview.shelved().size == 9
  give(edit interview, "cars", :answered(:listed))
  expect interview.route.steps == two_cars().route.steps
}

test "adding an item withdraws a refusal, and leaves the list to be completed" {
  var interview = two_cars()
  give(edit interview, "cars", :refused)
  interview.change_list(find(interview, "cars"), :add("Mini"))
  expect interview.route.next_gap(0) == find(interview, "cars")
}

test "a change reopens a finished interview, and the same answer again doesn't" {
  var interview = two_cars()
  interview.finish(Moment.epoch())
  give(edit interview, "age", number(40))
  expect interview.finished_at == Moment.epoch()
  give(edit interview, "age", number(41))
  expect interview.finished_at is none
}

test "clearing a question that was never answered doesn't reopen a finished interview" {
  var interview = blank_interview()
  interview.finish(Moment.epoch())
  give(edit interview, "name", :unanswered)
  expect interview.finished_at == Moment.epoch()
}
