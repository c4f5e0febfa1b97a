import sim
import system { FakeDisk }
import ./helpers { blank_interview, data_folder, find, label, place_of, status_of, two_cars }
import ./route { Status }

with Fs, Disk, FileInfo, FileControl = FakeDisk.new()

const now = Moment.epoch()

fn form_at(interview: Interview, step: Str) -> Form {
  var form = Form.new(1, interview)
  form.go_to(find(interview, step))
  form
}

fn Form.type_in(edit self, text: Str) {
  @draft.typed = text
  @enter(data_folder(), now)
}

test "a number that's out of range or isn't one is refused, and stays in the input" {
  var form = form_at(blank_interview(), "age")
  typed = each("15", "121", "4O", "40.5", "99999999999999999999")
  form.type_in(typed)
  expect form.notice == "That isn't a whole number from 16 to 120."
  expect form.draft.typed == typed and status_of(form, "age") == :unanswered
}

test "Enter alone never makes up an answer" {
  step = each("name", "age", "has_car")
  var form = form_at(blank_interview(), step)
  form.type_in(" ")
  expect place_of(form) == step and status_of(form, step) == :unanswered
}

test "on any refused question, Enter alone changes nothing, and goes to the next that applies" {
  var interview = two_cars()
  steps = copy interview.route.steps
  at = each(List.filled_by(steps.size, at => at).filter(at => steps[at].status.applies()))
  _ = interview.reply(at, :refused)
  interview.finish(now)

  var form = form_at(interview, label(interview, at))
  form.type_in(each("", " "))
  expect form.interview.sheet == interview.sheet and form.interview.finished_at == now

  later = interview.route.steps[at + 1..]
  expect form.at == at + 1 + (later.find_where(step => step.status.applies()) else later.size)
}

test "moving passes over what doesn't apply, and stops at each end" {
  var form = form_at(two_cars(), "age")
  form.move(1)
  expect place_of(form) == "has_car"
  form.move(-10)
  expect place_of(form) == "name"
  form.move(100)
  expect place_of(form) == "end"
  form.move(-1)
  expect place_of(form) == "commute"
}

test "what's typed isn't dropped by moving, or taken to another question" {
  var form = form_at(blank_interview(), "name")
  form.draft.typed = "Ann"
  form.move(1)
  expect place_of(form) == "name" and form.draft.typed == "Ann"
  form.cancel()
  form.move(1)
  expect place_of(form) == "age" and form.draft.typed == "" and not form.is_closed
}

test "a correction says what it shelved and what it brought back" {
  var form = form_at(two_cars(), "has_car")
  form.choose(data_folder(), 1)
  expect place_of(form) == "wants_car" and form.notice == "10 answers shelved."
  form.move(-1)
  form.choose(data_folder(), 0)
  expect place_of(form) == "end" and form.notice == "10 answers brought back."
}

test "an item is renamed, and deleted only once that's confirmed" {
  var form = form_at(two_cars(), "cars")
  form.pick_next(false)
  expect form.draft.typed == "Saab"
  form.type_in("Volvo")
  form.pick_next(true)
  form.ask_to_delete()
  expect form.interview.items(form.at).size == 2
  form.confirm(data_folder(), now)
  expect form.interview.items(form.at) == [Item { id: 1, name: "Volvo" }]
  expect status_of(form, "year/Volvo") == :answered(:number(2011))
}

test "finishing with gaps has to be confirmed" {
  var form = form_at(blank_interview(), "name")
  form.go_to_end()
  form.enter(data_folder(), now)
  expect form.confirming == :finish and not form.is_closed
  form.confirm(data_folder(), now)
  expect form.is_closed and data_folder().load(1).finished_at == now
}

test "an answer that can't be saved isn't shown as recorded, and can be tried again" {
  var form = form_at(blank_interview(), "name")
  archive = data_folder()
  Fs.free_bytes = 0
  form.type_in("Ann")
  expect form.notice.starts_with("Not recorded") and status_of(form, "name") == :unanswered

  Fs.free_bytes = 1 << 20
  form.enter(archive, now)
  expect archive.load(1).route.steps[0].status == :answered(:text("Ann"))
}

test "on a failing disk, what's shown as recorded survives a power cut" {
  var form = form_at(two_cars(), "name")
  archive = data_folder()
  archive.save(1, form.interview)

  // A save that reports a failure may still have reached the disk.
  var possible: List<Status> = [status_of(form, "name")]
  simulate(
    () => for name in ["Bo", "Cy", "Di"] {
      form.go_to(0)
      form.draft.typed = name
      form.enter(archive, now)
      if status_of(form, "name") == :answered(:text(name)) { possible.clear() }
      possible.push(:answered(:text(name)))
    }
  )

  Disk.restart(Sim.below(9))
  resumed = data_folder().load(1)
  expect possible.has(resumed.route.steps[0].status)
  expect resumed.sheet.entries.size == two_cars().sheet.entries.size
}
