import io
import sim
import system { FakeDisk }
import ./helpers { blank_interview, find, label, two_cars }
import ./route { Status }

with Fs, Disk, FileInfo, FileControl = FakeDisk.new()

const now = Moment.epoch()

fn folder() -> Archive { Archive.new("data") }

fn form_at(interview: Interview, step: Str) -> Form {
  io.make_folders("data")
  var form = Form.new(1, interview)
  form.go_to(find(interview, step))
  form
}

fn Form.type_in(edit self, text: Str) {
  @typed = text
  @enter(folder(), now)
}

fn Form.place(self) -> Text { label(@interview, @at) }

fn Form.status(self, step: Str) -> Status { @interview.route.steps[find(@interview, step)].status }

test "a number that's out of range or isn't one is refused, and stays in the input" {
  var form = form_at(blank_interview(), "age")
  typed = each("15", "121", "4O", "40.5", "99999999999999999999")
  form.type_in(typed)
  expect form.notice == "That isn't a whole number from 16 to 120."
  expect form.typed == typed and form.status("age") == :unanswered
}

test "Enter alone never makes up an answer" {
  step = each("name", "age", "has_car")
  var form = form_at(blank_interview(), step)
  form.type_in(" ")
  expect form.place() == step and form.status(step) == :unanswered
}

test "on any refused question, Enter alone changes nothing, and goes to the next that applies" {
  var interview = two_cars()
  steps = copy interview.route.steps
  at = each(List.filled_by(steps.size, at => at).filter(at => steps[at].status.applies()))
  _ = interview.reply(at, :refused)
  interview.finish(now)

  var form = form_at(interview, label(interview, at))
  form.type_in(each("", " "))
  expect form.interview.sheet == interview.sheet and form.interview.finished_at == now

  later = interview.route.steps[at + 1..]
  expect form.at == at + 1 + (later.find_where(step => step.status.applies()) else later.size)
}

test "moving passes over what doesn't apply, and stops at each end" {
  var form = form_at(two_cars(), "age")
  form.move(1)
  expect form.place() == "has_car"
  form.move(-10)
  expect form.place() == "name"
  form.move(100)
  expect form.place() == "end"
  form.move(-1)
  expect form.place() == "commute"
}

test "what's typed isn't dropped by moving, or taken to another question" {
  var form = form_at(blank_interview(), "name")
  form.typed = "Ann"
  form.move(1)
  expect form.place() == "name" and form.typed == "Ann"
  form.cancel()
  form.move(1)
  expect form.place() == "age" and form.typed == "" and not form.is_closed
}

test "a correction says what it shelved and what it brought back" {
  var form = form_at(two_cars(), "has_car")
  form.choose(folder(), 1)
  expect form.place() == "wants_car" and form.notice == "10 answers shelved."
  form.move(-1)
  form.choose(folder(), 0)
  expect form.place() == "end" and form.notice == "10 answers brought back."
}

test "an item is renamed, and deleted only once that's confirmed" {
  var form = form_at(two_cars(), "cars")
  form.pick_next(false)
  expect form.typed == "Saab"
  form.type_in("Volvo")
  form.pick_next(true)
  form.ask_to_delete()
  expect form.interview.items(form.at).size == 2
  form.confirm(folder(), now)
  expect form.interview.items(form.at) == [Item { id: 1, name: "Volvo" }]
  expect form.status("year/Volvo") == :answered(:number(2011))
}

test "finishing with gaps has to be confirmed" {
  var form = form_at(blank_interview(), "name")
  form.go_to_end()
  form.enter(folder(), now)
  expect form.confirming == :finish and not form.is_closed
  form.confirm(folder(), now)
  expect form.is_closed and folder().load(1).finished_at == now
}

test "an answer that can't be saved isn't shown as recorded, and can be tried again" {
  var form = form_at(blank_interview(), "name")
  Fs.free_bytes = 0
  form.type_in("Ann")
  expect form.notice.starts_with("Not recorded") and form.status("name") == :unanswered

  Fs.free_bytes = 1 << 20
  form.enter(folder(), now)
  expect folder().load(1).route.steps[0].status == :answered(:text("Ann"))
}

test "on a failing disk, what's shown as recorded survives a power cut" {
  var form = form_at(two_cars(), "name")
  archive = folder()
  archive.save(1, form.interview)

  // A save that reports a failure may still have reached the disk.
  var possible: List<Status> = [form.status("name")]
  simulate(
    () => for name in ["Bo", "Cy", "Di"] {
      form.go_to(0)
      form.typed = name
      form.enter(archive, now)
      if form.status("name") == :answered(:text(name)) { possible.clear() }
      possible.push(:answered(:text(name)))
    }
  )

  Disk.restart(Sim.below(9))
  resumed = folder().load(1)
  expect possible.has(resumed.route.steps[0].status)
  expect resumed.sheet.entries.size == two_cars().sheet.entries.size
}
