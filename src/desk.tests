// A form on a fake terminal, for tests that type at it. The test provides the disk.
import io
import extra/term_ui as ui
import ./archive { Archive }
import ./form { Form }
import ./form_view
import ./helpers { find, label }
import ./interview { Interview }
import ./keys { to_finish, up }
import ./parser

pub data Desk { form: Form, session: ui.Session }

fn desk_for(interview: Interview) -> Desk {
  Desk { form: Form.new(1, interview), session: ui.Session.new((80, 24)) }
}

pub fn start(source: Str) -> Desk {
  io.make_folders("data")
  Archive.new("data").save(1, Interview.new(parser.parse(source)))
  resume()
}

pub fn resume() -> Desk { desk_for(Archive.new("data").load(1)) }

// Returns the screen.
pub fn Desk.press(edit self, keys: Str) -> ignorable Text {
  @session.send_keys(keys, uses_alt: false)
  frame = @session.render((edit provider) => with ui.View = edit provider {
    form_view.show(edit @form, Archive.new("data"), Moment.epoch())
  })

  frame.text()
}

// Goes to this step first.
pub fn Desk.press_at(edit self, step: Str, keys: Str) -> ignorable Text {
  later = @form.interview.route.steps[find(@form.interview, step)..]
  @press(to_finish + up.repeat(later.count(other => other.status.applies())))
  expect @place() == step
  @press(keys)
}

pub fn Desk.place(self) -> Text { label(@form.interview, @form.at) }

// A multi's recorded codes, or else the name of the step's status.
pub fn Desk.state(self, step: Str) -> Text {
  match @form.interview.route.steps[find(@form.interview, step)].status {
    :answered(:ticked(codes)) => codes.join(" ")
    :answered(_) => "answered"
    :refused => "refused"
    :unanswered => "unanswered"
    :skipped => "skipped"
    :waiting => "waiting"
  }
}

pub fn Desk.shelved(self) -> Size { @form.interview.shelved().size }

// The answers in the only record.
pub fn exported() -> Text {
  [record] = Archive.new("data").records() else panic("the interview is finished")
  (record.cut_text(`"answers":[`).1 else panic("a record has answers")).trim_suffix("]}\n")
}
