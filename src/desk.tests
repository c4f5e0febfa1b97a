// The program's screens on a fake terminal, for tests that type at them. The test provides the
// disk.
import extra/term_ui as ui
import extra/tui { Frame }
import ./app { App }
import ./export
import ./form { Form }
import ./helpers { data_folder, find, place_of, sample, status_of }
import ./interview { Interview }
import ./keys { to_finish, up }
import ./parser
import ./route { Status }
import ./view

pub data Desk { app: App, session: ui.Session, now: Moment }

// Runs the program on data/, as far as the list of interviews.
pub fn launch(source: Str = sample) -> Desk {
  Desk {
    app: App.new(parser.parse(source), data_folder()),
    session: ui.Session.new((80, 24)),
    now: Moment.epoch(),
  }
}

// Runs the program again, and opens the first interview from its file.
pub fn resume() -> Desk {
  var desk = launch()
  desk.app.open_selected()
  desk
}

// Saves this as the first interview, and opens it.
pub fn open(interview: Interview) -> Desk {
  data_folder().save(1, interview)
  resume()
}

pub fn start(source: Str) -> Desk { open(Interview.new(parser.parse(source))) }

pub fn Desk.resize(edit self, size: (Size, Size)) { @session = ui.Session.new(size) }

pub fn Desk.frame(edit self) -> Frame {
  @session.render((edit provider) => with ui.View = edit provider { view.show(edit @app, @now) })
}

// Returns the screen.
pub fn Desk.press(edit self, keys: Str) -> ignorable Text {
  @session.send_keys(keys, uses_alt: false)
  @frame().text()
}

// Goes to this step first.
pub fn Desk.press_at(edit self, step: Str, keys: Str) -> ignorable Text {
  later = @form().interview.route.steps[find(@form().interview, step)..]
  @press(to_finish + up.repeat(later.count(other => other.status.applies())))
  expect @place() == step
  @press(keys)
}

pub fn Desk.has_form(self) -> Bool { @app.form is not none }

pub fn Desk.form(self) -> read Form { @app.form else panic("no interview is open") }

pub fn Desk.place(self) -> Text { place_of(@form()) }

pub fn Desk.status(self, step: Str) -> Status { status_of(@form(), step) }

// A multi's recorded codes, or else the name of the step's status.
pub fn Desk.state(self, step: Str) -> Text {
  match @status(step) {
    :answered(:ticked(codes)) => codes.join(" ")
    :answered(_) => "answered"
    :refused => "refused"
    :unanswered => "unanswered"
    :skipped => "skipped"
    :waiting => "waiting"
  }
}

pub fn Desk.shelved(self) -> Size { @form().interview.shelved().size }

// The answers in the only record.
pub fn exported() -> Text {
  [record] = export.records(data_folder()) else panic("the interview is finished")
  (record.cut_text(`"answers":[`).1 else panic("a record has answers")).trim_suffix("]}\n")
}
