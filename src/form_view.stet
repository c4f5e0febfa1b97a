// The screen of an open interview: the route, the current question below it, and the keys.
import extra/term_ui as ui
import extra/tui { Event, Style }
import ./archive { Archive }
import ./form { Confirmation, Form }
import ./interview { Interview }
import ./question_panel
import ./route { Status, Step }
import ./wording { answer_text, question_text }

const page = 10

const dim = Style { dim: true }
const bold = Style { bold: true }

pub fn show(edit form: Form, archive: Archive, now: Moment) {
  if form.confirming is none {
    ui.intercept_keys(event => handle_key(edit form, archive, event, now))
  }

  ui.with_size((columns, rows) => {
    header(form)
    ui.panel("Route", height: :fill, () => route_list(form))
    if form.answering is none {
      finishing_panel(form.interview)
    } else {
      question_panel.show(edit form, columns, rows)
    }

    ui.label(form.notice, style: Style { color: :yellow, bold: true })
    ui.label("↑↓ move  ^G first gap  ^R refused  ^X clear  ^F finish  Esc suspend", style: dim)
  })

  if copy form.confirming is some(confirmation) {
    confirmation_dialog(edit form, archive, confirmation, now)
  }
}

// Returns false for a key that's left to the text input.
fn handle_key(edit form: Form, archive: Archive, event: Event, now: Moment) -> Bool {
  // A notice stays until the next key, unless that only asks for a redraw.
  if event is not :key(:char('l'), :ctrl) { form.notice.clear() }
  match event {
    :key(:enter, :plain) => form.enter(archive, now)
    :key(:escape, _) => form.cancel()
    :key(:tab, mods) => form.pick_next(not mods.has_shift)
    :key(:up, _) => form.move(-1)
    :key(:down, _) => form.move(1)
    :key(:page_up, _) => form.move(-page)
    :key(:page_down, _) => form.move(page)
    :key(:char('g'), :ctrl) => form.go_to_first_gap()
    :key(:char('f'), :ctrl) => form.go_to_end()
    :key(:char('r'), :ctrl) => form.refuse(archive)
    :key(:char('x'), :ctrl) => form.clear(archive)
    :key(:char('d'), :ctrl) => form.ask_to_delete()
    :key(:char(key), :plain | :shift) => match form.answering else return false {
      :keyed_choice(_, keys) => form.choose(archive, choice_for(key, keys) else return false)
      :ticks(_, _) if key == ' ' => form.toggle_picked()
      :ticks(_, keys) => form.toggle(choice_for(key, keys) else return false)
      else => return false
    }
    else => return false
  }

  true
}

fn choice_for(key: Char, keys: [Char]) -> Size? { keys.find(key.lower_ascii()) }

fn header(form: Form) {
  interview = form.interview
  finished = if interview.finished_at is none { "" } else { ", finished" }
  ui.row(gap: 2, () => {
    ui.label(
      "{interview.questionnaire.title}: interview {form.number}{finished}",
      style: bold,
      width: :fill,
    )
    ui.label("{interview.route.gap_count()} unanswered, {interview.shelved().size} shelved")
  })
}

fn route_list(form: Form) {
  steps = form.interview.route.steps
  _ = ui.list("route", steps.size + 1, form.at, takes_focus: false, at => {
    if steps.get(at) is some(step) { route_row(form.interview, step) } else { ui.label("■ Finish") }
  })
}

// Each status has its own mark and word, so that they can be told apart without color.
table look(status: Status) -> (Str, Str, Style) {
  :answered(_) => ("✓", "", Style { color: :green })
  :refused     => ("✗", "(refused)", Style { color: :magenta })
  :unanswered  => ("○", "(unanswered)", Style { color: :yellow })
  :skipped     => ("–", "(skipped)", dim)
  :waiting     => ("·", "(may apply)", dim)
}

fn route_row(interview: Interview, step: Step) {
  (mark, word, style) = look(step.status)
  is_shelved =
    not step.status.is_reply() and interview.sheet.entry(step.slot).reply is not :unanswered
  outcome = answer_text(interview.questionnaire, step) else word
  question = question_text(interview.questionnaire, interview.route, step)
  ui.row(gap: 1, () => {
    ui.label("  ".repeat(step.about.size) + mark, style: style)
    ui.label(question, style: Style { dim: not step.status.applies() }, width: :fill)
    ui.label(
      if is_shelved { "{outcome} shelved" } else { outcome },
      style: style,
      width: :percent(30),
    )
  })
}

fn finishing_panel(interview: Interview) {
  gaps = interview.route.gap_count()
  ui.panel("Finish", height: :fit, padding: (1, 0), () => {
    if interview.finished_at is not none {
      ui.text("This interview is finished. Changing an answer reopens it.", style: bold)
    } else if gaps == 0 {
      ui.text("That was the last question. Press Enter to finish.", style: bold)
    } else {
      ui.text("{gaps.with_noun("question is", "questions are")} unanswered.", style: bold)
      ui.text("Press ^G to go to the first, or Enter to finish anyway.")
    }
  })
}

fn confirmation_dialog(edit form: Form, archive: Archive, confirmation: Confirmation, now: Moment) {
  (title, consequence): (Text, Text) = match confirmation {
    :delete(item) => ("Delete {item.name}?", "All the answers about it will be erased.")
    :finish => ("Finish anyway?", "Each gap will be exported as unanswered.")
  }

  ui.dialog("confirm", title, () => {
    ui.text(consequence)
    if ui.is_pressed(:char('y'), help: "yes") { form.confirm(archive, now) }
    if ui.is_pressed(:char('n'), help: "no") or ui.is_pressed(:escape) { form.confirming = none }
    ui.key_help()
  })
}
