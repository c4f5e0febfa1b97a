// The screen of an open interview: the route, the current question below it, and the keys.
import extra/term_ui as ui
import extra/tui { Event, Run, Style }
import ./archive { Archive }
import ./form { Confirmation, Form, describe }
import ./interview { Interview }
import ./multi { Multi }
import ./pager { Paragraph }
import ./questionnaire { Choice, Kind, yes_or_no }
import ./route { Status, Step }
import ./sheet { Item }
import ./typed_choice { is_typed }
import ./wording { answer_text, question_text, ticks_text }

const page = 10

// The header, one row of the route, the notice, the keys, and the borders of both panels.
const rows_around_question = 8

// A panel's border and padding, on both sides.
const columns_around_question = 4

const dim = Style { dim: true }
const bold = Style { bold: true }

pub fn show(edit form: Form, archive: Archive, now: Moment) {
  if form.confirming is none {
    ui.intercept_keys(event => handle_key(edit form, archive, event, now))
  }

  ui.with_size((columns, rows) => {
    header(form)
    ui.panel("Route", height: :fill, () => route_list(form))
    question_panel(edit form, columns, rows)
    ui.label(form.notice, style: Style { color: :yellow, bold: true })
    ui.label("↑↓ move  ^G first gap  ^R refused  ^X clear  ^F finish  Esc suspend", style: dim)
  })

  if copy form.confirming is some(confirmation) {
    confirmation_dialog(edit form, archive, confirmation, now)
  }
}

// Returns false for a key that's left to the text input.
fn handle_key(edit form: Form, archive: Archive, event: Event, now: Moment) -> Bool {
  // A notice stays until the next key, unless that only asks for a redraw.
  if event is not :key(:char('l'), :ctrl) { form.notice.clear() }
  match event {
    :key(:enter, :plain) => form.enter(archive, now)
    :key(:escape, _) => form.cancel()
    :key(:tab, mods) => form.pick_next(not mods.has_shift)
    :key(:up, _) => form.move(-1)
    :key(:down, _) => form.move(1)
    :key(:page_up, _) => form.move(-page)
    :key(:page_down, _) => form.move(page)
    :key(:char('g'), :ctrl) => form.go_to_first_gap()
    :key(:char('f'), :ctrl) => form.go_to_end()
    :key(:char('r'), :ctrl) => form.refuse(archive)
    :key(:char('x'), :ctrl) => form.clear(archive)
    :key(:char('d'), :ctrl) => form.ask_to_delete()
    :key(:char(key), :plain | :shift) => match form.kind() {
      some(:choice(_) | :choice_from(_)) =>
        form.choose(archive, choice_for(key, choice_keys(form)) else return false)
      some(:multi(_)) if key == ' ' => form.toggle_picked()
      some(:multi(multi)) => form.toggle(choice_for(key, hot_keys(multi.choices)) else return false)
      else => return false
    }
    else => return false
  }

  true
}

fn choice_for(key: Char, keys: [Char]) -> Size? { keys.find(key.lower_ascii()) }

// The keys that answer the current question at once. Only a choice that isn't typed has any.
fn choice_keys(form: Form) -> List<Char> {
  match form.kind() {
    some(:choice(choices)) if not is_typed(choices) => hot_keys(choices)
    some(:choice_from(_)) => {
      offered = form.choices()
      if is_typed(offered) { [] } else { numbered_keys(offered.size) }
    }
    else => []
  }
}

fn hot_keys(choices: [Choice]) -> List<Char> {
  if choices == yes_or_no { ['y', 'n'] } else { numbered_keys(choices.size) }
}

// Choices beyond the last key are reached with Tab.
fn numbered_keys(count: Size) -> List<Char> {
  "123456789abcdefghijklmnopqrstuvwxyz".first_bytes(count).char_list()
}

fn header(form: Form) {
  interview = form.interview
  finished = if interview.finished_at is none { "" } else { ", finished" }
  ui.row(gap: 2, () => {
    ui.label(
      "{interview.questionnaire.title}: interview {form.number}{finished}",
      style: bold,
      width: :fill,
    )
    ui.label("{interview.route.gap_count()} unanswered, {interview.shelved().size} shelved")
  })
}

fn route_list(form: Form) {
  steps = form.interview.route.steps
  _ = ui.list("route", steps.size + 1, form.at, takes_focus: false, at => {
    if steps.get(at) is some(step) { route_row(form.interview, step) } else { ui.label("■ Finish") }
  })
}

// Each status has its own mark and word, so that they can be told apart without color.
table look(status: Status) -> (Str, Str, Style) {
  :answered(_) => ("✓", "", Style { color: :green })
  :refused     => ("✗", "(refused)", Style { color: :magenta })
  :unanswered  => ("○", "(unanswered)", Style { color: :yellow })
  :skipped     => ("–", "(skipped)", dim)
  :waiting     => ("·", "(may apply)", dim)
}

fn route_row(interview: Interview, step: Step) {
  (mark, word, style) = look(step.status)
  is_shelved =
    not step.status.is_reply() and interview.sheet.entry(step.slot).reply is not :unanswered
  outcome = answer_text(interview.questionnaire, step) else word
  question = question_text(interview.questionnaire, interview.route, step)
  ui.row(gap: 1, () => {
    ui.label("  ".repeat(step.rounds.size) + mark, style: style)
    ui.label(question, style: Style { dim: not step.status.applies() }, width: :fill)
    ui.label(
      if is_shelved { "{outcome} shelved" } else { outcome },
      style: style,
      width: :percent(30),
    )
  })
}

// `columns` and `rows` are the whole screen's.
fn question_panel(edit form: Form, columns: Size, rows: Size) {
  kind = copy form.kind() else return finishing_panel(form.interview)
  step = copy form.interview.route.steps[form.at]
  title = step.rounds.map(round => "{round.number}. {round.name}") + [step.slot.question]
  wording = question_text(form.interview.questionnaire, form.interview.route, step)
  room = max(rows / 3, 1)
  keys = choice_keys(form)
  options = match kind {
    :choice(choices) => choice_options(choices, keys, step.status, form.draft.picked, room)
    :choice_from(_) => choice_options(form.choices(), keys, step.status, form.draft.picked, room)
    :multi(multi) => tick_options(multi, form, room)
    :list => item_options(form.interview.items(form.at), form.draft.picked, room)
    :text | :number(_) => Options {}
  }

  width = max(columns - columns_around_question, 1)
  has_input = keys.is_empty() and kind is not :multi(_)
  advice = hint(kind, step.status, has_input, form.draft.picked is not none, form.ticks().size)
  rows_below = tui.wrap([Run { text: advice }], width).size + if has_input { 1 } else { 0 }
  ui.panel(title.join(" › "), height: :fit, padding: (1, 0), () => {
    heading: Paragraph = [Run { text: wording, style: bold }]
    pager.show(
      "{form.at} {form.draft.focus else -1}",
      [heading] + options.paragraphs,
      options.focus.map(at => at + 1) else 0,
      width,
      max(rows - rows_around_question - rows_below, 0),
    )

    if has_input {
      recorded = answer_text(form.interview.questionnaire, step) else ""
      input(edit form, if kind is :list { "" } else { recorded })
    }

    ui.text(advice, style: dim)
  })
}

fn input(edit form: Form, placeholder: Str) {
  ui.row(() => {
    ui.label("> ")
    _ = ui.text_input("answer {form.at}", edit form.draft.typed, placeholder: placeholder)
  })
}

// The choices or items that are on show, and which of those has to be in view.
data Options { paragraphs: List<Paragraph> = [], focus: Size? = none }

fn choice_options(
  choices: [Choice],
  keys: [Char],
  status: Status,
  picked: Size?,
  room: Size,
) -> Options {
  chosen = choices.find_where(choice => status == :answered(:choice(choice.code)))
  some_options(choices.size, picked, chosen else 0, room, at => [
    if keys.is_empty() { Run { text: "" } } else { key_run(keys[at]) },
    Run { text: choices[at].label, style: Style { reverse: picked == at } },
    Run { text: if chosen == at { " ✓" } else { "" }, style: Style { color: :green } },
  ])
}

fn tick_options(multi: Multi, form: Form, room: Size) -> Options {
  (keys, ticks) = (hot_keys(multi.choices), form.ticks())
  var options = some_options(multi.choices.size, form.draft.focus, 0, room, at => [
    key_run(keys.get(at)),
    tick_box(ticks.has(multi.choices[at].code)),
    Run { text: multi.choices[at].label, style: Style { reverse: form.draft.picked == at } },
  ])

  // Some of the ticked choices may not be on show.
  if multi.choices.size > room and not ticks.is_empty() {
    options.paragraphs.push([Run { text: "Ticked: {ticks_text(multi, ticks)}" }])
  }

  options
}

fn key_run(key: Char?) -> Run {
  Run { text: "{key else ' '} ", style: Style { color: :cyan, bold: true } }
}

fn tick_box(is_ticked: Bool) -> Run {
  if is_ticked {
    Run { text: "[✓] ", style: Style { color: :green } }
  } else {
    Run { text: "[ ] " }
  }
}

fn item_options(items: [Item], picked: Size?, room: Size) -> Options {
  some_options(items.size, picked, max(items.size - 1, 0), room, at => [
    Run { text: "{at + 1}. {items[at].name}", style: Style { reverse: picked == at } },
  ])
}

// Gives at most `room` options. The one at `focus` is among them, or else the one at `latest`.
fn some_options(
  count: Size,
  focus: Size?,
  latest: Size,
  room: Size,
  option: fn(Size) -> Paragraph,
) -> Options {
  first = max((focus else latest) + 1 - room, 0)
  end = min(first + room, count)
  var paragraphs = List<Paragraph>()
  for at in first..end { paragraphs.push(option(at)) }
  if count > room {
    paragraphs.push([Run { text: "({first + 1} to {end} of {count}: Tab shows more)", style: dim }])
  }

  Options { paragraphs, focus: focus.map(at => at - first) }
}

fn hint(kind: Kind, status: Status, has_input: Bool, is_picking: Bool, tick_count: Size) -> Text {
  match kind {
    :choice(_) | :choice_from(_) if has_input => "Type a choice or Tab to it, and press Enter."
    :choice(_) | :choice_from(_) => "Press a choice's key, or Tab to it and press Enter."
    :multi(multi) => {
      limit = if multi.limit is some(most) { ", at most {most}" } else { "" }
      effect = if status is :refused and tick_count == 0 {
        "keeps the refusal"
      } else {
        "records the ticks"
      }

      "{tick_count} ticked{limit}. Press a choice's key, or Tab and Space. Enter {effect}."
    }
    :list if is_picking => "Edit the name and press Enter, or press ^D to delete this item."
    :list if status is :refused =>
      "Enter alone keeps the refusal. To withdraw it, add an item, or press ^X and then Enter."
    :list => "Enter adds an item, and Enter alone ends the list. Tab picks one to change."
    _ if status is :answered(_) =>
      "Type a new answer, or press Tab to edit this one. Enter keeps it."
    :number(bounds) => "Type {describe(bounds)}, and press Enter."
    :text => "Type the answer, and press Enter."
  }
}

fn finishing_panel(interview: Interview) {
  gaps = interview.route.gap_count()
  ui.panel("Finish", height: :fit, padding: (1, 0), () => {
    if interview.finished_at is not none {
      ui.text("This interview is finished. Changing an answer reopens it.", style: bold)
    } else if gaps == 0 {
      ui.text("That was the last question. Press Enter to finish.", style: bold)
    } else {
      ui.text("{gaps.with_noun("question is", "questions are")} unanswered.", style: bold)
      ui.text("Press ^G to go to the first, or Enter to finish anyway.")
    }
  })
}

fn confirmation_dialog(edit form: Form, archive: Archive, confirmation: Confirmation, now: Moment) {
  (title, consequence): (Text, Text) = match confirmation {
    :delete(item) => ("Delete {item.name}?", "All the answers about it will be erased.")
    :finish => ("Finish anyway?", "Each gap will be exported as unanswered.")
  }

  ui.dialog("confirm", title, () => {
    ui.text(consequence)
    if ui.is_pressed(:char('y'), help: "yes") { form.confirm(archive, now) }
    if ui.is_pressed(:char('n'), help: "no") or ui.is_pressed(:escape) { form.confirming = none }
    ui.key_help()
  })
}
