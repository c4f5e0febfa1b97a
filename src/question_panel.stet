// The current question: its wording, its choices or items, the line to type in and a hint.
import extra/term_ui as ui
import extra/tui { Run, Style }
import ./answering { Answering }
import ./form { Form, describe }
import ./multi { Multi }
import ./pager { Paragraph }
import ./questionnaire { Choice }
import ./route { Status }
import ./sheet { Item }
import ./wording { answer_text, question_text, ticks_text }

// The header, one row of the route, the notice, the keys, and the borders of both panels.
const rows_around_question = 8

// A panel's border and padding, on both sides.
const columns_around_question = 4

const dim = Style { dim: true }

// `columns` and `rows` are the whole screen's.
pub fn show(edit form: Form, columns: Size, rows: Size) {
  contents = contents_of(form, max(rows / 3, 1))
  width = max(columns - columns_around_question, 1)
  draw(edit form, contents, width, contents.rows_to_read(width, rows))
}

// `paragraphs` has the wording and then the options, and the one at `focus` has to be in view.
// `placeholder` is none if there's no line to type in.
data Contents {
  title: Text,
  paragraphs: List<Paragraph>,
  focus: Size,
  placeholder: Text?,
  hint: Text,
}

// Shows at most `room` choices or items.
fn contents_of(form: Form, room: Size) -> Contents {
  answering = form.answering else panic("the form is at a question")
  questionnaire = form.interview.questionnaire
  step = form.interview.route.steps[form.at]
  wording = question_text(questionnaire, form.interview.route, step)
  heading: Paragraph = [Run { text: wording, style: Style { bold: true } }]
  picked = form.draft.picked
  options = match answering {
    :keyed_choice(choices, keys) =>
      choice_options(choices, step.status, picked, room, at => key_run(keys[at]))
    :typed_choice(choices) =>
      choice_options(choices, step.status, picked, room, _ => Run { text: "" })
    :ticks(multi, keys) => tick_options(multi, keys, form, room)
    :items => item_options(form.interview.items(form.at), picked, room)
    :text | :number(_) => Options {}
  }

  sections = step.about.map(subject => "{subject.number}. {subject.name}")
  Contents {
    title: (sections + [step.slot.question]).join(" › "),
    paragraphs: [heading] + options.paragraphs,
    focus: options.focus.map(at => at + 1) else 0,
    placeholder: match answering {
      :keyed_choice(_, _) | :ticks(_, _) => none
      :items => ""
      :typed_choice(_) | :text | :number(_) => answer_text(questionnaire, step) else ""
    },
    hint: hint(answering, step.status, picked is not none, form.ticks().size),
  }
}

// The rows that are left for the paragraphs, on a screen that has this many.
fn Contents.rows_to_read(self, width: Size, rows: Size) -> Size {
  input_rows = if @placeholder is none { 0 } else { 1 }
  hint_rows = tui.wrap([Run { text: @hint }], width).size
  max(rows - rows_around_question - input_rows - hint_rows, 0)
}

fn draw(edit form: Form, contents: Contents, width: Size, rows_to_read: Size) {
  ui.panel(contents.title, height: :fit, padding: (1, 0), () => {
    name = "{form.at} {form.draft.focus else -1}"
    pager.show(name, contents.paragraphs, contents.focus, width, rows_to_read)
    if contents.placeholder is some(placeholder) { input(edit form, placeholder) }
    ui.text(contents.hint, style: dim)
  })
}

fn input(edit form: Form, placeholder: Str) {
  ui.row(() => {
    ui.label("> ")
    _ = ui.text_input("answer {form.at}", edit form.draft.typed, placeholder: placeholder)
  })
}

// The choices or items that are on show, and which of those has to be in view.
data Options { paragraphs: List<Paragraph> = [], focus: Size? = none }

fn choice_options(
  choices: [Choice],
  status: Status,
  picked: Size?,
  room: Size,
  key_of: fn(Size) -> Run,
) -> Options {
  chosen = choices.find_where(choice => status == :answered(:choice(choice.code)))
  some_options(choices.size, picked, chosen else 0, room, at => [
    key_of(at),
    Run { text: choices[at].label, style: Style { reverse: picked == at } },
    Run { text: if chosen == at { " ✓" } else { "" }, style: Style { color: :green } },
  ])
}

fn tick_options(multi: Multi, keys: [Char], form: Form, room: Size) -> Options {
  ticks = form.ticks()
  var options = some_options(multi.choices.size, form.draft.focus, 0, room, at => [
    key_run(keys.get(at)),
    tick_box(ticks.has(multi.choices[at].code)),
    Run { text: multi.choices[at].label, style: Style { reverse: form.draft.picked == at } },
  ])

  // Some of the ticked choices may not be on show.
  if multi.choices.size > room and not ticks.is_empty() {
    options.paragraphs.push([Run { text: "Ticked: {ticks_text(multi, ticks)}" }])
  }

  options
}

fn key_run(key: Char?) -> Run {
  Run { text: "{key else ' '} ", style: Style { color: :cyan, bold: true } }
}

fn tick_box(is_ticked: Bool) -> Run {
  if is_ticked {
    Run { text: "[✓] ", style: Style { color: :green } }
  } else {
    Run { text: "[ ] " }
  }
}

fn item_options(items: [Item], picked: Size?, room: Size) -> Options {
  some_options(items.size, picked, max(items.size - 1, 0), room, at => [
    Run { text: "{at + 1}. {items[at].name}", style: Style { reverse: picked == at } },
  ])
}

// Gives at most `room` options. The one at `focus` is among them, or else the one at `latest`.
fn some_options(
  count: Size,
  focus: Size?,
  latest: Size,
  room: Size,
  option: fn(Size) -> Paragraph,
) -> Options {
  first = max((focus else latest) + 1 - room, 0)
  end = min(first + room, count)
  var paragraphs = List<Paragraph>()
  for at in first..end { paragraphs.push(option(at)) }
  if count > room {
    paragraphs.push([Run { text: "({first + 1} to {end} of {count}: Tab shows more)", style: dim }])
  }

  Options { paragraphs, focus: focus.map(at => at - first) }
}

fn hint(answering: Answering, status: Status, is_picking: Bool, tick_count: Size) -> Text {
  match answering {
    :typed_choice(_) => "Type a choice or Tab to it, and press Enter."
    :keyed_choice(_, _) => "Press a choice's key, or Tab to it and press Enter."
    :ticks(multi, _) => {
      limit = if multi.limit is some(most) { ", at most {most}" } else { "" }
      effect = if status is :refused and tick_count == 0 {
        "keeps the refusal"
      } else {
        "records the ticks"
      }

      "{tick_count} ticked{limit}. Press a choice's key, or Tab and Space. Enter {effect}."
    }
    :items if is_picking => "Edit the name and press Enter, or press ^D to delete this item."
    :items if status is :refused =>
      "Enter alone keeps the refusal. To withdraw it, add an item, or press ^X and then Enter."
    :items => "Enter adds an item, and Enter alone ends the list. Tab picks one to change."
    _ if status is :answered(_) =>
      "Type a new answer, or press Tab to edit this one. Enter keeps it."
    :number(bounds) => "Type {describe(bounds)}, and press Enter."
    :text => "Type the answer, and press Enter."
  }
}
