// The list of interviews and its keys, or else the form.
import io
import extra/term_ui as ui
import extra/tui { Style }
import ./app { App, Summary }
import ./form_view

const columns = [
  ui.TableColumn { title: "No.", width: :fixed(6) },
  ui.TableColumn { title: "State", width: :fixed(11) },
  ui.TableColumn { title: "Unanswered", width: :fixed(11) },
  ui.TableColumn { title: "First answer" },
]

pub fn show(edit app: App, now: Moment) {
  // A path may lead to another run's folder by now, so files are only changed through the folder
  // that's already open.
  claim never uses files except [files.read, io.Folder.save, io.Folder.save_new]

  if app.form?.is_closed == true { app.close_form() }
  if edit app.form is some(form) {
    form_view.show(edit form, app.archive, now)
  } else {
    interview_list(edit app)
  }
}

fn interview_list(edit app: App) {
  ui.label(app.questionnaire.title, style: Style { bold: true })
  ui.panel("Interviews", height: :fill, () => {
    if app.summaries.is_empty() { return ui.text("There are none yet. Press n to start one.") }
    app.selected = ui.table_list(
      "interviews",
      columns,
      app.summaries.size,
      app.selected,
      (row, column) => { ui.label(cell(app.summaries[row], column)) },
    )
  })

  if ui.is_pressed(:char('n'), help: "new interview") { app.start_interview() }
  if ui.is_pressed(:enter, help: "open") { app.open_selected() }
  if ui.is_pressed(:char('e'), help: "export") { app.export() }
  if ui.is_pressed(:char('q'), help: "quit") { ui.quit() }
  ui.text(app.notice, style: Style { color: :yellow, bold: true })
  ui.key_help()
}

fn cell(summary: Summary, column: Size) -> Text {
  match column {
    0 => "{summary.number}"
    1 => summary.progress.label
    2 => if summary.gaps is some(gaps) { "{gaps}" } else { "" }
    else => summary.first_answer
  }
}
