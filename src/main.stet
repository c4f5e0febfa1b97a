import cli
import io
import screen_io { ScreenIo }
import system
import terminal
import extra/term_ui as ui
import ./app { App }
import ./archive { Archive }
import ./export
import ./parser
import ./questionnaire { Questionnaire }
import ./view

// Runs the interviews of a branching survey.
type Command =
  // start and resume interviews, which are kept in FOLDER
  | run(questionnaire: cli.File, folder: cli.File)
  // print a line of JSON for each finished interview in FOLDER
  | export(folder: cli.File)

Command is cli.Cli

// How long the program has to finish after a signal such as SIGTERM.
const time_to_stop = 5s

type Failure { message: LogLine }

fn load_questionnaire(path: Path) -> Questionnaire {
  source = io.read_text(path) catch e { fail Failure { message: "{e}" } }
  parser.parse(source) catch e {
    fail Failure {
      message: system.unquoted_line("{path.display()}:{e.line}:{e.column}: {e.message}"),
    }
  }
}

fn run(questionnaire_path: Path, folder: Path) -> u8 {
  questionnaire = load_questionnaire(questionnaire_path)
  io.make_folders(folder)
  archive = Archive.new(folder)

  // Two runs could otherwise open the same interview, and save over each other's answers.
  _lock = archive.lock() catch io.Error { reason: :busy, .. } {
    fail Failure { message: "{folder.display()} is in use by another run" }
  }

  var app = App.new(questionnaire, archive)
  (ending, received) = terminal.full_screen(time_to_stop, screen => with ScreenIo = screen.io() {
    // With no mouse, text can be selected as usual. Without Alt, a key such as Option-Left would
    // arrive as Esc, and drop what's typed.
    options = ui.Options { uses_mouse: false, uses_alt: true }
    ui.run_without_undo(options, (edit provider) => with ui.View = edit provider {
      view.show(edit app, Clock.now())
    })
  }) catch e {
    fail Failure { message: "can't use the terminal: {e}" }
  }

  // If a signal stopped the program, it exits by that signal once main has returned.
  if received is some(signal) { Signals.exit_with_signal(signal) }
  match ending {
    :quit => 0
    :interrupted => 130  // as a shell reports Ctrl-C
  }
}

// This takes no lock, since each interview's file is replaced whole.
fn print_records(folder: Path) -> u8 {
  claim before io.write_stdout(printed) {
    last export.records returned lines and printed == lines.join("")
  }

  claim if succeeds { io.write_stdout.calls.size == 1 }

  io.write_stdout(export.records(Archive.new(folder)).join(""))
  0
}

fn main() -> u8 {
  // Respondents are promised confidence. A file or folder that exists keeps its permissions.
  system.private_file_modes()

  command = cli.read<Command>("interviewer") catch e { return cli.report(e) }
  {
    match command {
      :run(questionnaire, folder) => run(questionnaire.path(), folder.path())
      :export(folder) => print_records(folder.path())
    }
  } catch e {
    match e {
      Failure(failure) => io.report(1, "interviewer: {failure.message}")
      archive.Damaged(damaged) => io.report(1, "interviewer: {damaged}")
      export.Misnamed(misnamed) => io.report(1, "interviewer: {misnamed}")
      io.Error(error) => io.report(1, "interviewer: {error}")
    }
  }
}
