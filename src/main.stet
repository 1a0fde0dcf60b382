// trackplan FILE [--print]
//
// Plans a model railway on the terminal. The plan is saved in FILE as it changes.
import cli
import io
import json
import screen_io { ScreenIo }
import terminal
import extra/term_ui as ui
import extra/tui { Style }
import ./app { App }
import ./page
import ./plan_file { ChangedElsewhere, PlanFile }
import ./printout
import ./view

// Plans a model railway from a box of sectional track, and keeps the plan in FILE.
data Options {
  file: cli.File,
  print: Bool,  // write the plan and its parts list to standard output, and exit
}

Options is cli.Cli { file as "FILE" }

// How long the program has to finish after a signal such as SIGTERM.
const time_to_stop = 5s
const save_interval = 250ms

type Failure { message: LogLine }

// `warning` says why the last save failed, and is empty if it didn't.
type State { app: App, file: PlanFile, warning: Text = "" }

fn open(path: Path) -> State {
  (plan, file) = plan_file.open(path) catch e {
    message: LogLine = match e {
      io.Error(reason) => "can't read the plan: {reason}"
      json.Error(reason) => "that file doesn't hold a valid plan: {reason}"
    }

    fail Failure { message }
  }

  State { app: App.new(plan), file }
}

fn State.save(edit self, path: Path, is_forced: Bool = false) {
  @warning.clear()
  @file.save(path, @app.editor, is_forced) catch e {
    @warning = match e {
      ChangedElsewhere(_) => "Not saved: something else changed the file. W overwrites it."
      io.Error(reason) => "Not saved: {reason}"
    }
  }
}

// After a failure, the work goes on and the save is tried again.
fn autosave(edit state: State, path: Path) {
  if state.file.is_behind(state.app.editor) and ui.every("save", save_interval) { state.save(path) }
  if state.warning.is_empty() { return }

  ui.label(state.warning, style: Style { color: :red, reverse: true })
  if ui.is_pressed(:char('W')) { state.save(path, is_forced: true) }
}

// The page goes in the working folder, and is named after the plan's file.
fn write_page(edit app: App, file_name: Str) {
  html = page.html(file_name, app.editor.layout)
  app.notice = "Wrote {file_name}.html. Open it in a browser to print it."
  io.save("./{file_name}.html", html.text()) catch e { app.notice = "Not printed: {e}" }
}

fn name_of(file: cli.File) -> Text {
  path = file.setting().path_text()
  path.cut_last('/').1 else path
}

// Takes over the terminal, runs the view until it ends, and then puts the terminal back.
fn run_on_screen(edit state: State, file: cli.File) -> ui.Ending {
  (path, file_name) = (file.path(), name_of(file))
  (ending, received) = terminal.full_screen(time_to_stop, screen => with ScreenIo = screen.io() {
    ui.run(edit state, (edit draft, edit provider) => with ui.View = edit provider {
      view.show(edit draft.app)
      if draft.app.mode is :laying and ui.is_pressed(:char('p')) {
        write_page(edit draft.app, file_name)
      }

      autosave(edit draft, path)
    })
  }) catch e {
    fail Failure { message: "can't use the terminal: {e}" }
  }

  // If a signal stopped the program, it exits by that signal once main has returned.
  if received is some(signal) { Signals.exit_with_signal(signal) }
  ending
}

fn save_or_print(edit state: State, path: Path) {
  claim if succeeds { not state.file.is_behind(state.app.editor) } else { Console.print called }

  // A plan that has changed is printed, unless it has just been written or found in its file.
  claim if succeeds and state.app.editor.revision != 0 {
    io.update returned _ or any io.read(from, _) returned contents {
      from == path and contents == (json.encode(state.app.editor.layout.plan.value) + "\n").bytes
    }
  }

  state.file.save_on_leaving(path, state.app.editor) catch e {
    Console.print(json.encode(state.app.editor.layout.plan.value))
    reason: LogLine = match e {
      ChangedElsewhere(_) => "something else changed the file"
      io.Error(problem) => "{problem}"
    }

    fail Failure { message: "can't save the plan, so it's printed above: {reason}" }
  }
}

fn edit_plan(file: cli.File) -> u8 {
  path = file.path()
  var state = open(path)
  ending = run_on_screen(edit state, file)
  save_or_print(edit state, path)

  match ending {
    :quit => 0
    :interrupted => 130  // as a shell reports Ctrl-C
  }
}

fn print_plan(path: Path) -> u8 {
  state = open(path)
  if not state.file.exists() { fail Failure { message: "there's no plan in {path}" } }

  io.write_stdout(printout.text(state.app.editor.layout)) catch e {
    fail Failure { message: "can't print the plan: {e}" }
  }

  0
}

fn main() -> u8 {
  options = cli.read<Options>("trackplan") catch e { return cli.report(e) }
  (if options.print {
    print_plan(options.file.path())
  } else {
    edit_plan(options.file)
  }) catch failure {
    io.report(1, "trackplan: {failure.message}")
  }
}
