// captable [FILE]
//
// Shows how funding rounds dilute a startup's owners, and what each would get in a sale.
import cli
import io
import screen_io { ScreenIo }
import system
import terminal
import time { Date }
import zone
import extra/term_ui as ui
import ./app { App, OldFile }
import ./storage { TableFile }
import ./view

// Shows who owns a startup after each round, and what each would get in a sale.
data Options {
  file: cli.File?,  // where the table is kept, in place of captable.json
}

Options is cli.Cli { file as "FILE" }

// How long the program has to finish after a signal such as SIGTERM.
const time_to_stop = 5s
const save_interval = 250ms

// A table is saved in its own file or in a copy, and there's no other way to count it as saved.
claim never uses files except [files.read, TableFile.save, TableFile.save_copy]
claim never uses App.mark_saved except [State.save_changes, State.move_to_copy]

type State { app: App, file: TableFile }

fn State.save_changes(edit self) {
  claim if succeeds { not @app.has_unsaved_changes }
  claim identical(@file.path, old @file.path)
  claim before App.mark_saved(marked) {
    last TableFile.save(_, version) returned _ and identical(version, marked.version)
  }

  if not @app.has_unsaved_changes { return }
  @file.save(@app.version)
  @app.mark_saved()
}

fn State.move_to_copy(edit self, path: Path) {
  // Later saves go to the copy if it was written, and otherwise to the same file as before.
  claim identical(@file.path, if succeeds { path } else { old @file.path })
  claim if succeeds { TableFile.save_copy returned _ }

  // The old file gets its last save first, and the copy is of the table as it stands.
  claim before TableFile.save_copy(_, _, version) {
    State.save_changes called and identical(version, (old @app).version)
  }

  // It isn't a change, so there's nothing more to undo, and nothing less.
  claim @app.has_same_work(old @app)

  // The table only counts as saved once it's in one file or the other.
  claim before App.mark_saved(marked) {
    (last TableFile.save(_, kept) returned _ and identical(kept, marked.version))
      or (last TableFile.save_copy(_, _, copied) returned _ and identical(copied, marked.version))
  }

  // The old file is only called intact once it has been saved and checked.
  claim before App.report_copy(_, _, reported) {
    if reported is :intact { State.save_changes returned _ and TableFile.check returned _ }
  }

  // The old file keeps the table as it stands. If it can't, a copy is needed all the more.
  var old_file = OldFile.intact
  @save_changes() catch failure { old_file = :save_failed(failure.message) }
  new_file = @file.save_copy(path, @app.version)
  if old_file is :intact {
    @file.check() catch failure { old_file = :check_failed(failure.message) }
  }

  @file = new_file
  @app.mark_saved()
  @app.report_copy(@file.name(), old_file)
}

// This comes before the next key is read, so that no later change can reach the old file.
fn State.make_requested_copy(edit self) {
  name = @app.requested_copy.take() else return

  // The user has typed the name, so it may lead anywhere, like the one on the command line.
  @move_to_copy(system.any_path(name)) catch failure { @app.report_copy_failure(failure.message) }
}

// Takes over the terminal, runs the view until it ends, and then puts the terminal back.
fn run_on_screen(edit state: State) -> ui.Ending {
  (ending, received) = terminal.full_screen(time_to_stop, screen => with ScreenIo = screen.io() {
    ui.run(edit state, (edit draft, edit provider) => with ui.View = edit provider {
      view.show(edit draft.app, draft.file.name())
      draft.make_requested_copy()
      if draft.app.has_unsaved_changes and ui.every("save", save_interval) {
        draft.save_changes() catch failure { draft.app.save_problem = failure.message }
      }
    })
  })

  // If a signal stopped the program, it exits by that signal once main has returned.
  if received is some(signal) { Signals.exit_with_signal(signal) }
  ending
}

// This is only a form's default date, so UTC will do if the local zone is unknown.
fn today() -> Date {
  local = zone.local(system.time_zone()) catch _ { zone.Zone.new_utc() }
  local.to_local(Clock.now()).date
}

fn report(message: Str) -> u8 { io.report(1, "captable: {system.unquoted_line(message)}") }

pub fn main() -> u8 {
  // The work is saved however the screen ended.
  claim after run_on_screen(_) returned _ { State.save_changes called }
  claim after run_on_screen(_) failed _ { State.save_changes called }

  options = cli.read<Options>("captable") catch e { return cli.report(e) }
  path: Path = options.file?.path() else "captable.json"
  (file, version) = storage.open(path) catch failure { return report(failure.message) }
  var state = State { app: App(version, today()), file }
  ending = some(run_on_screen(edit state)) catch e {
    _ = report("can't use the terminal: {e}")
    none
  }

  state.save_changes() catch failure {
    Console.print(storage.encode(state.app.version))
    return report("can't save the table, so it's printed above: {failure.message}")
  }

  match ending {
    some(:quit) => 0
    some(:interrupted) => 130  // as a shell reports Ctrl-C
    none => 1
  }
}
