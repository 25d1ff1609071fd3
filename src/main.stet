// organizer FILE
//
// Organizes the settings that computers inherit from nested groups.
import cli
import file_details
import io
import screen_io { ScreenIo }
import system
import terminal
import extra/term_ui as ui
import ./app { App, Notice }
import ./document
import ./export
import ./fleet { Fleet }
import ./storage { DataFile }
import ./view

// Organizes the settings that computers inherit from nested groups, and keeps them in FILE.
data Options {
  file: cli.File,
  export_to: cli.File?,  // where x writes the export, in place of effective-settings.csv
}

Options is cli.Cli { file as "FILE", export_to as "--export-to CSV" }

// How long the program has to finish after a signal such as SIGTERM.
const time_to_stop = 5s

const save_delay = 100ms
const retry_delay = 2s

// Nothing but these touches a file, and each has claims of its own.
claim never uses files except [storage.open, DataFile.save, export_fleet]

type State {
  screen: view.Screen,
  file: DataFile,
  saved_revision: Int = 0,
  save_problem: Text? = none,
}

fn State.is_saved(self) -> Bool { @saved_revision == @screen.app.revision }

fn State.save(edit self, path: Path) {
  // Work counts as saved only once the file has taken it.
  claim if @saved_revision != old @saved_revision {
    any DataFile.save(_, to, fleet) returned _ {
      to == path and identical(fleet, @screen.app.fleet.value)
    }
  }

  claim if succeeds { @is_saved() }

  if @is_saved() { return }
  @file.save(path, @screen.app.fleet.value)
  @saved_revision = @screen.app.revision
  @save_problem = none
}

// After a failure the session goes on, with a warning that stays until a save succeeds.
fn State.save_or_warn(edit self, path: Path) {
  @save(path) catch e { @save_problem = "{e}" }
}

fn autosave(edit state: State, path: Path) {
  delay = if state.save_problem is none { save_delay } else { retry_delay }
  if not state.is_saved() and ui.every("save", delay) { state.save_or_warn(path) }
  if state.save_problem is some(problem) { view.warning("Not saved: {problem}") }
}

fn write_export(edit state: State, options: Options) {
  // A new tree is saved first, since a link to its file is only recognized once that exists.
  state.save_or_warn(options.file.path())
  state.screen.notify(export_fleet(state.screen.app.fleet.value, options))
}

// Compares where the two paths lead, even if there's no file there. The links are only followed to
// compare them, so one that was planted can't choose what's written.
fn is_same_place(first: Path, second: Path) -> Bool {
  io.is_within(file_details.resolve_link(first), file_details.resolve_link(second))
}

fn export_fleet(fleet: Fleet, options: Options) -> Notice {
  claim never uses files except [files.read, io.save]
  claim before io.save(to, bytes, _) {
    (any io.is_same_file(first, second) returned false {
      first == to and second == options.file.path()
    })
      and (last export.to_csv(exported) returned text
        and identical(exported, fleet)
        and bytes == text.bytes)
  }

  claim (result is :done(_)) == (io.save returned _)

  if fleet.tree.nodes.all((_, node) => node.kind is :group) {
    return :refused("There are no computers to export.")
  }

  path: Path = options.export_to?.path() else "effective-settings.csv"
  {
    if io.is_same_file(path, options.file.path()) or is_same_place(path, options.file.path()) {
      return :refused("Not exported: that would overwrite the tree.")
    }

    io.save(path, export.to_csv(fleet))
  } catch e {
    return :refused("Not exported: {e}")
  }

  :done("Exported every computer's settings to {path.display()}.")
}

// Takes over the terminal, runs the view until it ends, and then puts the terminal back.
fn run_on_screen(edit state: State, options: Options) -> ui.Ending {
  (ending, received) = terminal.full_screen(time_to_stop, screen => with ScreenIo = screen.io() {
    ui.run(edit state, (edit draft, edit provider) => with ui.View = edit provider {
      view.show(edit draft.screen)
      if ui.is_pressed(:char('x'), help: "export") { write_export(edit draft, options) }
      autosave(edit draft, options.file.path())
    })
  })

  // If a signal stopped the program, it exits by that signal once main has returned.
  if received is some(signal) { Signals.exit_with_signal(signal) }
  ending
}

fn main() -> u8 {
  options = cli.read<Options>("organizer") catch e { return cli.report(e) }
  (file, fleet) = storage.open(options.file.path()) catch e {
    return match e {
      io.Error(reason) => io.report(1, "organizer: {reason}")
      document.Invalid(invalid) =>
        io.report(1, "organizer: that file isn't valid: {system.unquoted_line(invalid.reason)}")
    }
  }

  var state = State { screen: view.Screen.new(App.new(fleet)), file }
  ending = run_on_screen(edit state, options) catch e {
    return io.report(1, "organizer: can't use the terminal: {e}")
  }

  state.save(options.file.path()) catch e {
    Console.print(document.encode(state.screen.app.fleet.value))
    return io.report(1, "organizer: can't save, so your version is printed above: {e}")
  }

  match ending {
    :quit => 0
    :interrupted => 130  // as a shell reports Ctrl-C
  }
}
