// organizer FILE
//
// Organizes the settings that computers inherit from nested groups.
import cli
import file_details
import io
import screen_io { ScreenIo }
import system
import terminal
import extra/term_ui as ui
import ./app { App, Notice }
import ./document
import ./export
import ./fleet { Fleet }
import ./rescue { Outcome, Rescue }
import ./storage { DataFile }
import ./view

// Organizes the settings that computers inherit from nested groups, and keeps them in FILE.
data Options {
  file: cli.File,
  export_to: cli.File?,  // where x writes the export, in place of effective-settings.csv
  exact: Bool,           // export exact text for scripts, with no marks for spreadsheets
}

Options is cli.Cli { file as "FILE", export_to as "--export-to CSV" }

// How long the program has to finish after a signal such as SIGTERM.
const time_to_stop = 5s

const save_delay = 100ms
const retry_delay = 2s
const watch_delay = 1s

// Nothing but these touches a file, and each has claims of its own.
claim never uses files except [
  storage.open,
  DataFile.compare,
  DataFile.save,
  Rescue.save,
  Rescue.remove,
  export_fleet,
]

// Why a revision couldn't be saved, and where it went instead.
type FailedSave { revision: Int, reason: Text, outcome: Outcome }

fn FailedSave.lines(self) -> List<Text> {
  var lines: List<Text> = ["Not saved: {@reason}"]
  match @outcome {
    :rescued(path) => lines.push("Your work is in {path.display()}")
    :failed(reason, earlier_version) => {
      lines.push("Not rescued: {reason}")
      if earlier_version is some(path) { lines.push("An earlier version is in {path.display()}") }
    }
  }

  lines
}

type State {
  screen: view.Screen,
  file: DataFile,
  saved_revision: Int = 0,
  rescue: Rescue,
  failed_save: FailedSave? = none,
  // Says how the file differs from what this session left there.
  file_warning: Text? = none,
}

fn State.is_saved(self) -> Bool { @saved_revision == @screen.app.revision }

fn State.save(edit self, path: Path) {
  // Work counts as saved only once the file has taken it.
  claim if @saved_revision != old @saved_revision {
    any DataFile.save(_, to, fleet) returned _ {
      to == path and identical(fleet, @screen.app.fleet.value)
    }
  }

  claim if succeeds { @is_saved() }

  if @is_saved() { return }
  @file.save(path, @screen.app.fleet.value)
  @saved_revision = @screen.app.revision
  @file_warning = none
}

// After a failure the session goes on, with a warning that stays until a save succeeds.
fn State.save_or_rescue(edit self, path: Path) {
  // The latest tree is either saved or handed to the rescue, which is only removed after a save.
  claim if @failed_save is some(failed) {
    any Rescue.save(_, beside, fleet) returned outcome {
      beside == path and identical(fleet, @screen.app.fleet.value) and outcome == failed.outcome
    }
  } else {
    @is_saved()
  }

  claim before Rescue.remove(_) { State.save returned _ }

  @save(path) catch e {
    outcome = @rescue.save(path, @screen.app.fleet.value)
    @failed_save = FailedSave { revision: @screen.app.revision, reason: "{e}", outcome }
    return
  }

  @failed_save = none
  @rescue.remove()
}

fn State.check_file(edit self, path: Path) {
  comparison = @file.compare(path) catch e {
    @file_warning = "The file may have changed, so reopen it. It can't be read: {e}"
    return
  }

  @file_warning = match comparison {
    :unchanged => none
    :removed => "Someone else has removed the file. Restore it, or reopen it."
    :changed => "Someone else has changed the file. Quit and reopen it."
  }
}

fn State.warnings(self) -> List<Text> {
  var lines = List<Text>()
  if @file_warning is some(warning) { lines.push(warning) }
  if @failed_save is some(failed) { lines.append(failed.lines()) }
  lines
}

fn autosave(edit state: State, path: Path) {
  is_retry = state.failed_save?.revision == state.screen.app.revision
  delay = if is_retry { retry_delay } else { save_delay }
  if not state.is_saved() and ui.every("save", delay) { state.save_or_rescue(path) }
}

fn write_export(edit state: State, options: Options) {
  // A new tree is saved first, since a link to its file is only recognized once that exists.
  state.save_or_rescue(options.file.path())
  state.screen.notify(export_fleet(state.screen.app.fleet.value, state.file, options))
}

// Compares where the two paths lead, even if there's no file there. The links are only followed to
// compare them, so one that was planted can't choose what's written.
fn is_same_place(first: Path, second: Path) -> Bool {
  io.is_within(file_details.resolve_link(first), file_details.resolve_link(second))
}

fn export_fleet(fleet: Fleet, file: DataFile, options: Options) -> Notice {
  claim never uses files except [files.read, io.save]
  claim before io.save(to, bytes, _) {
    (any io.is_same_file(first, second) returned false {
      first == to and second == options.file.path()
    })
      and (last export.to_csv(exported, is_exact) returned text
        and identical(exported, fleet)
        and is_exact == options.exact
        and bytes == text.bytes)
  }

  // Nothing is written while the tree's file holds someone else's changes.
  claim before io.save(_, _, _) {
    last DataFile.compare(known, compared) returned comparison
      and identical(known, file)
      and compared == options.file.path()
      and comparison is not :changed
  }

  claim (result is :done(_)) == (io.save returned _)

  if fleet.tree.nodes.all((_, node) => node.kind is :group) {
    return :refused("There are no computers to export.")
  }

  path: Path = options.export_to?.path() else "effective-settings.csv"
  text = export.to_csv(fleet, options.exact)
  {
    if io.is_same_file(path, options.file.path()) or is_same_place(path, options.file.path()) {
      return :refused("Not exported: that would overwrite the tree.")
    }

    if file.compare(options.file.path()) is :changed {
      return :refused("Not exported: someone else has changed the file.")
    }

    io.save(path, text)
  } catch e {
    return :refused("Not exported: {e}")
  }

  exported = "Exported every computer's settings to {path.display()}."
  if options.exact or not export.has_marks(text, fleet) { return :done(exported) }
  :done("{exported}\nText that looks like a formula was marked with '. To avoid that, use --exact.")
}

// Takes over the terminal, runs the view until it ends, and then puts the terminal back.
fn run_on_screen(edit state: State, options: Options) -> ui.Ending {
  (ending, received) = terminal.full_screen(time_to_stop, screen => with ScreenIo = screen.io() {
    ui.run(edit state, (edit draft, edit provider) => with ui.View = edit provider {
      view.show(edit draft.screen, draft.warnings())
      if ui.is_pressed(:char('x'), help: "export") { write_export(edit draft, options) }
      autosave(edit draft, options.file.path())
      if ui.every("watch", watch_delay) { draft.check_file(options.file.path()) }
    })
  })

  // If a signal stopped the program, it exits by that signal once main has returned.
  if received is some(signal) { Signals.exit_with_signal(signal) }
  ending
}

fn main() -> u8 {
  options = cli.read<Options>("organizer") catch e { return cli.report(e) }
  (file, fleet) = storage.open(options.file.path()) catch e {
    return match e {
      io.Error(reason) => io.report(1, "organizer: {reason}")
      document.Invalid(invalid) =>
        io.report(1, "organizer: that file isn't valid: {system.unquoted_line(invalid.reason)}")
    }
  }

  var state = State { screen: view.Screen.new(App.new(fleet)), file, rescue: Rescue.new() }
  ending = run_on_screen(edit state, options) catch e {
    return io.report(1, "organizer: can't use the terminal: {e}")
  }

  state.save_or_rescue(options.file.path())
  if state.failed_save is some(failed) {
    var lines = failed.lines()
    if failed.outcome is :failed(_, _) {
      Console.print(document.encode(state.screen.app.fleet.value))
      lines.push("Your version is printed above.")
    }

    for line in lines { Log.line("organizer: {system.unquoted_line(line)}") }
    return 1
  }

  match ending {
    :quit => 0
    :interrupted => 130  // as a shell reports Ctrl-C
  }
}
