// organizer FILE
//
// Organizes the settings that computers inherit from nested groups.
import cli
import io
import screen_io { ScreenIo }
import system
import terminal
import extra/term_ui as ui
import ./app { App }
import ./document
import ./storage
import ./view

// Organizes the settings that computers inherit from nested groups, and keeps them in FILE.
data Options { file: cli.File }

Options is cli.Cli { file as "FILE" }

// How long the program has to finish after a signal such as SIGTERM.
const time_to_stop = 5s

// Takes over the terminal, runs the view until it ends, and then puts the terminal back.
fn run_on_screen(edit app: App) -> ui.Ending {
  (ending, received) = terminal.full_screen(time_to_stop, screen => with ScreenIo = screen.io() {
    ui.run(
      edit app,
      ui.Options { uses_alt: false },
      (edit draft, edit provider) => with ui.View = edit provider { view.show(edit draft) },
    )
  })

  // If a signal stopped the program, it exits by that signal once main has returned.
  if received is some(signal) { Signals.exit_with_signal(signal) }
  ending
}

fn main() -> u8 {
  options = cli.read<Options>("organizer") catch e { return cli.report(e) }
  (_, fleet) = storage.open(options.file.path()) catch e {
    return match e {
      io.Error(reason) => io.report(1, "organizer: {reason}")
      document.Invalid(invalid) =>
        io.report(1, "organizer: that file isn't valid: {system.unquoted_line(invalid.reason)}")
    }
  }

  var app = App.new(fleet)
  ending = run_on_screen(edit app) catch e {
    return io.report(1, "organizer: can't use the terminal: {e}")
  }

  match ending {
    :quit => 0
    :interrupted => 130  // as a shell reports Ctrl-C
  }
}
