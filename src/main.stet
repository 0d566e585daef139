// stacker FOLDER
//
// Stacks the layers whose file lists are in FOLDER, in a lane for each team.
import cli
import io
import screen_io { ScreenIo }
import system
import terminal
import extra/term_ui as ui
import ./app { App }
import ./export
import ./lanes
import ./sheet
import ./view
import ./workspace { Workspace }

// **Nothing is written but the lanes, the exports and the sheet,** and the lanes only by a change
// or an undo.
claim never uses files except [files.read, lanes.save, export.save, sheet.save]
claim never uses lanes.save except [Workspace.change, Workspace.undo]
claim never uses export.save except [App.export]
claim never uses sheet.save except [App.export_sheet]

// Stacks desktop layers. FOLDER holds a NAME.layer file for each, and the teams' lanes.
data Options { folder: cli.File }

Options is cli.Cli { folder as "FOLDER" }

// How long the program has to finish after a signal such as SIGTERM.
const time_to_stop = 5s

// Takes over the terminal, runs the view until it ends, and then puts the terminal back.
fn run_on_screen(edit app: App) -> ui.Ending {
  (ending, received) = terminal.full_screen(time_to_stop, screen => with ScreenIo = screen.io() {
    ui.run(
      edit app,
      ui.Options { uses_alt: false },
      (edit draft, edit provider) => with ui.View = edit provider { view.show(edit draft) },
    )
  })

  // If a signal stopped the program, it exits by that signal once main has returned.
  if received is some(signal) { Signals.exit_with_signal(signal) }
  ending
}

fn main() -> u8 {
  options = cli.read<Options>("stacker") catch e { return cli.report(e) }
  loaded = Workspace.load(options.folder.path()) catch e {
    return match e {
      lanes.Damaged(damaged) => io.report(1, "stacker: {system.unquoted_line(damaged.message())}")
      io.Error(problem) => io.report(1, "stacker: {problem}")
    }
  }

  var app = App(loaded)
  ending = run_on_screen(edit app) catch e {
    return io.report(1, "stacker: can't use the terminal: {e}")
  }

  match ending {
    :quit => 0
    :interrupted => 130  // as a shell reports Ctrl-C
  }
}
