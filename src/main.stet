// fenceplan [--report] FILE
//
// Plans the fences of a farm, on a map that fills the terminal. The farm is saved in FILE as it
// changes.
import cli
import io
import screen_io { ScreenIo }
import terminal
import extra/term_ui as ui
import ./app { App }
import ./design { Design }
import ./farm { Farm }
import ./farm_file { FarmFile }
import ./saved
import ./view

// Plans the fences of the farm in FILE, or starts a new one there.
data Options {
  file: cli.File,
  report: Bool,  // print the report, and don't show the map
}

Options is cli.Cli { file as "FILE" }

// The only way to change a file is the one that first checks what's in it.
claim never uses files except [files.read, FarmFile.save]

// How long the program has to finish after a signal such as SIGTERM.
const time_to_stop = 5s
const save_delay = 250ms

// The mouse is left to the terminal, so that the report can be selected and copied.
const screen_options = ui.Options { uses_mouse: false, uses_alt: false }

type State { app: App, file: FarmFile, saved_revision: Int = 0 }

fn State.is_saved(self) -> Bool { @saved_revision == @app.revision }

fn State.save(edit self) {
  @file.save(@app.design.farm)
  @saved_revision = @app.revision
}

// After a failure the farmer can go on drawing, and the save is tried again.
fn autosave(edit state: State) {
  if state.is_saved() or not ui.every("save", save_delay) { return }
  state.app.save_problem = ""
  state.save() catch e { state.app.save_problem = "Not saved: {e}" }
}

// Takes over the terminal, runs the view until it ends, and then puts the terminal back.
fn run_on_screen(edit state: State) -> ui.Ending {
  (ending, received) = terminal.full_screen(time_to_stop, screen => with ScreenIo = screen.io() {
    ui.run(edit state, screen_options, (edit draft, edit provider) => with ui.View = edit provider {
      view.show(edit draft.app)
      autosave(edit draft)
    })
  })

  // If a signal stopped the program, it exits by that signal once main has returned.
  if received is some(signal) { Signals.exit_with_signal(signal) }
  ending
}

fn plan_on_screen(take file: FarmFile, take farm: Farm) -> u8 {
  var state = State { app: App.new(farm), file }
  code: u8 = match run_on_screen(edit state) {
    :quit => 0
    :interrupted => 130  // as a shell reports Ctrl-C
  } catch e {
    io.report(1, "fenceplan: can't use the terminal: {e}")
  }

  if state.is_saved() { return code }
  state.save() catch e {
    Console.print(saved.encode(state.app.design.farm))
    return io.report(1, "fenceplan: can't save the farm, so it's printed above: {e}")
  }

  code
}

fn print_report(design: Design) {
  for line in design.report() { Console.print(line) }
}

fn main() -> u8 {
  options = cli.read<Options>("fenceplan") catch e { return cli.report(e) }
  (file, farm) = farm_file.open(options.file.path()) catch e {
    return io.report(1, "fenceplan: can't read the farm: {e}")
  }

  if not options.report { return plan_on_screen(file, farm else Farm.new()) }
  print_report(Design.of(farm else return io.report(1, "fenceplan: there's no such file")))
  0
}
