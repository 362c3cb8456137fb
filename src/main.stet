// kerning UFO...
//
// Loads a font family, and explores its kerning on the terminal until the designer quits.
import cli
import io
import screen_io { ScreenIo }
import system
import terminal
import extra/term_ui as ui
import ./app { App }
import ./loading
import ./ufo
import ./view

// Shows which group rule or exception spaces each pair of letters, in each weight of a family.
data Options {
  sources: Sources,  // a UFO for each weight, or a folder of them
}

type Sources = List<cli.File> where it.size > 0

Options is cli.Cli { sources as "UFO" }

// How long the program has to finish after a signal such as SIGTERM.
const time_to_stop = 5s

// Takes over the terminal, runs the view until it ends, and then puts the terminal back.
fn run_on_screen(edit app: App) -> ui.Ending {
  (ending, received) = terminal.full_screen(time_to_stop, screen => with ScreenIo = screen.io() {
    // Esc goes back, so a key that follows it quickly mustn't be read as Alt.
    ui.run(
      edit app,
      ui.Options { uses_alt: false },
      (edit draft, edit provider) => with ui.View = edit provider { view.show(edit draft) },
    )
  })

  // If a signal stopped the program, it exits by that signal once main has returned.
  if received is some(signal) { Signals.exit_with_signal(signal) }
  ending
}

fn main() -> u8 {
  options = cli.read<Options>("kerning") catch e { return cli.report(e) }
  family = loading.load(options.sources.map(source => source.path())) catch e {
    message = match e {
      io.Error(problem) => problem.unquoted()
      ufo.Unusable(problem) => problem.message
    }

    return io.report(1, "kerning: {system.unquoted_line(message)}")
  }

  var app = App.new(family)
  ending = run_on_screen(edit app) catch e {
    return io.report(1, "kerning: can't use the terminal: {e}")
  }

  match ending {
    :quit => 0
    :interrupted => 130  // as a shell reports Ctrl-C
  }
}
