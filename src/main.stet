// magnifier FILE
//
// Shows a course reading in large letters, in reading order, until the student quits.
import cli
import io
import screen_io { ScreenIo }
import terminal
import extra/term_ui as ui
import ./keys { App }
import ./layout
import ./reader { Reader }
import ./view
import ./words

// Shows a reading in large letters. FILE is CSV, with a row for each word and the columns page,
// left, top, width, height and text.
data Options { file: cli.File }

Options is cli.Cli { file as "FILE" }

// How long the program has to finish after a signal such as SIGTERM.
const time_to_stop = 5s

// The mouse is left to the terminal, and Esc followed quickly by a letter is two keys.
const screen_options = ui.Options { uses_mouse: false, uses_alt: false }

// Takes over the terminal, runs the view until it ends, and then puts the terminal back.
fn run_on_screen(edit app: App) -> ui.Ending {
  (ending, received) = terminal.full_screen(time_to_stop, screen => with ScreenIo = screen.io() {
    ui.run(edit app, screen_options, (edit draft, edit provider) => {
      with ui.View = edit provider { view.show(edit draft) }
    })
  })

  // If a signal stopped the program, it exits by that signal once main has returned.
  if received is some(signal) { Signals.exit_with_signal(signal) }
  ending
}

fn main() -> u8 {
  options = cli.read<Options>("magnifier") catch e { return cli.report(e) }
  contents = io.read_text(options.file.path()) catch e { return io.report(1, "magnifier: {e}") }
  reading = words.parse(contents) catch e {
    return io.report(1, "magnifier: can't read {options.file}: {e}")
  }

  var app = App { reader: Reader(layout.analyze(reading)) }
  ending = run_on_screen(edit app) catch e {
    return io.report(1, "magnifier: can't use the terminal: {e}")
  }

  match ending {
    :quit => 0
    :interrupted => 130  // as a shell reports Ctrl-C
  }
}
