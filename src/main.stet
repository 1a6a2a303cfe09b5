// magnifier FILE
//
// Shows a course reading in large letters, in reading order, until the student quits. The next run
// opens where they left off.
import cli
import io
import screen_io { ScreenIo }
import settings
import terminal
import extra/term_ui as ui
import ./keys { App }
import ./layout
import ./saves { Save }
import ./view
import ./words

// Shows a reading in large letters. FILE is CSV, with a row for each word and the columns page,
// left, top, width, height and text.
data Options { file: cli.File }

Options is cli.Cli { file as "FILE" }

// How long the program has to finish after a signal such as SIGTERM.
const time_to_stop = 5s

// The mouse is left to the terminal, and Esc followed quickly by a letter is two keys.
const screen_options = ui.Options { uses_mouse: false, uses_alt: false }

// A save is far smaller, so a larger file is damaged.
const max_save_bytes = 4096

fn saves_folder() -> Path {
  settings.path("HOME/.local/state/magnifier") else fail settings.invalid("HOME", "it isn't set")
}

// A save that can't be read is no reason to keep the student from their reading.
fn load(name: Str) -> Save? {
  file = io.read("{saves_folder()}/{name}", max_save_bytes) catch _ { return none }
  saves.decode(file, name)
}

fn store(save: Save, name: Str) {
  folder = saves_folder()
  io.make_folders(folder)
  io.save("{folder}/{name}", save.encode(name))
}

// Takes over the terminal, runs the view until it ends, saves the student's place, and then puts
// the terminal back.
fn run_on_screen(edit app: App, save_name: Str) -> ui.Ending {
  (ending, received) = terminal.full_screen(time_to_stop, screen => with ScreenIo = screen.io() {
    ended = ui.run(edit app, screen_options, (edit draft, edit provider) => {
      with ui.View = edit provider { view.show(edit draft) }
    })

    // This is done while the terminal is still ours, so that a second Ctrl-C can't cut it short.
    as_cleanup(() => store(Save.of(app), save_name)) catch e {
      Log.line("magnifier: your place wasn't saved: {e}")
    }

    ended
  })

  // If a signal stopped the program, it exits by that signal once main has returned.
  if received is some(signal) { Signals.exit_with_signal(signal) }
  ending
}

pub fn main() -> u8 {
  options = cli.read<Options>("magnifier") catch e { return cli.report(e) }
  contents = io.read_text(options.file.path()) catch e { return io.report(1, "magnifier: {e}") }
  reading = words.parse(contents) catch e {
    return io.report(1, "magnifier: can't read {options.file}: {e}")
  }

  save_name = saves.name_for(contents)
  var app = saves.open(layout.analyze(reading), load(save_name))
  ending = run_on_screen(edit app, save_name) catch e {
    return io.report(1, "magnifier: can't use the terminal: {e}")
  }

  match ending {
    :quit => 0
    :interrupted => 130  // as a shell reports Ctrl-C
  }
}
