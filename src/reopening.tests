// Runs the real main several times on one simulated machine.
import server/scenarios {
  HostProcess, becomes_true, main_host, remove_file, start_command, write_file,
}
import extra/tui
import ./main
import ./passages { note_over_page }
import ./river_studies

fn at_home(scene: fn()) {
  scenarios.run(main.main, autostart: false, settings: ["HOME=home"], () => {
    write_file("reading.csv", river_studies.file())
    scene()
  })
}

fn screen_of(run: HostProcess) -> Text {
  var pane = tui.Pane.new(80, 24, 0)
  _ = pane.push(run.terminal_output().bytes)
  pane.frame(0).text()
}

// Types the keys, and waits for the status line.
fn press(run: HostProcess, keys: Str, status: Str) {
  run.type_text(keys)
  expect becomes_true(1s, () => screen_of(run).lines().any(line => line.trim() == status))
}

fn open_on(file: Str, status: Str) -> HostProcess {
  run = start_command(file, has_terminal: true)
  press(run, "", status)
  run
}

fn quit(run: HostProcess) {
  run.type_text("q")
  expect run.wait_for_exit(5s) == 0 and run.stderr().is_empty()
}

// Leaves it on a footnote, in larger letters and with no map.
fn open_and_wander() -> HostProcess {
  run = open_on("reading.csv", "Page 11   Rivers")
  press(run, "\x1b[C\r\x1b[C+v", "Page 11   Footnote   See")
  run
}

const saves_path = "home/.local/state/magnifier/"

fn saved_files() -> List<Text> {
  main_host().edit_disk(disk => disk.files.keys().filter(path => path.starts_with(saves_path)))
}

test "however it's ended, a renamed reading reopens as it was left" with scenarios {
  way = each("q", "Ctrl-C", "Ctrl-C at a prompt", "q in the help", "hangup", "SIGTERM")
  at_home(() => {
    first = open_and_wander()
    left = screen_of(first)
    match way {
      "q" => first.type_text("q")
      "Ctrl-C" => first.type_text("\x03")
      "Ctrl-C at a prompt" => first.type_text("/maps\x03")
      "q in the help" => first.type_text("?+ q")
      "hangup" => first.signal(:hup)
      else => first.signal(:term)
    }

    expect first.wait_for_exit(5s) is not none
    remove_file("reading.csv")
    write_file("renamed.csv", river_studies.file())
    second = open_on("renamed.csv", "Page 11   Footnote   See")
    expect screen_of(second) == left and not left.contains("▒")
    press(second, "\x1b", "Page 11   wander,")
    quit(second)
  })
}

test "it reopens in a footnote's rest, with its way back on the page before" with scenarios {
  at_home(() => {
    write_file("rest.csv", note_over_page().as_file())
    first = open_on("rest.csv", "Page 1   Rivers")
    press(first, "/europe\r", "Page 2   Footnote   Europe.   1 of 1")
    quit(first)
    second = open_on("rest.csv", "Page 2   Footnote   Europe.")
    press(second, "\x1b", "Page 1   bend.¹")
    quit(second)
  })
}

test "a file may begin with a byte order mark" with scenarios {
  at_home(() => {
    write_file("marked.csv", "\u{feff}{note_over_page().as_file()}")
    quit(open_on("marked.csv", "Page 1   Rivers"))
  })
}

test "jumps and typed text aren't saved" with scenarios {
  at_home(() => {
    first = open_on("reading.csv", "Page 11   Rivers")
    press(first, "/quiet\r", "Page 12   quiet   1 of 1")
    quit(first)
    second = open_on("reading.csv", "Page 12   quiet")
    press(second, "u", "Page 12   There's nothing to return to.")
    press(second, "f", "Page 12   Nothing has been found yet. Press / to find.")
    quit(second)
  })
}

test "a changed reading opens as a new one does, and leaves the first's place alone"
    with scenarios {
  at_home(() => {
    write_file("copy.csv", river_studies.file().replace("Maps", "Charts"))
    first = open_on("reading.csv", "Page 11   Rivers")
    as_new = screen_of(first)
    quit(first)
    quit(open_and_wander())
    changed = open_on("copy.csv", "Page 11   Rivers")
    expect screen_of(changed) == as_new
    press(changed, "g14\r", "Page 14   Charts")
    quit(changed)
    quit(open_on("reading.csv", "Page 11   Footnote   See"))
    quit(open_on("copy.csv", "Page 14   Charts"))
  })
}

test "runs that quit at once each keep their reading's place" with scenarios {
  at_home(() => {
    write_file("copy.csv", river_studies.file().replace("Maps", "Charts"))
    runs = [open_and_wander(), open_and_wander(), open_on("copy.csv", "Page 11   Rivers")]
    press(runs[2], "g14\r", "Page 14   Charts")
    for run in runs { run.type_text("q") }
    for run in runs {
      expect run.wait_for_exit(5s) == 0 and run.stderr().is_empty()
    }

    quit(open_on("reading.csv", "Page 11   Footnote   See"))
    quit(open_on("copy.csv", "Page 14   Charts"))
  })
}

test "a damaged save is ignored, and then replaced" with scenarios {
  damage = each("nonsense", "", "nonsense".repeat(1000))
  at_home(() => {
    quit(open_and_wander())
    expect saved_files().size == 1
    for path in saved_files() { write_file(path, damage) }
    quit(open_and_wander())
    quit(open_on("reading.csv", "Page 11   Footnote   See"))
  })
}

test "if it can't save, it says so, and the exit code is as before" with scenarios {
  (key, exit_code) = each(("q", 0), ("\x03", 130))
  at_home(() => {
    write_file("home/.local", "a plain file")
    run = open_and_wander()
    run.type_text(key)
    expect run.wait_for_exit(5s) == exit_code and run.stderr().contains("your place wasn't saved")
  })
}
