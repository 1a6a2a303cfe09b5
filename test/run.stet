// Opens a book of a million words in the built program, PROGRAM, on a terminal of its own, and
// types into it. Then it opens the book again.
import exec
import io
import net
import settings
import tasks
import extra/tui

const page_count = 1000

// Each page has a running head, two columns, a footnote and a number. A column's words are all the
// same, such as "left7" on page 7, but the right one has a word broken between each two lines.
fn book() -> Text {
  var rows = "page,left,top,width,height,text\n"
  for page in 1..=page_count {
    rows.add("{page},200,20,40,9,Rivers\n{page},240,800,20,9,{page}\n")
    for (left, name) in [(0, "left"), (260, "right")] {
      for word in 0..500 {
        text = match word % 10 {
          9 if name == "right" and word < 499 => "pro-"
          0 if name == "right" and word > 0 => "vided"
          else => "{name}{page}"
        }

        rows.add("{page},{left + word % 10 * 24},{60 + word / 10 * 12},21,10,{text}\n")
      }
    }

    rows.add("{page},0,700,4,8,*\n{page},7,700,30,8,note{page * 7}\n")
  }

  rows
}

// Plays the program's output on `screen`, which is a terminal emulator, until that shows `text`.
fn wait_for(terminal: net.Conn, edit screen: tui.Pane, text: Str) {
  while not screen.frame(0).text().contains(text) {
    output = tasks.limit_waits(60s, () => terminal.next()) catch _ { none }
    _ = screen.push(output else panic("it didn't show {text}, but {screen.frame(0).text()}"))
  }
}

// Keys, and the status line that follows them.
const steps: List<(Text, Text)> = [
  ("", "Page 1   left1"),
  ("]", "Page 1   right1"),
  ("]", "Page 2   left2"),
  ("\r\x1b[C", "Page 2   Footnote   note14"),
  ("+]", "Page 2   left2"),
  ("m", "Page 2   Margin text   Rivers"),
  ("\x1b", "Page 2   left2"),
  ("\x1b[F", "Page 1000   right1000"),
  ("g212\r", "Page 212   left212"),
  ("u", "Page 1000   right1000"),
  ("/LEFT\r", "Page 1   left1   1 of 500000"),
  ("F", "Page 1000   left1000   500000 of 500000"),
  ("/vided\r", "Page 1000   provided   48952 of 49000"),
  ("/right7 left8\r", "Page 7   right7   1 of 1"),
  ("/{"left7 ".repeat(100)}x\r", "No match"),
  (" /note4900\r", "Page 700   Footnote   note4900   1 of 1"),
]

const steps_on_reopening: List<(Text, Text)> = [
  ("", "Page 700   Footnote   note4900"),
  ("\x1b", "Page 700   right700"),
]

const longest_find = 1s

fn main() {
  io.save("book.csv", book())
  run(steps)
  run(steps_on_reopening)
}

fn run(keys_and_statuses: [(Text, Text)]) {
  program = settings.program("PROGRAM") else panic("PROGRAM isn't set")
  options = exec.Start {
    input: :terminal,
    output: :terminal,
    rows: 24,
    columns: 80,
    settings: [exec.EnvVar { name: "HOME", value: "." }],
    input_permit: exec.any_input(),
  }

  :started(child) = exec.start("{program} book.csv", options) else panic("it didn't start")
  terminal = Exec.stream(child, :input) else panic("it has no terminal")
  var screen = tui.Pane.new(80, 24, 0)
  for (keys, status) in keys_and_statuses {
    began = Clock.monotonic()
    terminal.add(keys.bytes)
    wait_for(terminal, edit screen, status)
    taken = Clock.monotonic() - began
    if keys.has('/') and taken > longest_find { panic("it took {taken} to show {status}") }
  }

  terminal.add("q".bytes)

  // Read to the end, since it can't end while the terminal's buffer is full.
  while tasks.limit_waits(10s, () => terminal.next()) is not none {}
  if not exec.wait_for_end(child) is :exited(0) { panic("it didn't end cleanly") }
}
