// A Session runs the view with no terminal.
import ./layout
import ./typesetter { Pages }

const right = "\x1b[C"

type Desk { app: App, session: ui.Session }

fn desk_with(pages: Pages, columns: Int = 80, rows: Int = 24) -> Desk {
  app = App { reader: Reader(layout.analyze(pages.words)) }
  var desk = Desk { app, session: ui.Session.new((columns, rows)) }
  _ = desk.press("")
  desk
}

fn Desk.press(edit self, keys: Str) -> tui.Frame {
  @session.send_keys(keys, uses_alt: false)
  @session.render((edit provider) => with ui.View = edit provider { show(edit @app) })
}

fn Desk.status_after(edit self, keys: Str) -> Text {
  lines = @press(keys).text().lines()
  lines[lines.size - 2].words().list().join(" ")
}

fn page_with(text: Str) -> Pages {
  var pages = Pages {}
  _ = pages.put(0.0, 0.0, 200.0, text)
  pages
}

fn top_lines(frame: tui.Frame, count: Size) -> List<Text> {
  frame.text().lines()[..count].map(line => copy line.trim_prefix("   ").trim_end())
}

test "words are drawn in large letters, and + doubles them" {
  var desk = desk_with(page_with("Hi to you"), 40, 12)
  expect top_lines(desk.press(""), 5) == [
    " ▄   ▄  ▄      ▄",
    " █   █ ▄▄     ▄█▄▄  ▄▄",
    " █▀▀▀█  █      █   █  █",
    " █   █ ▄█▄     ▀▄▄ ▀▄▄▀",
    "",
  ]
  expect top_lines(desk.press("+"), 5) == [
    "",
    "  ██      ██    ██",
    "  ██      ██",
    "  ██      ██  ████",
    "  ██████████    ██",
  ]
}

test "the student's word is the one in reverse" {
  var desk = desk_with(page_with("Hi to you"))
  expect ui.highlighted_text(desk.press("")).contains("█▀▀▀█")
  highlighted = ui.highlighted_text(desk.press(right))
  expect highlighted.contains("▀▄▄ ▀▄▄▀") and not highlighted.contains("█▀▀▀█")
}

test "the status line has the word, or why a key did nothing" {
  var desk = desk_with(page_with("Hi to you"))
  expect desk.status_after(right) == "Page 1 to"
  expect desk.status_after(" ") == "Page 1 This is the end."
  expect desk.status_after(right) == "Page 1 you"
}

fn page_with_note() -> Pages {
  var pages = page_with("Hi to* you")
  pages.put_line(0.0, 100.0, "* Yes", 8.0)
  pages
}

test "a detour is offered with an arrow, and has a bar beside it" {
  var desk = desk_with(page_with_note())
  screen = desk.press(right).text()
  expect screen.contains("███▀")
    and screen.contains("Enter footnote")
    and not screen.starts_with("██")

  on_detour = desk.press("\r").text()
  expect on_detour.starts_with("██") and on_detour.contains("Esc return")
  expect desk.status_after(right) == "Page 1 Footnote Yes"
  expect desk.status_after(each("\x1b", " ", right)) == "Page 1 to*"
}

test "v hides the map, which leaves room for larger letters" {
  var desk = desk_with(page_with("Hi to you"))
  expect desk.press(right).text().contains("▒")
  expect desk.status_after("+++") == "Page 1 Larger letters need a larger window."
  expect not desk.press("v").text().contains("▒")
  expect desk.status_after("+") == "Page 1 to"
}

test "the help is in letters as large as the reading's, and leaves the place alone" {
  var desk = desk_with(page_with_note())
  before = desk.press("{right}\r{right}+").text()
  expect desk.press("?").text().contains("██████████") and desk.status_after("  ") == "Help"
  expect desk.press(each("\x1b", "?", "\x1b[F ")).text() == before
}

test "the place is kept while the window is too small" {
  var desk = desk_with(page_with("Hi to you"))
  _ = desk.press("{right}++")
  desk.session.resize((40, 4))
  _ = desk.press("")
  expect desk.press(right).text().contains("Please make the window larger.")
  desk.session.resize((80, 24))
  expect desk.status_after("") == "Page 1 to"
}

test "a screen of any size can be drawn, and quit" (columns: u8, rows: u8) {
  var desk = desk_with(page_with("Sedimentation of the delta"), Int(columns), Int(rows))
  _ = desk.press("+++ ++ q")
  expect desk.session.has_quit()
}
