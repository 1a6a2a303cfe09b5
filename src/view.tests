// A Session runs the view with no terminal.
import ./font
import ./layout
import ./passages { note_over_page }
import ./river_studies
import ./words
import ./typesetter { Pages }

const right = "\x1b[C"
const left = "\x1b[D"
const home_key = "\x1b[H"
const end_key = "\x1b[F"

type Desk { app: App, session: ui.Session }

fn desk_with(pages: Pages, columns: Int = 80, rows: Int = 24) -> Desk {
  app = App { reader: Reader(layout.analyze(pages.words)) }
  var desk = Desk { app, session: ui.Session.new((columns, rows)) }
  _ = desk.press("")
  desk
}

fn Desk.press(edit self, keys: Str) -> tui.Frame {
  @session.send_keys(keys, uses_alt: false)
  @session.render((edit provider) => with ui.View = edit provider { show(edit @app) })
}

fn Desk.status_after(edit self, keys: Str) -> Text {
  lines = @press(keys).text().lines()
  lines[lines.size - 2].words().list().join(" ")
}

fn page_with(text: Str) -> Pages {
  var pages = Pages {}
  _ = pages.put_wrapped(0.0, 0.0, 200.0, text)
  pages
}

fn top_lines(frame: tui.Frame, count: Size) -> List<Text> {
  frame.text().lines()[..count].map(line => copy line.trim_prefix("   ").trim_end())
}

test "words are drawn in large letters, and + doubles them" {
  var desk = desk_with(page_with("Hi to you"), 40, 12)
  expect top_lines(desk.press(""), 5) == [
    " ▄   ▄  ▄      ▄",
    " █   █ ▄▄     ▄█▄▄  ▄▄",
    " █▀▀▀█  █      █   █  █",
    " █   █ ▄█▄     ▀▄▄ ▀▄▄▀",
    "",
  ]
  expect top_lines(desk.press("+"), 5) == [
    "",
    "  ██      ██    ██",
    "  ██      ██",
    "  ██      ██  ████",
    "  ██████████    ██",
  ]
}

test "the student's word is the one in reverse" {
  var desk = desk_with(page_with("Hi to you"))
  expect ui.highlighted_text(desk.press("")).contains("█▀▀▀█")
  highlighted = ui.highlighted_text(desk.press(right))
  expect highlighted.contains("▀▄▄ ▀▄▄▀") and not highlighted.contains("█▀▀▀█")
}

test "the status line has the word, or why a key did nothing" {
  var desk = desk_with(page_with("Hi to you"))
  expect desk.status_after(right) == "Page 1 to"
  expect desk.status_after(" ") == "Page 1 This is the end."
  expect desk.status_after(right) == "Page 1 you"
}

fn page_with_note() -> Pages {
  var pages = page_with("Hi to* you")
  pages.put_line(0.0, 100.0, "* Yes", 8.0)
  pages
}

test "a detour is offered with an arrow, and has a bar beside it" {
  var desk = desk_with(page_with_note())
  screen = desk.press(right).text()
  expect screen.contains("███▀")
    and screen.contains("Enter footnote")
    and not screen.starts_with("██")

  on_detour = desk.press("\r").text()
  expect on_detour.starts_with("██") and on_detour.contains("Esc return")
  expect desk.status_after(right) == "Page 1 Footnote Yes"
  expect desk.status_after(each("\x1b", " ", right)) == "Page 1 to*"
}

test "v hides the map, which leaves room for larger letters" {
  var desk = desk_with(page_with("Hi to you"))
  expect desk.press(right).text().contains("▒")
  expect desk.status_after("+++") == "Page 1 Larger letters need a larger window."
  expect not desk.press("v").text().contains("▒")
  expect desk.status_after("+") == "Page 1 to"
}

test "the help is in letters as large as the reading's, and leaves the place alone" {
  var desk = desk_with(page_with_note())
  before = desk.press("{right}\r{right}+").text()
  expect desk.press("?").text().contains("██████████") and desk.status_after("  ") == "Help"
  expect desk.press(each("\x1b", "?", "\x1b[F ")).text() == before
}

test "the place is kept while the window is too small" {
  var desk = desk_with(page_with("Hi to you"))
  _ = desk.press("{right}++")
  desk.session.resize((40, 4))
  _ = desk.press("")
  expect desk.press(right).text().contains("Please make the window larger.")
  desk.session.resize((80, 24))
  expect desk.status_after("") == "Page 1 to"
}

test "a screen of any size can be drawn, and quit" (columns: u8, rows: u8) {
  var desk = desk_with(page_with("Sedimentation of the delta"), Int(columns), Int(rows))
  _ = desk.press("+++ ++ q")
  expect desk.session.has_quit()
}

// At 40 columns by 12 rows, a screen is two rows of two words. Each page has a head.
fn three_pages() -> Pages {
  var pages = Pages {}
  for index, paragraphs in [
    ["aa ab", "ac ad"],
    ["ba bb", "ca cb cc cd ce da db* dc dd", "ea eb"],
    ["ga gb"],
  ] {
    pages.page = index + 1
    pages.put_line(0.0, 0.0, "Rivers")
    for row, text in paragraphs {
      _ = pages.put_wrapped(0.0, 60.0 + 50.0 * F64(row), 70.0, text)
    }
  }

  pages.page = 2
  pages.put_line(0.0, 300.0, "* Yes", 8.0)
  pages
}

test "each key does what README.md says" {
  var desk = desk_with(three_pages(), 32, 12)
  expect desk.status_after("n]{right.repeat(4)}") == "Page 2 ce"
  (keys, status) = each(
    (" ", "Page 2 dc"),
    ("\x1b[6~", "Page 2 dc"),  // Page Down
    ("b", "Page 2 ca"),
    ("\x7f", "Page 2 ca"),     // Backspace
    ("\x1b[5~", "Page 2 ca"),  // Page Up
    ("\t", "Page 2 db*"),
    ("\t\t", "Page 2 Footnote *"),
    ("\r", "Page 2 Footnote *"),
    ("m", "Page 2 Margin text Rivers"),
    ("m\x1b", "Page 2 ce"),
    (right, "Page 2 da"),
    ("\x1b[D", "Page 2 cd"),   // Left
    ("\x1b[B", "Page 2 db*"),  // Down
    ("\x1b[A", "Page 2 cc"),   // Up
    ("]", "Page 2 ea"),
    ("[", "Page 2 ba"),
    ("n", "Page 3 ga"),
    ("p", "Page 1 aa"),
    ("\x1b[H", "Page 1 aa"),  // Home
    ("\x1b[F", "Page 3 gb"),  // End
    ("?", "Help"),
    ("x", "Page 2 ce"),
  )
  expect desk.status_after(keys) == status
}

test "+ and = make the letters larger, and - makes them smaller again" {
  var desk = desk_with(page_with("Hi to you"))
  small = desk.press(right).text()
  expect desk.press(each("+", "=")).text() != small and desk.status_after("") == "Page 1 to"
  expect desk.press("-").text() == small
  expect desk.status_after("-") == "Page 1 These are the smallest letters."
}

test "a key that has nowhere to go says so" {
  var desk = desk_with(page_with("Hi to you"))
  expect desk.status_after(each("b", "p", "[", "\x1b[D", "\x1b[A")) == "Page 1 This is the start."
  expect desk.status_after(each("n", "]", "\t")) == "Page 1 This is the end."
  expect desk.status_after("m") == "Page 1 Nothing is skipped on this page."
  expect desk.status_after("\r") == "Page 1 This page has no footnote or sidebar."
}

test "u undoes Home and End, one at a time, if they moved the student" {
  var desk = desk_with(three_pages())
  expect desk.status_after("n{end_key}{end_key}p{home_key}{home_key}u") == "Page 2 ba"
  expect desk.status_after("]u") == "Page 2 ba"
  expect desk.status_after("u") == "Page 2 There's nothing to return to."
  expect desk.status_after(right) == "Page 2 bb"
}

test "u returns to a detour, with its way back" {
  var desk = desk_with(three_pages())
  expect desk.status_after("n\r{end_key}") == "Page 2 Footnote Yes"
  expect desk.status_after("  nu") == "Page 2 Footnote *"
  expect desk.status_after("\x1b") == "Page 2 ba"
}

test "the help neither adds a jump nor undoes one" {
  var desk = desk_with(three_pages())
  expect desk.status_after("n{end_key}?{end_key}{home_key}uu/gfF?") == "Page 3 gb"
  expect desk.status_after("u") == "Page 2 ba"
}

// The columns of dots in these letters. Blank ones are left out, and so are those of a hyphen.
fn ink_of(columns: [font.Column]) -> List<font.Column> {
  columns.filter(column => column != 0 and not font.spell("-")[0].has(column))
}

fn ink_in(text: Str) -> List<font.Column> { ink_of(font.spell(text).flat_map(glyph => glyph)) }

// Reads the large letters back from the terminal's cells, or only those that are in reverse.
fn ink_on(frame: tui.Frame, zoom: Size, only_reverse: Bool) -> List<font.Column> {
  cells = frame.runs().map(runs => {
    runs.flat_map(
      run => run.text.char_list()
        .map(char => if only_reverse and not run.style.reverse { ' ' } else { char })
    )
  })

  has_map = frame.columns >= 60 and frame.rows >= 16
  end = frame.columns - if has_map { 20 } else { 0 }
  var columns = List<font.Column>()
  for line in 0..(frame.rows - 2) / (5 * zoom) {
    for x in 3..end by zoom {
      var column = font.Column(0)
      for dot in 0..10 {
        half = (10 * line + dot) * zoom
        cell = cells[half / 2].get(x) else ' '
        if cell == '█' or cell == if half % 2 == 0 { '▀' } else { '▄' } {
          column |= font.Column(1) << dot
        }
      }

      columns.push(column)
    }
  }

  ink_of(columns)
}

type Letters = Int where 1 <= it <= 14
type Paragraph = List<Letters> where 1 <= it.size <= 6
type Paragraphs = List<Paragraph> where 1 <= it.size <= 3
type Columns = Int where 19 <= it <= 100
type Rows = Int where 7 <= it <= 30
type Enlargements = Int where 0 <= it <= 3

test "Space puts each letter on the terminal once, with the student's word in reverse" (
  paragraphs: Paragraphs,
  columns: Columns,
  rows: Rows,
  enlargements: Enlargements,
) {
  var pages = Pages {}
  for index, lengths in paragraphs {
    text = lengths
      .map(length => "Wigméx@Q1y%z&k".char_list().last_items(length).map(char => "{char}").join(""))
      .join(" ")
    _ = pages.put_wrapped(0.0, 100.0 * F64(index), 200.0, text)
  }

  var desk = desk_with(pages, columns, rows), zoom = 1
  for _ in 0..enlargements {
    _ = desk.press("+")
    if desk.app.refusal is none { zoom += 1 }
  }

  var seen = List<font.Column>(), frame = desk.press("")
  loop {
    seen.append(ink_on(frame, zoom, false))
    marked = ink_on(frame, zoom, true)
    word = ink_in("{desk.app.reader.word().text}∎")
    expect not marked.is_empty()
    expect (any start in 0..word.size { word[start..].first_items(marked.size) == marked })

    frame = desk.press(" ")
    if desk.app.refusal is not none { break }
  }

  expect seen == ink_in(pages.words.map(word => word.text).join("") + "∎")
}

fn river_desk(columns: Int = 80, rows: Int = 24) -> Desk {
  desk_with(Pages { words: words.parse(river_studies.file()) }, columns, rows)
}

// The large letters, without the square that ends them.
fn Desk.ink_after(edit self, keys: Str, zoom: Size = 1) -> List<font.Column> {
  ink = ink_on(@press(keys), zoom, false)
  ink.strip_suffix(ink_in("∎")) else ink
}

test "g goes to a page by its number in the file, and u comes back" {
  var desk = river_desk()
  expect desk.status_after("g14\r") == "Page 14 Maps"
  for page in ["13", "x", "1", "-14", " ", "14 14", "99999999999999999999999"] {
    expect desk.ink_after("g{page}\r") == ink_in("Nosuchpage")
    expect desk.status_after(" ") == "Page 14 Maps"
  }

  expect desk.status_after("g 014 \r") == "Page 14 Maps"
  expect desk.status_after(end_key) == "Page 14 read."
  expect desk.status_after("u") == "Page 14 Maps"
  expect desk.status_after("u") == "Page 11 Rivers"
}

test "g leaves a detour, and u returns to it" {
  var desk = river_desk()
  expect desk.status_after("\r{right}") == "Page 11 Footnote See"
  expect desk.status_after("g12\r") == "Page 12 plain,"
  expect desk.status_after("u") == "Page 11 Footnote See"
  expect desk.status_after("\x1b") == "Page 11 Rivers"
}

test "there's no such page if it has no main text" {
  var pages = three_pages()
  pages.page = 4
  pages.put_line(0.0, 0.0, "Rivers")
  var desk = desk_with(pages)
  expect desk.status_after("g4\r") == "No such page"
}

test "Esc, or Enter with nothing typed, cancels, even on a detour" {
  var desk = river_desk()
  before = desk.press("\r{right}").text()
  expect desk.press(each("g14\x1b", "g\r", "g1\x7f\x7f\r")).text() == before
}

test "the key that clears a failure does nothing else" {
  var desk = river_desk()
  before = desk.press("\r{right}").text()
  _ = desk.press("g13\r")
  key = each(
    "q",
    "?",
    "v",
    "g",
    "+",
    " ",
    "\r",
    "\x1b",
    "\x01",
    "\x1b[1;2C",
    "\x1b[200~qq\x1b[201~",
  )
  expect desk.press(key).text() == before and not desk.session.has_quit()
}

test "Ctrl-C quits at a prompt" {
  var desk = river_desk()
  _ = desk.press(each("g1", "g1\r") + "\x03")
  expect desk.session.has_quit()
}

test "every character is typed, even while the window is too small, and so is a paste" {
  var desk = river_desk()
  expect desk.ink_after("gq?v\t{right}ñ\x7f") == ink_in("Page:q?v")
  desk.session.resize((40, 4))
  _ = desk.press("")
  _ = desk.press("q?")
  desk.session.resize((80, 24))
  expect desk.status_after("\x1b[200~a\rb\x1b[201~") == "Page: q?vq?a b"
  expect not desk.session.has_quit() and desk.app.wants_map and desk.app.help is none
}

test "a failure is shown whole, in letters as large as will fit" {
  var desk = river_desk()
  expect desk.ink_after("++g13\r", zoom: 1) == ink_in("Nosuchpage")
  desk = river_desk(160, 48)
  expect desk.ink_after("+g13\r", zoom: 2) == ink_in("Nosuchpage")
}

test "the end of what's typed is in view, at the student's magnification" (
  lengths: Paragraph,
  columns: Columns,
  rows: Rows,
  enlargements: Enlargements,
) {
  var desk = desk_with(page_with("Hi"), columns, rows), zoom = 1
  for _ in 0..enlargements {
    _ = desk.press("+")
    if desk.app.refusal is none { zoom += 1 }
  }

  var all = ink_in("Page:")
  _ = desk.press("g")
  for length in lengths {
    for char in "Wigméx@Q1y%z&k".char_list().last_items(length) {
      all.append(ink_in("{char}"))
      shown = desk.ink_after("{char}", zoom)
      expect shown.size >= ink_in("{char}").size and all.ends_with(shown)
    }

    _ = desk.press(" ")
  }
}

test "a find goes to the first match after the student's word, and f and F go round" {
  var desk = river_desk()
  expect desk.status_after("{right}/river\r") == "Page 11 Footnote river 2 of 4"
  expect desk.status_after("f") == "Page 12 mid-river 3 of 4"
  expect desk.status_after("f") == "Page 14 RIVER’S 4 of 4"
  expect desk.status_after("f") == "Page 11 Rivers 1 of 4"
  expect desk.status_after("F") == "Page 14 RIVER’S 4 of 4"
  expect desk.status_after("u") == "Page 11 wander,"
  expect desk.status_after("u") == "Page 11 There's nothing to return to."
  expect desk.app.reader.word().text == "wander,"
}

test "a match in a detour takes it from the word that offers it" {
  var desk = river_desk()
  expect desk.status_after("/atlas\r") == "Page 11 Footnote atlas. 1 of 1"
  expect desk.status_after("\x1b") == "Page 11 bend.¹"
  expect desk.status_after("u") == "Page 11 Rivers"
}

test "a find lands on the word where its match begins" {
  var desk = river_desk()
  (typed, status) = each(
    ("provided", "Page 11 provided"),
    ("pro-vided", "Page 11 provided"),
    ("vided", "Page 11 provided"),
    ("is provided by", "Page 11 is"),
    ("flood plain", "Page 11 ﬂood"),
    ("RHONE", "Page 12 Rhône"),
    ("bend sand", "Page 11 bend.¹"),
    ("river's", "Page 14 RIVER’S"),
    ("theme", "Page 14 theme"),
  )
  expect desk.status_after("/{typed}\r") == "{status} 1 of 1"
}

test "large letters say that there's no match, until the next key" {
  var desk = river_desk()
  before = desk.press("").text()
  expect desk.ink_after("/{each("studies", "iver", "atlas sand", "?!")}\r") == ink_in("Nomatch")
  expect desk.press(" ").text() == before
  expect desk.status_after(each("f", "F")) == "Page 11 Nothing has been found yet. Press / to find."
  expect desk.app.reader.word().text == "Rivers"
}

test "f uses the last text that was found, and not one that was cancelled or failed" {
  var desk = river_desk()
  expect desk.status_after("/q?v\x7f\x7f\x7fquiet\r") == "Page 12 quiet 1 of 1"
  expect not desk.session.has_quit() and desk.press("").text().contains("▒")
  expect desk.status_after(each("/maps\x1b", "/mops\r ")) == "Page 12 quiet"
  expect desk.status_after("f") == "Page 12 quiet 1 of 1"
}

test "f is a jump unless the last one that's not undone is a find" {
  var desk = river_desk()
  expect desk.status_after("/river\rg12\rff") == "Page 14 RIVER’S 4 of 4"
  expect desk.status_after("u") == "Page 12 plain,"
  expect desk.status_after("u") == "Page 11 Footnote river"
  expect desk.status_after("fu") == "Page 11 Rivers"
  expect desk.status_after("{right}Fu") == "Page 11 wander,"
}

test "on a detour, a find goes from the student's word, wherever they took it from" {
  var desk = river_desk()
  expect desk.status_after("\r/the\r") == "Page 11 Footnote the 3 of 10"
  expect desk.status_after("u\x1b") == "Page 11 Rivers"
  expect desk.status_after("\rF") == "Page 11 the 2 of 10"
  expect desk.status_after("g12\r{right.repeat(3)}mf") == "Page 12 The 6 of 10"
  expect desk.status_after("\x1b") == "Page 12 The"
}

test "the match's number is shown after a word that's wider than the window" {
  var desk = desk_with(page_with("a {"long".repeat(30)}"))
  expect desk.status_after("/long\r").ends_with("… 1 of 1")
}

fn broken_desk(text: Str, columns: Int = 80, rows: Int = 24) -> Desk {
  var pages = Pages {}
  pages.put_scaled_lines(72.0, 100.0, text)
  desk_with(pages, columns, rows)
}

const sand = "Rivers wander, and the driver of / that change is the bend. Sand is pro- / "
  + "vided by each bank of the flood."

test "a hyphenated word is one word in the large letters, the status line and for the arrows" {
  var desk = broken_desk(sand)
  expect desk.status_after(right.repeat(11)) == "Page 1 Sand"
  for word in ["is", "provided", "by"] { expect desk.status_after(right) == "Page 1 {word}" }
  for word in ["provided", "is", "Sand"] { expect desk.status_after(left) == "Page 1 {word}" }

  var whole = broken_desk("provided by")
  expect ui.highlighted_text(desk.press(right.repeat(2))) == ui.highlighted_text(whole.press(""))
}

test "a word may be broken twice, and is cut as any other if it's too wide" {
  text = "The plan was called coun- / terrevolu- / tionary, and was dropped."
  var desk = broken_desk(text, 160)
  expect desk.status_after(right.repeat(3)) == "Page 1 called"
  expect desk.status_after(right) == "Page 1 counterrevolutionary,"
  expect desk.status_after(right) == "Page 1 and"

  desk = broken_desk(text, 40, 12)
  var whole = broken_desk(text.replace("- / ", ""), 40, 12)
  for _ in 0..12 { expect desk.press(right).text() == whole.press(right).text() }
}

test "a match that begins in any piece lands on the joined word" {
  friends = "This river is well- / known to my mother-in- / law and her friends."
  (text, typed, word) = each(
    (sand, "provided", "provided"),
    (sand, "pro-vided", "provided"),
    (sand, "vided", "provided"),
    (sand, "is provided by", "is"),
    (friends, "well-known", "wellknown"),
    (friends, "mother in law", "mother-inlaw"),
    ("a tom- / tom drum", "tom", "tomtom"),
  )
  var desk = broken_desk(text)
  expect desk.status_after("/{typed}\r") == "Page 1 {word} 1 of 1"
}

test "the map marks a joined word's first piece, and shades the same as if it weren't joined" {
  text = "Rivers wander, and the driver of / that change is the bend. Sand is pro- / vided."
  var desk = broken_desk(text), apart = broken_desk(text.replace("vided", "Vided"))
  maps = [desk.press("/pro\r"), apart.press("/pro\r")].map(
    frame => frame.text().lines()[..14].map(line => copy line.char_list().last_items(20))
  )
  expect maps[0] == maps[1] and maps[0].any(line => line.has('█'))
}

test "a match may run on into a footnote's rest, and Esc and u lead back from there" {
  var desk = desk_with(note_over_page())
  expect desk.status_after("/atlas of\r") == "Page 1 Footnote atlas 1 of 1"
  expect desk.status_after(right) == "Page 2 Footnote of"
  expect desk.status_after("\x1b") == "Page 1 bend.¹"
  expect desk.status_after("u") == "Page 1 Rivers"
}

test "a footnote's rest isn't offered on its own page" {
  var desk = desk_with(note_over_page())
  expect desk.status_after("g2\r") == "Page 2 Deltas"
  expect desk.status_after("\r") == "Page 2 This page has no footnote or sidebar."
}

const sample: [u8] = embed "../samples/rivers.csv"

test "the example in README.md runs as it's shown" {
  var desk = desk_with(Pages { words: words.parse(sample.utf8() else panic("it's UTF-8")) })
  for (keys, shown, status_line) in [
    ("", "Why Rivers Wander", "Page 41 Why"),
    (" ", "No river runs straight for long. 1", "Page 41 No"),
    (" ", "► A fallen tree or a soft patch of bank is", "Page 41 1"),
    ("\r", "1 Straight reaches are seldom more than ten", "Page 41 Footnote 1"),
    (" ", "times as long as the channel is wide. ∎", "Page 41 Footnote times"),
    ("\x1b", "► A fallen tree or a soft patch of bank is", "Page 41 1"),
  ] {
    expect ink_on(desk.press(keys), 1, false) == ink_in(shown.replace(" ", ""))
    expect desk.status_after("") == status_line
  }
}
