import ./layout
import ./typesetter { Pages, Type, summary }
import ./font

// At the least magnification, this has two rows, each of which holds two short words.
const window = Window { columns: 48, rows: 10 }

fn two_pages() -> Reader {
  var pages = Pages {}
  _ = pages.put_wrapped(0.0, 0.0, 100.0, "one two red hen ten men")
  _ = pages.put_wrapped(0.0, 50.0, 100.0, "sedimentationlessness and")
  pages.page = 2
  _ = pages.put_wrapped(0.0, 0.0, 100.0, "the end")
  Reader(layout.analyze(pages.words))
}

// Returns each word that repeating the command stops on, until it's refused.
fn stops(take reader: Reader, command: Command) -> Text {
  var seen = List<Text>()
  loop {
    seen.push(if reader.place().letter == 0 { reader.word().text } else { "…" })
    reader.apply(command, window) catch _ { return seen.join(" ") }
  }
}

fn at_the_end() -> Reader {
  var reader = two_pages()
  reader.apply(:to_end, window)
  reader
}

test "each kind of step stops where it should, going forward" {
  expect stops(two_pages(), :forward(:word))
    == "one two red hen ten men sedimentationlessness … and the end"
  expect stops(two_pages(), :forward(:row)) == "one red ten sedimentationlessness … … the"
  expect stops(two_pages(), :forward(:screen)) == "one ten sedimentationlessness … the"
  expect stops(two_pages(), :forward(:block)) == "one sedimentationlessness the"
  expect stops(two_pages(), :forward(:page)) == "one the"
}

test "going back makes the same stops" {
  step = each(Step.all)
  going = stops(two_pages(), :forward(step)).words().list().reversed()
  expect stops(at_the_end(), :back(step)).words().list()[1..] == going[1..]
}

test "magnifying and shrinking again keeps even the place within a long word" {
  var reader = two_pages()
  for _ in 0..3 { reader.apply(:forward(:screen), window) }
  before = reader.place()
  reader.apply(:zoom_in, window)
  expect reader.zoom(window) == 2 and reader.place() == before and before.letter > 0
  expect reader.apply(:zoom_in, window) fails :largest_zoom
  reader.apply(:zoom_out, window)
  expect reader.zoom(window) == 1 and reader.place() == before
  expect reader.apply(:zoom_out, window) fails :smallest_zoom
}

test "the magnification comes back when the window does" {
  var reader = two_pages()
  reader.apply(:zoom_in, window)
  expect reader.zoom(Window { columns: 48, rows: 7 }) == 1 and reader.zoom(window) == 2
}

// Page 1 has two footnotes and a sidebar, page 2 has neither, and both have a running head.
fn with_detours() -> Reader {
  var pages = Pages {}
  pages.put_line(0.0, 0.0, "Rivers")
  _ = pages.put_wrapped(
    0.0,
    60.0,
    130.0,
    "one a¹ b² hen ten men red sand and mud run out far off to sea",
  )
  _ = pages.put_wrapped(140.0, 60.0, 30.0, "side bar text", Type { size: 8.0 })
  pages.put_line(0.0, 200.0, "1 First note", 8.0)
  pages.put_line(0.0, 210.0, "2 Second", 8.0)
  pages.page = 2
  pages.put_line(0.0, 0.0, "Rivers")
  pages.put_line(0.0, 60.0, "the end")
  Reader(layout.analyze(pages.words))
}

fn after(commands: [Command]) -> Reader {
  var reader = with_detours()
  for command in commands { reader.apply(command, window) }
  reader
}

fn passage_text(reader: Reader) -> Text { summary(reader.passage().words) }

const next_word: Command = :forward(:word)
const take_note: Command = :take_detour(:note)

test "continuous reading passes by the notes, the sidebar and the running head" {
  expect stops(with_detours(), next_word)
    == "one a¹ b² hen ten men red sand and mud run out far off to sea the end"
}

test "the detour that's offered is the next on the screen, or else the nearest" {
  expect passage_text(after([take_note])) == "1 First note"
  expect passage_text(after([next_word, next_word, take_note])) == "2 Second"
  expect passage_text(after([:forward(:screen), take_note])) == "2 Second"
  expect passage_text(after([:forward(:page), :back(:word), take_note])) == "side bar text"
}

test "the same command goes round the page's detours" {
  expect passage_text(after([take_note, take_note, take_note])) == "side bar text"
  expect passage_text(after([take_note, take_note, take_note, take_note])) == "1 First note"
  expect after([:forward(:page), take_note]) fails :no_note
}

test "margin text is there for the asking" {
  word = after([:forward(:page), :take_detour(:margin_text)]).word()
  expect word.text == "Rivers" and word.page == 2
}

test "every way out of a detour leads back to the same word" {
  way_out: Command = each(:leave_detour, :forward(:block), :back(:word), :forward(:page))
  reader = after([next_word, take_note, :zoom_in, take_note, way_out])
  expect reader.visit is none and reader.word().text == "a¹"
}

// Returns the letters of each screen that repeating the command shows, leaving out the cues.
fn letters_shown(take reader: Reader, command: Command, screen: Window) -> List<font.Glyph> {
  var letters = List<font.Glyph>(), seen = Set<(Size?, Place)>()
  loop {
    for row in reader.wrapped(screen).screen_at(reader.place()) {
      if seen.has((reader.visit?.detour, row[0].start)) { continue }
      seen.add((reader.visit?.detour, row[0].start))
      for portion in row { letters.extend(portion.glyphs) }
    }

    reader.apply(command, screen) catch _ {
      return letters.filter(glyph => not font.spell("►∎").has(glyph))
    }
  }
}

test "reading on shows every letter of the main text in order, and the tour adds the detours'" {
  screen = Window { columns: each(16, 23, 48, 77, 300), rows: each(5, 10, 22) }
  var reader = with_detours()
  for _ in 0..each(0, 1, 3) {
    reader.apply(:zoom_in, screen) catch _ {}
  }

  main = "onea¹b²hentenmenredsandandmudrunoutfarofftoseatheend"
  expect letters_shown(reader, :forward(:screen), screen) == font.spell(main)
  expect letters_shown(reader, :tour, screen).sorted()
    == font.spell("{main}1Firstnote2Secondsidebartext").sorted()
}

test "the tour takes each detour at its word, and comes back to that word" {
  expect stops(with_detours(), :tour) == "one a¹ 1 a¹ b² 2 b² men mud off sea side sea the"
}

test "the tour takes all of the detours at one word, and takes them again the next time" {
  var pages = Pages {}
  pages.put_line(0.0, 0.0, "we are to go")
  pages.put_line(0.0, 100.0, "1 a", 8.0)
  pages.put_line(0.0, 110.0, "2 b", 8.0)
  var reader = Reader(layout.analyze(pages.words))
  reader.apply(:to_end, window)
  expect stops(reader, :tour) == "go 1 2 go"
  for command in [take_note, :leave_detour, :back(:word)] { reader.apply(command, window) }
  expect stops(reader, :tour) == "to go 1 2 go"
}

test "the tour goes on to a word's next detour, however the student left the one before" {
  var pages = Pages {}
  pages.put_line(0.0, 0.0, "we are to go")
  pages.put_line(0.0, 100.0, "1 a", 8.0)
  pages.put_line(0.0, 110.0, "2 b", 8.0)
  var reader = Reader(layout.analyze(pages.words))
  reader.apply(:to_end, window)
  reader.apply(each(:tour, take_note), window)
  reader.apply(each(:forward(:screen), :leave_detour), window)
  expect stops(reader, :tour) == "go 2 go"
}

test "whatever is done, a detour and a change of size keep the word" (commands: List<Command>) {
  var reader = with_detours(), left_from: Word? = none
  for command in commands {
    before = reader
    reader.apply(command, window) catch _ { expect reader.word() == before.word() }
    if command is :zoom_in | :zoom_out { expect reader.word() == before.word() }
    if before.visit is none and reader.visit is not none { left_from = before.word() }
    if before.visit is not none and reader.visit is none { expect some(reader.word()) == left_from }
  }
}
