import ./layout
import ./typesetter { Pages }

// At the least magnification, this has two rows, each of which holds two short words.
const window = Window { columns: 48, rows: 10 }

fn two_pages() -> Reader {
  var pages = Pages {}
  _ = pages.put(0.0, 0.0, 100.0, "one two red hen ten men")
  _ = pages.put(0.0, 50.0, 100.0, "sedimentationlessness and")
  pages.page = 2
  _ = pages.put(0.0, 0.0, 100.0, "the end")
  Reader(layout.analyze(pages.words))
}

// Returns each word that repeating the command stops on, until it's refused.
fn stops(take reader: Reader, command: Command) -> Text {
  var seen = List<Text>()
  loop {
    seen.push(if reader.place.letter == 0 { reader.word().text } else { "…" })
    reader.apply(command, window) catch _ { return seen.join(" ") }
  }
}

fn at_the_end() -> Reader {
  var reader = two_pages()
  reader.apply(:to_end, window)
  reader
}

test "each kind of step stops where it should, going forward" {
  expect stops(two_pages(), :forward(:word))
    == "one two red hen ten men sedimentationlessness … and the end"
  expect stops(two_pages(), :forward(:row)) == "one red ten sedimentationlessness … … the"
  expect stops(two_pages(), :forward(:screen)) == "one ten sedimentationlessness … the"
  expect stops(two_pages(), :forward(:block)) == "one sedimentationlessness the"
  expect stops(two_pages(), :forward(:page)) == "one the"
}

test "going back makes the same stops" {
  step = each(Step.all)
  going = stops(two_pages(), :forward(step)).words().list().reversed()
  expect stops(at_the_end(), :back(step)).words().list()[1..] == going[1..]
}

test "magnifying and shrinking again keeps even the place within a long word" {
  var reader = two_pages()
  for _ in 0..3 { reader.apply(:forward(:screen), window) }
  before = reader.place
  reader.apply(:zoom_in, window)
  expect reader.zoom(window) == 2 and reader.place == before and before.letter > 0
  expect reader.apply(:zoom_in, window) fails :largest_zoom
  reader.apply(:zoom_out, window)
  expect reader.zoom(window) == 1 and reader.place == before
  expect reader.apply(:zoom_out, window) fails :smallest_zoom
}

test "the magnification comes back when the window does" {
  var reader = two_pages()
  reader.apply(:zoom_in, window)
  expect reader.zoom(Window { columns: 48, rows: 7 }) == 1 and reader.zoom(window) == 2
}
