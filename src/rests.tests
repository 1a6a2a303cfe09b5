// A footnote that runs on to the next column or page is offered whole.
import ./layout
import ./passages { deltas, main_text, rivers, run_on }
import ./readings { detours_of }
import ./typesetter { Pages }

fn rivers_with(note: Str) -> Pages {
  var pages = Pages {}
  pages.put_text(rivers)
  pages.put_note(note)
  pages
}

test "the rest of a footnote doesn't come between the pieces of a word" {
  var pages = rivers_with("1 See the river at-")
  var notes: List<Text> = ["footnote 1 See the river atlas of Europe. @bend.¹"]
  pages.page = 2
  pages.put_text(
    "Deltas grow where the water is / slow and the load² is more than / it can carry, so it is all de-"
  )
  pages.put_note("las of Europe.")
  if each(false, true) {
    pages.put_note("2 Another note here.", top: 236.0)
    notes.push("footnote 2 Another note here. @load²")
  }

  pages.page = 3
  pages.put_text("posited at the mouth of the / river in the spring.")
  reading = layout.analyze(pages.words)
  expect main_text(reading).contains("all deposited at the mouth") and detours_of(reading) == notes
}

test "a rest on the next page or in the next column is read at the end of its footnote" {
  var pages = rivers_with("1 See the river atlas")
  (page, left) = each((2, 72.0), (1, 320.0))
  pages.page = page
  pages.put_text(deltas, left)
  pages.put_note("of Europe.", left)
  reading = layout.analyze(pages.words)
  expect main_text(reading) == run_on([rivers, deltas])
  expect detours_of(reading) == ["footnote 1 See the river atlas of Europe. @bend.¹"]
}

test "so is one that has another footnote right below it" {
  var pages = rivers_with("1 See the river atlas")
  pages.put_text("{deltas}²", 320.0)
  pages.put_note("of Europe. / 2 See the map.", 320.0)
  reading = layout.analyze(pages.words)
  expect main_text(reading) == run_on([rivers, "{deltas}²"])
  expect detours_of(reading)
    == ["footnote 1 See the river atlas of Europe. @bend.¹", "footnote 2 See the map. @sea.²"]
}

test "small type is main text if it follows a full stop, or begins with a capital" {
  (note, small) = each(
    ("1 See the atlas.", "and so the sea is fed."),
    ("1 See the river atlas", "Map of a delta"),
  )
  var pages = rivers_with(note)
  pages.page = 2
  pages.put_text(deltas)
  pages.put_note(small)
  reading = layout.analyze(pages.words)
  expect main_text(reading) == run_on([rivers, deltas, small])
  expect detours_of(reading) == ["footnote {note} @bend.¹"]
}
