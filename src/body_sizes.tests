// An excerpt is read the same, whatever type the reading's other excerpts are in.
import ./layout
import ./passages { deltas, glaciers, lakes, main_text, plain, rivers, run_on }
import ./readings { detours_of }
import ./typesetter { Pages }

const long_note = "1 " + List.filled(5, "See the river atlas of Europe and its maps.").join(" / ")

test "numbered text under a heading is main text, though the next excerpt is in larger type" {
  var pages = Pages {}
  pages.put_text("Meanders", top: 70.0, size: 14.0)
  pages.put_text("1. {plain}")
  pages.put_text(deltas, top: 148.0)
  pages.page = 2
  pages.put_text("{lakes} / {glaciers}", size: 11.0)
  reading = layout.analyze(pages.words)
  expect main_text(reading) == run_on(["Meanders 1.", plain, deltas, lakes, glaciers])
  expect reading.detours.is_empty()
}

test "a footnote is found, though the next excerpt is in larger or smaller type" {
  (size, note, note_size, next, next_size) = each(
    (10.0, "1 See the atlas.", 8.0, "{lakes} / {glaciers}", 11.0),
    (12.0, "1 See the atlas.", 10.0, "{lakes} / {glaciers} / {deltas}", 10.0),
    (10.0, "{long_note}", 8.0, "{lakes} / {glaciers} / {deltas}", 10.0),
  )
  var pages = Pages {}
  pages.put_text(rivers, size: size)
  pages.put_text(note, top: 220.0, size: note_size)
  pages.page = 2
  pages.put_text(next, size: next_size)
  reading = layout.analyze(pages.words)
  expect main_text(reading) == run_on([rivers, next])
  expect detours_of(reading) == ["footnote {run_on([note])} @bend.¹"]
}
