// An excerpt is read the same, whatever type the reading's other excerpts are in.
import ./layout
import ./passages { deltas, glaciers, lakes, plain, rivers, run_on }
import ./readings { detours_of, main_text, spelled }
import ./typesetter { Pages }

const long_note = "1 " + List.filled(5, "See the river atlas of Europe and its maps.").join(" / ")

test "numbered text under a heading is main text, though the next excerpt is in larger type" {
  var pages = Pages {}
  pages.put_fixed_lines("Meanders", top: 70.0, size: 14.0)
  pages.put_fixed_lines("1. {plain}")
  pages.put_fixed_lines(deltas, top: 148.0)
  pages.page = 2
  pages.put_fixed_lines("{lakes} / {glaciers}", size: 11.0)
  reading = layout.analyze(pages.words)
  expect main_text(reading) == run_on(["Meanders 1.", plain, deltas, lakes, glaciers])
  expect reading.detours.is_empty()
}

test "a footnote is found, though the next excerpt is in larger or smaller type" {
  (size, note, note_size, next, next_size) = each(
    (10.0, "1 See the atlas.", 8.0, "{lakes} / {glaciers}", 11.0),
    (12.0, "1 See the atlas.", 10.0, "{lakes} / {glaciers} / {deltas}", 10.0),
    (10.0, "{long_note}", 8.0, "{lakes} / {glaciers} / {deltas}", 10.0),
  )
  var pages = Pages {}
  pages.put_fixed_lines(rivers, size: size)
  pages.put_fixed_lines(note, top: 220.0, size: note_size)
  pages.page = 2
  pages.put_fixed_lines(next, size: next_size)
  reading = layout.analyze(pages.words)
  expect main_text(reading) == run_on([rivers, next])
  expect detours_of(reading) == ["footnote {run_on([note])} @bend.¹"]
}

// Page 2 is what `add` sets, and the others are plain text in this size.
fn among_pages_in(size: F64, add: fn(edit Pages)) -> List<Text> {
  var pages = Pages {}
  for page, text in ["{lakes}", "", "{glaciers}"] {
    pages.page = page + 1
    if text == "" { add(edit pages) } else { pages.put_fixed_lines(text, size: size) }
  }

  detours_of(layout.analyze(pages.words))
}

test "a page that's mostly footnotes keeps them, though no word refers to them" {
  found = among_pages_in(10.0, (edit pages) => {
    pages.put_fixed_lines(plain)
    pages.put_note(long_note)
  })

  expect found == ["footnote {run_on([long_note])} @flood."]
}

test "so do pages that are mostly the rest of one, however little text they have" {
  var pages = Pages {}
  pages.put_fixed_lines(rivers)
  pages.put_note("1 See the")
  rest = List.filled(5, "river atlas of Europe and the maps in the").join(" / ")
  for text in [
    "Deltas grow where the water is / slow, and the load",
    "is more than it can carry.",
  ] {
    pages.page += 1
    pages.put_fixed_lines(text)
    pages.put_note("{rest} / {"x".repeat(pages.page)}")
  }

  expect detours_of(layout.analyze(pages.words))
    == ["footnote {run_on(["1 See the", rest, "xx", rest, "xxx"])} @bend.¹"]
}

test "so does one whose only ordinary page has an opening in larger type" {
  var pages = Pages {}
  pages.put_fixed_lines(lakes, top: 40.0, size: 12.0)
  pages.put_fixed_lines("{glaciers} / {deltas} / {deltas}")
  pages.page = 2
  pages.put_fixed_lines(rivers)
  pages.put_note(long_note)
  expect detours_of(layout.analyze(pages.words)) == ["footnote {run_on([long_note])} @bend.¹"]
}

test "a page that's mostly a sidebar keeps it" {
  found = among_pages_in(10.0, (edit pages) => {
    pages.fill(72.0, 100.0, 300.0, 3, "sedimentation")
    pages.fill(390.0, 100.0, 80.0, 12, "aside", 8.0)
  })

  expect found == ["sidebar aside @sedimentation"]
}

test "numbered text stays main text below an opening, a heading or names in the next pages' type" {
  (opening, number) = each(
    (lakes.replace("Lakes", "Ponds"), "1."),
    ("Why rivers wander over / their plains", "1"),
    ("Ada Okafor¹ and Bo Lind²", "1"),
  )
  found = among_pages_in(12.0, (edit pages) => {
    pages.put_fixed_lines(opening, top: 40.0, size: 12.0)
    pages.put_fixed_lines("{number} {plain} / {deltas} / {deltas}")
  })

  expect found.is_empty()
}

test "so it does if the opening refers to a real footnote with that number" {
  found = among_pages_in(12.0, (edit pages) => {
    pages.put_fixed_lines(rivers, top: 40.0, size: 12.0)
    pages.put_fixed_lines("1. {plain} / {deltas} / {deltas}")
    pages.put_note("1 See the atlas.", top: 240.0)
  })

  expect found == ["footnote 1 See the atlas. @bend.¹"]
}

test "so it does below a heading that's most of its page" {
  found = among_pages_in(10.0, (edit pages) => {
    pages.put_fixed_lines("Questions about rivers and deltas", top: 70.0, size: 14.0)
    pages.put_fixed_lines("{each("1.", "1")} Why?")
  })

  expect found.is_empty()
}

type TypeSize = Int where 8 <= it <= 14
type Rows = Int where 5 <= it <= 20

// A heading's or an opening's type is `larger` than the body's, and is often another excerpt's.
type Larger = Int where 1 <= it <= 3
data Sheet { rows: Rows, heading: Larger?, is_numbered: Bool, has_note: Bool, has_sidebar: Bool }
type Sheets = List<Sheet> where 1 <= it.size <= 2
type Oddity = mostly_notes(text_rows: Larger) | opening(Larger)

// The odd page is first or last, and so it's next to another excerpt.
data Excerpt { size: TypeSize, sheets: Sheets, odd: Oddity?, is_odd_first: Bool }
type Excerpts = List<Excerpt> where 2 <= it.size <= 3

// What a person would take for the main text, and for each detour.
data Pack { pages: Pages = Pages {}, main: List<Text> = [], detours: List<Text> = [] }

// Adds full lines of a word that no other page has, and returns them.
fn Pack.fill(edit self, left: F64, top: F64, width: F64, rows: Size, size: F64) -> Text {
  start = @pages.words.size
  @pages.fill(left, top, width, rows, "ab{Char(u8(97 + @pages.page))}", size)
  spelled(@pages.words[start..])
}

fn Pack.add_line(edit self, top: F64, text: Str, size: F64) -> Text {
  @pages.put_line(0.0, top, text, size)
  text
}

fn Pack.add_page(edit self, excerpt: Excerpt, sheet: Sheet, odd: Oddity?) {
  size = F64(excerpt.size)

  // Nothing tells apart two excerpts in one size of type, so they have one width too.
  width = size * if excerpt.size % 2 == 0 { 40.0 } else { 20.0 }
  name = "x".repeat(@pages.page)
  if odd is some(:opening(larger)) {
    @main.push(@fill(0.0, 0.0, width, 3, size + F64(larger)))
  } else if sheet.heading is some(larger) {
    @main.push(@add_line(40.0, "Why rivers wander {name}", size + F64(larger)))
  }

  rows = match odd {
    some(:mostly_notes(text_rows)) => text_rows - 1
    some(:opening(_)) => sheet.rows + 5
    none => sheet.rows
  }

  @main.push(@add_line(100.0, "{if sheet.is_numbered { "1." } else { "So" }} {name} it is¹", size))
  @main.push(@fill(0.0, 100.0 + 1.2 * size, width, rows, size))
  if sheet.has_note or odd is some(:mostly_notes(_)) {
    note = @add_line(600.0, "1 See {name}", size - 2.0)
    more = if odd is some(:mostly_notes(_)) { 12 } else { 1 }
    @detours.push("footnote {note} {@fill(0.0, 598.0 + size, width, more, size - 2.0)}.")
    @pages.words[@pages.words.size - 1].text.add(".")
  }

  if sheet.has_sidebar and rows >= 5 {
    @detours.push("sidebar {@fill(width + 2.0 * size, 125.0, 6.0 * size, 3, size - 2.0)}")
  }

  @pages.page += 1
}

test "each excerpt has its own main text, footnotes and sidebars, in any mixture of type" (
  excerpts: Excerpts,
) {
  var pack = Pack {}
  for excerpt in excerpts {
    has_odd = excerpt.odd is not none
    if has_odd and excerpt.is_odd_first { pack.add_page(excerpt, excerpt.sheets[0], excerpt.odd) }
    for sheet in excerpt.sheets { pack.add_page(excerpt, sheet, none) }
    if has_odd and not excerpt.is_odd_first {
      pack.add_page(excerpt, excerpt.sheets[0], excerpt.odd)
    }
  }

  reading = layout.analyze(pack.pages.words)
  expect main_text(reading) == pack.main.filter(text => text != "").join(" ")
  expect reading.detours.map(detour => "{detour.role} {spelled(detour.passage.words)}")
    == pack.detours
}
