// A footnote that runs on to the next column or page is offered whole.
import ./geometry { Rect }
import ./layout
import ./passages { deltas, glaciers, lakes, note_over_page, rivers, run_on }
import ./readings { detours_of, main_text, spelled }
import ./typesetter { Pages }
import ./words { Word }

fn rivers_with(note: Str) -> Pages {
  var pages = Pages {}
  pages.put_fixed_lines(rivers)
  pages.put_note(note)
  pages
}

test "the rest of a footnote doesn't come between the pieces of a word" {
  var pages = rivers_with("1 See the river at-")
  var notes: List<Text> = ["footnote 1 See the river atlas of Europe. @bend.¹"]
  pages.page = 2
  pages.put_fixed_lines(
    "Deltas grow where the water is / slow and the load² is more than / it can carry, so it is all de-"
  )
  pages.put_note("las of Europe.")
  if each(false, true) {
    pages.put_note("2 Another note here.", top: 236.0)
    notes.push("footnote 2 Another note here. @load²")
  }

  pages.page = 3
  pages.put_fixed_lines("posited at the mouth of the / river in the spring.")
  reading = layout.analyze(pages.words)
  expect main_text(reading).contains("all deposited at the mouth") and detours_of(reading) == notes
}

test "a rest on the next page or in the next column is read at the end of its footnote" {
  var pages = rivers_with("1 See the river atlas")
  (page, left) = each((2, 72.0), (1, 320.0))
  pages.page = page
  pages.put_fixed_lines(deltas, left)
  pages.put_note("of Europe.", left)
  reading = layout.analyze(pages.words)
  expect main_text(reading) == run_on([rivers, deltas])
  expect detours_of(reading) == ["footnote 1 See the river atlas of Europe. @bend.¹"]
}

test "so is one that has another footnote right below it" {
  var pages = rivers_with("1 See the river atlas")
  pages.put_fixed_lines("{deltas}²", 320.0)
  pages.put_note("of Europe. / 2 See the map.", 320.0)
  reading = layout.analyze(pages.words)
  expect main_text(reading) == run_on([rivers, "{deltas}²"])
  expect detours_of(reading)
    == ["footnote 1 See the river atlas of Europe. @bend.¹", "footnote 2 See the map. @sea.²"]
}

test "a rest is found whatever unit the file uses" {
  scale = each(0.01, 100.0)
  var pages = note_over_page()
  for edit word in pages.words {
    Rect { left, top, right, bottom } = word.rect
    word.rect = Rect {
      left: scale * left,
      top: scale * top,
      right: scale * right,
      bottom: scale * bottom,
    }
  }

  reading = layout.analyze(pages.words)
  expect main_text(reading) == run_on([rivers, deltas])
  expect detours_of(reading) == ["footnote 1 See the river atlas of Europe. @bend.¹"]
}

test "a rest is found past a footer, and before an excerpt in larger type" {
  var pages = note_over_page()
  pages.page = 1
  pages.put_fixed_lines("vii", top: 700.0)
  pages.page = 3
  pages.put_fixed_lines("{lakes} / {glaciers}", size: 11.0)
  reading = layout.analyze(pages.words)
  expect main_text(reading) == run_on([rivers, "vii", deltas, lakes, glaciers])
  expect detours_of(reading) == ["footnote 1 See the river atlas of Europe. @bend.¹"]
}

test "small type is main text if it follows a full stop, or begins with a capital" {
  (note, small) = each(
    ("1 See the atlas.", "and so the sea is fed."),
    ("1 See the river atlas", "Map of a delta"),
  )
  var pages = rivers_with(note)
  pages.page = 2
  pages.put_fixed_lines(deltas)
  pages.put_note(small)
  reading = layout.analyze(pages.words)
  expect main_text(reading) == run_on([rivers, deltas, small])
  expect detours_of(reading) == ["footnote {note} @bend.¹"]
}

test "a rest may have a number at the start of a line, and a note below it that nothing refers to" {
  var pages = rivers_with("1 See the river atlas")
  pages.put_fixed_lines(deltas, 320.0)
  pages.put_note("of Europe, in / 12 volumes. / 2 See the map.", 320.0)
  expect detours_of(layout.analyze(pages.words)) == [
    "footnote 1 See the river atlas of Europe, in 12 volumes. @bend.¹",
    "footnote 2 See the map. @sea.",
  ]
}

test "a word is joined though the rest is as far down as a footer, but not to a page's number" {
  var pages = rivers_with("1 See the river at-")
  pages.put_fixed_lines(deltas, 320.0)
  (text, end) = each(("las of Europe.", "atlas of Europe."), ("vii", "at- vii"))
  pages.put_note(text, 320.0, 700.0)
  expect detours_of(layout.analyze(pages.words)) == ["footnote 1 See the river {end} @bend.¹"]
}

test "a footer has no say in whether a footnote is finished" {
  (note, is_rest) = each(("1 See the river atlas", true), ("1 See the atlas.", false))
  var pages = rivers_with(note)
  pages.put_fixed_lines(each("Page 7", "All rights reserved."), top: 700.0, size: each(8.0, 10.0))
  pages.page = 2
  pages.put_fixed_lines(deltas)
  pages.put_note("of Europe.")
  expect detours_of(layout.analyze(pages.words))[0].contains("of Europe.") == is_rest
}

test "notes may be in two columns below text that's in one" {
  var pages = Pages {}
  pages.put_column(72.0, 472.0, 100.0, 9, "L")
  pages.put_note("1 See the river atlas")
  pages.put_note("of Europe, and / its maps of", 280.0)
  pages.page = 2
  pages.put_fixed_lines(deltas)
  pages.put_note("the deltas.")
  expect detours_of(layout.analyze(pages.words))
    == ["footnote 1 See the river atlas of Europe, and its maps of the deltas. @Li"]
}

// The first footnote runs on from the foot of one column to that of the next, or of the next page.
fn with_running_note(end: Str, rest: Str, is_over_page: Bool) -> List<Text> {
  var pages = Pages {}
  pages.fill(72.0, 100.0, 200.0, 5, "a")
  pages.put_line(72.0, 160.0, "bend.¹")
  pages.put_line(72.0, 220.0, "1 See the {end}", 8.0)
  left = if is_over_page { 72.0 } else { 300.0 }
  if is_over_page { pages.page = 2 }
  pages.fill(left, 100.0, 200.0, 5, "b")
  pages.put_line(left, 160.0, "flood.²")
  pages.put_scaled_lines(left, 220.0, "{rest} / 2 In spring.", 8.0)
  detours_of(layout.analyze(pages.words))
}

test "the rest of a footnote is read with it if a word is broken between them" {
  rest = each("las of Europe.", "las.")
  expect with_running_note("at-", rest, each(false, true))
    == ["footnote 1 See the at{rest} @bend.¹", "footnote 2 In spring. @flood.²"]
}

test "so is any other rest, with its words as they're printed" {
  (end, rest) = each(("atlas", "of Europe."), ("Anglo-", "Saxon map."))
  expect with_running_note(end, rest, true)
    == ["footnote 1 See the {end} {rest} @bend.¹", "footnote 2 In spring. @flood.²"]
}

table Opening | text: Str          | is_small_letter: Bool {
  small       | "of the"           | true
  accented    | "écrit par"        | true
  numbers     | "in its / 99 maps" | true
  capital     | "Maps of"          | false
  bracket     | "(and the"         | false
}

table Closing | text: Str   | is_finished: Bool {
  nothing     | "atlas"     | false
  comma       | "atlas,”"   | false
  bracket     | "(e.g. it)" | false
  full_stop   | "atlas."    | true
  question    | "atlas?’)"  | true
  exclamation | "atlas ! »" | true
}

type Drop = Int where 0 <= it <= 120
type NoteCount = Int where 0 <= it <= 2

// What's below a column's text: small type with no mark, and then footnotes. The last ends in
// `closing`.
data Foot {
  unmarked: Opening?,
  notes: NoteCount,
  closing: Closing,
  is_spaced: Bool,
  is_tiny: Bool,
  drop: Drop,
}

type Feet = List<Foot> where 2 <= it.size <= 6
type ColumnCount = Int where 1 <= it <= 3

// How a person would read what has been set. `last` is the foot of the column before, if that ends
// in a footnote.
data Reading {
  pages: Pages = Pages {},
  main: List<Word> = [],
  notes: List<List<Word>> = [],
  last: Foot? = none,
}

// `name` keeps the text from being repeated.
fn Reading.add_column(edit self, foot: Foot, left: F64, name: Str) {
  marks = List.filled_by(foot.notes, index => @notes.size + index + 1)
  references = marks.map(mark => "so[{mark}]").join(" ")
  @main.append(@add_lines("{deltas} / {name} {references}", left, 100.0, 10.0))

  var texts = marks.map(mark => "{mark} See the"), top = 160.0 + F64(foot.drop)
  if foot.unmarked is some(opening) { texts.insert(0, opening.text) }
  var ends_in_note = false
  for index, text in texts {
    end = if index == texts.size - 1 { foot.closing.text } else { "map." }
    words = @add_lines("{text} {name} {end}", left, top, if foot.is_tiny { 7.0 } else { 8.0 })
    top = words[words.size - 1].rect.top + if foot.is_spaced { 30.0 } else { 10.0 }
    ends_in_note = true
    if index > 0 or foot.unmarked is none {
      @notes.push(words)
    } else if @last is some(before) and (foot.is_rest_after(before) or foot.is_one_block()) {
      @notes[@notes.size - 1].append(words)
    } else if foot.is_one_block() {
      // With no footnote to go on from, a line that begins with a number is taken for one.
      @notes.extend(words.chunks_by(word => word.rect.top).map(line => copy line))
    } else {
      @main.append(words)
      ends_in_note = false
    }
  }

  @last = if ends_in_note { foot } else { none }
}

fn Reading.add_lines(edit self, text: Str, left: F64, top: F64, size: F64) -> List<Word> {
  start = @pages.words.size
  @pages.put_scaled_lines(left, top, text, size)
  copy @pages.words[start..]
}

// The rule in README.md.
fn Foot.is_rest_after(self, before: Foot) -> Bool {
  @is_tiny == before.is_tiny
    and not before.closing.is_finished
    and @unmarked?.is_small_letter == true
}

fn Foot.is_one_block(self) -> Bool { @notes > 0 and not @is_spaced }

test "whatever is at the foot of each column, just the rests are read with their footnotes" (
  feet: Feet,
  columns: ColumnCount,
) {
  var set = Reading {}
  for index, foot in feet {
    set.pages.page = 1 + index / columns
    set.add_column(foot, 72.0 + 248.0 * F64(index % columns), "x".repeat(index + 1))
  }

  reading = layout.analyze(set.pages.words)
  expect reading.main.words.sorted_by(word => word.id) == set.main
  found = reading.detours.map(detour => detour.passage.words).sorted_by(words => words[0].id)
  expect found.map(words => spelled(words)) == set.notes.map(words => spelled(words))
}

test "a footnote may run on for thousands of pages" {
  set_time_limit(120s)
  var pages = rivers_with("1 See the")
  for page in 2..=2000 {
    pages.page = page
    pages.put_fixed_lines("Deltas grow by {7 * page} / feet in a year.")
    pages.put_note("map {7 * page}")
  }

  [note] = layout.analyze(pages.words).detours else panic("there's one footnote")
  expect note.passage.words == pages.words.filter(word => word.rect.top == 220.0)
}
