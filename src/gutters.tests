// Columns are read down. NOTES.md admits a few cases in which a gutter is read across, and these
// tests keep them that narrow.
import random
import ./layout
import ./prose { Prose }
import ./readings { detours_of, reading_of, summary_by_block }
import ./typesetter { Pages }

type Width = Int where 160 <= it <= 220
type Gutter = Int where 9 <= it <= 30
type AnyLines = Int where 1 <= it <= 12
type EnoughLines = Int where 4 <= it <= 12

// An abstract makes it harder, since a line that's read across the gutter is as wide as its lines.
data Sheet { width: Width, gutter: Gutter, has_abstract: Bool }

// `add` sets a column from 100 down, given its left edge and how many lines it has.
fn Sheet.expect_read_down(self, lines: (Int, Int), add: fn(edit Pages, Int, Int)) {
  var pages = Pages {}
  if @has_abstract {
    pages.put_column(0.0, F64(2 * @width + @gutter), 40.0, 3, "W")
  }

  add(edit pages, 0, lines.0)
  add(edit pages, @width + @gutter, lines.1)
  expect layout.analyze(pages.words.reversed()).main.words == pages.words
}

fn Sheet.expect_prose_read_down(self, lines: (Int, Int), is_justified: Bool, seed: u64) {
  var rng = random.new(seed)
  text = Prose { vocabulary: prose.long_words, width: @width, is_justified }
  @expect_read_down(lines, (edit pages, left, count) => {
    text.fill(edit pages, edit rng, F64(left), 100.0, count)
  })
}

test "a gutter between ragged columns is never missed, however few lines they have" (
  sheet: Sheet,
  lines: (AnyLines, AnyLines),
  seed: u64,
) {
  sheet.expect_prose_read_down(lines, false, seed)
}

test "nor is one between justified columns, if each has four lines" (
  sheet: Sheet,
  lines: (EnoughLines, EnoughLines),
  seed: u64,
) {
  sheet.expect_prose_read_down(lines, true, seed)
}

// Fills a line with words that have the same space between them all.
fn put_spaced(edit pages: Pages, left: Int, right: Int, top: Int, space: Int, first_word: Int) {
  var start = left, width = first_word
  while start < right {
    end = if start + width + space + 10 > right { right } else { start + width }
    pages.put_measured(F64(top), "word {start}-{end}")
    start = end + space
    width = 30
  }
}

// The words are staggered like bricks, since rows whose gaps line up fit the rule for a table.
fn Sheet.expect_bricks_read_down(self, lines: (Int, Int), space: Int) {
  @expect_read_down(lines, (edit pages, left, count) => {
    for line in 0..count {
      put_spaced(edit pages, left, left + @width, 100 + 12 * line, space, 10 + line * 17 % 41)
    }
  })
}

test "four lines are enough, even if every space is exactly as wide as the gutter" (
  sheet: Sheet,
  lines: (EnoughLines, EnoughLines),
) {
  sheet.expect_bricks_read_down(lines, sheet.gutter)
}

type OrdinarySpace = Int where 2 <= it <= 8

test "one line is enough, if the spaces are at most 0.8 times the size of the type" (
  sheet: Sheet,
  lines: (AnyLines, AnyLines),
  space: OrdinarySpace,
) {
  sheet.expect_bricks_read_down(lines, space)
}

test "a table's edge still shows the gutter, when the rest of the page is laid out without it" {
  var pages = Pages {}
  pages.put_column(0.0, 315.0, 40.0, 3, "W")
  pages.put_measured(100.0, "a 0-40, b 55-100, c 115-150, g 165-200, h 215-270, i 285-315")
  pages.put_measured(112.0, "d 0-20, e 35-80, f 95-150, j 165-225, k 240-255, l 270-315")
  pages.put_column(0.0, 30.0, 136.0, 6, "A")
  pages.put_column(120.0, 150.0, 136.0, 6, "B")
  pages.put_column(165.0, 200.0, 142.0, 6, "C")
  pages.put_column(290.0, 315.0, 142.0, 6, "D")
  pages.put_column(0.0, 150.0, 240.0, 6, "L")
  pages.put_column(165.0, 315.0, 228.0, 6, "R")
  expect reading_of(pages).starts_with("Wa Wb Wc | a b c d e f | Aa Ba")
}

test "a river that runs just before a gutter doesn't hide it" {
  var pages = Pages {}
  pages.put_column(0.0, 438.0, 40.0, 3, "W")
  for index, edges in [
    "0-39 57-97 115-127 145-172 190-210 228-248 266-301 319-330 348-377 395-438",
    "0-40 58-84 102-114 132-171 189-210 228-261 279-314 332-358 376-391 409-438",
    "0-28 46-59 77-118 136-170 188-210 228-257 275-312 330-361 379-403 421-438",
    "0-25 43-74 92-114 132-171 189-210 228-241 259-298 316-326 344-367 385-395 413-438",
    "0-40 58-79 97-137 155-169 187-210 228-259 277-318 336-370 388-438",
    "0-42 60-80 98-127 145-172 190-210",
    "0-16 34-76 94-108 126-146 164-210",
    "0-13 31-44 62-88 106-117 135-158 176-210",
  ] {
    for word in edges.words() { pages.put_measured(100.0 + 12.0 * F64(index), "word {word}") }
  }

  expect layout.analyze(pages.words).main.words
    == pages.words.sorted_by(word => word.rect.left > 210.0)
}

// Short lines, at the same height in two columns of 216 that have paragraphs above and below. Each
// default is the last value that still makes them a table.
data ShortLines {
  rows: Size = 3,
  drop: F64 = 2.5,  // how much lower those on the right are
  band_above: F64 = 10.0,
  band_below: F64 = 10.0,
  widths: (F64, F64) = (161.0, 80.0),
  right_size: F64 = 9.4,
  mark: Text? = none,
}

fn ShortLines.are_read_across(self) -> Bool {
  var pages = Pages {}
  top = 110.0 + @band_above
  bottom = top + 12.0 * F64(@rows) - 2.0 + @drop
  for (left, width, size, drop) in [
    (0.0, @widths.0, 10.0, 0.0),
    (234.0, @widths.1, @right_size, @drop),
  ] {
    pages.put_column(left, left + 216.0, 76.0, 3, "L")
    for row in 0..@rows {
      row_top = top + drop + 12.0 * F64(row) + (10.0 - size) / 2.0
      if @mark is some(mark) { pages.put_word(left, row_top, mark, size) }
      indent = if @mark is none { 0.0 } else { 20.0 }
      pages.put_measured(row_top, "word {left + indent}-{left + width}", size)
    }

    pages.put_column(left, left + 216.0, bottom + @band_below, 3, "M")
  }

  reading = layout.analyze(pages.words)
  expect reading.detours.is_empty()
  reading.main.words != pages.words
}

test "short lines in two columns are read across only if they meet every part of the rule" {
  expect ShortLines {}.are_read_across()
  expect ShortLines { drop: 0.0, widths: (30.0, 30.0), right_size: 10.0 }.are_read_across()

  // Each of these misses one part, however well it meets the others.
  lines = ShortLines {
    rows: each(3, 8),
    drop: each(0.0, 2.5),
    widths: each((30.0, 30.0), (161.0, 80.0)),
    right_size: 10.0,
  }

  for near_miss in [
    ShortLines { ..lines, rows: 1 },
    ShortLines { ..lines, rows: 2 },
    ShortLines { ..lines, drop: 3.0 },
    ShortLines { ..lines, drop: 6.0 },
    ShortLines { ..lines, band_above: 9.9 },
    ShortLines { ..lines, band_below: 9.9 },
    ShortLines { ..lines, widths: (162.0, 30.0) },
    ShortLines { ..lines, widths: (30.0, 162.0) },
    ShortLines { ..lines, widths: (81.0, 81.0) },
    ShortLines { ..lines, right_size: 9.2 },
    ShortLines { ..lines, mark: "•" },
    ShortLines { ..lines, mark: "1." },
  ] {
    expect not near_miss.are_read_across()
  }
}

test "a line that sticks out into the gutter doesn't join the columns" {
  var pages = Pages {}
  pages.put_column(0.0, 225.0, 100.0, 3, "L")
  pages.put_measured(136.0, "see 0-20, https://example.org 23-228")
  pages.put_column(0.0, 225.0, 148.0, 3, "M")
  pages.put_column(235.0, 460.0, 100.0, 7, "R")
  expect reading_of(pages) == "La Lb Lc see https://example.org Ma Mb Mc | Ra Rb Rc Rd Re Rf Rg"
}

type LongColumn = Int where 8 <= it <= 20
type Share = Int where 0 <= it <= 99

// The last word of `row` in the left column goes `share` percent of the way across the gutter.
data Overrun { row: u8, share: Share }
type Overruns = List<Overrun> where it.size <= 2

test "columns are read down, whichever lines stick out into their gutter, and however far" (
  sheet: Sheet,
  lines: (LongColumn, LongColumn),
  overruns: Overruns,
  is_justified: Bool,
  seed: u64,
) {
  var rng = random.new(seed)
  text = Prose { vocabulary: prose.long_words, width: sheet.width, is_justified }
  sheet.expect_read_down(lines, (edit pages, left, count) => {
    text.fill(edit pages, edit rng, F64(left), 100.0, count)
    if left > 0 { return }

    for overrun in overruns {
      top = F64(100 + 12 * (overrun.row % count))
      edit last = pages.words.last_where(word => word.rect.top == top) else panic("it has words")
      last.rect.right = F64(sheet.width) + F64(sheet.gutter * overrun.share) / 100.0
    }
  })
}

test "text across the columns doesn't join them, though it has no extra space below it" {
  var pages = Pages {}
  pages.put_column(0.0, 465.0, 64.0, 3, "W")
  pages.put_column(0.0, 225.0, 100.0, 4, "L")
  pages.put_column(240.0, 465.0, 100.0, 4, "R")
  expect reading_of(pages) == "Wa Wb Wc | La Lb Lc Ld | Ra Rb Rc Rd"
}

type LinesAcross = Int where 0 <= it <= 3

// The text above may end in a short line, which is over the left column alone.
test "columns are read down, however close the text across them is, above or below" (
  width: Width,
  gutter: Gutter,
  lines: (LongColumn, LongColumn),
  across: (LinesAcross, LinesAcross),
  ends_short: Bool,
  is_justified: Bool,
  seed: u64,
) {
  var pages = Pages {}, rng = random.new(seed), top = 12 * across.0
  whole = F64(2 * width + gutter)
  pages.put_column(0.0, whole, 0.0, across.0, "W")
  if ends_short {
    pages.put_line(0.0, F64(top), "as follows.")
    top += 12
  }

  text = Prose { vocabulary: prose.long_words, width, is_justified }
  text.fill(edit pages, edit rng, 0.0, F64(top), lines.0)
  text.fill(edit pages, edit rng, F64(width + gutter), F64(top), lines.1)
  pages.put_column(0.0, whole, F64(top + 12 * max(lines.0, lines.1)), across.1, "V")
  expect layout.analyze(pages.words.reversed()).main.words == pages.words
}

test "a line between two short ones isn't cut, though a word of it begins where a column does" {
  var pages = Pages {}
  pages.put_measured(40.0, "first 0-100")
  pages.put_measured(52.0, "one 0-237, line 240-465")
  pages.put_measured(64.0, "last 0-100")
  pages.put_column(0.0, 225.0, 100.0, 3, "L")
  pages.put_column(240.0, 465.0, 100.0, 3, "R")
  expect reading_of(pages) == "first one line last | La Lb Lc | Ra Rb Rc"
}

test "a quotation that two columns wrap around is a sidebar, and they're read down" {
  var pages = Pages {}
  pages.put_column(0.0, 225.0, 100.0, 4, "L")
  pages.put_column(0.0, 150.0, 148.0, 5, "M")
  pages.put_column(0.0, 225.0, 216.0, 4, "N")
  pages.put_column(240.0, 465.0, 100.0, 2, "R")
  pages.put_column(240.0, 465.0, 132.0, 2, "S")
  pages.put_column(315.0, 465.0, 156.0, 5, "T")
  pages.put_column(165.0, 300.0, 166.0, 2, "Q", 16.0)
  reading = layout.analyze(pages.words)
  expect summary_by_block(reading)
    == "La Lb Lc Ld Ma Mb Mc Md Me | Na Nb Nc Nd | Ra Rb | Sa Sb Ta Tb Tc Td Te"
  expect detours_of(reading) == ["sidebar Qa Qb @Me"]
}

// It's over the middle of the gutter, and takes the place of the columns' lines from `first_row`
// on.
data Inset { first_row: InsetRow, lines: InsetLines, size: InsetSize, width: InsetWidth }
type InsetRow = Int where 2 <= it <= 8
type InsetLines = Int where 1 <= it <= 4
type InsetSize = Int where 8 <= it <= 18
type InsetWidth = Int where 60 <= it <= 200

test "columns are read down, whatever they wrap around, and wherever their paragraphs end" (
  inset: Inset,
  gutter: Gutter,
  breaks: (u8, u8),
) {
  var pages = Pages {}
  inset_top = F64(12 * inset.first_row + 20)
  inset_bottom = inset_top + F64(inset.lines * (inset.size + 2))
  inset_left = F64(450 + gutter - inset.width) / 2.0
  inset_right = inset_left + F64(inset.width)
  for (left, last_row) in [(0.0, breaks.0), (F64(225 + gutter), breaks.1)] {
    var top = 0.0
    for row in 0..24 {
      is_wrapped = inset_top - 20.0 < top < inset_bottom + 10.0
      start = if is_wrapped and left > 0.0 { inset_right + 12.0 } else { left }
      end = if is_wrapped and left == 0.0 { inset_left - 12.0 } else { left + 225.0 }
      pages.put_column(start, end, top, 1, "L")
      top += if row % 6 == last_row % 6 { 18.0 } else { 12.0 }
    }
  }

  text = copy pages.words
  pages.put_column(inset_left, inset_right, inset_top, inset.lines, "Q", F64(inset.size))
  reading = layout.analyze(pages.words.reversed())
  expect reading.main.words == text
  expect reading.detours.map(detour => detour.passage.words) == [pages.words[text.size..]]
}
