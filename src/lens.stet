// Wraps a block's large letters into rows that fit the window, and those into screens.
//
// Widths here are in the font's dots. At a magnification of 1, a dot is one column of the terminal
// wide and half a row tall.
part showing

import ./document { Passage, Span }
import ./font { Glyph }

// The fewest dots that hold the widest letter and a hyphen.
const least_width = 16
pub const terminal_rows_per_line = font.height / 2

// Besides the blank column at each side of a portion.
const word_space = 2
const hyphen: Glyph = font.spell("-")[0]

// The status line may be too small for the student to read, so these say the same in the text.
const detour_cue: Glyph = font.spell("►")[0]
const end_cue: Glyph = font.spell("∎")[0]

// The part of the terminal that the large letters have.
pub data Window { columns: Size, rows: Size } where holds_a_letter(columns, rows)

pub fn holds_a_letter(columns: Int, rows: Int) -> Bool {
  columns >= least_width and rows >= terminal_rows_per_line
}

pub type Zoom = Size where it >= 1

pub fn Window.largest_zoom(self) -> Zoom {
  min(@columns / least_width, @rows / terminal_rows_per_line)
}

// A word of a passage, and a letter of it. The letter is 0 unless the student is partway through a
// word that's too long for a row.
pub data Place { word: Size, letter: Size = 0 }

pub fn Place.is_before(self, other: Place) -> Bool {
  @word < other.word or (@word == other.word and @letter < other.letter)
}

// A word, or as much of it as a row can hold, or the cues that follow it. `is_cut` means that it
// goes on in the next row.
pub data Portion { start: Place, left: Size, glyphs: List<Glyph>, is_cut: Bool }

// The portion's dots from left to right, with a blank column at each side of every letter.
pub fn Portion.columns(self) -> List<font.Column> {
  claim result.size == @width()

  shown = if @is_cut { @glyphs + [hyphen] } else { @glyphs }
  proof size_when_spaced(shown)
  [font.Column(0)] + shown.flat_map(glyph => glyph + [font.Column(0)])
}

pub type Wrapped { rows: List<List<Portion>>, rows_per_screen: Size }
  claim @rows_per_screen > 0
  claim are_rows_in_order(@rows)

pub fn wrap(passage: Passage, block: Span, window: Window, zoom: Zoom) -> Wrapped {
  require zoom <= window.largest_zoom()

  claim if block.start < block.end { result.covers(passage, block) }
  claim rows_fit(result.rows, window.columns / zoom)
  claim result.rows_per_screen * terminal_rows_per_line * zoom <= window.rows

  width = window.columns / zoom
  var rows = List<List<Portion>>(), next_left = width
  for word in block.start..block.end {
    invariant rows_cover(rows, passage, Place { word }) and rows_fit(rows, width)
    invariant row_start(rows, 0, Place { word }) == Place { word: block.start }

    portions = portions_of(passage, word, width)
    spec all = portions
    spec end = Place { word: word + 1 }
    for index, portion in take portions {
      invariant rows_cover(rows, passage, portion_start(all, index, end)) and rows_fit(rows, width)
      invariant row_start(rows, 0, portion_start(all, index, end)) == Place { word: block.start }

      portion_width = if portion.is_cut { width } else { width_of(portion.glyphs) }
      is_new_row = next_left + portion_width > width
      if is_new_row { next_left = 0 }
      placed = Portion { ..portion, left: next_left }
      prove placed.covers(passage, portion_start(all, index + 1, end))
      add_portion(edit rows, placed, is_new_row)
      next_left += portion_width + word_space
    }
  }

  proof covering_rows_are_in_order(rows, passage, Place { word: max(block.start, block.end) })
  Wrapped { rows, rows_per_screen: window.rows / (terminal_rows_per_line * zoom) }
}

fn add_portion(edit rows: List<List<Portion>>, take portion: Portion, is_new_row: Bool) {
  claim every passage: Passage {
    every end: Place {
      if rows_cover(old rows, passage, (old portion).start) and (old portion).covers(passage, end) {
        rows_cover(rows, passage, end)
          and row_start(rows, 0, end) == row_start(old rows, 0, (old portion).start)
      }
    }
  }

  claim every width: Size {
    if rows_fit(old rows, width) and (old portion).left + (old portion).width() <= width {
      rows_fit(rows, width)
    }
  }

  if is_new_row { rows.push([portion]) } else { rows[rows.size - 1].push(portion) }
}

// Cues are a portion of their own, so that they never cause a word to be cut.
fn portions_of(passage: Passage, word: Size, width: Size) -> List<Portion> {
  claim result.size > 0 and result[0].start == Place { word }
  claim every index, portion in result {
    portion.covers(passage, portion_start(result, index + 1, Place { word: word + 1 }))
  }

  claim if width >= least_width {
    every portion in result { portion.width() <= width }
  }

  glyphs = font.spell(passage.words[word].text)
  var portions = cut(word, glyphs, width), cues = List<Glyph>()
  if passage.anchors.has(word) { cues.push(detour_cue) }
  if word == passage.words.size - 1 { cues.push(end_cue) }
  if not cues.is_empty() {
    portions.push(Portion {
      start: Place { word, letter: glyphs.size },
      left: 0,
      glyphs: cues,
      is_cut: false,
    })
  }

  portions
}

fn width_of(glyphs: [Glyph]) -> Int { 1 + glyphs.sum(glyph => glyph.size + 1) }

// Cuts a word into portions that are each at most `width` wide.
fn cut(word: Size, glyphs: [Glyph], width: Size) -> List<Portion> {
  claim are_cut_from(result, word, glyphs, glyphs.size)
  claim every portion in result { portion.width() <= width }

  var portions = List<Portion>(), start = 0
  while start < glyphs.size {
    rest = glyphs[start..]
    is_cut = count_fitting(rest, width) < rest.size
    count = if is_cut { count_fitting(rest, width - hyphen.size - 1) } else { rest.size }
    if count == 0 { panic("a letter is wider than the narrowest window") }

    portions.push(Portion {
      start: Place { word, letter: start },
      left: 0,
      glyphs: rest[..count],
      is_cut,
    })

    start += count
  }

  portions
}

fn count_fitting(glyphs: [Glyph], width: Int) -> Size {
  claim result <= glyphs.size and (result == 0 or dots_across(glyphs[..result]) <= width)

  var used = 1
  for index, glyph in glyphs {
    used += glyph.size + 1
    if used > width { return index }
  }

  glyphs.size
}

// The rows of the screen that shows this place. Screens are counted from the top of the block, so
// the text holds still while the student moves along it.
pub fn Wrapped.screen_at(self, place: Place) -> [List<Portion>] {
  row = @row_at(place)
  @rows[row - row % @rows_per_screen..].first_items(@rows_per_screen)
}

fn Wrapped.row_at(self, place: Place) -> Int {
  @rows.partition_point(each => not place.is_before(each[0].start)) - 1
}

// The rows of the screen that shows this place of a passage.
pub fn screen_of(
  passage: Passage,
  place: Place,
  window: Window,
  zoom: Zoom,
) -> List<List<Portion>> {
  require place.word < passage.words.size

  claim screen_shows(result, passage, place) and screen_fits(result, window, zoom)

  block = passage.block_at(place.word)
  wrapped = wrap(passage, block, window, zoom)
  proof screen_shows_until_next(wrapped, passage, block, place, place)
  copy wrapped.screen_at(place)
}

pub fn Wrapped.row_starts(self) -> List<Place> { @rows.map(row => row[0].start) }

pub fn Wrapped.screen_starts(self) -> List<Place> {
  claim every index, row in @rows {
    if index % @rows_per_screen == 0 { result.has(row[0].start) }
  }

  claim are_in_order(result)

  var starts = List<Place>()
  for index, row in @rows {
    invariant every start in starts {
      every later in index..@rows.size { start.is_before(@rows[later][0].start) }
    }

    if index % @rows_per_screen == 0 { starts.push(row[0].start) }
  }

  starts
}

pub fn Wrapped.words_shown_at(self, place: Place) -> Span {
  words = @screen_at(place).flat_map(row => row.map(portion => portion.start.word))
  Span { start: words[0], end: words[words.size - 1] + 1 }
}
