// The terms in which the claims say what a screen shows. The program doesn't call them.
part of lens

// The letter at this place, unless that's past the end of its word.
pub fn letter_at(passage: Passage, place: Place) -> Glyph? {
  font.spell(try passage.words.get(place.word)?.text).get(place.letter)
}

// Whether the portion is part of that word, and has that letter where it belongs.
spec fn Portion.shows(self, passage: Passage, place: Place) -> Bool {
  @start.word == place.word
    and @start.letter <= place.letter
    and if letter_at(passage, place) is some(glyph) {
      @glyphs.get(place.letter - @start.letter) == glyph
    } else {
      true
    }
}

spec fn row_shows(row: [Portion], passage: Passage, place: Place) -> Bool {
  any portion in row { portion.shows(passage, place) }
}

pub spec fn screen_shows(screen: [List<Portion>], passage: Passage, place: Place) -> Bool {
  opaque

  any row in screen { row_shows(row, passage, place) }
}

pub spec fn Place.is_between(self, start: Place, end: Place) -> Bool {
  not @is_before(start) and @is_before(end)
}

pub spec fn are_in_order(places: [Place]) -> Bool {
  every later in 0..places.size {
    every earlier in 0..later { places[earlier].is_before(places[later]) }
  }
}

// Where the portion at `index` starts, or `end` if there are no more.
spec fn portion_start(portions: [Portion], index: Int, end: Place) -> Place {
  portions.get(index)?.start else end
}

spec fn row_start(rows: [List<Portion>], index: Int, end: Place) -> Place {
  if rows.get(index) is some(row) { portion_start(row, 0, end) } else { end }
}

// Whether the portion shows every place from its start up to `end`.
spec fn Portion.covers(self, passage: Passage, end: Place) -> Bool {
  @start.is_before(end) and every place: Place {
    if place.is_between(@start, end) { @shows(passage, place) }
  }
}

spec fn row_covers(row: [Portion], passage: Passage, end: Place) -> Bool {
  row.size > 0 and row[0].start.is_before(end) and every place: Place {
    if place.is_between(row[0].start, end) { row_shows(row, passage, place) }
  }
}

// Whether each row shows every place up to the start of the next, and the last goes on to `end`.
spec fn rows_cover(rows: [List<Portion>], passage: Passage, end: Place) -> Bool {
  every index, row in rows { row_covers(row, passage, row_start(rows, index + 1, end)) }
}

pub spec fn Wrapped.covers(self, passage: Passage, block: Span) -> Bool {
  opaque

  row_start(@rows, 0, Place { word: block.end }) == Place { word: block.start }
    and rows_cover(@rows, passage, Place { word: block.end })
}

// Whether the portions have the word's letters before `end`, in order and each once.
spec fn are_cut_from(portions: [Portion], word: Size, glyphs: [Glyph], end: Int) -> Bool {
  (portions.first()?.start.letter else end) == 0 and every index, portion in portions {
    next = portions.get(index + 1)?.start.letter else end
    portion.start.word == word
      and portion.start.letter < next <= glyphs.size
      and portion.glyphs == glyphs[portion.start.letter..next]
  }
}

spec fn are_rows_in_order(rows: [List<Portion>]) -> Bool {
  (every row in rows { row.size > 0 }) and every later in 0..rows.size {
    every earlier in 0..later { rows[earlier][0].start.is_before(rows[later][0].start) }
  }
}

proof fn covering_rows_are_in_order(rows: [List<Portion>], passage: Passage, end: Place) {
  require rows_cover(rows, passage, end)

  claim are_rows_in_order(rows)

  if rows.size > 0 {
    last = rows.size - 1
    covering_rows_are_in_order(rows[..last], passage, rows[last][0].start)
  }
}

// Whether `stops` has the start of each screen that begins in the block.
pub spec fn Wrapped.has_screens_at(self, stops: [Place], block: Span) -> Bool {
  every index, row in @rows {
    if index % @rows_per_screen == 0 and block.has(row[0].start.word) { stops.has(row[0].start) }
  }
}

// Whether no screen starts after `from`, up to and including `to`.
pub spec fn Wrapped.is_one_screen(self, from: Place, to: Place) -> Bool {
  every index, row in @rows {
    index % @rows_per_screen != 0 or not from.is_before(row[0].start) or to.is_before(row[0].start)
  }
}

// A screen shows its own place, and every later one until the next screen starts.
pub proof fn screen_shows_until_next(
  wrapped: Wrapped,
  passage: Passage,
  block: Span,
  from: Place,
  target: Place,
) {
  require wrapped.covers(passage, block) and block.has(from.word) and block.has(target.word)
  require not target.is_before(from)
  require wrapped.is_one_screen(from, target)

  claim screen_shows(wrapped.screen_at(from), passage, target)

  row = wrapped.row_at(from)
  shown_in = wrapped.row_at(target)
  top = row - row % wrapped.rows_per_screen
  next = top + wrapped.rows_per_screen
  prove 0 <= top <= row <= shown_in and row < next
  if next <= shown_in {
    prove not wrapped.rows[next][0].start.is_before(wrapped.rows[row + 1][0].start)
  }

  prove shown_in < next
  prove row_shows(wrapped.rows[shown_in], passage, target)
}

spec fn dots_across(glyphs: [Glyph]) -> Int { 1 + glyphs.sum(glyph => glyph.size + 1) }

// With its hyphen, if it has one.
spec fn Portion.width(self) -> Int {
  dots_across(@glyphs) + if @is_cut { hyphen.size + 1 } else { 0 }
}

spec fn rows_fit(rows: [List<Portion>], width: Int) -> Bool {
  every row in rows {
    every portion in row { portion.left + portion.width() <= width }
  }
}

// Whether nothing sticks out of the window, at the right or at the foot.
pub spec fn screen_fits(screen: [List<Portion>], window: Window, zoom: Zoom) -> Bool {
  screen.size * terminal_rows_per_line * zoom <= window.rows
    and rows_fit(screen, window.columns / zoom)
}

proof fn size_when_spaced(glyphs: [Glyph]) {
  claim 1 + glyphs.flat_map(glyph => glyph + [font.Column(0)]).size == dots_across(glyphs)
}
