import ./typesetter { Pages }
import ./blocks

fn passage_of(text: Str) -> Passage {
  var pages = Pages {}
  _ = pages.put_wrapped(0.0, 0.0, 300.0, text)
  pages.put_line(0.0, 1000.0, "next")
  Passage(blocks.find(pages.words))
}

fn wrapped(text: Str, columns: Size, rows: Size, zoom: Zoom) -> Wrapped {
  passage = passage_of(text)
  wrap(passage, passage.block_at(0), Window { columns, rows }, zoom)
}

test "a row takes as many whole words as fit" {
  // "an" is 11 dots wide, so two of them and a space are 24.
  expect wrapped("an an an", 24, 5, 1).row_starts() == [Place { word: 0 }, Place { word: 2 }]
  expect wrapped("an an an", 23, 5, 1).row_starts().size == 3
  expect wrapped("an an an", 48, 10, 2).row_starts().size == 2
}

test "a word that's too long for a row is cut, with a hyphen" {
  rows = wrapped("an banana", 21, 5, 1).rows
  expect rows.map(row => (row[0].start, row[0].is_cut)) == [
    (Place { word: 0 }, false),
    (Place { word: 1 }, true),
    (Place { word: 1, letter: 3 }, false),
  ]
  expect rows[1][0].columns().size == 20
}

test "the text holds still until the place leaves the screen" {
  text = wrapped("an an an an an", 16, 12, 1)
  expect text.screen_starts() == [Place { word: 0 }, Place { word: 2 }, Place { word: 4 }]
  expect text.screen_at(Place { word: each(2, 3) }).map(row => row[0].start.word) == [2, 3]
  expect text.screen_at(Place { word: 4 }).size == 1
}

test "a cue follows the last word, on the next row if there's no room for it" {
  passage = passage_of("an")
  (columns, row_count) = each((31, 1), (30, 2))
  rows = wrap(passage, passage.block_at(1), Window { columns, rows: 5 }, 1).rows
  expect rows.size == row_count
  expect rows.flat_map(row => row.map(portion => portion.glyphs)) == [font.spell("next"), [end_cue]]
}

test "the narrowest window holds every letter" {
  letters = List.filled_by(0x2800, code => Char.of(u32(code))).filter_map(char => char)
  expect letters.all(
    char => font.spell("{char}").all(glyph => width_of([glyph, hyphen]) <= least_width)
  )
}

type Letters = Int where 1 <= it <= 30
type Lengths = List<Letters> where 1 <= it.size <= 30

test "every letter is shown once, in order, inside the window" (
  lengths: Lengths,
  extra_columns: u8,
  zoom_choice: u8,
) {
  texts =
    lengths.map(length => "Wi.m½é".repeat(5).char_list()[..length].map(char => "{char}").join(""))
  window = Window { columns: least_width + Int(extra_columns), rows: 30 }
  zoom = 1 + zoom_choice % window.largest_zoom()
  rows = wrapped(texts.join(" "), window.columns, window.rows, zoom).rows

  expect rows.flat_map(row => row.flat_map(portion => portion.glyphs)) == font.spell(texts.join(""))
  for row in rows {
    var free_from = 0
    for portion in row {
      expect portion.left >= free_from
      free_from = portion.left + portion.columns().size
    }

    expect free_from * zoom <= window.columns
  }
}
