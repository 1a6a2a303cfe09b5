// Makes a run of lines into a table, and finds where its rows begin.
part of tables

// The table takes the whole width of its column, so that it's ordered as a paragraph would be.
fn table_of(run: Run, levels: [Level], column: Column) -> Block {
  claim every id: Size { in_lines(result.lines, id) == in_run(run, levels, id) }

  lines = levels[run.start..run.end].map(level => line_of(level))
  row_starts = row_starts_of(levels[run.start..run.end], run.size)
  own = around(lines.map(line => line.rect))
  Block.of_table(lines, row_starts, Rect {
    ..own.joined(column.rect),
    top: own.top,
    bottom: own.bottom,
  })
}

fn line_of(level: Level) -> Line {
  claim every id: Size { in_words(result.words, id) == in_cells(level.cells, id) } by {
    blocks.sum_of_joined(level.cells, cell => cell.words, word => Int(word.id == id))
  }

  Line(level.cells.flat_map(cell => cell.words))
}

spec fn in_run(run: Run, levels: [Level], id: Size) -> Int {
  in_levels(levels.slice(run.start, run.end) else [], id)
}

// A caption or a note may fit the rule along with its table. It's a block of its own, and has no
// say in where the first strip ends.
fn row_starts_of(levels: [Level], size: F64) -> List<Size> {
  claim levels.is_empty() or result.first() == 0

  (start, end) = body_of(levels, size)
  first_strip = strips_of(levels[start..end], size)[0]
  var row_starts = List<Size>()
  for index, level in levels {
    is_in_body = start <= index < end
    is_new = if is_in_body {
      level.rect.left <= first_strip.right
    } else {
      not level.is_mid_paragraph
    }

    if is_new or index == 0 or index == start or index == end { row_starts.push(index) }
  }

  row_starts
}

// Leaves out the single cells at either end that aren't in just one strip, or have extra space
// below them.
fn body_of(levels: [Level], size: F64) -> (Size, Size) {
  has_gap = levels.map(level => merged(level.word_rects(), size).size > 1)
  var start = has_gap.find(true) else return (0, levels.size)
  var end = 1 + (has_gap.find_last_where(each => each) else panic("a level has a gap"))
  strips = strips_of(levels[start..end], size)
  leading =
    List.filled_by(levels.size - 1, index => levels[index].rect.gap_down(levels[index + 1].rect))
  usual = leading.min() else 0.0
  while start > 0
      and is_in_one_strip(levels[start - 1], strips, size)
      and leading[start - 1] <= usual + paragraph_gap * size {
    start -= 1
  }

  while end < levels.size and is_in_one_strip(levels[end], strips, size) { end += 1 }
  (start, end)
}

// Stretched speech may have been parted into several strips, so it's enough to line up with one.
fn is_in_one_strip(level: Level, strips: [Rect], size: F64) -> Bool {
  strips.count(strip => strip.gap_across(level.rect) < 0.0) == 1
    or strips[1..].any(strip => (strip.left - level.rect.left).abs() <= slack * size)
}
