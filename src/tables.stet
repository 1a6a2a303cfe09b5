// Finds a page's tables: lines that gutters part into strips, of which at most one is wide.
//
// Distances here are multiples of the size of the table's type.
import ./blocks { Block, Cell, Line, paragraph_gap, slack, widest_space }
import ./columns { Column, Level, Spread, is_same_size, is_wide }
import ./geometry { Rect, around }
import ./sidebars { narrow_share }

const least_lines = 3

// The most white space between two lines, with a little over for rounding.
const widest_gap = 1.501

// The least between a table and the columns that it runs across, with a little under.
const least_band = 0.999

// Returns a block for each table. Their words may come from any of the page's blocks: the main
// text, the sidebars, and the footnotes and skipped text that are `set_aside`.
pub fn find(
  main: [Block],
  in_sidebars: [Block],
  set_aside: [Block],
  body_size: F64,
) -> List<Block> {
  page_columns = columns.find(main, body_size)
  cells = cells_of(main, false, page_columns)
    + cells_of(in_sidebars, false, page_columns)
    + cells_of(set_aside, true, page_columns)
  var found = List<Block>()
  if columns.find_spread(page_columns, cells) is some(spread) {
    levels = spread.whole.levels(cells)
    found = runs_across(spread, levels).map(run => table_of(run, levels, spread.whole))
  }

  // The widest come first, so that a quotation's edges don't cut a part out of a table.
  for column in page_columns {
    taken = ids_in(found)
    levels = column.levels(cells.filter(cell => not taken.has(cell.words[0].id)))
    for run in runs_in(levels, F64.infinity()) {
      if is_between_columns(run, levels) or is_column_and_sidebar(run, levels, column) { continue }

      narrowest = page_columns.last_where(each => run.is_within(each)) else column
      found.push(table_of(run, levels, narrowest))
    }
  }

  found
}

fn cells_of(parts: [Block], is_set_aside: Bool, page_columns: [Column]) -> List<Cell> {
  from parts

  parts.flat_map(
    block => block.cells(
      is_set_aside,
      (left, right) => page_columns.any(column => column.ends_between(left, right)),
    )
  )
}

pub fn ids_in(tables: [Block]) -> Set<Size> {
  Set.of(tables.flat_map(block => block.lines.flat_map(line => line.words.map(word => word.id))))
}

// The levels from `start` up to `end`, which make a table in type of this size.
data Run { start: Size, end: Size, size: F64, strips: List<Rect> }

fn Run.is_within(self, column: Column) -> Bool { @strips.all(strip => column.holds(strip)) }

// Bands of white space cut the page into slabs. A table may run across the columns only in slabs
// that have none of their text, though it may have a caption that's as wide as a line of theirs.
fn runs_across(spread: Spread, levels: [Level]) -> List<Run> {
  var clear = copy levels, start = 0
  for end in 1..=levels.size {
    if end < levels.size and not is_band_between(levels[end - 1], levels[end]) { continue }

    if levels[start..end].sum(level => level.cells.count(cell => spread.is_full_line(cell))) >= 2 {
      for edit level in clear[start..end] { level.size = none }
    }

    start = end
  }

  runs_in(clear, spread.least_line)
    .filter(run => levels[run.start..run.end].any(level => spread.is_crossed_by(level)))
}

fn is_band_between(above: Level, below: Level) -> Bool {
  above.rect.gap_down(below.rect) >= least_band * min(above.cells[0].size, below.cells[0].size)
}

// Each strip has to be narrower than `strip_limit`.
fn runs_in(levels: [Level], strip_limit: F64) -> List<Run> {
  var runs = List<Run>(), done = 0
  for index in 0..levels.size {
    if index >= done and run_through(index, levels, done, strip_limit) is some(run) {
      done = run.end
      runs.push(run)
    }
  }

  runs
}

// Starts from a level that shows a gutter, and adds as many as it can below and then above. The
// levels before `done` are in an earlier table, but they count toward this one's three lines.
fn run_through(seed: Size, levels: [Level], done: Size, strip_limit: F64) -> Run? {
  size = try levels[seed].size
  seed_end = seed + try seed_length(levels[seed..], size)
  seed_cells = levels[seed..seed_end].flat_map(level => level.cells.map(cell => cell.rect))
  var strips = merged(seed_cells, size), start = seed, end = seed_end
  if not are_table_strips(strips, size, strip_limit) { return none }

  while end < levels.size and is_next(levels[end], levels[end - 1], size) {
    strips = with_level(strips, levels[end], size, strip_limit) else break
    end += 1
  }

  while end >= seed_end and not may_end_at(end, levels) { end -= 1 }

  if end < seed_end { return none }

  strips = strips_of(levels[start..end], size)
  while start > max(done - (least_lines - 1), 0)
      and is_next(levels[start - 1], levels[start], size) {
    strips = with_level(strips, levels[start - 1], size, strip_limit) else break
    start -= 1
  }

  while done <= start <= seed and not may_start_at(start, levels) { start += 1 }

  if start > seed or end - start < least_lines { return none }
  Run { start: max(start, done), end, size, strips: strips_of(levels[start..end], size) }
}

// A gutter shows in one level that has several cells, or in two such as a name above its speech.
fn seed_length(levels: [Level], size: F64) -> Size? {
  first = levels[0]
  if first.is_claimed { return none }
  if first.cells.size > 1 { return 1 }

  second = try levels.get(1)
  is_pair = is_next(second, first, size)
    and second.cells.size == 1
    and not first.is_mid_paragraph
    and not second.is_mid_paragraph
    and first.rect.gap_down(second.rect) >= 0.0
    and first.rect.gap_across(second.rect) > widest_space * size
  if is_pair { 2 } else { none }
}

fn is_next(level: Level, neighbor: Level, size: F64) -> Bool {
  level.size is some(its_size)
    and is_same_size(its_size, size)
    and level.rect.gap_down(neighbor.rect) <= widest_gap * size
}

// A list, a footnote or a running head that's close to a table isn't part of it, and nor is half of
// a paragraph.
fn may_start_at(start: Size, levels: [Level]) -> Bool {
  not levels[start].is_claimed and not levels[start].is_mid_paragraph
}

fn may_end_at(end: Size, levels: [Level]) -> Bool {
  not levels[end - 1].is_claimed and (end == levels.size or not levels[end].is_mid_paragraph)
}

// Returns the strips with this level added, unless it doesn't belong with them.
fn with_level(strips: [Rect], level: Level, size: F64, strip_limit: F64) -> List<Rect>? {
  pieces = merged(level.word_rects(), size)
  if level.is_running_text() and is_outside_labels(pieces[0], strips, size) { return none }

  joined = merged(pieces + strips, size)
  if are_table_strips(joined, size, strip_limit) { joined } else { none }
}

// Running text that starts in the first strip has to be a label's. A ragged paragraph may leave the
// last gutter open, but it doesn't keep to a strip of labels.
fn is_outside_labels(text: Rect, strips: [Rect], size: F64) -> Bool {
  fits = text.right < strips[1].left and (is_wide(strips[0], size) or not is_wide(text, size))
  text.left < strips[0].right and not fits
}

fn are_table_strips(strips: [Rect], size: F64, strip_limit: F64) -> Bool {
  strips.size >= 2
    and strips.count(strip => is_wide(strip, size)) <= 1
    and strips.all(strip => strip.width() < strip_limit)
}

// This goes by words, since a row may have been taken for a stretched line or an item of a list.
fn strips_of(levels: [Level], size: F64) -> List<Rect> {
  merged(levels.flat_map(level => level.word_rects()), size)
}

// Joins the rectangles that have no gutter between them, and returns them from left to right.
fn merged(rects: [Rect], size: F64) -> List<Rect> {
  var strips = List<Rect>()
  for rect in rects.sorted_by(each => each.left) {
    if edit strips.last() is some(last) and rect.left - last.right <= widest_space * size {
      last = last.joined(rect)
    } else {
      strips.push(rect)
    }
  }

  strips
}

// Whether a gutter goes on above or below the run, with a column of text on each side of it.
fn is_between_columns(run: Run, levels: [Level]) -> Bool {
  [-1, 1].any(step => {
    var text = levels[run.start..run.end].flat_map(level => level.running_on)
    var strips = merged(text + copy run.strips, run.size)
    var index = if step < 0 { run.start - 1 } else { run.end }
    while levels.get(index) is some(level) {
      strips = merged(strips + level.cells.map(cell => cell.rect), run.size)
      if strips.size < 2 { break }

      text = merged(text + level.running_on, run.size)
      if strips.count(strip => text.any(rect => rect.gap_across(strip) < 0.0)) >= 2 { return true }
      index += step
    }

    false
  })
}

// An abstract may run across a column and its sidebar, and show edges that hold them both. Then the
// first or the last strip is a stack of lines, and the real column beside it has more lines to
// itself than the abstract has.
fn is_column_and_sidebar(run: Run, levels: [Level], column: Column) -> Bool {
  [0, run.strips.size - 1].any(side => {
    strip = run.strips[side]
    cells = levels[run.start..run.end].flat_map(level => level.cells)
    stack = cells
        .filter(cell => cell.rect.gap_across(strip) < 0.0)
        .map(cell => cell.block)
        .filter(block => run.strips.all(each => (each.gap_across(block) < 0.0) == (each == strip)))
        .max_by(block => block.height())
      else return false
    if stack.height() < F64(least_lines) * run.size { return false }

    // Speakers' names are stacked too, but only beside turns that end short.
    beside = cells.filter(cell => cell.block != stack and cell.rect.gap_down(stack) < 0.0)
    full_width = narrow_share * (column.rect.right - strip.right)
    if side == 0 and 2 * beside.count(cell => cell.rect.width() >= full_width) <= beside.size {
      return false
    }

    levels.count(level => is_text_clear_of(level, strip, column)) >= column.line_count
  })
}

// Whether it's only running text, that's set from one edge of the column and stops short of
// `strip`.
fn is_text_clear_of(level: Level, strip: Rect, column: Column) -> Bool {
  [cell] = level.cells else return false
  is_at_edge =
    cell.block.left > strip.right or cell.block.left - column.rect.left <= slack * cell.size
  not level.running_on.is_empty()
    and cell.block.gap_across(strip) > 0.0
    and cell.rect.gap_down(strip) >= 0.0
    and is_at_edge
}

// The table takes the whole width of its column, so that it's ordered as a paragraph would be.
fn table_of(run: Run, levels: [Level], column: Column) -> Block {
  lines = levels[run.start..run.end].map(level => Line(level.cells.flat_map(cell => cell.words)))
  row_starts = row_starts_of(levels[run.start..run.end], run.size)
  own = around(lines.map(line => line.rect))
  Block.of_table(lines, row_starts, Rect {
    ..own.joined(column.rect),
    top: own.top,
    bottom: own.bottom,
  })
}

// A caption or a note may fit the rule along with its table. It's a block of its own, and has no
// say in where the first strip ends.
fn row_starts_of(levels: [Level], size: F64) -> List<Size> {
  (start, end) = body_of(levels, size)
  first_strip = strips_of(levels[start..end], size)[0]
  var row_starts = List<Size>()
  for index, level in levels {
    is_in_body = start <= index < end
    is_new = if is_in_body {
      level.rect.left <= first_strip.right
    } else {
      not level.is_mid_paragraph
    }

    if is_new or index == 0 or index == start or index == end { row_starts.push(index) }
  }

  row_starts
}

// Leaves out the single cells at either end that aren't in just one strip, or have extra space
// below them.
fn body_of(levels: [Level], size: F64) -> (Size, Size) {
  has_gap = levels.map(level => merged(level.word_rects(), size).size > 1)
  var start = has_gap.find(true) else return (0, levels.size)
  var end = 1 + (has_gap.find_last_where(each => each) else start)
  strips = strips_of(levels[start..end], size)
  leading =
    List.filled_by(levels.size - 1, index => levels[index].rect.gap_down(levels[index + 1].rect))
  usual = leading.min() else 0.0
  while start > 0
      and is_in_one_strip(levels[start - 1], strips, size)
      and leading[start - 1] <= usual + paragraph_gap * size {
    start -= 1
  }

  while end < levels.size and is_in_one_strip(levels[end], strips, size) { end += 1 }
  (start, end)
}

// Stretched speech may have been parted into several strips, so it's enough to line up with one.
fn is_in_one_strip(level: Level, strips: [Rect], size: F64) -> Bool {
  strips.count(strip => strip.gap_across(level.rect) < 0.0) == 1
    or strips[1..].any(strip => (strip.left - level.rect.left).abs() <= slack * size)
}
