// Finds a page's tables: lines that gutters part into strips, of which at most one is wide.
//
// Distances here are multiples of the size of the table's type.
import ./blocks { Block, Cell, Line, widest_space }
import ./columns { Column, Level, is_same_size, is_wide }
import ./geometry { Rect, around }

const least_lines = 3

// The most white space between two lines, with a little over for rounding.
const widest_gap = 1.501

// Returns a block for each table. Their words may come from any of the page's blocks: the main
// text, the sidebars, and the footnotes and skipped text that are `set_aside`.
pub fn find(main: [Block], sidebars: [Block], set_aside: [Block], body_size: F64) -> List<Block> {
  var cells = main.flat_map(block => block.cells(false))
    + sidebars.flat_map(block => block.cells(false))
    + set_aside.flat_map(block => block.cells(true))
  page_columns = columns.find(main, body_size)
  var found = List<Block>(), taken = Set<Size>()

  // The widest come first, so that a quotation's edges don't cut a part out of a table.
  for column in page_columns {
    levels = column.levels(cells.filter(cell => not taken.has(cell.words[0].id)))
    for run in runs_in(levels) {
      if is_between_columns(run, levels) { continue }

      found.push(table_of(run, levels, page_columns))
      for level in levels[run.start..run.end] {
        taken.extend(level.cells.map(cell => cell.words[0].id))
      }
    }
  }

  found
}

// The levels from `start` up to `end`, which make a table in type of this size.
data Run { start: Size, end: Size, size: F64, strips: List<Rect> }

fn runs_in(levels: [Level]) -> List<Run> {
  var runs = List<Run>(), done = 0
  for index in 0..levels.size {
    if index >= done and run_through(index, levels, done) is some(run) {
      done = run.end
      runs.push(run)
    }
  }

  runs
}

// Starts from a level that shows a gutter, and adds as many as it can below and then above. The
// levels before `done` are in an earlier table, but they count toward this one's three lines.
fn run_through(seed: Size, levels: [Level], done: Size) -> Run? {
  size = try levels[seed].size
  seed_end = seed + try seed_length(levels[seed..], size)
  var strips = strips_of(levels[seed..seed_end], size), start = seed, end = seed_end
  if not are_table_strips(strips, size) { return none }

  while end < levels.size and is_next(levels[end], levels[end - 1], size) {
    strips = with_level(strips, levels[end], size) else break
    end += 1
  }

  while end >= seed_end and not (may_end_with(levels[end - 1]) and may_part_before(end, levels)) {
    end -= 1
  }

  if end < seed_end { return none }

  strips = strips_of(levels[start..end], size)
  while start > max(done - (least_lines - 1), 0)
      and is_next(levels[start - 1], levels[start], size) {
    strips = with_level(strips, levels[start - 1], size) else break
    start -= 1
  }

  while done <= start <= seed
      and not (may_end_with(levels[start]) and may_part_before(start, levels)) {
    start += 1
  }

  if start > seed or end - start < least_lines { return none }
  Run { start: max(start, done), end, size, strips: strips_of(levels[start..end], size) }
}

// A gutter shows in one level that has several cells, or in two such as a name above its speech.
fn seed_length(levels: [Level], size: F64) -> Size? {
  first = levels[0]
  if not may_end_with(first) { return none }
  if first.cells.size > 1 { return 1 }

  second = try levels.get(1)
  is_pair = is_next(second, first, size)
    and second.cells.size == 1
    and not first.is_mid_paragraph
    and first.rect.gap_down(second.rect) >= 0.0
    and first.rect.gap_across(second.rect) > widest_space * size
  if is_pair { 2 } else { none }
}

fn is_next(level: Level, neighbor: Level, size: F64) -> Bool {
  level.size is some(its_size)
    and is_same_size(its_size, size)
    and level.rect.gap_down(neighbor.rect) <= widest_gap * size
}

// A list, a footnote or a running head that's close to a table isn't part of it.
fn may_end_with(level: Level) -> Bool {
  level.cells.any(cell => not cell.is_item and not cell.is_set_aside)
}

fn may_part_before(index: Size, levels: [Level]) -> Bool {
  index == levels.size or not levels[index].is_mid_paragraph
}

// Returns the strips with this level added, unless it doesn't belong with them.
fn with_level(strips: [Rect], level: Level, size: F64) -> List<Rect>? {
  // A heading may span the first gutter, but a paragraph that does is outside the table.
  is_paragraph =
    level.cells.size == 1 and (level.is_mid_paragraph or not level.running_on.is_empty())
  if is_paragraph and level.rect.left < strips[0].right and level.rect.right > strips[1].left {
    return none
  }

  joined = merged(strips + ink_of(level), size)
  if are_table_strips(joined, size) { joined } else { none }
}

fn are_table_strips(strips: [Rect], size: F64) -> Bool {
  strips.size >= 2 and strips.count(strip => is_wide(strip, size)) <= 1
}

fn strips_of(levels: [Level], size: F64) -> List<Rect> {
  merged(levels.flat_map(level => ink_of(level)), size)
}

// This goes by words, since a row may have been taken for a stretched line. But the space after a
// list's mark is never a gutter.
fn ink_of(level: Level) -> List<Rect> {
  level.cells.flat_map(cell => if cell.is_item {
    [cell.rect]
  } else {
    cell.words.map(word => word.rect)
  })
}

// Joins the rectangles that have no gutter between them, and returns them from left to right.
fn merged(rects: [Rect], size: F64) -> List<Rect> {
  var strips = List<Rect>()
  for rect in rects.sorted_by(each => each.left) {
    if edit strips.last() is some(last) and rect.left - last.right <= widest_space * size {
      last = last.joined(rect)
    } else {
      strips.push(rect)
    }
  }

  strips
}

// Whether a gutter goes on above or below the run, with a column of text on each side of it.
fn is_between_columns(run: Run, levels: [Level]) -> Bool {
  [-1, 1].any(step => {
    var strips = run.strips, text = levels[run.start..run.end].flat_map(level => level.running_on)
    var index = if step < 0 { run.start - 1 } else { run.end }
    while levels.get(index) is some(level) {
      strips = merged(strips + level.cells.map(cell => cell.rect), run.size)
      if strips.size < 2 { break }

      text = merged(text + level.running_on, run.size)
      if strips.count(strip => text.any(rect => rect.gap_across(strip) < 0.0)) >= 2 { return true }
      index += step
    }

    false
  })
}

// The table takes the whole width of its column, so that it's ordered as a paragraph would be.
fn table_of(run: Run, levels: [Level], page_columns: [Column]) -> Block {
  own = levels[run.start..run.end]
  lines = own.map(level => Line(level.cells.flat_map(cell => cell.words)))
  first_strip = merged(lines.flat_map(line => line.words.map(word => word.rect)), run.size)[0]
  row_starts = List
    .filled_by(lines.size, index => Size(index))
    .filter(index => index == 0 or lines[index].rect.left <= first_strip.right)

  var rect = around(own.map(level => level.rect))
  if page_columns.last_where(column => column.holds(rect)) is some(column) {
    rect = Rect { ..rect.joined(column.rect), top: rect.top, bottom: rect.bottom }
  }

  Block.of_table(lines, row_starts, rect)
}
