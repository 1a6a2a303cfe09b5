// Finds a page's tables: lines that gutters part into strips, of which at most one is wide.
//
// Distances here are multiples of the size of the table's type.
part rows, runs

import ./blocks { Block, Cell, Line, in_blocks, in_cells, in_lines, in_words }
import ./columns { Column, Level, Spread, in_levels }
import ./geometry { Rect, around }
import ./measures { column_share, is_same_size, is_wide, paragraph_gap, slack, widest_space }

// The least between a table and the columns that it runs across, with a little under.
const least_band = 0.999

// Returns a block for each table. Their words may come from any of the page's blocks: the main
// text, the sidebars, and the footnotes and skipped text that are `set_aside`.
pub fn find(
  main: [Block],
  in_sidebars: [Block],
  set_aside: [Block],
  body_size: F64,
) -> List<Block> {
  // They have no word twice, and none that isn't on the page.
  claim every id: Size {
    in_blocks(result, id)
      <= in_blocks(main, id) + in_blocks(in_sidebars, id) + in_blocks(set_aside, id)
  }

  page_columns = columns.find(main, body_size)
  cells = cells_of(main, false, page_columns)
    + cells_of(in_sidebars, false, page_columns)
    + cells_of(set_aside, true, page_columns)
  var found = List<Block>()
  if columns.find_spread(page_columns, cells) is some(spread) {
    levels = spread.whole.levels(cells)
    found = tables_across(spread, levels)
  }

  // The widest come first, so that a quotation's edges don't cut a part out of a table.
  for column in page_columns.map(each => each.with_names(cells)) {
    levels = column.levels(cells_outside(cells, found))
    found.append(tables_within(column, levels, page_columns))
  }

  found
}

fn tables_across(spread: Spread, levels: [Level]) -> List<Block> {
  claim every id: Size { in_blocks(result, id) <= in_levels(levels, id) }

  runs = runs_across(spread, levels)
  proof runs_share_no_word(runs, levels)
  runs.map(run => table_of(run, levels, spread.whole))
}

fn tables_within(column: Column, levels: [Level], page_columns: [Column]) -> List<Block> {
  claim every id: Size { in_blocks(result, id) <= in_levels(levels, id) }

  runs = runs_in(levels, F64.infinity()).filter(
    run => not (is_between_columns(run, levels) or is_column_and_sidebar(run, levels, column))
  )
  proof runs_share_no_word(runs, levels)
  runs.map(
    run => table_of(run, levels, page_columns.last_where(each => run.is_within(each)) else column)
  )
}

proof fn runs_share_no_word(runs: [Run], levels: [Level]) {
  require are_apart(runs, levels.size)

  claim every id: Size {
    runs.sum(run => in_run(run, levels, id)) <= in_levels(levels, id)
  } by {
    runs_fit_before(runs, levels, levels.size, id)
  }
}

proof fn runs_fit_before(runs: [Run], levels: [Level], end: Int, id: Size) {
  require 0 <= end <= levels.size and are_apart(runs, end)

  claim runs.sum(run => in_run(run, levels, id)) <= in_levels(levels[..end], id)

  if runs.last() is some(last) {
    runs_fit_before(runs[..runs.size - 1], levels, last.start, id)
    prove in_levels(levels[..end], id)
      == in_levels(levels[..last.start], id)
        + in_run(last, levels, id)
        + in_levels(levels[last.end..end], id)
  }
}

fn cells_outside(cells: [Cell], tables: [Block]) -> List<Cell> {
  from cells

  claim every id: Size {
    in_cells(result, id) <= if in_blocks(tables, id) > 0 { 0 } else { in_cells(cells, id) }
  }

  taken = ids_in(tables)
  cells.filter(cell => cell.words.all(word => not taken.has(word.id)))
}

fn cells_of(parts: [Block], is_set_aside: Bool, page_columns: [Column]) -> List<Cell> {
  from parts

  claim every id: Size { in_cells(result, id) == in_blocks(parts, id) }

  var cells = List<Cell>()
  for block in parts {
    cells.append(
      block.cells(
        is_set_aside,
        (left, right) => page_columns.any(column => column.ends_between(left, right)),
      )
    )
  }

  cells
}

pub fn ids_in(tables: [Block]) -> Set<Size> {
  claim every id: Size { result.has(id) == (in_blocks(tables, id) > 0) }

  var ids = Set<Size>()
  for index, block in tables {
    for at, line in block.lines {
      invariant every id: Size {
        ids.has(id) == (in_blocks(tables[..index], id) + in_lines(block.lines[..at], id) > 0)
      }

      for place, word in line.words {
        invariant every id: Size {
          ids.has(id)
            == (in_blocks(tables[..index], id)
                + in_lines(block.lines[..at], id)
                + in_words(line.words[..place], id)
              > 0)
        }

        ids.add(word.id)
      }
    }
  }

  ids
}

// Bands of white space cut the page into slabs. A table may run across the columns only in slabs
// that have none of their text, though it may have a caption that's as wide as a line of theirs.
fn runs_across(spread: Spread, levels: [Level]) -> List<Run> {
  claim are_apart(result, levels.size)

  var clear = copy levels, start = 0
  for end in 1..=levels.size {
    if end < levels.size and not is_band_between(levels[end - 1], levels[end]) { continue }

    if levels[start..end].sum(level => level.cells.count(cell => spread.is_full_line(cell))) >= 2 {
      for edit level in clear[start..end] { level.size = none }
    }

    start = end
  }

  runs_in(clear, spread.least_line)
    .filter(run => levels[run.start..run.end].any(level => spread.is_crossed_by(level)))
}

fn is_band_between(above: Level, below: Level) -> Bool {
  above.rect.gap_down(below.rect) >= least_band * min(above.cells[0].size, below.cells[0].size)
}

// Whether a gutter goes on above or below the run, with a column of text on each side of it. Any
// width will do, since a line may stick out into it.
fn is_between_columns(run: Run, levels: [Level]) -> Bool {
  [-1, 1].any(step => {
    var text = levels[run.start..run.end].flat_map(level => level.running_on)
    var strips =
      merged(text + levels[run.start..run.end].flat_map(level => level.word_rects()), 0.0)
    var index = if step < 0 { run.start - 1 } else { run.end }
    while levels.get(index) is some(level) {
      strips = merged(strips + level.cells.map(cell => cell.rect), 0.0)
      if strips.size < 2 { break }

      text = merged(text + level.running_on, 0.0)
      if strips.count(strip => text.any(rect => rect.gap_across(strip) < 0.0)) >= 2 { return true }
      index += step
    }

    false
  })
}

// An abstract may run across a column and its sidebar, and show edges that hold them both. Then the
// first or the last strip is a stack of lines, and the real column beside it has more lines to
// itself than the abstract has.
fn is_column_and_sidebar(run: Run, levels: [Level], column: Column) -> Bool {
  [0, run.strips.size - 1].any(side => {
    strip = run.strips[side]
    cells = levels[run.start..run.end].flat_map(level => level.cells)
    stack = cells
        .filter(cell => cell.rect.gap_across(strip) < 0.0)
        .map(cell => cell.block)
        .filter(block => run.strips.all(each => (each.gap_across(block) < 0.0) == (each == strip)))
        .max_by(block => block.height())
      else return false
    if stack.height() < F64(least_lines) * run.size { return false }

    if side == 0 and may_be_names(stack, strip, cells, column) { return false }

    levels.count(level => is_text_clear_of(level, strip, column)) >= column.line_count
  })
}

// Speakers' names are stacked too, but only for a few quick turns, and those end short.
fn may_be_names(stack: Rect, strip: Rect, cells: [Cell], column: Column) -> Bool {
  beside = cells.filter(cell => cell.block != stack and cell.rect.gap_down(stack) < 0.0)
  full_width = column_share * (column.rect.right - strip.right)
  short = beside.count(cell => cell.rect.width() < full_width)
  2.0 * stack.height() < strip.height() or 4 * short > beside.size
}

// Whether it's only running text, in a paragraph that's at the far side of the column from `strip`.
fn is_text_clear_of(level: Level, strip: Rect, column: Column) -> Bool {
  [cell] = level.cells else return false
  is_at_edge =
    cell.block.left > strip.right or cell.block.left - column.rect.left <= slack * cell.size
  not level.running_on.is_empty()
    and cell.block.gap_across(strip) > 0.0
    and cell.rect.gap_down(strip) >= 0.0
    and is_at_edge
}
