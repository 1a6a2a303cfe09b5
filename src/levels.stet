// Gathers a column's cells into lines, and follows running text from one line to the next.
part of columns

// Lines this close are in one paragraph, even if they weren't put in one block.
const close_leading = 0.5

// A line that ends this far short of the next one ends its paragraph.
const longest_word = 6.0

// A line of a column: all of its cells that are level with each other, from left to right.
pub data Level {
  cells: List<Cell>,
  rect: Rect,
  size: F64?,                      // none if they're in several sizes, or stick out of the column
  is_claimed: Bool,                // it's all in lists, in footnotes or skipped
  running_on: List<Rect> = [],     // the cells whose text goes on below
  is_mid_paragraph: Bool = false,  // some text goes on from above
}

pub spec fn in_levels(levels: [Level], id: Size) -> Int {
  claim result >= 0

  levels.sum(level => in_cells(level.cells, id))
}

pub fn Level.word_rects(self) -> List<Rect> {
  @cells.flat_map(cell => cell.words.map(word => word.rect))
}

pub fn Level.is_running_text(self) -> Bool {
  @cells.size == 1 and (@is_mid_paragraph or not @running_on.is_empty())
}

// From the top down.
pub fn Column.levels(self, page: [Cell]) -> List<Level> {
  claim every id: Size { in_levels(result, id) <= in_cells(page, id) }

  inside = page.filter(cell => @touches(cell.rect))
  groups = clusters.by_level(inside, cell => cell.rect)
  prove every id: Size {
    groups.sum(group => in_cells(group, id)) == in_cells(inside, id)
  } by {
    clusters.sum_by_group(groups, inside, cell => in_words(cell.words, id))
  }

  var levels = List<Level>()
  for index, group in groups {
    invariant every id: Size {
      in_levels(levels, id) == groups[..index].sum(done => in_cells(done, id))
    }

    cells = group.sorted_by(cell => cell.rect.left)
    rect = around(cells.map(cell => cell.rect))
    is_regular = @holds(rect) and cells.all(cell => is_same_size(cell.size, cells[0].size))
    is_claimed = cells.all(cell => cell.is_item or cell.is_set_aside)
    levels.push(Level {
      cells,
      rect,
      size: if is_regular { cells[0].size } else { none },
      is_claimed,
    })

    link_to_text_above(edit levels)
  }

  levels
}

// Notes the text that goes on in the last level. It may come from further up than the level before,
// since the lines of two columns needn't be level.
fn link_to_text_above(edit levels: [Level]) {
  claim every id: Size { in_levels(levels, id) == in_levels(old levels, id) }

  last = levels.size - 1
  for cell in copy levels[last].cells {
    for index in reverse 0..last {
      if levels[index].rect.gap_down(cell.rect) > widest_leading * cell.size { break }

      uppers = levels[index].cells_over(cell)
      if uppers.is_empty() { continue }

      if uppers is [upper] and is_continued_by(upper, cell, levels[index]) {
        levels[index].running_on.push(upper.rect)
        if levels[index].is_claimed and levels[last].cells.size == 1 {
          levels[last].is_claimed = true
        }

        // With more cells, it's a table's first row, right under the end of a paragraph.
        if levels[last].cells.size <= levels[index].cells.size {
          for edit level in levels[index + 1..] { level.is_mid_paragraph = true }
        }
      }

      break
    }
  }
}

// A paragraph's last line may be too short to reach under its indented first.
fn Level.cells_over(self, lower: Cell) -> [Cell] {
  indent = if @cells.size == 1 { deepest_indent * lower.size } else { 0.0 }
  right = max(lower.rect.right, lower.rect.left + indent)
  rest = @cells[@cells.partition_point(cell => cell.rect.right <= lower.rect.left)..]
  rest[..rest.partition_point(cell => cell.rect.left < right)]
}

// Whether `cell` is the next line of the text of `upper`, which is in the level `above`.
fn is_continued_by(upper: Cell, cell: Cell, above: Level) -> Bool {
  indent = (upper.rect.left - cell.rect.left) / upper.size
  may_be_first_line = above.cells.size == 1 and not above.is_mid_paragraph
  is_in_line = indent.abs() <= slack
    or (may_be_first_line and 0.0 <= indent <= deepest_indent)
    or (upper.is_item and -deepest_indent <= indent <= 0.0)
  is_close =
    upper.block == cell.block or upper.rect.gap_down(cell.rect) <= close_leading * upper.size
  is_text = is_wide(upper.rect, upper.size) and is_same_size(upper.size, cell.size)
  is_full = cell.rect.right - upper.rect.right <= longest_word * upper.size
  is_text and is_full and is_in_line and is_close and not cell.is_item
}
