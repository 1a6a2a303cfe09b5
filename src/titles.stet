// Finds a page's title. A short one crosses no gutter, so white space alone would put it in a
// column.
import ./blocks { Block, extent, in_blocks, in_stacks }
import ./geometry { Rect }
import ./measures { alignment, column_lines, column_share, deepest_indent, is_smaller }

// Cuts the main text into parts that are read one after another. Each block of a title is a part by
// itself. `page` is the outlines of all the page's blocks, with its sidebars and skipped text.
pub fn cut_around(take main: List<Block>, page: [Rect], body_size: F64) -> List<List<Block>> {
  claim every id: Size { in_stacks(result, id) == in_blocks(old main, id) }

  tops = find(main, page, body_size).map(title => title.top)
  var parts = List.filled(2 * tops.size + 1, List<Block>())
  for index, block in take main {
    invariant every id: Size { in_stacks(parts, id) == in_blocks((old main)[..index], id) }

    above = tops.partition_point(top => top < block.rect.top)
    is_title = tops.get(above) == some(block.rect.top)
    parts[2 * above + if is_title { 1 } else { 0 }].push(block)
  }

  parts
}

// Returns the outlines of the title's blocks, from the top down.
pub fn find(main: [Block], page: [Rect], body_size: F64) -> List<Rect> {
  if main.is_empty() { return [] }

  text = extent(main)
  middles = [text.middle_across(), geometry.around(page).middle_across()]
  column = main.max_by(block => if is_narrow(block, text) { block.lines.size } else { 0 })
    else panic("there's a block")

  var titles = List<Rect>(), lines_in_columns = 0
  for index in main.sorted_indexes((a, b) => a.rect.top < b.rect.top) {
    block = main[index]
    if is_smaller(body_size, block.size) {
      is_centered = middles.any(middle => (block.rect.middle_across() - middle).abs() <= body_size)
      is_title = is_centered
        and is_alone(block.rect, page, body_size)
        and not (is_narrow(block, text) and is_in_column(block.rect, main, body_size))
      if is_title { titles.push(block.rect) }
    } else if is_narrow(block, text) and is_set_like(block, column) {
      lines_in_columns += block.lines.size
      if lines_in_columns >= column_lines { break }
    }
  }

  titles
}

// Whether there's room for another column beside it.
fn is_narrow(block: Block, text: Rect) -> Bool { block.rect.width() <= text.width() / 2.0 }

fn is_set_like(block: Block, column: Block) -> Bool {
  block.rect.width() >= column_share * column.rect.width()
    and not block.is_smaller_than(column.size)
}

// A column's heading may be at the middle of the page by chance. But it's flush with the text below
// it, and with the text above too, unless that's indented.
fn is_in_column(heading: Rect, main: [Block], body_size: F64) -> Bool {
  text = main.filter_map(block => if is_smaller(body_size, block.size) { none } else { block.rect })
  is_flush_below = text.any(
    rect => rect.top > heading.top and (rect.left - heading.left).abs() <= alignment * body_size
  )
  is_flush_below
    and text.any(
      rect => rect.top < heading.top
        and -alignment <= (rect.left - heading.left) / body_size <= deepest_indent
    )
}

// Whether it's the only one of `page` at its level. A slight overlap doesn't count.
fn is_alone(rect: Rect, page: [Rect], body_size: F64) -> Bool {
  page.count(other => other.is_level_with(rect) or -other.gap_down(rect) >= body_size / 2.0) == 1
}
