// Finds a page's sidebars: text beside a column, where there isn't room for another column, and
// text that two columns wrap around.
//
// It's the room that counts, and not the text's own width, since a heading or a list in an ordinary
// column is narrow too.
import ./blocks { Block, extent, in_blocks, in_lines, in_stacks }
import ./clusters
import ./geometry { Rect, median }
import ./measures { column_share, is_too_narrow_for_column }

// The most white space between two blocks of one sidebar, in sizes of the body's type.
const sidebar_reach = 2.5

// A block, and what it could be.
data Candidate { block: Block, is_squeezed: Bool, is_inset: Bool, may_join: Bool }

spec fn in_candidates(candidates: [Candidate], id: Size) -> Int {
  candidates.sum(each => in_lines(each.block.lines, id))
}

// Takes the sidebars out of `page`. Neither result is in reading order. `usual_extent` is what a
// typical page's text covers, which shows the room that this one may have left unused.
pub fn take_from(edit page: List<Block>, usual_extent: Rect, body_size: F64) -> List<List<Block>> {
  claim every id: Size {
    in_blocks(page, id) + in_stacks(result, id) == in_blocks(old page, id)
  }

  prose = page.filter(
    block => block.is_body_paragraph(body_size) and not is_inset_in(block.rect, page, body_size)
  )
  if prose.is_empty() { return [] }

  whole = extent(page).joined(usual_extent)
  column_width = median(prose.flat_map(block => block.words().map(_ => block.rect.width())))
  candidates = page.map(block => {
    is_narrow = block.rect.width() < column_share * column_width and not block.is_table()
    is_squeezed = is_narrow and is_squeezed_in(block.rect, prose, whole, column_width, body_size)
    is_inset = is_inset_in(block.rect, page, body_size) and not block.is_table()

    // A sidebar in small type may carry on below the text beside it.
    Candidate {
      block,
      is_squeezed,
      is_inset,
      may_join: is_squeezed or is_inset or (is_narrow and block.is_smaller_than(body_size)),
    }
  })

  stacks = clusters.gather(
    candidates,
    each => each.block.rect,
    _ => sidebar_reach * body_size,
    (a, b) => a.may_join and b.may_join and a.block.rect.gap_across(b.block.rect) < 0.0,
  )

  prove every id: Size {
    stacks.sum(stack => in_candidates(stack, id)) == in_blocks(page, id)
  } by {
    clusters.sum_by_group(stacks, candidates, each => in_lines(each.block.lines, id))
  }

  var found = List<List<Block>>()
  page.clear()
  for index, stack in stacks {
    invariant every id: Size {
      in_blocks(page, id) + in_stacks(found, id)
        == stacks[..index].sum(done => in_candidates(done, id))
    }

    members = stack.map(each => each.block)
    is_beside = stack.any(each => each.is_squeezed) and is_long_enough(members, body_size)
    if is_beside or stack.any(each => each.is_inset) {
      found.push(members)
    } else {
      page.append(members)
    }
  }

  found
}

// Whether the prose beside `rect`, and the edges of the page's text, leave it little room.
fn is_squeezed_in(
  rect: Rect,
  prose: [Block],
  whole: Rect,
  column_width: F64,
  body_size: F64,
) -> Bool {
  var left = whole.left, right = whole.right, widest_neighbor = 0.0
  for block in prose {
    beside = part_beside(block, rect, body_size) else continue
    if beside.right <= rect.left {
      left = max(left, beside.right)
    } else {
      right = min(right, beside.left)
    }

    widest_neighbor = max(widest_neighbor, block.rect.width())
  }

  right - left < column_share * min(widest_neighbor, column_width)
}

// Whether `rect` lies across a gutter, and the columns go on down both sides of it. However wide or
// short it is, it has no place in their order.
fn is_inset_in(rect: Rect, page: [Block], body_size: F64) -> Bool {
  var columns = List<Rect>()
  for block in page {
    if is_too_narrow_for_column(block.rect, body_size) { continue }

    is_close = block.rect.gap_across(rect) < 0.0
      and block.rect.top < rect.bottom
      and block.rect.gap_down(rect) <= sidebar_reach * body_size
    if is_close and goes_on_beside(block.rect, rect, page) { columns.push(block.rect) }
  }

  columns.any(left => columns.any(right => left.right < right.left))
}

// Whether a line between the edges of `column` is level with `rect`, and clear of it.
fn goes_on_beside(column: Rect, rect: Rect, page: [Block]) -> Bool {
  page.any(
    block => block.rect.gap_down(rect) < 0.0
      and block.lines.any(
        line => line.rect.gap_down(rect) < 0.0
          and line.rect.gap_across(rect) > 0.0
          and line.rect.gap_across(column) < 0.0
      )
  )
}

// That's all of the block, unless its lines wrap around `rect`.
fn part_beside(block: Block, rect: Rect, body_size: F64) -> Rect? {
  if block.rect.gap_down(rect) > sidebar_reach * body_size { return none }
  if block.rect.gap_across(rect) >= 0.0 { return block.rect }

  level = block.lines.map(line => line.rect).filter(line => line.gap_down(rect) < 0.0)
  if level.is_empty() or level.any(line => line.gap_across(rect) < 0.0) { return none }
  geometry.around(level)
}

// A line or two is more likely to be the end of the main text, or a heading that hangs beside it.
fn is_long_enough(stack: [Block], body_size: F64) -> Bool {
  if stack.all(block => block.is_smaller_than(body_size)) {
    stack.sum(block => block.words().size) >= 3
  } else {
    stack.sum(block => block.lines.size) >= 3
  }
}
