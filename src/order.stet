// Puts a page's blocks in reading order, by cutting the page along its white space again and again.
import ./blocks { Block, extent }
import ./geometry { Rect }

// White space this tall, right across the columns, means that they start afresh below it. Like the
// next, it's a multiple of the size of the body's type.
const section_gap = 3.0

// This much is enough to set off a header or a footer.
const header_gap = 1.5

// The result has the same blocks.
pub fn arrange(blocks: [Block], body_size: F64) -> List<Block> {
  if blocks.size <= 1 { return copy blocks }

  parts = first_cut(blocks, body_size)
  if parts.size == 1 {
    return blocks.sorted_by(block => (block.rect.top, block.rect.left))
  }

  parts.flat_map(each => arrange(each, body_size))
}

// Returns the largest parts that are read one after another, or just one if no white space runs all
// the way through.
fn first_cut(blocks: [Block], body_size: F64) -> List<List<Block>> {
  strips = split_into_strips(blocks)
  sections = join_into_sections(strips, body_size)
  if sections.size > 1 { return sections }

  // Columns come before strips, since paragraphs in two columns may happen to end level.
  columns = split_into_columns(blocks)
  if columns.size > 1 { columns } else { join_along_gutters(strips) }
}

fn split_into_strips(blocks: [Block]) -> List<List<Block>> {
  split_at_gaps(blocks, rect => (rect.top, rect.bottom))
}

fn split_into_columns(blocks: [Block]) -> List<List<Block>> {
  split_at_gaps(blocks, rect => (rect.left, rect.right))
}

fn split_at_gaps(blocks: [Block], span_of: fn(Rect) -> (F64, F64)) -> List<List<Block>> {
  var parts = List<List<Block>>(), covered_to = -F64.infinity()
  for block in take blocks.sorted_by(each => span_of(each.rect).0) {
    (start, end) = span_of(block.rect)
    if start >= covered_to { parts.push([]) }
    covered_to = max(covered_to, end)
    parts[parts.size - 1].push(block)
  }

  parts
}

fn join_into_sections(strips: [List<Block>], body_size: F64) -> List<List<Block>> {
  var sections: List<List<Block>> = [strips[0]]
  for index in 1..strips.size {
    above = strips[index - 1]
    below = strips[index]
    gap = extent(above).gap_down(extent(below)) / body_size
    is_at_header_or_footer = (index == 1 and is_small_single_lines(above, body_size))
      or (index == strips.size - 1 and is_small_single_lines(below, body_size))
    is_break = (gap >= header_gap and is_at_header_or_footer)
      or (gap >= section_gap and not is_picture_in_column(above, below, body_size))
    if is_break { sections.push([]) }
    sections[sections.size - 1].extend(below)
  }

  sections
}

// Where only one column has text on the other side of a gap, and that isn't a heading, the gap is
// likely to be a picture.
fn is_picture_in_column(above: [Block], below: [Block], body_size: F64) -> Bool {
  not (has_gutter(above) and has_gutter(below))
    and below.any(block => not block.is_larger_than(body_size))
}

fn is_small_single_lines(strip: [Block], body_size: F64) -> Bool {
  strip.all(block => block.lines.size == 1 and not block.is_larger_than(body_size))
}

// Something, such as a title, crosses every gutter. This gathers the strips on each side of it, so
// that their columns can be found. A strip with text in only one column goes with its neighbors.
fn join_along_gutters(strips: [List<Block>]) -> List<List<Block>> {
  var parts = List<List<Block>>()
  for strip in strips {
    var current = copy strip
    while parts.last() is some(above) and share_gutter(above, current) {
      current = above + current
      _ = parts.pop()
    }

    parts.push(current)
  }

  parts
}

fn share_gutter(above: [Block], below: [Block]) -> Bool {
  (has_gutter(above) or has_gutter(below)) and has_gutter(above + below)
}

fn has_gutter(blocks: [Block]) -> Bool { split_into_columns(blocks).size > 1 }
