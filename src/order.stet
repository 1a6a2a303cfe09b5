// Puts a page's blocks in reading order, by cutting the page along its white space again and again.
part bands

import ./blocks { Block, in_blocks, in_lines }
import ./clusters { is_grouping }
import ./geometry { Rect, around }
import ./measures { column_lines, column_share, header_gap, is_wide }

// White space this tall, right across the columns, is either pictures or a fresh start. It's a
// multiple of the size of the body's type.
const section_gap = 3.0

// What the order depends on, for the block at `index`. It's far cheaper to copy than the block.
// It `is_at_foot` if it's below all of the page's paragraphs and headings, as a footer is.
data Tile {
  index: Size,
  rect: Rect,
  line_widths: Frozen<List<F64>>,
  is_heading: Bool,
  is_at_foot: Bool,
  is_footer: Bool,
}

pub fn arrange(blocks: [Block], body_size: F64) -> List<Block> {
  claim every id: Size { in_blocks(result, id) == in_blocks(blocks, id) }

  foot = foot_of_text(blocks, body_size)
  tiles = List.filled_by(blocks.size, index => Tile {
    index,
    rect: blocks[index].rect,
    line_widths: Frozen.of(blocks[index].lines.map(line => line.rect.width())),
    is_heading: blocks[index].is_much_larger_than(body_size),
    is_at_foot: blocks[index].rect.top >= foot,
    is_footer: blocks[index].is_footer,
  })

  ordered = in_order(tiles, body_size)
  prove is_permutation(ordered, tiles)
  prove every tile in ordered { tile.index < blocks.size }

  prove every id: Size {
    ordered.sum(tile => in_tile(tile, blocks, id)) == in_blocks(blocks, id)
  } by {
    permutation_sum(ordered, tiles, tile => in_tile(tile, blocks, id))
  }

  ordered.map(tile => blocks[tile.index])
}

// Where the last paragraph or heading ends.
fn foot_of_text(blocks: [Block], body_size: F64) -> F64 {
  var foot = -F64.infinity()
  for block in blocks {
    if block.lines.size > 1 or block.is_much_larger_than(body_size) {
      foot = max(foot, block.rect.bottom)
    }
  }

  foot
}

spec fn in_tile(tile: Tile, blocks: [Block], id: Size) -> Int {
  if blocks.get(tile.index) is some(block) { in_lines(block.lines, id) } else { 0 }
}

fn in_order(tiles: [Tile], body_size: F64) -> List<Tile> {
  claim every tile: Tile { result.count_of(tile) == tiles.count_of(tile) }

  if tiles.size <= 1 { return copy tiles }

  parts = first_cut(tiles, body_size)
  if parts.size == 1 {
    return tiles.sorted_by(tile => (tile.rect.top, tile.rect.left))
  }

  var ordered = List<Tile>()
  for index, each in parts {
    invariant is_grouping(parts[..index], ordered)

    ordered.append(in_order(each, body_size))
  }

  ordered
}

// Returns the largest parts that are read one after another, or just one if no white space runs all
// the way through.
fn first_cut(tiles: [Tile], body_size: F64) -> List<List<Tile>> {
  claim is_grouping(result, tiles)

  strips = split_into_strips(tiles)
  sections = join_into_sections(strips, body_size)
  if sections.size > 1 { return sections }

  // Columns come before strips, since paragraphs in two columns may happen to end level.
  columns = split_into_columns(tiles)
  if columns.size > 1 { columns } else { join_along_gutters(strips) }
}

fn split_into_strips(tiles: [Tile]) -> List<List<Tile>> {
  split_at_gaps(tiles, rect => (rect.top, rect.bottom))
}

fn split_into_columns(tiles: [Tile]) -> List<List<Tile>> {
  split_at_gaps(tiles, rect => (rect.left, rect.right))
}

fn split_at_gaps(tiles: [Tile], span_of: fn(Rect) -> (F64, F64)) -> List<List<Tile>> {
  claim is_grouping(result, tiles)

  sorted = tiles.sorted_by(each => span_of(each.rect).0)
  var parts = List<List<Tile>>(), covered_to = -F64.infinity()
  for index, tile in sorted {
    invariant is_grouping(parts, sorted[..index])

    (start, end) = span_of(tile.rect)
    if start >= covered_to { parts.push([]) }
    covered_to = max(covered_to, end)
    parts[parts.size - 1].push(tile)
  }

  parts
}

spec fn have_same_tiles(a: [List<Tile>], b: [List<Tile>]) -> Bool {
  every tile: Tile {
    a.sum(each => each.count_of(tile)) == b.sum(each => each.count_of(tile))
  }
}

fn join_into_sections(strips: [List<Tile>], body_size: F64) -> List<List<Tile>> {
  claim have_same_tiles(result, strips)

  var sections: List<List<Tile>> = [strips[0]], below_pictures = Set<Size>()
  for index in 1..strips.size {
    invariant have_same_tiles(sections, strips[..index])

    above = strips[index - 1]
    below = strips[index]
    gap = extent(above).gap_down(extent(below)) / body_size
    band = if gap >= section_gap {
      band_between(sections[sections.size - 1], strips[index..], body_size)
    } else {
      Band.other
    }

    if band is :pictures(firsts) { below_pictures.extend(firsts) }

    // Pictures needn't end level, so a column may go on several strips below their band.
    goes_on = below.any(tile => below_pictures.has(tile.index))
    is_at_header_or_footer = (index == 1 and is_small_single_lines(above))
      or (index == strips.size - 1 and is_small_single_lines(below))
    is_footer = below[0].is_footer and is_small_single_lines(below)
    is_break = (gap >= header_gap and is_at_header_or_footer)
      or (gap >= section_gap and (is_footer or not is_picture_in_column(above, below)))
    if band is :new_article or (is_break and not goes_on) { sections.push([]) }
    sections[sections.size - 1].extend(below)
  }

  sections
}

// Where only one column has text on the other side of a gap, and that isn't a heading, the gap is
// likely to be a picture.
fn is_picture_in_column(above: [Tile], below: [Tile]) -> Bool {
  not (has_gutter(above) and has_gutter(below)) and below.any(tile => not tile.is_heading)
}

fn is_small_single_lines(strip: [Tile]) -> Bool {
  strip.all(tile => tile.line_widths.size == 1 and not tile.is_heading)
}

// Something, such as a title, crosses every gutter. This gathers the strips on each side of it, so
// that their columns can be found. A strip with text in only one column goes with its neighbors.
fn join_along_gutters(strips: [List<Tile>]) -> List<List<Tile>> {
  claim have_same_tiles(result, strips)

  var parts = List<List<Tile>>()
  for index, strip in strips {
    invariant have_same_tiles(parts, strips[..index])

    var current = copy strip
    while parts.last() is some(above) and share_gutter(above, current) {
      invariant have_same_tiles(parts + [current], strips[..index + 1])

      current = above + current
      _ = parts.pop()
    }

    parts.push(current)
  }

  parts
}

fn share_gutter(above: [Tile], below: [Tile]) -> Bool {
  (has_gutter(above) or has_gutter(below)) and has_gutter(above + below)
}

fn has_gutter(tiles: [Tile]) -> Bool { split_into_columns(tiles).size > 1 }

fn extent(tiles: [Tile]) -> Rect { around(tiles.map(tile => tile.rect)) }
