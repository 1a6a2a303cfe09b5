// Puts a page's blocks in reading order, by cutting the page along its white space again and again.
part bands, sections

import ./blocks { Block, in_blocks, in_lines }
import ./clusters { is_grouping }
import ./geometry { Rect, around }
import ./measures { column_lines, column_share, header_gap, is_wide }

// What the order depends on, for the block at `index`. It's far cheaper to copy than the block.
data Tile {
  index: Size,
  rect: Rect,
  line_widths: Frozen<List<F64>>,
  is_heading: Bool,
  is_footer: Bool,
  is_trailing: Bool,  // it's below all of the paragraphs and headings, whether or not it's a footer
}

pub fn arrange(blocks: [Block], body_size: F64) -> List<Block> {
  claim every id: Size { in_blocks(result, id) == in_blocks(blocks, id) }

  text_end = end_of_text(blocks, body_size)
  tiles = List.filled_by(blocks.size, index => Tile {
    index,
    rect: blocks[index].rect,
    line_widths: Frozen.of(blocks[index].lines.map(line => line.rect.width())),
    is_heading: blocks[index].is_much_larger_than(body_size),
    is_footer: blocks[index].is_footer,
    is_trailing: blocks[index].rect.top >= text_end,
  })

  ordered = in_order(tiles, body_size)
  prove is_permutation(ordered, tiles)
  prove every tile in ordered { tile.index < blocks.size }

  prove every id: Size {
    ordered.sum(tile => in_tile(tile, blocks, id)) == in_blocks(blocks, id)
  } by {
    permutation_sum(ordered, tiles, tile => in_tile(tile, blocks, id))
  }

  ordered.map(tile => blocks[tile.index])
}

// Where the last paragraph or heading ends.
fn end_of_text(blocks: [Block], body_size: F64) -> F64 {
  var end = -F64.infinity()
  for block in blocks {
    if block.lines.size > 1 or block.is_much_larger_than(body_size) {
      end = max(end, block.rect.bottom)
    }
  }

  end
}

spec fn in_tile(tile: Tile, blocks: [Block], id: Size) -> Int {
  if blocks.get(tile.index) is some(block) { in_lines(block.lines, id) } else { 0 }
}

fn in_order(tiles: [Tile], body_size: F64) -> List<Tile> {
  claim every tile: Tile { result.count_of(tile) == tiles.count_of(tile) }

  if tiles.size <= 1 { return copy tiles }

  parts = first_cut(tiles, body_size)
  if parts.size == 1 {
    return tiles.sorted_by(tile => (tile.rect.top, tile.rect.left))
  }

  var ordered = List<Tile>()
  for index, each in parts {
    invariant is_grouping(parts[..index], ordered)

    ordered.append(in_order(each, body_size))
  }

  ordered
}

// Returns the largest parts that are read one after another, or just one if no white space runs all
// the way through.
fn first_cut(tiles: [Tile], body_size: F64) -> List<List<Tile>> {
  claim is_grouping(result, tiles)

  strips = split_into_strips(tiles)
  sections = join_into_sections(strips, body_size)
  if sections.size > 1 { return sections }

  // Columns come before strips, since paragraphs in two columns may happen to end level.
  columns = split_into_columns(tiles)
  if columns.size > 1 { columns } else { join_along_gutters(strips) }
}

fn split_into_strips(tiles: [Tile]) -> List<List<Tile>> {
  split_at_gaps(tiles, rect => (rect.top, rect.bottom))
}

fn split_into_columns(tiles: [Tile]) -> List<List<Tile>> {
  split_at_gaps(tiles, rect => (rect.left, rect.right))
}

fn split_at_gaps(tiles: [Tile], span_of: fn(Rect) -> (F64, F64)) -> List<List<Tile>> {
  claim is_grouping(result, tiles)

  sorted = tiles.sorted_by(each => span_of(each.rect).0)
  var parts = List<List<Tile>>(), covered_to = -F64.infinity()
  for index, tile in sorted {
    invariant is_grouping(parts, sorted[..index])

    (start, end) = span_of(tile.rect)
    if start >= covered_to { parts.push([]) }
    covered_to = max(covered_to, end)
    parts[parts.size - 1].push(tile)
  }

  parts
}

spec fn have_same_tiles(a: [List<Tile>], b: [List<Tile>]) -> Bool {
  every tile: Tile {
    a.sum(each => each.count_of(tile)) == b.sum(each => each.count_of(tile))
  }
}

// Something, such as a title, crosses every gutter. This gathers the strips on each side of it, so
// that their columns can be found. A strip with text in only one column goes with its neighbors.
fn join_along_gutters(strips: [List<Tile>]) -> List<List<Tile>> {
  claim have_same_tiles(result, strips)

  var parts = List<List<Tile>>()
  for index, strip in strips {
    invariant have_same_tiles(parts, strips[..index])

    var current = copy strip
    while parts.last() is some(above) and share_gutter(above, current) {
      invariant have_same_tiles(parts + [current], strips[..index + 1])

      current = above + current
      _ = parts.pop()
    }

    parts.push(current)
  }

  parts
}

fn share_gutter(above: [Tile], below: [Tile]) -> Bool {
  (has_gutter(above) or has_gutter(below)) and has_gutter(above + below)
}

fn has_gutter(tiles: [Tile]) -> Bool { split_into_columns(tiles).size > 1 }

fn extent(tiles: [Tile]) -> Rect { around(tiles.map(tile => tile.rect)) }
