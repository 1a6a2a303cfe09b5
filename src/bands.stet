// Tells whether a band of white space across the columns is a picture in each of them.
part of order

// Pictures come with the index of the tile that each column goes on with.
type Band = pictures(List<Size>) | new_article | other

// `above` goes back to where the columns last started afresh, and `below` is the strips that
// follow.
fn band_between(above: [Tile], below: [List<Tile>], body_size: F64) -> Band {
  var stacks = List<Stack>()
  upper = until_crossed(above.sorted_by(tile => -tile.rect.bottom), edit stacks, body_size)
  if stacks.size < 2 { return :other }

  // Single lines at the very end don't show that the columns go on.
  text_below = below.flat_map(strip => strip.filter(tile => not tile.is_trailing))
  lower = until_crossed(text_below, edit stacks, body_size)
  full = stacks.filter(stack => stack.has_full_lines(upper, body_size))
  firsts = stacks.filter_map(stack => lower.first_where(tile => stack.overlaps(tile))?.index)

  // The other columns may have ended. But a line by itself may belong to text across them below.
  has_columns_below = firsts.size >= 2 or lower.any(tile => tile.is_paragraph_or_small_print())
  if full.size < 2 or not has_columns_below { return :other }

  first_column = stacks
      .filter(stack => is_wide(stack.rect, body_size))
      .min_by(stack => stack.rect.left)
    else panic("a column is wide")

  // A heading may hang to the left of its column.
  match lower.first_where(tile => tile.rect.left < first_column.rect.right) {
    some(next) if next.is_heading => if below[0].has(next) { :new_article } else { :other }
    else => :pictures(firsts)
  }
}

// Unlike `Block.is_body_paragraph`, this counts several lines in small type, such as a caption.
fn Tile.is_paragraph_or_small_print(self) -> Bool { @line_widths.size > 1 and not @is_heading }

// Tiles that are one above another, with white space down both sides. `width` is the widest one's.
data Stack { rect: Rect, width: F64, line_count: Int }

fn Stack.overlaps(self, tile: Tile) -> Bool { @rect.gap_across(tile.rect) < 0.0 }

fn Stack.may_be_column(self, body_size: F64) -> Bool {
  @line_count >= column_lines and is_wide(@rect, body_size)
}

// Whether enough of the lines of `tiles` are in it, and nearly as wide as it is.
fn Stack.has_full_lines(self, tiles: [Tile], body_size: F64) -> Bool {
  count = tiles
    .filter(tile => @overlaps(tile))
    .sum(tile => tile.line_widths.count(width => width >= column_share * @width))
  count >= column_lines and @may_be_column(body_size)
}

// Adds tiles to the stacks until one crosses the gutter beside a column, and returns those that it
// added. Other gaps, such as the one before an equation's number, are just closed.
fn until_crossed(tiles: [Tile], edit stacks: List<Stack>, body_size: F64) -> List<Tile> {
  for index, tile in tiles {
    joined = stacks.filter(stack => stack.overlaps(tile))
    is_crossing = joined.count(stack => is_wide(stack.rect, body_size)) >= 2
      and joined.any(stack => stack.may_be_column(body_size))
    if is_crossing { return copy tiles[..index] }

    var whole = Stack {
      rect: tile.rect,
      width: tile.rect.width(),
      line_count: tile.line_widths.size,
    }

    for stack in joined {
      whole.rect = whole.rect.joined(stack.rect)
      whole.width = max(whole.width, stack.width)
      whole.line_count += stack.line_count
    }

    stacks.retain(stack => not stack.overlaps(tile))
    stacks.push(whole)
  }

  copy tiles
}
