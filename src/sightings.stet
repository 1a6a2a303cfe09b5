// Lists the text that's in each page's margins, in a form that can be compared from page to page.
part of margins

import unicode

// The file doesn't give the paper's size, so a margin is the outer part of a page's text: this
// share of it, or `least_margin` times the size of the body's type if that's more.
const margin_share = 0.15
const least_margin = 4.0

type Side = top | bottom | left | right

// What stays the same from page to page. If `number_offset` isn't none, `text` leaves out a number
// that's this much more than the page's. It's frozen so that grouping the sightings doesn't copy
// it.
data Pattern { side: Side, text: Frozen<Text>, number_offset: Int? }

// `depth` is how far down or across the page it is, whichever leads into its margin.
data Sighting { id: BlockId, pattern: Pattern, depth: F64 }

// Each block that's in a margin, once for each of its patterns.
fn sightings_in(pages: [Page], body_size: F64) -> List<Sighting> {
  claim every sighting in result {
    pages.get(sighting.id.page) is some(page)
      and page.blocks.get(sighting.id.block) is some(block)
      and blocks_in_margins(page.blocks, body_size).has((sighting.id.block, sighting.pattern.side))
      and patterns_of(block, sighting.pattern.side, page.number, body_size).has(sighting.pattern)
  }

  claim every page_index, page in pages {
    every found in blocks_in_margins(page.blocks, body_size) {
      every pattern in patterns_of(page.blocks[found.0], found.1, page.number, body_size) {
        any sighting in result {
          sighting.id.page == page_index
            and sighting.id.block == found.0
            and sighting.pattern == pattern
        }
      }
    }
  }

  var sightings = List<Sighting>()
  for page_index, page in pages {
    for (block_index, side) in blocks_in_margins(page.blocks, body_size) {
      block = page.blocks[block_index]
      id = BlockId { page: page_index, block: block_index }
      depth = if side is :top | :bottom { block.rect.top } else { block.rect.left }
      for pattern in take patterns_of(block, side, page.number, body_size) {
        sightings.push(Sighting { id, pattern, depth })
      }
    }
  }

  sightings
}

// A block is in a margin if it's near that edge, and clear of all that isn't near an edge. One in a
// corner is in two.
fn blocks_in_margins(page: [Block], body_size: F64) -> List<(Size, Side)> {
  claim every found in result {
    found.0 < page.size and is_near_edge(page[found.0].rect, extent(page), found.1, body_size)
  }

  whole = extent(page)
  across = max(margin_share * whole.width(), least_margin * body_size)
  down = max(margin_share * whole.height(), least_margin * body_size)
  middle = Rect {
    left: whole.left + across,
    top: whole.top + down,
    right: whole.right - across,
    bottom: whole.bottom - down,
  }

  body = page
    .map(block => block.rect)
    .filter(rect => not Side.all.any(side => is_beyond(rect, middle, side)))
  text_area: Rect? = if body.is_empty() { none } else { geometry.around(body) }

  var found = List<(Size, Side)>()
  for index, block in page {
    for side in Side.all {
      is_among_text = text_area is some(area) and not is_beyond(block.rect, area, side)
      if is_beyond(block.rect, middle, side) and not is_among_text { found.push((index, side)) }
    }
  }

  found
}

// Whether it's all in the outer 15% of the page's text, or four times the size of the type.
spec fn is_near_edge(rect: Rect, text: Rect, side: Side, body_size: F64) -> Bool {
  across = max(0.15 * text.width(), 4.0 * body_size)
  down = max(0.15 * text.height(), 4.0 * body_size)
  match side {
    :top => rect.bottom <= text.top + down
    :bottom => rect.top >= text.bottom - down
    :left => rect.right <= text.left + across
    :right => rect.left >= text.right - across
  }
}

fn is_beyond(rect: Rect, area: Rect, side: Side) -> Bool {
  match side {
    :top => rect.bottom <= area.top
    :bottom => rect.top >= area.bottom
    :left => rect.right <= area.left
    :right => rect.left >= area.right
  }
}

// The block's exact text, and its text with each number in turn taken as the page's.
fn patterns_of(block: Block, side: Side, page_number: Size, body_size: F64) -> List<Pattern> {
  claim every pattern in result { pattern.side == side }
  claim result.first()
    == Pattern { side, text: Frozen.of(unicode.lower(block.text())), number_offset: none }

  text = unicode.lower(block.text())
  var patterns: List<Pattern> = [Pattern { side, text: Frozen.of(text), number_offset: none }]

  // A heading such as "Exercise 3" may count along with the pages.
  is_heading = block.is_larger_than(body_size) and text.chars.any(char => unicode.is_letter(char))
  if is_heading { return patterns }

  runs = text.bytes.chunks_by(byte => byte.is_digit())
  var start = 0
  for run in runs {
    end = start + run.size
    if run.parse_digits(10) is some(digits) and Size.of(digits) is some(number) {
      rest = "{text[..start]}#{text[end..]}"
      patterns.push(Pattern { side, text: Frozen.of(rest), number_offset: number - page_number })
    }

    start = end
  }

  patterns
}
