// Finds the text that's repeated in the same margin on most pages, or on most of the even or the
// odd ones, such as a running head or the page's number.
import unicode
import ./blocks { Block, extent }
import ./geometry { Rect, median }

// The file doesn't give the paper's size, so a margin is the outer part of a page's text: this
// share of it, or `least_margin` times the size of the body's type if that's more.
const margin_share = 0.15
const least_margin = 4.0

// How far, in sizes of the body's type, a repeat may be from where it usually is, as in a scan.
const drift = 3.0

pub data Page { number: Size, blocks: List<Block> }

// Positions in the list of pages, and in that page's blocks.
pub data BlockId { page: Size, block: Size }

type Side = top | bottom | left | right

// What stays the same from page to page. If `number_offset` isn't none, `text` leaves out a number
// that's this much more than the page's.
data Pattern { side: Side, text: Text, number_offset: Int? }

// `depth` is how far down or across the page it is, whichever leads into its margin.
data Sighting { id: BlockId, depth: F64 }

// The pages that text may be repeated on. It has to be on more than half of them, and on at least
// `least_repeats`.
table Series | least_repeats: Int {
  every_page | 2
  even_pages | 3
  odd_pages  | 3
}

fn Series.has(self, page: Page) -> Bool {
  match self {
    :every_page => true
    :even_pages => page.number % 2 == 0
    :odd_pages => page.number % 2 == 1
  }
}

pub fn find_repeated(pages: [Page], body_size: F64) -> Set<BlockId> {
  var sightings = Map<Pattern, List<Sighting>>()
  for page_index, page in pages {
    for (block_index, side) in blocks_in_margins(page.blocks, body_size) {
      block = page.blocks[block_index]
      sighting = Sighting {
        id: BlockId { page: page_index, block: block_index },
        depth: if side is :top | :bottom { block.rect.top } else { block.rect.left },
      }

      for pattern in take patterns_of(block, side, page.number, body_size) {
        sightings.get_or_insert(pattern, []).push(sighting)
      }
    }
  }

  var repeated = Set<BlockId>()
  for series in Series.all {
    total = pages.count(page => series.has(page))
    for _, group in sightings {
      in_series = group.filter(sighting => series.has(pages[sighting.id.page]))
      if in_series.size < series.least_repeats { continue }

      usual_depth = median(in_series.map(sighting => sighting.depth))
      in_place = group.filter(sighting => (sighting.depth - usual_depth).abs() <= drift * body_size)
      count =
        Set.of(in_place.map(sighting => sighting.id.page)).count(index => series.has(pages[index]))
      if count >= series.least_repeats and 2 * count > total {
        repeated.extend(in_place.map(sighting => sighting.id))
      }
    }
  }

  repeated
}

// A block is in a margin if it's near that edge, and clear of all that isn't near an edge. One in a
// corner is in two.
fn blocks_in_margins(page: [Block], body_size: F64) -> List<(Size, Side)> {
  whole = extent(page)
  across = max(margin_share * whole.width(), least_margin * body_size)
  down = max(margin_share * whole.height(), least_margin * body_size)
  middle = Rect {
    left: whole.left + across,
    top: whole.top + down,
    right: whole.right - across,
    bottom: whole.bottom - down,
  }

  body = page
    .map(block => block.rect)
    .filter(rect => not Side.all.any(side => is_beyond(rect, middle, side)))
  text_area: Rect? = if body.is_empty() { none } else { geometry.around(body) }

  var found = List<(Size, Side)>()
  for index, block in page {
    for side in Side.all {
      is_among_text = text_area is some(area) and not is_beyond(block.rect, area, side)
      if is_beyond(block.rect, middle, side) and not is_among_text { found.push((index, side)) }
    }
  }

  found
}

fn is_beyond(rect: Rect, area: Rect, side: Side) -> Bool {
  match side {
    :top => rect.bottom <= area.top
    :bottom => rect.top >= area.bottom
    :left => rect.right <= area.left
    :right => rect.left >= area.right
  }
}

// The block's exact text, and its text with each number in turn taken as the page's.
fn patterns_of(block: Block, side: Side, page_number: Size, body_size: F64) -> List<Pattern> {
  text = unicode.lower(block.text())
  var patterns: List<Pattern> = [Pattern { side, text, number_offset: none }]

  // A heading such as "Exercise 3" may count along with the pages.
  is_heading = block.is_larger_than(body_size) and text.chars.any(char => unicode.is_letter(char))
  if is_heading { return patterns }

  runs = text.bytes.chunks_by(byte => byte.is_digit())
  var start = 0
  for run in runs {
    end = start + run.size
    if run.parse_digits(10) is some(digits) and Size.of(digits) is some(number) {
      rest = "{text[..start]}#{text[end..]}"
      patterns.push(Pattern { side, text: rest, number_offset: number - page_number })
    }

    start = end
  }

  patterns
}
