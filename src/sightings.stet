// Lists the text that's in each page's margins, in a form that can be compared from page to page.
part of margins

import unicode
import ./numerals

type Side = top | bottom | left | right

// A pattern's text may leave out a number that's the page's own. That's either a fixed amount more
// than the page's number in the file, or one that counts on from a neighbor's.
type Numbering = exact | offset(Int) | counting_on

// What stays the same from page to page. `text` is frozen so that grouping the sightings doesn't
// copy it.
data Pattern { side: Side, text: Frozen<Text>, numbering: Numbering }

// `depth` is how far down or across the page it is, whichever leads into its margin.
data Sighting { id: BlockId, pattern: Pattern, depth: F64 }

// Each block that's in a margin, once for each of its patterns.
fn sightings_in(pages: [Page], body_size: F64) -> List<Sighting> {
  spec plain = sightings_page_by_page(pages, body_size)
  claim every sighting in plain {
    any each in result { identical(each, sighting) }
  }

  claim every sighting in result {
    any each in plain {
      identical(sighting, each) or identical(sighting, each.counting_on())
    }
  }

  seen = sightings_page_by_page(pages, body_size)
  folios = Set.of(seen.filter_map(sighting => folio_of(sighting, pages)))
  counting = seen.filter(
    sighting => folio_of(sighting, pages) is some(folio) and counts_on(folio, folios, pages)
  )
  seen + counting.map(sighting => sighting.counting_on())
}

fn Sighting.counting_on(self) -> Sighting {
  Sighting { ..self, pattern: Pattern { ..@pattern, numbering: :counting_on } }
}

// A number in the top or the bottom margin, and the text around it. `page` is a position in the
// list of pages.
data Folio { side: Side, text: Frozen<Text>, page: Int, number: Int }

fn folio_of(sighting: Sighting, pages: [Page]) -> Folio? {
  Pattern { side, text, numbering } = sighting.pattern
  :offset(offset) = numbering else return none
  if side is :left | :right { return none }
  Folio { side, text, page: sighting.id.page, number: pages[sighting.id.page].number + offset }
}

// Where the file's own numbers jump, a number that jumps with them counts on too.
fn counts_on(folio: Folio, folios: Set<Folio>, pages: [Page]) -> Bool {
  [-2, -1, 1, 2].any(distance => {
    page = folio.page + distance
    neighbor = pages.get(page) else return false
    steps = [distance.sign(), 2 * distance.sign(), neighbor.number - pages[folio.page].number]
    steps.any(step => folios.has(Folio { ..folio, page, number: folio.number + step }))
  })
}

// The sightings that can be made without looking at another page.
fn sightings_page_by_page(pages: [Page], body_size: F64) -> List<Sighting> {
  claim every sighting in result {
    pages.get(sighting.id.page) is some(page)
      and page.blocks.get(sighting.id.block) is some(block)
      and blocks_in_margins(page.blocks, body_size).has((sighting.id.block, sighting.pattern.side))
      and patterns_of(block, sighting.pattern.side, page.number, body_size).has(sighting.pattern)
  }

  claim every page_index, page in pages {
    every found in blocks_in_margins(page.blocks, body_size) {
      every pattern in patterns_of(page.blocks[found.0], found.1, page.number, body_size) {
        any sighting in result {
          sighting.id.page == page_index
            and sighting.id.block == found.0
            and sighting.pattern == pattern
        }
      }
    }
  }

  var sightings = List<Sighting>()
  for page_index, page in pages {
    for (block_index, side) in blocks_in_margins(page.blocks, body_size) {
      block = page.blocks[block_index]
      id = BlockId { page: page_index, block: block_index }
      depth = if side is :top | :bottom { block.rect.top } else { block.rect.left }
      for pattern in take patterns_of(block, side, page.number, body_size) {
        sightings.push(Sighting { id, pattern, depth })
      }
    }
  }

  sightings
}

// A block is in a margin if it's near that edge, and clear of all that isn't near an edge. One in a
// corner is in two.
fn blocks_in_margins(page: [Block], body_size: F64) -> List<(Size, Side)> {
  claim every found in result {
    found.0 < page.size and is_near_edge(page[found.0].rect, extent(page), found.1, body_size)
  }

  whole = extent(page)
  across = margin_depth(whole.width(), body_size)
  down = margin_depth(whole.height(), body_size)
  middle = Rect {
    left: whole.left + across,
    top: whole.top + down,
    right: whole.right - across,
    bottom: whole.bottom - down,
  }

  body = page
    .map(block => block.rect)
    .filter(rect => not Side.all.any(side => is_beyond(rect, middle, side)))
  text_area: Rect? = if body.is_empty() { none } else { geometry.around(body) }

  var found = List<(Size, Side)>()
  for index, block in page {
    for side in Side.all {
      is_among_text = text_area is some(area) and not is_beyond(block.rect, area, side)
      if is_beyond(block.rect, middle, side) and not is_among_text { found.push((index, side)) }
    }
  }

  found
}

// Whether it's all in the outer 15% of the page's text, or four times the size of the type.
spec fn is_near_edge(rect: Rect, text: Rect, side: Side, body_size: F64) -> Bool {
  across = max(0.15 * text.width(), 4.0 * body_size)
  down = max(0.15 * text.height(), 4.0 * body_size)
  match side {
    :top => rect.bottom <= text.top + down
    :bottom => rect.top >= text.bottom - down
    :left => rect.right <= text.left + across
    :right => rect.left >= text.right - across
  }
}

fn is_beyond(rect: Rect, area: Rect, side: Side) -> Bool {
  match side {
    :top => rect.bottom <= area.top
    :bottom => rect.top >= area.bottom
    :left => rect.right <= area.left
    :right => rect.left >= area.right
  }
}

// The block's exact text, and its text with each number in turn taken as the page's.
fn patterns_of(block: Block, side: Side, page_number: Size, body_size: F64) -> List<Pattern> {
  claim every pattern in result { pattern.side == side }
  claim result.first()
    == Pattern { side, text: Frozen.of(unicode.lower(block.text())), numbering: :exact }

  text = block.text()
  var patterns: List<Pattern> = [
    Pattern { side, text: Frozen.of(unicode.lower(text)), numbering: :exact },
  ]

  // A heading such as "Exercise 3" may count along with the pages.
  is_heading =
    block.is_much_larger_than(body_size) and text.chars.any(char => unicode.is_letter(char))
  if is_heading { return patterns }

  for numeral in numerals.find(text) {
    if numeral.is_roman and side is :left | :right { continue }

    rest = unicode.lower("{text[..numeral.start]}#{text[numeral.end..]}")
    numbering = Numbering.offset(numeral.value - page_number)
    patterns.push(Pattern { side, text: Frozen.of(rest), numbering })
  }

  patterns
}
