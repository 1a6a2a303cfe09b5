// Finds a page's footer: the single lines or the small type at its very foot, set off from the
// rest.
//
// This is the only place that works out a footer. The later steps read `Block.is_footer`:
// - sections.stet reads it after the columns, if it's far below them.
// - footnotes.stet looks for notes above it.
// - asides.stet offers a note that nothing refers to before it, unless it's in small type.
// - rests.stet gives it no say in whether a note is finished. It also clears the flag on a block
//   that turns out to be the rest of a footnote.
// - hyphens.stet joins no word of its page to it.
import ./blocks { Block, extent, in_blocks }
import ./footnotes
import ./measures { header_gap, margin_depth }

// `page` is all of the page's text that isn't skipped.
pub fn mark(edit page: List<Block>, body_size: F64) {
  claim every id: Size { in_blocks(page, id) == in_blocks(old page, id) }

  top = top_of_footer(page, body_size) else return
  page = page.map(block => if block.rect.top >= top { block.as_footer() } else { block })
}

// A footer may take several rows, if they're all in the margin.
fn top_of_footer(page: [Block], body_size: F64) -> F64? {
  if page.is_empty() { return none }

  whole = extent(page)
  margin = whole.bottom - margin_depth(whole.height(), body_size)
  var found: F64? = none, covered_to: F64? = none
  for index in page.sorted_indexes((a, b) => a.rect.top < b.rect.top) {
    block = page[index]
    if block.rect.top < margin or not may_be_footer(block, body_size) {
      found = none
    } else if covered_to is some(bottom) and block.rect.top - bottom >= header_gap * body_size {
      found = found else block.rect.top
    }

    covered_to = max(covered_to else block.rect.bottom, block.rect.bottom)
  }

  found
}

fn may_be_footer(block: Block, body_size: F64) -> Bool {
  (block.lines.size == 1 or block.is_smaller_than(body_size))
    and not block.is_table()
    and not block.is_much_larger_than(body_size)
    and not footnotes.begins_like_note(block, body_size)
}
