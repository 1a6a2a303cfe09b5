// Chooses the blocks that continuous reading skips, and parts them from the others.
import ./blocks { Block, in_blocks, in_lines }
import ./margins { BlockId, Page }

// If all of the text is repeated, each page's longest block is taken to be its main text.
pub fn skipped_in(pages: [Page], body_size: F64) -> Set<BlockId> {
  spec found = margins.find_repeated(pages, body_size)
  claim every id in result { found.has(id) }
  claim if found.size < pages.sum(page => page.blocks.size) { identical(result, found) }

  var repeated = margins.find_repeated(pages, body_size)
  if repeated.size < pages.sum(page => page.blocks.size) { return repeated }

  for index, page in pages {
    longest = page.blocks.find_max_by(block => block.words().size) else panic("a page has words")
    _ = repeated.swap_remove(BlockId { page: index, block: longest })
  }

  repeated
}

// Returns the blocks that aren't skipped, and those that are.
pub fn split_page(
  take page: Page,
  page_index: Size,
  skipped: Set<BlockId>,
) -> (List<Block>, List<Block>) {
  claim every id: Size {
    in_blocks(result.0, id) + in_blocks(result.1, id) == in_blocks((old page).blocks, id)
  }

  claim every id: Size {
    in_blocks(result.1, id) == in_chosen_on((old page).blocks, page_index, skipped, id)
  }

  var text = List<Block>(), repeated = List<Block>()
  spec all = page.blocks
  for index, block in take page.blocks {
    invariant every id: Size {
      in_blocks(text, id) + in_blocks(repeated, id) == in_blocks(all[..index], id)
    }

    invariant every id: Size {
      in_blocks(repeated, id) == in_chosen_on(all[..index], page_index, skipped, id)
    }

    if skipped.has(BlockId { page: page_index, block: index }) {
      repeated.push(block)
    } else {
      text.push(block)
    }
  }

  (text, repeated)
}

// How many times the word is in one of the blocks that `chosen` names.
pub spec fn in_chosen(pages: [Page], chosen: Set<BlockId>, id: Size) -> Int {
  range_list(0, pages.size).sum(index => in_chosen_on(pages[index].blocks, index, chosen, id))
}

pub spec fn in_chosen_on(parts: [Block], page: Int, chosen: Set<BlockId>, id: Size) -> Int {
  range_list(0, parts.size)
    .sum(block => if is_chosen(chosen, page, block) { in_lines(parts[block].lines, id) } else { 0 })
}

spec fn is_chosen(chosen: Set<BlockId>, page: Int, block: Int) -> Bool {
  0 <= page <= Size.largest()
    and 0 <= block <= Size.largest()
    and chosen.has(BlockId { page, block })
}
