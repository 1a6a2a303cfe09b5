// Lays out a page around its tables.
import ./blocks { Block, in_blocks, in_lines, in_words }
import ./footnotes { Ending }
import ./geometry { Rect }
import ./page_layout { PageLayout, count_by_role, in_layout, in_role }
import ./page_steps { arrange_page }
import ./tables
import ./words { Word }

// A table's cells may have been put in any blocks, and these may have been taken for anything. So
// if a page has tables, the rest of it is laid out again without their words.
pub fn lay_out_page(
  take text: List<Block>,
  repeated: [Block],
  sheet: Rect,
  body_size: F64,
  page_before: Ending?,
) -> PageLayout {
  proved require every id: Size { in_blocks(text, id) + in_blocks(repeated, id) <= 1 }

  claim every id: Size {
    in_layout(result, id) == in_blocks(old text, id) + in_blocks(repeated, id)
  }

  claim every id: Size {
    in_role(result.asides, :margin, id) <= in_blocks(repeated, id)
  }

  claim every id: Size {
    if is_in_no_table(id) {
      in_role(result.asides, :margin, id) == in_blocks(repeated, id)
    }
  }

  draft = arrange_page(text, repeated, sheet, body_size, page_before)
  proof count_by_role(draft.asides)
  sidebar_blocks = draft.blocks_in(:sidebar)
  notes = draft.blocks_in(:footnote)
  found = tables.find(draft.main, sidebar_blocks, notes + repeated, body_size)
  if found.is_empty() { return draft }

  taken = tables.ids_in(found)
  rest = words_outside(draft.main + sidebar_blocks + notes, taken)
  skipped = blocks_outside(repeated, taken)
  var page = arrange_page(blocks_of(rest, found) + found, skipped, sheet, body_size, page_before)
  page.main = rows_of(page.main)
  page
}

fn rows_of(main: [Block]) -> List<Block> {
  claim every id: Size { in_blocks(result, id) == in_blocks(main, id) } by {
    blocks.sum_of_joined(main, block => block.rows(), row => in_lines(row.lines, id))
  }

  main.flat_map(block => block.rows())
}

fn blocks_outside(parts: [Block], taken: Set<Size>) -> List<Block> {
  claim every id: Size {
    in_blocks(result, id) == if taken.has(id) { 0 } else { in_blocks(parts, id) }
  }

  var found = List<Block>()
  for block in parts { found.append(blocks_of(words_outside([block], taken))) }

  found
}

fn words_outside(parts: [Block], taken: Set<Size>) -> List<Word> {
  claim every id: Size {
    in_words(result, id) == if taken.has(id) { 0 } else { in_blocks(parts, id) }
  }

  parts.flat_map(block => block.words()).filter(word => not taken.has(word.id))
}

fn blocks_of(words: [Word], found_tables: [Block] = []) -> List<Block> {
  claim every id: Size { in_blocks(result, id) == in_words(words, id) }

  if words.is_empty() { [] } else { blocks.find(words, found_tables) }
}

// Whether none of the tables that have been found so far has the word.
pub spec fn is_in_no_table(id: Size) -> Bool {
  every tables.find(_, _, _, _) returned found { in_blocks(found, id) == 0 }
}
