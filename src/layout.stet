// Works out a whole reading's layout from its words.
import ./blocks { Block, extent }
import ./document { Detour, Document, Passage, Role }
import ./footnotes { Footnote }
import ./geometry { Rect, median }
import ./margins { BlockId, Page }
import ./order
import ./sidebars
import ./tables
import ./titles
import ./words { Word }

// A detour before the main text has been numbered. `anchor_id` is the id of a word of the page's
// main text, or none to offer it where the page begins.
data Aside { role: Role, blocks: List<Block>, anchor_id: Size? }

data PageLayout { main: List<Block>, asides: List<Aside> }

// The words may come in any order, and their ids count from 0.
pub fn analyze(words: [Word]) -> Document {
  require not words.is_empty()

  body_size = body_size_of(words)
  by_page = words.sorted_by(word => word.page)
  pages = by_page
    .chunks_by(word => word.page)
    .map(page => Page { number: page[0].page, blocks: blocks.find(page) })
  skipped = leaving_some_text(margins.find_repeated(pages, body_size), pages)
  sheet = usual_extent(pages)

  var layouts = List<PageLayout>()
  for page_index, page in take pages {
    var text = List<Block>(), repeated = List<Block>()
    for index, block in take page.blocks {
      if skipped.has(BlockId { page: page_index, block: index }) {
        repeated.push(block)
      } else {
        text.push(block)
      }
    }

    layouts.push(lay_out_page(text, repeated, sheet, body_size))
  }

  assemble(words.size, layouts, sheet)
}

// This looks above the median, since notes in small type may be longer than the text itself.
fn body_size_of(words: [Word]) -> F64 {
  words.map(word => word.rect.height()).sorted_by(height => height)[words.size * 2 / 3]
}

fn usual_extent(pages: [Page]) -> Rect {
  extents = pages.map(page => extent(page.blocks))
  Rect {
    left: median(extents.map(rect => rect.left)),
    top: median(extents.map(rect => rect.top)),
    right: median(extents.map(rect => rect.right)),
    bottom: median(extents.map(rect => rect.bottom)),
  }
}

// If all of the text is repeated, each page's longest block is taken to be its main text.
fn leaving_some_text(take repeated: Set<BlockId>, pages: [Page]) -> Set<BlockId> {
  if repeated.size < pages.sum(page => page.blocks.size) { return repeated }

  for index, page in pages {
    longest = page.blocks.find_max_by(block => block.words().size) else panic("a page has words")
    _ = repeated.swap_remove(BlockId { page: index, block: longest })
  }

  repeated
}

// A table's cells may have been put in any blocks, and these may have been taken for anything. So
// if a page has tables, the rest of it is laid out again without their words.
fn lay_out_page(
  take text: List<Block>,
  repeated: [Block],
  sheet: Rect,
  body_size: F64,
) -> PageLayout {
  draft = arrange_page(text, repeated, sheet, body_size)
  sidebar_blocks = draft.blocks_in(:sidebar)
  notes = draft.blocks_in(:footnote)
  found = tables.find(draft.main, sidebar_blocks, notes + repeated, body_size)
  if found.is_empty() { return draft }

  taken = tables.ids_in(found)
  rest = words_outside(draft.main + sidebar_blocks + notes, taken)
  skipped = repeated.flat_map(block => blocks_of(words_outside([block], taken)))
  var page = arrange_page(blocks_of(rest, found) + found, skipped, sheet, body_size)
  page.main = page.main.flat_map(block => block.rows())
  page
}

fn PageLayout.blocks_in(self, role: Role) -> List<Block> {
  @asides.filter(aside => aside.role == role).flat_map(aside => aside.blocks)
}

fn words_outside(parts: [Block], taken: Set<Size>) -> List<Word> {
  parts.flat_map(block => block.words()).filter(word => not taken.has(word.id))
}

fn blocks_of(words: [Word], found_tables: [Block] = []) -> List<Block> {
  if words.is_empty() { [] } else { blocks.find(words, found_tables) }
}

fn arrange_page(
  take text: List<Block>,
  repeated: [Block],
  sheet: Rect,
  body_size: F64,
) -> PageLayout {
  page = text.map(block => block.rect) + repeated.map(block => block.rect)
  title = titles.find(text, page, body_size)
  var found_sidebars = List<List<Block>>()
  for sidebar in take sidebars.take_from(edit text, sheet, body_size) {
    // A narrow title above a gutter has as little room as a sidebar.
    is_title = sidebar.all(block => title.has(block.rect))
    if is_title { text.append(sidebar) } else { found_sidebars.push(sidebar) }
  }

  var main = arrange_main(text, page, body_size)
  notes = footnotes.take_from(edit main, body_size)

  // This is done again, since a note that's wider than its column hides the gutter.
  if not notes.is_empty() { main = arrange_main(main, page, body_size) }

  var asides = notes.map(note => Aside {
    role: :footnote,
    blocks: note.blocks,
    anchor_id: footnote_anchor(note, main),
  })

  for sidebar in found_sidebars {
    anchor_id = sidebar_anchor(extent(sidebar), main)
    asides.push(Aside { role: :sidebar, blocks: order.arrange(sidebar, body_size), anchor_id })
  }

  if not repeated.is_empty() {
    asides.push(Aside {
      role: :margin,
      blocks: order.arrange(repeated, body_size),
      anchor_id: none,
    })
  }

  PageLayout { main, asides }
}

fn arrange_main(take main: List<Block>, page: [Rect], body_size: F64) -> List<Block> {
  titles.cut_around(main, page, body_size).flat_map(each => order.arrange(each, body_size))
}

// A note that no word refers to is offered at the end of its page, unless it's the rest of one from
// the page before.
fn footnote_anchor(note: Footnote, main: [Block]) -> Size? {
  mark = try note.mark
  footnotes.find_reference(mark, main) else last_id(try main.last())
}

// A sidebar is offered at the end of the block that's beside its top, and so not in mid-paragraph.
fn sidebar_anchor(sidebar: Rect, main: [Block]) -> Size? {
  top_edge = Rect { ..sidebar, bottom: sidebar.top }
  level = main.filter(block => block.rect.gap_down(sidebar) < 0.0)
  choices = if level.is_empty() { main } else { level[..] }
  last_id(
    try choices.min_by(
      block => max(block.rect.gap_down(top_edge), 0.0) + max(block.rect.gap_across(sidebar), 0.0)
    )
  )
}

fn last_id(block: Block) -> Size {
  words = block.lines[block.lines.size - 1].words
  words[words.size - 1].id
}

fn assemble(word_count: Size, pages: [PageLayout], sheet: Rect) -> Document {
  main = Passage(pages.flat_map(page => page.main))
  var detours = List<Detour>(), page_start = 0
  for page in pages {
    ids = page.main.flat_map(block => block.words().map(word => word.id))
    for aside in page.asides {
      anchor = if aside.anchor_id is some(id) {
        page_start + (ids.find(id) else panic("an anchor is in its page's main text"))
      } else if ids.is_empty() and page_start > 0 {
        // The page has no main text, so this is offered at the end of the one before.
        page_start - 1
      } else {
        page_start
      }

      detours.push(Detour { role: aside.role, passage: Passage(aside.blocks), anchor })
    }

    page_start += ids.size
  }

  Document(word_count, main, detours, sheet)
}
