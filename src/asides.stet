// Makes each kind of detour, and chooses its *anchor*, which is the word that offers it.
import ./blocks { Block, extent }
import ./footnotes { Footnote }
import ./geometry { Rect }
import ./order
import ./page_layout { Aside }

pub fn footnote_aside(note: Footnote, main: [Block], body_size: F64) -> Aside {
  Aside {
    role: :footnote,
    blocks: note.blocks,
    anchor_id: footnote_anchor(note, main, body_size),
    continues: note.continues,
  }
}

pub fn sidebar_aside(sidebar: [Block], main: [Block], body_size: F64) -> Aside {
  anchor_id = sidebar_anchor(extent(sidebar), main)
  Aside { role: :sidebar, blocks: order.arrange(sidebar, body_size), anchor_id }
}

pub fn margin_aside(repeated: [Block], body_size: F64) -> Aside {
  Aside { role: :margin, blocks: order.arrange(repeated, body_size), anchor_id: none }
}

// A note that no word refers to is offered at the end of its page, unless it's the rest of an
// earlier one. A footer in the body's type doesn't move that end.
fn footnote_anchor(note: Footnote, main: [Block], body_size: F64) -> Size? {
  mark = try note.mark
  footnotes.find_reference(mark, main) else last_id(
    try main.last_where(block => not block.is_footer or block.is_smaller_than(body_size))
  )
}

// A sidebar is offered at the end of the block that's beside its top, and so not in mid-paragraph.
fn sidebar_anchor(sidebar: Rect, main: [Block]) -> Size? {
  top_edge = Rect { ..sidebar, bottom: sidebar.top }
  level = main.filter(block => block.rect.gap_down(sidebar) < 0.0)
  choices = if level.is_empty() { main } else { level[..] }
  last_id(
    try choices.min_by(
      block => max(block.rect.gap_down(top_edge), 0.0) + max(block.rect.gap_across(sidebar), 0.0)
    )
  )
}

fn last_id(block: Block) -> Size {
  words = block.lines[block.lines.size - 1].words
  words[words.size - 1].id
}
