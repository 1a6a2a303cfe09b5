// Works out a whole reading's layout from its words.
import ./blocks
import ./document { Document, Passage }
import ./order
import ./words { Word }

// The words may come in any order, and their ids count from 0.
pub fn analyze(words: [Word]) -> Document {
  require not words.is_empty()

  body_size = body_size_of(words)
  by_page = words.sorted_by(word => word.page)
  pages = by_page.chunks_by(word => word.page).map(page => blocks.find(page))
  Document(words.size, Passage(pages.flat_map(page => order.arrange(page, body_size))))
}

// This looks above the median, since notes in small type may be longer than the text itself.
fn body_size_of(words: [Word]) -> F64 {
  words.map(word => word.rect.height()).sorted_by(height => height)[words.size * 2 / 3]
}
