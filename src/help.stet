// The list of keys. It's a reading like any other, so that it's shown in large letters too.
import ./blocks { Block, Line, in_blocks, in_words }
import ./document { Document, Passage }
import ./geometry { Rect }
import ./words { Word }

const topics = [
  "Help. Space reads on. Esc leaves.",
  "b goes back.",
  "+ and - change the size.",
  "An arrow ► offers a footnote or a sidebar.",
  "Enter takes it, or the next one.",
  "Esc returns to your word.",
  "Tab reads on, and takes them all.",
  "m shows skipped margin text.",
  "Arrow keys move by word and by row.",
  "[ and ] move by block.",
  "p and n move by page.",
  "Home and End go to either end.",
  "/ finds text. Type it, then Enter.",
  "f goes to the next match, and F to the one before.",
  "g goes to a page. Type its number, then Enter.",
  "u returns from a find, g, Home or End.",
  "v hides or shows the map.",
  "q quits.",
]

// Each topic is a block. Nothing shows where they are, so the words have no real positions.
pub fn as_document() -> Document {
  nowhere = Rect { left: 0.0, top: 0.0, right: 1.0, bottom: 1.0 }
  var parts = List<Block>(), count = 0
  for topic in topics {
    invariant count >= 0 and every id: Size { in_blocks(parts, id) == Int(id < count) }

    var line = List<Word>()
    for text in topic.words() {
      invariant count >= 0
        and every id: Size { in_blocks(parts, id) + in_words(line, id) == Int(id < count) }

      line.push(Word { id: count, page: 1, rect: nowhere, text })
      count += 1
    }

    parts.push(Block([Line(line)]))
  }

  Document(count, Passage(parts), [], nowhere)
}
