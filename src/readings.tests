// Turns a reading into text or ids, for the tests to compare.
import ./document { Document }
import ./layout
import ./typesetter { Pages, summary }
import ./words { Word }

// Lays out pages that should be all main text.
pub fn expect_no_detours(pages: Pages) -> Document {
  reading = layout.analyze(pages.words)
  expect reading.detours.is_empty()
  reading
}

pub fn spelled(words: [Word]) -> Text { words.map(word => word.text).join(" ") }

// Every word of the main text.
pub fn main_text(reading: Document) -> Text { spelled(reading.main.words) }

// The blocks of the main text.
fn blocks_of(reading: Document) -> List<List<Word>> {
  var found = List<List<Word>>(), word = 0
  while word < reading.main.words.size {
    block = reading.main.block_at(word)
    found.push(copy reading.main.words[block.start..block.end])
    word = block.end
  }

  found
}

pub fn ids_by_block(reading: Document) -> List<List<Size>> {
  blocks_of(reading).map(block => block.map(word => word.id))
}

// The `summary` of each block of the main text, with bars between them.
pub fn summary_by_block(reading: Document) -> Text {
  blocks_of(reading).map(block => summary(block)).join(" | ")
}

// The same, for a page that has no detours.
pub fn reading_of(pages: Pages) -> Text { summary_by_block(expect_no_detours(pages)) }

// Each detour's role and text, and the word that it's offered at.
pub fn detours_of(reading: Document) -> List<Text> {
  reading.detours.map(
    detour => "{detour.role} {summary(detour.passage.words)} @{reading.main.words[detour.anchor].text}"
  )
}

// The main text, with the lines that `put_column` added written as their name, if they're in order.
pub fn outline_of(reading: Document) -> Text {
  var names = List<Text>(), next_line = ""
  for word in reading.main.words {
    is_line = word.text.size == 2 and (word.text[1] == 'a' or word.text == next_line)
    if word.text != next_line {
      names.push(if is_line { word.text[..1] } else { word.text })
    }

    next_line = if is_line { "{word.text[..1]}{Char(word.text[1] + 1)}" } else { "" }
  }

  names.join(" ")
}
