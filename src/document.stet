// A reading, laid out for the student to move through.
import ./blocks { Block }
import ./words { Word }

// Blocks that are read one after another. A word is known by its position in `words`, and `starts`
// has the position at which each block begins.
pub type Passage { pub readonly words: List<Word>, starts: List<Size> }
  claim not @words.is_empty()
  claim every start in @starts { start <= @words.size }

// Positions from `start` up to, but not including, `end`.
pub data Span { start: Size, end: Size }

pub fn Span.has(self, position: Int) -> Bool { @start <= position < @end }

pub fn Passage.new(parts: [Block]) -> Passage {
  var words = List<Word>(), starts = List<Size>()
  for block in parts {
    starts.push(words.size)
    words.append(block.words())
  }

  if words.is_empty() { panic("a passage has no words") }
  Passage { words, starts }
}

// The block that this word is in.
pub fn Passage.block_at(self, word: Size) -> Span {
  require word < @words.size

  claim result.has(word) and result.end <= @words.size

  next = @starts.partition_point(start => start <= word)
  Span { start: @starts[next - 1], end: @starts.get(next) else @words.size }
}

// The words that are on the same page as this one.
pub fn Passage.page_at(self, word: Size) -> Span {
  require word < @words.size

  claim result.has(word) and result.end <= @words.size

  var span = Span { start: word, end: word + 1 }
  page = @words[word].page
  while span.start > 0 and @words[span.start - 1].page == page { span.start -= 1 }
  while span.end < @words.size and @words[span.end].page == page { span.end += 1 }
  span
}

pub type Document { pub readonly main: Passage }

// `word_count` is how many words the file has.
pub fn Document.new(word_count: Size, take main: Passage) -> Document {
  if not has_each_word_once(word_count, main) { panic("the layout lost or repeated a word") }
  Document { main }
}

fn has_each_word_once(word_count: Size, main: Passage) -> Bool {
  ids = main.words.map(word => word.id).sorted()
  ids == List.filled_by(word_count, id => Size(id))
}
