// Finds the words that a page breaks at the ends of its lines, and joins their pieces.
import unicode
import ./blocks { Block, Line, in_words }
import ./words { Word }

const hyphens = ["-", "\u{2010}", "\u{2011}", "\u{ad}"]

// Where a piece was joined on. `id` is the piece's own, `word` is the position of the joined word,
// and `offset` is how many bytes of that come before the piece.
pub data Break { id: Size, word: Size, offset: Size }

// How many times the word with this id was joined on.
pub spec fn in_breaks(breaks: [Break], id: Size) -> Int {
  claim result >= 0

  breaks.sum(each => Int(each.id == id))
}

// How many times it's a later piece by the rule, in the first `count` of the blocks.
pub spec fn in_later_pieces(parts: [Block], count: Int, id: Size) -> Int {
  range_list(0, count)
    .sum(block => in_later_pieces_of(parts, block, parts.get(block)?.lines.size else 0, id))
}

// The same, in the first `count` lines of one block.
pub spec fn in_later_pieces_of(parts: [Block], block: Int, count: Int, id: Size) -> Int {
  range_list(0, count).sum(
    line => Int(is_mid_word(parts, block, line) and parts[block].lines[line].words[0].id == id)
  )
}

spec fn is_mid_word(parts: [Block], block: Int, line: Int) -> Bool {
  0 <= block < parts.size
    and 0 <= line < parts[block].lines.size
    and begins_mid_word(parts, block, line)
}

pub spec fn are_printed_or_joined(words: [Word], breaks: [Break], parts: [Block]) -> Bool {
  every position, word in words {
    is_printed_in(parts, word) or any each in breaks { each.word == position }
  }
}

spec fn is_printed_in(parts: [Block], word: Word) -> Bool {
  any block in parts {
    any line in block.lines {
      any each in line.words { identical(each, word) }
    }
  }
}

// Puts `piece` in place of the hyphen that ends the last of `words`.
pub fn join(edit words: List<Word>, piece: Word) -> Break {
  claim words.size == (old words).size and result.word == words.size - 1 and result.id == piece.id
  claim every position in 0..result.word { identical(words[position], (old words)[position]) }
  claim every id: Size { in_words(words, id) == in_words(old words, id) }
  claim without_hyphen((old words)[result.word].text) is some(stem)
    and words[result.word].text.bytes == stem.bytes + piece.text.bytes

  word = words.size - 1
  offset = without_hyphen(words[word].text)?.size else panic("a broken word ends in a hyphen")
  words[word].text.truncate(offset)
  words[word].text.add(piece.text)
  Break { id: piece.id, word, offset }
}

// Returns none if it doesn't end in a hyphen.
pub fn without_hyphen(text: Str) -> Str? {
  from text

  for hyphen in hyphens {
    if text.strip_suffix(hyphen) is some(stem) { return stem }
  }

  none
}

// Whether this line of this block begins with a later piece of the word before it. `parts` are in
// reading order.
pub fn begins_mid_word(parts: [Block], block: Size, line: Size) -> Bool {
  require block < parts.size and line < parts[block].lines.size

  if line == 0 {
    return block > 0 and is_broken_between(parts[block - 1], parts[block])
  }

  lines = parts[block].lines
  not parts[block].is_table() and is_broken_across(lines[line - 1], lines[line])
}

pub fn is_broken_between(first: Block, second: Block) -> Bool {
  has_own_footer = (first.is_footer or second.is_footer) and first.page() == second.page()
  not has_own_footer
    and not first.is_table()
    and not second.is_table()
    and is_broken_across(first.lines[first.lines.size - 1], second.lines[0])
}

fn is_broken_across(first: Line, second: Line) -> Bool {
  are_pieces(first.words[first.words.size - 1].text, second.words[0].text)
}

// "and" and "or" follow a hyphen that's meant to hang, as in "pre- and post-war".
fn are_pieces(first: Str, second: Str) -> Bool {
  without_hyphen(first) is some(stem)
    and ends_in_letter(stem)
    and second.chars.first() is some(char)
    and unicode.category(char) is :lowercase_letter
    and second is not ("and" | "or")
}

// An accent may be a character of its own. Unicode calls the apostrophe ʼ a letter.
fn ends_in_letter(text: Str) -> Bool {
  (bare, _) = unicode.split_suffix_where(text, char => unicode.category(char) is :nonspacing_mark)
  bare.char_list().last() is some(char) and unicode.is_letter(char) and char != 'ʼ'
}
