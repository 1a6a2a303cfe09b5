// Finds the words that a page breaks at the ends of its lines, and joins their pieces.
import unicode
import ./blocks { Block, Line }
import ./words { Word }

const hyphens = ["-", "\u{2010}", "\u{2011}", "\u{ad}"]

// Where a piece was joined on. `id` is the piece's own, `word` is the position of the joined word,
// and `offset` is how many bytes of that come before the piece.
pub data Break { id: Size, word: Size, offset: Size }

// How many times the word with this id was joined on.
pub spec fn in_breaks(breaks: [Break], id: Size) -> Int {
  claim result >= 0

  breaks.sum(each => Int(each.id == id))
}

// Puts `piece` in place of the hyphen that ends the last of `words`.
pub fn join(edit words: List<Word>, piece: Word) -> Break {
  word = words.size - 1
  offset = without_hyphen(words[word].text)?.size else panic("a broken word ends in a hyphen")
  words[word].text.truncate(offset)
  words[word].text.add(piece.text)
  Break { id: piece.id, word, offset }
}

// Returns none if it doesn't end in a hyphen.
pub fn without_hyphen(text: Str) -> Str? {
  from text

  for hyphen in hyphens {
    if text.strip_suffix(hyphen) is some(stem) { return stem }
  }

  none
}

// Whether this line of this block begins with a later piece of the word before it. `parts` are in
// reading order.
pub fn begins_mid_word(parts: [Block], block: Size, line: Size) -> Bool {
  require block < parts.size and line < parts[block].lines.size

  if line == 0 {
    return block > 0 and is_broken_between(parts[block - 1], parts[block])
  }

  lines = parts[block].lines
  not parts[block].is_table() and is_broken_across(lines[line - 1], lines[line])
}

pub fn is_broken_between(first: Block, second: Block) -> Bool {
  not first.is_table()
    and not second.is_table()
    and is_broken_across(first.lines[first.lines.size - 1], second.lines[0])
}

fn is_broken_across(first: Line, second: Line) -> Bool {
  are_pieces(first.words[first.words.size - 1].text, second.words[0].text)
}

// "and" and "or" follow a hyphen that's meant to hang, as in "pre- and post-war".
fn are_pieces(first: Str, second: Str) -> Bool {
  without_hyphen(first) is some(stem)
    and ends_in_letter(stem)
    and second.chars.first() is some(char)
    and unicode.category(char) is :lowercase_letter
    and second is not ("and" | "or")
}

// An accent may be a character of its own. Unicode calls the apostrophe ʼ a letter.
fn ends_in_letter(text: Str) -> Bool {
  (bare, _) = unicode.split_suffix_where(text, char => unicode.category(char) is :nonspacing_mark)
  bare.char_list().last() is some(char) and unicode.is_letter(char) and char != 'ʼ'
}
