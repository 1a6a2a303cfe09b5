// Which words of a passage a typed text matches at.
//
// Both are first written in a plain form, which has only small letters without accents, digits, and
// one gap before each run of those.
import unicode
import ./hyphens { Break }
import ./words { Word }

const space: u8 = ' '

// The gap after a word that ends in a hyphen, which matches either a space or nothing.
const joint: u8 = '-'

// `gap` is what has to come before the next letter or digit.
type PlainText { bytes: List<u8> = [], gap: u8? = space, rare_forms: Map<Char, Text> = Map() }

// A set of small numbers, as 64 bits to an item.
type Bits = List<u64>

// What was typed, in its plain form, which has `size` bytes. That begins with a space too, so a
// match has to begin at a gap. `places` has where each byte is in it, counting from its end.
pub type Sought { size: Size, places: List<Bits> }

// Returns none if it has no letter or digit.
pub fn Sought.of(typed: Str) -> Sought? {
  var plain = PlainText {}
  plain.add(typed)
  if plain.bytes.is_empty() { return none }

  var places = List.filled(256, List.filled(plain.bytes.size.ceil_div(64), u64(0)))
  for at, byte in plain.bytes.reversed() { places[byte][at / 64] |= u64(1) << (at % 64) }
  Sought { size: plain.bytes.size, places }
}

// Returns the position of each word that a match begins in. A joined word is matched as it's
// printed, with a hyphen at each of its `breaks`.
pub fn find(words: [Word], breaks: [Break], sought: Sought) -> List<Size> {
  claim every word in result { word < words.size }
  claim every later in 0..result.size {
    every earlier in 0..later { result[earlier] < result[later] }
  }

  begins_match = match_starts(words, breaks, sought)
  var found = List<Size>()
  for word in 0..words.size {
    if begins_match[word] { found.push(word) }
  }

  found
}

// This is the shift-and algorithm, which follows all the partial matches at once, so that a long
// phrase is quick to find even in text that's full of near misses. It reads the text backward, so
// that a match is complete at the word where it begins.
fn match_starts(words: [Word], breaks: [Break], sought: Sought) -> List<Bool> {
  var text = PlainText {}, starts: List<Size> = [0], next_break = 0
  for position, word in words {
    var offset = 0
    while breaks.get(next_break) is some(at) and at.word == position {
      text.add_stem(word.text[offset..at.offset])
      offset = at.offset
      next_break += 1
    }

    text.add_word(word.text[offset..])
    starts.push(text.bytes.size)
  }

  var begins_match = List.filled(words.size, false), partial: Bits = []
  whole = sought.size - 1
  for word in reverse 0..words.size {
    for at in reverse starts[word]..starts[word + 1] {
      sought.step_back(edit partial, text.bytes[at])
      if partial.get(whole / 64) is some(bits) and (bits >> (whole % 64)) & 1 == 1 {
        begins_match[word] = true
      }
    }
  }

  begins_match
}

// `partial` has n if the text that's been read begins with the last n + 1 bytes that are sought.
// It's kept with no zeros at its end, since most partial matches are short.
fn Sought.step_back(self, edit partial: Bits, byte: u8) {
  places = @places[if byte == joint { space } else { byte }]
  if partial.size < places.size { partial.push(0) }

  var carry: u64 = 1
  for index in 0..partial.size {
    bits = partial[index]
    longer = ((bits <<% 1) | carry) & places[index]
    partial[index] = if byte == joint { longer | bits } else { longer }
    carry = bits >> 63
  }

  while partial.last() == 0 { _ = partial.pop() }
}

fn PlainText.add_word(edit self, text: Str) {
  if hyphens.without_hyphen(text) is some(stem) { return @add_stem(stem) }

  @add(text)
  @gap = space
}

// Adds text that has a hyphen after it.
fn PlainText.add_stem(edit self, stem: Str) {
  @add(stem)
  @gap = @gap else joint
}

fn PlainText.add(edit self, text: Str) {
  for char in text.chars {
    if common_forms.get(Int(char)) is some(form) {
      @add_form(form)
    } else {
      @add_form(@rare_forms.get_or_insert_by(char, () => form_of(char)))
    }
  }
}

fn PlainText.add_form(edit self, form: Str) {
  for byte in form.bytes {
    if byte == space {
      @gap = space
    } else {
      if @gap.take() is some(gap) { @bytes.push(gap) }
      @bytes.push(byte)
    }
  }
}

// Those of most alphabets and of punctuation, since working them out for a whole book is too slow.
const common_forms: List<Text> =
  List.filled_by(0x2100, code => form_of(Char.of(u32(code)) else panic("it's a character")))

// A character's plain letters or digit, or a space, or nothing for an accent. Only letters are
// taken apart, since a footnote's ¹ isn't the digit 1.
fn form_of(char: Char) -> Text {
  parts = if unicode.is_letter(char) { unicode.nfkd("{char}") } else { "{char}" }
  var form = ""
  for part in parts.chars {
    if unicode.is_letter(part) or part is '0'..='9' {
      small = unicode.fold_full("{part}")
      form.add(irregular_form(small) else small)
    } else if unicode.category(part) is not :nonspacing_mark {
      form.add(" ")
    }
  }

  form
}

// Unicode doesn't take these apart, and calls the last a letter.
table irregular_form(small: Str) -> Str? {
  "æ"  => "ae"
  "œ"  => "oe"
  "đ"  => "d"
  "ħ"  => "h"
  "ı"  => "i"
  "ł"  => "l"
  "ø"  => "o"
  "ʼ"  => " "
  else => none
}
