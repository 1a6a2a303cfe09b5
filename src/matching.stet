// Which words of a passage a typed text matches at.
//
// Both are first written in a plain form, which has only small letters without accents, digits, and
// one gap before each run of those.
import unicode
import ./words { Word }

const space: u8 = ' '

// The gap after a word that ends in a hyphen, which matches either a space or nothing.
const joint: u8 = '-'

const hyphens = ["-", "\u{2010}", "\u{2011}", "\u{ad}"]

// `gap` is what has to come before the next letter or digit.
type PlainText { bytes: List<u8> = [], gap: u8? = space }

// Returns the position of each word that a match begins in.
pub fn find(words: [Word], typed: Str) -> List<Size> {
  claim every word in result { word < words.size }
  claim every later in 0..result.size {
    every earlier in 0..later { result[earlier] < result[later] }
  }

  // This begins with a space too, so a match has to begin at a gap.
  var sought = PlainText {}
  sought.add(typed)
  if sought.bytes.is_empty() { return [] }

  var text = PlainText {}, starts: List<Size> = [0]
  for word in words {
    text.add_word(word.text)
    starts.push(text.bytes.size)
  }

  var found = List<Size>()
  for word in 0..words.size {
    if has_match(text.bytes, starts[word], starts[word + 1], sought.bytes) { found.push(word) }
  }

  found
}

// Whether a match begins from `start` up to `end`.
fn has_match(text: [u8], start: Size, end: Size, sought: [u8]) -> Bool {
  for at in start..end {
    if (text[at] == space or text[at] == joint) and begins_with(text[at..], sought) { return true }
  }

  false
}

fn begins_with(text: [u8], sought: [u8]) -> Bool {
  var at = 0
  for byte in sought {
    if text.get(at) == joint {
      at += 1
      if byte == space { continue }
    }

    if text.get(at) != byte { return false }
    at += 1
  }

  true
}

fn PlainText.add_word(edit self, text: Str) {
  for hyphen in hyphens {
    if text.strip_suffix(hyphen) is some(stem) {
      @add(stem)
      @gap = @gap else joint
      return
    }
  }

  @add(text)
  @gap = space
}

fn PlainText.add(edit self, text: Str) {
  for char in text.chars {
    if common_forms.get(Int(char)) is some(form) {
      @add_form(form)
    } else {
      @add_form(form_of(char))
    }
  }
}

fn PlainText.add_form(edit self, form: Str) {
  for byte in form.bytes {
    if byte == space {
      @gap = space
    } else {
      if @gap.take() is some(gap) { @bytes.push(gap) }
      @bytes.push(byte)
    }
  }
}

// Those of most alphabets and of punctuation, since working them out for a whole book is too slow.
const common_forms: List<Text> =
  List.filled_by(0x2100, code => form_of(Char.of(u32(code)) else panic("it's a character")))

// A character's plain letters or digit, or a space, or nothing for an accent. Only letters are
// taken apart, since a footnote's ¹ isn't the digit 1.
fn form_of(char: Char) -> Text {
  parts = if unicode.is_letter(char) { unicode.nfkd("{char}") } else { "{char}" }
  var form = ""
  for part in parts.chars {
    if unicode.is_letter(part) or part is '0'..='9' {
      small = unicode.fold_full("{part}")
      form.add(irregular_form(small) else small)
    } else if unicode.category(part) is not :nonspacing_mark {
      form.add(" ")
    }
  }

  form
}

// Unicode doesn't take these apart, and calls the last a letter.
table irregular_form(small: Str) -> Str? {
  "æ"  => "ae"
  "œ"  => "oe"
  "đ"  => "d"
  "ħ"  => "h"
  "ı"  => "i"
  "ł"  => "l"
  "ø"  => "o"
  "ʼ"  => " "
  else => none
}
