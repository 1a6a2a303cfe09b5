// Sets text on pages for the tests. Each letter is half as wide as the type is high, unless the
// type is proportional.
import ./geometry { Rect }
import ./words { Word }

pub data Type {
  size: F64 = 10.0,
  line_spacing: F64 = 1.2,
  is_justified: Bool = false,
  is_proportional: Bool = false,
  indent: F64 = 0.0,  // of the first line
}

// The widths of a to z in Times, in hundredths of the type's size. Anything else takes 50.
const letter_widths = [
  44, 50, 44, 50, 44, 33, 50, 50, 28, 28, 50, 28, 78, 50, 50, 50, 50, 33, 39, 28, 50, 50, 72, 50,
  50, 44,
]

// Text is added to page `page`.
pub data Pages { words: List<Word> = [], page: Size = 1 }

// Wraps `text` to `width`, and returns the top of the line that would come next.
pub fn Pages.put_wrapped(
  edit self,
  left: F64,
  top: F64,
  width: F64,
  text: Str,
  style: Type = Type {},
) -> F64 {
  lines = wrap(text, width, style)
  var y = top
  for index, line in lines {
    is_stretched = style.is_justified and index < lines.size - 1 and line.size > 1
    ink = line.sum(word => word_width(word, style))
    indent = if index == 0 { style.indent } else { 0.0 }
    space = if is_stretched {
      (width - indent - ink) / F64(line.size - 1)
    } else {
      0.3 * style.size
    }

    var x = left + indent
    for word in line {
      @put_between(x, x + word_width(word, style), y, word, style.size)
      x += word_width(word, style) + space
    }

    y += style.line_spacing * style.size
  }

  y
}

pub fn Pages.put_line(edit self, left: F64, top: F64, text: Str, size: F64 = 10.0) {
  _ = @put_wrapped(left, top, 10_000.0, text, Type { size })
}

// Adds lines that are parted by " / ", one under another. Their letters, spaces and leading grow
// with the size of the type.
pub fn Pages.put_scaled_lines(edit self, left: F64, top: F64, text: Str, size: F64 = 10.0) {
  for row, line in text.split_text(" / ").list() {
    @put_line(left, top + (size + 2.0) * F64(row), line, size)
  }
}

// The same, but in any size of type each character is 5 wide, each space is 3, and lines are 12
// apart.
pub fn Pages.put_fixed_lines(
  edit self,
  text: Str,
  left: F64 = 72.0,
  top: F64 = 100.0,
  size: F64 = 10.0,
) {
  start = @words.size
  @put_scaled_lines(left, top, text)
  for edit word in @words[start..] { word.rect.bottom = word.rect.top + size }
}

pub fn Pages.put_note(edit self, text: Str, left: F64 = 72.0, top: F64 = 220.0) {
  @put_fixed_lines(text, left, top, 8.0)
}

// Adds `rows` full lines, whose words are all `name`.
pub fn Pages.fill(
  edit self,
  left: F64,
  top: F64,
  width: F64,
  rows: Size,
  name: Str,
  size: F64 = 10.0,
) {
  per_line = wrap("{name} ".repeat(200), width, Type { size })[0].size
  _ = @put_wrapped(left, top, width, "{name} ".repeat(per_line * rows), Type { size })
}

pub fn Pages.put_word(edit self, left: F64, top: F64, text: Str, size: F64 = 10.0) {
  @put_between(left, left + word_width(text, Type { size }), top, text, size)
}

// Adds words whose edges were measured in a real font, given as "version 72-107, to 118-127".
pub fn Pages.put_measured(edit self, top: F64, words: Str, size: F64 = 10.0) {
  for word in words.split_text(", ") {
    (text, some(edges)) = word.cut(' ') else panic("a word has edges")
    [left, right] = edges.split('-').filter_map(edge => edge.to_float()) else panic("two edges")
    @put_between(left, right, top, text, size)
  }
}

// Adds `rows` lines of one word each, from `left` to `right`. For the name L, they're La, Lb and
// so on.
pub fn Pages.put_column(
  edit self,
  left: F64,
  right: F64,
  top: F64,
  rows: Size,
  name: Str,
  size: F64 = 10.0,
) {
  for row in 0..rows {
    @put_between(left, right, top + (size + 2.0) * F64(row), "{name}{Char(u8(97 + row))}", size)
  }
}

// Turns all that has been set, as a scanner might. Each word keeps its size.
pub fn Pages.tilt(edit self, degrees: F64) {
  (sine, cosine) = (degrees.to_radians().sin(), degrees.to_radians().cos())
  for edit word in @words {
    (x, y) = (word.rect.middle_across(), word.rect.middle_down())
    word.rect = word.rect.moved(x * cosine - y * sine - x, x * sine + y * cosine - y)
  }
}

// As the disability office would supply it.
pub fn Pages.as_file(self) -> Text {
  var rows = "page,left,top,width,height,text\n"
  for word in @words {
    rect = word.rect
    rows.add("{word.page},{rect.left},{rect.top},{rect.width()},{rect.height()},\"{word.text}\"\n")
  }

  rows
}

fn Pages.put_between(edit self, left: F64, right: F64, top: F64, text: Str, size: F64) {
  rect = Rect { left, top, right, bottom: top + size }
  @words.push(Word { id: @words.size, page: @page, rect, text })
}

// Writes each run of the same word once, so that what `fill` added reads as its name.
pub fn summary(words: [Word]) -> Text {
  var texts = words.map(word => word.text)
  texts.dedup()
  texts.join(" ")
}

fn word_width(word: Str, style: Type) -> F64 {
  if not style.is_proportional { return 0.5 * style.size * F64(word.char_count()) }
  style.size * F64(word.char_list().sum(char => letter_widths.get(Int(char) - 97) else 50)) / 100.0
}

fn wrap(text: Str, width: F64, style: Type) -> List<List<Text>> {
  var lines = List<List<Text>>(), used = 0.0
  for word in text.words() {
    used += 0.3 * style.size + word_width(word, style)
    if lines.is_empty() or used > width {
      used = word_width(word, style) + if lines.is_empty() { style.indent } else { 0.0 }
      lines.push([])
    }

    lines[lines.size - 1].push(word)
  }

  lines
}
