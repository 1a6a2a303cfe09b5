// The large letters. They're drawn in font.txt, in bands: a line that names the characters, and
// then a line for each row of dots. An accent is named on a dotted circle.
import unicode

// Capitals fill rows 1 to 7, and small letters 3 to 7. The rest is for accents and tails.
pub const height = 10

// A column of dots, with the top row in the lowest bit.
pub type Column = u16
pub type Glyph = List<Column>

pub fn has_dot(column: Column, row: Int) -> Bool { (column >> row) & 1 == 1 }

const drawing: [u8] = embed "font.txt"
const glyphs: Map<Char, Glyph> = read_bands(drawing.utf8() else panic("font.txt isn't UTF-8"))

// This is a box, so that the student can tell that something is there.
const unknown = '\u{fffd}'

const above_small_letters: Column = 0b111

// Returns a glyph for each letter that a person would see, and always at least one.
pub fn spell(text: Str) -> List<Glyph> {
  claim not result.is_empty()

  var spelled = List<Glyph>(), letter: Char? = none
  for whole in unicode.nfc(text).chars {
    for char in parts_of(whole).chars { add_part(edit spelled, edit letter, char) }
  }

  if spelled.is_empty() { [glyphs[unknown]] } else { spelled }
}

// Draws é as e with an accent, and ﬁ as f and i. Only letters on the line are taken apart, since 1¾
// isn't 13/4, and 2ⁿ isn't 2n.
fn parts_of(char: Char) -> Text {
  if glyphs.has(look_alike(char)) { return "{look_alike(char)}" }
  if unicode.is_default_ignorable(char) { return "" }

  is_on_line = unicode.category(char) is not :modifier_letter and char != 'ª'
  if unicode.is_letter(char) and is_on_line { unicode.nfkd("{char}") } else { "{char}" }
}

// `letter` is what the last glyph was drawn for, as long as it has room for an accent above it.
fn add_part(edit spelled: List<Glyph>, edit letter: Char?, char: Char) {
  glyph = glyphs.get(char) else glyphs[unknown]
  if not is_accent(char) {
    spelled.push(glyph)
    letter = char
    return
  }

  has_room = glyphs.has(char) and (letter is not none or not is_above(glyph))
  if has_room and edit spelled.last() is some(base) {
    if is_above(glyph) {
      if letter == some('i') and base == glyphs['i'] { base = glyphs['ı'] }
      letter = none
    }

    // An accent below may be lost in the letter's tail.
    marked = accented(base, glyph)
    if marked != base {
      base = marked
      return
    }
  }

  spelled.push(glyphs[unknown])
  letter = none
}

fn is_accent(char: Char) -> Bool { char is '\u{300}'..='\u{36f}' }

fn is_above(glyph: Glyph) -> Bool { glyph.any(column => column & above_small_letters != 0) }

fn accented(take base: Glyph, accent: Glyph) -> Glyph {
  var glyph = if is_above(accent) and is_above(base) {
    base.map(column => shortened(column))
  } else {
    base
  }

  glyph.grow_to(accent.size, 0)
  offset = (glyph.size - accent.size + 1) / 2
  for index, column in accent { glyph[offset + index] |= column }
  glyph
}

// Makes a tall letter as short as a small one, by leaving out rows 2 and 6.
fn shortened(column: Column) -> Column {
  ((column & 0b10) << 2) | ((column & 0b11_1000) << 1) | (column & 0b11_1000_0000)
}

table look_alike(char: Char) -> Char {
  '\u{2010}' or '\u{2011}' or '\u{ad}' => '-'
  '−'                                  => '–'
  'º'                                  => '°'
  '′' or 'ʼ'                           => '\''
  '\u{2033}'                           => '"'
  '◦' or '▪' or '■' or '●' or '○'      => '•'
  '\u{a0}' or '\u{2009}' or '\u{202f}' => ' '
  else                                 => char
}

fn read_bands(text: Str) -> Map<Char, Glyph> {
  var found = Map<Char, Glyph>()
  found[' '] = [0, 0]
  for band in text.split_text("\n\n") {
    lines = band.lines()
    rows = lines[1..].map(line => line.words().list())
    for index, name in lines[0].words().list() {
      char = name.char_list().last() else panic("a name is never empty")
      found[char] = read_glyph(rows.map(row => row[index]))
    }
  }

  found
}

fn read_glyph(rows: [Str]) -> Glyph {
  require rows.size == height

  var glyph = List.filled(rows[0].size, Column(0))
  for y, row in rows {
    for x, dot in row.bytes {
      if dot == '#' { glyph[x] |= Column(1) << y }
    }
  }

  glyph
}
