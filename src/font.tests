fn picture(text: Str) -> List<Text> {
  List.filled_by(height, row => {
    letters = spell(text)
      .map(glyph => glyph.map(column => if has_dot(column, row) { "#" } else { "." }).join(""))
    letters.join(" ")
  })
}

test "letters are drawn with their accents, and a capital makes room for one" {
  expect picture("gïÉç") == [
    ".... ... ...#. ....",
    ".... #.# ..#.. ....",
    ".... ... ..... ....",
    ".### ##. ##### .###",
    "#..# .#. #.... #...",
    "#..# .#. ####. #...",
    "#..# .#. #.... #...",
    ".### ### ##### .###",
    "...# ... ..... ...#",
    "###. ... ..... .##.",
  ]
}

test "every printable ASCII character has a glyph, and no two glyphs are the same" {
  for byte in 32..127 { expect glyphs.has(Char(u8(byte))) }
  for char, glyph in glyphs {
    if not is_accent(char) {
      expect glyphs.count((other, each) => each == glyph and not is_accent(other)) == 1
    }
  }
}

test "the same text looks the same however it's encoded" {
  expect spell("e\u{301}") == spell("é")
  expect spell("ﬁeld") == spell("field")
  expect spell("a\u{200b}b") == spell("ab")
}

test "a symbol is never shown as something that means another thing" {
  expect spell("10²") != spell("102")
  expect spell("1¾") == spell("1\u{fffd}")
  expect spell("≮") == spell("\u{fffd}")
}

test "a character that the font lacks is a box" {
  expect spell(each("川", "\x1b", "\u{301}", "\u{200b}")) == [glyphs[unknown]]
}

test "any text has something to show" (text: Text) {
  expect not spell(text).is_empty() and spell(text).all(glyph => not glyph.is_empty())
}

test "a raised letter isn't drawn as a plain one, and a second accent doesn't spoil its letter" {
  expect spell("2ⁿ") != spell("2n")
  expect spell("ế")[0] == spell("ê")[0]
}

fn without_accents(glyph: Glyph) -> Glyph { glyph.map(column => column & 0b1111_1000) }

// These ranges have the Latin letters, with the raised and the lowered ones.
test "a letter has a box if it would be drawn as a plain one, or would lose its shape" {
  (first, end) = each((0xc0, 0x2e5), (0x1d00, 0x1f00), (0x2070, 0x20a0))
  for code in first..end {
    char = Char.of(u32(code)) else panic("it's a character")
    spelled = spell("{char}")
    if not unicode.is_letter(char) or spelled.has(glyphs[unknown]) { continue }

    // The long s is just another form of s.
    expect char == 'ſ'
      or not glyphs.any(
        (plain, glyph) => plain != char and spelled == [glyph] and unicode.is_letter(plain)
      )
    if unicode.nfd("{char}").char_list() is [base, _, ..] and "acemnorsuvwxz".contains("{base}") {
      expect without_accents(spelled[0]) == without_accents(glyphs[base])
    }
  }
}
