import ./typesetter { Pages, Type, summary }

// The file's order must not matter, so the words are given backward.
fn blocks_on(pages: Pages) -> List<Block> {
  find(pages.words.reversed()).sorted_by(block => (block.rect.left, block.rect.top))
}

fn summaries(pages: Pages) -> List<Text> { blocks_on(pages).map(block => summary(block.words())) }

test "words make lines, and lines make a block" {
  var pages = Pages {}
  _ = pages.put_wrapped(0.0, 0.0, 70.0, "one two three four five six")
  [block] = blocks_on(pages) else panic("there should be one block")
  expect block.lines.map(line => summary(line.words)) == ["one two three", "four five six"]
}

test "a gutter as narrow as the type is high parts two columns" {
  var pages = Pages {}
  pages.fill(0.0, 0.0, 89.0, 5, "left")
  pages.fill(99.0, 0.0, 89.0, 5, "next")
  expect summaries(pages) == ["left", "next"]
}

test "half a line of extra space parts two paragraphs, at any line spacing" {
  var pages = Pages {}
  style = Type { line_spacing: each(1.0, 1.2, 1.7, 2.3) }
  below = pages.put_wrapped(0.0, 0.0, 100.0, "first ".repeat(12), style)
  _ = pages.put_wrapped(0.0, below + 5.0, 100.0, "second ".repeat(12), style)
  expect summaries(pages) == ["first", "second"]
}

test "a title doesn't join the columns that are close below it" {
  var pages = Pages {}
  pages.put_line(0.0, 0.0, "Title Title Title Title", 16.0)
  pages.fill(0.0, 18.0, 89.0, 5, "left")
  pages.fill(99.0, 18.0, 89.0, 5, "next")
  expect summaries(pages) == ["Title", "left", "next"]
}

test "a superscript stays in its line, and so does a word that's a little crooked" {
  var pages = Pages {}
  pages.put_word(0.0, 10.0, "silt")
  pages.put_word(20.0, 8.0, "1", 6.0)
  pages.put_word(26.0, 11.5, "and")
  pages.put_word(0.0, 22.0, "clay")
  expect summaries(pages) == ["silt 1 and clay"]
}

test "a stretched line is put back together" {
  var pages = Pages {}
  text = "one two three four five six seven eight unquestionably nine ten eleven twelve"
  _ = pages.put_wrapped(0.0, 0.0, 110.0, text, Type { is_justified: true })
  expect summaries(pages) == [text]
}

test "the end of a stretched line is put back, though no line is directly below it" {
  var pages = Pages {}
  pages.put_line(0.0, 0.0, "one two")
  pages.put_line(48.0, 0.0, "three")
  pages.put_line(0.0, 12.0, "four")
  pages.put_line(0.0, 30.0, "five six seven eight")
  expect summaries(pages) == ["one two three four", "five six seven eight"]
}

test "a line is whole if its spaces are up to three times the size of the type" {
  var pages = Pages {}
  (line, expected) = each(
    ("one 0-30, two 60-90, three 120-150", "one two three four"),
    ("one 0-30, two 61-89, three 120-150", "one four"),
  )
  pages.put_measured(0.0, line)
  pages.put_measured(12.0, "four 0-20")
  pages.put_column(0.0, 150.0, 40.0, 2, "L")
  expect summaries(pages)[0] == expected
}

test "a stretched line may have a doubled space, an unstretched one or a raised mark" {
  var pages = Pages {}
  line = each(
    "a 0-30, b. 42-60, c 84-108, d 120-150",
    "a 0-30, b. 46-60, c 63-104, d 120-150",
    "a 0-30, b. 46-100, c 100-104, d 120-150",
  )
  pages.put_measured(0.0, line)
  pages.put_measured(12.0, "e 0-20")
  pages.put_column(0.0, 150.0, 40.0, 2, "L")
  expect summaries(pages) == ["a b. c d e", "La Lb"]
}

test "an indented line that's stretched is in one block with a last line that ends in the indent" {
  var pages = Pages {}
  pages.put_measured(0.0, each("a 36-60, b 75-110, c 125-150", "a 36-70, b 76-110, c 116-150"))
  pages.put_measured(12.0, "d 0-20")
  pages.put_column(0.0, 150.0, 40.0, 2, "L")
  expect summaries(pages) == ["a b c d", "La Lb"]
}

test "so is an indented line that's ragged" {
  var pages = Pages {}
  pages.put_measured(0.0, "a 15-{each(105, 140)}")
  pages.put_measured(12.0, "b 0-8")
  pages.put_column(0.0, 150.0, 40.0, 2, "L")
  expect summaries(pages) == ["a b", "La Lb"]
}

test "another column may show how wide a stretched line's is" {
  var pages = Pages {}
  pages.put_column(0.0, 150.0, 0.0, 4, "L")
  pages.put_measured(0.0, "one 160-195, two 215-255, three 275-310")
  pages.put_measured(12.0, "four 160-180")
  expect summaries(pages) == ["La Lb Lc Ld", "one two three four"]
}

test "stretched lines are whole, though a river of white runs through them" {
  var pages = Pages {}
  pages.put_column(0.0, 150.0, 0.0, 2, "L")
  pages.put_measured(32.0, "a 0-30, b 55-95, c 120-150")
  pages.put_measured(44.0, "d 0-34, e 58-92, f 116-150")
  pages.put_measured(56.0, "g 0-27, h 52-99, i 124-150")
  expect summaries(pages) == ["La Lb", "a b c d e f g h i"]
}

test "a stretched line is whole, though the short lines around it end where one of its words does" {
  var pages = Pages {}
  pages.put_column(0.0, 150.0, 0.0, 2, "L")
  pages.put_column(160.0, 310.0, 8.0, 5, "R")
  right = each(70, 115)
  pages.put_measured(24.0, "end. 0-{right}")
  pages.put_measured(44.0, "a 0-20, b 35-70, c 85-115, d 130-150")
  pages.put_measured(56.0, "e 0-{right}")
  expect summaries(pages) == ["La Lb end.", "a b c d e", "Ra Rb Rc Rd Re"]
}

test "a gutter as wide as the spaces parts two columns, even below a line that's as wide as both" {
  var pages = Pages {}
  pages.put_column(0.0, 310.0, 0.0, 2, "W")
  pages.put_measured(40.0, "a 0-40, b 50-100, c 110-150, d 160-190, e 200-250, f 260-310")
  pages.put_column(0.0, 150.0, 52.0, each(2, 6), "L")
  pages.put_column(160.0, 310.0, 52.0, each(1, 2, 6), "R")
  expect blocks_on(pages).map(block => summary(block.lines[0].words)) == ["Wa", "a b c", "d e f"]
}

test "a table that fills its column isn't taken for stretched lines" {
  var pages = Pages {}
  pages.put_column(0.0, 150.0, 0.0, 2, "L")
  second_row = each("a 0-30, b 55-95, c 120-150", "a 0-18, b 55-80, c 120-140")
  pages.put_measured(40.0, "a 0-30, b 55-95, c 120-150")
  for row in 1..each(2, 3, 6) { pages.put_measured(40.0 + 12.0 * F64(row), second_row) }
  expect summaries(pages) == ["La Lb", "a", "b", "c"]
}

test "a narrow first column of a table isn't joined to the long cells beside it" {
  var pages = Pages {}
  pages.put_column(0.0, 150.0, 0.0, 2, "L")
  pages.put_measured(40.0, "1990 0-20")
  pages.put_column(36.0, 150.0, 40.0, 3, "R")
  expect summaries(pages) == ["La Lb", "1990", "Ra Rb Rc"]
}

test "a box that the text wraps around isn't joined to its lines" {
  var pages = Pages {}
  pages.put_column(0.0, 300.0, 0.0, 2, "W")
  pages.put_column(0.0, 200.0, 40.0, 4, "L")
  pages.put_column(215.0, 300.0, 40.0, 3, "S", each(8.0, 10.0))
  expect summaries(pages) == ["Wa Wb", "La Lb Lc Ld", "Sa Sb Sc"]
}

test "a heading isn't joined to the column beside it, even just below a wide paragraph" {
  var pages = Pages {}
  pages.fill(0.0, 0.0, 188.0, 3, "wide")
  pages.fill(0.0, 45.0, 89.0, 8, "left")
  pages.put_line(99.0, 45.0, "Heading")
  pages.fill(99.0, 65.0, 89.0, 6, "next")
  expect summaries(pages) == ["wide", "left", "Heading", "next"]
}

test "the marks of a list stay with their items" {
  var pages = Pages {}
  (first, second) = each(("•", "•"), ("1.", "2."), ("(a)", "(b)"), ("[9]", "[10]"), ("1", "2"))
  pages.put_word(0.0, 0.0, first)
  pages.put_line(32.0, 0.0, "sand")
  pages.put_line(32.0, 12.0, "grains")
  pages.put_word(0.0, 24.0, second)
  pages.put_line(32.0, 24.0, "clay")
  pages.fill(0.0, 60.0, 100.0, 4, "text")
  expect summaries(pages) == ["{first} sand grains {second} clay", "text"]
}

test "an equation's number isn't joined to the next column" {
  var pages = Pages {}
  pages.fill(0.0, 0.0, 89.0, 3, "left")
  pages.put_word(74.0, 48.0, "(1)")
  pages.fill(0.0, 72.0, 89.0, 3, "left")
  pages.fill(99.0, 0.0, 89.0, 9, "next")
  expect summaries(pages) == ["left", "left", "(1)", "next"]
}

test "a drop cap comes first in its paragraph" {
  var pages = Pages {}
  pages.put_word(0.0, each(-1.0, 1.0), "R", 34.0)
  pages.put_line(19.0, 0.0, "ivers wander")
  pages.put_line(19.0, 12.0, "over their")
  pages.put_line(19.0, 24.0, "flood plains")
  pages.put_line(0.0, 36.0, "for centuries")
  expect summaries(pages) == ["R ivers wander over their flood plains for centuries"]
}
