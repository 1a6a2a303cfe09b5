// Reading on passes by repeated margin text and line numbers. heads.tests has more on heads.
import ./layout
import ./readings { detours_of }
import ./typesetter { Pages, summary }

fn put_head_and_number(edit pages: Pages) {
  pages.put_line(100.0, 20.0, "Rivers")
  pages.put_line(100.0, 700.0, "{pages.page}")
}

test "repeated margin text is left out of the main text, even on a page that has nothing else" {
  var pages = Pages {}
  for index, name in ["", "a", "", "b"] {
    pages.page = index + 1
    put_head_and_number(edit pages)
    if name != "" { pages.fill(0.0, 60.0, 300.0, 30, name) }
  }

  reading = layout.analyze(pages.words)
  expect summary(reading.main.words) == "a b"
  expect detours_of(reading)
    == ["margin Rivers 1 @a", "margin Rivers 2 @a", "margin Rivers 3 @a", "margin Rivers 4 @b"]
}

test "line numbers that are the same on every page are skipped" {
  var pages = Pages {}
  for page, name in ["a", "b"] {
    pages.page = page
    pages.put_column(100.0, 500.0, 100.0, 8, name)
    for line in 0..8 { pages.put_word(77.0, 100.0 + 12.0 * F64(line), "{line + 1}") }
  }

  reading = layout.analyze(pages.words)
  expect summary(reading.main.words) == "aa ab ac ad ae af ag ah ba bb bc bd be bf bg bh"
  expect detours_of(reading) == ["margin 1 2 3 4 5 6 7 8 @aa", "margin 1 2 3 4 5 6 7 8 @ba"]
}

type PageCount = Int where 1 <= it <= 3
type LineCount = Int where 8 <= it <= 26
type NumberGap = Int where 9 <= it <= 50
type Leading = Int where 12 <= it <= 24

// A paragraph ends after every `paragraph` lines, and may have extra space below it.
data Manuscript {
  pages: PageCount,
  lines: LineCount,
  gap: NumberGap,
  leading: Leading,
  paragraph: u8,
  is_spaced: Bool,
  has_small_numbers: Bool,
  starts_afresh: Bool,
}

test "reading on passes by line numbers, however they're set" (script: Manuscript) {
  var pages = Pages {}, number = 0
  size = if script.has_small_numbers { 6.0 } else { 10.0 }
  for page in 1..=script.pages {
    pages.page = page
    if script.starts_afresh { number = 0 }
    var top = 100.0
    for line in 1..=script.lines {
      number += 1
      right = 100.0 - F64(script.gap)
      pages.put_word(right - size / 2.0 * F64("{number}".size), top + 10.0 - size, "{number}", size)
      pages.put_line(100.0, top, "{"x".repeat(page)} {"it is so ".repeat(8)}")
      is_last = line % (3 + script.paragraph % 9) == 0
      top += F64(script.leading) + if is_last and script.is_spaced { 8.0 } else { 0.0 }
    }
  }

  expect layout.analyze(pages.words).main.words
    == pages.words.filter(word => word.text.to_int() is none)
}

test "a reading in which everything repeats still has a main text" {
  var pages = Pages {}
  for page in 1..=2 {
    pages.page = page
    put_head_and_number(edit pages)
    pages.put_line(0.0, 60.0, "Sign here")
  }

  expect summary(layout.analyze(pages.words).main.words) == "Sign here Sign here"
}
