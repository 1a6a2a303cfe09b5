// A footer that isn't repeated is read after its page's text, and changes nothing else.
import ./layout
import ./passages { deltas, plain, rivers, run_on }
import ./readings { detours_of, main_text }
import ./typesetter { Pages }

test "a footer in the body's type is read after the main text, and leaves the footnote alone" {
  footer = each("vii", "- 7 -", "Page 7", "© 2020 The Authors")
  var pages = Pages {}
  pages.put_fixed_lines(rivers)
  pages.put_note("1 See the atlas.")
  pages.put_fixed_lines(footer, top: 700.0)
  reading = layout.analyze(pages.words)
  expect main_text(reading) == run_on([rivers, footer])
  expect detours_of(reading) == ["footnote 1 See the atlas. @bend.¹"]
}

test "a footnote that no word refers to is still offered at the end of the text" {
  var pages = Pages {}
  pages.put_fixed_lines(plain)
  pages.put_note("1 See the atlas.")
  pages.put_fixed_lines(each("vii", "7"), top: 700.0)
  expect detours_of(layout.analyze(pages.words)) == ["footnote 1 See the atlas. @flood."]
}

test "a repeated footnote is still offered" {
  var pages = Pages {}
  for page in [2, 1] {
    pages.page = page
    pages.put_fixed_lines("{rivers} / {"so ".repeat(page)}")
    pages.put_note("1 Ibid.")
  }

  pages.put_fixed_lines("vii", top: 245.0)
  expect detours_of(layout.analyze(pages.words)) == List.filled(2, "footnote 1 Ibid. @bend.¹")
}

test "small type is main text if what's below it is close, a paragraph, or starts above the margin" {
  var pages = Pages {}
  pages.put_fixed_lines(rivers)
  pages.put_note("1 A map of the bend")
  match each("close", "paragraph", "spaced lines") {
    "close" => pages.put_fixed_lines("So it goes on.", top: 242.0)
    "paragraph" => pages.put_fixed_lines(deltas, top: 700.0)
    else => for top in [400.0, 550.0, 700.0] { pages.put_fixed_lines("Why?", top: top) }
  }

  expect layout.analyze(pages.words).detours.is_empty()
}

fn broken_over_page() -> Pages {
  var pages = Pages { page: 2 }
  pages.put_fixed_lines("vided by each bank of the flood.")
  pages.page = 1
  pages.put_fixed_lines("Rivers wander, and the driver of / that change is the bend. Sand is pro-")
  pages
}

test "a word isn't joined to its page's footer" {
  var pages = broken_over_page()
  expect main_text(layout.analyze(pages.words)).contains("Sand is provided by")

  footer = each("vii", "https://doi.org/10.1000/xyz123")
  pages.put_fixed_lines(footer, top: 700.0, size: each(8.0, 10.0))
  expect main_text(layout.analyze(pages.words)).contains("Sand is pro- {footer} vided by")
}

test "nor to one of several rows, or of several lines in small type" {
  var pages = broken_over_page()
  (top, size) = each((720.0, 10.0), (710.0, 8.0))
  pages.put_fixed_lines("doi:10.1000/xyz123", top: 700.0, size: size)
  pages.put_fixed_lines("vii", top: top, size: size)
  expect main_text(layout.analyze(pages.words)).contains("pro- doi:10.1000/xyz123 vii vided")
}

test "nor is a footnote's word" {
  var pages = Pages {}
  pages.put_fixed_lines(rivers)
  pages.put_note("1 See the river at-")
  pages.put_note("vii", top: 700.0)
  expect detours_of(layout.analyze(pages.words)) == ["footnote 1 See the river at- vii @bend.¹"]
}

test "a word is still joined past a picture, and from a last line that's set off" {
  var pages = broken_over_page()
  pages.put_fixed_lines("vided by each bank, and the silt / of the bed is the same.", top: 600.0)
  pages.put_fixed_lines("Clay is pro-", top: 700.0)
  text = main_text(layout.analyze(pages.words))
  expect text.contains("Sand is provided by") and text.contains("Clay is provided by")
}
