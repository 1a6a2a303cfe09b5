// A footer that isn't repeated is read after its page's text, and changes nothing else.
import ./layout
import ./passages { main_text, rivers, run_on }
import ./readings { detours_of }
import ./typesetter { Pages }

test "a footer in the body's type is read after the main text, and leaves the footnote alone" {
  footer = each("vii", "- 7 -", "Page 7", "© 2020 The Authors")
  var pages = Pages {}
  pages.put_text(rivers)
  pages.put_note("1 See the atlas.")
  pages.put_text(footer, top: 700.0)
  reading = layout.analyze(pages.words)
  expect main_text(reading) == run_on([rivers, footer])
  expect detours_of(reading) == ["footnote 1 See the atlas. @bend.¹"]
}
