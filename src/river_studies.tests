// A short reading for the tests of finding, going to a page and reopening.
import ./typesetter { Pages }

const texts: List<(Int, Text)> = [
  (
    11,
    """
      Rivers wander, and the driver of
      that change is the bend.¹ Sand is pro-
      vided by each bank of the ﬂood
      """,
  ),
  (
    12,
    """
      plain, and the mid-river bars grow.
      The Rhône has quiet pools, and
      the meander moves on downstream.
      """,
  ),
  (
    14,
    """
      Maps show the old channel, and
      the theme of this chapter is how
      a RIVER’S course can be read.
      """,
  ),
]

// Each page has a running head, and the first has a footnote.
pub fn file() -> Text {
  var pages = Pages {}
  for (page, text) in texts {
    pages.page = page
    pages.put_fixed_lines("River Studies", top: 50.0, size: 9.0)
    pages.put_fixed_lines(text.replace("\n", " / "))
  }

  pages.page = 11
  pages.put_note("1 See the river atlas.")
  pages.as_file()
}
