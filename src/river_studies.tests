// A short reading for the tests of finding, going to a page and reopening.

const pages: List<(Int, Text)> = [
  (
    11,
    """
      Rivers wander, and the driver of
      that change is the bend.¹ Sand is pro-
      vided by each bank of the ﬂood
      """,
  ),
  (
    12,
    """
      plain, and the mid-river bars grow.
      The Rhône has quiet pools, and
      the meander moves on downstream.
      """,
  ),
  (
    14,
    """
      Maps show the old channel, and
      the theme of this chapter is how
      a RIVER’S course can be read.
      """,
  ),
]

// Each page has a running head, and the first has a footnote.
pub fn file() -> Text {
  var rows = "page,left,top,width,height,text\n"
  for (page, text) in pages {
    rows.add(rows_for(page, 50, 9, "River Studies"))
    for index, line in text.lines() { rows.add(rows_for(page, 100 + 12 * index, 10, line)) }
  }

  rows + rows_for(11, 220, 8, "1 See the river atlas.")
}

fn rows_for(page: Int, top: Int, height: Int, line: Str) -> Text {
  var rows = "", left = 72
  for word in line.words() {
    width = 5 * word.char_count()
    rows.add("{page},{left},{top},{width},{height},\"{word}\"\n")
    left += width + 3
  }

  rows
}
