import ./typesetter { Pages, summary }

fn sidebars_on(pages: Pages) -> List<Text> {
  var page = blocks.find(pages.words)
  take_from(edit page, extent(page), 10.0)
    .map(sidebar => summary(sidebar.flat_map(block => block.words())))
}

test "narrow text on either side of a column is one sidebar, with its heading" {
  var pages = Pages {}
  left = each(0.0, 440.0)
  pages.fill(0.0, 0.0, 540.0, 1, "title", 18.0)
  pages.fill(120.0, 40.0, 300.0, 20, "body")
  pages.put_line(left, 35.0, "Terms", 12.0)
  size = each(8.0, 10.0)
  pages.fill(left, 55.0, 100.0, 4, "one", size)
  pages.fill(left, 110.0, 100.0, 4, "two", size)
  expect sidebars_on(pages) == ["Terms one two"]
}

test "sidebars that are far apart are separate" {
  var pages = Pages {}
  pages.fill(0.0, 0.0, 300.0, 30, "body")
  pages.fill(320.0, 0.0, 100.0, 3, "one", 8.0)
  pages.fill(320.0, 200.0, 100.0, 1, "two", 8.0)
  expect sidebars_on(pages) == ["one", "two"]
}

test "a sidebar may be longer than the text beside it" {
  var pages = Pages {}
  pages.fill(0.0, 0.0, 300.0, 4, "body")
  for index, name in ["one", "two", "three"] {
    pages.fill(320.0, 50.0 * F64(index), 100.0, 4, name, 8.0)
  }

  expect sidebars_on(pages) == ["one two three"]
}

test "a box that the text wraps around is a sidebar" {
  var pages = Pages {}
  pages.fill(0.0, 0.0, 300.0, 3, "body")
  pages.fill(0.0, 36.0, 190.0, 7, "body")
  pages.fill(210.0, 48.0, 90.0, 6, "box", 8.0)
  pages.fill(0.0, 120.0, 300.0, 3, "body")
  expect sidebars_on(pages) == ["box"]
}

test "a list or a quotation in an ordinary column isn't a sidebar" {
  var pages = Pages {}
  pages.fill(0.0, 0.0, 200.0, 20, "left")
  pages.fill(220.0, 0.0, 200.0, 4, "next")
  pages.fill(240.0, 60.0, 60.0, 5, "list", each(8.0, 10.0))
  expect sidebars_on(pages).is_empty()
}

test "nor are the last few words of the text, at the top of a column" {
  var pages = Pages {}
  pages.fill(0.0, 0.0, 200.0, 20, "left")
  pages.put_line(220.0, 0.0, "to the sea.")
  expect sidebars_on(pages).is_empty()
}

test "nor is a column that's beside a wide paragraph, if the page has others like it" {
  var pages = Pages {}
  pages.fill(0.0, 0.0, 120.0, 20, "a")
  pages.fill(140.0, 0.0, 260.0, 3, "wide")
  pages.fill(140.0, 50.0, 120.0, 16, "b")
  pages.fill(280.0, 50.0, 120.0, 16, "c")
  expect sidebars_on(pages).is_empty()
}
