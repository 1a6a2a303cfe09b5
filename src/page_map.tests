import ./layout
import ./typesetter { Pages }

fn map_at(pages: Pages, text: Str) -> List<Text> {
  var frame = Frame.new((columns, rows))
  word = pages.words.first_where(each => each.text == text) else panic("no such word")
  draw(edit frame, layout.analyze(pages.words), word)
  frame.text().lines().map(line => line.trim_end().pad_end(columns))
}

fn three_pages() -> Pages {
  var pages = Pages {}
  for page in 1..=3 {
    pages.page = page
    pages.put_line(120.0, 0.0, "On Rivers and Deltas")
    if page == 3 { break }
    pages.fill(0.0, 40.0, 175.0, 30, "left")
    pages.fill(185.0, 40.0, 175.0, 36, "next")
    pages.put_line(0.0, 450.0, "{page * 3} A note at the foot of the left column", 8.0)
  }

  pages.put_line(0.0, 40.0, "The end")
  pages
}

test "the map shows the columns, the note, the running head and the student's word" {
  expect map_at(three_pages(), "next") == [
    "       ····       ",
    "▒▒▒▒▒▒▒▒  █▒▒▒▒▒▒▒",
    "▒▒▒▒▒▒▒▒  ▒▒▒▒▒▒▒▒",
    "▒▒▒▒▒▒▒▒  ▒▒▒▒▒▒▒▒",
    "▒▒▒▒▒▒▒▒  ▒▒▒▒▒▒▒▒",
    "▒▒▒▒▒▒▒▒  ▒▒▒▒▒▒▒▒",
    "▒▒▒▒▒▒▒▒  ▒▒▒▒▒▒▒▒",
    "▒▒▒▒▒▒▒▒  ▒▒▒▒▒▒▒▒",
    "▒▒▒▒▒▒▒▒  ▒▒▒▒▒▒▒▒",
    "▒▒▒▒▒▒▒▒  ▒▒▒▒▒▒▒▒",
    "▒▒▒▒▒▒▒▒  ▒▒▒▒▒▒▒▒",
    "░░░░░░░   ▒▒▒▒▒▒▒▒",
  ]
}

test "a page with little on it is drawn at the same scale as the others" {
  expect map_at(three_pages(), "end")[..3].map(line => line.trim_end()) == ["       ····", "█", ""]
}

test "a page whose only word has no width can be drawn" {
  var pages = Pages {}
  pages.put_line(5.0, 5.0, "I")
  pages.words[0].rect.right = 5.0
  expect map_at(pages, "I").count(line => line.contains(here)) == 1
}
