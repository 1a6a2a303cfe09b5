// A footnote is offered at its word even if it's repeated, and a running foot isn't taken for one.
import ./document { Document }
import ./layout
import ./lens { Window }
import ./reader { Reader }
import ./readings { detours_of, outline_of }
import ./typesetter { Pages, summary }

// There's a page for each of `endings`, which is the word between its two runs of lines.
// `add_foot` is given the page's position.
fn reading_with(endings: [Text], add_foot: fn(edit Pages, Size)) -> Document {
  var pages = Pages {}
  for index, ending in endings {
    pages.page = index + 1
    pages.put_column(72.0, 372.0, 100.0, 3, "L")
    pages.put_measured(136.0, "{ending} 72-100")
    pages.put_column(72.0, 372.0, 148.0, 3, "M")
    add_foot(edit pages, index)
  }

  layout.analyze(pages.words)
}

fn put_ibid(edit pages: Pages, mark: Int) {
  pages.put_measured(220.0, "{mark} 72-76, Ibid. 79-97", 8.0)
}

test "a footnote that's the same on every page is offered at its word, and Tab takes it" {
  reading = reading_with(["said.¹", "said.¹", "said.¹"], (edit pages, _) => put_ibid(edit pages, 1))
  expect outline_of(reading) == "L said.¹ M L said.¹ M L said.¹ M"
  expect detours_of(reading) == List.filled(3, "footnote 1 Ibid. @said.¹")

  var student = Reader(reading)
  student.apply(:tour, Window { columns: 400, rows: 100 })
  expect summary(student.passage().words) == "1 Ibid."
}

test "so is one whose mark counts along with the pages" {
  reading = reading_with(
    ["said.¹", "said.²", "said.³"],
    (edit pages, index) => put_ibid(edit pages, index + 1),
  )
  expect outline_of(reading) == "L said.¹ M L said.² M L said.³ M"
  expect detours_of(reading)
    == ["footnote 1 Ibid. @said.¹", "footnote 2 Ibid. @said.²", "footnote 3 Ibid. @said.³"]
}

test "it's skipped if no word refers to it" {
  reading = reading_with(["said.", "said.", "said."], (edit pages, _) => put_ibid(edit pages, 1))
  expect outline_of(reading) == "L said. M L said. M L said. M"
  expect detours_of(reading) == List.filled(3, "margin 1 Ibid. @La")
}

test "a page's number is skipped, though a word seems to refer to it" {
  after = each("", " / 3")
  reading = reading_with(
    ["said.¹", "said.²", "said.³"],
    (edit pages, index) => pages.put_line(72.0, 220.0, "{index + 1}{after}", 8.0),
  )
  expect outline_of(reading) == "L said.¹ M L said.² M L said.³ M"
  expect detours_of(reading) == [1, 2, 3].map(number => "margin {number}{after} @La")
}
