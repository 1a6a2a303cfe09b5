// A footnote is offered at its word even if it's repeated, and a running foot isn't taken for one.
import ./document { Document }
import ./layout
import ./lens { Window }
import ./reader { Reader }
import ./readings { detours_of, outline_of }
import ./typesetter { Pages, summary }

// There's a page for each of `endings`, which is the word between its two runs of lines.
// `add_foot` is given the page's position.
fn reading_with(endings: [Text], add_foot: fn(edit Pages, Size)) -> Document {
  var pages = Pages {}
  for index, ending in endings {
    pages.page = index + 1
    pages.put_column(72.0, 372.0, 100.0, 3, "L")
    pages.put_measured(136.0, "{ending} 72-100")
    pages.put_column(72.0, 372.0, 148.0, 3, "M")
    add_foot(edit pages, index)
  }

  layout.analyze(pages.words)
}

fn put_ibid(edit pages: Pages, mark: Int) {
  pages.put_measured(220.0, "{mark} 72-76, Ibid. 79-97", 8.0)
}

test "a footnote that's the same on every page is offered at its word, and Tab takes it" {
  reading = reading_with(["said.¹", "said.¹", "said.¹"], (edit pages, _) => put_ibid(edit pages, 1))
  expect outline_of(reading) == "L said.¹ M L said.¹ M L said.¹ M"
  expect detours_of(reading) == List.filled(3, "footnote 1 Ibid. @said.¹")

  var student = Reader(reading)
  window = Window { columns: 400, rows: 100 }
  student.apply(:tour, window)
  expect student.word().text == "said.¹"
  student.apply(:tour, window)
  expect summary(student.passage().words) == "1 Ibid."
}

test "so is one whose mark counts along with the pages" {
  reading = reading_with(
    ["said.¹", "said.²", "said.³"],
    (edit pages, index) => put_ibid(edit pages, index + 1),
  )
  expect outline_of(reading) == "L said.¹ M L said.² M L said.³ M"
  expect detours_of(reading)
    == ["footnote 1 Ibid. @said.¹", "footnote 2 Ibid. @said.²", "footnote 3 Ibid. @said.³"]
}

test "it's skipped if no word refers to it" {
  reading = reading_with(["said.", "said.", "said."], (edit pages, _) => put_ibid(edit pages, 1))
  expect outline_of(reading) == "L said. M L said. M L said. M"
  expect detours_of(reading) == List.filled(3, "margin 1 Ibid. @La")
}

test "a page's number is skipped, though a word seems to refer to it" {
  after = each("", " / 3")
  reading = reading_with(
    ["said.¹", "said.²", "said.³"],
    (edit pages, index) => pages.put_line(72.0, 220.0, "{index + 1}{after}", 8.0),
  )
  expect outline_of(reading) == "L said.¹ M L said.² M L said.³ M"
  expect detours_of(reading) == [1, 2, 3].map(number => "margin {number}{after} @La")
}

test "it's skipped if it's in the body's size, or isn't at the foot" {
  (top, size) = each((220.0, 10.0), (50.0, 8.0))
  reading = reading_with(
    ["said.¹", "said.¹"],
    (edit pages, _) => pages.put_line(72.0, top, "1 Ibid.", size),
  )
  expect detours_of(reading) == List.filled(2, "margin 1 Ibid. @La")
}

test "a note that only a sidebar refers to is offered at the end of its page" {
  reading = reading_with(["said.", "said."], (edit pages, index) => {
    pages.put_line(385.0, 140.0, "see {["this", "that"][index]} too¹", 8.0)
    put_ibid(edit pages, 1)
  })

  expect detours_of(reading).filter(detour => not detour.starts_with("sidebar"))
    == List.filled(2, "footnote 1 Ibid. @Mc")
}

// With so few, the same one is often on most pages.
table Citation | text: Str {
  same_work    | "Ibid."
  same_place   | "Loc. cit."
}

// If it `shares_word`, the next note's reference is in a list with this one's.
data Note { citation: Citation, shares_word: Bool }
type Notes = List<Note> where it.size <= 3
type NotesByPage = List<Notes> where 2 <= it.size <= 5
type Marks = from_one_on_each_page | running_on | signs

// The running foot looks like a note, and often has the number of one on its page.
test "each note is offered at its word, whichever are repeated, and the running foot never is" (
  book: NotesByPage,
  marks: Marks,
  is_spaced: Bool,
  has_running_foot: Bool,
) {
  var pages = Pages {}, count = 0, text = List<Size>(), expected = List<Text>()
  for page, notes in book {
    pages.page = page + 1
    start = pages.words.size
    if marks is not :running_on { count = 0 }
    pages.put_column(72.0, 372.0, 100.0, 20, "L")

    var lines = List<Text>(), waiting = List<Text>(), references = List<Text>()
    for index, note in notes {
      count += 1
      mark = if marks is :signs { ["*", "†", "‡"][index] } else { "{count}" }
      lines.push("{mark} {note.citation.text}")
      waiting.push(lines[index])
      references.push(mark)
      if note.shares_word and index < notes.size - 1 { continue }

      word = "said[{references.join(",")}]"
      pages.put_word(72.0, 340.0 + 12.0 * F64(index), word)
      expected.append(waiting.map(line => "footnote {line} @{word}"))
      waiting.clear()
      references.clear()
    }

    text.append(pages.words[start..].map(word => word.id))
    for index, line in lines {
      pages.put_line(72.0, 600.0 + F64(index) * if is_spaced { 16.0 } else { 9.0 }, line, 8.0)
    }

    if has_running_foot { pages.put_line(72.0, 660.0, "{pages.page} Rivers", 8.0) }
  }

  reading = layout.analyze(pages.words.reversed())
  expect reading.main.words.map(word => word.id) == text
  expect detours_of(reading).filter(detour => not detour.starts_with("margin")) == expected
}
