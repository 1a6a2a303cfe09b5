import ./order
import ./typesetter { Pages, summary }

fn page_of_text() -> Pages {
  var pages = Pages {}
  pages.fill(0.0, 0.0, 200.0, 10, "body")
  pages
}

fn notes_on(pages: Pages) -> List<Text> {
  var page = order.arrange(blocks.find(pages.words), 10.0)
  take_from(edit page, 10.0).map(note => summary(note.blocks.flat_map(block => block.words())))
}

test "small type with a mark at the foot of a column is a footnote" {
  var pages = page_of_text()
  note = each("1 See Leopold", "1. See", "[1] See", "¹See", "1See", "* See", "†† See")
  pages.put_line(0.0, 140.0, note, each(8.0, 9.0))
  pages.put_line(20.0, 170.0, "57")
  expect notes_on(pages) == [note]
}

test "a mark may run into a small letter, or a raised one into a number" {
  var pages = page_of_text()
  note = each("1https://example.org", "¹de Vries", "*see above", "¹1995 census")
  pages.put_line(0.0, 140.0, note, 8.0)
  expect notes_on(pages) == [note]
}

test "a note in the body's size is known by its raised mark" {
  var pages = page_of_text()
  pages.put_word(0.0, 139.0, "1", 6.0)
  pages.put_line(5.0, 140.0, "See Leopold")
  expect notes_on(pages) == ["1 See Leopold"]
}

test "a numbered item, a quotation and a page's number stay in the text" {
  var pages = page_of_text()
  (text, size) = each(
    ("1. Measure it", 10.0),
    ("It flows on", 8.0),
    ("3rd edition", 8.0),
    ("§3 applies", 8.0),
    ("57", 8.0),
  )
  pages.put_line(0.0, 140.0, text, size)
  expect notes_on(pages).is_empty()
}

test "small type with more text below it isn't a footnote" {
  var pages = page_of_text()
  pages.put_line(0.0, 140.0, "1 Gauge readings", 8.0)
  pages.fill(0.0, 170.0, 200.0, 3, "more")
  expect notes_on(pages).is_empty()
}

test "a note at the foot of one column is found, though the next column is longer" {
  var pages = page_of_text()
  pages.put_line(0.0, 140.0, "1 See", 8.0)
  pages.fill(220.0, 0.0, 200.0, 20, "next")
  expect notes_on(pages) == ["1 See"]
}

test "one-line notes far below two columns aren't run together" {
  var pages = page_of_text()
  pages.fill(210.0, 0.0, 200.0, 10, "next")
  pages.put_line(160.0, 300.0, "1 See this", 8.0)
  pages.put_line(210.0, 300.0, "2 And that", 8.0)
  expect notes_on(pages) == ["1 See this", "2 And that"]
}

test "a quotation isn't a note just because one of its lines begins with a number" {
  var pages = page_of_text()
  pages.put_line(0.0, 140.0, "The dam broke on", 8.0)
  pages.put_line(0.0, 150.0, "12 March.", 8.0)
  expect notes_on(pages).is_empty()
}

test "notes with no space between them are told apart" {
  var pages = page_of_text()
  pages.put_line(0.0, 120.0, "floods⁴")
  for index, line in ["from before.", "4 Seen on", "12 March.", "5 See", "* Also"] {
    pages.put_line(0.0, 140.0 + 10.0 * F64(index), line, 8.0)
  }

  pages.put_line(0.0, 198.0, "A second paragraph", 8.0)
  expect notes_on(pages)
    == ["from before.", "4 Seen on 12 March.", "5 See", "* Also A second paragraph"]
}

test "a number in the rest of an earlier note doesn't hide the notes after it" {
  var pages = page_of_text()
  pages.put_line(0.0, 120.0, "silt⁵ and clay⁶")
  for index, line in ["347 U.S. 483.", "5 See", "6 Also"] {
    pages.put_line(0.0, 140.0 + 10.0 * F64(index), line, 8.0)
  }

  expect notes_on(pages) == ["347 U.S. 483.", "5 See", "6 Also"]
}

fn reference_in(text: Str, mark: Mark) -> Text? {
  var pages = Pages {}
  pages.put_line(0.0, 0.0, text)
  pages.words[try find_reference(mark, blocks.find(pages.words))].text
}

test "a reference is found in each of its forms, and an ordinary number isn't one" {
  reference = each("silt²", "silt.²", "silt[2].", "[2]", "silt.2")
  expect reference_in("2 or 0.2 of 12 silt¹² {reference} and", :number(2)) == some(reference)
  expect reference_in("CO2 in silt²", :number(2)) == "silt²"
  expect reference_in("clay** silt*", :sign("*")) == "silt*"
  expect reference_in("only 2 banks", :number(2)) is none
}

test "a reference may be inside a quotation, or one of a list" {
  reference = each("“silt²”", "silt²?", "silt²,³", "silt[2,3]")
  expect reference_in("1,2 or 2,000 {reference} and", :number(2)) == some(reference)
}

test "a small raised number is a reference" {
  var pages = Pages {}
  pages.put_line(0.0, 10.0, "2 banks")
  pages.put_word(33.0, 9.0, "2", 6.0)
  expect find_reference(:number(2), blocks.find(pages.words)) == 2
}

type NoteNumber = Int where 1 <= it <= 120
type MarkStyle = spaced | run_in | raised

table Opening | text: Str {
  capital     | "See"
  address     | "https://example.org"
  small       | "van"
  quotation   | "“Rivers”"
  year        | "1995"
}

table Closing | text: Str {
  nothing     | ""
  period      | "."
  question    | "?"
  quotation   | ",”"
  bracket     | ")"
}

// If it `shares_word`, the next note's reference is in a list with this one's.
data Note { style: MarkStyle, opening: Opening, closing: Closing, shares_word: Bool }
type Notes = List<Note> where 1 <= it.size <= 5

fn raised(number: Int) -> Text {
  "{number}".bytes.map(digit => "{superscript_digits.char_list()[digit - '0']}").join("")
}

// The page may begin with the rest of an earlier note, and that with a number.
test "however its mark and its reference are written, each note is found, and tied to its word" (
  first: NoteNumber,
  notes: Notes,
  has_rest: Bool,
) {
  var pages = page_of_text(), lines = List<Text>(), references = List<Size>(), word = "silt"
  if has_rest { lines.push("347 U.S. 483.") }
  for index, note in notes {
    number = first + index
    lines.push(match note.style {
      :run_in if note.opening is not :year => "{number}{note.opening.text} it"
      :raised => "{raised(number)}{note.opening.text} it"
      else => "{number} {note.opening.text} it"
    })

    references.push(pages.words.size)
    word.add(raised(number))
    if note.shares_word and index < notes.size - 1 {
      word.add(",")
    } else {
      pages.put_word(0.0, 120.0 + 12.0 * F64(index), "{word}{note.closing.text}")
      word = "silt"
    }
  }

  for index, line in lines { pages.put_line(0.0, 200.0 + 10.0 * F64(index), line, 8.0) }

  expect notes_on(pages) == lines
  text = blocks.find(pages.words.filter(each => each.rect.top < 200.0))
  for index, id in references { expect find_reference(:number(first + index), text) == id }
}
