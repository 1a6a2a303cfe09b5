import ./readings { detours_of, reading_of }
import ./typesetter { Pages, Type, summary }

test "pages are read in the order of their numbers, whatever order the file has" {
  var pages = Pages { page: 12 }
  pages.fill(0.0, 0.0, 190.0, 5, "c")
  pages.page = 9
  pages.fill(210.0, 0.0, 190.0, 5, "b")
  pages.fill(0.0, 0.0, 190.0, 5, "a")
  expect summary(analyze(pages.words).main.words) == "a b c"
}

test "a page that was scanned a little crooked is read in order" {
  var pages = Pages {}
  _ = pages.put_wrapped(0.0, 0.0, 450.0, "it is so ".repeat(62))
  pages.tilt(1.5)
  expect analyze(pages.words).main.words.map(word => word.id) == pages.words.map(word => word.id)
}

fn put_head_and_number(edit pages: Pages) {
  pages.put_line(100.0, 20.0, "Rivers")
  pages.put_line(100.0, 700.0, "{pages.page}")
}

test "repeated margin text is left out of the main text, even on a page that has nothing else" {
  var pages = Pages {}
  for index, name in ["", "a", "", "b"] {
    pages.page = index + 1
    put_head_and_number(edit pages)
    if name != "" { pages.fill(0.0, 60.0, 300.0, 30, name) }
  }

  reading = analyze(pages.words)
  expect summary(reading.main.words) == "a b"
  expect detours_of(reading)
    == ["margin Rivers 1 @a", "margin Rivers 2 @a", "margin Rivers 3 @a", "margin Rivers 4 @b"]
}

// Every page but the first has a head. The even pages have the author, and the odd ones the title.
fn with_alternating_heads(numbers: [Size]) -> Document {
  var pages = Pages {}
  for number in numbers {
    pages.page = number
    head = if number % 2 == 0 { "Okafor" } else { "Rivers" }
    if number > 1 { pages.put_measured(50.0, "{head} 200-240", 9.0) }
    pages.put_column(72.0, 372.0, 100.0, 6, "L")
  }

  analyze(pages.words)
}

test "running heads that alternate are skipped, and kept as each page's margin text" {
  reading = with_alternating_heads([1, 2, 3, 4, 5, 6, 7])
  expect summary(reading.main.words) == "La Lb Lc Ld Le Lf ".repeat(7).trim()
  [on_page_four] = reading.detours_near(3 * 6, :margin_text) else panic("there should be one")
  expect summary(reading.detours[on_page_four].passage.words) == "Okafor"
}

test "running heads that alternate are read if each is on only two pages" {
  reading = with_alternating_heads([1, 2, 3, 4, 5])
  expect summary(reading.main.words.filter(word => word.text.size > 2))
    == "Okafor Rivers Okafor Rivers"
}

test "a page is even or odd by its number, though some pages are missing" {
  expect with_alternating_heads([1, 2, 4, 5, 7, 8, 11]).main.words.size == 7 * 6
}

test "line numbers that are the same on every page are skipped" {
  var pages = Pages {}
  for page, name in ["a", "b"] {
    pages.page = page
    pages.put_column(100.0, 500.0, 100.0, 8, name)
    for line in 0..8 { pages.put_word(77.0, 100.0 + 12.0 * F64(line), "{line + 1}") }
  }

  reading = analyze(pages.words)
  expect summary(reading.main.words) == "aa ab ac ad ae af ag ah ba bb bc bd be bf bg bh"
  expect detours_of(reading) == ["margin 1 2 3 4 5 6 7 8 @aa", "margin 1 2 3 4 5 6 7 8 @ba"]
}

type PageCount = Int where 1 <= it <= 3
type LineCount = Int where 8 <= it <= 26
type NumberGap = Int where 9 <= it <= 50
type Leading = Int where 12 <= it <= 24

// A paragraph ends after every `paragraph` lines, and may have extra space below it.
data Manuscript {
  pages: PageCount,
  lines: LineCount,
  gap: NumberGap,
  leading: Leading,
  paragraph: u8,
  is_spaced: Bool,
  has_small_numbers: Bool,
  starts_afresh: Bool,
}

test "reading on passes by line numbers, however they're set" (script: Manuscript) {
  var pages = Pages {}, number = 0
  size = if script.has_small_numbers { 6.0 } else { 10.0 }
  for page in 1..=script.pages {
    pages.page = page
    if script.starts_afresh { number = 0 }
    var top = 100.0
    for line in 1..=script.lines {
      number += 1
      right = 100.0 - F64(script.gap)
      pages.put_word(right - size / 2.0 * F64("{number}".size), top + 10.0 - size, "{number}", size)
      pages.put_line(100.0, top, "{"x".repeat(page)} {"it is so ".repeat(8)}")
      is_last = line % (3 + script.paragraph % 9) == 0
      top += F64(script.leading) + if is_last and script.is_spaced { 8.0 } else { 0.0 }
    }
  }

  expect analyze(pages.words).main.words == pages.words.filter(word => word.text.to_int() is none)
}

test "a reading in which everything repeats still has a main text" {
  var pages = Pages {}
  for page in 1..=2 {
    pages.page = page
    put_head_and_number(edit pages)
    pages.put_line(0.0, 60.0, "Sign here")
  }

  expect summary(analyze(pages.words).main.words) == "Sign here Sign here"
}

test "a footnote is offered at the word that refers to it, or else at the end of its page" {
  var pages = Pages {}
  pages.fill(0.0, 0.0, 190.0, 5, "a")
  pages.put_line(0.0, 60.0, "silt² settles")
  pages.fill(210.0, 0.0, 190.0, 6, "b")
  pages.put_line(0.0, 90.0, "1 Lost", 8.0)
  pages.put_line(0.0, 100.0, "2 Fine grains", 8.0)
  reading = analyze(pages.words)
  expect summary(reading.main.words) == "a silt² settles b"
  expect detours_of(reading) == ["footnote 2 Fine grains @silt²", "footnote 1 Lost @b"]
}

test "a sidebar is offered at the end of the paragraph beside it" {
  var pages = Pages {}
  for index, name in ["a", "b", "c"] { pages.fill(120.0, 80.0 * F64(index), 300.0, 6, name) }
  pages.fill(0.0, 100.0, 100.0, 10, "aside", 8.0)
  reading = analyze(pages.words)
  expect summary(reading.main.words) == "a b c" and detours_of(reading) == ["sidebar aside @b"]
  expect reading.main.words[reading.detours[0].anchor + 1].text == "c"
}

test "a short list that's alone in the last column isn't taken for a sidebar" {
  var pages = Pages {}
  pages.fill(0.0, 0.0, 200.0, 20, "a")
  pages.fill(220.0, 0.0, 200.0, 20, "b")
  pages.page = 2
  pages.fill(0.0, 0.0, 200.0, 20, "c")
  pages.fill(220.0, 0.0, 50.0, 5, "list")
  expect summary(analyze(pages.words).main.words) == "a b c list"
}

test "a stretched line is whole at the top of a column, above a short line and a heading" {
  var pages = Pages {}
  top_line = "version 72-107, permanently 118-178, authorizes 189-239, you 250-268, to 279-288"
  pages.put_measured(76.0, top_line, 12.0)
  pages.put_measured(90.0, "choose 72-105, that 108-126, version. 129-167", 12.0)
  pages.put_measured(115.0, "Rights 72-111", 14.0)
  pages.put_column(72.0, 288.0, 141.0, 3, "L", 12.0)
  pages.put_column(324.0, 540.0, 76.0, 8, "R", 12.0)
  expect reading_of(pages)
    == "version permanently authorizes you to choose that version. | Rights | La Lb Lc | "
      + "Ra Rb Rc Rd Re Rf Rg Rh"
}

test "stretched lines in a row are whole, and in the block of their paragraph" {
  var pages = Pages {}
  pages.put_measured(76.0, "distribution 72-118, of 132-140, derivative 154-194, or 208-216")
  pages.put_measured(
    88.0,
    "collective 72-110, works 120-144, based 153-176, on 185-195, the 204-216",
  )
  pages.put_measured(100.0, "Library. 72-104")
  pages.put_column(72.0, 216.0, 112.0, 3, "L")
  pages.put_column(234.0, 378.0, 76.0, 6, "R")
  expect reading_of(pages)
    == "distribution of derivative or collective works based on the Library. La Lb Lc | "
      + "Ra Rb Rc Rd Re Rf"
}

test "stretched lines are whole at the foot of a column" {
  var pages = Pages {}
  pages.put_column(72.0, 216.0, 76.0, 6, "L")
  pages.put_column(234.0, 378.0, 76.0, 3, "R")
  pages.put_measured(112.0, "Contributions. 234-353")
  pages.put_measured(124.0, "You 244-260, may 273-290, add 302-317, Your 329-349, own 361-378")
  pages.put_measured(136.0, "copyright 234-272, statement 286-324, to 337-345, Your 359-378")
  expect reading_of(pages)
    == "La Lb Lc Ld Le Lf | "
      + "Ra Rb Rc Contributions. You may add Your own copyright statement to Your"
}

test "a gutter parts two columns, though it's narrower than their stretched spaces" {
  var pages = Pages {}
  pages.put_measured(76.0, "published 72-115, by 130-141, the 156-169, Free 184-204")
  pages.put_measured(76.0, "problems 214-251, or 264-272, concerns. 285-318, See 332-346")
  pages.put_measured(88.0, "Foundation. 72-125, below. 214-245")
  pages.put_column(72.0, 204.0, 100.0, 4, "L")
  pages.put_column(214.0, 346.0, 100.0, 4, "R")
  expect reading_of(pages)
    == "published by the Free Foundation. La Lb Lc Ld | problems or concerns. See below. Ra Rb Rc Rd"
}

// Three columns, and a heading over the middle one. The others begin at `outer_top`.
fn three_columns(outer_top: F64) -> Pages {
  var pages = Pages {}
  pages.put_measured(76.0, "Terms 258-304, of 309-324, Use 329-354", 18.0)
  pages.put_column(72.0, 220.0, outer_top, 6, "L")
  pages.put_column(232.0, 380.0, 110.0, 6, "M")
  pages.put_column(392.0, 540.0, outer_top, 6, "R")
  pages
}

test "a short title that's centered over three columns comes first" {
  expect reading_of(three_columns(110.0))
    == "Terms of Use | La Lb Lc Ld Le Lf | Ma Mb Mc Md Me Mf | Ra Rb Rc Rd Re Rf"
}

test "a title over two columns comes before their headings, and brings no line with it" {
  var pages = Pages {}
  pages.put_measured(80.0, "Sharing 169-300, Rights 306-443", 22.0)
  pages.put_measured(116.0, "Introduction 72-144", 14.0)
  pages.put_measured(116.0, "ends. 324-519", 12.0)
  pages.put_measured(144.0, "Methods 324-387", 14.0)
  pages.put_column(72.0, 288.0, 137.0, 6, "L", 12.0)
  pages.put_column(324.0, 540.0, 165.0, 4, "R", 12.0)
  expect reading_of(pages)
    == "Sharing Rights | Introduction | La Lb Lc Ld Le Lf | ends. | Methods | Ra Rb Rc Rd"
}

test "a heading that has columns level with it is read in its own column" {
  expect reading_of(three_columns(76.0))
    == "La Lb Lc Ld Le Lf | Terms of Use | Ma Mb Mc Md Me Mf | Ra Rb Rc Rd Re Rf"
}

// Reads three columns from 110 down, with what `add` puts around them, and gives the first word of
// each block.
fn around_three_columns(add: fn(edit Pages)) -> Text {
  var pages = Pages {}
  for index, name in ["a", "b", "c"] {
    pages.put_column(160.0 * F64(index), 160.0 * F64(index) + 148.0, 110.0, 9, name)
  }

  add(edit pages)
  reading_of(pages).split_text(" | ").map(block => block.cut(' ').0).join(" ")
}

test "a title is in larger type, and within one size of the body's type of the middle" {
  (title, size, expected) = each(
    ("Law 224-264", 18.0, "Law aa ba ca"),
    ("Law 204-244", 11.0, "Law aa ba ca"),
    ("Law 225-265", 18.0, "aa Law ba ca"),
    ("Law 214-254", 10.0, "aa Law ba ca"),
  )
  expect around_three_columns((edit pages) => pages.put_measured(88.0, title, size)) == expected
}

test "headings that are level with each other aren't a title" {
  found = around_three_columns((edit pages) => {
    pages.put_measured(88.0, "One 0-40, Two 214-254, Six 428-468", 14.0)
  })

  expect found == "One aa Two ba Six ca"
}

test "a centered heading isn't a title if the columns begin above it" {
  found = around_three_columns((edit pages) => {
    for index, name in ["x", "y", "z"] {
      pages.put_column(160.0 * F64(index), 160.0 * F64(index) + 148.0, 62.0, 2, name)
    }

    pages.put_measured(90.0, "Law 214-254", 14.0)
  })

  expect found == "xa aa ya Law ba za ca"
}

test "a column's heading isn't a title, though a sidebar puts it at the middle of the page" {
  var pages = Pages {}
  pages.put_column(0.0, 206.0, 100.0, 2, "L")
  pages.put_column(0.0, 206.0, 140.0, 6, "M")
  pages.put_measured(100.0, each("end. 226-300", "end. 241-300"))
  pages.put_measured(122.0, "Rights 226-290", 14.0)
  pages.put_column(226.0, 432.0, 140.0, 6, "R")
  pages.put_column(452.0, 522.0, 150.0, 4, "S", 8.0)
  expect readings.summary_by_block(analyze(pages.words))
    == "La Lb | Ma Mb Mc Md Me Mf | end. | Rights | Ra Rb Rc Rd Re Rf"
}

test "a few short lines in each corner come before the title" {
  found = around_three_columns((edit pages) => {
    pages.put_column(0.0, 70.0, 30.0, 3, "x")
    pages.put_column(330.0, 468.0, 30.0, 2, "y", 8.0)
    pages.put_measured(84.0, "Law 214-254", 18.0)
  })

  expect found == "xa ya Law aa ba ca"
}

test "a title of three lines that's narrower than the gutter isn't a sidebar" {
  var pages = Pages {}
  pages.put_column(181.0, 199.0, 30.0, 3, "T", 18.0)
  pages.put_column(0.0, 180.0, 100.0, 4, "L")
  pages.put_column(200.0, 380.0, 100.0, 4, "R")
  expect reading_of(pages) == "Ta Tb Tc | La Lb Lc Ld | Ra Rb Rc Rd"
}

test "skipped text in a side margin doesn't put a title off center" {
  var pages = three_columns(110.0)
  pages.put_line(0.0, 130.0, "Draft")
  pages.page = 2
  pages.put_line(0.0, 130.0, "Draft")
  pages.put_column(72.0, 540.0, 76.0, 12, "W")
  expect summary(analyze(pages.words).main.words[..4]) == "Terms of Use La"
}

// A column may begin with a heading, with the end of a paragraph, or lower than the others.
type Opening = text | heading | last_line | picture
type Openings = List<Opening> where 1 <= it.size <= 5
type TitleWords = Int where 1 <= it <= 6
type TitleLines = List<TitleWords> where 1 <= it.size <= 3
type OffCenter = Int where -9 <= it <= 9

test "a centered title is read after what's above it, and before all of the columns" (
  openings: Openings,
  title_lines: TitleLines,
  off_center: OffCenter,
  is_spaced_out: Bool,
  has_journal: Bool,
) {
  var pages = Pages {}, top = 30.0
  width = 200.0 * F64(openings.size) - 20.0
  if has_journal {
    pages.put_line(each(0.0, width - 40.0), 10.0, "Journal", 9.0)
  }

  for count in title_lines {
    left = (width - 23.4 * F64(count) + 5.4) / 2.0 + F64(off_center)
    pages.put_line(left, top, "On ".repeat(count), 18.0)
    top += if is_spaced_out { 36.0 } else { 21.0 }
  }

  for index, opening in openings {
    left = 200.0 * F64(index)
    if opening is :heading { pages.put_line(left, top + 10.0, "Methods", 14.0) }
    if opening is :last_line { pages.put_line(left, top + 10.0, "ends here.") }
    start = top + if opening is :text { 10.0 } else { 32.0 }
    _ = pages.put_wrapped(left, start, 180.0, "text ".repeat(60), Type { is_justified: true })
  }

  expect analyze(pages.words).main.words.map(word => word.id) == pages.words.map(word => word.id)
}

// A few positions, sizes and texts, so that words often touch, overlap and repeat.
type Step = Int where 0 <= it <= 12

table Sample  | text: Str {
  word        | "river"
  long_word   | "sedimentation"
  number      | "1"
  next_number | "2"
  bullet      | "•"
  starred     | "bank*"
  star        | "*"
}

data Scattered { page: Step, column: Step, row: Step, size: Step, sample: Sample }
type Scatter = List<Scattered> where not it.is_empty()

test "however words are scattered, each is in exactly one block" (scatter: Scatter) {
  var pages = Pages {}
  for word in scatter {
    pages.page = word.page % 3
    size = [6.0, 8.0, 10.0, 10.0, 24.0][word.size % 5]
    pages.put_word(F64(word.column * 15), F64(word.row * 11), word.sample.text, size)
  }

  reading = analyze(pages.words)
  found = words_by_block(reading.main)
    + reading.detours.flat_map(detour => words_by_block(detour.passage))
  expect found.sorted_by(word => word.id) == pages.words
}

// The ends of what the file allows. Far from the corner, a tiny size is lost in rounding.
const odd_positions = [0.0, 5.0, 12.0, 24.0, 36.0, 100.0, 130.0, -1e12, 1e12, 1e-300]
const odd_widths = [0.0, 4.0, 20.0, 90.0, 300.0, 1e12, 1e-300]
const odd_heights = [10.0, 10.0, 8.0, 1e12, 1e-300, 5e-324]
const odd_pages = [0, 0, 1, 2, Size.largest()]

data OddRow { page: u8, left: u8, top: u8, width: u8, height: u8, sample: Sample }
type OddRows = List<OddRow> where not it.is_empty()

fn pick<T: Copy>(choices: [T], choice: u8) -> T { choices[choice % choices.size] }

// The proof that no word is lost says nothing of a layout that panics.
test "no file that's accepted stops the layout, however odd its numbers are" (rows: OddRows) {
  var contents = "page,left,top,width,height,text\n"
  for row in rows {
    contents.add("{pick(odd_pages, row.page)},{pick(odd_positions, row.left)},")
    contents.add("{pick(odd_positions, row.top)},{pick(odd_widths, row.width)},")
    contents.add("{pick(odd_heights, row.height)},{row.sample.text}\n")
  }

  given = words.parse(contents)
  reading = analyze(given)
  found = words_by_block(reading.main)
    + reading.detours.flat_map(detour => words_by_block(detour.passage))
  expect found.sorted_by(word => word.id) == given
}

fn words_by_block(passage: Passage) -> List<Word> {
  var found = List<Word>()
  while found.size < passage.words.size {
    block = passage.block_at(found.size)
    expect block.start == found.size and block.end > block.start
    expect passage.words[block.start..block.end].all(
      word => word.page == passage.words[block.start].page
    )
    found.extend(passage.words[block.start..block.end])
  }

  found
}

const sample: [u8] = embed "../samples/rivers.csv"

test "the sample is read as a person would read it" {
  reading = analyze(words.parse(sample.utf8() else panic("the sample is UTF-8")))
  var openings = List<Text>(), word = 0
  while word < reading.main.words.size {
    openings.push(summary(reading.main.words[word..word + 2]))
    word = reading.main.block_at(word).end
  }

  expect openings.join(", ")
    == "Why Rivers, No river, The fastest, A farmer, Cutting the, A bend, Such lakes, Old maps, "
      + "Measuring a, To say, A canal, Large rivers, Engineers once, "
      + "Giving it, Today many, The results, A winding, Before the"
  expect detours_of(reading) == [
    "margin Geography 201: Course Reader 41 @Why",
    "footnote 1 Straight reaches are seldom more than ten times as long as the channel is wide. @1",
    "footnote 2 This is called an oxbow lake, or in Australia a billabong. @2",
    "margin Geography 201: Course Reader 42 @Measuring",
    "sidebar Key terms Meander: one full bend of a river. Point bar: the sand that builds up "
      + "inside a bend. Reach: any stretch of a river. @reach.",
    "margin Geography 201: Course Reader 43 @Giving",
    "footnote * Insects come back sooner still. @them.*",
  ]
}
