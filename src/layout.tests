import ./document { Passage }
import ./readings { detours_of }
import ./typesetter { Pages, summary }

test "pages are read in the order of their numbers, whatever order the file has" {
  var pages = Pages { page: 12 }
  pages.fill(0.0, 0.0, 190.0, 5, "c")
  pages.page = 9
  pages.fill(210.0, 0.0, 190.0, 5, "b")
  pages.fill(0.0, 0.0, 190.0, 5, "a")
  expect summary(analyze(pages.words).main.words) == "a b c"
}

test "a page that was scanned a little crooked is read in order" {
  var pages = Pages {}
  _ = pages.put_wrapped(0.0, 0.0, 450.0, "it is so ".repeat(62))
  pages.tilt(1.5)
  expect analyze(pages.words).main.words.map(word => word.id) == pages.words.map(word => word.id)
}

test "a footnote is offered at the word that refers to it, or else at the end of its page" {
  var pages = Pages {}
  pages.fill(0.0, 0.0, 190.0, 5, "a")
  pages.put_line(0.0, 60.0, "silt² settles")
  pages.fill(210.0, 0.0, 190.0, 6, "b")
  pages.put_line(0.0, 90.0, "1 Lost", 8.0)
  pages.put_line(0.0, 100.0, "2 Fine grains", 8.0)
  reading = analyze(pages.words)
  expect summary(reading.main.words) == "a silt² settles b"
  expect detours_of(reading) == ["footnote 2 Fine grains @silt²", "footnote 1 Lost @b"]
}

test "a sidebar is offered at the end of the paragraph beside it" {
  var pages = Pages {}
  for index, name in ["a", "b", "c"] { pages.fill(120.0, 80.0 * F64(index), 300.0, 6, name) }
  pages.fill(0.0, 100.0, 100.0, 10, "aside", 8.0)
  reading = analyze(pages.words)
  expect summary(reading.main.words) == "a b c" and detours_of(reading) == ["sidebar aside @b"]
  expect reading.main.words[reading.detours[0].anchor + 1].text == "c"
}

test "a short list that's alone in the last column isn't taken for a sidebar" {
  var pages = Pages {}
  pages.fill(0.0, 0.0, 200.0, 20, "a")
  pages.fill(220.0, 0.0, 200.0, 20, "b")
  pages.page = 2
  pages.fill(0.0, 0.0, 200.0, 20, "c")
  pages.fill(220.0, 0.0, 50.0, 5, "list")
  expect summary(analyze(pages.words).main.words) == "a b c list"
}

// A few positions, sizes and texts, so that words often touch, overlap and repeat.
type Step = Int where 0 <= it <= 12

table Sample  | text: Str {
  word        | "river"
  long_word   | "sedimentation"
  number      | "1"
  next_number | "2"
  bullet      | "•"
  starred     | "bank*"
  star        | "*"
}

data Scattered { page: Step, column: Step, row: Step, size: Step, sample: Sample }
type Scatter = List<Scattered> where not it.is_empty()

test "however words are scattered, each is in exactly one block" (scatter: Scatter) {
  var pages = Pages {}
  for word in scatter {
    pages.page = word.page % 3
    size = [6.0, 8.0, 10.0, 10.0, 24.0][word.size % 5]
    pages.put_word(F64(word.column * 15), F64(word.row * 11), word.sample.text, size)
  }

  reading = analyze(pages.words)
  found = words_by_block(reading.main)
    + reading.detours.flat_map(detour => words_by_block(detour.passage))
  expect found.sorted_by(word => word.id) == pages.words
}

// The ends of what the file allows. Far from the corner, a tiny size is lost in rounding.
const odd_positions = [0.0, 5.0, 12.0, 24.0, 36.0, 100.0, 130.0, -1e12, 1e12, 1e-300]
const odd_widths = [0.0, 4.0, 20.0, 90.0, 300.0, 1e12, 1e-300]
const odd_heights = [10.0, 10.0, 8.0, 1e12, 1e-300, 5e-324]
const odd_pages = [0, 0, 1, 2, Size.largest()]

data OddRow { page: u8, left: u8, top: u8, width: u8, height: u8, sample: Sample }
type OddRows = List<OddRow> where not it.is_empty()

fn pick<T: Copy>(choices: [T], choice: u8) -> T { choices[choice % choices.size] }

// The proof that no word is lost says nothing of a layout that panics.
test "no file that's accepted stops the layout, however odd its numbers are" (rows: OddRows) {
  var contents = "page,left,top,width,height,text\n"
  for row in rows {
    contents.add("{pick(odd_pages, row.page)},{pick(odd_positions, row.left)},")
    contents.add("{pick(odd_positions, row.top)},{pick(odd_widths, row.width)},")
    contents.add("{pick(odd_heights, row.height)},{row.sample.text}\n")
  }

  given = words.parse(contents)
  reading = analyze(given)
  found = words_by_block(reading.main)
    + reading.detours.flat_map(detour => words_by_block(detour.passage))
  expect found.sorted_by(word => word.id) == given
}

fn words_by_block(passage: Passage) -> List<Word> {
  var found = List<Word>()
  while found.size < passage.words.size {
    block = passage.block_at(found.size)
    expect block.start == found.size and block.end > block.start
    expect passage.words[block.start..block.end].all(
      word => word.page == passage.words[block.start].page
    )
    found.extend(passage.words[block.start..block.end])
  }

  found
}

const sample: [u8] = embed "../samples/rivers.csv"

test "the sample is read as a person would read it" {
  reading = analyze(words.parse(sample.utf8() else panic("the sample is UTF-8")))
  var openings = List<Text>(), word = 0
  while word < reading.main.words.size {
    openings.push(summary(reading.main.words[word..word + 2]))
    word = reading.main.block_at(word).end
  }

  expect openings.join(", ")
    == "Why Rivers, No river, The fastest, A farmer, Cutting the, A bend, Such lakes, Old maps, "
      + "Measuring a, To say, A canal, Large rivers, Engineers once, "
      + "Giving it, Today many, The results, A winding, Before the"
  expect detours_of(reading) == [
    "margin Geography 201: Course Reader 41 @Why",
    "footnote 1 Straight reaches are seldom more than ten times as long as the channel is wide. @1",
    "footnote 2 This is called an oxbow lake, or in Australia a billabong. @2",
    "margin Geography 201: Course Reader 42 @Measuring",
    "sidebar Key terms Meander: one full bend of a river. Point bar: the sand that builds up "
      + "inside a bend. Reach: any stretch of a river. @reach.",
    "margin Geography 201: Course Reader 43 @Giving",
    "footnote * Insects come back sooner still. @them.*",
  ]
}
