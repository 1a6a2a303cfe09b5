// A list is read just as it is with 1., 2., 3., whichever marks it has.
import random
import ./layout
import ./passages { deltas, lakes, plain, run_on }
import ./prose
import ./readings { ids_by_block, main_text }
import ./typesetter { Pages, Type }

test "each mark is just before its item, on a page with no other paragraph" {
  listed = each("1. 2. 3.", "(1) (2) (3)", "(i) (ii) (iii)", "I. II. III.", "— — —", "-- -- --")
  marks = listed.words().list()
  var pages = Pages {}
  pages.put_fixed_lines("Answer all three questions.", top: 76.0)
  pages.put_fixed_lines("{plain} / {deltas} / {lakes}", 108.0)
  for index, mark in marks { pages.put_fixed_lines(mark, top: 100.0 + 36.0 * F64(index)) }

  reading = layout.analyze(pages.words)
  expect main_text(reading)
    == run_on(["Answer all three questions.", marks[0], plain, marks[1], deltas, marks[2], lakes])
  expect reading.detours.is_empty()
}

test "a word is joined in a list, below a paragraph" {
  marks = each("(1) (2) (3)", "(i) (ii) (iii)", "I. II. III.", "— — —").words().list()
  var pages = Pages {}
  pages.put_fixed_lines(plain)
  pages.put_fixed_lines(
    "The sand that is pro- / vided by each bank. / The silt that is de- / posited by the flood. / The clay.",
    107.0,
    148.0,
  )
  for index, mark in marks { pages.put_fixed_lines(mark, top: 148.0 + 24.0 * F64(index)) }

  text = main_text(layout.analyze(pages.words))
  expect text.contains("is provided by") and text.contains("is deposited by")
}

test "a narrow mark stays with its item, though only the wider ones are close to theirs" {
  var pages = Pages {}
  pages.put_fixed_lines(plain)
  for index, mark in ["I.", "II.", "III."] {
    pages.put_fixed_lines(mark, top: 148.0 + 24.0 * F64(index))
    pages.put_fixed_lines("Why?", 119.0, 148.0 + 24.0 * F64(index))
  }

  expect main_text(layout.analyze(pages.words)).ends_with("I. Why? II. Why? III. Why?")
}

test "an equation's number isn't a mark, though no pairs of lines show the gutter beside it" {
  number = each("(1)", "(ii)")
  var pages = Pages {}
  pages.put_column(72.0, 372.0, 100.0, 3, "L")
  pages.put_measured(148.0, "x 200-240, {number} 357-372")
  pages.put_column(72.0, 372.0, 172.0, 3, "M")
  pages.put_column(390.0, 600.0, 100.0, 9, "R")
  expect main_text(layout.analyze(pages.words)).starts_with("La Lb Lc x {number} Ma Mb Mc")
}

table Counter | texts: Str {
  numbers     | "1 2 3 4 5"
  letters     | "a b c d e"
  capitals    | "A B C D E"
  greek       | "α β γ δ ε"
  roman       | "i ii iii iv v"
  big_roman   | "I II III IV V"
}

table Wrapper | before: Str | after: Str {
  full_stop   | ""          | "."
  round       | "("         | ")"
  closing     | ""          | ")"
  square      | "["         | "]"
}

type Dash = Int where 0 <= it <= 4
type Marks = counted(Counter, Wrapper) | dashes(Dash)

fn Marks.text(self, index: Size) -> Text {
  match self {
    :counted(counter, wrapper) =>
      "{wrapper.before}{counter.texts.words().list()[index]}{wrapper.after}"
    :dashes(dash) => ["-", "–", "—", "―", "−"][dash]
  }
}

type ItemWords = Int where 3 <= it <= 30
type Items = List<ItemWords> where 2 <= it.size <= 5
type Hang = Int where 28 <= it <= 40
type Spacing = Int where 0 <= it <= 12
type Opening = nothing | line | paragraph

// The items begin `hang` from the left of their marks. The list may be in a second column.
data Paper {
  items: Items,
  hang: Hang,
  spacing: Spacing,
  opening: Opening,
  is_justified: Bool,
  has_column_before: Bool,
  seed: u64,
}

// The ids of each block's words, and of the list's marks.
data Blocks { ids: List<List<Size>>, marks: List<Size> }

fn Blocks.starts_apart_from_marks(self) -> List<Size> {
  @ids.map(block => block[0]).filter(id => not @marks.has(id))
}

// The words are set in the order that a person would read them, and have to come out in it.
fn Paper.blocks_with(self, marks: Marks) -> Blocks {
  var pages = Pages {}, rng = random.new(@seed), top = 100.0
  style = Type { is_justified: @is_justified, is_proportional: true }
  if @has_column_before { pages.put_column(-260.0, -20.0, 100.0, 20, "L") }
  match @opening {
    :nothing => {}
    :line => top = pages.put_wrapped(0.0, top, 240.0, "Answer them all.") + 12.0
    :paragraph => top = pages.put_wrapped(0.0, top, 240.0, "it is so ".repeat(20), style) + 12.0
  }

  var mark_ids = List<Size>()
  for index, count in @items {
    mark_ids.push(pages.words.size)
    pages.put_word(0.0, top, marks.text(index))
    text = prose.draw(edit rng, prose.short_words, count)
    top = pages.put_wrapped(F64(@hang), top, 240.0 - F64(@hang), text, style) + F64(@spacing)
  }

  // A short list by itself beside a column is a sidebar, so this shows that it's a column too.
  if @has_column_before { pages.put_column(0.0, 240.0, top + 24.0, 2, "R") }

  reading = layout.analyze(pages.words)
  expect reading.main.words == pages.words
  Blocks { ids: ids_by_block(reading), marks: mark_ids }
}

// A mark that's within a space of its item isn't counted in the page's usual gap between lines.
// That may decide whether extra space between the items ends a block, which is a limit in NOTES.md.
fn Paper.is_spaced_with_close_mark(self, marks: Marks) -> Bool {
  widths = List.filled_by(@items.size, index => 5 * marks.text(index).char_count())
  @spacing >= 3 and widths.any(width => @hang - width <= 8)
}

test "however a list is set and marked, it's read in order, in the blocks that it has with 1." (
  paper: Paper,
  marks: Marks,
) {
  (found, numbered) = (paper.blocks_with(marks), paper.blocks_with(:counted(:numbers, :full_stop)))
  if paper.is_spaced_with_close_mark(marks) {
    expect found.starts_apart_from_marks() == numbered.starts_apart_from_marks()
  } else {
    expect found == numbered
  }
}

test "spaced items may be a block each with wide marks, though they're one block with 1." {
  paper = Paper {
    items: [3, 3, 3, 24],
    hang: 28,
    spacing: 4,
    opening: :nothing,
    is_justified: false,
    has_column_before: false,
    seed: 0,
  }

  expect paper.blocks_with(:counted(:roman, :round)).ids.map(block => block.size) == [4, 4, 4, 25]
  expect paper.blocks_with(:counted(:numbers, :full_stop)).ids.size == 1
}
