// A list is read just as it is with 1., 2., 3., whichever marks it has.
import random
import ./layout
import ./passages { deltas, lakes, main_text, plain, run_on }
import ./readings { blocks_of }
import ./typesetter { Pages, Type }

test "each mark is just before its item, on a page with no other paragraph" {
  marks = each("1. 2. 3.", "(1) (2) (3)", "(i) (ii) (iii)", "I. II. III.", "— — —").words().list()
  var pages = Pages {}
  pages.put_text("Answer all three questions.", top: 76.0)
  pages.put_text("{plain} / {deltas} / {lakes}", 108.0)
  for index, mark in marks { pages.put_text(mark, top: 100.0 + 36.0 * F64(index)) }

  reading = layout.analyze(pages.words)
  expect main_text(reading)
    == run_on(["Answer all three questions.", marks[0], plain, marks[1], deltas, marks[2], lakes])
  expect reading.detours.is_empty()
}

table Counter | texts: Str {
  numbers     | "1 2 3 4 5"
  letters     | "a b c d e"
  capitals    | "A B C D E"
  greek       | "α β γ δ ε"
  roman       | "i ii iii iv v"
  big_roman   | "I II III IV V"
}

table Wrapper | before: Str | after: Str {
  full_stop   | ""          | "."
  round       | "("         | ")"
  closing     | ""          | ")"
  square      | "["         | "]"
}

type Dash = Int where 0 <= it <= 4
type Marks = counted(Counter, Wrapper) | dashes(Dash)

fn Marks.text(self, index: Size) -> Text {
  match self {
    :counted(counter, wrapper) =>
      "{wrapper.before}{counter.texts.words().list()[index]}{wrapper.after}"
    :dashes(dash) => ["-", "–", "—", "―", "−"][dash]
  }
}

type ItemWords = Int where 3 <= it <= 30
type Items = List<ItemWords> where 2 <= it.size <= 5
type Hang = Int where 28 <= it <= 40
type Spacing = Int where 0 <= it <= 12
type Opening = nothing | line | paragraph

// The items begin `hang` from the left of their marks. The list may be in a second column.
data Paper {
  items: Items,
  hang: Hang,
  spacing: Spacing,
  opening: Opening,
  is_justified: Bool,
  has_column_before: Bool,
  seed: u64,
}

// Returns the ids of each block's words. They're set in the order that a person would read them.
fn Paper.blocks_with(self, marks: Marks) -> List<List<Size>> {
  var pages = Pages {}, rng = random.new(@seed), top = 100.0
  choices = "a of to or the you may any work with terms based notice".words().list()
  style = Type { is_justified: @is_justified, is_proportional: true }
  if @has_column_before { pages.put_column(-260.0, -20.0, 100.0, 20, "L") }
  match @opening {
    :nothing => {}
    :line => pages.put_line(0.0, 76.0, "Answer them all.")
    :paragraph => top = pages.put(0.0, top, 240.0, "it is so ".repeat(20), style) + 12.0
  }

  for index, count in @items {
    pages.put_word(0.0, top, marks.text(index))
    text = List.filled_by(count, _ => choices[rng.below(choices.size)]).join(" ")
    top = pages.put(F64(@hang), top, 240.0 - F64(@hang), text, style) + F64(@spacing)
  }

  reading = layout.analyze(pages.words)
  expect reading.main.words == pages.words
  blocks_of(reading).map(block => block.map(word => word.id))
}

test "however a list is set and marked, it's read in order, in the blocks that it has with 1." (
  paper: Paper,
  marks: Marks,
) {
  expect paper.blocks_with(marks) == paper.blocks_with(:counted(:numbers, :full_stop))
}
