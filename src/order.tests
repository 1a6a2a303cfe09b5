import random
import ./prose
import ./typesetter { Pages, Type, summary }
import ./words { Word }

fn words_in_order(pages: Pages) -> List<Word> {
  arrange(blocks.find(pages.words.reversed()), 10.0).flat_map(block => block.words())
}

fn order_of(pages: Pages) -> Text { summary(words_in_order(pages)) }

test "a column is read to its foot, even if its paragraphs end level with the next one's" {
  var pages = Pages {}
  pages.fill(0.0, 0.0, 400.0, 1, "title", 18.0)
  pages.fill(0.0, 30.0, 190.0, 4, "a")
  pages.fill(210.0, 30.0, 190.0, 4, "c")
  pages.fill(0.0, 90.0, 190.0, 4, "b")
  pages.fill(210.0, 90.0, 190.0, 4, "d")
  expect order_of(pages) == "title a b c d"
}

test "text right across the page comes between the columns above it and those below" {
  var pages = Pages {}
  pages.fill(0.0, 0.0, 190.0, 4, "a")
  pages.fill(210.0, 0.0, 190.0, 4, "b")
  pages.fill(0.0, 60.0, 400.0, 2, "wide")
  for index, name in ["c", "d", "e"] { pages.fill(140.0 * F64(index), 96.0, 120.0, 4, name) }
  expect order_of(pages) == "a b wide c d e"
}

test "the left column comes first, though a picture pushes it down" {
  var pages = Pages {}
  pages.fill(0.0, 0.0, 400.0, 1, "title", 18.0)
  pages.fill(210.0, 30.0, 190.0, 3, "b")
  pages.fill(210.0, 78.0, 190.0, 3, "c")
  pages.fill(0.0, 126.0, 190.0, 3, "a")
  pages.fill(210.0, 126.0, 190.0, 3, "d")
  expect order_of(pages) == "title a b c d"
}

test "a headline over two of three columns" {
  var pages = Pages {}
  pages.fill(0.0, 0.0, 120.0, 10, "a")
  pages.fill(140.0, 0.0, 260.0, 1, "headline", 18.0)
  pages.fill(140.0, 30.0, 120.0, 6, "b")
  pages.fill(280.0, 30.0, 120.0, 6, "c")
  expect order_of(pages) == "a headline b c"
}

test "columns start afresh below a wide band of white space, unless both have three lines" {
  (lines, expected) = each(((2, 4), "a b c d"), ((4, 2), "a b c d"), ((4, 4), "a c b d"))
  var pages = Pages {}
  pages.fill(0.0, 0.0, 190.0, lines.0, "a")
  pages.fill(210.0, 0.0, 190.0, lines.1, "b")
  pages.fill(0.0, 100.0, 190.0, 4, "c")
  pages.fill(210.0, 100.0, 190.0, 4, "d")
  expect order_of(pages) == expected
}

test "a long column carries on below a picture, before a short one beside it" {
  var pages = Pages {}
  pages.fill(0.0, 0.0, 190.0, 4, "a")
  pages.fill(210.0, 0.0, 190.0, 4, "c")
  pages.fill(0.0, 150.0, 190.0, 4, "b")
  expect order_of(pages) == "a b c"
}

test "a header and a footer don't come between two columns" {
  var pages = Pages {}
  pages.put_line(350.0, 0.0, "header")
  pages.fill(0.0, 28.0, 190.0, 4, "a")
  pages.fill(210.0, 28.0, 190.0, 4, "b")
  pages.put_line(0.0, 92.0, "footer")
  expect order_of(pages) == "header a b footer"
}

type Letters = Int where 1 <= it <= 9
type Paragraph = List<Letters> where 1 <= it.size <= 40
type Column = List<Paragraph> where 1 <= it.size <= 3
type Columns = List<Column> where 1 <= it.size <= 3
type Gutter = Int where 10 <= it <= 40

// The typesetter numbers the words as a person would read them, and knows nothing of this module.
test "generated columns are read as they were set" (
  columns: Columns,
  gutter: Gutter,
  is_justified: Bool,
  has_title: Bool,
) {
  var pages = Pages {}
  if has_title { pages.fill(0.0, 0.0, 600.0, 1, "title", 18.0) }
  for index, column in columns {
    var top = 30.0
    for paragraph in column {
      text = paragraph.map(letters => "x".repeat(letters)).join(" ")
      top = 6.0
        + pages.put_wrapped(F64(index * (200 + gutter)), top, 200.0, text, Type { is_justified })
    }
  }

  expect words_in_order(pages).map(word => word.id) == pages.words.map(word => word.id)
}

type ColumnCount = Int where 1 <= it <= 4
type ColumnWidth = Int where 160 <= it <= 220

// Sets justified columns from 100 down, and returns the ids of each paragraph's words. A paragraph
// may run on at the foot of a column, and a heading may come before it.
fn set_handout(
  edit pages: Pages,
  seed: u64,
  count: ColumnCount,
  width: ColumnWidth,
  gutter: Gutter,
) -> List<List<Size>> {
  var rng = random.new(seed), paragraphs = List<List<Size>>()
  style = Type { is_justified: true, is_proportional: true }
  for column in 0..count {
    left = F64(column * (width + gutter))
    var top = 100.0
    for index in 0..8 {
      var start = pages.words.size
      if rng.below(5) == 0 {
        pages.put_line(left, top, "Rights", 14.0)
        paragraphs.push([start])
        start += 1
        top += 20.0
      }

      // One paragraph has only short words, so that some lines show how wide the column is.
      text = if index == 3 {
        "it is so ".repeat(12)
      } else {
        length = 6 + rng.below(14)
        prose.draw(edit rng, prose.long_words, length)
      }

      top = 8.0 + pages.put_wrapped(left, top, F64(width), text, style)
      last_top = pages.words[pages.words.size - 1].rect.top
      if index == 7 and last_top > pages.words[start].rect.top {
        while pages.words[pages.words.size - 1].rect.top == last_top { _ = pages.words.pop() }
      }

      paragraphs.push(pages.words[start..].map(word => word.id))
    }
  }

  paragraphs
}

test "justified columns are read as they were set, with a block for each paragraph" (
  seed: u64,
  count: ColumnCount,
  width: ColumnWidth,
  gutter: Gutter,
  has_abstract: Bool,
) {
  var pages = Pages {}, expected = List<List<Size>>()

  // Its lines are as wide as all the columns, as a line that's read across the gutters would be.
  if has_abstract {
    full_width = F64(count * (width + gutter) - gutter)
    _ = pages.put_wrapped(0.0, 68.0, full_width, "it is so ".repeat(40), Type {
      is_justified: true,
    })

    pages.words.retain(word => word.rect.top <= 80.0)
    expected.push(pages.words.map(word => word.id))
  }

  expected.append(set_handout(edit pages, seed, count, width, gutter))
  found = arrange(blocks.find(pages.words.reversed()), 10.0)
  expect found.map(block => block.words().map(word => word.id)) == expected
}
