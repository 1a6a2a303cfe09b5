// A band of white space across the columns is either a picture in each of them, or a fresh start.
import random
import ./layout
import ./prose { Prose }
import ./readings { detours_of, expect_no_detours, outline_of }
import ./typesetter { Pages }

// Adds lines to both columns, and calls them by the two letters of `names`.
fn put_columns(edit pages: Pages, top: F64, rows: Size, names: Str) {
  pages.put_column(72.0, 288.0, top, rows, names[..1])
  pages.put_column(306.0, 522.0, top, rows, names[1..])
}

// The band is from 110 to 244.
fn page_with_band() -> Pages {
  var pages = Pages {}
  put_columns(edit pages, 76.0, 3, "LR")
  put_columns(edit pages, 244.0, 4, "MS")
  pages
}

test "each column is read on past pictures that are side by side" {
  expect outline_of(expect_no_detours(page_with_band())) == "L M R S"
}

test "each picture's caption is read in its column" {
  var pages = page_with_band()
  pages.put_measured(each(120.0, 220.0), "Map 72-90, Chart 306-328", 9.0)
  expect outline_of(expect_no_detours(pages)) == "L Map M R Chart S"
}

test "it's a fresh start if the first column goes on with a heading" {
  var pages = Pages {}
  put_columns(edit pages, 76.0, 3, "LR")
  pages.put_measured(220.0, "Rivers 72-115", 14.0)
  pages.put_column(72.0, 288.0, 244.0, 4, "M")
  pages.put_column(306.0, 522.0, each(220.0, 196.0), 6, "S")
  expect outline_of(expect_no_detours(pages)) == "L R Rivers M S"
}

test "so it is if the first article's last column is short" {
  var pages = Pages {}
  put_columns(edit pages, 76.0, 3, "LR")
  pages.put_column(72.0, 288.0, 120.0, 3, "N")
  pages.put_measured(220.0, "Rivers 72-115", 14.0)
  pages.put_column(72.0, 288.0, 244.0, 4, "M")
  pages.put_column(306.0, 522.0, 220.0, 6, "S")
  expect outline_of(expect_no_detours(pages)) == "L N R Rivers M S"
}

test "a heading doesn't start afresh if it's below all of the next column's caption" {
  var pages = Pages {}
  put_columns(edit pages, 76.0, 3, "LR")
  pages.put_measured(200.0, "Chart 306-328", 9.0)
  pages.put_measured(220.0, "Rivers 72-115", 14.0)
  pages.put_column(72.0, 288.0, 244.0, 4, "M")
  pages.put_column(306.0, 522.0, 220.0, 6, "S")
  expect outline_of(expect_no_detours(pages)) == "L Rivers M R Chart S"
}

test "it's a fresh start if text crosses the gutter" {
  var pages = page_with_band()
  pages.put_column(72.0, 522.0, each(208.0, 122.0, 166.0), 2, "W")
  expect outline_of(expect_no_detours(pages)) == "L R W M S"
}

test "authors' names side by side come before the columns" {
  var pages = Pages {}
  pages.put_measured(76.0, "Okafor 165-195, Lind 404-424")
  pages.put_measured(88.0, "Leeds 168-192, Oslo 404-424")
  put_columns(edit pages, 244.0, 4, "MS")
  expect outline_of(expect_no_detours(pages)) == "Okafor Leeds Lind Oslo M S"
}

test "a line is nearly a column wide if it takes three quarters of it" {
  (right, expected) = each((468.0, "L M R S"), (467.0, "L R M S"))
  var pages = Pages {}
  pages.put_column(72.0, 288.0, 76.0, 3, "L")
  pages.put_column(306.0, right, 76.0, 3, "R")
  put_columns(edit pages, 244.0, 4, "MS")
  expect outline_of(expect_no_detours(pages)) == expected
}

test "the three lines may be in several paragraphs, but not above text that crosses the gutter" {
  var pages = Pages {}
  put_columns(edit pages, 20.0, 2, "AB")
  put_columns(edit pages, 88.0, 2, "LR")
  put_columns(edit pages, 244.0, 4, "MS")
  pages.put_column(72.0, 288.0, 54.0, 2, "C")
  pages.put_column(306.0, 522.0, 54.0, 2, "D")
  expect outline_of(expect_no_detours(pages)) == "A C L M B D R S"

  pages = Pages {}
  put_columns(edit pages, 8.0, 3, "AB")
  pages.put_column(72.0, 522.0, 54.0, 2, "W")
  put_columns(edit pages, 88.0, 2, "LR")
  put_columns(edit pages, 244.0, 4, "MS")
  expect outline_of(expect_no_detours(pages)) == "A B W L R M S"
}

test "the gap before an equation's number isn't a gutter" {
  var pages = page_with_band()
  pages.put_column(100.0, 220.0, 120.0, 3, "E")
  pages.put_measured(132.0, "(1) 273-288", 8.0)
  pages.put_column(306.0, 522.0, 120.0, 3, "T")
  expect outline_of(expect_no_detours(pages)) == "L E (1) M R T S"
}

test "it's a fresh start if a table runs across the columns" {
  var pages = page_with_band()
  for row in 0..3 {
    pages.put_measured(160.0 + 12.0 * F64(row), "x 72-100, y 200-230, z 400-430")
  }

  expect outline_of(expect_no_detours(pages)) == "L R x y z x y z x y z M S"
}

test "a second article may begin below the pictures" {
  var pages = page_with_band()
  pages.put_measured(340.0, "Rivers 72-115", 14.0)
  pages.put_column(72.0, 288.0, 364.0, 4, "N")
  pages.put_column(306.0, 522.0, 340.0, 6, "T")
  expect outline_of(expect_no_detours(pages)) == "L M R S Rivers N T"
}

test "a headline over two of three columns doesn't hide the pictures above it" {
  var pages = page_with_band()
  pages.put_column(540.0, 756.0, 76.0, 3, "X")
  pages.put_column(540.0, 756.0, 244.0, 12, "Y")
  pages.put_measured(300.0, "Rivers 72-400", 14.0)
  put_columns(edit pages, 324.0, 4, "NT")
  expect outline_of(expect_no_detours(pages)) == "L M R S Rivers N T X Y"
}

test "the longest column goes on past its own picture, though a heading follows that" {
  var pages = Pages {}
  put_columns(edit pages, 76.0, 3, "LR")
  pages.put_column(540.0, 756.0, 76.0, 3, "X")
  pages.put_measured(220.0, "Rivers 306-349", 14.0)
  var with_text_across = copy pages
  pages.put_column(306.0, 522.0, 244.0, 4, "S")
  expect outline_of(expect_no_detours(pages)) == "L R Rivers S X"

  with_text_across.put_column(72.0, 756.0, 244.0, 4, "W")
  expect outline_of(expect_no_detours(with_text_across)) == "L R X Rivers W"
}

test "captions stay in their columns above text that crosses the gutter, level or not" {
  var pages = Pages {}
  put_columns(edit pages, 76.0, 3, "LR")
  pages.put_measured(each(180.0, 210.0, 240.0), "Map 72-90", 9.0)
  pages.put_measured(180.0, "Chart 306-328", 9.0)
  pages.put_column(72.0, 522.0, 260.0, 2, "W")
  expect outline_of(expect_no_detours(pages)) == "L Map R Chart W"
}

test "a footer far below the columns is read after them, even if it takes two rows" {
  var pages = Pages {}
  put_columns(edit pages, 76.0, 3, "LR")
  pages.put_measured(300.0, "Journal 72-110, Spring 490-522")
  expect outline_of(expect_no_detours(pages)) == "L R Journal Spring"

  pages.put_measured(each(318.0, 340.0), "12 510-522")
  expect outline_of(expect_no_detours(pages)) == "L R Journal Spring 12"
}

test "notes far below the columns are found, whichever column refers to them" {
  var pages = Pages {}
  put_columns(edit pages, 76.0, 3, "LR")
  pages.put_measured(112.0, "silt⁵ 306-330, clay⁶ 333-360")
  pages.put_line(72.0, 300.0, "from before.", 8.0)
  pages.put_line(72.0, 310.0, "5 See", 8.0)
  pages.put_line(306.0, 300.0, "6 Also", 8.0)
  pages.put_line(306.0, 310.0, "this.", 8.0)
  expect detours_of(layout.analyze(pages.words))
    == ["footnote from before. @La", "footnote 5 See @silt⁵", "footnote 6 Also this. @clay⁶"]
}

type Width = Int where 160 <= it <= 220
type Gutter = Int where 12 <= it <= 40
type Height = Int where 30 <= it <= 200
type Lines = Int where 2 <= it <= 6
type Caption = no_caption | above | below | centered | two_lines

// A picture, and the paragraph below it. Only a column after the first may go on with a heading.
data Figure { height: Height, caption: Caption, has_heading: Bool, lines_below: Lines }
type Figures = List<Figure> where 1 <= it.size <= 2

// A paragraph may come between the column's first and its figures.
data Column { second_paragraph: Lines?, figures: Figures }
type Columns = List<Column> where 2 <= it.size <= 4

data Sheet {
  columns: Columns,
  width: Width,
  gutter: Gutter,
  is_justified: Bool,
  has_abstract: Bool,
  has_header_and_footer: Bool,
}

// Adds `count` lines that are nearly a column wide, and returns the top of what may come next.
fn Sheet.put_paragraph(
  self,
  edit pages: Pages,
  edit rng: random.Rng,
  left: F64,
  top: F64,
  count: Int,
) -> F64 {
  text = Prose { vocabulary: prose.short_words, width: @width, is_justified: @is_justified }
  text.fill(edit pages, edit rng, left, top, count)
  top + 12.0 * F64(count) + 6.0
}

fn Sheet.put_column(self, edit pages: Pages, edit rng: random.Rng, index: Size) {
  left = F64(index * (@width + @gutter))
  var top = @put_paragraph(edit pages, edit rng, left, 100.0, 3)
  if @columns[index].second_paragraph is some(count) {
    top = @put_paragraph(edit pages, edit rng, left, top, count)
  }

  for figure in @columns[index].figures {
    if figure.caption is :above { pages.put_line(left, top, "Map of it", 9.0) }
    top += F64(figure.height) + 12.0
    match figure.caption {
      :no_caption | :above => {}
      :below => pages.put_line(left, top, "Map of it", 9.0)
      :centered => pages.put_line(left + F64(@width) / 2.0 - 18.0, top, "Map of it", 9.0)
      :two_lines => pages.fill(left, top, F64(@width), 2, "map", 9.0)
    }

    top += 30.0
    if figure.has_heading and index > 0 {
      pages.put_line(left, top, "Rivers", 14.0)
      top += 20.0
    }

    top = @put_paragraph(edit pages, edit rng, left, top, figure.lines_below)
  }

  _ = @put_paragraph(edit pages, edit rng, left, top, 2 + rng.below(3))
}

// The setter numbers the words as a person would read them.
test "no column is left before its end, wherever its pictures and their captions are" (
  sheet: Sheet,
  seed: u64,
) {
  var pages = Pages {}, rng = random.new(seed)
  whole = F64(sheet.columns.size * (sheet.width + sheet.gutter) - sheet.gutter)
  if sheet.has_header_and_footer { pages.put_measured(20.0, "Okafor 0-30, Rivers 240-270") }
  if sheet.has_abstract { pages.put_column(0.0, whole, 60.0, 2, "W") }
  for index in 0..sheet.columns.size { sheet.put_column(edit pages, edit rng, index) }
  if sheet.has_header_and_footer { pages.put_measured(1000.0, "Journal 0-35, 12 240-250") }
  expect layout.analyze(pages.words.reversed()).main.words == pages.words
}
