// A running head is skipped though it alternates or has the page's own number, however the pages
// are numbered.
import ./document { Document }
import ./layout
import ./readings { detours_of, outline_of }
import ./typesetter { Pages, summary }

// There's a page for each of the words in `numbers`.
fn with_heads(title: Str, numbers: Str, size: F64 = 9.0) -> Document {
  var pages = Pages {}
  for number in numbers.words() {
    pages.put_measured(50.0, "{title} 72-112, {number} 115-127", size)
    pages.put_column(72.0, 372.0, 100.0, 6, "L")
    pages.page += 1
  }

  layout.analyze(pages.words)
}

test "a head is skipped if its number is roman, goes up by two or jumps" {
  numbers = each("vii viii ix x", "12 14 16 18", "12 13 47 48", "IX X 1 2")
  reading = with_heads("Preface", numbers)
  expect outline_of(reading) == "L L L L"
  expect detours_of(reading) == numbers.words().map(number => "margin Preface {number} @La")
}

test "a head whose number counts on from no neighbor is read" {
  expect outline_of(with_heads("Preface", "12 13 47 48 90")) == "L L L L Preface 90 L"
}

test "lines whose numbers go up by three are read" {
  expect outline_of(with_heads("Total", "14 17 20 23"))
    == "Total 14 L Total 17 L Total 20 L Total 23 L"
}

test "a heading in larger type is read, though its number counts on" {
  expect outline_of(with_heads("Exercise", "2 4 6 8", 14.0))
    == "Exercise 2 L Exercise 4 L Exercise 6 L Exercise 8 L"
}

test "both numbers of facing pages are skipped, from the first to the last" {
  var pages = Pages {}
  for number in [12, 14, 16] {
    pages.put_column(72.0, 288.0, 100.0, 6, "L")
    pages.put_column(360.0, 576.0, 100.0, 6, "R")
    pages.put_measured(220.0, "{number} 174-186, {number + 1} 462-474", 9.0)
    pages.page += 1
  }

  reading = layout.analyze(pages.words)
  expect outline_of(reading) == "L R L R L R"
  expect detours_of(reading) == ["margin 12 13 @La", "margin 14 15 @La", "margin 16 17 @La"]
}

// Every page but the first has a head. The even pages have the author, and the odd ones the title.
fn with_alternating_heads(numbers: [Size]) -> Document {
  var pages = Pages {}
  for number in numbers {
    pages.page = number
    head = if number % 2 == 0 { "Okafor" } else { "Rivers" }
    if number > 1 { pages.put_measured(50.0, "{head} 200-240", 9.0) }
    pages.put_column(72.0, 372.0, 100.0, 6, "L")
  }

  layout.analyze(pages.words)
}

test "running heads that alternate are skipped, and kept as each page's margin text" {
  reading = with_alternating_heads([1, 2, 3, 4, 5, 6, 7])
  expect summary(reading.main.words) == "La Lb Lc Ld Le Lf ".repeat(7).trim()
  [on_page_four] = reading.detours_near(3 * 6, :margin_text) else panic("there should be one")
  expect summary(reading.detours[on_page_four].passage.words) == "Okafor"
}

test "running heads that alternate are read if each is on only two pages" {
  reading = with_alternating_heads([1, 2, 3, 4, 5])
  expect summary(reading.main.words.filter(word => word.text.size > 2))
    == "Okafor Rivers Okafor Rivers"
}

test "a page is even or odd by its number, though some pages are missing" {
  expect with_alternating_heads([1, 2, 4, 5, 7, 8, 11]).main.words.size == 7 * 6
}

type Style = arabic | small_roman | capital_roman

fn Style.write(self, number: Int) -> Text {
  if self is :arabic { return "{number}" }

  places = [
    " m mm mmm",
    " c cc ccc cd d dc dcc dccc cm",
    " x xx xxx xl l lx lxx lxxx xc",
    " i ii iii iv v vi vii viii ix",
  ]

  var numeral = ""
  for place, digit in number.zero_pad(4).bytes {
    numeral.add(places[place].split(' ').list()[digit - '0'])
  }

  if self is :capital_roman { numeral.upper_ascii() } else { numeral }
}

type FirstNumber = Int where 1 <= it <= 3900
type PageCount = Int where 2 <= it <= 4
type Form = bare | before_title | after_title | bracketed

// Pages that follow each other in the book. A scan of facing pages gives every other number.
data Excerpt { first: FirstNumber, pages: PageCount, is_facing: Bool, style: Style }
type Excerpts = List<Excerpt> where 1 <= it.size <= 4

test "no head interrupts a reading, whatever excerpts it's made of" (
  excerpts: Excerpts,
  form: Form,
  is_at_foot: Bool,
) {
  var pages = Pages {}
  for excerpt in excerpts {
    for index in 0..excerpt.pages {
      number =
        excerpt.style.write(excerpt.first + if excerpt.is_facing { 2 * index } else { index })
      head = match form {
        :bare => number
        :before_title => "{number} Vol. I of 3"
        :after_title => "Civil Rivers {number}"
        :bracketed => "[{number}]"
      }

      pages.put_line(72.0, if is_at_foot { 220.0 } else { 50.0 }, head, 9.0)
      pages.put_column(72.0, 372.0, 100.0, 6, "L")
      pages.page += 1
    }
  }

  expect outline_of(layout.analyze(pages.words)) == "L ".repeat(pages.page - 1).trim()
}

// With so few numbers, they often count on, and often just fail to.
type Number = Int where 1 <= it <= 12
data Head { number: Number, style: Style }
type Heads = List<Head?> where 1 <= it.size <= 8

// The rule in README.md, for pages that are numbered from 1 in the file.
fn is_skipped(heads: [Head?], page: Size) -> Bool {
  offset = offset_on(heads, page)
  holds_on_most(heads, page, other => counts_on(heads, other))
    or holds_on_most(heads, page, other => offset_on(heads, other) == offset)
    or holds_on_most(heads, page, other => text_on(heads, other) == text_on(heads, page))
}

fn text_on(heads: [Head?], page: Size) -> Text? {
  head = try heads[page]
  head.style.write(head.number).lower_ascii()
}

fn offset_on(heads: [Head?], page: Size) -> Int? { (try heads[page]).number - page }

fn counts_on(heads: [Head?], page: Size) -> Bool {
  head = heads[page] else return false
  before = heads[..page].last_items(2).filter_map(other => other?.number)
  after = heads[page + 1..].first_items(2).filter_map(other => other?.number)
  before.any(number => 1 <= head.number - number <= 2)
    or after.any(number => 1 <= number - head.number <= 2)
}

// Whether it holds on this page, and on most of them all, or of the even or the odd ones.
fn holds_on_most(heads: [Head?], page: Size, holds: fn(Size) -> Bool) -> Bool {
  all = List.filled_by(heads.size, index => Size(index))
  series = [
    (all, 2),
    (all.filter(index => index % 2 == 0), 3),
    (all.filter(index => index % 2 == 1), 3),
  ]

  holds(page) and series.any(((pages, least)) => {
    count = pages.count(index => holds(index))
    count >= least and 2 * count > pages.size
  })
}

test "just the heads that fit the rule are skipped, whatever their numbers are" (heads: Heads) {
  var pages = Pages {}, expected = List<Text>()
  for index, head in heads {
    pages.page = index + 1
    if head is some(found) {
      text = "Preface {found.style.write(found.number)}"
      pages.put_line(72.0, 50.0, text, 9.0)
      if not is_skipped(heads, index) { expected.push(text) }
    }

    pages.put_column(72.0, 372.0, 100.0, 6, "L")
    expected.push("L")
  }

  expect outline_of(layout.analyze(pages.words)) == expected.join(" ")
}
