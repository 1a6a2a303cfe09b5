// A title is read before the columns, and any other heading is read in its column.
import ./layout
import ./readings { reading_of, summary_by_block }
import ./typesetter { Pages, Type, summary }

// Three columns, and a heading over the middle one. The others begin at `outer_top`.
fn three_columns(outer_top: F64) -> Pages {
  var pages = Pages {}
  pages.put_measured(76.0, "Terms 258-304, of 309-324, Use 329-354", 18.0)
  pages.put_column(72.0, 220.0, outer_top, 6, "L")
  pages.put_column(232.0, 380.0, 110.0, 6, "M")
  pages.put_column(392.0, 540.0, outer_top, 6, "R")
  pages
}

test "a short title that's centered over three columns comes first" {
  expect reading_of(three_columns(110.0))
    == "Terms of Use | La Lb Lc Ld Le Lf | Ma Mb Mc Md Me Mf | Ra Rb Rc Rd Re Rf"
}

test "a title over two columns comes before their headings, and brings no line with it" {
  var pages = Pages {}
  pages.put_measured(80.0, "Sharing 169-300, Rights 306-443", 22.0)
  pages.put_measured(116.0, "Introduction 72-144", 14.0)
  pages.put_measured(116.0, "ends. 324-519", 12.0)
  pages.put_measured(144.0, "Methods 324-387", 14.0)
  pages.put_column(72.0, 288.0, 137.0, 6, "L", 12.0)
  pages.put_column(324.0, 540.0, 165.0, 4, "R", 12.0)
  expect reading_of(pages)
    == "Sharing Rights | Introduction | La Lb Lc Ld Le Lf | ends. | Methods | Ra Rb Rc Rd"
}

test "a heading that has columns level with it is read in its own column" {
  expect reading_of(three_columns(76.0))
    == "La Lb Lc Ld Le Lf | Terms of Use | Ma Mb Mc Md Me Mf | Ra Rb Rc Rd Re Rf"
}

// Reads three columns from 110 down, with what `add` puts around them, and gives the first word of
// each block.
fn around_three_columns(add: fn(edit Pages)) -> Text {
  var pages = Pages {}
  for index, name in ["a", "b", "c"] {
    pages.put_column(160.0 * F64(index), 160.0 * F64(index) + 148.0, 110.0, 9, name)
  }

  add(edit pages)
  reading_of(pages).split_text(" | ").map(block => block.cut(' ').0).join(" ")
}

test "a title is in larger type, and within one size of the body's type of the middle" {
  (title, size, expected) = each(
    ("Law 224-264", 18.0, "Law aa ba ca"),
    ("Law 204-244", 11.0, "Law aa ba ca"),
    ("Law 225-265", 18.0, "aa Law ba ca"),
    ("Law 214-254", 10.0, "aa Law ba ca"),
  )
  expect around_three_columns((edit pages) => pages.put_measured(88.0, title, size)) == expected
}

test "headings that are level with each other aren't a title" {
  found = around_three_columns((edit pages) => {
    pages.put_measured(88.0, "One 0-40, Two 214-254, Six 428-468", 14.0)
  })

  expect found == "One aa Two ba Six ca"
}

test "a centered heading isn't a title if the columns begin above it" {
  found = around_three_columns((edit pages) => {
    for index, name in ["x", "y", "z"] {
      pages.put_column(160.0 * F64(index), 160.0 * F64(index) + 148.0, 62.0, 2, name)
    }

    pages.put_measured(90.0, "Law 214-254", 14.0)
  })

  expect found == "xa aa ya Law ba za ca"
}

test "a column's heading isn't a title, though a sidebar puts it at the middle of the page" {
  var pages = Pages {}
  pages.put_column(0.0, 206.0, 100.0, 2, "L")
  pages.put_column(0.0, 206.0, 140.0, 6, "M")
  pages.put_measured(100.0, each("end. 226-300", "end. 241-300"))
  pages.put_measured(122.0, "Rights 226-290", 14.0)
  pages.put_column(226.0, 432.0, 140.0, 6, "R")
  pages.put_column(452.0, 522.0, 150.0, 4, "S", 8.0)
  expect summary_by_block(layout.analyze(pages.words))
    == "La Lb | Ma Mb Mc Md Me Mf | end. | Rights | Ra Rb Rc Rd Re Rf"
}

test "a few short lines in each corner come before the title" {
  found = around_three_columns((edit pages) => {
    pages.put_column(0.0, 70.0, 30.0, 3, "x")
    pages.put_column(330.0, 468.0, 30.0, 2, "y", 8.0)
    pages.put_measured(84.0, "Law 214-254", 18.0)
  })

  expect found == "xa ya Law aa ba ca"
}

test "a title of three lines that's narrower than the gutter isn't a sidebar" {
  var pages = Pages {}
  pages.put_column(181.0, 199.0, 30.0, 3, "T", 18.0)
  pages.put_column(0.0, 180.0, 100.0, 4, "L")
  pages.put_column(200.0, 380.0, 100.0, 4, "R")
  expect reading_of(pages) == "Ta Tb Tc | La Lb Lc Ld | Ra Rb Rc Rd"
}

test "skipped text in a side margin doesn't put a title off center" {
  var pages = three_columns(110.0)
  pages.put_line(0.0, 130.0, "Draft")
  pages.page = 2
  pages.put_line(0.0, 130.0, "Draft")
  pages.put_column(72.0, 540.0, 76.0, 12, "W")
  expect summary(layout.analyze(pages.words).main.words[..4]) == "Terms of Use La"
}

// A column may begin with a heading, with the end of a paragraph, or lower than the others.
type Opening = text | heading | last_line | picture
type Openings = List<Opening> where 1 <= it.size <= 5
type TitleWords = Int where 1 <= it <= 6
type TitleLines = List<TitleWords> where 1 <= it.size <= 3
type OffCenter = Int where -9 <= it <= 9

test "a centered title is read after what's above it, and before all of the columns" (
  openings: Openings,
  title_lines: TitleLines,
  off_center: OffCenter,
  is_spaced_out: Bool,
  has_journal: Bool,
) {
  var pages = Pages {}, top = 30.0
  width = 200.0 * F64(openings.size) - 20.0
  if has_journal {
    pages.put_line(each(0.0, width - 40.0), 10.0, "Journal", 9.0)
  }

  for count in title_lines {
    left = (width - 23.4 * F64(count) + 5.4) / 2.0 + F64(off_center)
    pages.put_line(left, top, "On ".repeat(count), 18.0)
    top += if is_spaced_out { 36.0 } else { 21.0 }
  }

  for index, opening in openings {
    left = 200.0 * F64(index)
    if opening is :heading { pages.put_line(left, top + 10.0, "Methods", 14.0) }
    if opening is :last_line { pages.put_line(left, top + 10.0, "ends here.") }
    start = top + if opening is :text { 10.0 } else { 32.0 }
    _ = pages.put_wrapped(left, start, 180.0, "text ".repeat(60), Type { is_justified: true })
  }

  expect layout.analyze(pages.words).main.words.map(word => word.id)
    == pages.words.map(word => word.id)
}
