// A band of white space across the columns is either a picture in each of them, or a fresh start.
import ./layout
import ./readings { outline_of }
import ./typesetter { Pages }

fn read(pages: Pages) -> Text {
  reading = layout.analyze(pages.words)
  expect reading.detours.is_empty()
  outline_of(reading)
}

// Adds lines to both columns, and calls them by the two letters of `names`.
fn put_columns(edit pages: Pages, top: F64, rows: Size, names: Str) {
  pages.put_column(72.0, 288.0, top, rows, names[..1])
  pages.put_column(306.0, 522.0, top, rows, names[1..])
}

// The band is from 110 to 244.
fn page_with_band() -> Pages {
  var pages = Pages {}
  put_columns(edit pages, 76.0, 3, "LR")
  put_columns(edit pages, 244.0, 4, "MS")
  pages
}

test "each column is read on past pictures that are side by side" {
  expect read(page_with_band()) == "L M R S"
}

test "each picture's caption is read in its column" {
  var pages = page_with_band()
  pages.put_measured(each(120.0, 220.0), "Map 72-90, Chart 306-328", 9.0)
  expect read(pages) == "L Map M R Chart S"
}

test "it's a fresh start if the first column goes on with a heading" {
  var pages = Pages {}
  put_columns(edit pages, 76.0, 3, "LR")
  pages.put_measured(220.0, "Rivers 72-115", 14.0)
  pages.put_column(72.0, 288.0, 244.0, 4, "M")
  pages.put_column(306.0, 522.0, each(220.0, 196.0), 6, "S")
  expect read(pages) == "L R Rivers M S"
}

test "it's a fresh start if text crosses the gutter" {
  var pages = page_with_band()
  pages.put_column(72.0, 522.0, each(208.0, 122.0, 166.0), 2, "W")
  expect read(pages) == "L R W M S"
}

test "authors' names side by side come before the columns" {
  var pages = Pages {}
  pages.put_measured(76.0, "Okafor 165-195, Lind 404-424")
  pages.put_measured(88.0, "Leeds 168-192, Oslo 404-424")
  put_columns(edit pages, 244.0, 4, "MS")
  expect read(pages) == "Okafor Leeds Lind Oslo M S"
}
