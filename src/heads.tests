// A running head is skipped if its number is the page's own, however the pages are numbered.
import ./document { Document }
import ./layout
import ./readings { detours_of, outline_of }
import ./typesetter { Pages }

// There's a page for each of the words in `numbers`.
fn with_heads(title: Str, numbers: Str, size: F64 = 9.0) -> Document {
  var pages = Pages {}
  for number in numbers.words() {
    pages.put_measured(50.0, "{title} 72-112, {number} 115-127", size)
    pages.put_column(72.0, 372.0, 100.0, 6, "L")
    pages.page += 1
  }

  layout.analyze(pages.words)
}

test "a head is skipped if its number is roman, goes up by two or jumps" {
  numbers = each("vii viii ix x", "12 14 16 18", "12 13 47 48", "IX X 1 2")
  reading = with_heads("Preface", numbers)
  expect outline_of(reading) == "L L L L"
  expect detours_of(reading) == numbers.words().map(number => "margin Preface {number} @La")
}

test "a head whose number counts on from no neighbor is read" {
  expect outline_of(with_heads("Preface", "12 13 47 48 90")) == "L L L L Preface 90 L"
}

test "lines whose numbers go up by three are read" {
  expect outline_of(with_heads("Total", "14 17 20 23"))
    == "Total 14 L Total 17 L Total 20 L Total 23 L"
}

test "a heading in larger type is read, though its number counts on" {
  expect outline_of(with_heads("Exercise", "2 4 6 8", 14.0))
    == "Exercise 2 L Exercise 4 L Exercise 6 L Exercise 8 L"
}

test "both numbers of facing pages are skipped, from the first to the last" {
  var pages = Pages {}
  for number in [12, 14, 16] {
    pages.put_column(72.0, 288.0, 100.0, 6, "L")
    pages.put_column(360.0, 576.0, 100.0, 6, "R")
    pages.put_measured(220.0, "{number} 174-186, {number + 1} 462-474", 9.0)
    pages.page += 1
  }

  reading = layout.analyze(pages.words)
  expect outline_of(reading) == "L R L R L R"
  expect detours_of(reading) == ["margin 12 13 @La", "margin 14 15 @La", "margin 16 17 @La"]
}
