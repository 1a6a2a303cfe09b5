// A list is read just as it is with 1., 2., 3., whichever marks it has.
import ./layout
import ./passages { deltas, lakes, main_text, plain, run_on }
import ./typesetter { Pages }

test "each mark is just before its item, on a page with no other paragraph" {
  marks = each("1. 2. 3.", "(1) (2) (3)", "(i) (ii) (iii)", "I. II. III.", "— — —").words().list()
  var pages = Pages {}
  pages.put_text("Answer all three questions.", top: 76.0)
  pages.put_text("{plain} / {deltas} / {lakes}", 108.0)
  for index, mark in marks { pages.put_text(mark, top: 100.0 + 36.0 * F64(index)) }

  reading = layout.analyze(pages.words)
  expect main_text(reading)
    == run_on(["Answer all three questions.", marks[0], plain, marks[1], deltas, marks[2], lakes])
  expect reading.detours.is_empty()
}
