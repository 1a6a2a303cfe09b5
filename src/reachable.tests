// The proof leaves out calls that panic, so this runs the same walks on a real reading.
import ./layout
import ./words

const sample: [u8] = embed "../samples/rivers.csv"

fn sample_reading() -> Document {
  layout.analyze(words.parse(sample.utf8() else panic("the sample is UTF-8")))
}

test "the last word of every passage of the sample is reached" {
  reading = sample_reading()
  window = each(Window { columns: 16, rows: 5 }, Window { columns: 57, rows: 22 })
  expect reach_main_word(reading, reading.main.words.size - 1, window).reader.word().text
    == "sinuosity."
  for index, detour in reading.detours {
    last = detour.passage.words.size - 1
    expect reach_detour_word(reading, index, last, window).reader.word()
      == detour.passage.words[last]
  }
}

test "Tab leads to the end of each footnote and sidebar of the sample, and Space to its own end" {
  reading = sample_reading()
  window = each(Window { columns: 16, rows: 5 }, Window { columns: 57, rows: 22 })
  var student = App { reader: Reader(reading) }
  for index, detour in reading.detours {
    if detour.role is :margin { continue }

    tab_to_detour(edit student, index, window)
    last = Place { word: detour.passage.words.size - 1 }
    read_to_letter(edit student, :tab, last, window)
    expect student.reader.visit?.detour == index and is_on_screen(student, last, window)
    _ = student.press(:escape, window)
  }

  last = Place { word: reading.main.words.size - 1 }
  read_to_letter(edit student, :char(' '), last, window)
  expect student.reader.visit is none and is_on_screen(student, last, window)
}

fn is_on_screen(student: App, word: Place, window: Window) -> Bool {
  student.reader.screen(window).any(row => row.any(portion => portion.start == word))
}
