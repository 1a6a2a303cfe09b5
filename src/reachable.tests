// The proof leaves out calls that panic, so this runs the same walks on a real reading.
import ./layout
import ./words

const sample: [u8] = embed "../samples/rivers.csv"

test "the last word of every passage of the sample is reached" {
  reading = layout.analyze(words.parse(sample.utf8() else panic("the sample is UTF-8")))
  window = each(Window { columns: 16, rows: 5 }, Window { columns: 57, rows: 22 })
  expect reach_main_word(reading, reading.main.words.size - 1, window).reader.word().text
    == "sinuosity."
  for index, detour in reading.detours {
    last = detour.passage.words.size - 1
    expect reach_detour_word(reading, index, last, window).reader.word()
      == detour.passage.words[last]
  }
}
