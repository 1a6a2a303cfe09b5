// The file that the disability office supplies: CSV, with a row for each word.
import csv
import unicode
import ./blocks { has_each_id_once }
import ./geometry { Rect }

// `id` counts the file's words from 0, and tells apart two that are otherwise the same.
pub data Word { id: Size, page: Size, rect: Rect, text: Text }

pub fn Word.begins_with(self, category: unicode.Category) -> Bool {
  @text.chars.first() is some(char) and unicode.category(char) == category
}

// This is beyond any page in any unit, and keeps sums of positions finite.
const max_distance = 1e12

type Position = F64 where -max_distance <= it <= max_distance, "must be within 1e12 of 0"
type Width = F64 where 0.0 <= it <= max_distance, "must be 0 to 1e12"
type Height = F64 where 0.0 < it <= max_distance, "must be above 0, and at most 1e12"

data Row { page: Size, left: Position, top: Position, width: Width, height: Height, text: Text }
Row is csv.Csv

pub data NoWords {}

NoWords is Shown {
  fn text(self) -> LogLine { "it has no words" }
}

// A row with blank text isn't a word, and is left out.
pub fn parse(contents: Str) -> List<Word> {
  claim if succeeds {
    not result.is_empty() and has_each_id_once(result, result.size)
  }

  var words = List<Word>()
  for row in csv.decode<Row>(contents, ',', csv.RecordOptions { trim_cells: true }) {
    text = unicode.trim(row.text)
    if text.is_empty() { continue }

    rect = Rect {
      left: row.left,
      top: row.top,
      right: row.left + row.width,
      bottom: row.top + row.height,
    }

    words.push(Word { id: words.size, page: row.page, rect, text })
  }

  if words.is_empty() { fail NoWords {} }
  words
}
