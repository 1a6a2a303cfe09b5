// Draws rows of large letters with block characters.
import extra/tui { Frame, Style }
import ./font
import ./lens { Portion, Zoom }

// The student's word is drawn in reverse. The colors are the terminal's own, since a student with
// low vision will have chosen those.
pub fn draw(edit frame: Frame, rows: [List<Portion>], zoom: Zoom, current_word: Size) {
  row_height = lens.terminal_rows_per_line * zoom
  for index, row in rows {
    for portion in row {
      columns = portion.columns()
      style = Style { reverse: portion.start.word == current_word }
      for y in 0..row_height {
        frame.put(portion.left * zoom, index * row_height + y, cells(columns, y, zoom), style)
      }
    }
  }
}

// One row of the terminal, in which each cell has an upper and a lower half.
fn cells(columns: [font.Column], y: Int, zoom: Zoom) -> Text {
  var text = ""
  for column in columns {
    cell = half_blocks(font.has_dot(column, 2 * y / zoom), font.has_dot(column, (2 * y + 1) / zoom))
    text.add(cell.repeat(zoom))
  }

  text
}

table half_blocks(upper: Bool, lower: Bool) -> Str {
  true  | true  => "█"
  true  | false => "▀"
  false | true  => "▄"
  false | false => " "
}
