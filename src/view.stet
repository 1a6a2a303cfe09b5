// What the screen shows.
import unicode
import extra/term_ui as ui
import extra/tui { Frame, Style }
import ./keys { App }
import ./lens { Window }
import ./letters
import ./page_map
import ./prompt { Prompt }
import ./reader { Reader }

// The bar down the left of the window during a detour or the help, and the space after it.
const bar_columns = 3
const status_rows = 2

// The map and its border. It's left out unless it leaves the text at least twice as much.
const map_columns = page_map.columns + 2
const map_rows = page_map.rows + 2

// This runs several times for each key, so it changes the state only inside a handler.
pub fn show(edit app: App) {
  // This comes first, so that q, ? and v are typed like any other character.
  ui.intercept_keys(event => app.answer(event))

  ui.with_size((columns, rows) => {
    text_rows = rows - status_rows
    has_map =
      app.wants_map and app.help is none and columns >= 3 * map_columns and text_rows >= map_rows
    text_columns = columns - bar_columns - if has_map { map_columns } else { 0 }
    if lens.holds_a_letter(text_columns, text_rows) {
      window = Window { columns: text_columns, rows: text_rows }
      reading(edit app, window, has_map)
      status_lines(app, window, columns)
    } else {
      ui.text("Please make the window larger.")
    }
  })

  if ui.is_pressed(:char('?')) { app.toggle_help() }
  if ui.is_pressed(:char('v')) { app.wants_map = not app.wants_map }
  if ui.is_pressed(:char('q')) { ui.quit() }
}

fn reading(edit app: App, window: Window, has_map: Bool) {
  ui.intercept_keys(event => {
    :key(key, :plain) = event else return false
    app.press(key, window)
  })

  ui.row(height: :fixed(window.rows), () => {
    ui.canvas(width: :fixed(bar_columns), (edit frame) => {
      if app.reader.visit is not none or app.help is not none { draw_bar(edit frame) }
    })

    ui.canvas(width: :fixed(window.columns), (edit frame) => {
      if app.prompt is some(open) {
        sign = open.sign(window, app.reader.zoom(window))
        letters.draw(edit frame, sign.rows, sign.zoom, sign.marked_word)
      } else {
        draw_text(edit frame, app.shown(), window)
      }
    })

    if has_map { map_panel(app.reader) }
  })
}

fn status_lines(app: App, window: Window, columns: Int) {
  (first, second): (Text, Text) = if app.prompt is some(open) {
    (unicode.truncate_start(open.text(), columns), prompt_hints(open))
  } else if app.help is not none {
    ("Help", "Space read on   Esc return")
  } else {
    (status(app, columns), hints(app.reader, window))
  }

  ui.label(first, style: Style { bold: true })
  ui.label(second)
}

fn map_panel(reader: Reader) {
  ui.column(width: :fixed(map_columns), () => {
    ui.panel("Page {reader.word().page}", height: :fixed(map_rows), () => {
      ui.canvas((edit frame) => page_map.draw(edit frame, reader.document.value, reader.word()))
    })
  })
}

fn draw_bar(edit frame: Frame) {
  for row in 0..frame.rows { frame.put(0, row, "██", Style {}) }
}

fn draw_text(edit frame: Frame, reader: Reader, window: Window) {
  // What's drawn has the student's word, at the letter that they've got to, and fits the window.
  claim letters.draw called
  claim before letters.draw(_, screen, zoom, current_word) {
    lens.screen_shows(screen, reader.passage(), reader.place())
      and lens.screen_fits(screen, window, zoom)
      and current_word == reader.place().word
  }

  letters.draw(edit frame, reader.screen(window), reader.zoom(window), reader.place().word)
}

// The word is here in ordinary letters too, for a character that the font lacks.
fn status(app: App, columns: Int) -> Text {
  word = app.reader.word()
  var parts: List<Text> = ["Page {word.page}"]
  if app.reader.detour() is some(detour) { parts.push(detour.role.title) }
  parts.push(if app.refusal is some(refusal) { refusal.message } else { word.text[..] })
  line = parts.join("   ")
  (some(number), some(matches)) = (app.match_number, app.matches) else return line

  // A long word mustn't push the number out of the window.
  count = "   {number} of {matches.all.size}"
  unicode.truncate(line, columns - count.size) + count
}

fn hints(reader: Reader, window: Window) -> Text {
  var parts: List<Text> = ["Space read on"]
  if reader.visit is not none { parts.push("Esc return") }
  if reader.offer(:note, window) is some(index) and reader.visit?.detour != some(index) {
    parts.push("Enter {reader.document.detours[index].role.title.lower_ascii()}")
  }

  (parts + ["+ - size", "? help", "q quit"]).join("   ")
}

fn prompt_hints(open: Prompt) -> Text {
  if open.has_failed { "Press any key" } else { "Enter go   Esc cancel" }
}
