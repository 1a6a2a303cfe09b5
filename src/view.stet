// What the screen shows, and what each key does.
import extra/term_ui as ui
import extra/tui { Key, Style }
import ./lens { Window }
import ./letters
import ./reader { Command, Reader, Refusal }

// `refusal` says why the last command did nothing.
pub data App { reader: Reader, refusal: Refusal? = none }

table command_for(key: Key) -> Command? {
  :char(' ') or :page_down             => :forward(:screen)
  :char('b') or :backspace or :page_up => :back(:screen)
  :right                               => :forward(:word)
  :left                                => :back(:word)
  :down                                => :forward(:row)
  :up                                  => :back(:row)
  :char(']')                           => :forward(:block)
  :char('[')                           => :back(:block)
  :char('n')                           => :forward(:page)
  :char('p')                           => :back(:page)
  :home                                => :to_start
  :end                                 => :to_end
  :enter                               => :take_detour(:note)
  :char('m')                           => :take_detour(:margin_text)
  :escape                              => :leave_detour
  :char('+') or :char('=')             => :zoom_in
  :char('-')                           => :zoom_out
  else                                 => none
}

// This runs several times for each key, so it changes the state only inside a handler.
pub fn show(edit app: App) {
  ui.with_size((columns, rows) => {
    if lens.holds_a_letter(columns, rows) {
      reading(edit app, Window { columns, rows })
    } else {
      ui.text("Please make the window larger.")
    }
  })

  ui.label(status(app), style: Style { bold: true })
  ui.label("Space read on   b back   + - size   q quit")
  if ui.is_pressed(:char('q')) { ui.quit() }
}

fn reading(edit app: App, window: Window) {
  ui.intercept_keys(event => {
    :key(key, :plain) = event else return false
    command = command_for(key) else return false
    app.refusal = none
    app.reader.apply(command, window) catch refusal { app.refusal = refusal }
    true
  })

  ui.canvas((edit frame) => {
    wrapped = app.reader.wrapped(window)
    place = app.reader.place()
    letters.draw(edit frame, wrapped.screen_at(place), app.reader.zoom(window), place.word)
  })
}

// The word is here in ordinary letters too, for a character that the font lacks.
fn status(app: App) -> Text {
  word = app.reader.word()
  if app.refusal is some(refusal) {
    "Page {word.page}   {refusal.message}"
  } else {
    "Page {word.page}   {word.text}"
  }
}
