// What the screen shows, and what each key does.
import extra/term_ui as ui
import ./words { Word }

pub fn show(words: [Word]) {
  ui.label(words.size.with_noun("word", "words"))
  if ui.is_pressed(:char('q'), help: "quit") { ui.quit() }
  ui.key_help()
}
