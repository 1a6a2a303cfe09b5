// A question that the student types an answer to. It's wrapped like a reading, so that it's shown
// in large letters too.
import ./blocks { Block, Line }
import ./document { Passage }
import ./font
import ./geometry { Rect }
import ./lens { Portion, Place, Window, Zoom }
import ./words { Word }

pub table Question | label: Str | failure: Str {
  text             | "Find:"    | "No match"
  page             | "Page:"    | "No such page"
}

// `has_failed` means that the answer led nowhere, which the prompt says until the next key.
pub data Prompt { question: Question, typed: Text = "", has_failed: Bool = false }

// What to draw. `marked_word` is the one in reverse.
pub data Sign { rows: List<List<Portion>>, zoom: Zoom, marked_word: Size }

// In ordinary letters.
pub fn Prompt.text(self) -> Text {
  if @has_failed { @question.failure } else { "{@question.label} {@typed}" }
}

// `zoom` is the student's magnification.
pub fn Prompt.sign(self, window: Window, zoom: Zoom) -> Sign {
  if @has_failed { return whole_message(@question.failure, window, zoom) }

  // Each word keeps its space, so that a space shows, in reverse, as soon as it's typed.
  passage = passage_of([@question.label] + @typed.split_inclusive(' ').list())
  end = last_letter(passage)
  Sign { rows: lens.screen_of(passage, end, window, zoom), zoom, marked_word: end.word }
}

// The student can't read on, so the letters shrink until all of them fit. In the smallest windows,
// there's room for only the first.
fn whole_message(message: Str, window: Window, largest: Zoom) -> Sign {
  passage = passage_of(message.words().list())
  start = Place { word: 0 }
  var zoom = largest
  while zoom > 1
      and lens.screen_of(passage, last_letter(passage), window, zoom)[0][0].start != start {
    zoom -= 1
  }

  Sign { rows: lens.screen_of(passage, start, window, zoom), zoom, marked_word: passage.words.size }
}

fn last_letter(passage: Passage) -> Place {
  word = passage.words.size - 1
  Place { word, letter: font.spell(passage.words[word].text).size - 1 }
}

fn passage_of(texts: [Str]) -> Passage {
  nowhere = Rect { left: 0.0, top: 0.0, right: 1.0, bottom: 1.0 }
  line = List.filled_by(texts.size, id => Word { id, page: 1, rect: nowhere, text: texts[id] })
  Passage([Block([Line(line)])])
}
