// Reads generated readings from end to end. The proofs say that nothing is missed, and these add
// that it's all in order, that nothing is there twice, and that no key panics.
import ./blocks { Block, Line }
import ./document { Detour, Document, Passage, Role }
import ./font { Glyph }
import ./geometry { Rect }
import ./words { Word }

type Letters = Int where 1 <= it <= 12
type Paragraph = List<Letters> where 1 <= it.size <= 5
type Paragraphs = List<Paragraph> where 1 <= it.size <= 3

// The anchor counts round the main text, so that several are often at one word.
data Aside { role: Role, anchor: u8, text: Paragraphs }
type Asides = List<Aside> where it.size <= 5

type Columns = Int where 16 <= it <= 120
type Rows = Int where 5 <= it <= 25
type Enlargements = Int where 0 <= it <= 3

data Setting {
  main: Paragraphs,
  asides: Asides,
  columns: Columns,
  rows: Rows,
  enlargements: Enlargements,
}

const nowhere = Rect { left: 0.0, top: 0.0, right: 1.0, bottom: 1.0 }
const alphabet = "abcdefghijklmnopqrstuvwxyzWMé½0123456789"

// Each word starts at another letter of the alphabet, and each paragraph is on a page of its own.
fn passage_of(paragraphs: Paragraphs, edit count: Size) -> Passage {
  letters = alphabet.repeat(2).char_list()
  var parts = List<Block>()
  for page, lengths in paragraphs {
    var line = List<Word>()
    for length in lengths {
      text = letters[count % 40..][..length].map(char => "{char}").join("")
      line.push(Word { id: count, page, rect: nowhere, text })
      count += 1
    }

    parts.push(Block([Line(line)]))
  }

  Passage(parts)
}

fn Setting.window(self) -> Window { Window { columns: @columns, rows: @rows } }

fn Setting.open(self) -> App {
  var count: Size = 0, detours = List<Detour>()
  main = passage_of(@main, edit count)
  for aside in @asides {
    passage = passage_of(aside.text, edit count)
    detours.push(Detour { role: aside.role, passage, anchor: aside.anchor % main.words.size })
  }

  var app = App { reader: Reader(Document(count, main, detours, nowhere)) }
  for _ in 0..@enlargements { _ = app.press(:char('+'), @window()) }
  app
}

fn letters_of(passage: Passage) -> List<Glyph> {
  passage.words.flat_map(word => font.spell(word.text))
}

// Without the cues.
fn App.letters_shown(self, window: Window) -> List<Glyph> {
  cues = font.spell("►∎")
  @reader.screen(window)
    .flat_map(row => row.flat_map(portion => portion.glyphs))
    .filter(glyph => not cues.has(glyph))
}

test "Space shows each letter of the main text once, in order, and no other" (setting: Setting) {
  var app = setting.open(), seen = List<Glyph>()
  while app.refusal is not some(:at_end) {
    seen.append(app.letters_shown(setting.window()))
    _ = app.press(:char(' '), setting.window())
  }

  expect seen == letters_of(app.reader.document.main)
}

// A detour, the word that the student left for it, and the letters that they saw there.
data Trip { detour: Size, from: Size, letters: List<Glyph> = [] }

test "Tab shows those too, and each footnote and sidebar once, at its word" (setting: Setting) {
  window = setting.window()
  var app = setting.open(), main = List<Glyph>(), trips = List<Trip>()
  var last_screen: Place? = none, last_detour: Size? = none
  while app.refusal is not some(:at_end) {
    screen = app.reader.screen(window)[0][0].start
    if app.reader.visit is some(visit) {
      if last_detour != some(visit.detour) {
        trips.push(Trip { detour: visit.detour, from: app.reader.main_place.word })
      }

      trips[trips.size - 1].letters.append(app.letters_shown(window))
    } else if last_screen != some(screen) {
      // Tab stays on a screen to stop at a detour's word, and comes back to it afterward.
      main.append(app.letters_shown(window))
      last_screen = screen
    }

    last_detour = app.reader.visit?.detour
    _ = app.press(:tab, window)
  }

  var expected = List<Trip>()
  for index, detour in app.reader.document.detours {
    if detour.role is not :margin {
      expected.push(Trip {
        detour: index,
        from: detour.anchor,
        letters: letters_of(detour.passage),
      })
    }
  }

  expect main == letters_of(app.reader.document.main) and trips == expected
}

const all_keys: List<Key> = [
  :char(' '),
  :char('b'),
  :tab,
  :right,
  :left,
  :down,
  :up,
  :char(']'),
  :char('['),
  :char('n'),
  :char('p'),
  :home,
  :end,
  :enter,
  :char('m'),
  :escape,
  :char('+'),
  :char('-'),
  :char('f'),
  :char('F'),
  :char('u'),
]

test "whichever keys are pressed, and however the window changes, the word is on the screen" (
  setting: Setting,
  presses: List<(u8, Columns, Rows)>,
) {
  var app = setting.open()
  for (key, columns, rows) in presses {
    window = Window { columns, rows }
    expect app.press(all_keys[key % all_keys.size], window)
    place = app.reader.place()
    expect app.reader.screen(window)
      .any(row => row.any(portion => portion.start.word == place.word))
  }
}

// As the view gives it.
fn App.send(edit self, key: Key, window: Window) {
  if not @answer(:key(key, :plain)) { _ = @press(key, window) }
}

fn App.send_text(edit self, text: Str, window: Window) {
  for char in text.chars { @send(:char(char), window) }
}

// The ids of the words that begin with this letter, in reading order.
fn words_beginning_with(letter: Char, reading: Document) -> List<Size> {
  var words = List<Word>()
  for position, word in reading.main.words {
    words.push(word)
    for detour in reading.detours {
      if detour.anchor == position and detour.role is not :margin {
        words.extend(detour.passage.words)
      }
    }
  }

  words.filter(word => word.text.starts_with("{letter}")).map(word => word.id)
}

// Every word begins with x, y or z, so there are many matches.
fn Setting.open_with_three_words(self) -> App {
  reading = @open().reader.document
  renamed =
    reading.detours.map(detour => Detour { ..detour, passage: of_three_words(detour.passage) })
  count = reading.main.words.size + renamed.sum(detour => detour.passage.words.size)
  App { reader: Reader(Document(count, of_three_words(reading.main), renamed, nowhere)) }
}

fn of_three_words(passage: Passage) -> Passage {
  Passage(passage.words.map(word => {
    text = "{["x", "y", "z"][word.text.size % 3]}".repeat(word.text.size)
    Block([Line([Word { ..word, text }])])
  }))
}

test "from anywhere, f goes to every match once before any comes again, and F goes back" (
  setting: Setting,
  wandering: List<u8>,
) {
  window = setting.window()
  var app = setting.open_with_three_words()
  for key in wandering { app.send(all_keys[key % all_keys.size], window) }
  expected = words_beginning_with('x', app.reader.document)
  app.send_text("/x", window)
  app.send(:enter, window)
  expect (app.prompt is not none) == expected.is_empty()

  first = expected.find(app.reader.word().id) else {
    expect expected.is_empty()
    return
  }

  for (key, step) in [('f', 1), ('F', -1)] {
    for presses in 1..=expected.size {
      app.send(:char(key), window)
      index = (first + step * presses).floor_mod(expected.size)
      expect app.reader.word().id == expected[index] and app.match_number == index + 1
      if app.reader.detour() is some(detour) { expect app.reader.main_place.word == detour.anchor }
    }
  }
}

type Typed = x | y | zero | one | neither
type Act = press(u8) | undo | again(Direction) | ask(Question, Typed) | cancel(Question, Typed)

table summary_by_block(typed: Typed) -> Str {
  :x       => "x"
  :y       => "y"
  :zero    => "0"
  :one     => "1"
  :neither => "q?"
}

fn App.begin_answer(edit self, question: Question, typed: Typed, window: Window) {
  before = @reader.bookmark()
  @send_text("{if question is :text { "/" } else { "g" }}{summary_by_block(typed)}", window)
  expect @reader.bookmark() == before
}

test "u undoes each jump that moved the student, and nothing else is a jump" (
  setting: Setting,
  acts: List<Act>,
) {
  window = setting.window()

  // Where the student was before each jump, and whether it was a find.
  var app = setting.open_with_three_words(), model = List<(Bookmark, Bool)>()
  for act in acts {
    before = app.reader.bookmark()
    var is_jump = false, is_find = false
    match act {
      :press(number) => {
        key = all_keys[number % all_keys.size]
        if key is :char('f' | 'F' | 'u') { continue }
        app.send(key, window)
        is_jump = key is :home | :end
      }
      :undo => {
        app.send(:char('u'), window)
        expect (app.refusal == some(:no_jump)) == model.is_empty()
        expect app.reader.bookmark() == (model.pop()?.0 else before)
      }
      :again(direction) => {
        app.send_text(if direction is :next { "f" } else { "F" }, window)
        (is_jump, is_find) = (not (model.last()?.1 else false), true)
      }
      :ask(question, typed) => {
        app.begin_answer(question, typed, window)
        app.send(:enter, window)
        if app.prompt is not none {
          app.send(:end, window)
          expect app.reader.bookmark() == before
        }

        (is_jump, is_find) = (true, question is :text)
      }
      :cancel(question, typed) => {
        app.begin_answer(question, typed, window)
        app.send(:escape, window)
        expect app.reader.bookmark() == before
      }
    }

    if is_jump and app.reader.bookmark() != before { model.push((before, is_find)) }
    expect app.prompt is none and app.jumps.size == model.size
  }
}
