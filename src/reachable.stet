// The proofs that every word can be reached, and every letter seen. The program doesn't call these
// functions. Each plays a student who presses keys, and is proved to arrive.
import extra/tui { Key }
import ./document { Document }
import ./keys { App }
import ./lens { Place, Window, screen_shows }
import ./reader { Reader, Visit }
import ./travel

pub fn reach_main_word(document: Document, word: Size, window: Window) -> App {
  require word < document.main.words.size

  claim terminates
  claim succeeds and identical(result.reader.document.value, document) and result.help is none
  claim succeeds and result.reader.visit is none and result.reader.main_place.word == word

  var student = App { reader: Reader(document) }
  step_to(edit student, word, window)
  student
}

// The student goes to where the detour is offered, and then round that page's detours.
pub fn reach_detour_word(document: Document, detour: Size, word: Size, window: Window) -> App {
  require detour < document.detours.size and word < document.detours[detour].passage.words.size

  claim terminates
  claim succeeds and identical(result.reader.document.value, document) and result.help is none
  claim succeeds
    and result.reader.visit is some(visit)
    and visit.detour == detour
    and visit.place.word == word

  var student = reach_main_word(document, document.detours[detour].anchor, window)
  key: Key = if document.detours[detour].role is :margin { :char('m') } else { :enter }
  _ = student.press(key, window)
  while student.reader.visit?.detour != some(detour) {
    invariant student.help is none and identical(student.reader.document.value, document)
    invariant student.reader.main_place.word == document.detours[detour].anchor
    invariant student.reader.visit is some(visit) and visit.place.word == 0
    decreases detours_until(student.reader.visit?.detour else 0, detour, document.detours.size)

    _ = student.press(key, window)
  }

  step_to(edit student, word, window)
  student
}

spec fn detours_until(from: Int, to: Int, count: Int) -> Int {
  if from <= to { to - from } else { count - from + to }
}

fn step_to(edit student: App, word: Size, window: Window) {
  require student.help is none
  require student.reader.place().word <= word < student.reader.passage().words.size

  spec was = (old student).reader
  claim terminates
  claim succeeds and identical(student.reader.document, was.document) and student.help is none
  claim succeeds
    and student.reader.place().word == word
    and student.reader.visit?.detour == was.visit?.detour

  while student.reader.place().word < word {
    invariant student.help is none and identical(student.reader.document, was.document)
    invariant student.reader.place().word <= word
      and student.reader.visit?.detour == was.visit?.detour
    decreases (word - student.reader.place().word, Size.largest() - student.reader.place().letter)

    _ = student.press(:right, window)
  }
}

// Space shows any letter that's still ahead, in the main text or in the student's detour, at
// whatever magnification they've chosen. On a detour, so does Tab.
pub fn read_to_letter(edit student: App, key: Key, letter: Place, window: Window) {
  require student.help is none
  require key is :char(' ') or (key is :tab and student.reader.visit is not none)
  require not letter.is_before(student.reader.place())
    and letter.word < student.reader.passage().words.size

  spec was = (old student).reader
  claim terminates
  claim succeeds
    and identical(student.reader.document, was.document)
    and student.reader.visit?.detour == was.visit?.detour
  claim succeeds and screen_shows(student.reader.screen(window), student.reader.passage(), letter)

  while is_past_screen(student.reader, letter, window) {
    invariant student.help is none and identical(student.reader.document, was.document)
    invariant not letter.is_before(student.reader.place())
      and student.reader.visit?.detour == was.visit?.detour
    decreases (
      letter.word - student.reader.place().word,
      Size.largest() - student.reader.place().letter,
    )

    spec before = student.reader.place()
    _ = student.press(key, window)
    prove before.is_before(student.reader.place())
  }
}

fn is_past_screen(reader: Reader, letter: Place, window: Window) -> Bool {
  travel.forward(reader.passage(), reader.place(), :screen, window, reader.zoom(window))
      is some(next)
    and not letter.is_before(next)
}

// Tab alone leads to the start of any footnote or sidebar that's still ahead.
pub fn tab_to_detour(edit student: App, detour: Size, window: Window) {
  require student.help is none and student.reader.visit is none
  require detour < student.reader.document.detours.size
    and student.reader.document.detours[detour].role is not :margin
  require is_ahead(student.reader, detour)

  spec document = (old student).reader.document
  claim terminates
  claim succeeds and identical(student.reader.document, document) and student.help is none
  claim succeeds and student.reader.visit == Visit { detour }

  while student.reader.visit?.detour != some(detour) {
    invariant student.help is none and identical(student.reader.document, document)
    invariant is_ahead(student.reader, detour)
    invariant if student.reader.visit is some(visit) {
      document.detours[visit.detour].anchor == student.reader.main_place.word
        and document.detours[visit.detour].role is not :margin
        and student.reader.first_untaken <= visit.detour
        and (visit.detour != detour or visit.place == Place { word: 0 })
    }

    decreases (
      document.main.words.size - student.reader.main_place.word,
      tour_stages_left(student.reader),
      Size.largest() - student.reader.place().word,
      Size.largest() - student.reader.place().letter,
    )

    _ = student.press(:tab, window)
  }
}

fn is_ahead(reader: Reader, detour: Size) -> Bool {
  anchor = reader.document.detours[detour].anchor
  reader.main_place.word < anchor
    or (reader.main_place.word == anchor
      and (reader.visit?.detour else reader.first_untaken) <= detour)
}

// At one word, the tour goes into each detour and out again, in the order of their positions.
spec fn tour_stages_left(reader: Reader) -> Int {
  count = reader.document.detours.size
  if reader.visit is some(visit) {
    2 * (count - visit.detour) - 1
  } else {
    2 * max(count - reader.first_untaken, 0)
  }
}
