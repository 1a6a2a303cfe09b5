// The proof that every word can be reached. The program doesn't call these functions. Each plays a
// student who gets to a given word by pressing keys, and is proved to arrive.
import extra/tui { Key }
import ./document { Document }
import ./keys { App }
import ./lens { Window }
import ./reader { Reader }

pub fn reach_main_word(document: Document, word: Size, window: Window) -> App {
  require word < document.main.words.size

  claim terminates
  claim succeeds and identical(result.reader.document.value, document) and result.help is none
  claim succeeds and result.reader.visit is none and result.reader.main_place.word == word

  var student = App { reader: Reader(document) }
  step_to(edit student, word, window)
  student
}

// The student goes to where the detour is offered, and then round that page's detours.
pub fn reach_detour_word(document: Document, detour: Size, word: Size, window: Window) -> App {
  require detour < document.detours.size and word < document.detours[detour].passage.words.size

  claim terminates
  claim succeeds and identical(result.reader.document.value, document) and result.help is none
  claim succeeds
    and result.reader.visit is some(visit)
    and visit.detour == detour
    and visit.place.word == word

  var student = reach_main_word(document, document.detours[detour].anchor, window)
  key: Key = if document.detours[detour].role is :margin { :char('m') } else { :enter }
  _ = student.press(key, window)
  while student.reader.visit?.detour != some(detour) {
    invariant student.help is none and identical(student.reader.document.value, document)
    invariant student.reader.main_place.word == document.detours[detour].anchor
    invariant student.reader.visit is some(visit) and visit.place.word == 0
    decreases detours_until(student.reader.visit?.detour else 0, detour, document.detours.size)

    _ = student.press(key, window)
  }

  step_to(edit student, word, window)
  student
}

spec fn detours_until(from: Int, to: Int, count: Int) -> Int {
  if from <= to { to - from } else { count - from + to }
}

fn step_to(edit student: App, word: Size, window: Window) {
  require student.help is none
  require student.reader.place().word <= word < student.reader.passage().words.size

  spec was = (old student).reader
  claim terminates
  claim succeeds and identical(student.reader.document, was.document) and student.help is none
  claim succeeds
    and student.reader.place().word == word
    and student.reader.visit?.detour == was.visit?.detour

  while student.reader.place().word < word {
    invariant student.help is none and identical(student.reader.document, was.document)
    invariant student.reader.place().word <= word
      and student.reader.visit?.detour == was.visit?.detour
    decreases (word - student.reader.place().word, Size.largest() - student.reader.place().letter)

    _ = student.press(:right, window)
  }
}
