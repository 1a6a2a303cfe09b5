// The proof that every word can be reached. The program doesn't call these functions. Each plays a
// student who gets to a given word with the ordinary commands, and is proved to arrive.
import ./document { Document }
import ./lens { Window }
import ./reader { Reader }

pub fn reach_main_word(document: Document, word: Size, window: Window) -> Reader {
  require word < document.main.words.size

  claim terminates
  claim succeeds and identical(result.document.value, document)
  claim succeeds and result.visit is none and result.main_place.word == word

  var student = Reader(document)
  step_to(edit student, word, window)
  student
}

// The student goes to where the detour is offered, and then round that page's detours.
pub fn reach_detour_word(document: Document, detour: Size, word: Size, window: Window) -> Reader {
  require detour < document.detours.size and word < document.detours[detour].passage.words.size

  claim terminates
  claim succeeds and identical(result.document.value, document)
  claim succeeds
    and result.visit is some(visit)
    and visit.detour == detour
    and visit.place.word == word

  var student = reach_main_word(document, document.detours[detour].anchor, window)
  kind = document.detours[detour].role.kind()
  student.apply(:take_detour(kind), window)
  while student.visit?.detour != some(detour) {
    invariant student.main_place.word == document.detours[detour].anchor
    invariant student.visit is some(visit) and visit.place.word == 0
    decreases detours_until(student.visit?.detour else 0, detour, document.detours.size)

    student.apply(:take_detour(kind), window)
  }

  step_to(edit student, word, window)
  student
}

spec fn detours_until(from: Int, to: Int, count: Int) -> Int {
  if from <= to { to - from } else { count - from + to }
}

fn step_to(edit student: Reader, word: Size, window: Window) {
  require student.place().word <= word < student.passage().words.size

  claim terminates
  claim succeeds and identical(student.document, old student.document)
  claim succeeds
    and student.place().word == word
    and student.visit?.detour == (old student).visit?.detour

  while student.place().word < word {
    invariant student.place().word <= word and student.visit?.detour == (old student).visit?.detour
    decreases (word - student.place().word, Size.largest() - student.place().letter)

    student.apply(:forward(:word), window)
  }
}
