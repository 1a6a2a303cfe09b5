// The matches of a text in a whole reading, and which of them comes next.
import ./document { Detour, Document, Passage }
import ./lens { Place }
import ./matching { Sought }
import ./reader { Bookmark, Reader, Visit }

// Each is where the student lands.
pub type Matches { pub readonly all: List<Bookmark> }
  claim not @all.is_empty()
  // They're in reading order, and no word is there twice.
  claim every later in 0..@all.size {
    every earlier in 0..later { rank(@all[earlier]) < rank(@all[later]) }
  }

pub type Direction = next | previous

// Sorts matches into reading order, with each detour after the word that offers it.
fn rank(at: Bookmark) -> (Size, Int, Size) {
  if at.visit is some(visit) {
    (at.main_place.word, visit.detour, visit.place.word)
  } else {
    (at.main_place.word, -1, 0)
  }
}

// Whether it's a word of the main text, or of a footnote or a sidebar that's taken from the word
// that offers it.
spec fn is_searched(at: Bookmark, document: Document) -> Bool {
  at.is_in(document)
    and if at.visit is some(visit) {
      document.detours[visit.detour].role is not :margin
        and document.detours[visit.detour].anchor == at.main_place.word
    } else {
      true
    }
}

pub spec fn Matches.are_in(self, document: Document) -> Bool {
  every at in @all { is_searched(at, document) }
}

// Returns none if there's no match.
pub fn find(document: Document, typed: Str) -> Matches? {
  claim if result is some(matches) { matches.are_in(document) }

  // None is left out.
  claim if Sought.of(typed) is some(sought) {
    every at in gather(document, sought) { result is some(matches) and matches.all.has(at) }
  }

  var all = gather(document, try Sought.of(typed))
  if all.is_empty() { return none }

  all.sort_by(at => rank(at))
  Matches { all }
}

// The matches in the main text, and then those in each footnote and sidebar.
fn gather(document: Document, sought: Sought) -> List<Bookmark> {
  claim result.all_distinct(at => rank(at)) and every at in result { is_searched(at, document) }
  claim every word in matches_in(document.main, sought) { result.has(in_main(word)) }
  claim every index, detour in document.detours {
    if detour.role is not :margin {
      every word in matches_in(detour.passage, sought) {
        result.has(in_detour(detour, index, word))
      }
    }
  }

  var found = matches_in(document.main, sought).map(word => in_main(word))
  for index, detour in document.detours {
    invariant every at in found { is_searched(at, document) and rank(at).1 < index }

    if detour.role is :margin { continue }

    words = matches_in(detour.passage, sought)
    found.append(words.map(word => in_detour(detour, index, word)))
  }

  found
}

fn matches_in(passage: Passage, sought: Sought) -> List<Size> {
  matching.find(passage.words, passage.breaks, sought)
}

fn in_main(word: Size) -> Bookmark { Bookmark { main_place: Place { word } } }

// `index` is the detour's position in the document's.
fn in_detour(detour: Detour, index: Size, word: Size) -> Bookmark {
  Bookmark { ..in_main(detour.anchor), visit: Visit { detour: index, place: Place { word } } }
}

// The position in `all` of the first match after the student's word, or the last before it. It goes
// round at either end.
pub fn Matches.nearest(self, reader: Reader, direction: Direction) -> Size {
  claim result < @all.size

  // From a match, it's the one beside it.
  claim every index, at in @all {
    if @are_in(reader.document) and reader.bookmark() == at { result == @beside(index, direction) }
  }

  here = rank(word_of(reader))
  match direction {
    :next => @all.find_where(at => here < rank(at)) else 0
    :previous => @all.find_last_where(at => rank(at) < here) else @all.size - 1
  }
}

pub spec fn Matches.beside(self, index: Int, direction: Direction) -> Int {
  match direction {
    :next => if index == @all.size - 1 { 0 } else { index + 1 }
    :previous => if index == 0 { @all.size - 1 } else { index - 1 }
  }
}

// The student's word as a match would have it, since they may have taken a detour from anywhere on
// its page. Skipped text has no place in reading order, so there it's the word that they left.
fn word_of(reader: Reader) -> Bookmark {
  if reader.visit is some(visit)
      and reader.detour() is some(detour)
      and detour.role is not :margin {
    in_detour(detour, visit.detour, visit.place.word)
  } else {
    in_main(reader.main_place.word)
  }
}
