// The matches of a text in a whole reading, and which of them comes next.
import ./document { Document }
import ./lens { Place }
import ./matching { Sought }
import ./reader { Bookmark, Reader, Visit }

// Each is where the student lands.
pub type Matches { pub readonly all: List<Bookmark> }
  claim not @all.is_empty()
  // They're in reading order, and no word is there twice.
  claim every later in 0..@all.size {
    every earlier in 0..later { rank(@all[earlier]) < rank(@all[later]) }
  }

pub type Direction = next | previous

// Sorts matches into reading order, with each detour after the word that offers it.
pub fn rank(at: Bookmark) -> (Size, Int, Size) {
  if at.visit is some(visit) {
    (at.main_place.word, visit.detour, visit.place.word)
  } else {
    (at.main_place.word, -1, 0)
  }
}

// Returns none if there's no match.
pub fn find(document: Document, typed: Str) -> Matches? {
  sought = try Sought.of(typed)
  var all =
    matching.find(document.main.words, sought).map(word => Bookmark { main_place: Place { word } })
  for index, detour in document.detours {
    if detour.role is :margin { continue }

    for word in matching.find(detour.passage.words, sought) {
      visit = Visit { detour: index, place: Place { word } }
      all.push(Bookmark { main_place: Place { word: detour.anchor }, visit })
    }
  }

  all.sort_by(at => rank(at))
  if all.is_empty() { none } else { Matches { all } }
}

// The position in `all` of the first match after the student's word, or the last before it. It goes
// round at either end.
pub fn Matches.nearest(self, reader: Reader, direction: Direction) -> Size {
  claim result < @all.size

  here = rank(word_of(reader))
  match direction {
    :next => @all.find_where(at => here < rank(at)) else 0
    :previous => @all.find_last_where(at => rank(at) < here) else @all.size - 1
  }
}

// The student's word as a match would have it, since they may have taken a detour from anywhere on
// its page. Skipped text has no place in reading order, so there it's the word that they left.
fn word_of(reader: Reader) -> Bookmark {
  if reader.detour() is some(detour) and detour.role is not :margin {
    Bookmark { main_place: Place { word: detour.anchor }, visit: reader.visit }
  } else {
    Bookmark { main_place: reader.main_place }
  }
}
