// What's kept of a reading between runs.
import bytes { Bytes }
import codec
import sha256
import ./document { Document, Passage, in_passage, is_in_one_detour }
import ./keys { App }
import ./lens { Place, Zoom }
import ./reader { Bookmark, Reader, Visit }

// The word is known by its id, which comes from the file alone. So it's still the same word after a
// later version of this program has changed the reading order.
pub data SavedPlace { word_id: Size, letter: Size }

// On a detour, `main` is the way back.
pub data Save { main: SavedPlace, detour: SavedPlace?, zoom: Zoom, wants_map: Bool }
pub Save is Bytes { is_saved = true }

// The name of the save for the reading that has these contents.
pub fn name_for(contents: Str) -> Text { codec.hex(sha256.sha256(contents)) }

pub fn Save.of(app: App) -> Save {
  reader = app.reader
  Save {
    main: saved_place(reader.document.main, reader.main_place),
    detour: reader.visit.map(visit => saved_place(reader.passage(), visit.place)),
    zoom: reader.chosen_zoom,
    wants_map: app.wants_map,
  }
}

fn saved_place(passage: Passage, place: Place) -> SavedPlace {
  SavedPlace { word_id: passage.words[place.word].id, letter: place.letter }
}

// With no save, or one whose words aren't there, it opens as a new reading does.
pub fn open(take document: Document, save: Save?) -> App {
  if save is some(saved) and saved.bookmark_in(document) is some(bookmark) {
    var reader = Reader(document, saved.zoom)
    reader.go_to(bookmark)
    App { reader, wants_map: saved.wants_map }
  } else {
    App { reader: Reader(document) }
  }
}

// The proof that reopening puts the student on the very word that they left, with the same way
// back. The program doesn't call it.
pub fn reopen(left: App) -> App {
  spec was = left.reader
  spec now = result.reader
  claim now.word().id == was.word().id and now.place().letter == was.place().letter
  claim (now.visit is none) == (was.visit is none)
  claim now.document.main.words[now.main_place.word].id
    == was.document.main.words[was.main_place.word].id
  claim now.chosen_zoom == was.chosen_zoom and result.wants_map == left.wants_map

  open(left.reader.document.value, Save.of(left))
}

// The student gets their word wherever it now is. On a detour, they keep their way back if that's
// still in the main text.
fn Save.bookmark_in(self, document: Document) -> Bookmark? {
  way_back = @main.locate(document)
  on_detour = @detour else return way_back
  here = try on_detour.locate(document)

  // No version saved a detour that was its own way back.
  if way_back == some(here) { return none }

  if here.visit is not none and way_back is some(back) and back.visit is none {
    Bookmark { ..here, main_place: back.main_place }
  } else {
    here
  }
}

// In a detour, it has the way back that a find would give.
fn SavedPlace.locate(self, document: Document) -> Bookmark? {
  claim if @place_in(document.main) is some(main_place) { result == Bookmark { main_place } }
  claim every index, detour in document.detours {
    if @place_in(detour.passage) is some(place) {
      result is some(found) and found.visit == Visit { detour: index, place }
    }
  }

  for index, detour in document.detours {
    if @place_in(detour.passage) is some(place) {
      proof is_in_one_detour(document.detours, index, @word_id)
      return Bookmark {
        main_place: Place { word: detour.anchor },
        visit: Visit { detour: index, place },
      }
    }
  }

  Bookmark { main_place: try @place_in(document.main) }
}

// A later piece of a joined word gives the start of that word.
fn SavedPlace.place_in(self, passage: Passage) -> Place? {
  claim if result is not none { in_passage(passage, @word_id) >= 1 }
  claim every position, each in passage.words {
    if each.id == @word_id and in_passage(passage, @word_id) <= 1 {
      result == Place { word: position, letter: @letter }
    }
  }

  if passage.words.find_where(word => word.id == @word_id) is some(word) {
    return Place { word, letter: @letter }
  }

  piece = try passage.breaks.first_where(each => each.id == @word_id)
  Place { word: piece.word }
}

// The file ends in a checksum, since a damaged save might otherwise be a place that was never left.
// That covers the name too, in case the file is another reading's.
pub fn Save.encode(self, name: Str) -> List<u8> {
  encoded = bytes.encode(self)
  concat([encoded, checksum(name, encoded)])
}

// Returns none if it's damaged.
pub fn decode(file: [u8], name: Str) -> Save? {
  encoded = try file.slice(0, file.size - checksum_size)
  if file[encoded.size..] != checksum(name, encoded) { return none }
  bytes.try_decode<Save>(encoded)
}

claim every save: Save {
  every name: Text { decode(save.encode(name), name) == save }
}

const checksum_size = 32

fn checksum(name: Str, encoded: [u8]) -> [u8; checksum_size] {
  sha256.sha256(concat([name, encoded]))
}
