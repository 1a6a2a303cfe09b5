// Where the student is in a reading, and what each command does to that.
import ./document { Document, Passage }
import ./lens { Place, Window, Wrapped, Zoom }
import ./travel { Step }
import ./words { Word }

pub type Command = forward(Step) | back(Step) | to_start | to_end | zoom_in | zoom_out

// Why a command did nothing.
pub table Refusal | message: Str {
  at_start        | "This is the start."
  at_end          | "This is the end."
  largest_zoom    | "Larger letters need a larger window."
  smallest_zoom   | "These are the smallest letters."
}

// The place is a word, and never a position on the screen, so it doesn't depend on the window or
// the magnification.
pub type Reader {
  pub readonly document: Frozen<Document>,
  pub readonly place: Place = Place { word: 0 },
  chosen_zoom: Zoom = 1,
}
  claim @place.word < @document.main.words.size

pub fn Reader.new(take document: Document) -> Reader { Reader { document: Frozen.of(document) } }

pub fn Reader.passage(self) -> read Passage { @document.main }

pub fn Reader.word(self) -> read Word { @passage().words[@place.word] }

// A window that shrinks lowers the magnification only until it grows again.
pub fn Reader.zoom(self, window: Window) -> Zoom { min(@chosen_zoom, window.largest_zoom()) }

// The block that the student is in.
pub fn Reader.wrapped(self, window: Window) -> Wrapped {
  lens.wrap(@passage(), @passage().block_at(@place.word), window, @zoom(window))
}

pub fn Reader.apply(edit self, command: Command, window: Window) {
  // Changing the magnification keeps the student's place.
  claim if command is :zoom_in | :zoom_out { @place == old @place }

  zoom = @zoom(window)
  match command {
    :forward(step) => {
      @place = travel.forward(@passage(), @place, step, window, zoom) else fail Refusal.at_end
    }
    :back(step) => {
      @place = travel.back(@passage(), @place, step, window, zoom) else fail Refusal.at_start
    }
    :to_start => @place = Place { word: 0 }
    :to_end => @place = Place { word: @passage().words.size - 1 }
    :zoom_in => {
      if zoom == window.largest_zoom() { fail Refusal.largest_zoom }
      @chosen_zoom = zoom + 1
    }
    :zoom_out => @chosen_zoom = Zoom.of(zoom - 1) else fail Refusal.smallest_zoom
  }
}
