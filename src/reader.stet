// Where the student is in a reading, and what each command does to that.
import ./document { Detour, Document, Kind, Passage, Span }
import ./lens { Portion, Place, Window, Wrapped, Zoom }
import ./travel { Step }
import ./words { Word }

pub type Command =
  | forward(Step)
  | back(Step)
  | tour  // Goes forward a screen, but takes each footnote and sidebar on the way.
  | to_start
  | to_end
  | take_detour(Kind)
  | leave_detour
  | zoom_in
  | zoom_out

// Why a command did nothing.
pub table Refusal | message: Str {
  at_start        | "This is the start."
  at_end          | "This is the end."
  no_note         | "This page has no footnote or sidebar."
  no_margin_text  | "Nothing is skipped on this page."
  largest_zoom    | "Larger letters need a larger window."
  smallest_zoom   | "These are the smallest letters."
  no_jump         | "There's nothing to return to."
  nothing_found   | "Nothing has been found yet. Press / to find."
}

// `detour` is a position in the document's detours.
pub data Visit { detour: Size, place: Place = Place { word: 0 } }

// Where the student is. On a detour, `main_place` is the way back.
pub data Bookmark { main_place: Place, visit: Visit? = none }

pub fn Bookmark.is_in(self, document: Document) -> Bool {
  if @main_place.word >= document.main.words.size { return false }
  visit = @visit else return true
  visit.detour < document.detours.size
    and visit.place.word < document.detours[visit.detour].passage.words.size
}

// A place is a word, and never a position on the screen, so it doesn't depend on the window or the
// magnification. `main_place` waits where it is during a visit.
pub type Reader {
  pub readonly document: Frozen<Document>,
  pub readonly main_place: Place = Place { word: 0 },
  pub readonly visit: Visit? = none,
  pub readonly chosen_zoom: Zoom = 1,
  // The tour passes by the detours at `main_place` that are before this position, since the student
  // has been on them since coming to that word.
  pub readonly first_untaken: Size = 0,
}
  // The student is always on a word.
  claim @main_place.word < @document.main.words.size
  claim if @visit is some(visit) {
    visit.detour < @document.detours.size
      and visit.place.word < @document.detours[visit.detour].passage.words.size
  }

pub fn Reader.new(take document: Document, chosen_zoom: Zoom = 1) -> Reader {
  Reader { document: Frozen.of(document), chosen_zoom }
}

// Starts another reading at the same magnification.
pub fn Reader.open_another(self, take document: Document) -> Reader {
  Reader { document: Frozen.of(document), chosen_zoom: @chosen_zoom }
}

// The detour that the student is on.
pub fn Reader.detour(self) -> read Detour? { @document.detours[try @visit?.detour] }

pub spec fn Reader.is_on_margin_text(self) -> Bool {
  @visit is some(visit) and @document.detours[visit.detour].role is :margin
}

pub fn Reader.passage(self) -> read Passage {
  if @visit is some(visit) { @document.detours[visit.detour].passage } else { @document.main }
}

pub fn Reader.place(self) -> Place { @visit?.place else @main_place }

pub fn Reader.word(self) -> read Word { @passage().words[@place().word] }

pub fn Reader.bookmark(self) -> Bookmark { Bookmark { main_place: @main_place, visit: @visit } }

// Unlike a command, this may go straight into a detour or out of one.
pub fn Reader.go_to(edit self, bookmark: Bookmark) {
  require bookmark.is_in(@document)

  if bookmark == @bookmark() { return }
  (@main_place, @visit, @first_untaken) = (bookmark.main_place, bookmark.visit, 0)
}

// A window that shrinks lowers the magnification only until it grows again.
pub fn Reader.zoom(self, window: Window) -> Zoom { min(@chosen_zoom, window.largest_zoom()) }

// The block that the student is in.
pub fn Reader.wrapped(self, window: Window) -> Wrapped {
  lens.wrap(@passage(), @passage().block_at(@place().word), window, @zoom(window))
}

// The rows of large letters that the student sees.
pub fn Reader.screen(self, window: Window) -> List<List<Portion>> {
  lens.screen_of(@passage(), @place(), window, @zoom(window))
}

// The detour that `take_detour` would lead to. During a visit, it's the page's next one.
pub fn Reader.offer(self, kind: Kind, window: Window) -> Size? {
  claim if result is some(index) {
    index < @document.detours.size and @document.detours[index].role.kind() == kind
  }

  choices = @document.detours_near(@main_place.word, kind)
  if @visit is some(visit) {
    return choices.first_where(index => index > visit.detour) else choices.first()
  }

  shown = @wrapped(window).words_shown_at(@main_place)
  choices.min_by(index => remoteness(@document.detours[index].anchor, @main_place.word, shown))
}

// An anchor on the screen comes first, and of those, one that's still ahead.
fn remoteness(anchor: Size, word: Size, shown: Span) -> (Bool, Bool, Int) {
  (not shown.has(anchor), shown.has(anchor) and anchor < word, (anchor - word).abs())
}

pub fn Reader.apply(edit self, command: Command, window: Window) {
  // Changing the magnification keeps the student's place.
  claim if command is :zoom_in | :zoom_out {
    @main_place == old @main_place and @visit == old @visit
  }

  // Neither going on a detour, nor anything that's done there, nor coming back, changes the place
  // in the main text.
  claim if old @visit is not none or @visit is not none { @main_place == old @main_place }
  claim if command is :leave_detour {
    succeeds and @visit is none and @main_place == old @main_place
  }

  // Continuous reading keeps to the main text.
  claim if old @visit is none and command is :forward(_) | :back(_) { @visit is none }

  claim if command is not :take_detour(:margin_text) and @is_on_margin_text() {
    (old self).is_on_margin_text()
  }

  zoom = @zoom(window)
  match command {
    :forward(step) => @go(travel.forward(@passage(), @place(), step, window, zoom), :at_end)
    :back(step) => @go(travel.back(@passage(), @place(), step, window, zoom), :at_start)
    :tour => if @visit is some(visit) { @tour_detour(visit, window) } else { @tour_main(window) }
    :to_start => @move_to(Place { word: 0 })
    :to_end => @move_to(Place { word: @passage().words.size - 1 })
    :take_detour(kind) => {
      detour = @offer(kind, window)
        else fail if kind is :note { Refusal.no_note } else { Refusal.no_margin_text }
      @visit = Visit { detour }
    }
    :leave_detour => @leave_detour()
    :zoom_in => {
      if zoom == window.largest_zoom() { fail Refusal.largest_zoom }
      @chosen_zoom = zoom + 1
    }
    :zoom_out => @chosen_zoom = Zoom.of(zoom - 1) else fail Refusal.smallest_zoom
  }
}

// A step off either end of a detour leads back to the main text.
fn Reader.go(edit self, destination: Place?, refusal: Refusal) {
  require if destination is some(place) { place.word < @passage().words.size }

  if destination is some(place) { return @move_to(place) }
  if @visit is none { fail refusal }
  @leave_detour()
}

fn Reader.leave_detour(edit self) {
  if @visit is some(visit) and is_note_at(@document.detours[visit.detour], @main_place.word) {
    @first_untaken = max(@first_untaken, visit.detour + 1)
  }

  @visit = none
}

fn Reader.tour_main(edit self, window: Window) {
  require @visit is none

  word = @main_place.word
  if @next_note_here(@first_untaken) is some(detour) {
    @visit = Visit { detour }
    return
  }

  next_screen = travel.forward(@document.main, @main_place, :screen, window, @zoom(window))
  for passed in word + 1..(next_screen?.word else @document.main.words.size) {
    if @document.main.anchors.has(passed) { return @move_to(Place { word: passed }) }
  }

  @go(next_screen, :at_end)
}

// Several detours may be offered at one word.
fn Reader.tour_detour(edit self, visit: Visit, window: Window) {
  require @visit == some(visit)

  next_screen = travel.forward(@passage(), visit.place, :screen, window, @zoom(window))
  if next_screen is some(place) { return @move_to(place) }

  if is_note_at(@document.detours[visit.detour], @main_place.word)
      and @next_note_here(visit.detour + 1) is some(detour) {
    @visit = Visit { detour }
  } else {
    @leave_detour()
  }
}

// The first footnote or sidebar at the student's word, from this position in the detours on.
fn Reader.next_note_here(self, from: Size) -> Size? {
  claim if result is some(index) {
    from <= index < @document.detours.size
      and is_note_at(@document.detours[index], @main_place.word)
  }

  claim every index in from..(result else @document.detours.size) {
    not is_note_at(@document.detours[index], @main_place.word)
  }

  for index in from..@document.detours.size {
    if is_note_at(@document.detours[index], @main_place.word) { return index }
  }

  none
}

fn is_note_at(detour: Detour, word: Size) -> Bool {
  detour.anchor == word and detour.role.kind() is :note
}

fn Reader.move_to(edit self, place: Place) {
  require place.word < @passage().words.size

  if edit @visit is some(visit) {
    visit.place = place
  } else {
    if place.word != @main_place.word { @first_untaken = 0 }
    @main_place = place
  }
}
