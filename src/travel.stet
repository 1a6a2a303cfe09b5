// Where a step forward or back leads, within one passage.
import ./document { Passage, Span }
import ./lens { Place, Window, Zoom, are_in_order, screen_shows }

// `word` also stops at each screen of a word that takes several.
pub type Step = word | row | screen | block | page

// Returns none if there's no further step to take in this passage.
pub fn forward(passage: Passage, from: Place, step: Step, window: Window, zoom: Zoom) -> Place? {
  require from.word < passage.words.size

  claim if result is some(to) { from.is_before(to) and to.word < passage.words.size }

  // A step of a word misses none, and doesn't stop short of the last.
  claim if step is :word and from.word + 1 < passage.words.size {
    result is some(to) and to.word <= from.word + 1
  }

  // A step of a screen passes over only letters that were on the screen.
  claim every passed: Place {
    if step is :screen and passed.is_between(from, result else Place { word: passage.words.size }) {
      screen_shows(lens.screen_of(passage, from, window, zoom), passage, passed)
    }
  }

  stretch = stretch_at(passage, from.word, step)
  stops = stops_in(passage, stretch, step, window, zoom)
  next = stops.first_where(stop => from.is_before(stop)) else Place { word: stretch.end }

  prove if step is :screen { passage.block_at(stretch.start) == stretch } by {
    document.is_in_one_block(passage, from.word, stretch.start)
  }

  prove every passed: Place {
    if step is :screen and passed.is_between(from, next) {
      screen_shows(lens.screen_of(passage, from, window, zoom), passage, passed)
    }
  } by {
    lens.screen_shows_until_next(
      lens.wrap(passage, stretch, window, zoom),
      passage,
      stretch,
      from,
      passed,
    )
  }

  if next.word < passage.words.size { next } else { none }
}

// Returns the start of the step before the one that `from` is in, or none if it's in the first.
pub fn back(passage: Passage, from: Place, step: Step, window: Window, zoom: Zoom) -> Place? {
  require from.word < passage.words.size

  claim if result is some(to) { to.word < passage.words.size }

  stretch = stretch_at(passage, from.word, step)
  passed = stops_in(passage, stretch, step, window, zoom).filter(stop => not from.is_before(stop))
  if passed.size >= 2 { return passed[passed.size - 2] }
  if stretch.start == 0 { return none }
  stops_in(passage, stretch_at(passage, stretch.start - 1, step), step, window, zoom).last()
}

// The words around this one that a step of this kind doesn't pass the end of.
fn stretch_at(passage: Passage, word: Size, step: Step) -> Span {
  require word < passage.words.size

  claim result.has(word) and result.end <= passage.words.size
  claim if step is :word { result.end == word + 1 }
  claim if step is :screen { result == passage.block_at(word) }

  match step {
    :word => Span { start: word, end: word + 1 }
    :row | :screen | :block => passage.block_at(word)
    :page => passage.page_at(word)
  }
}

// Where steps of this kind stop in a stretch, in order. The first is the stretch's start.
fn stops_in(
  passage: Passage,
  stretch: Span,
  step: Step,
  window: Window,
  zoom: Zoom,
) -> List<Place> {
  require stretch.start < stretch.end

  claim every stop in result { stretch.has(stop.word) }
  claim if step is :screen {
    are_in_order(result)
      and lens.wrap(passage, passage.block_at(stretch.start), window, zoom)
        .has_screens_at(result, stretch)
  }

  first = Place { word: stretch.start }
  if step is :block | :page { return [first] }

  wrapped = lens.wrap(passage, passage.block_at(stretch.start), window, zoom)
  breaks = if step is :row { wrapped.row_starts() } else { wrapped.screen_starts() }
  [first] + breaks.filter(place => first.is_before(place) and stretch.has(place.word))
}
