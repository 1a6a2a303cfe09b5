// A scanned page may be a little crooked. This part turns it back, since all the rest of the layout
// takes lines to be level and columns to be upright.
part of blocks

// A smaller slope does no harm. It's about a twentieth of a degree.
const least_slope = 0.001

// The most that a word of a sloping line is above or below the one before it.
const steepest_step = 0.35

// It takes this many lines to show a tilt.
const least_sloping = 3

// Returns the page's segments, with their words where they'd be if it were straight.
fn straight_segments(words: [Word]) -> List<Line> {
  claim every id: Size { in_lines(result, id) == in_words(words, id) }

  segments = find_segments(words)
  angle = tilt_of(segments) else return segments
  page = around(words.map(word => word.rect))
  find_segments(words.map(word => Word { ..word, rect: turned(word.rect, page, -angle) }))
}

// Three quarters of the long segments have to slope the same way, so that uneven words don't count.
fn tilt_of(segments: [Line]) -> F64? {
  slopes = segments.filter_map(segment => slope_of(segment))
  rising = slopes.count(slope => slope < -least_slope)
  falling = slopes.count(slope => slope > least_slope)
  agreeing = max(rising, falling)
  if agreeing >= least_sloping and 4 * agreeing >= 3 * slopes.size {
    median(slopes).atan()
  } else {
    none
  }
}

// A raised mark, or a change of size, would make a level segment seem to slope.
fn slope_of(segment: Line) -> F64? {
  [first, .., last] = segment.words else return none
  run = last.rect.middle_across() - first.rect.middle_across()
  if run <= shortest_line * segment.size { return none }

  var before = first.rect
  for word in segment.words {
    is_in_line =
      is_near(word.rect.middle_down(), before.middle_down(), steepest_step * segment.size)
    if not is_in_line { return none }
    before = word.rect
  }

  (a, b) = (first.rect.height(), last.rect.height())
  if is_smaller(min(a, b), max(a, b)) { return none }
  (last.rect.middle_down() - first.rect.middle_down()) / run
}

// Turns the word's place about the middle of the page.
fn turned(rect: Rect, page: Rect, angle: F64) -> Rect {
  x = rect.middle_across() - page.middle_across()
  y = rect.middle_down() - page.middle_down()
  rect.moved(x * angle.cos() - y * angle.sin() - x, x * angle.sin() + y * angle.cos() - y)
}
