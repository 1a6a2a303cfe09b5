// Finds the runs of a column's lines that have the shape of a table.
part of tables

const least_lines = 3

// The most white space between two lines, with a little over for rounding.
const widest_table_leading = 1.501

// The levels from `start` up to `end`, which make a table in type of this size.
data Run { start: Size, end: Size, size: F64, strips: List<Rect> }

fn Run.is_within(self, column: Column) -> Bool { @strips.all(strip => column.holds(strip)) }

// Whether no level is in two of the runs, or past `end`.
spec fn are_apart(runs: [Run], end: Int) -> Bool {
  (every run in runs { run.start <= run.end <= end }) and every later in 0..runs.size {
    every earlier in 0..later { runs[earlier].end <= runs[later].start }
  }
}

// Each strip has to be narrower than `strip_limit`.
fn runs_in(levels: [Level], strip_limit: F64) -> List<Run> {
  claim are_apart(result, levels.size)

  var runs = List<Run>(), done = 0
  for index in 0..levels.size {
    invariant done <= levels.size and are_apart(runs, done)

    if index >= done and run_through(index, levels, done, strip_limit) is some(run) {
      done = run.end
      runs.push(run)
    }
  }

  runs
}

// Starts from a level that shows a gutter, and adds as many as it can below and then above. The
// levels before `done` are in an earlier table, but they count toward this one's three lines.
fn run_through(seed: Size, levels: [Level], done: Size, strip_limit: F64) -> Run? {
  claim if done <= seed and result is some(run) { done <= run.start <= run.end <= levels.size }

  size = try levels[seed].size
  seed_end = seed + try seed_length(levels[seed..], size)
  seed_cells = levels[seed..seed_end].flat_map(level => level.cells.map(cell => cell.rect))
  var strips = merged(seed_cells, size), start = seed, end = seed_end
  if not are_table_strips(strips, size, strip_limit) { return none }

  while end < levels.size and is_next(levels[end], levels[end - 1], size) {
    strips = with_level(strips, levels[end], size, strip_limit) else break
    end += 1
  }

  while end >= seed_end and not may_end_at(end, levels) { end -= 1 }

  if end < seed_end { return none }

  strips = strips_of(levels[start..end], size)
  while start > max(done - (least_lines - 1), 0)
      and is_next(levels[start - 1], levels[start], size) {
    strips = with_level(strips, levels[start - 1], size, strip_limit) else break
    start -= 1
  }

  while done <= start <= seed and not may_start_at(start, levels) { start += 1 }

  if start > seed or end - start < least_lines { return none }
  Run { start: max(start, done), end, size, strips: strips_of(levels[start..end], size) }
}

// A gutter shows in one level that has several cells, or in two such as a name above its speech.
fn seed_length(levels: [Level], size: F64) -> Size? {
  first = levels[0]
  if first.is_claimed { return none }
  if first.cells.size > 1 { return 1 }

  second = try levels.get(1)
  is_pair = is_next(second, first, size)
    and second.cells.size == 1
    and not first.is_mid_paragraph
    and not second.is_mid_paragraph
    and first.rect.gap_down(second.rect) >= 0.0
    and first.rect.gap_across(second.rect) > widest_space * size
  if is_pair { 2 } else { none }
}

fn is_next(level: Level, neighbor: Level, size: F64) -> Bool {
  level.size is some(its_size)
    and is_same_size(its_size, size)
    and level.rect.gap_down(neighbor.rect) <= widest_table_leading * size
}

// A list, a footnote or a running head that's close to a table isn't part of it, and nor is half of
// a paragraph.
fn may_start_at(start: Size, levels: [Level]) -> Bool {
  not levels[start].is_claimed and not levels[start].is_mid_paragraph
}

fn may_end_at(end: Size, levels: [Level]) -> Bool {
  not levels[end - 1].is_claimed and (end == levels.size or not levels[end].is_mid_paragraph)
}

// Returns the strips with this level added, unless it doesn't belong with them.
fn with_level(strips: [Rect], level: Level, size: F64, strip_limit: F64) -> List<Rect>? {
  own_strips = merged(level.word_rects(), size)
  if level.is_running_text() and is_outside_labels(own_strips[0], strips, size) { return none }

  joined = merged(own_strips + strips, size)
  if are_table_strips(joined, size, strip_limit) { joined } else { none }
}

// Running text that starts in the first strip has to be a label's. A ragged paragraph may leave the
// last gutter open, but it doesn't keep to a strip of labels.
fn is_outside_labels(text: Rect, strips: [Rect], size: F64) -> Bool {
  fits = text.right < strips[1].left and (is_wide(strips[0], size) or not is_wide(text, size))
  text.left < strips[0].right and not fits
}

fn are_table_strips(strips: [Rect], size: F64, strip_limit: F64) -> Bool {
  strips.size >= 2
    and strips.count(strip => is_wide(strip, size)) <= 1
    and strips.all(strip => strip.width() < strip_limit)
}

// This goes by words, since a row may have been taken for a stretched line or an item of a list.
fn strips_of(levels: [Level], size: F64) -> List<Rect> {
  merged(levels.flat_map(level => level.word_rects()), size)
}

// Joins the rectangles that have no gutter between them, and returns them from left to right.
fn merged(rects: [Rect], size: F64) -> List<Rect> {
  var strips = List<Rect>()
  for rect in rects.sorted_by(each => each.left) {
    if edit strips.last() is some(last) and rect.left - last.right <= widest_space * size {
      last = last.joined(rect)
    } else {
      strips.push(rect)
    }
  }

  strips
}
