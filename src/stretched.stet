// The spaces of a justified line may be wider than a gutter, and then they cut it into segments.
// This part puts the line back together, if it fills a column and isn't a row of a table.
//
// A *row* here is segments that are side by side, from left to right. `segments` are all of the
// page's, from the top down, and `block_reach` is the most that's between two lines of a block.
part of blocks

// The widest space in a stretched line, with a little over for rounding.
const widest_stretch = 3.01

// How far short of the others a ragged line may end, since its next word didn't fit.
const ragged_slack = 6.0

// A segment that's this wide is likelier to be a line of a column than a word of a stretched line.
const shortest_line = 6.0

// How far above and below a gap to look for the rest of a gutter, and for the rest of a table.
const gutter_reach = 12.0
const table_reach = 5.0

// How much `gutter_support` shows that a gap is a gutter, and how much suggests it.
const firm_support = 5
const weak_support = 2

// What a long segment adds to it. A short one adds 1, since it's likelier to line up by chance.
const line_support = 3

// Returns the segments with each stretched line made into one, from the top down.
fn join_stretched(segments: [Line], tables: [Block], block_reach: F64) -> (List<Line>, Outlines) {
  claim every id: Size { in_lines(result.0, id) == in_lines(segments, id) }

  rows = cut_beside_tables(cut_rows(rows_of(segments, widest_stretch), segments), segments, tables)
  outlines = Outlines(rows)
  var lines = rows.flat_map(row => lines_in(row, outlines, segments, block_reach))
  prove every id: Size { in_lines(lines, id) == in_rows(rows, id) } by {
    sum_of_joined(
      rows,
      row => lines_in(row, outlines, segments, block_reach),
      line => in_words(line.words, id),
    )
  }

  lines.sort_by(line => (line.rect.top, line.rect.left))
  (lines, outlines)
}

// Whether `upper` is an indented line that fills its column, and `lower` is the end of its
// paragraph, though it's too short to reach under it.
fn ends_within_indent(upper: Line, lower: Line, outlines: Outlines, lines: [Line]) -> Bool {
  size = upper.size
  end_slack = if is_long(upper) { ragged_slack } else { slack }
  lower.rect.right <= upper.rect.left <= lower.rect.left + deepest_indent * size
    and is_roughly_same_size(upper.size, lower.size)
    and outlines.show_column(upper.rect.joined(lower.rect), size, end_slack)
    and lines_starting_in(lines, lower.rect.top - size / 2.0, lower.rect.top + size / 2.0)
      .all(line => line.rect.gap_across(upper.rect) >= 0.0)
}

// A row is usually one line. But it may have a bullet, or a gutter that was too short to find, so
// this looks for the longest line in it.
fn lines_in(row: [Line], outlines: Outlines, segments: [Line], block_reach: F64) -> List<Line> {
  claim every id: Size { in_lines(result, id) == in_lines(row, id) }

  if row.size <= 1 or is_table_row(row, segments, block_reach) { return copy row }

  for count in reverse 2..=row.size {
    for start in 0..=row.size - count {
      run = row[start..start + count]
      prove every id: Size {
        in_lines(row, id)
          == in_lines(row[..start], id) + in_lines(run, id) + in_lines(row[start + count..], id)
      }

      if looks_stretched(run, count == row.size, outlines, segments)
          and not is_table_row(run, segments, block_reach) {
        return lines_in(row[..start], outlines, segments, block_reach)
          + [Line(words_in(run), [extent_of(run)])]
          + lines_in(row[start + count..], outlines, segments, block_reach)
      }
    }
  }

  copy row
}

fn looks_stretched(row: [Line], is_whole_row: Bool, outlines: Outlines, segments: [Line]) -> Bool {
  outline = extent_of(row)
  fills_column = outlines.show_column(outline, row[0].size)

  // The lines that show the width may be in another column.
  if not (fills_column or outlines.show_width(outline, row[0].size)) { return false }

  // A single space is always even, and may be between a table's label and its text.
  may_be_label = row.size == 2 and not is_long(row[0]) and is_long(row[1])
  if (fills_column or is_whole_row) and is_evenly_spaced(row) and not may_be_label { return true }

  // A space may be doubled or left unstretched. But parts of two columns can get this far by
  // chance, so a hint of a gutter rules it out.
  for index in 1..row.size {
    (left, right) = gutter_support(row, index, segments)
    if max(left, right) >= weak_support { return false }
  }

  spaces = spaces_in(row).map(space => space.width)
  usual = median(spaces)
  spaces.all(space => space <= 2.5 * usual)
}

// The outlines of a page's lines, which show where its columns are and how wide. One unbroken line
// weighs enough to do that, but it takes three broken ones.
data Outlines { by_right: List<Outline>, by_width: List<Outline> }
data Outline { rect: Rect, weight: Int }
const enough_weight = 3

fn Outlines.new(rows: [List<Line>]) -> Outlines {
  var outlines = List<Outline>()
  for row in rows {
    for segment in row {
      if is_long(segment) {
        outlines.push(Outline { rect: segment.rect, weight: enough_weight })
      }
    }

    if row.size > 2 and is_evenly_spaced(row) {
      outlines.push(Outline { rect: extent_of(row), weight: 1 })
    }
  }

  Outlines {
    by_right: outlines.sorted_by(outline => outline.rect.right),
    by_width: outlines.sorted_by(outline => outline.rect.width()),
  }
}

// Whether lines end where `line` does, and start there too, unless it's indented.
fn Outlines.show_column(self, line: Rect, size: F64, end_slack: F64 = slack) -> Bool {
  in_column = near(@by_right, line.right, end_slack * size, rect => rect.right)
    .filter(outline => -slack * size <= line.left - outline.rect.left <= deepest_indent * size)
  in_column.sum(outline => outline.weight) >= enough_weight
}

fn Outlines.show_width(self, line: Rect, size: F64) -> Bool {
  as_wide = near(@by_width, line.width(), slack * size, rect => rect.width())
  as_wide.sum(outline => outline.weight) >= enough_weight
}

// The outlines whose key is near `value`. They're in the order of that key.
fn near(outlines: [Outline], value: F64, distance: F64, key: fn(Rect) -> F64) -> [Outline] {
  rest = outlines[outlines.partition_point(outline => key(outline.rect) < value - distance)..]
  rest[..rest.partition_point(outline => key(outline.rect) <= value + distance)]
}

fn cut_rows(rows: [List<Line>], segments: [Line]) -> List<List<Line>> {
  claim every id: Size { in_rows(result, id) == in_rows(rows, id) } by {
    sum_of_joined(rows, row => cut_at_gutters(row, segments), row => in_lines(row, id))
  }

  rows.flat_map(row => cut_at_gutters(row, segments))
}

// This is a second look, since a table may also run across a gutter and hide the rest of it.
fn cut_beside_tables(
  take rows: List<List<Line>>,
  segments: [Line],
  tables: [Block],
) -> List<List<Line>> {
  claim every id: Size { in_rows(result, id) == in_rows(old rows, id) }

  edges = tables.map(block => around(block.lines.map(line => line.rect)))
  if edges.is_empty() or not rows.any(row => has_gap_along(row, edges)) { return rows }

  var with_tables = segments + lines_of(tables), parts = List<List<Line>>()
  with_tables.sort_by(line => line.rect.top)
  for row in take rows {
    if has_gap_along(row, edges) {
      parts.append(cut_at_gutters(row, with_tables))
    } else {
      parts.push(row)
    }
  }

  parts
}

fn has_gap_along(row: [Line], edges: [Rect]) -> Bool {
  distance = alignment * row[0].size
  gaps_in(row).any(
    gap => edges.any(
      edge => is_near(gap.left, edge.right, distance) or is_near(gap.right, edge.left, distance)
    )
  )
}

fn cut_at_gutters(row: [Line], segments: [Line]) -> List<List<Line>> {
  claim every id: Size { in_rows(result, id) == in_lines(row, id) }

  var parts = List<List<Line>>(), start = 0
  for index in 1..row.size {
    if is_after_gutter(row[start..], index - start, segments) {
      parts.push(copy row[start..index])
      start = index
    }
  }

  parts.push(copy row[start..])
  parts
}

fn is_after_gutter(row: [Line], index: Size, segments: [Line]) -> Bool {
  (left, right) = gutter_support(row, index, segments)
  if is_long(row[index - 1]) and is_long(row[index]) { return max(left, right) >= weak_support }

  // A gap that's like the one beside it needs more than the ends of two paragraphs, or a table's
  // edge.
  neighbors = row[max(index - 2, 0)..].first_items(3)
  if neighbors.size > 2 and is_evenly_spaced(neighbors) {
    min(left, right) >= line_support or max(left, right) >= 2 * firm_support
  } else {
    max(left, right) >= firm_support
  }
}

// Counts the segments that line up along each side of the gap before `row[index]`.
fn gutter_support(row: [Line], index: Size, segments: [Line]) -> (Int, Int) {
  gap = gap_between(row[index - 1].rect, row[index].rect)
  size = row[index].size
  var left = 0, right = 0
  for segment in segments_along([gap], gutter_reach, size, segments) {
    if segment.rect.is_level_with(gap) { continue }

    weight = if is_long(segment) { line_support } else { 1 }
    if is_near(segment.rect.right, gap.left, alignment * size) { left += weight }
    if is_near(segment.rect.left, gap.right, alignment * size) { right += weight }
  }

  // Lines that start this near the row's own start may just be indented, unless many end along the
  // gap too. Then a river may have cut the row just before its gutter.
  is_at_indent = gap.right - row[0].rect.left <= deepest_indent * size and left < firm_support
  (left, if is_at_indent { right / 2 } else { right })
}

// Whether rows nearby have their gaps in the same places, and not by chance.
fn is_table_row(row: [Line], segments: [Line], block_reach: F64) -> Bool {
  size = row[0].size
  whole = extent_of(row)
  gaps = gaps_in(row)
  nearby = segments_along(gaps, table_reach, size, segments).filter(
    segment => segment.rect.gap_across(whole) < 0.0 and not segment.rect.is_level_with(whole)
  )
  alike = rows_of(nearby, F64.infinity())
    .filter(other => gaps_match(other, gaps, (a, b) => -a.gap_across(b) > widest_space * size))
  if alike.is_empty() { return false }

  are_justified = is_evenly_spaced(row)
    and alike.all(other => is_evenly_spaced(other))
    and alike.all(other => is_near(extent_of(other).right, whole.right, slack * size))
  if not are_justified { return true }

  // They could be stretched lines, but three of those hardly ever line up.
  lined_up = alike.count(other => gaps_match(other, gaps, (a, b) => shared_edges(a, b, size) >= 1))
  if lined_up >= 2 { return true }

  // With no text right above or below, two rows will do if they're the same. Rows of two cells need
  // less, since their one gap is always even, and names and numbers line up only at the outside.
  has_twin = alike.any(other => gaps_match(other, gaps, (a, b) => shared_edges(a, b, size) == 2))
  area = around(alike.map(other => extent_of(other))).joined(whole)
  (has_twin or (row.size == 2 and alike.size + lined_up >= 2))
    and is_set_apart(area, size, segments, block_reach)
}

// Whether `row` has a gap for each of `gaps`, and no others.
fn gaps_match(row: [Line], gaps: [Rect], do_match: fn(Rect, Rect) -> Bool) -> Bool {
  if row.size != gaps.size + 1 { return false }
  for index, gap in gaps_in(row) {
    if not do_match(gap, gaps[index]) { return false }
  }

  true
}

fn shared_edges(a: Rect, b: Rect, size: F64) -> Int {
  [a.left - b.left, a.right - b.right].count(offset => offset.abs() <= alignment * size)
}

fn is_set_apart(area: Rect, size: F64, segments: [Line], block_reach: F64) -> Bool {
  nearby = lines_starting_in(
    segments,
    area.top - (block_reach + 1.0) * size,
    area.bottom + block_reach * size,
  )
  nearby.all(segment => segment.rect.gap_across(area) >= 0.0 or segment.rect.is_level_with(area))
}

// Gathers segments into rows, with at most `widest` between neighbors.
fn rows_of(segments: [Line], widest: F64) -> List<List<Line>> {
  claim every id: Size { in_rows(result, id) == in_lines(segments, id) }

  var rows =
    clusters.gather(segments, segment => segment.rect, _ => 0.0, (a, b) => are_in_row(a, b, widest))
  proof grouped_lines(rows, segments)
  for edit row in rows { row.sort_by(segment => segment.rect.left) }

  rows
}

// Being level isn't enough, since a heading or a drop cap may be level with several lines.
fn are_in_row(a: Line, b: Line, widest: F64) -> Bool {
  smaller = min(a.size, b.size)
  larger = max(a.size, b.size)
  is_near(a.rect.middle_down(), b.rect.middle_down(), 0.4 * smaller)
    and larger <= 2.0 * smaller
    and a.rect.gap_across(b.rect) <= widest * larger
}

// The segments from above a row's `gaps` to below them, as far as the first that closes one of
// them.
fn segments_along(gaps: [Rect], reach: F64, size: F64, segments: [Line]) -> [Line] {
  row = around(gaps)
  var top = row.top - reach * size, bottom = row.bottom + reach * size
  for segment in lines_starting_in(segments, top, bottom) {
    rect = segment.rect
    if gaps.all(gap => max(rect.left - gap.left, gap.right - rect.right) >= size / 2.0) { continue }

    if rect.top < row.top {
      top = rect.top + size / 2.0
    } else {
      bottom = rect.top - size / 2.0
      break
    }
  }

  lines_starting_in(segments, top, bottom)
}

// The space after a sentence is left out, since it may be doubled.
fn is_evenly_spaced(row: [Line]) -> Bool {
  spaces = spaces_in(row).filter(space => not space.ends_sentence)
  spaces.all(space => is_near(space.width, spaces[0].width, slack * row[0].size))
}

data Space { width: F64, ends_sentence: Bool }

// Between words, and so within segments too.
fn spaces_in(row: [Line]) -> List<Space> {
  words = words_in(row)
  List.filled_by(words.size - 1, index => Space {
    width: words[index].rect.gap_across(words[index + 1].rect),
    ends_sentence: words[index].text.ends_with("."),
  })
}

fn gaps_in(row: [Line]) -> List<Rect> {
  List.filled_by(row.size - 1, index => gap_between(row[index].rect, row[index + 1].rect))
}

fn extent_of(row: [Line]) -> Rect { row[0].rect.joined(row[row.size - 1].rect) }

fn is_long(segment: Line) -> Bool { segment.rect.width() >= shortest_line * segment.size }

fn is_near(a: F64, b: F64, distance: F64) -> Bool { (a - b).abs() <= distance }
