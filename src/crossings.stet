// A single line that reaches across a gutter would make one block of two columns. This part knows
// the gutter by the page's other lines, which are side by side.
//
// `lines` are all of the page's, from the top down. `block_reach` is the most that's between two
// lines of a block.
part of blocks

// It takes this many pairs of lines to show a gutter.
const least_pairs = 3

// The shorter line of a pair is at least this share of the longer. A box beside the text is less.
const pair_share = 0.75

// The white space from the end of one column to the start of the next.
data Gutter { left: F64, right: F64, size: F64 }

// Two lines that are side by side, and alike.
data Pair { left: Rect, right: Rect, size: F64 }

// From left to right. Indented lines may show a second, wider one in the same place.
fn find_gutters(lines: [Line]) -> List<Gutter> {
  pairs = lines.filter_map(line => pair_ending(line, lines)).sorted_by(pair => pair.right.left)
  var gutters = List<Gutter>(), rest = pairs[..]
  while rest.first() is some(first) {
    count =
      rest.partition_point(pair => pair.right.left - first.right.left <= 2.0 * slack * first.size)
    if count >= least_pairs {
      gutter = Gutter {
        left: median(rest[..count].map(pair => pair.left.right)),
        right: rest[count / 2].right.left,
        size: first.size,
      }

      // The white space beside a box may look like one, but most of the column's lines cross it.
      across =
        pairs.count(pair => gutter.is_crossed_by(pair.left) or gutter.is_crossed_by(pair.right))
      if across < count { gutters.push(gutter) }
    }

    rest = rest[count..]
  }

  gutters
}

// `line`, and the nearest like it at its left.
fn pair_ending(line: Line, lines: [Line]) -> Pair? {
  if not is_long(line) { return none }

  alike = lines_near(line, lines, 1.0)
    .filter_map(other => if are_pair(other, line) { other.rect } else { none })
  Pair { left: try alike.max_by(rect => rect.right), right: line.rect, size: line.size }
}

fn are_pair(left: Line, right: Line) -> Bool {
  (a, b) = (left.rect.width(), right.rect.width())
  left.rect.right < right.rect.left
    and left.rect.gap_down(right.rect) < 0.0
    and is_roughly_same_size(left.size, right.size)
    and min(a, b) >= pair_share * max(a, b)
}

fn Gutter.is_crossed_by(self, rect: Rect) -> Bool { rect.left < @left and @right < rect.right }

fn Gutter.ends_at(self, rect: Rect) -> Bool { is_near(rect.left, @right, slack * @size) }

// A line that sticks out into a gutter may have been joined to the next column's. This cuts them
// apart again, and returns the lines from the top down.
fn cut_overruns(take lines: List<Line>, gutters: [Gutter], block_reach: F64) -> List<Line> {
  claim every id: Size { in_lines(result, id) == in_lines(old lines, id) }

  cuts = lines.map(line => end_of_overrun(line, lines, gutters, block_reach))
  if cuts.all(cut => cut is none) { return lines }

  var parts = List<Line>()
  for index, line in lines {
    invariant every id: Size { in_lines(parts, id) == in_lines(lines[..index], id) }

    if cuts[index] is some(cut) {
      parts.push(Line(line.words[..cut], line.stretches))
      parts.push(Line(line.words[cut..], line.stretches))
    } else {
      parts.push(line)
    }
  }

  // The line may reach into a third column, or be next to another like it.
  parts.sort_by(line => (line.rect.top, line.rect.left))
  cut_overruns(parts, gutters, block_reach)
}

// The position in `line` of the word that begins the next column's text.
fn end_of_overrun(line: Line, lines: [Line], gutters: [Gutter], block_reach: F64) -> Size? {
  for gutter in gutters {
    if gutter.is_crossed_by(line.rect)
        and line.words.find_where(word => gutter.ends_at(word.rect)) is some(start)
        and start > 0
        and is_among_columns(line, gutter, lines, block_reach) {
      return start
    }
  }

  none
}

// Text that's meant to run across may have a word at the column's edge by chance. But it has white
// space around it or more lines like itself, and the next column doesn't pass through it.
fn is_among_columns(line: Line, gutter: Gutter, lines: [Line], block_reach: F64) -> Bool {
  var in_columns = 0, is_next_to_column = false
  for other in lines_near(line, lines, block_reach + 1.0) {
    if not are_neighbors(line, other, block_reach) { continue }

    if not gutter.is_crossed_by(other.rect) {
      in_columns += 1
      if other.rect.left >= gutter.left { is_next_to_column = true }
    } else if not other.words.any(word => gutter.ends_at(word.rect)) {
      return false
    }
  }

  tops = lines_near(line, lines, gutter_reach)
    .filter_map(other => if gutter.ends_at(other.rect) { other.rect.top } else { none })
  is_within_column = tops.any(top => top < line.rect.top) and tops.any(top => top > line.rect.top)
  in_columns >= 2 and (is_within_column or (is_next_to_column and not tops.is_empty()))
}

fn lines_near(line: Line, lines: [Line], reach: F64) -> [Line] {
  lines_starting_in(lines, line.rect.top - reach * line.size, line.rect.bottom + reach * line.size)
}

// Whether one is close enough above the other for them to be in one block.
fn are_neighbors(a: Line, b: Line, block_reach: F64) -> Bool {
  is_stacked(a, b)
    and not a.rect.is_level_with(b.rect)
    and a.rect.gap_down(b.rect) <= block_reach * a.size
}

// Whether `wide` runs across the columns, and `narrow` is the first or the last line of one.
fn ends_column(
  narrow: Line,
  wide: Line,
  lines: [Line],
  gutters: [Gutter],
  block_reach: F64,
) -> Bool {
  if not crosses_any(wide.rect, gutters) or crosses_any(narrow.rect, gutters) { return false }

  // A paragraph's short last line is narrow too, but it doesn't lead on to a pair of lines.
  step = if narrow.rect.top > wide.rect.top { 1 } else { -1 }
  var passed = narrow.rect, index = lines.partition_point(line => line.rect.top < narrow.rect.top)
  while lines.get(index) is some(line) and line.rect.gap_down(passed) <= block_reach * line.size {
    if crosses_any(line.rect, gutters) { return false }
    if pair_ending(line, lines) is not none { return true }

    passed = passed.joined(line.rect)
    index += step
  }

  false
}

fn crosses_any(rect: Rect, gutters: [Gutter]) -> Bool {
  gutters.any(gutter => gutter.is_crossed_by(rect))
}
