// Finds the edges of a page's columns from its paragraphs, and the lines between those edges.
//
// Distances here are multiples of the size of the type.
part levels

import unicode
import ./blocks { Block, Cell, in_cells, in_words }
import ./clusters
import ./geometry { Rect, around }
import ./measures {
  alignment, column_share, deepest_indent, is_same_size, is_wide, slack, widest_leading,
  widest_space,
}

// How far short of its column's right edge all of a ragged paragraph's lines may end.
const raggedness = 3.0

// How far to the left of its speech a speaker's name may begin.
const name_reach = 16.0

// `rect` holds the paragraphs that show it, and `size` and `line_count` are theirs too.
pub data Column { rect: Rect, size: F64, line_count: Size, is_justified: Bool }

// Returns a column for each measure that the main text is set in, the widest first. One may lie
// within another, as a quotation's does.
pub fn find(main: [Block], body_size: F64) -> List<Column> {
  wide = main.filter(block => block.lines.any(line => is_wide(line.text_rect(), block.size)))
  paragraphs = wide.filter(block => shows_column_edges(block, body_size))
  shown_by = if paragraphs.is_empty() { wide } else { paragraphs }
  var measures = List<List<Block>>()
  for block in take shown_by.sorted_by(each => -text_extent(each).width()) {
    if edit measures.first_where(measure => have_same_edges(measure[0], block)) is some(measure) {
      measure.push(block)
    } else {
      measures.push([block])
    }
  }

  measures.map(measure => Column(measure))
}

fn text_extent(block: Block) -> Rect { around(block.lines.map(line => line.text_rect())) }

fn Column.new(paragraphs: [Block]) -> Column {
  rect = around(paragraphs.map(block => text_extent(block)))
  size = paragraphs[0].size
  ends = paragraphs.flat_map(block => block.lines.map(line => line.rect.right))
  full = ends.count(end => rect.right - end <= alignment * size)

  // A few ragged lines may line up by chance.
  Column { rect, size, line_count: ends.size, is_justified: full >= 3 and 2 * full >= ends.size }
}

// A title or a note may run across a column and its sidebar. But text that's a little larger than
// the body's may be a paragraph, since a long table in small type can set the body's size.
fn shows_column_edges(block: Block, body_size: F64) -> Bool {
  least_lines = if block.is_much_larger_than(body_size) { 3 } else { 2 }
  block.lines.size >= least_lines
    and not block.is_smaller_than(body_size)
    and block.size < 1.4 * body_size
}

fn have_same_edges(a: Block, b: Block) -> Bool {
  (text_extent(a).left - text_extent(b).left).abs() <= slack * a.size
    and (a.rect.right - b.rect.right).abs() <= raggedness * a.size
}

// Whether there's no gutter between them.
fn Column.touches(self, rect: Rect) -> Bool { rect.gap_across(@rect) <= widest_space * @size }

pub fn Column.holds(self, rect: Rect) -> Bool {
  overhang = if @is_justified { slack } else { raggedness }
  @touches(rect)
    and rect.left >= @rect.left - slack * @size
    and rect.right <= @rect.right + overhang * @size
}

pub fn Column.ends_between(self, left: Rect, right: Rect) -> Bool {
  @holds(left) and not @touches(right)
}

// On a page that's all interview, the speech shows only its own edges. This takes in the speakers'
// names, if they're at least half of what's at its left. A sidebar's lines seldom look like names.
pub fn Column.with_names(self, page: [Cell]) -> Column {
  beside = page.filter(cell => cell.rect.right < @rect.left and is_same_size(cell.size, @size))
  if beside.any(cell => @rect.left - cell.rect.left > name_reach * @size) { return self }

  texts = beside.map(cell => cell.words.map(word => word.text).join(" "))
  var counts = Map<Text, Int>()
  for text in texts { counts.increment(text) }

  var left = @rect.left, names = 0
  for index, text in texts {
    is_name = text.ends_with(":") or counts[text] >= 2
    if is_name and text.chars.any(char => unicode.is_letter(char)) {
      left = min(left, beside[index].rect.left)
      names += 1
    }
  }

  if 2 * names >= beside.size { Column { ..self, rect: Rect { ..@rect, left } } } else { self }
}

// Columns of text that are side by side, and one that's as wide as them all. Anything narrower than
// `least_line` isn't a full line of theirs.
pub data Spread { columns: List<Column>, whole: Column, least_line: F64 }

// The text may end before the last column, so it's enough if the page's cells show room for one.
pub fn find_spread(columns: [Column], cells: [Cell]) -> Spread? {
  var side_by_side = columns.filter(column => columns.any(other => column.is_beside(other)))
  if side_by_side.is_empty() { side_by_side.push(try columns.first()) }

  page = around(cells.map(cell => cell.rect))
  least_line = column_share * side_by_side[0].rect.width()
  var rect = around(side_by_side.map(column => column.rect))
  if page.right - rect.right >= least_line { rect.right = page.right }
  if rect.left - page.left >= least_line { rect.left = page.left }
  if side_by_side[0].holds(rect) { return none }

  whole = Column { ..side_by_side[0], rect, is_justified: false }
  Spread { columns: side_by_side, whole, least_line }
}

fn Column.is_beside(self, other: Column) -> Bool {
  @rect.gap_across(other.rect) > 0.0 and @rect.gap_down(other.rect) < 0.0
}

// Whether it's a full line of one column.
pub fn Spread.is_full_line(self, cell: Cell) -> Bool {
  cell.rect.width() >= @least_line and @columns.any(column => column.holds(cell.rect))
}

// Whether it's one line that isn't in just one column. The lines of two columns are seldom quite
// level, unless they keep step all the way down.
pub fn Spread.is_crossed_by(self, level: Level) -> Bool {
  first = level.cells[0]
  last = level.cells[level.cells.size - 1]
  reached = @columns.filter(column => column.rect.gap_across(level.rect) < 0.0)
  is_in_one = reached.any(column => column.holds(first.rect) and column.holds(last.rect))
    and not reached.any(column => reached.any(other => column.is_beside(other)))
  not is_in_one and (first.rect.middle_down() - last.rect.middle_down()).abs() <= slack * first.size
}
