// Groups a page's words into lines and blocks, by the white space between them.
//
// Distances here are multiples of the size of the type, so the file's unit doesn't matter.
part cells, crossings, strays, stretched, tally, tilt

import ./clusters
import ./geometry { Rect, around, gap_between, median }
import ./measures {
  alignment, deepest_indent, is_much_larger, is_roughly_same_size, is_smaller, paragraph_gap, slack,
  widest_leading, widest_space,
}
import ./words { Word }

// Words from left to right. `size` is the height of most of them. `stretches` outline the parts
// whose wide spaces are known to come from justification.
pub type Line {
  pub readonly words: List<Word>,
  pub readonly rect: Rect,
  pub readonly size: F64,
  stretches: List<Rect>,
}
  claim not @words.is_empty()

pub fn Line.new(words: [Word], stretches: [Rect] = []) -> Line {
  require not words.is_empty()

  claim every id: Size { in_words(result.words, id) == in_words(words, id) }

  Line {
    words: words.sorted_by(word => word.rect.left),
    rect: around(words.map(word => word.rect)),
    size: median(words.map(word => word.rect.height())),
    stretches,
  }
}

// Lines from top to bottom. While a page is being laid out, a whole table is one block, and
// `row_starts` has the line at which each of its rows begins. footers.stet explains `is_footer`.
pub type Block {
  pub readonly lines: List<Line>,
  pub readonly rect: Rect,
  pub readonly size: F64,
  pub readonly is_footer: Bool = false,
  row_starts: List<Size> = [],
}
  claim not @lines.is_empty()
  claim @row_starts.is_empty() or @row_starts[0] == 0

pub fn Block.new(lines: [Line]) -> Block {
  require not lines.is_empty()

  claim identical(result.lines, lines) and not result.is_table()

  Block {
    lines: lines,
    rect: around(lines.map(line => line.rect)),
    size: median(lines.map(line => line.size)),
  }
}

// `rect` is the room that the table takes on the page.
pub fn Block.of_table(lines: [Line], row_starts: [Size], rect: Rect) -> Block {
  require not lines.is_empty()
  proved require row_starts.first() == 0

  claim identical(result.lines, lines)

  Block { ..Block(lines), rect, row_starts }
}

pub fn Block.is_table(self) -> Bool { not @row_starts.is_empty() }

pub fn Block.as_footer(self) -> Block { Block { ..self, is_footer: true } }
pub fn Block.without_footer_flag(self) -> Block { Block { ..self, is_footer: false } }

// Its lines from `start` up to `end`.
pub fn Block.part(self, start: Size, end: Size) -> Block {
  Block { ..Block(@lines[start..end]), is_footer: @is_footer }
}

pub fn Block.first_word(self) -> read Word { @lines[0].words[0] }
pub fn Block.page(self) -> Size { @first_word().page }

// The blocks that it's read as. Each row of a table is a table itself.
pub fn Block.rows(self) -> List<Block> {
  claim every id: Size { in_blocks(result, id) == in_lines(@lines, id) }

  if not @is_table() { return [self] }

  var rows = List<Block>()
  for row, start in @row_starts {
    spec done = @row_starts.get(row) else @lines.size

    invariant every id: Size { in_blocks(rows, id) == in_lines(@lines[..done], id) }

    lines = @lines[start..(@row_starts.get(row + 1) else @lines.size)]
    rows.push(Block { ..Block(lines), row_starts: [0] })
  }

  rows
}

pub fn Block.words(self) -> List<Word> { words_in(@lines) }

fn words_in(lines: [Line]) -> List<Word> {
  claim every id: Size { in_words(result, id) == in_lines(lines, id) } by {
    sum_of_joined(lines, line => line.words, word => Int(word.id == id))
  }

  lines.flat_map(line => line.words)
}

fn lines_of(blocks: [Block]) -> List<Line> {
  claim every id: Size { in_lines(result, id) == in_blocks(blocks, id) } by {
    sum_of_joined(blocks, block => block.lines, line => in_words(line.words, id))
  }

  blocks.flat_map(block => block.lines)
}

pub fn Block.text(self) -> Text { @words().map(word => word.text).join(" ") }

pub fn Block.is_smaller_than(self, size: F64) -> Bool { is_smaller(@size, size) }
pub fn Block.is_much_larger_than(self, size: F64) -> Bool { is_much_larger(@size, size) }

// Whether it's several lines, and neither in small type nor a heading.
pub fn Block.is_body_paragraph(self, body_size: F64) -> Bool {
  @lines.size >= 2 and not @is_smaller_than(body_size) and not @is_much_larger_than(body_size)
}

// The rectangle that holds them all.
pub fn extent(blocks: [Block]) -> Rect { around(blocks.map(block => block.rect)) }

// Returns the blocks of one page, in no useful order. `tables` have been taken out of it already,
// but their edges still show where its gutters are.
pub fn find(words: [Word], tables: [Block] = []) -> List<Block> {
  require not words.is_empty()

  claim every id: Size { in_blocks(result, id) == in_words(words, id) }

  segments = straight_segments(words)
  block_reach = usual_leading(segments) + paragraph_gap
  (lines, outlines, gutters) = find_lines(segments, tables, block_reach)
  rejoin_strays(stack_lines(lines, outlines, gutters, block_reach), lines, gutters)
}

fn stack_lines(
  lines: [Line],
  outlines: Outlines,
  gutters: [Gutter],
  block_reach: F64,
) -> List<Block> {
  claim every id: Size { in_blocks(result, id) == in_lines(lines, id) }

  stacks = clusters.gather(
    lines,
    line => line.rect,
    line => block_reach * line.size,
    (upper, lower) => (is_stacked(upper, lower)
        or ends_within_indent(upper, lower, outlines, lines))
      and not ends_column(upper, lower, lines, gutters, block_reach)
      and not ends_column(lower, upper, lines, gutters, block_reach),
  )
  proof grouped_lines(stacks, lines)
  stacks.map(stack => block_of(stack))
}

fn find_lines(
  segments: [Line],
  tables: [Block],
  block_reach: F64,
) -> (List<Line>, Outlines, List<Gutter>) {
  claim every id: Size { in_lines(result.0, id) == in_lines(segments, id) }

  (joined, outlines) = join_stretched(segments, tables, block_reach)
  gutters = find_gutters(joined)
  count = joined.size
  lines = cut_overruns(joined, gutters, block_reach)
  if lines.size == count { return (lines, outlines, gutters) }

  // A stretched line can't be put together while one of its segments is joined to the next column.
  (rejoined, new_outlines) = join_stretched(lines, tables, block_reach)
  (cut_overruns(rejoined, gutters, block_reach), new_outlines, gutters)
}

// A *segment* is a run of words with ordinary spaces between them. It's usually a whole line, but a
// justified line may be stretched into several.
fn find_segments(words: [Word]) -> List<Line> {
  claim every id: Size { in_lines(result, id) == in_words(words, id) }

  usual_size = median(words.map(word => word.rect.height()))
  runs = clusters.gather(
    words,
    word => word.rect,
    _ => 0.0,
    (a, b) => are_in_one_run(a.rect, b.rect, usual_size),
  )
  proof grouped_words(runs, words)
  runs.map(run => Line(run))
}

fn are_in_one_run(a: Rect, b: Rect, usual_size: F64) -> Bool {
  // A superscript or a dash is spaced like the text around it, however small it is.
  smaller = max(min(a.height(), b.height()), usual_size)
  is_drop_cap = max(a.height(), b.height()) > 2.0 * smaller
  a.is_level_with(b) and a.gap_across(b) <= widest_space * smaller and not is_drop_cap
}

fn is_stacked(upper: Line, lower: Line) -> Bool {
  upper.rect.gap_across(lower.rect) < 0.0 and is_roughly_same_size(upper.size, lower.size)
}

// The gap that most lines on the page leave below them. `segments` go from the top down.
fn usual_leading(segments: [Line]) -> F64 {
  var gaps = List<F64>()
  for index, upper in segments {
    for lower in segments[index + 1..] {
      gap = upper.rect.gap_down(lower.rect) / upper.size
      if gap > widest_leading { break }
      if is_stacked(upper, lower) {
        gaps.push(max(gap, 0.0))
        break
      }
    }
  }

  // Gaps between short paragraphs may outnumber those between lines, so this looks below the
  // median.
  if gaps.is_empty() { 0.0 } else { gaps.sorted_by(gap => gap)[gaps.size / 4] }
}

// Joins the segments that are level with each other into lines.
fn block_of(segments: [Line]) -> Block {
  claim every id: Size { in_lines(result.lines, id) == in_lines(segments, id) }

  rows = clusters.by_level(segments, segment => segment.rect)
  proof grouped_lines(rows, segments)
  Block(rows.map(row => line_of(row)))
}

fn line_of(segments: [Line]) -> Line {
  claim every id: Size { in_words(result.words, id) == in_lines(segments, id) }

  Line(words_in(segments), segments.flat_map(segment => segment.stretches))
}
