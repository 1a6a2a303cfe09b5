// White space alone cuts some things off from the text that they belong to: a bullet, the number of
// a section, a drop cap, and the end of a line after one wide space. This part puts them back.
part of blocks

import unicode
import ./numerals

// How far a stray may be from its text.
const stray_reach = 3.0

// About how wide "1." is.
const least_mark = 1.0

// Larger roman numerals are likelier to be something else, such as "(cm)" or "mix.".
const largest_roman = 100

// How far above and below a gap to look for a line that shows it isn't a gutter.
const bridge_reach = 4.0

// It takes this many numbers to show that a page's lines are numbered.
const least_line_numbers = 8

// A line of running text is at least this wide.
const running_line = 15.0

// `segments` are all of the page's, from the top down.
fn rejoin_strays(blocks: [Block], segments: [Line], gutters: [Gutter]) -> List<Block> {
  claim every id: Size { in_blocks(result, id) == in_blocks(blocks, id) }

  // Line numbers make one block, which can be skipped or offered as a sidebar.
  numbers = find_line_numbers(segments)
  groups = clusters.gather(
    blocks,
    block => block.rect,
    block => if is_inside(block, numbers) { F64.infinity() } else { 0.0 },
    (a, b) => if is_inside(a, numbers) or is_inside(b, numbers) {
      is_inside(a, numbers) and is_inside(b, numbers)
    } else {
      a.rect.gap_down(b.rect) < 0.0
        and (is_stray_of(a, b, segments, gutters) or is_stray_of(b, a, segments, gutters))
    },
  )
  proof grouped_blocks(groups, blocks)
  groups.map(group => block_of(lines_of(group)))
}

// The outline of the numbers down the left of a page of running text, if there's one for each line.
// A list's items differ in being short, beginning with a capital or taking several lines.
fn find_line_numbers(segments: [Line]) -> Rect? {
  numbers = segments.filter_map(
    segment => if segment.words is [word] and word.text.to_int() is some(number) {
      (segment.rect, number)
    } else {
      none
    }
  )
  (leftmost, _) = try numbers.min_by(each => each.0.left)
  stack = numbers.filter(each => each.0.gap_across(leftmost) < 0.0)
  if stack.size < least_line_numbers { return none }

  outline = around(stack.map(each => each.0))
  steps =
    List.filled_by(stack.size - 1, index => stack[index].1.checked_add(1) == stack[index + 1].1)
  beside = segments.count(segment => segment.rect.gap_down(outline) < 0.0) - stack.size
  running = segments.count(
    segment => segment.rect.gap_down(outline) < 0.0
      and segment.rect.left > outline.right
      and is_mid_sentence(segment)
  )
  is_counting = 4 * steps.count(is_next => is_next) >= 3 * beside
  if is_counting and 2 * running > beside { outline } else { none }
}

fn is_mid_sentence(line: Line) -> Bool {
  line.rect.width() >= running_line * line.size
    and line.words[0].text.chars.first() is some(char)
    and unicode.is_lower(char)
}

fn is_inside(block: Block, outline: Rect?) -> Bool {
  outline is some(rect) and rect.joined(block.rect) == rect
}

fn is_stray_of(stray: Block, host: Block, segments: [Line], gutters: [Gutter]) -> Bool {
  if reach_of(stray, segments).gap_across(host.rect) > stray_reach * host.size { return false }

  together = stray.rect.joined(host.rect)
  if gutters.any(gutter => gutter.is_crossed_by(together) and not gutter.is_crossed_by(host.rect)) {
    return false
  }

  (is_label_of(stray, host) and not is_equation_number(stray, host, segments))
    or is_rest_of_line(stray, host, segments)
}

// The room that a stray takes across the page. A list's marks all reach as far as the widest
// nearby.
fn reach_of(stray: Block, segments: [Line]) -> Rect {
  if not is_list_mark(stray.first_word().text) { return stray.rect }

  var rect = room_of(stray.first_word()).joined(stray.rect)
  for line in lines_near(stray.lines[0], segments, gutter_reach) {
    if line.rect.gap_across(stray.rect) < 0.0 and line.words is [word] and is_list_mark(word.text) {
      rect = rect.joined(line.rect)
    }
  }

  rect
}

// A list's mark takes as much room as "1." would.
fn room_of(word: Word) -> Rect {
  if not is_list_mark(word.text) { return word.rect }
  Rect {
    ..word.rect,
    right: max(word.rect.right, word.rect.left + least_mark * word.rect.height()),
  }
}

// "(1)" may number an equation. Then it's at the right of a column whose lines end before `host`.
fn is_equation_number(label: Block, host: Block, segments: [Line]) -> Bool {
  text = label.first_word().text
  if not text.starts_with("(") { return false }

  across = lines_near(label.lines[0], segments, gutter_reach)
    .filter_map(
      line => if line.rect.gap_across(label.rect) < 0.0
          and line.rect.left < label.rect.left - deepest_indent * label.size {
        line.rect.right
      } else {
        none
      }
    )
  2 * across.count(right => right < host.rect.left) > across.size
}

// Whether `label` is only bullets, numbers or a drop cap, at the left of `host`.
fn is_label_of(label: Block, host: Block) -> Bool {
  if label.rect.right >= host.rect.right or label.lines.any(line => line.words.size > 1) {
    return false
  }

  if label.lines.all(line => is_list_mark(line.words[0].text)) { return true }

  starts_with_host = label.lines[0].rect.is_level_with(host.lines[0].rect)
  if is_drop_cap(label, host) { return starts_with_host }

  // A stack of bare numbers that starts anywhere else may be part of a table in the next column.
  label.lines.all(line => is_section_number(line.words[0].text))
    and (label.lines.size == 1 or starts_with_host)
}

// A bullet, a dash, or something like "3.", "b)", "(iv)" or "[12]".
pub fn is_list_mark(text: Str) -> Bool {
  if text.char_count() == 1 or text == "--" {
    return "•◦▪■●○·−*†‡".contains(text)
      or text.chars.all(char => unicode.category(char) is :dash_punctuation)
  }

  inner = text.trim_prefix("(").trim_prefix("[").trim_chars(ascii_set(".)]"))
  not text.ends_with(inner) and is_counter(inner)
}

fn is_counter(text: Str) -> Bool {
  (text.char_count() == 1 and text.chars.all(char => unicode.is_letter(char)))
    or (text.parse_digits(10) is some(number) and number < 1000)
    or (numerals.read_roman(text) is some(number) and number <= largest_roman)
}

fn is_section_number(text: Str) -> Bool {
  text.split('.').all(part_text => part_text.size <= 2 and part_text.parse_digits(10) is not none)
}

fn is_drop_cap(label: Block, host: Block) -> Bool {
  text = label.text()
  label.size > 2.0 * host.size
    and text.char_count() == 1
    and text.chars.all(char => unicode.is_letter(char))
}

// Whether `scrap` is one line that fills a hole in a line of `host`, or carries it on after a gap
// that isn't a gutter.
fn is_rest_of_line(scrap: Block, host: Block, segments: [Line]) -> Bool {
  [segment] = scrap.lines else return false
  line = host.lines.first_where(each => each.rect.is_level_with(segment.rect)) else return false
  if line.rect.gap_across(segment.rect) > stray_reach * line.size { return false }

  is_within = line.rect.left < segment.rect.left and segment.rect.right < line.rect.right
  if is_within and is_roughly_same_size(line.size, segment.size) { return true }

  gap = gap_between(line.rect, segment.rect)
  reach = bridge_reach * line.size
  above = lines_starting_in(segments, gap.top - reach - line.size, gap.top)
  below = lines_starting_in(segments, gap.bottom - line.size / 2.0, gap.bottom + reach)
  is_closed(gap, above) and is_closed(gap, below) and not (above.is_empty() and below.is_empty())
}

fn lines_starting_in(lines: [Line], top: F64, bottom: F64) -> [Line] {
  rest = lines[lines.partition_point(line => line.rect.top < top)..]
  rest[..rest.partition_point(line => line.rect.top < bottom)]
}

// A gutter runs on between the lines nearby. A wide space is soon bridged by one of them.
fn is_closed(gap: Rect, nearby: [Line]) -> Bool {
  nearby.is_empty() or nearby.any(line => line.rect.left < gap.left and gap.right < line.rect.right)
}
