// White space alone cuts some things off from the text that they belong to: a bullet, the number of
// a section, a drop cap, and the end of a line after one wide space. This part puts them back.
part of blocks

import unicode

// How far a stray may be from its text.
const stray_reach = 3.0

// How far above and below a gap to look for a line that shows it isn't a gutter.
const bridge_reach = 4.0

// `pieces` are all of the page's, from the top down.
fn rejoin_strays(blocks: [Block], pieces: [Line], gutters: [Gutter]) -> List<Block> {
  claim every id: Size { in_blocks(result, id) == in_blocks(blocks, id) }

  groups = clusters.gather(
    blocks,
    block => block.rect,
    _ => 0.0,
    (a, b) => a.rect.gap_down(b.rect) < 0.0
      and (is_stray_of(a, b, pieces, gutters) or is_stray_of(b, a, pieces, gutters)),
  )
  proof grouped_blocks(groups, blocks)
  groups.map(group => block_of(lines_of(group)))
}

fn is_stray_of(stray: Block, host: Block, pieces: [Line], gutters: [Gutter]) -> Bool {
  if stray.rect.gap_across(host.rect) > stray_reach * host.size { return false }

  together = stray.rect.joined(host.rect)
  if gutters.any(gutter => gutter.is_crossed_by(together) and not gutter.is_crossed_by(host.rect)) {
    return false
  }

  is_label_of(stray, host) or is_rest_of_line(stray, host, pieces)
}

// Whether `label` is only bullets, numbers or a drop cap, at the left of `host`.
fn is_label_of(label: Block, host: Block) -> Bool {
  if label.rect.right >= host.rect.right or label.lines.any(line => line.words.size > 1) {
    return false
  }

  if label.lines.all(line => is_list_mark(line.words[0].text)) { return true }

  starts_with_host = label.lines[0].rect.is_level_with(host.lines[0].rect)
  if is_drop_cap(label, host) { return starts_with_host }

  // A stack of bare numbers that starts anywhere else may be part of a table in the next column.
  label.lines.all(line => is_section_number(line.words[0].text))
    and (label.lines.size == 1 or starts_with_host)
}

// A bullet, or something like "3.", "b)" or "[12]". "(1)" is left out, since that numbers an
// equation, and stands beside the gutter.
fn is_list_mark(text: Str) -> Bool {
  if text.char_count() == 1 { return "•◦▪■●○·–-*†‡".contains(text) }
  inner = text.trim_prefix("(").trim_prefix("[").trim_chars(ascii_set(".)]"))
  is_counter = (inner.size == 1 and inner[0].is_letter())
    or (inner.parse_digits(10) is some(number) and number < 1000 and not text.starts_with("("))
  is_counter and not text.ends_with(inner)
}

fn is_section_number(text: Str) -> Bool {
  text.split('.').all(part_text => part_text.size <= 2 and part_text.parse_digits(10) is not none)
}

fn is_drop_cap(label: Block, host: Block) -> Bool {
  text = label.text()
  label.size > 2.0 * host.size
    and text.char_count() == 1
    and text.chars.all(char => unicode.is_letter(char))
}

// Whether `scrap` is one line that fills a hole in a line of `host`, or carries it on after a gap
// that isn't a gutter.
fn is_rest_of_line(scrap: Block, host: Block, pieces: [Line]) -> Bool {
  [piece] = scrap.lines else return false
  line = host.lines.first_where(each => each.rect.is_level_with(piece.rect)) else return false
  if line.rect.gap_across(piece.rect) > stray_reach * line.size { return false }

  is_within = line.rect.left < piece.rect.left and piece.rect.right < line.rect.right
  if is_within and have_same_size(line, piece) { return true }

  gap = gap_between(line.rect, piece.rect)
  reach = bridge_reach * line.size
  above = pieces_starting_in(pieces, gap.top - reach - line.size, gap.top)
  below = pieces_starting_in(pieces, gap.bottom - line.size / 2.0, gap.bottom + reach)
  is_closed(gap, above) and is_closed(gap, below) and not (above.is_empty() and below.is_empty())
}

fn pieces_starting_in(pieces: [Line], top: F64, bottom: F64) -> [Line] {
  rest = pieces[pieces.partition_point(piece => piece.rect.top < top)..]
  rest[..rest.partition_point(piece => piece.rect.top < bottom)]
}

// A gutter runs on between the lines nearby. A wide space is soon bridged by one of them.
fn is_closed(gap: Rect, nearby: [Line]) -> Bool {
  nearby.is_empty() or nearby.any(line => line.rect.left < gap.left and gap.right < line.rect.right)
}
