// Finds the *rest* of a footnote, which has run on to the foot of the next column.
part of footnotes

import unicode

// The footnote that a column ends in. `first_word` is an id.
pub data Ending { first_word: Size, mark: Mark?, size: F64, is_finished: Bool }

// For the page's last column. `notes` has the blocks of each footnote.
pub fn ending_of(main: [Block], notes: [List<Block>], body_size: F64) -> Ending? {
  ending_before(F64.infinity(), notes, paragraphs_in(main, body_size), none)
}

// The positions of the blocks that are set like a rest, from the first column to the last.
fn possible_rests(page: [Block], paragraphs: [Rect], body_size: F64) -> List<Size> {
  List
    .filled_by(page.size, index => Size(index))
    .filter(
      index => may_be_note(page[index], page, body_size)
        and mark_starting(page[index].lines[0]) is none
    )
    .sorted_by(index => (column_over(page[index].rect, paragraphs).left, page[index].rect.top))
}

// The footnote that `block` is the rest of. `notes` are the page's footnotes so far.
fn continued_by(
  block: Block,
  notes: [List<Block>],
  paragraphs: [Rect],
  page_before: Ending?,
) -> Ending? {
  column = column_over(block.rect, paragraphs)
  is_below_note = notes.any(
    note => note[0].rect.gap_across(column) < 0.0 and note[0].rect.bottom <= block.rect.top
  )
  if is_below_note { return none }

  ending = try ending_before(block.rect.left, notes, paragraphs, page_before)
  first = block.first_word()
  is_in_block_of_notes = notes.any(note => note[0].first_word().id == first.id)
  goes_on = not ending.is_finished
    and is_same_size(block.size, ending.size)
    and first.begins_with(:lowercase_letter)
  if is_in_block_of_notes or goes_on { ending } else { none }
}

// For the last column that's left of `edge`, which may be on the page before. This goes by where
// things are, since a note that's far below its column may be read after the next one.
fn ending_before(
  edge: F64,
  notes: [List<Block>],
  paragraphs: [Rect],
  page_before: Ending?,
) -> Ending? {
  outlines = notes.map(note => extent(blocks_above_footer(note)))
  earlier = paragraphs.filter(rect => rect.right <= edge)
  lowest = outlines.filter(
    rect => rect.right <= edge
      and not outlines.any(other => other.gap_across(rect) < 0.0 and other.top > rect.top)
  )
  last = lowest.max_by(rect => rect.left)
    else return if earlier.is_empty() { page_before } else { none }

  column = column_over(last, paragraphs)
  has_later_column = earlier.any(
    rect => rect.left >= column.right and outlines.all(note => note.gap_across(rect) >= 0.0)
  )
  if has_later_column { return none }

  note = blocks_above_footer(notes[outlines.find(last) else panic("it's one of them")])
  end = note[note.size - 1]
  Ending {
    first_word: note[0].first_word().id,
    mark: mark_starting(note[0].lines[0]),
    size: end.size,
    is_finished: ends_sentence(end),
  }
}

// A footer in small type is read with the note above it, but doesn't say how that note ends.
fn blocks_above_footer(note: [Block]) -> [Block] {
  note[..1 + (note.find_last_where(block => not block.is_footer) else 0)]
}

// A rest may be so far down that it was taken for a footer, and then no word could be joined to it.
// But a single line that ends no sentence, such as "vii", may really be one, so it keeps the flag.
fn with_footer_flag_corrected(rest: Block) -> Block {
  if rest.lines.size > 1 or ends_sentence(rest) { rest.without_footer_flag() } else { rest }
}

fn ends_sentence(block: Block) -> Bool {
  text = block.text()
  (bare, _) = unicode.split_suffix_where(text, char => char == ' ' or is_closing(char))
  bare.bytes.last() is some('.' | '?' | '!')
}

// German closes a quotation with the marks that English opens one with.
fn is_closing(char: Char) -> Bool {
  char is '"' | '\''
    or unicode.category(char) is :close_punctuation | :final_punctuation | :initial_punctuation
}

fn paragraphs_in(page: [Block], body_size: F64) -> List<Rect> {
  page.filter_map(
    block => if block.is_body_paragraph(body_size) and is_wide(block.rect, body_size) {
      block.rect
    } else {
      none
    }
  )
}

// A note may be far narrower than its column, which the paragraph above it shows.
fn column_over(note: Rect, paragraphs: [Rect]) -> Rect {
  above = paragraphs.filter(rect => rect.gap_across(note) < 0.0 and rect.top < note.top)
  note.joined(above.max_by(rect => rect.top) else note)
}
