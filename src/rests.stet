// Finds the *rest* of a footnote, which has run on to the foot of the next column, and joins it to
// that footnote.
//
// While a page is laid out, `continued_by` says which of its `possible_rests` are rests, and
// `add_rest` makes each a footnote that `continues` another. Once every page is laid out,
// `join_rests` moves each to the end of its footnote.
part of footnotes

import unicode
import ./hyphens
import ./page_layout { Aside, PageLayout, have_same_words }

// The footnote that a column ends in. `first_word` is an id.
pub data Ending { first_word: Size, mark: Mark?, size: F64, is_finished: Bool }

// The footnote that the page's last column ends in, which the next page may continue.
pub fn ending_of(page: PageLayout, body_size: F64) -> Ending? {
  notes = page.asides.filter(aside => aside.role is :footnote).map(aside => aside.blocks)
  ending_before(F64.infinity(), notes, paragraphs_in(page.main, body_size), none)
}

// The positions of the blocks that are set like a rest, from the first column to the last.
fn possible_rests(page: [Block], paragraphs: [Rect], body_size: F64) -> List<Size> {
  List
    .filled_by(page.size, index => Size(index))
    .filter(
      index => may_be_note(page[index], page, body_size)
        and mark_starting(page[index].lines[0]) is none
    )
    .sorted_by(index => (column_over(page[index].rect, paragraphs).left, page[index].rect.top))
}

// The footnote that `block` is the rest of. `notes` are the page's footnotes so far.
fn continued_by(
  block: Block,
  notes: [List<Block>],
  paragraphs: [Rect],
  page_before: Ending?,
) -> Ending? {
  column = column_over(block.rect, paragraphs)
  is_below_note = notes.any(
    note => note[0].rect.gap_across(column) < 0.0 and note[0].rect.bottom <= block.rect.top
  )
  if is_below_note { return none }

  ending = try ending_before(block.rect.left, notes, paragraphs, page_before)
  first = block.first_word()
  is_in_block_of_notes = notes.any(note => note[0].first_word().id == first.id)
  goes_on = not ending.is_finished
    and is_same_size(block.size, ending.size)
    and first.begins_with(:lowercase_letter)
  if is_in_block_of_notes or goes_on { ending } else { none }
}

// For the last column that's left of `edge`, which may be on the page before. This goes by where
// things are, since a note that's far below its column may be read after the next one.
fn ending_before(
  edge: F64,
  notes: [List<Block>],
  paragraphs: [Rect],
  page_before: Ending?,
) -> Ending? {
  outlines = notes.map(note => extent(blocks_above_footer(note)))
  earlier = paragraphs.filter(rect => rect.right <= edge)
  lowest = outlines.filter(
    rect => rect.right <= edge
      and not outlines.any(other => other.gap_across(rect) < 0.0 and other.top > rect.top)
  )
  last = lowest.max_by(rect => rect.left)
    else return if earlier.is_empty() { page_before } else { none }

  column = column_over(last, paragraphs)
  has_later_column = earlier.any(
    rect => rect.left >= column.right and outlines.all(note => note.gap_across(rect) >= 0.0)
  )
  if has_later_column { return none }

  note = blocks_above_footer(notes[outlines.find(last) else panic("it's one of them")])
  end = note[note.size - 1]
  Ending {
    first_word: note[0].first_word().id,
    mark: mark_starting(note[0].lines[0]),
    size: end.size,
    is_finished: ends_sentence(end),
  }
}

// A footer in small type is read with the note above it, but doesn't say how that note ends.
fn blocks_above_footer(note: [Block]) -> [Block] {
  note[..1 + (note.find_last_where(block => not block.is_footer) else 0)]
}

// Its block may go on with other footnotes.
fn add_rest(edit notes: List<Footnote>, block: Block, continues: Ending, text: Context) {
  claim every id: Size {
    in_notes(notes, id) == in_notes(old notes, id) + in_lines(block.lines, id)
  }

  notes.push(Footnote { mark: none, blocks: [], continues })
  add_notes(edit notes, with_footer_flag_corrected(block), true, text)
}

// A rest may be so far down that it was taken for a footer, and then no word could be joined to it.
// But a single line that ends no sentence, such as "vii", may really be one, so it keeps the flag.
fn with_footer_flag_corrected(rest: Block) -> Block {
  if rest.lines.size > 1 or ends_sentence(rest) { rest.without_footer_flag() } else { rest }
}

fn ends_sentence(block: Block) -> Bool {
  text = block.text()
  (bare, _) = unicode.split_suffix_where(text, char => char == ' ' or is_closing(char))
  bare.bytes.last() is some('.' | '?' | '!')
}

// German closes a quotation with the marks that English opens one with.
fn is_closing(char: Char) -> Bool {
  char is '"' | '\''
    or unicode.category(char) is :close_punctuation | :final_punctuation | :initial_punctuation
}

fn paragraphs_in(page: [Block], body_size: F64) -> List<Rect> {
  page.filter_map(
    block => if block.is_body_paragraph(body_size) and is_wide(block.rect, body_size) {
      block.rect
    } else {
      none
    }
  )
}

// A note may be far narrower than its column, which the paragraph above it shows.
fn column_over(note: Rect, paragraphs: [Rect]) -> Rect {
  above = paragraphs.filter(rect => rect.gap_across(note) < 0.0 and rect.top < note.top)
  note.joined(above.max_by(rect => rect.top) else note)
}

// Positions in the list of pages, and in that page's asides.
data NoteId { page: Size, aside: Size }

spec fn is_footnote(note: NoteId, pages: [PageLayout]) -> Bool {
  note.page < pages.size
    and note.aside < pages[note.page].asides.size
    and pages[note.page].asides[note.aside].role is :footnote
}

// Moves the rest of each footnote, in the next column or on the next page, to that footnote's end.
pub fn join_rests(edit pages: List<PageLayout>) {
  claim have_same_words(pages, old pages)

  // The last footnote that took a rest from a later page.
  var running: NoteId? = none
  for page in 0..pages.size {
    invariant have_same_words(pages, old pages)
    invariant if running is some(note) { note.page < page and is_footnote(note, pages) }

    for aside in reverse 0..pages[page].asides.size {
      invariant have_same_words(pages, old pages)
      invariant if running is some(note) { note.page < page and is_footnote(note, pages) }

      if pages[page].asides[aside].role is not :footnote { continue }

      rest = NoteId { page, aside }
      word = word_of_continued_note(rest, pages) else continue

      // If the word isn't nearby, it was in an earlier rest, which has been moved further back.
      note = note_with_word(word, rest, pages) else running else continue
      if note.page < page { running = note }
      moved = copy pages[page].asides[aside].blocks
      pages[note.page].asides[note.aside].blocks.append(moved)
      _ = pages[page].asides.remove(aside)
    }
  }
}

// The id of a word in the footnote that `rest` goes on from, or none if it isn't a rest. A broken
// word shows that it's one, even if a column with no footnote comes between them.
fn word_of_continued_note(rest: NoteId, pages: [PageLayout]) -> Size? {
  own = pages[rest.page].asides[rest.aside]
  if own.continues is some(ending) { return ending.first_word }

  before = try note_before(rest, pages)
  end = before.blocks.last() else panic("a footnote has text")
  if hyphens.is_broken_between(end, own.blocks[0]) { end.first_word().id } else { none }
}

// The last footnote before `rest`, on its page or the one before.
fn note_before(rest: NoteId, pages: [PageLayout]) -> read Aside? {
  last_note_in(pages[rest.page].asides[..rest.aside])
    else last_note_in((try pages.get(rest.page - 1)).asides)
}

fn last_note_in(asides: [Aside]) -> read Aside? {
  asides.last_where(aside => aside.role is :footnote)
}

// The other footnote, on the page of `rest` or the one before, in which this word begins a block.
fn note_with_word(word_id: Size, rest: NoteId, pages: [PageLayout]) -> NoteId? {
  claim if result is some(note) { note != rest and is_footnote(note, pages) }

  for page in max(rest.page - 1, 0)..=rest.page {
    for index, aside in pages[page].asides {
      note = NoteId { page, aside: index }
      has_word = aside.blocks.any(block => block.first_word().id == word_id)
      if aside.role is :footnote and has_word and note != rest { return note }
    }
  }

  none
}
