// Finds a page's footnotes, and the words that refer to them.
part rests

import unicode
import ./blocks { Block, Line, extent, in_blocks, in_lines }
import ./geometry { Rect }
import ./measures { is_same_size, is_smaller, is_wide }
import ./words { Word }

// What ties a note to the text: a number such as "12", or a sign such as "*" or "††".
pub type Mark = number(Size) | sign(Text)

// The rest of a note has no mark. It `continues` the note that the column before ends in, if any.
pub data Footnote { mark: Mark?, blocks: List<Block>, continues: Ending? }

pub spec fn in_notes(notes: [Footnote], id: Size) -> Int {
  notes.sum(note => in_blocks(note.blocks, id))
}

const signs = "*†‡§"
const superscript_digits = "⁰¹²³⁴⁵⁶⁷⁸⁹"
const longest_number = 3
const longest_suffix = 2

// What may follow a reference in its word.
const closers = ".,;:?!)]\"'”’»"

// Takes the footnotes out of `page`, whose blocks are in reading order. They're the blocks at the
// foot of a column that have a mark or are a note's rest, and any small type that follows them.
pub fn take_from(
  edit page: List<Block>,
  body_size: F64,
  page_before: Ending? = none,
) -> List<Footnote> {
  claim every id: Size {
    in_blocks(page, id) + in_notes(result, id) == in_blocks(old page, id)
  }

  paragraphs = paragraphs_in(page, body_size)
  var rests = Map<Size, Ending>()
  var (text, notes) = split_off_notes(page, rests, body_size)
  for index in possible_rests(page, paragraphs, body_size) {
    // A rest may run on in its turn, so the notes are found again with each one.
    rests[index] = continued_by(
      page[index],
      notes.map(note => note.blocks),
      paragraphs,
      page_before,
    ) else continue
    (text, notes) = split_off_notes(page, rests, body_size)
  }

  page = text
  notes
}

// `rests` is keyed by position in `page`.
fn split_off_notes(
  page: [Block],
  rests: Map<Size, Ending>,
  body_size: F64,
) -> (List<Block>, List<Footnote>) {
  claim every id: Size {
    in_blocks(result.0, id) + in_notes(result.1, id) == in_blocks(page, id)
  }

  var notes = List<Footnote>(), text = List<Block>(), last_note: Rect? = none
  for index, block in page {
    follows_note = last_note is some(above) and above.gap_across(block.rect) < 0.0
    context = Context { before: text, after: page[index + 1..], top: block.rect.top }
    last_note = block.rect
    if rests.get(index) is some(ending) {
      add_rest(edit notes, block, ending, context)
    } else if may_be_note(block, page, body_size) and (follows_note or has_mark(block, context)) {
      add_notes(edit notes, block, follows_note, context)
    } else {
      text.push(block)
      last_note = none
    }
  }

  (text, notes)
}

fn may_be_note(block: Block, page: [Block], body_size: F64) -> Bool {
  is_set_like_note(block, body_size)
    and not block.is_table()
    and is_under_body_text(block, page, body_size)
}

// Takes the footnotes out of a page's `repeated` text. A running foot such as "12 Rivers" is set
// like one, so a word has to refer to the mark, and no other note may have it. `notes` are the
// blocks of the page's other footnotes.
pub fn take_repeated(
  edit repeated: List<Block>,
  main: [Block],
  in_sidebars: [Block],
  notes: [Block],
  body_size: F64,
) -> List<Footnote> {
  claim every id: Size {
    in_blocks(repeated, id) + in_notes(result, id) == in_blocks(old repeated, id)
  }

  var marks = notes.filter_map(block => mark_starting(block.lines[0]))
  var found = List<Footnote>(), rest = List<Block>()

  // Of two that have the same mark, the lower is the running foot.
  from_top = repeated.sorted_by(block => block.rect.top)
  for index, block in from_top {
    invariant every id: Size {
      in_blocks(rest, id) + in_notes(found, id) == in_blocks(from_top[..index], id)
    }

    is_note = begins_like_note(block, body_size)
      and is_under_body_text(block, main, body_size)
      and block.lines.any(
        line => mark_starting(line) is some(mark)
          and has_letters(line)
          and not marks.has(mark)
          and [main, in_sidebars, notes].any(text => is_referred_to(mark, text))
      )
    if is_note {
      add_notes(edit found, block, false, Context { before: main, after: [], top: block.rect.top })
      marks.extend(found.filter_map(note => note.mark))
    } else {
      rest.push(block)
    }
  }

  repeated = rest
  found
}

// A page's number may be written "1 / 30".
fn has_letters(line: Line) -> Bool {
  line.words.any(word => word.text.chars.any(char => unicode.is_letter(char)))
}

// The text that may refer to a note that begins at `top`. It's all that's read before the note, and
// whatever is higher up in a later column.
data Context { before: [Block], after: [Block], top: F64 }

fn Context.refers_to(self, mark: Mark) -> Bool {
  is_referred_to(mark, @before)
    or @after.any(block => block.rect.bottom <= @top and is_referred_to(mark, [block]))
}

fn is_set_like_note(block: Block, body_size: F64) -> Bool {
  block.is_smaller_than(body_size) or has_raised_mark(block.lines[0])
}

pub fn begins_like_note(block: Block, body_size: F64) -> Bool {
  is_set_like_note(block, body_size) and mark_starting(block.lines[0]) is not none
}

// A block may begin with the rest of an earlier note. But a later line of a quotation may begin
// with a number too, so a mark there counts only if `text` refers to it.
fn has_mark(block: Block, text: Context) -> Bool {
  mark_starting(block.lines[0]) is not none
    or block.lines.any(line => mark_starting(line) is some(mark) and text.refers_to(mark))
}

// Whether its column has the body's text above it, and none further down. A footer doesn't count as
// text, and nor does a lone number, since it may be the page's.
fn is_under_body_text(block: Block, page: [Block], body_size: F64) -> Bool {
  var has_text_above = false
  for other in page {
    if other.rect.gap_across(block.rect) >= 0.0 or is_set_like_note(other, body_size) { continue }

    if other.rect.top < block.rect.top {
      has_text_above = true
    } else if not other.is_footer and other.text().to_int() is none {
      return false
    }
  }

  has_text_above
}

// Notes are often set with no space between them, so this starts one at each line that has a mark.
fn add_notes(edit notes: List<Footnote>, block: Block, follows_note: Bool, text: Context) {
  claim every id: Size {
    in_notes(notes, id) == in_notes(old notes, id) + in_lines(block.lines, id)
  }

  var start = 0
  for index, line in block.lines {
    // The lines before `start` have been added to the notes.
    invariant start <= index
    invariant every id: Size {
      in_notes(notes, id) == in_notes(old notes, id) + in_lines(block.lines[..start], id)
    }

    mark = mark_starting(line)
    is_new = if index == 0 {
      mark is not none or not follows_note
    } else {
      is_next_mark(mark, notes, text)
    }

    if not is_new { continue }

    // The prover is slow without this.
    prove every id: Size {
      in_lines(block.lines[..index], id)
        == in_lines(block.lines[..start], id) + in_lines(block.lines[start..index], id)
    }

    if index > 0 { add_to_last(edit notes, block.part(start, index)) }
    notes.push(Footnote { mark, blocks: [], continues: none })
    start = index
  }

  add_to_last(edit notes, block.part(start, block.lines.size))
}

fn add_to_last(edit notes: List<Footnote>, block: Block) {
  claim every id: Size {
    in_notes(notes, id) == in_notes(old notes, id) + in_lines(block.lines, id)
  }

  notes[notes.size - 1].blocks.push(block)
}

// A line in the middle of a note may happen to begin with a number, as in "12 March". If the last
// mark was one of those, nothing in `text` refers to it.
fn is_next_mark(mark: Mark?, notes: [Footnote], text: Context) -> Bool {
  if mark is some(:number(next)) and notes.last()?.mark is some(:number(last)) {
    next == last + 1 or (text.refers_to(:number(next)) and not text.refers_to(:number(last)))
  } else if mark is some(own) and notes.last()?.continues is some(ending) {
    // The numbers may start again on this page.
    text.refers_to(own) or (ending.mark is some(:number(last)) and own == :number(last + 1))
  } else {
    mark is not none
  }
}

// Reads "3", "3.", "[3]", "³" or "*", whether or not a space follows it.
pub fn mark_starting(line: Line) -> Mark? {
  word = line.words[0].text.trim_prefix("[")
  is_plain = word.get(0) is some(byte) and byte.is_digit()
  (start, rest) =
    unicode.split_prefix_where(word, char => is_mark_char(char) and char.is_digit() == is_plain)
  after = rest.trim_chars(ascii_set(".)]"))

  // This rules out a mark by itself, and "3.5", "§3", "3rd" and "3km".
  has_text = if after.is_empty() {
    line.words.size > 1
  } else {
    small_letters = unicode.split_prefix_where(after, char => char is 'a'..='z').0
    has_suffix = is_plain and 1 <= small_letters.size <= longest_suffix
    is_in_number = after[0].is_digit() and (is_plain or start.ends_with("§"))
    not has_suffix and not is_in_number
  }

  if has_text { read_mark(start) } else { none }
}

fn has_raised_mark(line: Line) -> Bool {
  first = line.words[0]
  mark_starting(line) is not none
    and (is_raised(first, line)
      or first.text.chars.first() is some(char) and superscript_digits.contains("{char}"))
}

fn is_raised(word: Word, line: Line) -> Bool {
  line.words.any(other => is_smaller(word.rect.height(), other.rect.height()))
}

fn is_mark_char(char: Char) -> Bool {
  char.is_digit() or signs.contains("{char}") or superscript_digits.contains("{char}")
}

fn read_mark(text: Str) -> Mark? {
  if not text.is_empty() and text.chars.all(char => signs.contains("{char}")) { return :sign(text) }
  digits = unicode.nfkd(text)
  if digits.size > longest_number { return none }
  :number(Size(try digits.parse_digits(10)))
}

pub fn is_referred_to(mark: Mark, text: [Block]) -> Bool { find_reference(mark, text) is not none }

// Returns the id of the first word in `text` that refers to the note with this mark.
pub fn find_reference(mark: Mark, text: [Block]) -> Size? {
  var weak_match: Size? = none
  for block in text {
    for line in block.lines {
      for word in line.words {
        (bare, _) = unicode.split_suffix_where(word.text, char => closers.contains("{char}"))
        (stem, list) = unicode.split_suffix_where(bare, char => is_mark_char(char) or char == ',')
        ending = list.split(',').first_where(each => read_mark(each) == some(mark)) else continue

        is_plain_number = ending[0].is_digit() and not stem.ends_with("[")
        if not is_plain_number or (stem.is_empty() and is_raised(word, line)) { return word.id }

        // A superscript may have been run into its word, as in "delta.3", but "CO2" looks the same.
        if weak_match is none and stem.chars.any(char => unicode.is_letter(char)) {
          weak_match = word.id
        }
      }
    }
  }

  weak_match
}
