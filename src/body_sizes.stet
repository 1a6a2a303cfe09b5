// Works out the size of the body's type on each page, since a reading's excerpts needn't share one.
import ./blocks { Block, is_list_mark }
import ./footnotes { Mark, is_referred_to, mark_starting }
import ./margins { Page }
import ./measures { is_same_size, is_smaller, is_wide }

// A title may take two.
const paragraph_lines = 3

// This looks above the median, since notes in small type may be longer than the text itself.
pub fn usual_size(take heights: List<F64>) -> F64 {
  heights.sort_by(height => height)
  heights[heights.size * 2 / 3]
}

// The sizes that a page's body may have. Apart from its `usual` one, they're those of any larger
// text `with_notes` in the usual size, of its larger `paragraphs`, and of its `numbered` text.
data Survey { usual: F64, with_notes: List<F64>, paragraphs: List<F64>, numbered: F64? }

// A page has its usual size, unless the pages around it show that another is right.
pub fn find(pages: [Page]) -> List<F64> {
  surveys = pages.map(page => Survey(page.blocks))
  ordinary = nearest_sizes(surveys, survey => survey.with_notes.is_empty())
  plain =
    nearest_sizes(surveys, survey => survey.with_notes.is_empty() and survey.paragraphs.is_empty())
  List.filled_by(pages.size, index => {
    Survey { usual, with_notes, paragraphs, numbered } = surveys[index]

    // Any larger size would make a footnote of numbered text.
    others = if numbered is some(size) { [size] } else { paragraphs }
    first_among(with_notes, ordinary[index] + plain[index])
      else first_among([usual] + others, plain[index])
      else usual
  })
}

// For each page, the usual sizes of the nearest that count, before it and after it.
fn nearest_sizes(surveys: [Survey], counts: fn(Survey) -> Bool) -> List<List<F64>> {
  counted = List.filled_by(surveys.size, page => Size(page)).filter(page => counts(surveys[page]))
  List.filled_by(surveys.size, page => {
    before = counted[..counted.partition_point(other => other < page)].last()
    after = counted[counted.partition_point(other => other <= page)..].first()
    [before, after].filter_map(other => surveys[try other].usual)
  })
}

fn first_among(choices: [F64], sizes: [F64]) -> F64? {
  choices.first_where(choice => sizes.any(size => is_same_size(size, choice)))
}

fn Survey.new(page: [Block]) -> Survey {
  usual = usual_size(
    page.flat_map(block => block.lines.flat_map(line => line.words.map(word => word.rect.height())))
  )
  larger = page.filter(block => is_smaller(usual, block.size))
  Survey {
    usual,
    with_notes: sizes_where(larger, block => has_notes_in(usual, block, page)),
    paragraphs: sizes_where(
      larger,
      block => block.lines.size >= paragraph_lines and is_wide(block.rect, block.size),
    ),
    numbered: page.first_where(block => may_be_numbered_text(block, usual, page))?.size,
  }
}

fn sizes_where(parts: [Block], is_wanted: fn(Block) -> Bool) -> List<F64> {
  parts.filter_map(block => if is_wanted(block) { block.size } else { none })
}

// Whether `text` has notes in type of this size below it.
fn has_notes_in(size: F64, text: Block, page: [Block]) -> Bool {
  // Authors' names refer to notes too.
  words = text.words()
  if 2 * words.count(word => word.begins_with(:uppercase_letter)) >= words.size { return false }

  refers_to_note(size, text, page) or is_above_rest(size, text, page)
}

// If still smaller type has the mark too, that's the note.
fn refers_to_note(size: F64, text: Block, page: [Block]) -> Bool {
  alone = [text]
  smaller = marks_where(page, block => block.is_smaller_than(size))
  marks_where(page, block => block.rect.top > text.rect.top and is_same_size(block.size, size))
    .any(mark => not smaller.has(mark) and is_referred_to(mark, alone))
}

fn marks_where(page: [Block], is_wanted: fn(Block) -> Bool) -> List<Mark> {
  var marks = List<Mark>()
  for block in page {
    if is_wanted(block) {
      marks.append(block.lines.filter_map(line => mark_starting(line)))
    }
  }

  marks
}

// A running head may be above the middle of a sentence too.
fn is_above_rest(size: F64, text: Block, page: [Block]) -> Bool {
  may_be_head = text.lines.size == 1 and not text.text().has('.')
  if may_be_head { return false }

  next = List
      .filled_by(page.size, index => Size(index))
      .filter(
        index => page[index].rect.top > text.rect.top
          and page[index].rect.gap_across(text.rect) < 0.0
      )
      .min_by(index => page[index].rect.top)
    else return false
  is_same_size(page[next].size, size) and page[next].first_word().begins_with(:lowercase_letter)
}

// Whether it begins with a mark, and yet may be main text. A bare mark, such as "1", is likelier to
// be a footnote's if some larger text takes more than a line.
fn may_be_numbered_text(block: Block, usual: F64, page: [Block]) -> Bool {
  if is_smaller(usual, block.size) { return false }

  mark = mark_starting(block.lines[0]) else return false
  looks_like_note = not is_list_mark(block.first_word().text)
    and page.any(other => block.is_smaller_than(other.size) and other.lines.size > 1)
  not looks_like_note and not (block.is_smaller_than(usual) and is_referred_to(mark, page))
}
