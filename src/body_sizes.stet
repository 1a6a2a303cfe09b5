// Works out the size of the body's type on each page, since a reading's excerpts needn't share one.
import ./blocks { Block, is_list_mark, is_smaller }
import ./columns { is_same_size, is_wide }
import ./footnotes { is_referred_to, mark_starting }
import ./margins { Page }

// A title may take two.
const paragraph_lines = 3

// This looks above the median, since notes in small type may be longer than the text itself.
pub fn usual_size(take heights: List<F64>) -> F64 {
  heights.sort_by(height => height)
  heights[heights.size * 2 / 3]
}

// A page `shows` that its `usual` size is its body's, unless it has text in larger type that could
// be. `choices` are the sizes that it may have, the likeliest first.
data Survey { usual: F64, shows: Bool, choices: List<F64> }

// Each page has its first choice that's shown by the nearest page before or after it that shows
// one.
pub fn find(pages: [Page]) -> List<F64> {
  surveys = pages.map(page => Survey(page.blocks))
  before = last_shown(surveys)
  after = last_shown(surveys.reversed()).reversed()
  List.filled_by(pages.size, index => {
    nearest = [before[index], after[index]].filter_map(size => size)
    surveys[index].choices.first_where(choice => nearest.any(size => is_same_size(size, choice)))
      else surveys[index].usual
  })
}

// For each page, the size that was last shown before it.
fn last_shown(surveys: [Survey]) -> List<F64?> {
  var sizes = List<F64?>(), last: F64? = none
  for survey in surveys {
    sizes.push(last)
    if survey.shows { last = survey.usual }
  }

  sizes
}

fn Survey.new(page: [Block]) -> Survey {
  usual = usual_size(
    page.flat_map(block => block.lines.flat_map(line => line.words.map(word => word.rect.height())))
  )
  larger = page.filter(block => is_smaller(usual, block.size))
  with_notes = sizes_where(larger, block => has_notes_in(usual, block, page))
  paragraphs = sizes_where(
    larger,
    block => block.lines.size >= paragraph_lines and is_wide(block.rect, block.size),
  )

  // Any larger size would make a footnote of numbered text.
  numbered =
    page.first_where(block => not is_smaller(usual, block.size) and is_numbered(block, page))
  Survey {
    usual,
    shows: with_notes.is_empty() and paragraphs.is_empty(),
    choices: with_notes + [usual] + if numbered is some(block) { [block.size] } else { paragraphs },
  }
}

fn sizes_where(parts: [Block], is_wanted: fn(Block) -> Bool) -> List<F64> {
  parts.filter_map(block => if is_wanted(block) { block.size } else { none })
}

// Whether `text` has notes in type of this size below it.
fn has_notes_in(size: F64, text: Block, page: [Block]) -> Bool {
  // Authors' names refer to notes too.
  words = text.words()
  if 2 * words.count(word => word.begins_with(:uppercase_letter)) >= words.size { return false }

  refers_to_note(size, text, page) or is_above_rest(size, text, page)
}

fn refers_to_note(size: F64, text: Block, page: [Block]) -> Bool {
  alone = [text]
  page.any(
    block => block.rect.top > text.rect.top
      and is_same_size(block.size, size)
      and block.lines.any(line => mark_starting(line) is some(mark) and is_referred_to(mark, alone))
  )
}

// A running head may be above the middle of a sentence too.
fn is_above_rest(size: F64, text: Block, page: [Block]) -> Bool {
  may_be_head = text.lines.size == 1 and not text.text().has('.')
  if may_be_head { return false }

  next = List
      .filled_by(page.size, index => Size(index))
      .filter(
        index => page[index].rect.top > text.rect.top
          and page[index].rect.gap_across(text.rect) < 0.0
      )
      .min_by(index => page[index].rect.top)
    else return false
  is_same_size(page[next].size, size) and page[next].first_word().begins_with(:lowercase_letter)
}

// Whether it begins with a mark that no larger type refers to. A bare one, such as "1", is still
// likely to be a footnote's if that type takes more than a line.
fn is_numbered(block: Block, page: [Block]) -> Bool {
  mark = mark_starting(block.lines[0]) else return false
  if not is_list_mark(block.first_word().text)
      and page.any(other => block.is_smaller_than(other.size) and other.lines.size > 1) {
    return false
  }

  not page.any(other => block.is_smaller_than(other.size) and is_referred_to(mark, [other]))
}
