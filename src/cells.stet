// Cuts a block's lines at the gaps that could be a table's, whatever brought them into one block.
part of blocks

import unicode

// Part of a line, with no such gap in it. A stretched line is one cell, and so is a list's mark
// with its text. `block` is the outline of the block that it's in. A footnote's text and skipped
// text are *set aside*.
pub data Cell {
  words: [Word],
  rect: Rect,
  size: F64,
  block: Rect,
  is_item: Bool,
  is_set_aside: Bool,
}

pub fn Block.cells(self, is_set_aside: Bool) -> List<Cell> {
  var cells = List<Cell>()
  for line in @lines {
    var start = 0
    for end in 1..=line.words.size {
      if end < line.words.size and not line.ends_cell(start, end) { continue }

      words = line.words[start..end]
      cells.push(Cell {
        words,
        rect: around(words.map(word => word.rect)),
        size: median(words.map(word => word.rect.height())),
        block: @rect,
        is_item: words.size > 1 and is_list_mark(words[0].text),
        is_set_aside,
      })

      start = end
    }
  }

  cells
}

// Whether the cell that begins at the word `start` ends before the word `end`.
fn Line.ends_cell(self, start: Size, end: Size) -> Bool {
  gap = gap_between(@words[end - 1].rect, @words[end].rect)
  gap.width() > widest_space * @size
    and @stretches.all(stretch => stretch.gap_across(gap) >= 0.0)
    and not (end == start + 1 and is_mark_before(@words[start], @words[end..]))
}

// A number or a dash before nothing but figures is a figure too.
fn is_mark_before(first: Word, rest: [Word]) -> Bool {
  (is_list_mark(first.text) or is_section_number(first.text))
    and rest.any(word => word.text.chars.any(char => unicode.is_letter(char)))
}
