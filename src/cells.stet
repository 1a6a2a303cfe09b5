// Cuts a block's lines at the gaps that could be a table's, whatever brought them into one block.
part of blocks

import unicode

// Part of a line, with no such gap in it. A stretched line is one cell, and so is an *item* of a
// list, with its mark. `block` is the outline of the block that it's in. A footnote's text and
// skipped text are *set aside*.
pub data Cell {
  words: [Word],
  rect: Rect,
  size: F64,
  block: Rect,
  is_item: Bool,
  is_set_aside: Bool,
}

// `are_parted` says whether a column ends between two words. The figure at the end of a table's row
// may have been taken for a mark of the next column's text.
pub fn Block.cells(self, is_set_aside: Bool, are_parted: fn(Rect, Rect) -> Bool) -> List<Cell> {
  claim every id: Size { in_cells(result, id) == in_lines(@lines, id) }

  var cells = List<Cell>()
  has_unbroken_line = @lines.any(line => line.end_of_cell(0) == line.words.size and is_long(line))
  for index, line in @lines {
    is_whole = has_unbroken_line and @may_be_stretched(index)
    var start = 0
    while start < line.words.size {
      invariant every id: Size {
        in_cells(cells, id) == in_lines(@lines[..index], id) + in_words(line.words[..start], id)
      }

      is_marked = line.has_mark_at(start)
        and not are_parted(line.words[start].rect, line.words[start + 1].rect)
      end = if is_whole {
        line.words.size
      } else {
        line.end_of_cell(if is_marked { start + 1 } else { start })
      }

      words = line.words[start..end]
      cells.push(Cell {
        words,
        rect: around(words.map(word => word.rect)),
        size: median(words.map(word => word.rect.height())),
        block: @rect,
        is_item: is_marked or (words.size > 1 and is_list_mark(words[0].text)),
        is_set_aside,
      })

      start = end
    }
  }

  cells
}

// A line in a paragraph needs less to show that it's stretched, since its words are in order either
// way. But it's a table's row if its second word lines up with the next line or the last.
fn Block.may_be_stretched(self, index: Size) -> Bool {
  line = @lines[index]
  [first, second, ..] = line.words else return false
  lined_up = @lines[max(index - 1, 0)..].first_items(3).count(
    other => other.words.first_items(2)
      .any(word => is_near(word.rect.left, second.rect.left, alignment * @size))
  )
  widest_space * @size < first.rect.gap_across(second.rect) <= 2.0 * widest_stretch * @size
    and is_near(line.rect.right, @rect.right, slack * @size)
    and is_evenly_spaced([line])
    and not is_mark(first.text)
    and lined_up < 2
}

// The outline of its text, without any marks or figures that were joined to it at the left.
pub fn Line.text_rect(self) -> Rect {
  var start = 0
  while start + 1 < @words.size and is_mark(@words[start].text) and @has_gap_before(start + 1) {
    start += 1
  }

  Rect { ..@rect, left: @words[start].rect.left }
}

// A number or a dash before a figure is a figure too.
fn Line.has_mark_at(self, index: Size) -> Bool {
  next = index + 1
  next < @words.size
    and @has_gap_before(next)
    and room_of(@words[index]).gap_across(@words[next].rect) <= stray_reach * @size
    and is_mark(@words[index].text)
    and @words[next..@end_of_cell(next)].any(
      word => word.text.chars.any(char => unicode.is_letter(char))
    )
}

fn is_mark(text: Str) -> Bool { is_list_mark(text) or is_section_number(text) }

fn Line.end_of_cell(self, start: Size) -> Size {
  var end = start + 1
  while end < @words.size and (not @has_gap_before(end) or @is_stretched_before(end)) { end += 1 }
  end
}

fn Line.has_gap_before(self, index: Size) -> Bool {
  @words[index - 1].rect.gap_across(@words[index].rect) > widest_space * @size
}

fn Line.is_stretched_before(self, index: Size) -> Bool {
  gap = gap_between(@words[index - 1].rect, @words[index].rect)
  @stretches.any(stretch => stretch.gap_across(gap) < 0.0)
}
