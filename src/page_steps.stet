// The order of the steps that sort one page's blocks into its main text and its detours.
import ./asides { footnote_aside, margin_aside, sidebar_aside }
import ./blocks { Block, in_blocks, in_lines, in_stacks }
import ./footers
import ./footnotes { Ending, in_notes }
import ./geometry { Rect }
import ./order
import ./page_layout { PageLayout, in_asides, in_layout, in_role }
import ./sidebars
import ./titles

// `repeated` is the page's skipped text, and `sheet` is the area that such a page usually covers.
pub fn arrange_page(
  take text: List<Block>,
  repeated: [Block],
  sheet: Rect,
  body_size: F64,
  page_before: Ending?,
) -> PageLayout {
  claim every id: Size {
    in_layout(result, id) == in_blocks(old text, id) + in_blocks(repeated, id)
  }

  claim every id: Size {
    in_role(result.asides, :margin, id) == in_blocks(repeated, id)
  }

  footers.mark(edit text, body_size)
  page = text.map(block => block.rect) + repeated.map(block => block.rect)
  found_sidebars = take_sidebars(edit text, page, sheet, body_size)
  var main = arrange_main(text, page, body_size)
  notes = footnotes.take_from(edit main, body_size, page_before)

  // This is done again, since a note that's wider than its column hides the gutter.
  if not notes.is_empty() { main = arrange_main(main, page, body_size) }

  var asides = notes.map(note => footnote_aside(note, main, body_size))
  for index, sidebar in found_sidebars {
    invariant every id: Size {
      in_asides(asides, id) == in_notes(notes, id) + in_stacks(found_sidebars[..index], id)
    }

    invariant every id: Size { in_role(asides, :margin, id) == 0 }

    asides.push(sidebar_aside(sidebar, main, body_size))
  }

  if not repeated.is_empty() { asides.push(margin_aside(repeated, body_size)) }

  PageLayout { main, asides }
}

fn take_sidebars(
  edit text: List<Block>,
  page: [Rect],
  sheet: Rect,
  body_size: F64,
) -> List<List<Block>> {
  claim every id: Size {
    in_blocks(text, id) + in_stacks(result, id) == in_blocks(old text, id)
  }

  title = titles.find(text, page, body_size)
  stacks = sidebars.take_from(edit text, sheet, body_size)
  spec all = stacks
  var found = List<List<Block>>()
  for index, stack in take stacks {
    invariant every id: Size {
      in_blocks(text, id) + in_stacks(found, id) + in_stacks(all[index..], id)
        == in_blocks(old text, id)
    }

    // A narrow title above a gutter has as little room as a sidebar.
    is_title = stack.all(block => title.has(block.rect))
    if is_title { text.append(stack) } else { found.push(stack) }
  }

  found
}

fn arrange_main(take main: List<Block>, page: [Rect], body_size: F64) -> List<Block> {
  claim every id: Size { in_blocks(result, id) == in_blocks(old main, id) }

  parts = titles.cut_around(main, page, body_size)
  ordered = parts.flat_map(each => order.arrange(each, body_size))
  prove every id: Size { in_blocks(ordered, id) == in_stacks(parts, id) } by {
    blocks.sum_of_joined(
      parts,
      each => order.arrange(each, body_size),
      block => in_lines(block.lines, id),
    )
  }

  ordered
}
