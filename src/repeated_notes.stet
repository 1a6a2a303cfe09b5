// Offers the footnotes that were skipped for being repeated, such as "1 Ibid.".
import ./asides { footnote_aside, margin_aside }
import ./footnotes { Footnote, in_notes }
import ./page_layout { Aside, PageLayout, in_asides, in_role }

// Moves them from the page's margin text in among its other footnotes.
pub fn offer_repeated_notes(edit page: PageLayout, body_size: F64) {
  claim identical(page.main, old page.main)
  claim every id: Size { in_asides(page.asides, id) == in_asides(old page.asides, id) }
  claim every id: Size {
    in_role(page.asides, :margin, id) <= in_role(old page.asides, :margin, id)
  }

  claim every id: Size {
    if is_in_no_repeated_note(id) {
      in_role(page.asides, :margin, id) == in_role(old page.asides, :margin, id)
    }
  }

  var repeated = page.blocks_in(:margin)
  (in_sidebars, other_notes) = (page.blocks_in(:sidebar), page.blocks_in(:footnote))
  notes = footnotes.take_repeated(edit repeated, page.main, in_sidebars, other_notes, body_size)
  if notes.is_empty() { return }

  var asides = page.asides.filter(aside => aside.role is not :margin)
  for index, note in notes {
    invariant every id: Size {
      in_asides(asides, id) + in_role(page.asides, :margin, id)
        == in_asides(page.asides, id) + in_notes(notes[..index], id)
    }

    invariant every id: Size { in_role(asides, :margin, id) == 0 }

    next = asides.find_where(aside => comes_after(aside, note)) else asides.size
    asides.insert(next, footnote_aside(note, page.main, body_size))
  }

  if not repeated.is_empty() { asides.push(margin_aside(repeated, body_size)) }
  page.asides = asides
}

// Detours at one word are taken in order: the footnotes down each column, and then the rest.
fn comes_after(aside: Aside, note: Footnote) -> Bool {
  (other, own) = (aside.blocks[0].rect, note.blocks[0].rect)
  is_later = if other.gap_across(own) < 0.0 { other.top > own.top } else { other.left > own.left }
  is_later or aside.role is not :footnote
}

// Whether none of the repeated footnotes that have been found so far has the word.
pub spec fn is_in_no_repeated_note(id: Size) -> Bool {
  every footnotes.take_repeated(_, _, _, _, _) returned found { in_notes(found, id) == 0 }
}
