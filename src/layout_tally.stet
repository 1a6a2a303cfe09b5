// Counts how many times a word is in a page's layout, for the claims. tally.stet has the simpler
// counts.
part of layout

spec fn in_asides(asides: [Aside], id: Size) -> Int {
  asides.sum(aside => in_blocks(aside.blocks, id))
}

spec fn in_layout(page: PageLayout, id: Size) -> Int {
  in_blocks(page.main, id) + in_asides(page.asides, id)
}

spec fn in_layouts(pages: [PageLayout], id: Size) -> Int { pages.sum(page => in_layout(page, id)) }

spec fn in_pages(pages: [Page], id: Size) -> Int {
  claim result >= 0

  pages.sum(page => in_blocks(page.blocks, id))
}

// How many times the word is in one of the blocks that `chosen` names.
spec fn in_chosen(pages: [Page], chosen: Set<BlockId>, id: Size) -> Int {
  range_list(0, pages.size).sum(index => in_chosen_on(pages[index].blocks, index, chosen, id))
}

spec fn in_chosen_on(parts: [Block], page: Int, chosen: Set<BlockId>, id: Size) -> Int {
  range_list(0, parts.size)
    .sum(block => if is_chosen(chosen, page, block) { in_lines(parts[block].lines, id) } else { 0 })
}

spec fn is_chosen(chosen: Set<BlockId>, page: Int, block: Int) -> Bool {
  0 <= page <= Size.largest()
    and 0 <= block <= Size.largest()
    and chosen.has(BlockId { page, block })
}

spec fn in_margins(pages: [PageLayout], id: Size) -> Int {
  pages.sum(page => in_role(page.asides, :margin, id))
}

// Whether each word is in both as many times, and likewise in their detours and their margin text.
spec fn have_same_words(a: [PageLayout], b: [PageLayout]) -> Bool {
  every id: Size {
    in_layouts(a, id) == in_layouts(b, id)
      and a.sum(page => in_asides(page.asides, id)) == b.sum(page => in_asides(page.asides, id))
      and in_margins(a, id) == in_margins(b, id)
  }
}

// Whether none of the tables that have been found so far has the word.
spec fn is_in_no_table(id: Size) -> Bool {
  every tables.find(_, _, _, _) returned found { in_blocks(found, id) == 0 }
}

// The same, for the footnotes that have been found in repeated text.
spec fn is_in_no_repeated_note(id: Size) -> Bool {
  every footnotes.take_repeated(_, _, _, _, _) returned found { in_notes(found, id) == 0 }
}

spec fn in_role(asides: [Aside], role: Role, id: Size) -> Int {
  claim result >= 0

  asides.sum(aside => if aside.role == role { in_blocks(aside.blocks, id) } else { 0 })
}

proof fn count_by_role(asides: [Aside]) {
  claim every id: Size {
    in_asides(asides, id)
      == in_role(asides, :footnote, id)
        + in_role(asides, :sidebar, id)
        + in_role(asides, :margin, id)
  }
}
