// Counts how many times a word is in a page's layout, for the claims. tally.stet has the simpler
// counts.
part of page_layout

pub spec fn in_asides(asides: [Aside], id: Size) -> Int {
  asides.sum(aside => in_blocks(aside.blocks, id))
}

pub spec fn in_layout(page: PageLayout, id: Size) -> Int {
  in_blocks(page.main, id) + in_asides(page.asides, id)
}

pub spec fn in_layouts(pages: [PageLayout], id: Size) -> Int {
  pages.sum(page => in_layout(page, id))
}

pub spec fn in_margins(pages: [PageLayout], id: Size) -> Int {
  pages.sum(page => in_role(page.asides, :margin, id))
}

// Whether each word is in both as many times, and likewise in their detours and their margin text.
pub spec fn have_same_words(a: [PageLayout], b: [PageLayout]) -> Bool {
  every id: Size {
    in_layouts(a, id) == in_layouts(b, id)
      and a.sum(page => in_asides(page.asides, id)) == b.sum(page => in_asides(page.asides, id))
      and in_margins(a, id) == in_margins(b, id)
  }
}

pub spec fn in_role(asides: [Aside], role: Role, id: Size) -> Int {
  claim result >= 0

  asides.sum(aside => if aside.role == role { in_blocks(aside.blocks, id) } else { 0 })
}

pub proof fn count_by_role(asides: [Aside]) {
  claim every id: Size {
    in_asides(asides, id)
      == in_role(asides, :footnote, id)
        + in_role(asides, :sidebar, id)
        + in_role(asides, :margin, id)
  }
}
