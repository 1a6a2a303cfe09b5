// Works out a whole reading's layout from its words. `analyze` has the order of the steps, and
// page_steps.stet has those within a page.
import ./around_tables { is_in_no_table, lay_out_page }
import ./assembly { assemble }
import ./blocks { extent, has_each_id_once, in_blocks, in_words }
import ./body_sizes
import ./document { Document, hold_each_word_once, in_detours, in_margin_text }
import ./footnotes { Ending }
import ./geometry { Rect, median }
import ./margins { Page }
import ./measures { is_smaller }
import ./page_layout { PageLayout, count_by_role, in_asides, in_layouts, in_margins }
import ./repeated_notes { is_in_no_repeated_note, offer_repeated_notes }
import ./skipping { in_chosen, skipped_in, split_page }
import ./words { Word }

// The words may come in any order.
pub fn analyze(words: [Word]) -> Document {
  require not words.is_empty()
  proved require has_each_id_once(words, words.size)

  // No word is lost, and none is there twice.
  claim hold_each_word_once(words.size, result.main, result.detours)

  // What's kept as margin text is just the words of the blocks that are to be skipped, apart from
  // any that are in a table or a footnote.
  spec to_skip = skipped_in(pages_of(words), body_size_of(words))
  claim every id: Size {
    in_margin_text(result.detours, id) <= in_chosen(pages_of(words), to_skip, id)
  }

  claim every id: Size {
    if is_in_no_table(id) and is_in_no_repeated_note(id) {
      in_margin_text(result.detours, id) == in_chosen(pages_of(words), to_skip, id)
    }
  }

  // Even in a footnote, they stay out of the main text.
  claim every id: Size {
    if is_in_no_table(id) {
      in_chosen(pages_of(words), to_skip, id) <= in_detours(result.detours, id)
    }
  }

  pages = pages_of(words)
  skipped = skipped_in(pages, body_size_of(words))
  sizes = body_sizes.find(pages)
  extents = pages.map(page => extent(page.blocks))
  sheets = usual_extents_by_size(extents, sizes)

  var layouts = List<PageLayout>(), page_before: Ending? = none
  spec all = pages
  for index, page in take pages {
    invariant every id: Size { in_layouts(layouts, id) == in_pages(all[..index], id) }

    invariant every id: Size {
      if is_in_no_table(id) and is_in_no_repeated_note(id) {
        in_margins(layouts, id) == in_chosen(all[..index], skipped, id)
      }
    }

    invariant every id: Size {
      if is_in_no_table(id) {
        in_chosen(all[..index], skipped, id) <= layouts.sum(done => in_asides(done.asides, id))
      }
    }

    (text, repeated) = split_page(page, index, skipped)
    body_size = sizes[index]
    var layout = lay_out_page(text, repeated, sheets[index], body_size, page_before)
    proof count_by_role(layout.asides)
    offer_repeated_notes(edit layout, body_size)
    page_before = footnotes.ending_of(layout, body_size)
    layouts.push(layout)
  }

  footnotes.join_rests(edit layouts)
  assemble(words.size, layouts, usual_extent(extents))
}

spec fn in_pages(pages: [Page], id: Size) -> Int {
  claim result >= 0

  pages.sum(page => in_blocks(page.blocks, id))
}

fn pages_of(words: [Word]) -> List<Page> {
  claim every id: Size { in_pages(result, id) == in_words(words, id) }

  by_page = words.sorted_by(word => word.page)
  runs = by_page.chunks_by(word => word.page)
  prove every id: Size { runs.sum(run => in_words(run, id)) == in_words(by_page, id) } by {
    sum_by_pieces(by_page, runs, word => Int(word.id == id))
  }

  var pages = List<Page>()
  for index, run in runs {
    invariant every id: Size {
      in_pages(pages, id) == runs[..index].sum(done => in_words(done, id))
    }

    pages.push(Page { number: run[0].page, blocks: blocks.find(run) })
  }

  pages
}

// Repeated margin text goes by the whole reading's size.
fn body_size_of(words: [Word]) -> F64 {
  body_sizes.usual_size(words.map(word => word.rect.height()))
}

// For each page, the usual extent of those in its size of type. An excerpt in another size is from
// another book, and says nothing of the room on this one's pages.
fn usual_extents_by_size(extents: [Rect], sizes: [F64]) -> List<Rect> {
  by_size = sizes.sorted_indexes((a, b) => a < b)
  var sheets = copy extents, rest = by_size[..]
  while rest.first() is some(first) {
    count = 1 + rest[1..].partition_point(page => not is_smaller(sizes[first], sizes[page]))
    sheet = usual_extent(rest[..count].map(page => extents[page]))
    for page in rest[..count] { sheets[page] = sheet }
    rest = rest[count..]
  }

  sheets
}

fn usual_extent(extents: [Rect]) -> Rect {
  Rect {
    left: median(extents.map(rect => rect.left)),
    top: median(extents.map(rect => rect.top)),
    right: median(extents.map(rect => rect.right)),
    bottom: median(extents.map(rect => rect.bottom)),
  }
}
