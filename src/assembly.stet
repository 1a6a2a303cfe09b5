// Makes one document of the pages' layouts, and finds each detour's anchor in its main text.
import ./blocks { in_blocks, in_lines }
import ./document {
  Detour, Document, Passage, hold_each_word_once, in_detours, in_margin_text, in_passage,
}
import ./geometry { Rect }
import ./page_layout { PageLayout, in_asides, in_layouts, in_margins, in_role }

pub fn assemble(word_count: Size, pages: [PageLayout], sheet: Rect) -> Document {
  proved require every id: Size { in_layouts(pages, id) == Int(id < word_count) }

  claim hold_each_word_once(word_count, result.main, result.detours)

  claim every id: Size { in_margin_text(result.detours, id) == in_margins(pages, id) }

  claim every id: Size {
    in_detours(result.detours, id) == pages.sum(page => in_asides(page.asides, id))
  }

  main = Passage(pages.flat_map(page => page.main))
  prove every id: Size {
    in_passage(main, id) == pages.sum(page => in_blocks(page.main, id))
  } by {
    blocks.sum_of_joined(pages, page => page.main, block => in_lines(block.lines, id))
  }

  joined_to = Map.of(main.breaks, each => (each.id, each.word))
  var detours = List<Detour>(), page_start = 0
  for index, page in pages {
    invariant every id: Size {
      in_detours(detours, id) == pages[..index].sum(done => in_asides(done.asides, id))
    }

    invariant every id: Size {
      in_margin_text(detours, id) == in_margins(pages[..index], id)
    }

    var ids = page.main.flat_map(block => block.words().map(word => word.id))
    ids.retain(id => not joined_to.has(id))
    spec before = detours
    for at, aside in page.asides {
      invariant every id: Size {
        in_detours(detours, id) == in_detours(before, id) + in_asides(page.asides[..at], id)
      }

      invariant every id: Size {
        in_margin_text(detours, id)
          == in_margin_text(before, id) + in_role(page.asides[..at], :margin, id)
      }

      anchor = if aside.anchor_id is some(id) {
        joined_to.get(id)
          else (page_start + (ids.find(id) else panic("an anchor is in its page's main text")))
      } else if ids.is_empty() and page_start > 0 {
        // The page has no main text, so this is offered at the end of the one before.
        page_start - 1
      } else {
        page_start
      }

      passage = Passage(aside.blocks, joins_words: aside.role is not :margin)
      detours.push(Detour { role: aside.role, passage, anchor })
    }

    page_start += ids.size
  }

  prove every id: Size {
    in_layouts(pages, id)
      == pages.sum(page => in_blocks(page.main, id)) + pages.sum(page => in_asides(page.asides, id))
  }

  Document(word_count, main, detours, sheet)
}
