// Finds the text that's repeated in the same margin on most pages, or on most of the even or the
// odd ones, such as a running head or the page's number.
part margin_rule, sightings

import ./blocks { Block, extent }
import ./geometry { Rect, median }
import ./measures { margin_depth }

// How far, in sizes of the body's type, a repeat may be from where it usually is, as in a scan.
const drift = 3.0

pub data Page { number: Size, blocks: List<Block> }

// Positions in the list of pages, and in that page's blocks.
pub data BlockId { page: Size, block: Size }

// The pages that text may be repeated on. It has to be on more than half of them, and on at least
// `least_repeats`.
table Series | least_repeats: Int {
  every_page | 2
  even_pages | 3
  odd_pages  | 3
}

fn Series.has(self, page: Page) -> Bool {
  match self {
    :every_page => true
    :even_pages => page.number % 2 == 0
    :odd_pages => page.number % 2 == 1
  }
}

pub fn find_repeated(pages: [Page], body_size: F64) -> Set<BlockId> {
  spec seen = sightings_in(pages, body_size)

  // Text that's in the same margin on most pages is found, and nothing else is.
  claim every sighting in seen {
    every series: Series {
      if is_running(alike(seen, sighting.pattern), pages, series, body_size) {
        result.has(sighting.id)
      }
    }
  }

  claim every id in result {
    any sighting in seen {
      sighting.id == id and is_repeat(sighting, alike(seen, sighting.pattern), pages, body_size)
    }
  }

  // A reading of one page loses nothing to its margins.
  claim if pages.size <= 1 { result.size == 0 }

  groups = by_pattern(sightings_in(pages, body_size))
  var repeated = Set<BlockId>()
  for done, series in Series.all {
    invariant every id in repeated { is_found_in(groups, id, pages, body_size) }
    invariant every earlier in Series.all[..done] {
      has_running(repeated, groups, pages, earlier, body_size)
    }

    add_repeats(edit repeated, groups, pages, series, body_size)
  }

  prove every series: Series { has_running(repeated, groups, pages, series, body_size) } by {
    cases series
  }

  prove if pages.size <= 1 {
    every id in repeated { id.page < 0 }
  }

  prove repeated.size == 0 or repeated.has(repeated.keys()[0])
  repeated
}

fn by_pattern(sightings: [Sighting]) -> List<List<Sighting>> {
  claim every sighting in sightings {
    any group in result {
      identical(group, alike(sightings, sighting.pattern))
        and any each in group { identical(each, sighting) }
    }
  }

  claim every group in result {
    every each in group {
      identical(group, alike(sightings, each.pattern))
        and any sighting in sightings { identical(each, sighting) }
    }
  }

  sightings.group_by(sighting => sighting.pattern).values()
}

fn add_repeats(
  edit repeated: Set<BlockId>,
  groups: [List<Sighting>],
  pages: [Page],
  series: Series,
  body_size: F64,
) {
  claim every id in old repeated { repeated.has(id) }
  claim every id in repeated {
    (old repeated).has(id) or is_found_in(groups, id, pages, body_size)
  }

  claim has_running(repeated, groups, pages, series, body_size)

  total = pages.count(page => series.has(page))
  for group in groups {
    found = repeats_in(group, pages, series, total, body_size)
    repeated.extend(found.map(sighting => sighting.id))
  }
}

// `group` has all the sightings of one pattern, and `total` is how many pages the series has.
fn repeats_in(
  group: [Sighting],
  pages: [Page],
  series: Series,
  total: Size,
  body_size: F64,
) -> List<Sighting> {
  proved require total == pages.count(page => series.has(page))

  claim if is_running(group, pages, series, body_size) { identical(result, group) }
  claim every sighting in result {
    is_repeat(sighting, group, pages, body_size) and any each in group { identical(each, sighting) }
  }

  in_series = group.filter(sighting => series.has(pages[sighting.id.page]))
  proof one_page_each(group, pages, series)
  if 2 * in_series.size <= total { return [] }

  usual_depth = median(in_series.map(sighting => sighting.depth))
  in_place = group.filter(sighting => (sighting.depth - usual_depth).abs() <= drift * body_size)
  prove identical(in_place, near(group, usual_depth, body_size))
  prove any usual in group { identical(usual.depth, usual_depth) }
  prove if is_running(group, pages, series, body_size) { identical(in_place, group) }
  count = count_pages(in_place, pages, series)
  if count >= series.least_repeats and 2 * count > total { in_place } else { [] }
}

fn count_pages(group: [Sighting], pages: [Page], series: Series) -> Int {
  claim result == pages_with(group, pages, series)

  seen_on = Set.of(group.map(sighting => sighting.id.page))
  var count = 0
  for index, page in pages {
    invariant count
      == range_list(0, index).count(done => series.has(pages[done]) and is_seen_on(group, done))

    if series.has(page) and seen_on.has(index) { count += 1 }
  }

  count
}
