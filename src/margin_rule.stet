// The terms in which the claims say what repeated text is. The program doesn't call them. A *group*
// is all the sightings of one pattern.
part of margins

// The rule, in the words of README.md: more than half of the pages and at least two, or more than
// half of the even or the odd ones and at least three.
spec fn is_on_most_pages(group: [Sighting], pages: [Page], series: Series) -> Bool {
  count = pages_with(group, pages, series)
  2 * count > pages.count(page => series.has(page))
    and count >= if series is :every_page { 2 } else { 3 }
}

spec fn pages_with(group: [Sighting], pages: [Page], series: Series) -> Int {
  range_list(0, pages.size).count(index => series.has(pages[index]) and is_seen_on(group, index))
}

spec fn is_seen_on(group: [Sighting], page: Int) -> Bool {
  any sighting in group { sighting.id.page == page }
}

spec fn alike(sightings: [Sighting], pattern: Pattern) -> List<Sighting> {
  sightings.filter(other => other.pattern == pattern)
}

spec fn near(group: [Sighting], depth: F64, body_size: F64) -> List<Sighting> {
  group.filter(other => (other.depth - depth).abs() <= drift * body_size)
}

// Whether it's at a place where the group is on most pages.
spec fn is_repeat(sighting: Sighting, group: [Sighting], pages: [Page], body_size: F64) -> Bool {
  opaque

  any usual in group {
    (sighting.depth - usual.depth).abs() <= drift * body_size and any series: Series {
      is_on_most_pages(near(group, usual.depth, body_size), pages, series)
    }
  }
}

// Whether the group is on most pages, and always in about the same place.
spec fn is_running(group: [Sighting], pages: [Page], series: Series, body_size: F64) -> Bool {
  opaque

  is_on_most_pages(group, pages, series) and every a in group {
    every b in group { (a.depth - b.depth).abs() <= drift * body_size }
  }
}

spec fn is_found_in(groups: [List<Sighting>], id: BlockId, pages: [Page], body_size: F64) -> Bool {
  any group in groups {
    any sighting in group {
      sighting.id == id and is_repeat(sighting, group, pages, body_size)
    }
  }
}

// Whether `repeated` has all of each group that runs through this series.
spec fn has_running(
  repeated: Set<BlockId>,
  groups: [List<Sighting>],
  pages: [Page],
  series: Series,
  body_size: F64,
) -> Bool {
  every group in groups {
    if is_running(group, pages, series, body_size) {
      every sighting in group { repeated.has(sighting.id) }
    }
  }
}

// A sighting is on only one page, so too few of them can't be on most.
proof fn one_page_each(group: [Sighting], pages: [Page], series: Series) {
  claim pages_with(group, pages, series)
    <= group.count(sighting => pages.get(sighting.id.page) is some(page) and series.has(page))

  if group.last() is some(last) {
    rest = group[..group.size - 1]
    one_page_each(rest, pages, series)

    if last.id.page < pages.size {
      count_differs_at(
        range_list(0, pages.size),
        last.id.page,
        index => series.has(pages[index]) and is_seen_on(group, index),
        index => series.has(pages[index]) and is_seen_on(rest, index),
      )
    }
  }
}
