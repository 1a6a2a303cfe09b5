// Gathers things on a page into groups, by a rule about which neighbors belong together.
import graph { UnionFind }
import ./geometry { Rect }

// Returns the groups that chains of linked pairs make, from the top of the page down. No group is
// empty. `are_linked` is given the higher item first, and is asked only about pairs that have at
// most `reach` of the higher one between them, so a long page costs little more than a short one
// for each item.
pub fn gather<T: Copy>(
  items: [T],
  rect_of: fn(T) -> Rect,
  reach: fn(T) -> F64,
  are_linked: fn(T, T) -> Bool,
) -> List<List<T>> {
  sorted = items.sorted_by(item => (rect_of(item).top, rect_of(item).left))
  var sets = UnionFind.new()
  for upper, item in sorted {
    lowest_top = rect_of(item).bottom + reach(item)
    for lower in upper + 1..sorted.size {
      if rect_of(sorted[lower]).top > lowest_top { break }
      if are_linked(item, sorted[lower]) { _ = sets.union(upper, lower) }
    }
  }

  labels = sets.labels(sorted.size)
  var groups = Map<Size, List<T>>()
  for index, item in take sorted { groups.get_or_insert(labels[index], []).push(item) }
  groups.values()
}
