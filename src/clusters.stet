// Gathers things on a page into groups, by a rule about which neighbors belong together.
import graph { UnionFind }
import ./geometry { Rect }

// Whether each of the items is in just one of the groups, and they have nothing else.
pub spec fn is_grouping<T: Copy>(groups: [List<T>], items: [T]) -> Bool {
  every item: T {
    groups.sum(group => group.count_of(item)) == items.count_of(item)
  }
}

// A total can be added up group by group.
pub proof fn sum_by_group<T: Copy>(groups: [List<T>], items: [T], weight: fn(T) -> Int) {
  require is_grouping(groups, items)

  claim groups.sum(group => group.sum(weight)) == items.sum(weight)

  joined = groups.flat_map(group => group)
  prove every item: T { joined.count_of(item) == items.count_of(item) } by {
    count_by_group(groups, item)
  }

  sum_by_pieces(joined, groups, weight)
  permutation_sum(joined, items, weight)
}

proof fn count_by_group<T: Copy>(groups: [List<T>], item: T) {
  claim groups.flat_map(group => group).count_of(item) == groups.sum(group => group.count_of(item))
}

// Returns the groups that chains of linked pairs make, from the top of the page down. No group is
// empty. `are_linked` is given the higher item first, and is asked only about pairs that have at
// most `reach` of the higher one between them, so a long page costs little more than a short one
// for each item.
pub fn gather<T: Copy>(
  items: [T],
  rect_of: fn(T) -> Rect,
  reach: fn(T) -> F64,
  are_linked: fn(T, T) -> Bool,
) -> List<List<T>> {
  claim is_grouping(result, items)

  sorted = items.sorted_by(item => (rect_of(item).top, rect_of(item).left))
  var sets = UnionFind.new()
  for upper, item in sorted {
    lowest_top = rect_of(item).bottom + reach(item)
    for lower in upper + 1..sorted.size {
      if rect_of(sorted[lower]).top > lowest_top { break }
      if are_linked(item, sorted[lower]) { _ = sets.union(upper, lower) }
    }
  }

  labels = sets.labels(sorted.size)
  var groups = Map<Size, List<T>>()
  spec all = sorted
  for index, item in take sorted {
    invariant is_grouping(groups.values(), all[..index])

    groups.get_or_insert(labels[index], []).push(item)
  }

  groups.values()
}

// Returns the groups of items that are level with each other, from the top of the page down. No
// group is empty.
pub fn by_level<T: Copy>(items: [T], rect_of: fn(T) -> Rect) -> List<List<T>> {
  claim is_grouping(result, items)

  var groups = List<List<T>>(), shortest_in_group: Rect? = none
  sorted = items.sorted_by(each => rect_of(each).top)
  spec all = sorted
  for index, item in take sorted {
    invariant is_grouping(groups, all[..index])

    rect = rect_of(item)
    if shortest_in_group is some(shortest) and shortest.is_level_with(rect) {
      groups[groups.size - 1].push(item)
      if rect.height() < shortest.height() { shortest_in_group = rect }
    } else {
      groups.push([item])
      shortest_in_group = rect
    }
  }

  groups
}
