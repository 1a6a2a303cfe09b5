// What the proof that no word is lost or repeated is stated in. Each step of the layout claims that
// a word is in what it returns as many times as it was in what it was given.
part of blocks

// How many times the word with this id is there.
pub spec fn in_words(words: [Word], id: Size) -> Int {
  claim result >= 0

  words.sum(word => Int(word.id == id))
}

pub spec fn in_lines(lines: [Line], id: Size) -> Int {
  claim result >= 0

  lines.sum(line => in_words(line.words, id))
}

spec fn in_rows(rows: [List<Line>], id: Size) -> Int { rows.sum(row => in_lines(row, id)) }

pub spec fn in_blocks(blocks: [Block], id: Size) -> Int {
  claim result >= 0

  blocks.sum(block => in_lines(block.lines, id))
}

pub spec fn in_stacks(stacks: [List<Block>], id: Size) -> Int {
  stacks.sum(stack => in_blocks(stack, id))
}

pub spec fn in_cells(cells: [Cell], id: Size) -> Int {
  claim result >= 0

  cells.sum(cell => in_words(cell.words, id))
}

// Whether their ids are those from 0 up to `count`, each once.
pub spec fn has_each_id_once(words: [Word], count: Int) -> Bool {
  every id: Size { in_words(words, id) == Int(id < count) }
}

// A total over joined lists is the sum of their totals.
pub proof fn sum_of_joined<T: Copy, U: Copy>(
  items: [T],
  list_of: fn(T) -> List<U>,
  weight: fn(U) -> Int,
) {
  claim items.flat_map(list_of).sum(weight) == items.sum(item => list_of(item).sum(weight))
}

proof fn grouped_words(groups: [List<Word>], words: [Word]) {
  require clusters.is_grouping(groups, words)

  claim every id: Size {
    groups.sum(group => in_words(group, id)) == in_words(words, id)
  } by {
    clusters.sum_by_group(groups, words, word => Int(word.id == id))
  }
}

proof fn grouped_lines(groups: [List<Line>], lines: [Line]) {
  require clusters.is_grouping(groups, lines)

  claim every id: Size { in_rows(groups, id) == in_lines(lines, id) } by {
    clusters.sum_by_group(groups, lines, line => in_words(line.words, id))
  }
}

proof fn grouped_blocks(groups: [List<Block>], blocks: [Block]) {
  require clusters.is_grouping(groups, blocks)

  claim every id: Size { in_stacks(groups, id) == in_blocks(blocks, id) } by {
    clusters.sum_by_group(groups, blocks, block => in_lines(block.lines, id))
  }
}
