// A reading, laid out for the student to move through.
import ./blocks { Block, in_blocks, in_lines, in_words }
import ./geometry { Rect }
import ./hyphens { Break, are_printed_or_joined, in_breaks, in_later_pieces, in_later_pieces_of }
import ./words { Word }

// Blocks that are read one after another. A word is known by its position in `words`, and `starts`
// has the position at which each block begins. A footnote or a sidebar is offered at each of
// `anchors`.
//
// A word that was joined has the id and the place of its first piece, and `breaks` has its later
// ones, in order. `outlines` has where each block is printed, whichever words it was left with.
pub type Passage {
  pub readonly words: List<Word>,
  pub readonly breaks: List<Break>,
  starts: List<Size>,
  outlines: List<Outline>,
  pub readonly anchors: Set<Size> = Set(),
}
  claim not @words.is_empty()
  claim every start in @starts { start <= @words.size }
  claim @starts.first() == 0
  claim every later in 0..@starts.size {
    every earlier in 0..later { @starts[earlier] <= @starts[later] }
  }

data Outline { page: Size, rect: Rect }

// Positions from `start` up to, but not including, `end`.
pub data Span { start: Size, end: Size }

pub fn Span.has(self, position: Int) -> Bool { @start <= position < @end }

// How many times the file's word with this id is there, whole or as a piece.
pub spec fn in_passage(passage: Passage, id: Size) -> Int {
  in_words(passage.words, id) + in_breaks(passage.breaks, id)
}

pub fn Passage.new(parts: [Block], joins_words: Bool = true) -> Passage {
  claim every id: Size { in_passage(result, id) == in_blocks(parts, id) }

  // Each piece that fits the rule is joined on, so it's never a word by itself, and no other is.
  claim every id: Size {
    in_breaks(result.breaks, id)
      == if joins_words { in_later_pieces(parts, parts.size, id) } else { 0 }
  }

  // A word that has nothing joined on is just as it's printed.
  claim are_printed_or_joined(result.words, result.breaks, parts)

  var words = List<Word>(), breaks = List<Break>(), starts = List<Size>()
  for index, block in parts {
    invariant every id: Size {
      in_words(words, id) + in_breaks(breaks, id) == in_blocks(parts[..index], id)
    }

    invariant every id: Size {
      in_breaks(breaks, id) == if joins_words { in_later_pieces(parts, index, id) } else { 0 }
    }

    invariant are_printed_or_joined(words, breaks, parts)

    for row, line in block.lines {
      invariant every id: Size {
        in_words(words, id) + in_breaks(breaks, id)
          == in_blocks(parts[..index], id) + in_lines(block.lines[..row], id)
      }

      invariant every id: Size {
        in_breaks(breaks, id)
          == if joins_words {
            in_later_pieces(parts, index, id) + in_later_pieces_of(parts, index, row, id)
          } else {
            0
          }
      }

      invariant are_printed_or_joined(words, breaks, parts)

      is_mid_word = joins_words and hyphens.begins_mid_word(parts, index, row)
      if is_mid_word { breaks.push(hyphens.join(edit words, line.words[0])) }
      if row == 0 { starts.push(words.size) }
      words.extend(line.words[Int(is_mid_word)..])
    }
  }

  if words.is_empty() { panic("a passage has no words") }
  outlines = parts.map(block => Outline { page: block.page(), rect: block.rect })
  Passage { words, breaks, starts, outlines }
}

// The block that this word is in.
pub fn Passage.block_at(self, word: Size) -> Span {
  require word < @words.size

  claim result.has(word) and result.end <= @words.size

  next = @starts.partition_point(start => start <= word)
  Span { start: @starts[next - 1], end: @starts.get(next) else @words.size }
}

// Blocks don't overlap, so a word is in only one.
pub proof fn is_in_one_block(passage: Passage, word: Size, other: Size) {
  require word < passage.words.size and passage.block_at(word).has(other)

  claim passage.block_at(other) == passage.block_at(word)
}

// The words that are on the same page as this one.
pub fn Passage.page_at(self, word: Size) -> Span {
  require word < @words.size

  claim result.has(word) and result.end <= @words.size

  var span = Span { start: word, end: word + 1 }
  page = @words[word].page
  while span.start > 0 and @words[span.start - 1].page == page { span.start -= 1 }
  while span.end < @words.size and @words[span.end].page == page { span.end += 1 }
  span
}

// The position of the first word on the page with this number.
pub fn Passage.start_of_page(self, page: Int) -> Size? {
  claim if result is some(word) { word < @words.size and @words[word].page == page }
  claim every earlier in 0..(result else @words.size) { @words[earlier].page != page }

  @words.find_where(word => word.page == page)
}

// The rectangle of each block on the page with this number.
pub fn Passage.blocks_on(self, page: Size) -> List<Rect> {
  start = @outlines.partition_point(each => each.page < page)
  end = @outlines.partition_point(each => each.page <= page)
  @outlines[start..end].map(each => each.rect)
}

pub table Role | title: Str {
  footnote     | "Footnote"
  sidebar      | "Sidebar"
  margin       | "Margin text"
}

// The student asks for margin text with a key of its own, so that it doesn't get in the way.
pub type Kind = note | margin_text

pub fn Role.kind(self) -> Kind {
  if self is :margin { :margin_text } else { :note }
}

// Text that continuous reading passes by. It's offered at the word of the main text that `anchor`
// is the position of.
pub data Detour { role: Role, passage: Passage, anchor: Size }

pub spec fn in_detours(detours: [Detour], id: Size) -> Int {
  detours.sum(detour => in_passage(detour.passage, id))
}

// A word that's in the detours only once isn't in two of them.
pub proof fn is_in_one_detour(detours: [Detour], index: Size, id: Size) {
  require index < detours.size and in_passage(detours[index].passage, id) >= 1
  require in_detours(detours, id) <= 1

  claim every other, detour in detours { other == index or in_passage(detour.passage, id) == 0 }
}

pub spec fn in_margin_text(detours: [Detour], id: Size) -> Int {
  detours.sum(detour => if detour.role is :margin { in_passage(detour.passage, id) } else { 0 })
}

// Whether they have each of the words from 0 up to `count` once between them, and no others.
pub spec fn hold_each_word_once(count: Int, main: Passage, detours: [Detour]) -> Bool {
  every id: Size {
    in_passage(main, id) + in_detours(detours, id) == Int(id < count)
  }
}

// The detours are in the order of their anchors. `usual_extent` is the area that the text of a
// typical page covers.
pub type Document {
  pub readonly main: Passage,
  pub readonly detours: List<Detour>,
  pub readonly usual_extent: Rect,
}
  claim every detour in @detours { detour.anchor < @main.words.size }
  claim every detour in @detours { detour.role is :margin or @main.anchors.has(detour.anchor) }
  // No word is there twice, so an id is enough to find one.
  claim every id: Size { in_passage(@main, id) + in_detours(@detours, id) <= 1 }

// `word_count` is how many words the file has.
pub fn Document.new(
  word_count: Size,
  take main: Passage,
  take detours: List<Detour>,
  usual_extent: Rect,
) -> Document {
  require every detour in detours { detour.anchor < main.words.size }
  proved require hold_each_word_once(word_count, main, detours)

  claim hold_each_word_once(word_count, result.main, result.detours)
  claim every id: Size {
    in_margin_text(result.detours, id) == in_margin_text(old detours, id)
  }

  if not has_each_word_once(word_count, main, detours) {
    panic("the layout lost or repeated a word")
  }

  detours.sort_by(detour => detour.anchor)
  main.anchors = Set.of(detours.filter_map(detour => if detour.role.kind() is :note {
    detour.anchor
  } else {
    none
  }))

  Document { main, detours, usual_extent }
}

// The positions in `detours` of those that are offered on the same page as this word of the main
// text, or begin on it. A note's reference may be in a joined word that began on the page before.
pub fn Document.detours_near(self, word: Size, kind: Kind) -> List<Size> {
  require word < @main.words.size

  claim every index in result {
    index < @detours.size and @detours[index].role.kind() == kind
  }

  claim every i in 0..result.size {
    every j in 0..i { result[j] < result[i] }
  }

  claim every index, detour in @detours {
    if detour.anchor == word and detour.role.kind() == kind { result.has(index) }
  }

  page = @main.page_at(word)
  var found = List<Size>()
  for index, detour in @detours {
    is_near = page.has(detour.anchor) or detour.passage.words[0].page == @main.words[word].page
    if detour.role.kind() == kind and is_near { found.push(index) }
  }

  found
}

fn has_each_word_once(word_count: Size, main: Passage, detours: [Detour]) -> Bool {
  // So the check in `Document.new` never stops the program.
  claim if hold_each_word_once(word_count, main, detours) { result }

  ids = main.ids() + detours.flat_map(detour => detour.passage.ids())
  expected = List.filled_by(word_count, id => Size(id))
  prove every id: Size {
    ids.count_of(id) == in_passage(main, id) + in_detours(detours, id)
  }

  prove every id: Size { expected.count_of(id) == Int(id < word_count) }

  prove if hold_each_word_once(word_count, main, detours) { is_permutation(ids, expected) }

  ids.sorted() == expected
}

fn Passage.ids(self) -> List<Size> {
  claim every id: Size { result.count_of(id) == in_passage(self, id) }

  @words.map(word => word.id) + @breaks.map(each => each.id)
}
