import ./typesetter { Pages }

// Blocks of two words and of three.
fn two_blocks() -> Passage {
  var pages = Pages {}
  pages.put_line(0.0, 0.0, "one two")
  pages.put_line(0.0, 50.0, "three four five")
  Passage(blocks.find(pages.words))
}

test "a word's block is found from its position" {
  expect two_blocks().block_at(each(0, 1)) == Span { start: 0, end: 2 }
  expect two_blocks().block_at(each(2, 4)) == Span { start: 2, end: 5 }
}

test "the check notices a word that's lost, and one that's there twice" {
  var passage = two_blocks()
  expect has_each_word_once(5, passage, []) and not has_each_word_once(6, passage, [])
  expect not has_each_word_once(5, passage, [Detour { role: :margin, passage, anchor: 0 }])
  passage.words[4].id = 0
  expect not has_each_word_once(5, passage, [])
}
