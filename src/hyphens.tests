import ./typesetter { Pages }

test "a letter and any hyphen, and then a small letter, are pieces of one word" {
  stem = each("pro", "PRO", "(pro", "café", "cafe\u{301}", "λό", "mother-in", "x")
  hyphen = each("-", "\u{2010}", "\u{2011}", "\u{ad}")
  expect are_pieces("{stem}{hyphen}", each("vided", "é", "ﬂow", "γος", "order", "or,", "and."))
}

test "the first piece has to end in a letter and a hyphen" {
  first =
    each("pro", "-", "1914-", "them—", "them–", "pro--", "pro.-", "proʼ-", "\u{301}-", "pro-,")
  expect not are_pieces(first, "vided")
}

test "the second has to begin with a small letter, and not be just a conjunction" {
  expect not are_pieces("pre-", each("Saxon", "Élan", "1914", "(war", "ª", "河川", "and", "or"))
}

fn block_of(texts: [Str]) -> Block {
  var lines = List<Line>()
  for index, text in texts {
    var pages = Pages {}
    pages.put_line(0.0, 12.0 * F64(index), text)
    lines.push(Line(pages.words))
  }

  Block(lines)
}

test "a word is broken only at the end of a line, which may end its block" {
  parts = [block_of(["a short- term pro-", "vided", "by an un-"]), block_of(["even", "bank"])]
  places = [(0, 0), (0, 1), (0, 2), (1, 0), (1, 1)]
  expect places.filter(((block, line)) => begins_mid_word(parts, block, line)) == [(0, 1), (1, 0)]
}

test "no word is broken in a table's row, or between a row and other text" {
  text = block_of(["even un-", "even un-"])
  [row] = Block.of_table(text.lines, [0], text.rect).rows() else panic("it has one row")
  expect begins_mid_word([text, text], 1, each(0, 1))
  expect not begins_mid_word([text, row], 1, each(0, 1)) and not begins_mid_word([row, text], 1, 0)
}
