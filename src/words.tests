const header = "page,left,top,width,height,text\n"

fn complaint(contents: Str) -> Text {
  _ = parse(contents) catch e { return "{e}" }
  "accepted"
}

test "a row gives a word, its page and its rectangle" {
  rect = Rect { left: 72.0, top: 90.5, right: 102.0, bottom: 100.5 }
  expect parse("{header}3,72,90.5,30,10,\"well,\"")
    == [Word { id: 0, page: 3, rect, text: "well," }]
}

test "columns are found by name, and others are ignored" {
  words = parse("text,font,height,width,top,left,page\r\nriver,Times,10,30,90,72,1\r\n")
  expect words == parse("{header}1,72,90,30,10,river")
}

test "a row with blank text is left out" {
  words = parse("{header}1,0,0,5,10,a\n1,9,0,5,10,\u{a0}\n1,9,0,5,10,\n1,20,0,5,10,b")
  expect words.map(word => "{word.id}{word.text}") == ["0a", "1b"]
}

test "a bad number is refused, with its line and its column" {
  (row, column) = each(
    ("-1,0,0,5,10,a", "page"),
    ("1,NaN,0,5,10,a", "left"),
    ("1,0,1e300,5,10,a", "top"),
    ("1,0,0,-5,10,a", "width"),
    ("1,0,0,5,0,a", "height"),
    ("1,0,0,5,tall,a", "height"),
  )
  message = complaint("{header}1,0,0,5,10,fine\n{row}")
  expect message.contains("line 3") and message.contains(column)
}

test "a file with no words is refused" { expect parse(header) fails NoWords {} }
