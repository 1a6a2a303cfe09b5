import ./blocks { Block, Line }
import ./document { Passage }
import ./typesetter { Pages }

fn words_of(text: Str) -> List<Word> {
  var pages = Pages {}
  for word in text.words() { pages.put_word(0.0, 0.0, word) }
  pages.words
}

fn found_in(text: Str, typed: Str) -> List<Size> {
  sought = Sought.of(typed) else return []
  find(words_of(text), [], sought)
}

test "case and accents are ignored, and a ligature counts as its letters" {
  (one, other) = each(
    ("Rhône", "RHONE"),
    ("Rho\u{302}ne", "rhóne"),
    ("ﬂood", "Flood"),
    ("oﬃce", "office"),
    ("Œuvre", "oeuvre"),
    ("encyclopædia", "encyclopaedia"),
    ("Straße", "STRASSE"),
    ("Łódź", "lodz"),
    ("Søren", "soren"),
    ("IŞIK", "ışık"),
    ("İzmir", "izmir"),
    ("λόγος", "ΛΟΓΟΣ"),
    ("Việt", "viet"),
    ("河川", "河川"),
  )
  expect found_in("a {one}", other) == [1] and found_in("a {other}", one) == [1]
}

test "any run of other characters is one space, or nothing at the ends of what's typed" {
  expect found_in("the bend.¹ — “Sand” is", each("bend sand", " (bend, -sand!) ", "bend²sand"))
    == [1]
  expect found_in(each("RIVER’S", "riverʼs", "river s"), "river's") == [0]
  expect found_in("bend.¹ Sand", each("bend 1", "1", "bendsand", "?!", " ", "\u{301}")).is_empty()
  expect found_in("in 1½ or 1994", "1") == [1, 3]
}

test "a match begins at a word or after a space, ends anywhere, and is one for a word" {
  expect found_in("Rivers driver mid-river — (river) river/river", "river") == [0, 2, 4, 5]
  expect found_in("the meander theme", "theme") == [2]
  expect found_in("a a a", "a a") == [0, 1]
}

test "a word that ends in a hyphen also matches joined to the next" {
  hyphen = each("-", "\u{2010}", "\u{2011}", "\u{ad}")
  expect found_in("is pro{hyphen} vided by", each("provided", "pro-vided", "provided by")) == [1]
  expect found_in("is pro{hyphen} vided by", "vided") == [2]
  expect found_in("mid{hyphen} riv{hyphen} er", "mid-river") == [0]
  expect found_in(each("pro-vided", "pro - vided", "pro— vided", "pro- (vided"), "provided")
    .is_empty()
}

test "a phrase of any length is found among near misses" {
  count = each(1..100)
  text = "{"a- ".repeat(120)}b"
  expect found_in(text, "{each("a", "a ").repeat(count)}b") == [120 - count]
  expect found_in(text, "{"a ".repeat(count)}c").is_empty()
  expect found_in(text, "a".repeat(count)).size == 121 - count
}

// The rest is a slow model of the rules, on an alphabet that's small enough for many matches.
table Mark | printed: Str | plain: Str {
  a        | "a"          | "a"
  big_a    | "Á"          | "a"
  f        | "f"          | "f"
  ligature | "ﬀ"          | "ff"
  digit    | "1"          | "1"
  raised   | "¹"          | " "
  stop     | "."          | " "
  hyphen   | "-"          | " "
}

type Marks = List<Mark> where 1 <= it.size <= 4
type Sentence = List<Marks> where it.size <= 6

// Each way to read the words one after another, with their hyphens joined or not.
fn ways_to_read(words: [Marks]) -> List<Text> {
  word = words.first() else return [""]
  plain = word.map(mark => mark.plain).join("")
  var ways = List<Text>()
  for rest in ways_to_read(words[1..]) {
    ways.push("{plain} {rest}")
    if word.last() == some(:hyphen) { ways.push("{plain[..plain.size - 1]}{rest}") }
  }

  ways
}

fn squeezed(text: Str) -> Text { text.words().list().join(" ") }

fn model(words: [Marks], typed: [Mark]) -> List<Size> {
  sought = squeezed(typed.map(mark => mark.plain).join(""))
  var found = List<Size>()
  for index, word in words {
    own = word.map(mark => mark.plain).join("")
    for at in 0..own.size {
      if sought.is_empty() or own[at] == ' ' or (at > 0 and own[at - 1] != ' ') { continue }
      if ways_to_read(words[index..]).any(way => squeezed(way[at..]).starts_with(sought)) {
        found.push_unique(index)
      }
    }
  }

  found
}

fn printed(marks: [Mark]) -> Text { marks.map(mark => mark.printed).join("") }

test "it finds what the model does" (words: Sentence, typed: Marks) {
  text = words.map(word => printed(word)).join(" ")

  // Text that's copied from the words matches far more often, with or without their hyphens.
  run = words.flat_map(word => word)
  for sought in [typed, run, run.filter(mark => mark is not :hyphen), run.last_items(3)] {
    expect found_in(text, printed(sought)) == model(words, sought)
  }
}

test "it finds the same once broken words are joined, at the words that they're pieces of" (
  stems: Sentence,
  typed: Marks,
) {
  if stems.is_empty() { return }

  // Each word is a line, and most end in a hyphen.
  words = stems.map(stem => Marks.of(stem + [Mark.hyphen]) else stem)
  lines = words_of(words.map(word => printed(word)).join(" ")).map(word => Line([word]))
  passage = Passage([Block(lines)])
  run = words.flat_map(word => word)
  for marks in [typed, run, run.filter(mark => mark is not :hyphen), run.last_items(3)] {
    sought = Sought.of(printed(marks)) else continue
    var expected = model(words, marks).map(id => passage.words.count(word => word.id <= id) - 1)
    expected.dedup()
    expect find(passage.words, passage.breaks, sought).map(word => Int(word)) == expected
  }
}

test "any word is found by its own text, if that has a letter" (text: Text) {
  var pages = Pages {}
  pages.put_word(0.0, 0.0, "x{text}")
  expect find(pages.words, [], Sought.of("x{text}") else panic("it has a letter")) == [0]
}
