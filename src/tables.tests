import random
import ./layout
import ./prose
import ./readings { detours_of, ids_by_block, reading_of, summary_by_block }
import ./typesetter { Pages, Type, summary }

test "a table between two paragraphs is read where it stands, row by row" {
  var pages = Pages {}
  pages.put_column(72.0, 288.0, 76.0, 4, "L")
  pages.put_measured(136.0, "Group 96-122, Before 170-197, After 230-251")
  pages.put_measured(148.0, "Urban 96-121, 4.1 170-183, 5.0 230-243")
  pages.put_measured(160.0, "Rural 96-118, 3.2 170-183, 3.9 230-243")
  pages.put_column(72.0, 288.0, 184.0, 4, "M")
  pages.put_column(306.0, 522.0, 76.0, 13, "R")
  expect reading_of(pages)
    == "La Lb Lc Ld | Group Before After | Urban 4.1 5.0 | Rural 3.2 3.9 | Ma Mb Mc Md | "
      + "Ra Rb Rc Rd Re Rf Rg Rh Ri Rj Rk Rl Rm"
}

test "a table at the top of a column may have a caption and an empty cell" {
  var pages = Pages {}
  pages.put_column(72.0, 288.0, 76.0, 10, "L")
  pages.put_measured(76.0, "Table 380-403, 1: 406-414, Costs 417-440")
  pages.put_measured(100.0, "Old 436-452, New 490-509")
  pages.put_measured(112.0, "Accommodation 320-386, costs 389-410, 120 437-452, 95 499-509")
  pages.put_measured(124.0, "Food 320-341, 7 504-509")
  pages.put_column(306.0, 522.0, 148.0, 4, "R")
  expect reading_of(pages)
    == "La Lb Lc Ld Le Lf Lg Lh Li Lj | Table 1: Costs | Old New | Accommodation costs 120 95 | "
      + "Food 7 | Ra Rb Rc Rd"
}

test "a caption above a table or below it is a block of its own, and changes none of the rows" {
  var pages = Pages {}
  pages.put_column(72.0, 288.0, 76.0, 3, "L")
  (top, caption) = each((124.0, "Costs 72-100"), (136.0, "Costs 72-180"), (136.0, "Costs 72-80"))
  pages.put_measured(top, caption)
  pages.put_measured(148.0, "Old 170-190, New 240-260")
  pages.put_measured(160.0, "Food 96-119, fresh 170-192, 7 240-245")
  pages.put_measured(172.0, "fruit 170-190")
  pages.put_measured(184.0, "Rent 96-119, flat 170-185, 9 240-245")
  pages.put_measured(200.0, "Source 180-250")
  pages.put_column(72.0, 288.0, 230.0, 2, "M")
  expect reading_of(pages)
    == "La Lb Lc | Costs | Old New | Food fresh 7 fruit | Rent flat 9 | Source | Ma Mb"
}

test "at most one strip of a table is wider than eight times the size of the type" {
  var pages = Pages {}
  (right, expected) = each((251.0, "Aa Ba | Ab Bb | Ac Bc"), (252.0, "Aa Ab Ac | Ba Bb Bc"))
  pages.put_column(72.0, 252.0, 76.0, 4, "W")
  pages.put_column(72.0, 153.0, 136.0, 3, "A")
  pages.put_column(171.0, right, 136.0, 3, "B")
  expect reading_of(pages) == "Wa Wb Wc Wd | {expected}"
}

test "each speaker is read with what they say" {
  var pages = Pages {}
  pages.put_column(72.0, 432.0, 76.0, 4, "L")
  pages.put_measured(136.0, "Interviewer: 72-121, Why? 132-156")
  pages.put_measured(148.0, "Anna: 72-96")
  pages.put_column(132.0, 432.0, 148.0, 3, "A")
  pages.put_measured(184.0, "Interviewer: 72-121, Thanks. 132-164")
  pages.put_column(72.0, 432.0, 208.0, 4, "M")
  expect reading_of(pages)
    == "La Lb Lc Ld | Interviewer: Why? | Anna: Aa Ab Ac | Interviewer: Thanks. | Ma Mb Mc Md"
}

test "so they are on pages that have nothing but the interview" {
  var pages = Pages {}
  for page in 1..=2 {
    pages.page = page
    pages.put_measured(76.0, "Interviewer: 72-121")
    pages.put_column(132.0, 432.0, 76.0, 2, "Q".repeat(page))
    pages.put_measured(112.0, "Anna: 72-96")
    pages.put_column(132.0, 432.0, 112.0, 2, "A".repeat(page))
  }

  expect summary_by_block(layout.analyze(pages.words))
    == "Interviewer: Qa Qb | Anna: Aa Ab | Interviewer: QQa QQb | Anna: AAa AAb"
}

test "short lines in one column don't make a table with the column beside them" {
  var pages = Pages {}
  pages.put_column(72.0, 522.0, 76.0, 3, "W")
  pages.put_column(72.0, 288.0, 130.0, 8, "L")
  pages.put_measured(130.0, "sand 306-325")
  pages.put_measured(142.0, "silt 306-319")
  pages.put_measured(154.0, "clay 306-323")
  pages.put_column(306.0, 522.0, 166.0, 5, "R")
  expect reading_of(pages) == "Wa Wb Wc | La Lb Lc Ld Le Lf Lg Lh | sand silt clay Ra Rb Rc Rd Re"
}

test "nor does a table, where the lines of the two columns aren't level further down" {
  var pages = Pages {}
  pages.put_column(72.0, 522.0, 76.0, 3, "W")
  pages.put_column(72.0, 288.0, 130.0, 3, "L")
  pages.put_column(72.0, 288.0, 184.0, 3, "M")
  pages.put_column(306.0, 330.0, 130.0, 3, "A")
  pages.put_column(400.0, 420.0, 130.0, 3, "B")
  pages.put_column(306.0, 522.0, 178.0, 4, "R")
  expect reading_of(pages) == "Wa Wb Wc | La Lb Lc | Ma Mb Mc | Aa Ba | Ab Bb | Ac Bc | Ra Rb Rc Rd"
}

test "a sidebar outside its column's edges isn't a strip of a table" {
  var pages = Pages {}
  pages.put_column(72.0, 372.0, 76.0, 8, "L")
  pages.put_column(390.0, 450.0, 100.0, 3, "S")
  reading = layout.analyze(pages.words)
  expect summary_by_block(reading) == "La Lb Lc Ld Le Lf Lg Lh"
  expect detours_of(reading) == ["sidebar Sa Sb Sc @Lh"]
}

test "nor is it if a title or an abstract runs across them both" {
  var pages = Pages {}
  (lines, size) = each((2, 14.0), (3, 10.0))
  pages.put_column(72.0, 450.0, 30.0, lines, "W", size)
  (text_left, sidebar_left) = each((72.0, 390.0), (150.0, 72.0))
  pages.put_column(text_left, text_left + 300.0, 76.0, 8, "L")
  pages.put_column(sidebar_left, sidebar_left + 60.0, each(76.0, 100.0, 105.0), 3, "S")
  expect detours_of(layout.analyze(pages.words)) == ["sidebar Sa Sb Sc @Lh"]
}

test "one table's long labels don't make a sidebar of another's figures" {
  var pages = Pages {}
  pages.put_column(72.0, 432.0, 76.0, 2, "L")
  for top in [112.0, 200.0] {
    pages.put_column(72.0, 372.0, top, 4, "A")
    pages.put_column(400.0, 432.0, top, 4, "B")
  }

  expect reading_of(pages) == "La Lb" + " | Aa Ba | Ab Bb | Ac Bc | Ad Bd".repeat(2)
}

test "quick turns aren't a sidebar, however long the last one is" {
  var pages = Pages {}
  pages.put_column(72.0, 432.0, 76.0, 2, "L")
  pages.put_column(72.0, 96.0, 112.0, 3, "N")
  pages.put_column(132.0, 170.0, 112.0, 1, "A")
  pages.put_column(132.0, each(170.0, 420.0), 124.0, 1, "B")
  pages.put_column(132.0, 432.0, 136.0, 6, "C")
  expect reading_of(pages) == "La Lb | Na Aa | Nb Ba | Nc Ca Cb Cc Cd Ce Cf"
}

test "a sidebar in another size of type than the text beside it isn't a strip of a table" {
  var pages = Pages {}
  pages.put_column(72.0, 372.0, 76.0, 3, "L")
  pages.put_column(72.0, 282.0, 112.0, 5, "M")
  pages.put_column(302.0, 372.0, 124.0, 3, "S", each(8.0, 9.0))
  pages.put_column(72.0, 372.0, 172.0, 3, "N")
  reading = layout.analyze(pages.words)
  expect summary_by_block(reading) == "La Lb Lc Ma Mb Mc Md Me Na Nb Nc"
  expect detours_of(reading) == ["sidebar Sa Sb Sc @Nc"]
}

test "in the same size, and within the column's edges, it fits the rule" {
  var pages = Pages {}
  pages.put_column(72.0, 372.0, 76.0, 3, "L")
  pages.put_column(72.0, 282.0, 112.0, 5, "M")
  pages.put_column(302.0, 372.0, 112.0, 3, "S")
  pages.put_column(72.0, 372.0, 172.0, 3, "N")
  expect reading_of(pages) == "La Lb Lc | Ma Sa | Mb Sb | Mc Sc | Md | Me | Na Nb Nc"
}

test "footnotes with hanging numbers aren't a table" {
  var pages = Pages {}
  pages.put_column(72.0, 372.0, 76.0, 8, "L")
  pages.put_measured(190.0, "1 72-76, Okafor. 90-120", 8.0)
  pages.put_measured(200.0, "2 72-76, Lind. 90-120", 8.0)
  pages.put_measured(210.0, "3 72-76, Zhao. 90-120", 8.0)
  reading = layout.analyze(pages.words)
  expect summary_by_block(reading) == "La Lb Lc Ld Le Lf Lg Lh"
  expect detours_of(reading)
    == ["footnote 1 Okafor. @Lh", "footnote 2 Lind. @Lh", "footnote 3 Zhao. @Lh"]
}

test "speech may end past a ragged paragraph, though two of its lines end together" {
  var pages = Pages {}
  pages.put_column(72.0, 420.0, 76.0, 2, "L")
  pages.put_measured(100.0, "end. 72-90")
  pages.put_column(72.0, 110.0, 124.0, 3, "N")
  pages.put_column(132.0, 432.0, 124.0, 3, "A")
  expect reading_of(pages) == "La Lb end. | Na Aa | Nb Ab | Nc Ac"
}

test "figures at a column's edge aren't the marks of a list in the next column" {
  var pages = Pages {}
  pages.put_column(72.0, 288.0, 76.0, 3, "L")
  pages.put_measured(130.0, "Urban 72-97, 41 250-260, 50 278-288")
  pages.put_measured(148.0, "Rural 72-94, 32 250-260, 39 278-288")
  pages.put_measured(166.0, "All 72-85, 73 250-260, 89 278-288")
  pages.put_column(306.0, 522.0, 76.0, 10, "R")
  expect reading_of(pages)
    == "La Lb Lc | Urban 41 50 | Rural 32 39 | All 73 89 | Ra Rb Rc Rd Re Rf Rg Rh Ri Rj"
}

test "labels that look like a list's marks don't break up a table" {
  var pages = Pages {}
  pages.put_column(72.0, 288.0, 76.0, 6, "L")
  for row, label in ["Age 72-88", "None 72-94", "5 72-77", "10 72-82", "100 72-87", "All 72-85"] {
    pages.put_measured(170.0 + 20.0 * F64(row), "{label}, word 106-130")
  }

  expect reading_of(pages)
    == "La Lb Lc Ld Le Lf | Age word | None word | 5 word | 10 word | 100 word | All word"
}

test "labels that are in the same margin on every page are read with their rows" {
  var pages = Pages {}
  for page in 1..=3 {
    pages.page = page
    pages.put_measured(40.0, "Rivers 200-240")
    pages.put_column(72.0, 110.0, 60.0, 3, "A")
    pages.put_column(200.0, 240.0, 60.0, 3, "B".repeat(page))
    pages.put_column(72.0, 372.0, 120.0, 26, "L")
  }

  reading = layout.analyze(pages.words)
  expect summary_by_block(reading).contains("Lz | Aa BBa | Ab BBb | Ac BBc | La")
  expect reading.detours.map(detour => summary(detour.passage.words))
    == ["Rivers", "Rivers", "Rivers"]
}

test "a table in small type at the foot of a column is main text, and its note is a footnote" {
  var pages = Pages {}
  pages.put_column(72.0, 372.0, 76.0, 26, "L")
  pages.put_measured(400.0, "1 72-76, Urban 90-120, 4.1 200-212", 8.0)
  pages.put_measured(410.0, "2 72-76, Rural* 90-120, 3.2 200-212", 8.0)
  pages.put_measured(420.0, "3 72-76, All 90-102, 3.9 200-212", 8.0)
  pages.put_measured(438.0, "* 72-76, Guessed. 80-120", 8.0)
  reading = layout.analyze(pages.words)
  expect summary_by_block(reading).ends_with("Lz | 1 Urban 4.1 | 2 Rural* 3.2 | 3 All 3.9")
  expect detours_of(reading) == ["footnote * Guessed. @Rural*"]
}

test "a list with bare numbers isn't a table, though an item has a wide space in it" {
  var pages = Pages {}
  pages.put_column(72.0, 288.0, 76.0, 3, "L")
  pages.put_measured(124.0, "1 72-77, sand. 96-150, Fine 162-200")
  pages.put_measured(136.0, "2 72-77, silt 96-180")
  pages.put_measured(148.0, "3 72-77, clay 96-180")
  expect reading_of(pages) == "La Lb Lc | 1 sand. Fine 2 silt 3 clay"
}

test "stretched lines of speech are neither strips nor columns" {
  var pages = Pages {}
  pages.put_column(72.0, 244.0, 76.0, 3, "L")
  pages.put_measured(112.0, "end. 72-90")
  pages.put_measured(148.0, "JM: 72-90, other 141-166, additional 196-244")
  pages.put_measured(160.0, "terms 141-169")
  pages.put_measured(172.0, "Teacher: 72-116, may 141-162")
  pages.put_measured(184.0, "JM: 72-90, convey 141-176, it 236-244")
  pages.put_measured(196.0, "nonetheless 141-240")
  pages.put_column(141.0, 244.0, 240.0, 1, "M")
  expect reading_of(pages)
    == "La Lb Lc end. | JM: other additional terms | Teacher: may | JM: convey it nonetheless | Ma"
}

test "a name may be spaced like the stretched words after it" {
  var pages = Pages {}
  pages.put_column(72.0, 244.0, 76.0, 3, "L")
  pages.put_measured(130.0, "Q: 72-81, Why? 96-120")
  pages.put_measured(148.0, "A: 72-81, Who? 96-120")
  pages.put_measured(166.0, "Q: 72-81, Somebody 96-150, or 165-175, another 190-244")
  pages.put_measured(178.0, "did. 96-112")
  expect reading_of(pages) == "La Lb Lc | Q: Why? | A: Who? | Q: Somebody or another did."
}

test "a list that's close below a table isn't part of it" {
  var pages = Pages {}
  pages.put_column(72.0, 288.0, 76.0, 3, "L")
  pages.put_column(120.0, 150.0, 124.0, 3, "A")
  pages.put_column(200.0, 230.0, 124.0, 3, "B")
  pages.put_measured(170.0, "• 72-76, sand 96-288")
  pages.put_measured(182.0, "grains 96-130")
  pages.put_measured(194.0, "• 72-76, silt 96-180")
  pages.put_measured(206.0, "beds 96-130")
  expect reading_of(pages) == "La Lb Lc | Aa Ba | Ab Bb | Ac Bc | • sand grains • silt beds"
}

test "stretched lines with a river through them stay in their paragraph" {
  var pages = Pages {}
  pages.put_column(72.0, 236.0, 76.0, 2, "L")
  pages.put_measured(100.0, "parties 72-124, provide 143-195, the 214-236")
  pages.put_measured(112.0, "program 72-124, without 184-236")
  pages.put_measured(124.0, "warranty 72-132, of 143-158, any 169-192, kind 203-236")
  pages.put_measured(136.0, "either 72-117")
  expect reading_of(pages)
    == "La Lb parties provide the program without warranty of any kind either"
}

test "a table is found though there's no extra space between it and the paragraphs" {
  var pages = Pages {}
  pages.put_column(72.0, 252.0, 76.0, 3, "L")
  last_line = each("end. 72-90", "end. 72-160", "end. 72-252")
  pages.put_measured(112.0, last_line)
  pages.put_column(72.0, 153.0, 124.0, 3, "A")
  pages.put_column(172.0, 252.0, 124.0, 3, "B")
  pages.put_column(72.0, 252.0, 160.0, 2, "M")
  expect reading_of(pages) == "La Lb Lc end. | Aa Ba | Ab Bb | Ac Bc | Ma Mb"
}

test "short paragraphs with deep indents aren't a table" {
  var pages = Pages {}
  pages.put_column(72.0, 288.0, 76.0, 3, "L")
  pages.put_measured(130.0, "Yes. 108-130")
  pages.put_measured(142.0, "Nevertheless 108-288")
  pages.put_measured(154.0, "so. 72-85")
  expect reading_of(pages) == "La Lb Lc | Yes. Nevertheless so."
}

test "a name may be on a line of its own, above its indented speech" {
  var pages = Pages {}
  pages.put_column(72.0, 432.0, 76.0, 3, "L")
  pages.put_measured(124.0, "Anna: 72-96")
  pages.put_column(132.0, 432.0, 136.0, 2, "A")
  pages.put_measured(160.0, "Tom: 72-94")
  pages.put_column(132.0, 432.0, 172.0, 1, "B")
  expect reading_of(pages) == "La Lb Lc | Anna: Aa Ab | Tom: Ba"
}

// The table ends at 110, and the columns begin at `top`.
fn above_two_columns(top: F64) -> Pages {
  var pages = Pages {}
  pages.put_measured(76.0, "Year 72-91, Men 200-219, Women 350-381, All 500-513")
  pages.put_measured(88.0, "1990 72-92, 41 200-210, 38 350-360, 79 500-510")
  pages.put_measured(100.0, "2000 72-92, 44 200-210, 47 350-360, 91 500-510")
  pages.put_column(72.0, 288.0, top, 6, "L")
  pages.put_column(306.0, 522.0, top, 6, "R")
  pages
}

test "a table may run across two columns" {
  expect reading_of(above_two_columns(each(130.0, 120.0)))
    == "Year Men Women All | 1990 41 38 79 | 2000 44 47 91 | La Lb Lc Ld Le Lf | Ra Rb Rc Rd Re Rf"
}

test "with less white space than the type is high, each column has a table of its own" {
  expect reading_of(above_two_columns(119.0))
    == "Year Men | 1990 41 | 2000 44 | La Lb Lc Ld Le Lf | "
      + "Women All | 38 79 | 47 91 | Ra Rb Rc Rd Re Rf"
}

test "each strip of a table across columns is narrower than three quarters of one" {
  var pages = Pages {}
  (right, expected) =
    each((233.0, "Aa Ba | Ab Bb | Ac Bc | La Lb Lc"), (234.0, "Aa Ab Ac | La Lb Lc | Ba Bb Bc"))
  pages.put_column(72.0, right, 76.0, 3, "A")
  pages.put_column(306.0, 330.0, 76.0, 3, "B")
  pages.put_column(72.0, 288.0, 130.0, 3, "L")
  pages.put_column(306.0, 522.0, 130.0, 3, "R")
  expect reading_of(pages) == "{expected} | Ra Rb Rc"
}

test "a table whose second strip begins in the gutter takes in no ragged paragraph" {
  var pages = Pages {}
  pages.put_column(72.0, 280.0, 76.0, 2, "L")
  pages.put_measured(100.0, "end. 72-90")
  pages.put_column(298.0, 522.0, 76.0, 3, "R")
  pages.put_column(72.0, 100.0, 120.0, 3, "A")
  pages.put_column(288.0, 305.0, 120.0, 3, "B")
  expect reading_of(pages) == "La Lb end. | Ra Rb Rc | Aa Ba | Ab Bb | Ac Bc"
}

test "short lines that aren't level across the gutter aren't a table" {
  var pages = Pages {}
  pages.put_column(72.0, 288.0, 76.0, 3, "L")
  pages.put_column(306.0, 522.0, 76.0, 3, "R")
  pages.put_column(72.0, 110.0, 124.0, 3, "A")
  pages.put_column(306.0, 340.0, 128.0, 3, "B")
  pages.put_column(72.0, 288.0, 176.0, 3, "M")
  pages.put_column(306.0, 522.0, 176.0, 3, "S")
  expect reading_of(pages) == "La Lb Lc | Aa Ab Ac | Ma Mb Mc | Ra Rb Rc | Ba Bb Bc | Sa Sb Sc"
}

test "short footnotes or lists side by side aren't a table across their columns" {
  var pages = Pages {}
  pages.put_column(72.0, 288.0, 76.0, 12, "L")
  pages.put_column(306.0, 522.0, 76.0, 12, "R")
  (dot, size) = each(("", 8.0), (".", 10.0))
  for row in 1..=3 {
    line = "{row}{dot} 72-78, Lind 90-120, {row + 3}{dot} 306-312, Zhao 324-354"
    pages.put_measured(220.0 + 12.0 * F64(row), line, size)
  }

  reading = layout.analyze(pages.words)
  words = reading.main.words + reading.detours.flat_map(detour => detour.passage.words)
  expect words.filter_map(word => word.text.trim_suffix(".").to_int()) == [1, 2, 3, 4, 5, 6]
  expect reading.detours.size == if dot == "" { 6 } else { 0 }
}

// Sets a page in Times, and keeps the ids of each block's words in the order that a person would
// read them. It knows nothing of how tables are found.
type Handout {
  rng: random.Rng,
  style: Type,
  pages: Pages = Pages {},
  blocks: List<List<Size>> = [],
}

fn Handout.new(seed: u64, is_justified: Bool) -> Handout {
  Handout { rng: random.new(seed), style: Type { is_justified, is_proportional: true } }
}

fn Handout.phrase(edit self, words: Int) -> Text {
  prose.draw(edit @rng, prose.medium_words, words)
}

// Adds text to the last block, and returns where its last line ends, from the top of the page.
fn Handout.add(edit self, left: F64, top: F64, width: F64, text: Str, style: Type) -> F64 {
  start = @pages.words.size
  _ = @pages.put_wrapped(left, top, width, text, style)
  @blocks[@blocks.size - 1].extend(@pages.words[start..].map(word => word.id))
  @pages.words[@pages.words.size - 1].rect.bottom
}

fn Handout.add_paragraph(edit self, left: F64, top: F64, width: F64) -> F64 {
  @blocks.push([])
  @add(left, top, width, @phrase(50 + @rng.below(20)), @style)
}

fn Handout.add_columns(edit self, top: F64, columns: Int, gutter: Int) -> F64 {
  var bottom = top
  for column in 0..columns {
    bottom = max(bottom, @add_paragraph(F64(column * (240 + gutter)), top, 240.0))
  }

  bottom
}

// After the first row, a cell may be empty.
fn Handout.add_table(edit self, left: F64, top: F64, width: F64, strips: Int) -> F64 {
  style = Type { size: [8.0, 10.0, 10.0][@rng.below(3)], is_proportional: true }
  row_gap = style.size * [0.2, 0.2, 0.8, 1.5][@rng.below(4)]
  var bottom = top - row_gap
  for row in 0..3 + @rng.below(5) {
    row_top = bottom + row_gap
    filled = @rng.below(strips)
    for strip in 0..strips {
      if row > 0 and strip != filled and @rng.below(5) == 0 { continue }

      if strip == 0 { @blocks.push([]) }
      bottom = @add(left + width * F64(strip) / F64(strips), row_top, width, @phrase(1), style)
    }
  }

  bottom
}

fn Handout.add_excerpt(edit self, left: F64, top: F64, width: F64) -> F64 {
  indent = 56.0 + F64(@rng.below(20))
  turn_gap = [2.0, 8.0, 14.0][@rng.below(3)]
  var bottom = top - turn_gap
  for turn in 0..3 + @rng.below(3) {
    turn_top = bottom + turn_gap
    @blocks.push([])
    _ = @add(left, turn_top, width, ["interviewer", "anna"][turn % 2], @style)
    bottom = @add(left + indent, turn_top, width - indent, @phrase(1 + @rng.below(30)), @style)
  }

  bottom
}

fn Handout.expect_read_as_set(self) {
  reading = layout.analyze(@pages.words.reversed())
  expect ids_by_block(reading) == @blocks
}

type Inset = table_of_two | table_of_four | excerpt
type Position = top | middle | foot
type Columns = Int where 1 <= it <= 3
type Gutter = Int where 10 <= it <= 40
type Spacing = Int where 6 <= it <= 20

test "any table or excerpt is read in its column, with a block for each row or turn" (
  seed: u64,
  columns: Columns,
  inset: Inset,
  position: Position,
  gutter: Gutter,
  spacing: Spacing,
  is_justified: Bool,
  has_abstract: Bool,
) {
  var page = Handout(seed, is_justified), start = 60.0
  width = 240.0
  if has_abstract {
    full_width = F64(columns) * (width + F64(gutter)) - F64(gutter)
    start = 14.0 + page.add_paragraph(0.0, start, full_width)
  }

  inset_column = page.rng.below(columns)
  for column in 0..columns {
    left = F64(column) * (width + F64(gutter))
    var top = start
    for place in Position.all {
      bottom = if column == inset_column and place == position {
        match inset {
          :table_of_two => page.add_table(left + 24.0, top, 160.0, 2)
          :table_of_four => page.add_table(left, top, width, 4)
          :excerpt => page.add_excerpt(left, top, width)
        }
      } else {
        page.add_paragraph(left, top, width)
      }

      top = bottom + F64(spacing)
    }
  }

  page.expect_read_as_set()
}

type PageCount = Int where 1 <= it <= 4
type Turns = Int where 1 <= it <= 6

// The names either end in a colon or come round again.
test "each turn of an interview is read with its speaker's name, however many pages it takes" (
  seed: u64,
  pages: PageCount,
  turns: Turns,
  has_colons: Bool,
  is_justified: Bool,
) {
  var handout = Handout(seed, is_justified)
  indent = 64.0 + F64(handout.rng.below(40))
  turn_gap = [2.0, 8.0, 14.0][handout.rng.below(3)]
  names = if has_colons { ["Interviewer:", "Anna:", "Q:"] } else { ["HAMLET", "GHOST", "HAMLET"] }
  for page in 1..=pages {
    handout.pages.page = page
    var top = 60.0
    for turn in 0..if has_colons { turns } else { turns + 2 } {
      handout.blocks.push([])
      _ = handout.add(0.0, top, indent, names[turn % 3], handout.style)
      speech = handout.phrase(if turn == 0 { 60 } else { 1 + handout.rng.below(60) })
      top = turn_gap + handout.add(indent, top, 300.0, speech, handout.style)
    }
  }

  handout.expect_read_as_set()
}

type SeveralColumns = Int where 2 <= it <= 3
type Strips = Int where 2 <= it <= 7
type Band = Int where 10 <= it <= 40

test "any table across the columns is read between the text above it and the text below" (
  seed: u64,
  columns: SeveralColumns,
  strips: Strips,
  position: Position,
  gutter: Gutter,
  band: Band,
  is_justified: Bool,
) {
  var page = Handout(seed, is_justified), top = 60.0
  if position is not :top { top = page.add_columns(top, columns, gutter) + F64(band) }
  top = page.add_table(0.0, top, F64(columns * (240 + gutter) - gutter), strips) + F64(band)
  if position is not :foot { _ = page.add_columns(top, columns, gutter) }
  page.expect_read_as_set()
}

type Step = Int where 0 <= it <= 12
data Scattered { across: Step, down: Step, width: Step, sample: Step }

// `analyze` checks that each word is in just one block, and panics if not.
test "however cells are scattered among paragraphs, no word is lost" (
  scatter: List<Scattered>,
  has_two_columns: Bool,
) {
  var pages = Pages {}
  pages.put_column(0.0, if has_two_columns { 140.0 } else { 300.0 }, 0.0, 3, "L")
  if has_two_columns { pages.put_column(160.0, 300.0, 0.0, 3, "R") }
  for cell in scatter {
    left = 24 * cell.across
    text = ["river", "1", "•", "2.", "4.1"][cell.sample % 5]
    size = if cell.sample > 9 { 8.0 } else { 10.0 }
    pages.put_measured(
      48.0 + 6.0 * F64(cell.down),
      "{text} {left}-{left + cell.width * cell.width}",
      size,
    )
  }

  reading = layout.analyze(pages.words)
  expect reading.main.words.size + reading.detours.sum(detour => detour.passage.words.size)
    == pages.words.size
}
