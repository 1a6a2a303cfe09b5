// A word that's broken at the end of a line is whole, and all else is as it's printed.
import ./layout
import ./readings { detours_of, reading_of, summary_by_block }
import ./typesetter { Pages }

fn page_with(text: Str) -> Pages {
  var pages = Pages {}
  pages.put_scaled_lines(72.0, 100.0, text)
  pages
}

test "words that don't fit the rule are as they're printed" {
  pages = page_with(
    "We study short- to long-term Anglo- / Saxon farms, the war of 1914- / "
      + "eighteen, and the maps of pre- / and post-war rivers - / all of them— / in one course."
  )
  expect layout.analyze(pages.words).main.words == pages.words
}

test "only the hyphen at the break is lost, even if it belongs to the word" {
  expect reading_of(
    page_with("This river is well- / known to my mother-in- / law and her friends.")
  ) == "This river is wellknown to my mother-inlaw and her friends."
}

test "a word is joined in a footnote" {
  var pages = page_with(
    "Rivers wander, and the driver of / that change is the bend.¹ Sand is / "
      + "left on each bank by the flood."
  )
  pages.put_line(72.0, 220.0, "1 See the river at-", 8.0)
  pages.put_line(72.0, 232.0, "las of Europe.", 8.0)
  expect detours_of(layout.analyze(pages.words))
    == ["footnote 1 See the river atlas of Europe. @bend.¹"]
}

test "a word is joined in a sidebar, but not between that and the main text" {
  var pages = Pages {}
  pages.fill(120.0, 0.0, 300.0, 6, "a")
  pages.put_line(120.0, 72.0, "the pro-")
  pages.put_scaled_lines(0.0, 10.0, "see the at- / las of Eu-", 8.0)
  pages.fill(120.0, 100.0, 300.0, 2, "vided")
  reading = layout.analyze(pages.words)
  expect summary_by_block(reading) == "a the provided | vided"
  expect detours_of(reading) == ["sidebar see the atlas of Eu- @provided"]
}

test "a table is left as it is" {
  var pages = page_with(
    "Each bank was sampled in the spring of / that year, and the grains were sorted by / "
      + "size into the three kinds shown below."
  )
  pages.put_scaled_lines(72.0, 148.0, "clay / silt / sand")
  pages.put_scaled_lines(150.0, 148.0, "un- / fine / coarse")
  expect reading_of(pages).ends_with("below. | clay un- | silt fine | sand coarse")
}

test "so is an interview" {
  var pages = Pages {}
  pages.put_column(72.0, 432.0, 76.0, 2, "L")
  pages.put_scaled_lines(72.0, 112.0, "Interviewer: / Anna:")
  pages.put_scaled_lines(
    150.0,
    112.0,
    "Why? / The sand of the river is pro- / vided by each of its banks.",
  )
  expect reading_of(pages)
    .ends_with("Anna: The sand of the river is pro- vided by each of its banks.")
}

// Each page has a running head that's broken too.
fn pages_with(texts: [Str]) -> Pages {
  var pages = Pages {}
  for index, text in texts {
    pages.page = index + 1
    pages.put_scaled_lines(72.0, 30.0, "River stud- / ies", 9.0)
    pages.put_scaled_lines(72.0, 100.0, text)
  }

  pages
}

test "a word is joined from page to page, past a footnote and a head, which is left as it is" {
  var pages =
    pages_with(["The bend¹ has sand / that is pro-", "vided by each bank / in the flood.²"])
  pages.put_line(72.0, 220.0, "2 In spring.", 8.0)
  pages.page = 1
  pages.put_line(72.0, 220.0, "1 See the atlas.", 8.0)
  reading = layout.analyze(pages.words)
  expect summary_by_block(reading)
    == "The bend¹ has sand that is provided | by each bank in the flood.²"
  expect detours_of(reading) == [
    "margin River stud- ies @The",
    "footnote 1 See the atlas. @bend¹",
    "margin River stud- ies @by",
    "footnote 2 In spring. @flood.²",
  ]
  expect reading.main.words[reading.main.start_of_page(2) else panic("it has text")].text == "by"
}

test "a page with only a later piece has its detours offered with the page before" {
  reading = layout.analyze(pages_with(["It was coun-", "terrevolu-", "tionary."]).words)
  expect summary_by_block(reading) == "It was counterrevolutionary."
  expect reading.detours.map(detour => detour.anchor) == [0, 2, 2]
  expect reading.main.start_of_page(each(2, 3)) is none
}

test "a footnote that a later piece refers to is offered at the joined word, and on its own page" {
  var pages = pages_with(["The bend has sand / that is pro-", "vided¹ by each bank / in a flood."])
  pages.put_line(72.0, 220.0, "1 In spring.", 8.0)
  reading = layout.analyze(pages.words)
  expect detours_of(reading)[1] == "footnote 1 In spring. @provided¹"
  expect reading.detours_near(each(0..reading.main.words.size), :note) == [1]
}
