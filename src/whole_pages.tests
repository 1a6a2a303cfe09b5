// Sets readings of several pages, with footnotes, sidebars and running heads, and lays them out as
// the program does. The setter notes how a person would read them, and knows nothing of the layout.
import random
import ./document { Document, Role }
import ./layout
import ./prose
import ./readings { ids_by_block }
import ./typesetter { Pages, Type }
import ./words { Word }

type PageCount = Int where 1 <= it <= 3
type ColumnCount = Int where 1 <= it <= 3
type ColumnWidth = Int where 160 <= it <= 260
type Gutter = Int where 10 <= it <= 40
type Share = Int where 0 <= it <= 100
type FooterGap = Int where 16 <= it <= 50
type SidebarSide = nowhere | left | right

data Design {
  pages: PageCount,
  columns: ColumnCount,
  width: ColumnWidth,
  gutter: Gutter,
  is_justified: Bool,
  is_indented: Bool,
  sidebar: SidebarSide,
  footer: Footer?,
}

// Only the first page has one, so it's main text. `across` is in hundredths of the text's width.
data Footer { across: Share, gap: FooterGap, has_second_row: Bool }

// A detour, by the ids of its words and of the word that it's offered at.
data Offer { role: Role, anchor: Size, ids: List<Size> }

type Setter {
  design: Design,
  rng: random.Rng,
  pages: Pages = Pages {},
  blocks: List<List<Size>> = [],
  offers: List<Offer> = [],
  footer: List<Size> = [],
  last_note: Size = 0,
}

// Each page has its own, since one that was at the top of most pages would be a running head.
const headings = ["Rights", "Terms", "Notices"]

const text_top = 100.0
const page_foot = 620.0
const sidebar_width = 70.0

fn Setter.phrase(edit self, words: Int) -> Text { prose.draw(edit @rng, prose.long_words, words) }

fn Setter.ids_from(self, start: Size) -> List<Size> { @pages.words[start..].map(word => word.id) }

fn Setter.column_left(self, column: Int) -> F64 { F64(column * (@design.width + @design.gutter)) }

fn set_reading(design: Design, seed: u64) -> Setter {
  var setter = Setter { design, rng: random.new(seed) }
  for number in 1..=design.pages {
    setter.pages.page = number
    setter.add_page()
  }

  setter
}

// With only one page, the head isn't repeated, and so it's main text.
fn Setter.add_page(edit self) {
  start = @pages.words.size
  @pages.put_line(20.0, 60.0, "Rivers and Deltas", 9.0)
  head = @ids_from(start)
  if @design.pages == 1 { @blocks.push(head) }

  first_word = @pages.words.size
  for column in 0..@design.columns { @add_column(column) }
  if @design.pages > 1 {
    number = @pages.words.size
    @pages.put_line(70.0, page_foot + 60.0, "{@pages.page + 40}", 9.0)
    @offers.push(Offer { role: :margin, anchor: first_word, ids: head + [number] })
  }

  if @design.footer is some(footer) and @pages.page == 1 { @add_footer(footer) }
}

fn Setter.add_footer(edit self, footer: Footer) {
  left = F64(footer.across * @design.columns * @design.width / 100)
  var top =
    (@pages.words.map(word => word.rect.bottom).max() else panic("there's text")) + F64(footer.gap)

  // Any closer, and two rows could be the last lines of a column.
  if footer.has_second_row { top += 15.0 }
  for text in ["printed in 2020", "vii"].first_items(1 + Int(footer.has_second_row)) {
    start = @pages.words.size
    @pages.put_line(left, top, text)
    @blocks.push(@ids_from(start))
    @footer.append(@ids_from(start))
    top += 20.0
  }
}

fn Setter.add_column(edit self, column: Int) {
  left = @column_left(column)
  var top = text_top, references = List<Size>()
  for index in 0..6 {
    if @rng.below(5) == 0 {
      @blocks.push([@pages.words.size])
      @pages.put_line(left, top, headings[@pages.page - 1], 14.0)
      top += 20.0
    }

    // One paragraph has only short words, so that some lines show how wide the column is.
    text = if index == 3 { "it is so ".repeat(20) } else { @phrase(3 + @rng.below(20)) }
    has_note = references.size < 3 and @rng.below(5) == 0
    mark = if has_note { " it[{@last_note + references.size + 1}]" } else { "" }
    start = @pages.words.size
    bottom = @pages.put_wrapped(left, top, F64(@design.width), "{text.trim()}{mark}", Type {
      is_justified: @design.is_justified,
      is_proportional: true,
      indent: if @design.is_indented { 15.0 } else { 0.0 },
    })

    @blocks.push(@ids_from(start))
    last_word = @pages.words.size - 1
    if has_note { references.push(last_word) }
    if index == 3 { @add_sidebar(column, top + 2.0, last_word) }
    top = bottom + 8.0
  }

  top = if @rng.below(2) == 0 { top + 10.0 } else { max(top + 10.0, page_foot - 40.0) }
  for anchor in references { top = @add_footnote(left, top, anchor) }
}

fn Setter.add_footnote(edit self, left: F64, top: F64, anchor: Size) -> F64 {
  @last_note += 1
  start = @pages.words.size
  style = Type { size: 8.0, is_proportional: true }
  text = "{@last_note} {@phrase(1 + @rng.below(16))}"
  bottom = @pages.put_wrapped(left, top, F64(@design.width), text, style)
  @offers.push(Offer { role: :footnote, anchor, ids: @ids_from(start) })
  bottom
}

// Only the column at that side of the page has one.
fn Setter.add_sidebar(edit self, column: Int, top: F64, anchor: Size) {
  left = match @design.sidebar {
    :left if column == 0 => -F64(@design.gutter) - sidebar_width
    :right if column == @design.columns - 1 => @column_left(column + 1)
    else => return
  }

  start = @pages.words.size
  style = Type { size: 8.0, is_proportional: true }
  _ = @pages.put_wrapped(left, top, sidebar_width, @phrase(8 + @rng.below(12)), style)
  @offers.push(Offer { role: :sidebar, anchor, ids: @ids_from(start) })
}

fn offers_of(reading: Document) -> List<Offer> {
  reading.detours.map(detour => Offer {
    role: detour.role,
    anchor: reading.main.words[detour.anchor].id,
    ids: detour.passage.words.map(word => word.id),
  })
}

fn Setter.expect_read_as_set(self) {
  reading = layout.analyze(@pages.words.reversed())
  expect ids_by_block(reading) == @blocks
  expect offers_of(reading).sorted_by(offer => offer.ids) == @offers.sorted_by(offer => offer.ids)
}

test "columns are read as they were set, and all the rest is offered where it belongs" (
  design: Design,
  seed: u64,
) {
  set_reading(design, seed).expect_read_as_set()
}

type Tenths = Int where -30 <= it <= 30

test "they're read the same, however the scanner tilted them" (
  design: Design,
  seed: u64,
  tilt: Tenths,
) {
  var setter = set_reading(design, seed)
  setter.pages.tilt(F64(tilt) / 10.0)
  setter.expect_read_as_set()
}

// Puts a hyphen at the end of many words, and a digit or a capital in a few. None of them moves.
fn Setter.add_hyphens(edit self) {
  for edit word in @pages.words {
    if not prose.long_words.words().has(word.text) { continue }

    start = ["", "", "", "", "", "X"][@rng.below(6)]
    word.text = "{start}{word.text}{["", "", "-", "-", "-", "0-"][@rng.below(6)]}"
  }
}

// A plain model of the rule, which tells the end of a line from where the next word was set.
// Returns the pieces of each word.
fn Setter.pieces_in(self, ids: [Size]) -> List<List<Word>> {
  var found = List<List<Word>>()
  for id in ids {
    word = @pages.words[id]
    goes_on = found.last()?.last() is some(last)
      and (last.page, last.rect.top) != (word.page, word.rect.top)
      and last.text.bytes is [.., 'a'..='z', '-']
      and word.text[0] is 'a'..='z'
      and word.text != "and"
      and word.text != "or"
      and not @footer.has(id)
    if goes_on { found[found.size - 1].push(word) } else { found.push([word]) }
  }

  found
}

fn joined(pieces: [Word]) -> Word {
  stems = pieces[..pieces.size - 1].map(piece => piece.text.trim_suffix("-"))
  Word { ..pieces[0], text: stems.join("") + pieces[pieces.size - 1].text }
}

test "words are joined just where the rule says, and each detour is still offered at its word" (
  design: Design,
  seed: u64,
) {
  var setter = set_reading(design, seed)
  setter.add_hyphens()
  reading = layout.analyze(setter.pages.words)
  main = setter.pieces_in(setter.blocks.flat_map(block => block))
  expect reading.main.words == main.map(pieces => joined(pieces))
  expect reading.detours.size == setter.offers.size
  for offer in setter.offers {
    detour = reading.detours.first_where(each => each.passage.words[0].id == offer.ids[0])
      else panic("it's offered")
    expect detour.role == offer.role
    if offer.role is :margin {
      page = setter.pages.words[offer.anchor].page
      expect main.find_where(pieces => pieces[0].page == page) == detour.anchor
    } else {
      expect detour.passage.words == setter.pieces_in(offer.ids).map(pieces => joined(pieces))
      expect main[detour.anchor].any(piece => piece.id == offer.anchor)
    }
  }
}
