// Gathers a page's strips into *sections*. The columns start afresh in each.
//
// A `gap` is the white space between two strips, as a multiple of the size of the body's type.
part of order

// White space this tall, right across the columns, is either pictures or a fresh start.
const section_gap = 3.0

fn join_into_sections(strips: [List<Tile>], body_size: F64) -> List<List<Tile>> {
  claim have_same_tiles(result, strips)

  var sections: List<List<Tile>> = [strips[0]], below_pictures = Set<Size>()
  for index in 1..strips.size {
    strip = strips[index]
    gap = extent(strips[index - 1]).gap_down(extent(strip)) / body_size
    band = if gap >= section_gap {
      band_between(sections[sections.size - 1], strips[index..], body_size)
    } else {
      Band.other
    }

    // Pictures needn't end level, so a column may go on several strips below their band.
    if band is :pictures(firsts) { below_pictures.extend(firsts) }
    goes_on = strip.any(tile => below_pictures.has(tile.index))
    if band is :new_article or (not goes_on and is_set_off(strips, index, gap)) {
      sections.push([])
    }

    sections[sections.size - 1].extend(strip)
  }

  sections
}

// Whether the gap above this strip parts it from the one before, unless a band says otherwise.
fn is_set_off(strips: [List<Tile>], index: Size, gap: F64) -> Bool {
  sets_off_outer_row(strips, index, gap)
    or sets_off_footer(strips[index], gap)
    or is_fresh_start(strips[index - 1], strips[index], gap)
}

// A first or last row of single lines is read before or after the others. This goes by the strips
// alone, so unlike a footer, it applies within each column and sidebar too.
fn sets_off_outer_row(strips: [List<Tile>], index: Size, gap: F64) -> Bool {
  is_below_first = index == 1 and is_small_single_lines(strips[0])
  is_above_last = index == strips.size - 1 and is_small_single_lines(strips[index])
  gap >= header_gap and (is_below_first or is_above_last)
}

// A footer may have more rows than the last. The gap above them isn't a picture, even if they're
// under just one column.
fn sets_off_footer(below: [Tile], gap: F64) -> Bool {
  gap >= section_gap and below[0].is_footer and is_small_single_lines(below)
}

// Where only one column has text on the other side of a gap, and that isn't a heading, the gap is
// likely to be a picture in that column.
fn is_fresh_start(above: [Tile], below: [Tile], gap: F64) -> Bool {
  gap >= section_gap
    and ((has_gutter(above) and has_gutter(below)) or below.all(tile => tile.is_heading))
}

fn is_small_single_lines(strip: [Tile]) -> Bool {
  strip.all(tile => tile.line_widths.size == 1 and not tile.is_heading)
}
