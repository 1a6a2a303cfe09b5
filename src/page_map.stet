// Draws a small map of a page, with a mark at the student's word.
import extra/tui { Frame, Style }
import ./document { Document }
import ./geometry { Rect, around }
import ./words { Word }

// A cell is about twice as tall as it's wide, so this is the shape of a sheet of paper.
pub const columns = 18
pub const rows = 12

// Each differs in pattern, so that the map doesn't depend on color.
const main_shade = "▒"
const detour_shade = "░"
const margin_shade = "·"
const here = "█"

data Shape { rect: Rect, shade: Str }

pub fn draw(edit frame: Frame, reading: Document, word: Word) {
  shapes = shapes_on(reading, word.page)
  sheet = around(shapes.map(shape => shape.rect)).joined(reading.usual_extent)
  for shape in shapes {
    (first, last) = columns_inside(shape.rect, sheet)
    for row in row_at(shape.rect.top, sheet)..=row_at(shape.rect.bottom, sheet) {
      frame.put(first, row, shape.shade.repeat(last - first + 1), Style {})
    }
  }

  // The mark is kept within its block's shading, so that it's never in the gutter.
  block = shapes.first_where(shape => shape.rect.joined(word.rect) == shape.rect)
    else panic("a word is in a block")
  (first, last) = columns_inside(block.rect, sheet)
  column = column_at((word.rect.left + word.rect.right) / 2.0, sheet).clamp(first, last)
  frame.put(column, row_at((word.rect.top + word.rect.bottom) / 2.0, sheet), here, Style {
    color: :red,
    bold: true,
  })
}

fn shapes_on(reading: Document, page: Size) -> List<Shape> {
  var shapes = reading.main.blocks_on(page).map(rect => Shape { rect, shade: main_shade })
  for detour in reading.detours {
    shade = if detour.role is :margin { margin_shade } else { detour_shade }
    for rect in detour.passage.blocks_on(page) { shapes.push(Shape { rect, shade }) }
  }

  shapes
}

// The first and last columns that are wholly inside `rect`, so that even a narrow gutter shows. But
// there's always at least one.
fn columns_inside(rect: Rect, sheet: Rect) -> (Int, Int) {
  first = if rect.left == sheet.left { 0 } else { column_at(rect.left, sheet) + 1 }
  last = if rect.right == sheet.right { columns - 1 } else { column_at(rect.right, sheet) - 1 }
  if first <= last { return (first, last) }

  middle = column_at((rect.left + rect.right) / 2.0, sheet)
  (middle, middle)
}

fn column_at(x: F64, sheet: Rect) -> Int { cell_at((x - sheet.left) / sheet.width(), columns) }
fn row_at(y: F64, sheet: Rect) -> Int { cell_at((y - sheet.top) / sheet.height(), rows) }

fn cell_at(share: F64, count: Size) -> Int {
  (share * F64(count)).floor().to_int_clamped(0, count - 1)
}
