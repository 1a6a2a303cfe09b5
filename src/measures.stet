// The measures that several steps of the layout share.
//
// Distances are multiples of the size of the type, so the file's unit doesn't matter.
import ./geometry { Rect }

// Spaces are up to 0.6 wide, and the tightest gutters between columns are 1.
pub const widest_space = 0.8

// Double spacing leaves about 1.3 between lines.
pub const widest_leading = 1.6

// A gap that's this much wider than the page's usual one ends a block.
pub const paragraph_gap = 0.3

// This much white space is enough to set off a header or a footer.
pub const header_gap = 1.5

// A column's full lines end this close to its edge, and a line's spaces differ by no more.
pub const slack = 0.25

// Two edges line up if they're this close.
pub const alignment = 0.1

// How far a paragraph's first line may be indented.
pub const deepest_indent = 4.0

// Text that takes this share of a column's width is nearly a column wide. A sidebar has less room,
// gutters included.
pub const column_share = 0.75

// It takes this many such lines to show a column. A journal's name, or authors' names side by side,
// may have two.
pub const column_lines = 3

// Anything narrower may be a label, a table's cell or part of a formula.
const narrowest_column = 8.0

// Whether it may be running text. Text of just that width isn't wide, even with a rounding error.
pub fn is_wide(rect: Rect, size: F64) -> Bool { rect.width() > (narrowest_column + 0.001) * size }

// This isn't quite the opposite of `is_wide`, since text of just that width is neither.
pub fn is_too_narrow_for_column(rect: Rect, size: F64) -> Bool {
  rect.width() < narrowest_column * size
}

// The file doesn't give the paper's size, so a margin is the outer part of a page's text. `length`
// is that text's height or width.
pub fn margin_depth(length: F64, body_size: F64) -> F64 { max(0.15 * length, 4.0 * body_size) }

// Sizes of type are compared in two ways. A difference of 7% makes another size, since notes may be
// in 9 points below text in 10.
pub fn is_smaller(size: F64, than: F64) -> Bool { size <= 0.93 * than }

pub fn is_same_size(a: F64, b: F64) -> Bool { not is_smaller(a, b) and not is_smaller(b, a) }

// But it takes 15% to make a heading, or to keep two lines out of one block.
const heading_step = 1.15

pub fn is_much_larger(size: F64, than: F64) -> Bool { size >= heading_step * than }

pub fn is_roughly_same_size(a: F64, b: F64) -> Bool { max(a, b) < heading_step * min(a, b) }
