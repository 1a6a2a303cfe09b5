// Rectangles on a page. Positions grow to the right and downward, in whatever unit the file uses.

pub data Rect { left: F64, top: F64, right: F64, bottom: F64 }

pub fn Rect.width(self) -> F64 { @right - @left }
pub fn Rect.height(self) -> F64 { @bottom - @top }
pub fn Rect.middle_across(self) -> F64 { (@left + @right) / 2.0 }
pub fn Rect.middle_down(self) -> F64 { (@top + @bottom) / 2.0 }

// The white space between two rectangles, from side to side. It's negative where they overlap.
pub fn Rect.gap_across(self, other: Rect) -> F64 {
  max(@left, other.left) - min(@right, other.right)
}

// The same, from top to bottom.
pub fn Rect.gap_down(self, other: Rect) -> F64 { max(@top, other.top) - min(@bottom, other.bottom) }

// Whether at least half of the shorter rectangle is level with the other.
pub fn Rect.is_level_with(self, other: Rect) -> Bool {
  -@gap_down(other) >= min(@height(), other.height()) / 2.0
}

pub fn Rect.joined(self, other: Rect) -> Rect {
  Rect {
    left: min(@left, other.left),
    top: min(@top, other.top),
    right: max(@right, other.right),
    bottom: max(@bottom, other.bottom),
  }
}

pub fn Rect.moved(self, across: F64, down: F64) -> Rect {
  Rect { left: @left + across, top: @top + down, right: @right + across, bottom: @bottom + down }
}

// The white space between two rectangles that are side by side.
pub fn gap_between(a: Rect, b: Rect) -> Rect {
  Rect { ..a.joined(b), left: min(a.right, b.right), right: max(a.left, b.left) }
}

// The smallest rectangle that holds them all.
pub fn around(rects: [Rect]) -> Rect {
  require not rects.is_empty()

  var whole = rects[0]
  for rect in rects { whole = whole.joined(rect) }
  whole
}

// The upper one, if two values share the middle.
pub fn median(values: [F64]) -> F64 {
  require not values.is_empty()

  claim any value in values { identical(value, result) }

  values.sorted_by(value => value)[values.size / 2]
}
