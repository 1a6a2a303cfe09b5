// Rectangles on a page. Positions grow to the right and downward, in whatever unit the file uses.

pub data Rect { left: F64, top: F64, right: F64, bottom: F64 }
