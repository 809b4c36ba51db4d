// Rectangles on a page's grid.

// `left` and `right` are the lines between columns, from 0 at the page's left edge. `top` and
// `bottom` are lengths down from the page's top.
pub data Rect { left: Int, right: Int, top: Int, bottom: Int } where left < right and top < bottom

pub fn Rect.at(left: Int, top: Int, width: Int, depth: Int) -> Rect {
  Rect { left, right: left + width, top, bottom: top + depth }
}

pub fn Rect.width(self) -> Int { @right - @left }
pub fn Rect.depth(self) -> Int { @bottom - @top }
pub fn Rect.area(self) -> Int { @width() * @depth() }

pub spec fn Rect.covers(self, column: Int, down: Int) -> Bool {
  @left <= column < @right and @top <= down < @bottom
}

pub spec fn share_a_point(a: Rect, b: Rect) -> Bool {
  any column: Int, down: Int { a.covers(column, down) and b.covers(column, down) }
}

pub fn Rect.overlaps(self, other: Rect) -> Bool {
  claim result == share_a_point(self, other)

  spec column = max(@left, other.left)
  spec down = max(@top, other.top)
  is_overlap =
    @left < other.right and other.left < @right and @top < other.bottom and other.top < @bottom
  prove if is_overlap { @covers(column, down) and other.covers(column, down) }
  is_overlap
}

pub fn Rect.contains(self, inner: Rect) -> Bool {
  @left <= inner.left and inner.right <= @right and @top <= inner.top and inner.bottom <= @bottom
}

// Whether this one's bottom edge is exactly the other's top edge.
pub fn Rect.rests_on(self, lower: Rect) -> Bool {
  @left == lower.left and @right == lower.right and @bottom == lower.top
}

// The smallest rectangle that contains both.
pub fn Rect.around(self, other: Rect) -> Rect {
  Rect {
    left: min(@left, other.left),
    right: max(@right, other.right),
    top: min(@top, other.top),
    bottom: max(@bottom, other.bottom),
  }
}

expect Rect.at(0, 0, 2, 100).overlaps(Rect.at(1, 99, 2, 100))
expect not Rect.at(0, 0, 2, 100).overlaps(Rect.at(2, 0, 2, 100))
expect not Rect.at(0, 0, 2, 100).overlaps(Rect.at(0, 100, 2, 100))
expect Rect.at(0, 0, 2, 100).contains(Rect.at(0, 0, 2, 100))
expect not Rect.at(0, 0, 2, 100).contains(Rect.at(1, 0, 2, 100))
