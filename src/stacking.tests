import random

fn stack_of(body: Rect, fixed: [Rect], sizes: [(Int, Int)], toward: Edge = :left) -> Stacking {
  var effort = 0
  stack(body, fixed, sizes.map(((width, depth)) => AdSize { width, depth }), toward, edit effort)
}

test "ads make a pyramid at the bottom, against the outside edge" {
  body = Rect.at(0, 0, 6, 20)
  sizes = [(2, 3), (3, 10), (2, 5)]
  expect stack_of(body, [], sizes)
    == :stacked([Rect.at(3, 12, 2, 3), Rect.at(0, 10, 3, 10), Rect.at(3, 15, 2, 5)])
  expect stack_of(body, [], sizes, :right)
    == :stacked([Rect.at(1, 12, 2, 3), Rect.at(3, 10, 3, 10), Rect.at(1, 15, 2, 5)])
}

test "ads go below a fixed ad, and on top of it" {
  expect stack_of(Rect.at(0, 0, 2, 10), [Rect.at(0, 4, 2, 3)], [(2, 4), (2, 3)])
    == :stacked([Rect.at(0, 0, 2, 4), Rect.at(0, 7, 2, 3)])
}

test "a page that only a pinwheel fills is filled" {
  expect stack_of(Rect.at(0, 0, 5, 5), [], [(3, 2), (3, 2), (2, 3), (2, 3), (1, 1)]) is :stacked(_)
}

// The model: tries every ad at every place on the page.
fn can_fit(body: Rect, taken: [Rect], sizes: [(Int, Int)]) -> Bool {
  (width, depth) = sizes.first() else return true
  for left in 0..=body.right - width {
    for top in body.top..=body.bottom - depth {
      rect = Rect.at(left, top, width, depth)
      is_free = not taken.any(other => other.overlaps(rect))
      if is_free and can_fit(body, taken + [rect], sizes[1..]) { return true }
    }
  }

  false
}

test "ads are stacked whenever there's any way to fit them" (seed: u32, toward: Edge) {
  var rng = random.new(seed)
  body = Rect.at(0, rng.below(2), 4, 5)
  fixed = List.filled_by(
    rng.below(2),
    _ => Rect.at(rng.below(3), 1 + rng.below(3), 1 + rng.below(2), 1 + rng.below(2)),
  )
  sizes = List.filled_by(rng.below(6), _ => (1 + rng.below(3), 1 + rng.below(3)))
  stacking = stack_of(body, fixed, sizes, toward)
  :stacked(rects) = stacking else {
    expect stacking == :impossible and not can_fit(body, fixed, sizes)
    return
  }

  expect rects.map(rect => (rect.width(), rect.depth())) == sizes
  for at, rect in rects {
    expect body.contains(rect) and not (fixed + rects[..at]).any(other => other.overlaps(rect))
  }
}
