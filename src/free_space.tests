import random

test "an ad goes as low as it can, and only then as near the outside edge" {
  var space = FreeSpace.new(Rect.at(0, 100, 3, 700))
  space.fill(Rect.at(1, 600, 2, 200))
  expect space.place_for(AdSize { width: 1, depth: 200 }, :right) == Rect.at(0, 600, 1, 200)
  expect space.place_for(AdSize { width: 2, depth: 500 }, :right) == Rect.at(1, 100, 2, 500)
  expect space.place_for(AdSize { width: 2, depth: 500 }, :left) == Rect.at(0, 100, 2, 500)
  expect space.place_for(AdSize { width: 2, depth: 501 }, :left) is none
}

test "no hole is kept that's within another, so they don't pile up" (seed: u32) {
  var rng = random.new(seed), space = FreeSpace.new(Rect.at(0, 0, 8, 20))
  for _ in 0..20 {
    space.fill(Rect.at(rng.below(7), rng.below(18), 1 + rng.below(2), 1 + rng.below(3)))
    expect space.holes.all(hole => space.holes.count(other => other.contains(hole)) == 1)
  }
}
