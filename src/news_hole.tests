import random

test "a story takes a squared-off block at the top left" {
  hole = NewsHole.new(Rect.at(0, 200, 6, 1900))
  expect hole.capacity == 6 * 1900
  expect hole.shape(600) == [Rect.at(0, 200, 1, 300), Rect.at(1, 200, 1, 300)]
}

test "a long story wraps around the ads" {
  var hole = NewsHole.new(Rect.at(0, 0, 3, 1000))
  hole.fill([Rect.at(1, 400, 2, 600)])
  expect hole.capacity == 1800
  expect hole.shape(1600) == [Rect.at(0, 0, 1, 800), Rect.at(1, 0, 1, 400), Rect.at(2, 0, 1, 400)]
}

test "a story doesn't leap over an ad, or use a sliver" {
  var hole = NewsHole.new(Rect.at(0, 0, 3, 1000))
  hole.fill([Rect.at(1, 99, 1, 901)])
  expect hole.capacity == 1000
  expect NewsHole.new(Rect.at(0, 0, 3, 99)).capacity == 0
}

test "any need up to the capacity gets level, neighboring legs in free room" (seed: u32) {
  var rng = random.new(seed)
  body = Rect.at(0, 100, 6, 2000)
  var taken = List.filled_by(
    rng.below(4),
    _ => Rect.at(rng.below(5), 100 + rng.below(1500), 2, 1 + rng.below(500)),
  )
  var hole = NewsHole.new(body)
  hole.fill(taken)
  while hole.capacity > 0 {
    need = if rng.chance(0.2) { hole.capacity } else { 1 + rng.below(hole.capacity) }
    legs = hole.shape(need)
    expect need <= legs.sum(leg => leg.depth()) < need + legs.size * min_leg
    for at, leg in legs {
      expect leg.top == legs[0].top and leg.left == legs[0].left + at and leg.width() == 1
      expect leg.depth() >= min_leg and body.contains(leg)
      expect not taken.any(other => other.overlaps(leg))
    }

    hole.fill(legs)
    taken.extend(legs)
  }
}

test "a story ends on a quarter inch, unless something is in the way" {
  expect NewsHole.new(Rect.at(0, 0, 1, 1000)).shape(301) == [Rect.at(0, 0, 1, 325)]
  expect NewsHole.new(Rect.at(0, 0, 1, 310)).shape(301) == [Rect.at(0, 0, 1, 310)]
}
