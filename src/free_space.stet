// The free rectangles on one page, and where a standby ad goes among them.
import ./geometry { Rect }
import ./stacking { AdSize, Edge }

// Has the free rectangles that can't grow in any direction. They may overlap each other, so
// anything that fits on the page fits within a single one of them.
pub type FreeSpace { holes: List<Rect> }

pub spec fn FreeSpace.is_free(self, rect: Rect) -> Bool {
  any hole in @holes { hole.contains(rect) }
}

pub fn FreeSpace.new(body: Rect) -> FreeSpace {
  claim every rect: Rect { result.is_free(rect) == body.contains(rect) }

  FreeSpace { holes: [body] }
}

// Returns all of the hole that's on each side of `taken`.
fn sides_around(hole: Rect, taken: Rect) -> List<Rect> {
  require hole.overlaps(taken)
  claim every side in result { hole.contains(side) and not side.overlaps(taken) }
  claim every rect: Rect {
    if hole.contains(rect) and not rect.overlaps(taken) {
      any side in result { side.contains(rect) }
    }
  }

  var sides = List<Rect>()
  if hole.left < taken.left { sides.push(Rect { ..hole, right: taken.left }) }
  if taken.right < hole.right { sides.push(Rect { ..hole, left: taken.right }) }
  if hole.top < taken.top { sides.push(Rect { ..hole, bottom: taken.top }) }
  if taken.bottom < hole.bottom { sides.push(Rect { ..hole, top: taken.bottom }) }
  sides
}

fn FreeSpace.add(edit self, added: Rect) {
  claim every rect: Rect {
    @is_free(rect) == ((old self).is_free(rect) or added.contains(rect))
  }

  if @holes.any(hole => hole.contains(added)) { return }
  @holes.retain(hole => not added.contains(hole))
  @holes.push(added)
}

pub fn FreeSpace.fill(edit self, taken: Rect) {
  claim every rect: Rect {
    @is_free(rect) == ((old self).is_free(rect) and not rect.overlaps(taken))
  }

  broken = @holes.filter(hole => hole.overlaps(taken))
  @holes.retain(hole => not hole.overlaps(taken))
  sides = broken.flat_map(hole => sides_around(hole, taken))
  prove every side in sides { (old self).is_free(side) and not side.overlaps(taken) }
  prove every hole in broken {
    every rect: Rect {
      if hole.contains(rect) and not rect.overlaps(taken) {
        any side in sides { side.contains(rect) }
      }
    }
  }

  spec unbroken = self
  for at, side in sides {
    invariant every rect: Rect {
      @is_free(rect) == (unbroken.is_free(rect) or any i in 0..at { sides[i].contains(rect) })
    }

    @add(side)
  }
}

// Returns the hole's bottom outside corner, if the ad fits there.
fn corner_of(hole: Rect, size: AdSize, outside: Edge) -> Rect? {
  if hole.width() < size.width or hole.depth() < size.depth { return none }
  left = if outside is :left { hole.left } else { hole.right - size.width }
  Rect.at(left, hole.bottom - size.depth, size.width, size.depth)
}

fn is_better(one: Rect, other: Rect, outside: Edge) -> Bool {
  if one.bottom != other.bottom { return one.bottom > other.bottom }
  if outside is :left { one.left < other.left } else { one.right > other.right }
}

spec fn has_size(rect: Rect, size: AdSize) -> Bool {
  rect.right - rect.left == size.width and rect.bottom - rect.top == size.depth
}

// Returns the free rectangle of this size that's lowest, and then nearest the outside edge.
pub fn FreeSpace.place_for(self, size: AdSize, outside: Edge) -> Rect? {
  claim if result is some(place) { @is_free(place) and has_size(place, size) }
  claim every other: Rect {
    if @is_free(other) and has_size(other, size) {
      result is some(place)
        and other.bottom <= place.bottom
        and (if other.bottom == place.bottom {
          if outside is :left { place.left <= other.left } else { other.right <= place.right }
        })
    }
  }

  var best: Rect? = none
  for hole in @holes {
    corner = corner_of(hole, size, outside) else continue
    if best is some(rival) and not is_better(corner, rival, outside) { continue }
    best = corner
  }

  best
}
