// The free rectangles on one page, and where a standby ad goes among them.
import ./geometry { Rect }
import ./stacking { AdSize, Edge }

// Has the free rectangles that can't grow in any direction. They may overlap each other, so
// anything that fits on the page fits within a single one of them.
pub type FreeSpace { holes: List<Rect> }

pub fn FreeSpace.new(body: Rect) -> FreeSpace { FreeSpace { holes: [body] } }

// Returns all of the hole that's on each side of `taken`, which overlaps it.
fn sides_around(hole: Rect, taken: Rect) -> List<Rect> {
  var sides = List<Rect>()
  if hole.left < taken.left { sides.push(Rect { ..hole, right: taken.left }) }
  if taken.right < hole.right { sides.push(Rect { ..hole, left: taken.right }) }
  if hole.top < taken.top { sides.push(Rect { ..hole, bottom: taken.top }) }
  if taken.bottom < hole.bottom { sides.push(Rect { ..hole, top: taken.bottom }) }
  sides
}

fn FreeSpace.add(edit self, added: Rect) {
  if @holes.any(hole => hole.contains(added)) { return }
  @holes.retain(hole => not added.contains(hole))
  @holes.push(added)
}

pub fn FreeSpace.fill(edit self, taken: Rect) {
  broken = @holes.filter(hole => hole.overlaps(taken))
  @holes.retain(hole => not hole.overlaps(taken))
  for hole in broken {
    for side in sides_around(hole, taken) { @add(side) }
  }
}

// Returns the hole's bottom outside corner, if the ad fits there.
fn corner_of(hole: Rect, size: AdSize, outside: Edge) -> Rect? {
  if hole.width() < size.width or hole.depth() < size.depth { return none }
  left = if outside is :left { hole.left } else { hole.right - size.width }
  Rect.at(left, hole.bottom - size.depth, size.width, size.depth)
}

fn is_better(one: Rect, other: Rect, outside: Edge) -> Bool {
  if one.bottom != other.bottom { return one.bottom > other.bottom }
  if outside is :left { one.left < other.left } else { one.right > other.right }
}

// Returns the free rectangle of this size that's lowest, and then nearest the outside edge.
pub fn FreeSpace.place_for(self, size: AdSize, outside: Edge) -> Rect? {
  var best: Rect? = none
  for hole in @holes {
    corner = corner_of(hole, size, outside) else continue
    if best is some(rival) and not is_better(corner, rival, outside) { continue }
    best = corner
  }

  best
}
