// The room that's left for stories on one page, and the shapes that they take in it.
//
// A story runs in legs, one for each of some neighboring columns. The legs start level, so that a
// headline can span them, and they end level unless something is in the way, as a stack of ads is.
import ./geometry { Rect }
import ./measures { inch }

pub const min_leg = inch

// Stories end on marks this far apart, so that neighbors often line up and the ruler is easy to
// read.
const foot_step = inch / 4

// A leftover that's shorter than this is unlikely to be used.
const useful_gap = 3 * inch

// A story that has this much depth for each of its columns looks about square.
const ideal_depth_per_column = 3 * inch / 2

// Neighboring gaps that are all free for at least a leg below `top`.
data Opening { top: Int, gaps: List<Rect> }

fn Opening.capacity(self) -> Int { @gaps.sum(gap => gap.bottom - @top) }

pub type NewsHole {
  gaps: List<List<Rect>>,          // The free stretches of each column that could hold a leg.
  pub readonly capacity: Int = 0,  // The column depth of the largest shape that fits.
}

pub fn NewsHole.new(body: Rect) -> NewsHole {
  var hole = NewsHole {
    gaps: List.filled_by(body.right, left => [Rect { ..body, left, right: left + 1 }]),
  }

  hole.fill([])
  hole
}

fn NewsHole.openings(self) -> List<Opening> {
  var openings = List<Opening>()
  for top in Set.of(@gaps.flat_map(column => column.map(gap => gap.top))) {
    var run = List<Rect>()
    for column in @gaps {
      if column.first_where(gap => gap.top <= top <= gap.bottom - min_leg) is some(gap) {
        run.push(gap)
      } else if not run.is_empty() {
        openings.push(Opening { top, gaps: replace(edit run, []) })
      }
    }

    if not run.is_empty() { openings.push(Opening { top, gaps: run }) }
  }

  openings
}

fn without(gap: Rect, taken: Rect) -> List<Rect> {
  if not gap.overlaps(taken) { return [gap] }
  var rest = List<Rect>()
  if gap.top < taken.top { rest.push(Rect { ..gap, bottom: taken.top }) }
  if taken.bottom < gap.bottom { rest.push(Rect { ..gap, top: taken.bottom }) }
  rest
}

pub fn NewsHole.fill(edit self, rects: [Rect]) {
  for rect in rects {
    for column in rect.left..rect.right {
      @gaps[column] = @gaps[column].flat_map(gap => without(gap, rect))
    }
  }

  for edit column in @gaps { column.retain(gap => gap.depth() >= min_leg) }
  @capacity = @openings().map(opening => opening.capacity()).max() else 0
}

// Returns the shortest legs that hold `need` with one in each gap.
fn Opening.legs(self, need: Int) -> List<Rect> {
  var left_over = need, columns = @gaps.size
  for room in @gaps.map(gap => gap.bottom - @top).sorted() {
    if room * columns >= left_over { break }
    left_over -= room
    columns -= 1
  }

  bottom = max((@top + left_over.ceil_div(columns)).round_up(foot_step), @top + min_leg)
  @gaps.map(gap => Rect { ..gap, top: @top, bottom: min(bottom, gap.bottom) })
}

// Lower is better: high on the page, close to square, and with little room wasted.
fn Opening.cost(self, legs: [Rect], need: Int) -> Int {
  var waste = legs.sum(leg => leg.depth()) - need, depth = 0
  for at, leg in legs {
    depth = max(depth, leg.depth())
    for leftover in [leg.top - @gaps[at].top, @gaps[at].bottom - leg.bottom] {
      if leftover < useful_gap { waste += leftover }
    }
  }

  2 * @top + (depth - legs.size * ideal_depth_per_column).abs() + 2 * waste
}

// Returns each shape that holds `need`, with its cost.
fn NewsHole.choices(self, need: Int) -> List<(Int, List<Rect>)> {
  var choices = List<(Int, List<Rect>)>()
  for opening in @openings() {
    for width in 1..=opening.gaps.size {
      // A story in the middle of an opening would split it in two.
      for gaps in [opening.gaps.first_items(width), opening.gaps.last_items(width)] {
        narrowed = Opening { top: opening.top, gaps }
        if narrowed.capacity() < need { continue }
        legs = narrowed.legs(need)
        choices.push((narrowed.cost(legs, need), legs))
      }
    }
  }

  choices
}

pub fn NewsHole.shapes(self, need: Int) -> Set<List<Rect>> {
  Set.of(@choices(need).map(((_, legs)) => legs))
}

// Returns the legs of the best shape that holds `need`, from left to right.
pub fn NewsHole.shape(self, need: Int) -> List<Rect> {
  require 0 < need <= @capacity

  choices = @choices(need)
  (choices.min_by(((cost, _)) => cost) else panic("the largest opening holds the capacity")).1
}
