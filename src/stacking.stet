// Stacks one page's ads from the bottom, around the ads that are fixed there.
//
// The search sweeps up the page one level at a time, and along each level from the outside edge. It
// tries the widest ads first, so its first attempt is the usual pyramid, and it backtracks if that
// leaves an ad over. Any arrangement can be let fall until each ad rests on something, so trying
// only those misses no way of fitting them.
import ./geometry { Rect }
import ./news_hole { min_leg }

pub data AdSize { width: Int, depth: Int }
pub type Edge = left | right

pub type Stacking =
  | stacked(List<Rect>)  // in the order of the sizes
  | impossible
  | gave_up

// How much effort may go into backtracking. The first attempt is always finished.
const max_retry_effort = 100_000

// The ads of one size that are still to be stacked, by their indexes. They may be held to a column.
data Pile { size: AdSize, column: Int?, ads: List<Int> }

// A place in the sweep: the level that an ad's bottom would be on, its column, and its pile.
data Cursor { level: Int, column: Int, pile: Int }
data Move { cursor: Cursor, ad: Int, rect: Rect, skyline_before: List<Int> }

// `skyline` has the top of the highest stacked ad in each column. It leaves out the fixed ads,
// since there may be room below those.
data Sweep { body: Rect, fixed: List<Rect>, piles: List<Pile>, skyline: List<Int> }

fn piles_of(sizes: [AdSize], columns: Map<Int, Int>) -> List<Pile> {
  var by_size = Map<AdSize, List<Int>>()
  for ad, size in reverse sizes {
    if not columns.has(ad) { by_size.get_or_insert(size, []).push(ad) }
  }

  held = columns.map((ad, column) => Pile { size: sizes[ad], column, ads: [ad] })
  held + by_size
    .map((size, ads) => Pile { size, column: none, ads })
    .sorted_by(pile => (-pile.size.width, -pile.size.depth))
}

fn Sweep.can_hold(self, rect: Rect) -> Bool {
  if not @body.contains(rect) or @fixed.any(other => other.overlaps(rect)) { return false }
  below = @skyline[rect.left..rect.right]
  if below.any(top => top < rect.bottom) { return false }
  below.has(rect.bottom)
    or @fixed.any(
      other => other.top == rect.bottom and other.left < rect.right and rect.left < other.right
    )
}

fn Sweep.level_above(self, level: Int) -> Int? {
  var next: Int? = none
  for top in @skyline {
    if top < level { next = max(next else top, top) }
  }

  for rect in @fixed {
    if rect.top < level { next = max(next else rect.top, rect.top) }
  }

  next
}

// Whether the ads that are left could still fit above this level, going by their depths and area.
fn Sweep.has_room_above(self, level: Int) -> Bool {
  free_area = @skyline.sum(top => min(top, level) - @body.top)
    - @fixed.sum(rect => rect.width() * max(min(rect.bottom, level) - rect.top, 0))
  @piles.sum(pile => pile.ads.size * pile.size.width * pile.size.depth) <= free_area
    and @piles.all(pile => pile.ads.is_empty() or pile.size.depth <= level - @body.top)
}

// Returns the first place, at `start` or later in the sweep, where an ad can rest.
fn Sweep.next_place(self, start: Cursor, edit effort: Int) -> (Cursor, Rect)? {
  var cursor = start
  effort += @piles.size + @skyline.size
  while @has_room_above(cursor.level) {
    while cursor.column < @body.right {
      while cursor.pile < @piles.size and @skyline[cursor.column] >= cursor.level {
        pile = @piles[cursor.pile]
        rect =
          Rect.at(cursor.column, cursor.level - pile.size.depth, pile.size.width, pile.size.depth)
        may_go_here = not pile.ads.is_empty() and (pile.column else cursor.column) == cursor.column
        if may_go_here and @can_hold(rect) { return (cursor, rect) }
        cursor.pile += 1
        effort += 1
      }

      cursor = Cursor { ..cursor, column: cursor.column + 1, pile: 0 }
    }

    cursor = Cursor { level: try @level_above(cursor.level), column: 0, pile: 0 }
    effort += @piles.size + @skyline.size
  }

  none
}

fn Sweep.put(edit self, cursor: Cursor, rect: Rect) -> Move {
  ad = @piles[cursor.pile].ads.pop() else panic("next_place skips empty piles")
  move = Move { cursor, ad, rect, skyline_before: @skyline }
  for column in rect.left..rect.right { @skyline[column] = rect.top }
  move
}

fn Sweep.undo(edit self, move: Move) {
  @piles[move.cursor.pile].ads.push(move.ad)
  @skyline = move.skyline_before
}

// The sweep always starts at the left, so a page that's stacked toward the right is mirrored.
fn seen_from(edge: Edge, body: Rect, rect: Rect) -> Rect {
  match edge {
    :left => rect
    :right => Rect { ..rect, left: body.right - rect.right, right: body.right - rect.left }
  }
}

// Adds the steps that it took to `effort`. Whether it succeeds doesn't depend on the sizes' order.
// `columns` holds some of the ads that many columns in from the edge.
pub fn stack(
  body: Rect,
  fixed: [Rect],
  sizes: [AdSize],
  toward: Edge,
  edit effort: Int,
  columns: Map<Int, Int> = Map(),
) -> Stacking {
  require body.left == 0

  var sweep = Sweep {
    body,
    fixed: fixed.map(rect => seen_from(toward, body, rect)),
    piles: piles_of(sizes, columns),
    skyline: List.filled(body.right, body.bottom),
  }

  var moves = List<Move>(), cursor = Cursor { level: body.bottom, column: 0, pile: 0 }
  var give_up_at: Int? = none
  while moves.size < sizes.size {
    if sweep.next_place(cursor, edit effort) is some((found, rect)) {
      moves.push(sweep.put(found, rect))
      cursor = Cursor { level: found.level, column: rect.right, pile: 0 }
    } else {
      last = moves.pop() else return :impossible
      limit = give_up_at else (effort + max_retry_effort)
      if effort > limit { return :gave_up }
      give_up_at = limit
      sweep.undo(last)
      cursor = Cursor { ..last.cursor, pile: last.cursor.pile + 1 }
    }
  }

  moves.sort_by(move => move.ad)
  :stacked(moves.map(move => seen_from(toward, body, move.rect)))
}

// Whether an ad is too deep for text to pass above it.
fn is_tall(body: Rect, rect: Rect) -> Bool { body.depth() - rect.depth() < min_leg }

// Restacks these ads so that the tall ones stand side by side from the edge, for as long as the
// others still fit. In the middle of the page, one would cut the stories' room in two.
pub fn with_tall_ads_outside(
  body: Rect,
  fixed: [Rect],
  take rects: List<Rect>,
  toward: Edge,
  edit effort: Int,
) -> List<Rect> {
  sizes = rects.map(rect => AdSize { width: rect.width(), depth: rect.depth() })
  var waiting = List.filled_by(rects.size, ad => ad).filter(ad => is_tall(body, rects[ad]))
  waiting.sort_by(ad => (-sizes[ad].width, -sizes[ad].depth))
  walls = fixed.filter(rect => is_tall(body, rect)).map(rect => seen_from(toward, body, rect))

  var columns = Map<Int, Int>(), edge = 0, failed = Set<AdSize>()
  loop {
    while walls.first_where(wall => wall.left == edge) is some(wall) { edge = wall.right }
    there = waiting.first_where(ad => seen_from(toward, body, rects[ad]).left == edge)
    ad = (there else waiting.first_where(ad => not failed.has(sizes[ad]))) else return rects
    columns[ad] = edge
    if there is none {
      :stacked(restacked) = stack(body, fixed, sizes, toward, edit effort, columns) else {
        _ = columns.swap_remove(ad)
        _ = failed.add(sizes[ad])
        continue
      }

      rects = restacked
    }

    edge += sizes[ad].width
    waiting.retain(other => other != ad)
    failed.clear()
  }
}
