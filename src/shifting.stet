// Moves the tied parts within their page, so that some ads stack around them.
import ./board { Board }
import ./geometry { Rect }
import ./news_hole { NewsHole }
import ./packing { Piece, pack, rects_of }
import ./stacking { AdSize, Edge, stack }

// The tied parts that may move, by page.
pub type Loose = Map<Int, List<Piece>>

// README.md gives the number of tries that this and admitting.stet's limit allow.
const effort_per_piece = 10_000

// Returns all of the pieces, with those that are `moving` shaped around the `taken` room and the
// others. Returns none unless these ads then stack around them.
pub fn repack(
  board: Board,
  page: Int,
  ads: [Int],
  taken: [Rect],
  moving: [Piece],
  staying: [Piece],
) -> List<Piece>? {
  var hole = NewsHole.new(board.edition.pages[page].body()), effort = 0
  hole.fill(taken + rects_of(staying))
  moved = try pack(hole, moving, packed => {
    board.with_tied(page, rects_of(packed + staying)).try_stacking(page, ads, edit effort)
      is :stacked(_)
  })

  moved + staying
}

// Returns the groups of pieces to try moving, by their indexes: each alone, those that are in the
// way of the `stacked` ads, and then all of them.
fn groups_of(pieces: [Piece], stacked: [Rect]) -> List<List<Int>> {
  all = List.filled_by(pieces.size, at => at)
  var groups: List<List<Int>> = all.map(at => [at])
  groups.push_unique(all.filter(at => {
    pieces[at].part.rects().any(rect => stacked.any(ad => ad.overlaps(rect)))
  }))

  groups.push_unique(all)
  groups
}

fn upside_down(body: Rect, rects: [Rect]) -> List<Rect> {
  across = body.top + body.bottom
  rects.map(rect => Rect { ..rect, top: across - rect.bottom, bottom: across - rect.top })
}

// Returns the things to shape the parts around, best first: the ads as they'd be `stacked` alone,
// just the fixed ones, and then the others gathered in each corner of the page.
fn obstacles(
  board: Board,
  page: Int,
  ads: [Int],
  stacked: [Rect],
  edit effort: Int,
) -> List<List<Rect>> {
  body = board.edition.pages[page].body()
  bookings = ads.map(ad => board.edition.ads[ad])
  fixed = bookings.filter_map(ad => ad.fixed_rect())
  sizes =
    bookings.filter(ad => ad.fixed is none).map(ad => AdSize { width: ad.width, depth: ad.depth })
  var choices: List<List<Rect>> = [stacked]
  choices.push_unique(fixed)
  if fixed.is_empty() or sizes.is_empty() { return choices }

  for edge in Edge.all {
    if stack(body, fixed, sizes, edge, edit effort) is :stacked(low) { choices.push(fixed + low) }
    if stack(body, upside_down(body, fixed), sizes, edge, edit effort) is :stacked(high) {
      choices.push(fixed + upside_down(body, high))
    }
  }

  choices
}

// Returns the page's pieces, at the lengths that they have, in places that these ads stack around.
pub fn shift(
  board: Board,
  page: Int,
  pieces: [Piece],
  ads: [Int],
  edit effort: Int,
) -> List<Piece>? {
  need = pieces.sum(piece => piece.part.need())
  if need + board.area(ads) > board.edition.pages[page].body().area() { return none }
  stacked = try board.with_tied(page, []).arrange(page, ads, edit effort)

  effort += effort_per_piece * pieces.size
  choices = obstacles(board, page, ads, stacked, edit effort)
  for group in groups_of(pieces, stacked) {
    var moving = List<Piece>(), staying = List<Piece>()
    for at, piece in pieces {
      if group.has(at) { moving.push(piece) } else { staying.push(piece) }
    }

    around_the_rest = board.with_tied(page, rects_of(staying)).try_stacking(page, ads, edit effort)
    if around_the_rest is not :stacked(_) { continue }
    for taken in choices {
      if repack(board, page, ads, taken, moving, staying) is some(packed) { return packed }
    }
  }

  none
}
