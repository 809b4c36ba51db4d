// Moves the tied parts within their page, so that some ads stack around them.
import ./board { Board }
import ./geometry { Rect }
import ./news_hole { NewsHole }
import ./packing { Piece, pack, rects_of }
import ./stacking { AdSize, Edge, stack }

// The tied parts that may move, by page.
pub type Loose = Map<Int, List<Piece>>

// What a try at a page costs for each of its tied parts, in the stacker's steps.
pub const effort_per_piece = 10_000

// Returns all of the pieces, with those that are `moving` shaped around the `taken` room and the
// others. Returns none unless these ads then stack around them.
pub fn repack(
  board: Board,
  page: Int,
  ads: [Int],
  taken: [Rect],
  moving: [Piece],
  staying: [Piece],
) -> List<Piece>? {
  var hole = NewsHole.new(board.edition.pages[page].body()), effort = 0
  hole.fill(taken + rects_of(staying))
  moved = try pack(hole, moving, packed => {
    board.with_tied(page, rects_of(packed + staying)).try_stacking(page, ads, edit effort)
      is :stacked(_)
  })

  moved + staying
}

// Returns the groups of pieces to try moving, by their indexes: each alone, those that are in the
// way of the `stacked` ads, and then all of them.
fn groups_of(pieces: [Piece], stacked: [Rect]) -> List<List<Int>> {
  all = List.filled_by(pieces.size, at => at)
  var groups: List<List<Int>> = all.map(at => [at])
  groups.push_unique(all.filter(at => {
    pieces[at].part.rects().any(rect => stacked.any(ad => ad.overlaps(rect)))
  }))

  groups.push_unique(all)
  groups
}

fn upside_down(body: Rect, rects: [Rect]) -> List<Rect> {
  across = body.top + body.bottom
  rects.map(rect => Rect { ..rect, top: across - rect.bottom, bottom: across - rect.top })
}

// Whether the page has the area for these pieces and ads together.
pub fn has_area_for(board: Board, page: Int, pieces: [Piece], ads: [Int]) -> Bool {
  need = pieces.sum(piece => piece.part.need())
  need + board.area(ads) <= board.edition.pages[page].body().area()
}

// Returns the ads' rectangles as they'd be if the page had no tied parts.
pub fn stacked_alone(board: Board, page: Int, ads: [Int], edit effort: Int) -> List<Rect>? {
  board.with_tied(page, []).arrange(page, ads, edit effort)
}

fn fixed_rects(board: Board, ads: [Int]) -> List<Rect> {
  ads.filter_map(ad => board.edition.ads[ad].fixed_rect())
}

// Returns the things to shape the parts around, best first: these `arrangements` of all the ads,
// and then just the fixed ones, so that the rest stack in what the parts leave.
pub fn obstacles(board: Board, ads: [Int], arrangements: [List<Rect>]) -> List<List<Rect>> {
  var choices = List<List<Rect>>()
  for rects in arrangements { choices.push_unique(rects) }
  choices.push_unique(fixed_rects(board, ads))
  choices
}

// Returns the fixed ads with the others gathered in each corner of the page, if it has both kinds.
fn gathered_in_corners(board: Board, page: Int, ads: [Int], edit effort: Int) -> List<List<Rect>> {
  body = board.edition.pages[page].body()
  fixed = fixed_rects(board, ads)
  sizes = ads
    .map(ad => board.edition.ads[ad])
    .filter(ad => ad.fixed is none)
    .map(ad => AdSize { width: ad.width, depth: ad.depth })
  if fixed.is_empty() or sizes.is_empty() { return [] }

  var corners = List<List<Rect>>()
  for edge in Edge.all {
    if stack(body, fixed, sizes, edge, edit effort) is :stacked(low) { corners.push(fixed + low) }
    if stack(body, upside_down(body, fixed), sizes, edge, edit effort) is :stacked(high) {
      corners.push(fixed + upside_down(body, high))
    }
  }

  corners
}

// Returns the page's pieces, at the lengths that they have, in places that these ads stack around.
pub fn shift(
  board: Board,
  page: Int,
  pieces: [Piece],
  ads: [Int],
  edit effort: Int,
) -> List<Piece>? {
  if not has_area_for(board, page, pieces, ads) { return none }
  stacked = try stacked_alone(board, page, ads, edit effort)

  effort += effort_per_piece * pieces.size
  choices = obstacles(board, ads, [stacked]) + gathered_in_corners(board, page, ads, edit effort)
  for group in groups_of(pieces, stacked) {
    var moving = List<Piece>(), staying = List<Piece>()
    for at, piece in pieces {
      if group.has(at) { moving.push(piece) } else { staying.push(piece) }
    }

    around_the_rest = board.with_tied(page, rects_of(staying)).try_stacking(page, ads, edit effort)
    if around_the_rest is not :stacked(_) { continue }
    for taken in choices {
      if repack(board, page, ads, taken, moving, staying) is some(packed) { return packed }
    }
  }

  none
}
