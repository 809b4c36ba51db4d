// Lets in the ordinary ads that a tied part shuts out, by moving it within its page. That comes
// after the other ads are placed, so that none loses its place for it, and no part moves for an ad
// that could run without that.
import ./ad_placing { in_order_of_precedence, place_ads, assignment_of, spots_of, with_ad }
import ./ad_search { make_room }
import ./board { Board, Assignment }
import ./dummy { AdOutcome }
import ./edition { Edition }
import ./locks { Locks }
import ./packing { Piece, rects_of }
import ./search_limits { max_tied_pages_per_ad }
import ./shifting { Loose, effort_per_piece, shift }

const effort_to_admit = max_tied_pages_per_ad * effort_per_piece

// All that goes ahead of the stories that aren't tied: the ads, and the locks with the tied parts
// in the places that go with those.
pub data Groundwork { ads: List<AdOutcome>, locks: Locks }

fn loose_parts(edition: Edition) -> Loose {
  var loose = Map<Int, List<Piece>>()
  for page in 0..edition.pages.size {
    if edition.locks.pages.has(page) { continue }
    pieces = edition.locks.pieces_on(page)
    if not pieces.is_empty() { loose[page] = pieces }
  }

  loose
}

fn lacks_room(outcome: AdOutcome) -> Bool {
  outcome is :left_out(:overlaps_tied(_) | :no_room(_) | :forces_together(_, _, _))
}

// Returns an assignment that has this ad too, and the `loose` parts that have to move for that. If
// they're on several pages, it looks for a way that spares one.
fn assignment_with(
  board: Board,
  assignment: Assignment,
  ad: Int,
  loose: Loose,
) -> (Assignment, Loose)? {
  :found(next) =
    make_room(board, copy assignment, ad, :kept_apart, effort_to_admit, loose) else return none
  var moving = copy loose, effort = 0
  moving.retain((page, _) => board.try_stacking(page, next[page], edit effort) is not :stacked(_))
  if moving.size > 1 {
    for spared, _ in moving {
      var fewer = copy moving
      fewer.retain((page, _) => page != spared)
      if assignment_with(board, assignment, ad, fewer) is some(found) { return found }
    }
  }

  (next, moving)
}

// Returns the assignment with the ads that come in, and the locks as that leaves them.
fn shift_for_ads(edition: Edition, ads: [AdOutcome]) -> (Assignment, Locks) {
  var assignment = assignment_of(edition, ads)
  var locks = copy edition.locks
  var loose = loose_parts(edition)
  if loose.is_empty() { return (assignment, locks) }

  var board = Board.new(edition), effort = 0
  for ad in in_order_of_precedence(edition) {
    if not lacks_room(ads[ad]) { continue }
    (next, moving) = assignment_with(board, assignment, ad, loose) else continue
    assignment = next
    for page, pieces in moving {
      moved =
        shift(board, page, pieces, assignment[page], edit effort) else panic("the search did that")
      for piece in moved { locks.replace_part(piece.key, piece.part) }
      board.move_tied(page, rects_of(moved))
      loose[page] = moved
    }
  }

  (assignment, locks)
}

// Decides which ads run, around the tied parts at the lengths that the saved plan gives them.
pub fn admit_ads(edition: Edition) -> Groundwork {
  claim result.ads.size == place_ads(edition).size and every ad, outcome in place_ads(edition) {
    if outcome is :placed(_) { result.ads[ad] is :placed(_) }
  }

  var ads = place_ads(edition)
  (shifted_assignment, locks) = shift_for_ads(edition, ads)
  if shifted_assignment == assignment_of(edition, ads) { return Groundwork { ads, locks } }

  // A fixed ad that's still left out may not overlap the same parts as it did.
  shifted = Edition { ..edition, locks }
  board = Board.new(shifted)
  var assignment = shifted_assignment
  for ad in in_order_of_precedence(edition) {
    if ads[ad] is not :left_out(:overlaps_tied(_)) or assignment.any(page => page.has(ad)) {
      continue
    }

    assignment = with_ad(board, assignment, ad) catch problem {
      ads[ad] = :left_out(problem)
      continue
    }
  }

  for (ad, spot) in spots_of(board, assignment) { ads[ad] = :placed(spot) }
  Groundwork { ads, locks }
}
