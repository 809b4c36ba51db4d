// Places the ads one at a time. Once an ad is in, it may change pages, but it's never left out for
// a later one.
import ./ad_search { effort_to_move, make_room }
import ./board { Board, Assignment }
import ./conflicts { competitors_crowding_out, competitors_together }
import ./dummy { AdOutcome, AdProblem, Spot, ads_on, same_ads_run }
import ./edition { Ad, Edition }
import ./fallback { AdFallback }

// The ads that were promised the most go first, and then the largest.
fn precedence(ad: Ad) -> (Int, Int) {
  promise = if ad.fixed is not none {
    0
  } else if ad.target.page is not none {
    1
  } else if ad.target.section is not none {
    2
  } else {
    3
  }

  (promise, -ad.area())
}

pub fn why_homeless(edition: Edition, ad: Ad) -> AdProblem {
  if not edition.pages.any(page => ad.target.allows(page)) { return :no_such_page }
  if not edition.pages.any(page => ad.may_run_on(page)) { return :only_open_pages }
  if edition.pages.any(page => ad.fits_alone_on(page)) { return :needs_locked_page }
  if ad.fixed is none { :too_large } else { :off_page }
}

fn fixed_ads_in_the_way(board: Board, assignment: Assignment, ad: Int) -> List<Int> {
  rect = board.edition.ads[ad].fixed_rect() else return []
  assignment[board.homes[ad][0]].filter(other => {
    board.edition.ads[other].fixed_rect() is some(taken) and taken.overlaps(rect)
  })
}

fn tied_stories_in_the_way(board: Board, ad: Int) -> List<Text> {
  rect = board.edition.ads[ad].fixed_rect() else return []
  board.edition.locks.tied_under(Spot { page: board.homes[ad][0], rect })
}

// Returns the assignment with this ad in it, or fails with the reason that it can't run.
pub fn with_ad(board: Board, assignment: Assignment, ad: Int) -> Assignment {
  if board.homes[ad].is_empty() { fail why_homeless(board.edition, board.edition.ads[ad]) }
  if competitors_crowding_out(board, assignment, ad) is some(others) {
    fail AdProblem.conflict(others)
  }

  tied = tied_stories_in_the_way(board, ad)
  if not tied.is_empty() { fail AdProblem.overlaps_tied(tied) }
  in_the_way = fixed_ads_in_the_way(board, assignment, ad)
  if not in_the_way.is_empty() { fail AdProblem.overlaps(in_the_way) }

  miss = match make_room(board, copy assignment, ad, :kept_apart) {
    :found(next) => return next
    :missed(miss) => miss
  }

  certainty = miss.certainty
  if not miss.met_competitors { fail AdProblem.no_room(certainty) }

  // If it fits once competitors may meet, then keeping them apart is what leaves it out.
  :found(relaxed) =
    make_room(board, copy assignment, ad, :ignored) else fail AdProblem.no_room(certainty)
  (one, other) = competitors_together(board, relaxed) else return relaxed
  fail AdProblem.forces_together(one, other, certainty)
}

pub fn in_order_of_precedence(edition: Edition) -> List<Int> {
  List.filled_by(edition.ads.size, ad => ad).sorted_by(ad => precedence(edition.ads[ad]))
}

// The ads that run, on their pages and in order.
pub fn assignment_of(edition: Edition, ads: [AdOutcome]) -> Assignment {
  var assignment: Assignment = List.filled(edition.pages.size, List<Int>())
  for ad, outcome in ads {
    if outcome is :placed(spot) { assignment[spot.page].push(ad) }
  }

  assignment
}

// Returns each ad in the assignment, with its spot.
pub fn spots_of(board: Board, assignment: Assignment) -> List<(Int, Spot)> {
  var spots = List<(Int, Spot)>(), effort = 0
  for page, ads in assignment {
    rects = board.arrange(page, ads, edit effort) else panic("an assignment's pages stack")
    for at, ad in ads { spots.push((ad, Spot { page, rect: rects[at] })) }
  }

  spots
}

// Decides which ads run. The stories have no say in it: the search has a limit, so even the order
// in which it tries the pages can cost an ad its place.
pub fn place_ads(edition: Edition) -> List<AdOutcome> {
  board = Board.new(edition)
  var assignment: Assignment = List.filled(edition.pages.size, List<Int>())
  var outcomes = List<AdOutcome?>.filled(edition.ads.size, none)
  for ad, spot in edition.locks.ads { assignment[spot.page].push(ad) }

  var fallback = AdFallback.new(assignment)
  for ad in in_order_of_precedence(edition) {
    if edition.locks.ads.has(ad) { continue }
    assignment = with_ad(board, assignment, ad) catch problem {
      fallback.with_ad(board, ad) else {
        outcomes[ad] = :left_out(problem)
        continue
      }
    }

    fallback.add(board, ad)
  }

  for (ad, spot) in spots_of(board, assignment) { outcomes[ad] = :placed(spot) }
  outcomes.map(outcome => outcome else panic("an ad is in the assignment unless it was left out"))
}

// Returns these outcomes with the assignment's ads in their new spots.
pub fn moved_to(board: Board, assignment: Assignment, ads: [AdOutcome]) -> List<AdOutcome> {
  claim same_ads_run(ads, result)

  var moved = copy ads
  for (ad, spot) in spots_of(board, assignment) {
    if ads[ad] is :left_out(_) { panic("an ad that's left out isn't in an assignment") }
    moved[ad] = :placed(spot)
  }

  moved
}

// Lifts these ads, which run, and finds them room as this board prefers. Others move only if they
// have to. Returns none if one finds no room.
pub fn place_again(board: Board, ads: [AdOutcome], lifted: [Int]) -> List<AdOutcome>? {
  claim if result is some(moved) { same_ads_run(ads, moved) }

  var assignment: Assignment = List.filled(board.edition.pages.size, List<Int>())
  var thinned = Set<Int>()
  in_hand = Set.of(lifted)
  for ad, outcome in ads {
    :placed(spot) = outcome else continue
    if in_hand.has(ad) { _ = thinned.add(spot.page) } else { assignment[spot.page].push(ad) }
  }

  // The stacker can give up on some of the ads that it stacked before.
  var effort = 0
  for page in thinned {
    if board.try_stacking(page, assignment[page], edit effort) is not :stacked(_) { return none }
  }

  for ad in lifted {
    :found(next) = make_room(board, assignment, ad, :kept_apart, effort_to_move) else return none
    assignment = next
  }

  moved_to(board, assignment, ads)
}

// Returns the page's ads that could leave it, in the order to send them away: the largest first.
pub fn ads_to_send_away(board: Board, ads: [AdOutcome], page: Int) -> List<Int> {
  ads_on(ads, page)
    .filter(ad => board.has_a_choice(ad))
    .sorted_by(ad => -board.edition.ads[ad].area())
}

// Moves the ad off this page. The page has to end up with less of it in ads, so only smaller ones
// can take this one's place. Returns none if it finds no way.
pub fn send_away(board: Board, ads: [AdOutcome], ad: Int, page: Int) -> List<AdOutcome>? {
  claim if result is some(moved) { same_ads_run(ads, moved) }

  place_again(board.with_room_for_less(page, ads_on(ads, page)), ads, [ad])
}

// Returns the ads that run, and could be on this page or another, in order of precedence.
pub fn ads_with_a_choice_of(board: Board, ads: [AdOutcome], page: Int) -> List<Int> {
  in_order_of_precedence(board.edition).filter(ad => {
    ads[ad] is :placed(_) and board.has_a_choice(ad) and board.homes[ad].has(page)
  })
}
