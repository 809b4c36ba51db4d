// Places the ads one at a time. Once an ad is in, it's never left out for a later one.
import ./board { Board, Plan }
import ./dummy { AdOutcome, AdProblem, Spot }
import ./edition { Ad, Edition }

// The ads that were promised the most go first, and then the largest.
fn precedence(ad: Ad) -> (Int, Int) {
  promise = if ad.fixed is not none {
    0
  } else if ad.target.page is not none {
    1
  } else if ad.target.section is not none {
    2
  } else {
    3
  }

  (promise, -ad.area())
}

fn why_homeless(edition: Edition, ad: Ad) -> AdProblem {
  if not edition.pages.any(page => ad.target.allows(page)) { return :no_such_page }
  if not edition.pages.any(page => ad.may_run_on(page)) { return :only_open_pages }
  if ad.fixed is none { :too_large } else { :off_page }
}

fn fixed_ads_in_the_way(board: Board, plan: Plan, ad: Int) -> List<Int> {
  rect = board.edition.ads[ad].fixed_rect() else return []
  plan[board.homes[ad][0]].filter(other => {
    board.edition.ads[other].fixed_rect() is some(taken) and taken.overlaps(rect)
  })
}

// Returns the plan with this ad in it, or fails with the reason that it can't run.
fn with_ad(board: Board, plan: Plan, ad: Int) -> Plan {
  homes = board.homes[ad]
  if homes.is_empty() { fail why_homeless(board.edition, board.edition.ads[ad]) }
  if homes.all(page => not board.competitors_near(plan, ad, page).is_empty()) {
    fail AdProblem.conflict(
      Set.of(homes.flat_map(page => board.competitors_near(plan, ad, page))).keys()
    )
  }

  in_the_way = fixed_ads_in_the_way(board, plan, ad)
  if not in_the_way.is_empty() { fail AdProblem.overlaps(in_the_way) }

  var effort = 0
  for page in board.preferred_pages(plan, ad) {
    if not board.competitors_near(plan, ad, page).is_empty() { continue }
    if board.arrange(page, plan[page] + [ad], edit effort) is :stacked(_) {
      var next = copy plan
      next[page].push(ad)
      return next
    }
  }

  fail AdProblem.no_room
}

pub fn place_ads(edition: Edition) -> List<AdOutcome> {
  board = Board.new(edition)
  var plan: Plan = List.filled(edition.pages.size, List<Int>())
  var outcomes = List<AdOutcome?>.filled(edition.ads.size, none)
  for ad in List
      .filled_by(edition.ads.size, ad => ad)
      .sorted_by(ad => precedence(edition.ads[ad])) {
    plan = with_ad(board, plan, ad) catch problem {
      outcomes[ad] = :left_out(problem)
      continue
    }
  }

  var effort = 0
  for page, ads in plan {
    :stacked(rects) = board.arrange(page, ads, edit effort) else panic("a plan's pages stack")
    for at, ad in ads { outcomes[ad] = :placed(Spot { page, rect: rects[at] }) }
  }

  outcomes.map(outcome => outcome else panic("an ad is in the plan unless it was left out"))
}
