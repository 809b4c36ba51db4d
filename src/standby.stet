// Plugs the holes in a finished layout with the standby ads, in row order. Nothing moves for them.
import ./ad_placing { why_homeless }
import ./board { Board, Assignment }
import ./dummy { AdOutcome, AdProblem, Dummy, Spot, ads_on }
import ./edition { Edition }
import ./free_space { FreeSpace }
import ./stacking { AdSize }

// What's on each page so far, and the room that it leaves.
type Pages { board: Board, assignment: Assignment, spaces: List<FreeSpace> }

fn Pages.new(edition: Edition, dummy: Dummy) -> Pages {
  from edition

  var spaces = edition.pages.map(page => FreeSpace.new(page.body()))
  for spot in dummy.spots() { spaces[spot.page].fill(spot.rect) }
  assignment = List.filled_by(edition.pages.size, page => ads_on(dummy.ads, page))
  Pages { board: Board.new(edition), assignment, spaces }
}

// Fails with the reason that the ad can't run.
fn Pages.spot_for(self, ad: Int) -> Spot {
  booking = @board.edition.ads[ad]
  if @board.homes[ad].is_empty() { fail why_homeless(@board.edition, booking) }

  size = AdSize { width: booking.width, depth: booking.depth }
  var in_the_way = Set<Int>()
  for page in @board.homes[ad].sorted_by(page => @board.is_section_front(page)) {
    rect = @spaces[page].place_for(size, @board.outside_edge(page)) else continue
    competitors = @board.competitors_near(@assignment, ad, page)
    if competitors.is_empty() { return Spot { page, rect } }
    in_the_way.extend(competitors)
  }

  if in_the_way.is_empty() { fail AdProblem.no_free_space }
  fail AdProblem.conflict(in_the_way.keys())
}

fn Pages.place(edit self, ad: Int) -> AdOutcome {
  spot = @spot_for(ad) catch problem { return :left_out(problem) }
  @assignment[spot.page].push(ad)
  @spaces[spot.page].fill(spot.rect)
  :placed(spot)
}

// `firm` is the dummy of `edition.without_standby()`.
pub fn add_standby(edition: Edition, firm: Dummy) -> Dummy {
  require firm.ads.size == edition.firm_rows().size
  claim result.stories == firm.stories and result.ads.size == edition.ads.size
  claim every at, row in edition.firm_rows() { result.ads[row].spot() == firm.ads[at].spot() }
  claim every at, row in edition.firm_rows() {
    result.ads[row] == firm.ads[at].renumbered(edition.firm_rows())
  }

  rows = edition.firm_rows()
  var dummy = Dummy {
    ads: List<AdOutcome>.filled(edition.ads.size, :left_out(:no_free_space)),
    stories: firm.stories,
  }

  for at, row in rows { dummy.ads[row] = firm.ads[at].renumbered(rows) }
  if rows.size == edition.ads.size { return dummy }

  var pages = Pages.new(edition, dummy)
  for ad in 0..edition.ads.size {
    if not edition.is_firm(ad) { dummy.ads[ad] = pages.place(ad) }
  }

  dummy
}
