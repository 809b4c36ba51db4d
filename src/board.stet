// The facts that the search for the ads' pages works from.
import ./dummy { AdOutcome }
import ./edition { Edition }
import ./fallback { planned_stacking }
import ./geometry { Rect }
import ./stacking { AdSize, Edge, Stacking, stack, with_tall_ads_outside }

// Which ads are on each page, but not where. Every page's ads are known to stack.
pub type Assignment = List<List<Int>>

pub type Board {
  pub readonly edition: read Edition,
  // For each ad, the pages where it could run if it were alone.
  pub readonly homes: Frozen<List<List<Int>>>,
  tied: Frozen<List<List<Rect>>>,  // For each page, the room that tied stories take.
  wanted_by_stories: List<Int>,    // For each page, the area that ads lean away from,
  kept_for_stories: List<Int>,     // and the area that they may not take.
  // For each page, the ads that aren't restacked so long as they're the ones on it, and their
  // places.
  held: Frozen<List<Map<Int, Rect>>>,
}

fn homes_of(edition: Edition, ad: Int) -> List<Int> {
  if edition.locks.ads.get(ad) is some(spot) { return [spot.page] }
  var homes = edition.pages_where(page => edition.ads[ad].fits_alone_on(page))
  homes.retain(page => not edition.locks.pages.has(page))
  homes
}

pub fn Board.new(edition: Edition) -> Board {
  zeros = List.filled(edition.pages.size, 0)
  Board {
    edition,
    homes: Frozen.of(List.filled_by(edition.ads.size, ad => homes_of(edition, ad))),
    tied: Frozen.of(List.filled_by(edition.pages.size, page => edition.locks.tied_rects(page))),
    wanted_by_stories: zeros,
    kept_for_stories: zeros,
    held: Frozen.of(List.filled(edition.pages.size, Map<Int, Rect>())),
  }
}

pub fn Board.leaning_from(self, wanted: [Int]) -> Board {
  Board { ..self, wanted_by_stories: wanted }
}

pub fn Board.keeping(self, kept: [Int]) -> Board { Board { ..self, kept_for_stories: kept } }

// Keeps all of the area that these ads leave on the page, and a little more, so that it only has
// room for ads that are smaller in all.
pub fn Board.with_room_for_less(self, page: Int, ads: [Int]) -> Board {
  var board = copy self
  board.kept_for_stories[page] += @free_area(page, ads) + 1
  board
}

// The searches count on a page being arranged as it was, so long as it has the same ads. So call
// this for ads whose spots may not be how they'd be stacked.
pub fn Board.hold_spots(edit self, ads: [AdOutcome]) {
  var held = List.filled(@edition.pages.size, Map<Int, Rect>())
  for ad, outcome in ads {
    if outcome is :placed(spot) { held[spot.page][ad] = spot.rect }
  }

  @held = Frozen.of(held)
}

// Puts this page's tied parts in other places.
pub fn Board.move_tied(edit self, page: Int, rects: [Rect]) {
  @tied.edit_value(tied => tied[page] = copy rects)
}

pub fn Board.with_tied(self, page: Int, rects: [Rect]) -> Board {
  var board = copy self
  board.move_tied(page, rects)
  board
}

pub fn Board.has_a_choice(self, ad: Int) -> Bool { @homes[ad].size > 1 }

// Returns this page, and the one that faces it if there is one, in order.
pub fn Board.spread(self, page: Int) -> List<Int> {
  label = @edition.pages[page].label
  [page - 1, page, page + 1].filter(other => {
    @edition.pages.get(other) is some(near) and near.label.shares_spread(label)
  })
}

pub fn Board.competitors_among(self, ads: [Int], ad: Int) -> List<Int> {
  ads.filter(other => @edition.ads[ad].competes_with(@edition.ads[other]))
}

pub fn Board.competitors_near(self, assignment: Assignment, ad: Int, page: Int) -> List<Int> {
  @spread(page).flat_map(near => @competitors_among(assignment[near], ad))
}

pub fn Board.area(self, ads: [Int]) -> Int { ads.sum(ad => @edition.ads[ad].area()) }

// The area that's left for more ads, if the page has these.
pub fn Board.free_area(self, page: Int, ads: [Int]) -> Int {
  for_stories = @tied[page].sum(rect => rect.area()) + @kept_for_stories[page]
  @edition.pages[page].body().area() - for_stories - @area(ads)
}

// Where the ad has to be on its page, if it's locked or fixed.
fn Board.pinned_rect(self, ad: Int) -> Rect? {
  @edition.locks.ads.get(ad)?.rect else @edition.ads[ad].fixed_rect()
}

// Returns a rectangle for each of these ads, given those of the ones that aren't pinned.
fn Board.with_pinned(self, ads: [Int], take rects: List<Rect>) -> List<Rect> {
  for at, ad in ads {
    if @pinned_rect(ad) is some(rect) { rects.insert(at, rect) }
  }

  rects
}

pub fn Board.outside_edge(self, page: Int) -> Edge {
  if @edition.pages[page].label.number % 2 == 0 { :left } else { :right }
}

// Returns none unless these are just the ads whose spots are held on this page.
fn Board.held_rects(self, page: Int, ads: [Int]) -> List<Rect>? {
  if ads.size != @held[page].size { return none }
  var rects = List<Rect>()
  for ad in ads { rects.push(try @held[page].get(ad)) }
  rects
}

fn Board.stack_afresh(self, page_index: Int, ads: [Int], edit effort: Int) -> Stacking {
  page = @edition.pages[page_index]
  if @free_area(page_index, ads) < 0 { return :impossible }

  var fixed = copy @tied[page_index], sizes = List<AdSize>()
  for index in ads {
    ad = @edition.ads[index]
    if @pinned_rect(index) is some(rect) {
      if fixed.any(other => other.overlaps(rect)) { return :impossible }
      fixed.push(rect)
    } else {
      sizes.push(AdSize { width: ad.width, depth: ad.depth })
    }
  }

  match stack(page.body(), fixed, sizes, @outside_edge(page_index), edit effort) {
    :stacked(rects) => :stacked(@with_pinned(ads, rects))
    :impossible => :impossible
    :gave_up => :gave_up
  }
}

// Finds whether these ads fit on the page, and adds the work that it took to `effort`. It gives one
// way that they do, which `arrange` may improve on. If the stacker gives up, that's the saved
// plan's way, if it has one.
pub fn Board.try_stacking(self, page: Int, ads: [Int], edit effort: Int) -> Stacking {
  stacking = @stack_afresh(page, ads, edit effort)
  if stacking is :gave_up and planned_stacking(@edition, page, ads, @tied[page]) is some(rects) {
    return :stacked(rects)
  }

  stacking
}

// Returns the rectangles that these ads run in, or none if they don't stack.
pub fn Board.arrange(self, page: Int, ads: [Int], edit effort: Int) -> List<Rect>? {
  :stacked(stacked) = @try_stacking(page, ads, edit effort) else return none
  if @held_rects(page, ads) is some(rects) { return rects }

  var fixed = copy @tied[page], unpinned = List<Rect>()
  for at, ad in ads {
    if @pinned_rect(ad) is none { unpinned.push(stacked[at]) } else { fixed.push(stacked[at]) }
  }

  body = @edition.pages[page].body()
  @with_pinned(ads, with_tall_ads_outside(body, fixed, unpinned, @outside_edge(page), edit effort))
}

pub fn Board.is_section_front(self, page: Int) -> Bool {
  page == 0 or @edition.pages[page - 1].section.key != @edition.pages[page].section.key
}

// Returns the ad's homes, best first. That spreads the ads evenly, and spares the section fronts.
pub fn Board.preferred_pages(self, assignment: Assignment, ad: Int) -> List<Int> {
  @homes[ad].sorted_by(page => {
    used = @area(assignment[page]) + @wanted_by_stories[page]
    percent_full = 100 * used / @edition.pages[page].body().area()
    (@is_section_front(page), percent_full)
  })
}
