// Gives the tied stories their new lengths. That comes after the ads are chosen, so that none is
// left out for the extra length, and before any other story has room.
import ./ad_placing { ads_to_send_away, moved_to, send_away }
import ./admitting { Groundwork }
import ./board { Board, Assignment }
import ./dummy { AdOutcome, Part, Spot, ads_on, same_ads_run }
import ./edition { Edition, Story }
import ./geometry { Rect }
import ./locking { Fault, Refusal }
import ./locks { Locks }
import ./measures { inches }
import ./packing { Piece, rects_of }
import ./shifting { has_area_for, obstacles, repack, stacked_alone }

// The ads, and the tied parts of one page.
data TiedFit { ads: List<AdOutcome>, pieces: List<Piece> }

// `most` is the greatest length that the part did find room for.
data NoRoom { most: Int }

// A search for room for one `piece` on its page, where the `others` are tied too. They all still
// have their old lengths and legs.
type Resizer { board: read Board, page: Int, piece: Piece, others: List<Piece> }

fn Resizer.new(board: Board, locks: Locks, story: Story, page: Int) -> Resizer {
  var others = locks.pieces_on(page)
  at = others.find_where(piece => piece.key == story.slug.key) else panic("it's on this page")
  piece = others.remove(at)
  Resizer { board, page, piece, others }
}

fn Resizer.piece_of_length(self, length: Int) -> Piece {
  Piece { ..@piece, part: Part { ..@piece.part, length } }
}

// Returns the page's tied parts with the piece at this length, if they fit with every ad on the
// page that it has.
fn Resizer.fit_on_page(self, ads: [AdOutcome], length: Int) -> List<Piece>? {
  here = ads_on(ads, @page)
  resized: List<Piece> = [@piece_of_length(length)]
  all = (resized + @others).sorted_by(piece => (piece.part.legs[0].top, piece.part.legs[0].left))
  if not has_area_for(@board, @page, all, here) { return none }

  var arrangements = List<List<Rect>>(), effort = 0
  if stacked_alone(@board, @page, here, edit effort) is some(rects) { arrangements.push(rects) }
  arrangements.push(here.filter_map(ad => ads[ad].spot()?.rect))

  var splits: List<(List<Piece>, List<Piece>)> = [(all, [])]
  splits.push_unique((resized, @others))
  for taken in obstacles(@board, here, arrangements) {
    for (moving, staying) in splits {
      if repack(@board, @page, here, taken, moving, staying) is some(pieces) { return pieces }
    }
  }

  none
}

fn Resizer.room_in_old_legs(self) -> Int { @piece.part.legs.sum(leg => leg.depth()) }

// Returns the greatest length that it finds room for, between one that fits and one that doesn't.
fn Resizer.most_room(self, ads: [AdOutcome], fits: Int, too_long: Int) -> Int {
  var low = fits, high = too_long, next = fits + 1
  while next < high {
    if @fit_on_page(ads, next) is none { high = next } else { low = next }
    next = (low + high).ceil_div(2)
  }

  low
}

// Returns the ads with one sent away from the page, or none if it finds no way. `stuck` has those
// that have already found nowhere to go.
fn Resizer.lighten(
  self,
  ads: [AdOutcome],
  may_use_fronts: Bool,
  edit stuck: Set<Int>,
) -> List<AdOutcome>? {
  claim if result is some(lighter) { same_ads_run(ads, lighter) }

  kept = List.filled_by(@board.edition.pages.size, page => {
    is_closed = @board.is_section_front(page) and not may_use_fronts
    if is_closed { @board.free_area(page, ads_on(ads, page)) } else { 0 }
  })

  // The page's tied parts may move, so their old places mustn't keep a smaller ad from coming in.
  board = @board.with_tied(@page, []).keeping(kept)
  for ad in ads_to_send_away(board, ads, @page) {
    if stuck.has(ad) { continue }
    if send_away(board, ads, ad, @page) is some(lighter) { return lighter }
    _ = stuck.add(ad)
  }

  none
}

// If the page has no room as it is, its ads leave one by one. They go on a section's front only if
// no way is found without that.
fn Resizer.run(self, ads: [AdOutcome], length: Int) -> TiedFit {
  claim if succeeds { same_ads_run(ads, result.ads) }

  if @fit_on_page(ads, length) is some(pieces) { return TiedFit { ads, pieces } }

  // The stacker can give up, but that's no reason to refuse a cut.
  if length <= @room_in_old_legs() {
    return TiedFit { ads, pieces: @others + [@piece_of_length(length)] }
  }

  var tried: List<List<AdOutcome>> = [ads]
  for may_use_fronts in [false, true] {
    var moved = copy ads, stuck = Set<Int>()
    while @lighten(moved, may_use_fronts, edit stuck) is some(lighter) {
      moved = lighter
      if @fit_on_page(moved, length) is some(pieces) { return TiedFit { ads: moved, pieces } }
      tried.push(moved)
    }
  }

  var most = @room_in_old_legs()
  for arrangement in reverse tried { most = @most_room(arrangement, most, length) }
  fail NoRoom { most }
}

fn refusal(edition: Edition, stories: [Story], story: Story, part: Part, most: Int) -> Refusal {
  pages = edition.locks.parts_of(story.slug.key)
    .filter(each => edition.locks.pages.has(each.page))
    .map(each => edition.pages[each.page].label)
  page = edition.pages[part.page]
  neighbors = edition.locks.tied_under(Spot { page: part.page, rect: page.body() })
  names = stories
    .filter(other => other.slug != story.slug and neighbors.has(other.slug.key))
    .map(other => other.slug.text)
  beside = if names.is_empty() { "" } else { " beside {names.join(", ")}" }
  reason = "{story.slug.text} is now {inches(story.length)} in, but there's room for only "
    + "{inches(story.length - part.length + most)} in of it, "
    + "with {inches(most)} in on {page.label}{beside}"
  Refusal { faults: [Fault { pages, reason }] }
}

// How much longer a tied story is than its parts.
fn gain(locks: Locks, story: Story) -> Int {
  story.length - locks.parts_of(story.slug.key).sum(part => part.length)
}

// `stories` are the tied ones. Fails with a Refusal if one finds no room.
pub fn resize_tied(edition: Edition, ads: [AdOutcome], stories: [Story]) -> Groundwork {
  claim if succeeds { same_ads_run(ads, result.ads) }
  claim if stories.is_empty() { succeeds }

  var resized = Groundwork { ads, locks: edition.locks }
  var changed = stories.filter(story => gain(edition.locks, story) != 0)
  if changed.is_empty() { return resized }

  // The cuts go first, since they may free the room that a gain needs.
  changed.sort_by(story => gain(edition.locks, story))
  var board = Board.new(edition)
  for story in changed {
    part = resized.locks.resized_part(resized.locks.parts_of(story.slug.key), story.length)
      else panic("locking refuses a new length for a story that's all locked")
    fit = Resizer.new(board, resized.locks, story, part.page)
        .run(resized.ads, part.length) catch e {
      fail refusal(edition, stories, story, part, e.most)
    }

    for piece in fit.pieces { resized.locks.replace_part(piece.key, piece.part) }
    board.move_tied(part.page, rects_of(fit.pieces))
    var restacked: Assignment = List.filled(edition.pages.size, List<Int>())
    restacked[part.page] = ads_on(fit.ads, part.page)
    resized.ads = moved_to(board, restacked, fit.ads)
  }

  resized
}
