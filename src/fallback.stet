// Falls back on the saved plan's own layout of the pages that aren't locked.
//
// The searches have limits, so they can miss room that they once found, and locking a page would
// then lose something that the plan runs. Three of them turn to the plan when that happens:
// - the stacking of one page's ads, by `planned_stacking`
// - the search for the ads' pages, by an `AdFallback`
// - the search for the stories' room, by a `StoryFallback`
import ./board { Assignment, Board }
import ./contest { Contest }
import ./dummy { AdOutcome, Part, Spot, same_ads_run }
import ./edition { Edition, Name, Story }
import ./geometry { Rect }
import ./matching { ad_fault, new_indexes, place_fault, renumbered }
import ./saved_plan { SavedPlan }
import ./story_flow { Draft }

// Where the plan has what isn't locked or tied, in an edition's own indexes.
pub data Planned {
  // The ordinary ads that may still be there, by the keys of their ids.
  ads: Map<Text, Spot> = Map(),
  // The stories, by the keys of their slugs. These are kept whatever the stories file now says, so
  // that the rest of the edition doesn't depend on the stories that aren't tied.
  stories: Map<Text, List<Part>> = Map(),
}

// The edition has to have its locks already.
pub fn Planned.new(edition: Edition, plan: SavedPlan) -> Planned {
  new_index = new_indexes(edition, plan)
  ads = Map.of(edition.ads, ad => (ad.id.key, ad))
  var planned = Planned {}
  for saved in plan.ads {
    index = new_index[saved.spot.page] else continue
    ad = ads.get(Name.new(saved.id).key) else continue
    if ad.is_standby or edition.locks.pages.has(index) { continue }
    (page, spot) = (edition.pages[index], Spot { ..saved.spot, page: index })
    if page.body().contains(spot.rect) and ad_fault(ad, page, spot) is none {
      planned.ads[ad.id.key] = spot
    }
  }

  for saved in plan.stories {
    key = Name.new(saved.slug).key
    parts = saved.parts.filter_map(part => renumbered(part, new_index))
    if parts.size == saved.parts.size and not edition.locks.tied.has(key) {
      planned.stories[key] = parts
    }
  }

  planned
}

// Where the plan has this ad, locked or not, if it may still be there.
fn planned_spot(edition: Edition, ad: Int) -> Spot? {
  edition.locks.ads.get(ad) else edition.planned.ads.get(edition.ads[ad].id.key)
}

// Returns the parts that the plan has for a story that isn't tied, if it may still run in them.
fn planned_parts(edition: Edition, story: Story) -> List<Part>? {
  parts = try edition.planned.stories.get(story.slug.key)
  is_allowed = place_fault(edition, story, parts) is none
    and parts.sum(part => part.length) == story.length
    and parts[0].length <= story.longest_start()
    and parts.all(part => edition.locks.leave_clear(part.page, part.rects()))
  if is_allowed { copy parts } else { none }
}

// Returns a rectangle for each of these ads, which the stacker gave up on, if the plan has them all
// on this page and clear of its `tied` parts.
pub fn planned_stacking(edition: Edition, page: Int, ads: [Int], tied: [Rect]) -> List<Rect>? {
  var rects = List<Rect>()
  for ad in ads {
    spot = try planned_spot(edition, ad)
    if spot.page != page or tied.any(rect => rect.overlaps(spot.rect)) { return none }
    rects.push(spot.rect)
  }

  rects
}

// Adds the ad on the page where the plan has it. Returns none if it can't be there.
fn with_ad_as_planned(board: Board, take assignment: Assignment, ad: Int) -> Assignment? {
  page = (try planned_spot(board.edition, ad)).page
  if not board.competitors_near(assignment, ad, page).is_empty() { return none }
  assignment[page].push(ad)
  assignment
}

// The ads that have come in so far, on their planned pages, until one comes in that can't be there.
pub type AdFallback { assignment: Assignment? }

pub fn AdFallback.new(locked_ads: Assignment) -> AdFallback {
  AdFallback { assignment: locked_ads }
}

// Returns what to fall back on for an ad that the search found no room for.
pub fn AdFallback.with_ad(self, board: Board, ad: Int) -> Assignment? {
  with_ad_as_planned(board, try @assignment, ad)
}

// Call this for each ad that comes in.
pub fn AdFallback.add(edit self, board: Board, ad: Int) { @assignment = @with_ad(board, ad) }

// Returns these outcomes with each ad that runs where the plan has it, or none if one can't be
// there.
fn moved_as_planned(board: Board, ads: [AdOutcome]) -> List<AdOutcome>? {
  claim if result is some(moved) { same_ads_run(ads, moved) }

  var assignment: Assignment = List.filled(board.edition.pages.size, List<Int>()), moved = copy ads
  for ad, outcome in ads {
    if outcome is :left_out(_) { continue }
    spot = try planned_spot(board.edition, ad)
    if not board.edition.locks.leave_clear(spot.page, [spot.rect]) { return none }
    assignment = try with_ad_as_planned(board, assignment, ad)
    moved[ad] = :placed(spot)
  }

  moved
}

// Adds a story to a draft that's all as the plan has it, and returns whether it still is. A story
// with no place there gets any room that's left, or it could lose that to a lower one.
fn add_as_planned(edit draft: Draft, edition: Edition, story: Story) -> Bool {
  if planned_parts(edition, story) is some(parts) {
    draft.add_in(parts)
    return true
  }

  draft.add(edition, story)
  edition.is_tied(story) or draft.leaves_out_latest()
}

// The plan's own layout of the ads and the stories so far, until a story runs that it has no place
// for.
pub type StoryFallback { draft: Draft?, has_taken_over: Bool = false }

pub spec fn StoryFallback.runs(self, ads: [AdOutcome]) -> Bool {
  if @draft is some(draft) { same_ads_run(ads, draft.ads) }
}

pub fn StoryFallback.new(board: Board, ads: [AdOutcome]) -> StoryFallback {
  claim result.runs(ads)

  moved = moved_as_planned(board, ads) else return StoryFallback { draft: none }
  StoryFallback { draft: Draft.new(board.edition, moved) }
}

// Call this for each story, once the searches have done what they can. The plan's layout takes over
// if they leave out a story that runs there, and from then on for as long as it can.
pub fn StoryFallback.add(edit self, story: Story, edit contest: Contest, edit board: Board) {
  claim contest.only_gains_on(old contest)
  claim every ads: List<AdOutcome> {
    if (old self).runs(ads) and (old contest).all_run(ads) { @runs(ads) and contest.all_run(ads) }
  }

  edit draft = @draft else return
  is_as_planned = add_as_planned(edit draft, board.edition, story)
  is_needed = @has_taken_over or contest.current().leaves_out_latest()
  if is_needed and contest.may_take_over(draft) {
    board.hold_spots(draft.ads)
    contest.hand_over_to(draft)
    @has_taken_over = true
  }

  if not is_as_planned { @draft = none }
}
