// Tells whether the files, as they are now, still allow the places that a saved plan gives things.
import ./dummy { Part, Spot }
import ./edition { Ad, Edition, Page, Story }
import ./measures { inches }
import ./report { ad_size }
import ./saved_plan { SavedPlan }

// Returns where each of the plan's pages is in the edition.
pub fn new_indexes(edition: Edition, plan: SavedPlan) -> List<Int?> {
  plan.pages.map(saved => edition.pages.find_where(page => page.label == saved.label))
}

// Returns a saved part in the edition's own indexes, or none if a page that it names is gone.
pub fn renumbered(part: Part, new_index: [Int?]) -> Part? {
  var moved = Part { ..part, page: try new_index[part.page] }
  if edit moved.from is some(line) { line.page = try new_index[line.page] }
  if edit moved.to is some(line) { line.page = try new_index[line.page] }
  moved
}

// Returns the reason if the ad may no longer have this spot.
pub fn ad_fault(ad: Ad, page: Page, spot: Spot) -> Text? {
  if ad.width != spot.rect.width() or ad.depth != spot.rect.depth() {
    return "was {spot.rect.width()}×{inches(spot.rect.depth())}, and is now {ad_size(ad)}"
  }

  if not ad.may_run_on(page) { return "may no longer run there" }
  if ad.fixed_rect() is some(sold) and sold != spot.rect { return "is now fixed in another place" }
  none
}

// Returns the reason if the story may no longer run where these parts are.
pub fn place_fault(edition: Edition, story: Story, parts: [Part]) -> Text? {
  for part in parts {
    page = edition.pages[part.page]
    if not story.target.allows_section(page) { return "may no longer run on {page.label}" }
    if not part.rects().all(rect => page.body().contains(rect)) {
      return "would now run off {page.label}, or into its flag"
    }

    if part.to is some(line) and line.page < part.page {
      return "would now jump backward, from {page.label} to {edition.pages[line.page].label}"
    }
  }

  start = edition.pages[parts[0].page]
  if story.target.allows(start) { none } else { "may no longer start on {start.label}" }
}
