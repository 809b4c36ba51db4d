// Matches a saved plan's locked pages with the files as they are now, and refuses any that the
// files no longer allow.
import ./dummy { JumpLine, Part, Spot }
import ./edition { Ad, Edition, Label, Name, Page, Story }
import ./fallback { Planned }
import ./locks { Locks }
import ./matching { ad_fault, new_indexes, place_fault, renumbered }
import ./measures { inches }
import ./routes { least_for_part }
import ./saved_plan { SavedPage, SavedPlan, SavedStory }

// `pages` are the locked pages that it rules out.
pub data Fault { pages: List<Label>, reason: Text }

pub Fault is Shown {
  fn text(self) -> Text {
    "can't lock {@pages.map(page => "{page}").join(", ")}: {@reason}"
  }
}

pub data Refusal { faults: List<Fault> }

type Matcher {
  edition: read Edition,
  plan: read SavedPlan,
  new_index: List<Int?>,  // Where each of the plan's pages is in the edition.
  locks: Locks = Locks {},
  faults: List<Fault> = [],
}

fn page_fault(saved: SavedPage, page: Page) -> Text? {
  if Name.new(saved.section).key != page.section.key { return "its section has changed" }
  if saved.columns != page.columns or saved.depth != page.depth { return "its grid has changed" }
  if saved.flag != page.flag { return "its flag has changed" }
  none
}

// Returns the reason if it can't be locked.
fn Matcher.lock_page(edit self, label: Label) -> Text? {
  page = @edition.pages.find_where(each => each.label == label)
    else return "the edition has no such page"
  saved =
    @plan.pages.first_where(each => each.label == label) else return "the plan has no such page"
  _ = @locks.pages.add(page)
  page_fault(saved, @edition.pages[page])
}

// Returns the edition's index for one of the plan's pages, if it's locked.
fn Matcher.locked_index(self, saved_page: Int) -> Int? {
  page = try @new_index[saved_page]
  if @locks.pages.has(page) { page } else { none }
}

fn Matcher.lock_ads(edit self) {
  var rows = Map<Text, Int>()
  for row, ad in @edition.ads { rows[ad.id.key] = row }
  for saved in @plan.ads {
    page = @locked_index(saved.spot.page) else continue
    pages: List<Label> = [@edition.pages[page].label]
    row = rows.get(Name.new(saved.id).key) else {
      @faults.push(Fault { pages, reason: "ad {saved.id} is gone" })
      continue
    }

    ad = @edition.ads[row]
    spot = Spot { ..saved.spot, page }
    if ad_fault(ad, @edition.pages[page], spot) is some(fault) {
      @faults.push(Fault { pages, reason: "ad {ad.id.text} {fault}" })
    }

    @check_competitors(ad, pages[0])
    @locks.ads[row] = spot
  }
}

// Compares an ad on this page with those that are locked so far.
fn Matcher.check_competitors(edit self, ad: Ad, label: Label) {
  for row, spot in @locks.ads {
    other = @edition.ads[row]
    near = @edition.pages[spot.page].label
    if near.shares_spread(label) and ad.competes_with(other) {
      pages: List<Label> = if near == label { [label] } else { [near, label] }
      @faults.push(Fault { pages, reason: "ad {other.id.text} and ad {ad.id.text} now compete" })
    }
  }
}

fn Matcher.length_fault(self, story: Story, parts: [Part]) -> Text? {
  var first_length = parts[0].length
  had = parts.sum(part => part.length)
  if story.length != had {
    resized = @locks.resized_part(parts, story.length)
      else return "is now {inches(story.length)} in, but all {inches(had)} in of it is locked"
    is_first = resized.from is none
    least = least_for_part(story, is_first)
    if resized.length < least {
      return "is now too short to leave {inches(least)} in on {@edition.pages[resized.page].label}"
    }

    if is_first { first_length = resized.length }
  }

  if first_length <= story.longest_start() { return none }
  start = @edition.pages[parts[0].page].label
  "would have {inches(first_length)} in on {start}, which is more than its jump_after"
}

// Returns the reason if it can't be tied.
fn Matcher.tie(edit self, saved: SavedStory, story: Story) -> Text? {
  if saved.parts.first_where(part => @new_index[part.page] is none) is some(lost) {
    return "has a part on {@plan.pages[lost.page].label}, which is gone"
  }

  parts = saved.parts.map(
    part => renumbered(part, @new_index) else panic("a jump line names a part's page")
  )
  @locks.tied[story.slug.key] = parts
  place_fault(@edition, story, parts) else @length_fault(story, parts)
}

fn Matcher.tie_stories(edit self) {
  stories = Map.of(@edition.stories, story => (story.slug.key, story))
  for saved in @plan.stories {
    pages = saved.parts
      .filter(part => @locked_index(part.page) is not none)
      .map(part => @plan.pages[part.page].label)
    if pages.is_empty() { continue }
    story = stories.get(Name.new(saved.slug).key) else {
      @faults.push(Fault { pages, reason: "{saved.slug} is gone" })
      continue
    }

    if @tie(saved, story) is some(fault) {
      @faults.push(Fault { pages, reason: "{story.slug.text} {fault}" })
    }
  }
}

// Returns the edition with these pages locked as the plan has them. It fails with every fault that
// it finds, so that the editor can mend them all at once.
pub fn lock(edition: Edition, plan: SavedPlan, labels: [Label]) -> Edition {
  var matcher = Matcher { edition, plan, new_index: new_indexes(edition, plan) }
  for label in Set.of(labels) {
    if matcher.lock_page(label) is some(reason) {
      matcher.faults.push(Fault { pages: [label], reason })
    }
  }

  matcher.lock_ads()
  matcher.tie_stories()
  if not matcher.faults.is_empty() { fail Refusal { faults: matcher.faults } }
  var locked = Edition { ..edition, locks: matcher.locks }
  locked.planned = Planned.new(locked, plan)
  locked
}
