// Says what was left out of the dummy, and why.
import ./dummy { AdProblem, Certainty, Dummy, StoryProblem }
import ./edition { Ad, Edition, Story, Target }
import ./measures { inches }
import ./routes { most_parts }

fn ad_name(ad: Ad) -> Text { "ad {ad.id.text} ({ad.advertiser.text})" }

pub fn ad_size(ad: Ad) -> Text { "{ad.width}×{inches(ad.depth)}" }

fn target_text(target: Target) -> Text {
  match (target.page, target.section) {
    (some(page), some(section)) => "page {page} in {section.text}"
    (some(page), none) => "page {page}"
    (none, some(section)) => "section {section.text}"
    (none, none) => "any page"
  }
}

fn booking_text(ad: Ad) -> Text {
  position = ad.fixed else return "booked for {target_text(ad.target)}"
  "fixed on {target_text(ad.target)} at column {position.column}, {inches(position.top)} in down"
}

// Names other ads, each with the page that it ended up on.
fn ad_list(edition: Edition, dummy: Dummy, ads: [Int]) -> Text {
  names = ads.sorted().map(ad => {
    name = ad_name(edition.ads[ad])
    spot = dummy.ads[ad].spot() else return name
    "{name} on {edition.pages[spot.page].label}"
  })

  names.join(", ")
}

// Names the tied stories that a fixed ad would overlap.
fn tied_list(edition: Edition, ad: Ad, keys: [Text]) -> Text {
  page = ad.target.page else panic("a fixed ad names its page")
  edition.stories
    .filter(story => keys.has(story.slug.key))
    .map(story => "{story.slug.text} on {page}")
    .join(", ")
}

const locked_out = "It needs a page that's locked."

table caveat(certainty: Certainty) -> Str {
  :certain        => ""
  :search_stopped => " The search stopped before it had tried every arrangement."
}

fn ad_reason(edition: Edition, dummy: Dummy, ad: Ad, problem: AdProblem) -> Text {
  match problem {
    :no_such_page => "The edition has no {target_text(ad.target)}."
    :only_open_pages => "All of those pages are open, so they only take ads that name them."
    :too_large => "It's wider or deeper than any page that it may run on."
    :off_page => "It would run off the page, or into the flag."
    :needs_locked_page => locked_out
    :no_free_space => "No free space is large enough."
    :overlaps_tied(keys) => "It would overlap {tied_list(edition, ad, keys)}."
    :overlaps(others) => "It would overlap {ad_list(edition, dummy, others)}."
    :conflict(others) => "It can't be kept apart from {ad_list(edition, dummy, others)}."
    :forces_together(one, other, certainty) => {
      pair = "{ad_name(edition.ads[one])} and {ad_name(edition.ads[other])}"
      finding = if certainty is :certain { "It only fits if" } else { "Room was only found where" }
      "{finding} competitors share or face a page, as {pair} would.{caveat(certainty)}"
    }
    :no_room(certainty) => {
      and_locks = if edition.locks.pages.is_empty() { "" } else { " and the locks" }
      "The other ads{and_locks} leave no room for it.{caveat(certainty)}"
    }
  }
}

fn is_conflict(problem: AdProblem) -> Bool { problem is :conflict(_) | :forces_together(_, _, _) }

fn jump_terms(story: Story) -> Text {
  parts = most_parts(story)
  if parts == 1 { return "and it's too short to jump" }
  if story.longest_start() == story.length { return "in up to {parts} parts" }
  "in up to {parts} parts with a jump after {inches(story.longest_start())} in"
}

fn story_entry(story: Story, problem: StoryProblem) -> Text {
  target = target_text(story.target)
  reason: Text = match problem {
    :no_such_page => "The edition has no {target}."
    :needs_locked_page => locked_out
    :no_room(0) => "There's no room left for it."
    :no_room(most) => "There's room left for only {inches(most)} in of it, {jump_terms(story)}."
  }

  "- {story.slug.text}, {inches(story.length)} in, priority {story.priority}, for {target}\n  {reason}\n"
}

fn listing(title: Str, entries: [Text]) -> Text {
  if entries.is_empty() { "" } else { "\n{title}\n{entries.join("")}" }
}

fn standby_line(placed: Int, booked: Int) -> Text {
  if booked == 0 { "" } else { "Standby ads placed: {placed} of {booked}\n" }
}

fn locks_line(edition: Edition) -> Text {
  locked = edition.locks.pages.size
  if locked == 0 { "" } else { "Pages locked: {locked} of {edition.pages.size}\n" }
}

pub fn report(edition: Edition, dummy: Dummy) -> Text {
  var conflicts = List<Text>(), ads_left_out = List<Text>(), standby_left_out = List<Text>()
  for index, ad in edition.ads {
    :left_out(problem) = dummy.ads[index] else continue
    category = if ad.category is some(name) { ", {name.text}" } else { "" }
    entry = "- {ad_name(ad)}, {ad_size(ad)}{category}, {booking_text(ad)}\n"
      + "  {ad_reason(edition, dummy, ad, problem)}\n"
    if ad.is_standby {
      standby_left_out.push(entry)
    } else if is_conflict(problem) {
      conflicts.push(entry)
    } else {
      ads_left_out.push(entry)
    }
  }

  var stories_left_out = List<Text>()
  for index, story in edition.stories {
    if dummy.stories[index] is :left_out(problem) {
      stories_left_out.push(story_entry(story, problem))
    }
  }

  standby = edition.ads.count(ad => ad.is_standby)
  ordinary = edition.ads.size - standby
  ads_placed = ordinary - conflicts.size - ads_left_out.size
  stories_placed = edition.stories.size - stories_left_out.size
  "Report\nAds placed: {ads_placed} of {ordinary}\n"
    + standby_line(standby - standby_left_out.size, standby)
    + "Stories placed: {stories_placed} of {edition.stories.size}\n"
    + locks_line(edition)
    + listing("Conflicts between competitors, for which these ads are left out", conflicts)
    + listing("Ads that don't fit", ads_left_out)
    + listing("Stories that don't fit", stories_left_out)
    + listing("Standby ads that didn't run", standby_left_out)
}
