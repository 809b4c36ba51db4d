// The rules that every dummy keeps, and the check that a finished one has to pass. The searches
// only propose, so they can change freely.
import ./dummy { Dummy, JumpLine, Part, Point, Spot, jump_line_depth, spots_at }
import ./edition { Ad, Edition, Page, Story, Target, same_or_facing }
import ./geometry { Rect, share_a_point }
import ./locks { Locks }

pub spec fn nothing_overlaps(dummy: Dummy) -> Bool {
  every point: Point { dummy.uses(point) <= 1 }
}

pub spec fn stays_on_the_pages(edition: Edition, dummy: Dummy) -> Bool {
  every point: Point {
    if dummy.uses(point) > 0 {
      edition.pages.get(point.page) is some(page)
        and 0 <= point.column < page.columns
        and page.flag <= point.down < page.depth
    }
  }
}

spec fn are_disjoint(spots: [Spot]) -> Bool {
  every i in 0..spots.size {
    every j in 0..i {
      not (spots[i].page == spots[j].page and share_a_point(spots[i].rect, spots[j].rect))
    }
  }
}

spec fn is_on_a_page(edition: Edition, spot: Spot) -> Bool {
  edition.pages.get(spot.page) is some(page)
    and 0 <= spot.rect.left
    and spot.rect.right <= page.columns
    and page.flag <= spot.rect.top
    and spot.rect.bottom <= page.depth
}

spec fn is_in_section(target: Target, page: Page) -> Bool {
  if target.section is some(section) { section.key == page.section.key }
}

spec fn is_within(target: Target, page: Page) -> Bool {
  is_in_section(target, page) and (if target.page is some(label) { label == page.label })
}

pub spec fn runs_as_booked(edition: Edition, ad: Ad, spot: Spot) -> Bool {
  edition.pages.get(spot.page) is some(page)
    and spot.rect.right - spot.rect.left == ad.width
    and spot.rect.bottom - spot.rect.top == ad.depth
    and is_within(ad.target, page)
    and (if page.is_open { ad.target.page is not none })
    and (if ad.fixed is some(sold) {
      spot.rect.left + 1 == sold.column and spot.rect.top == sold.top
    })
}

pub spec fn ads_run_as_booked(edition: Edition, dummy: Dummy) -> Bool {
  dummy.ads.size == edition.ads.size and every i in 0..dummy.ads.size {
    if dummy.ads[i] is :placed(spot) { runs_as_booked(edition, edition.ads[i], spot) }
  }
}

spec fn are_competitors(a: Ad, b: Ad) -> Bool {
  a.category is not none
    and a.category?.key == b.category?.key
    and a.advertiser.key != b.advertiser.key
}

spec fn are_seen_together(edition: Edition, a: Spot, b: Spot) -> Bool {
  edition.pages.get(a.page) is some(one)
    and edition.pages.get(b.page) is some(other)
    and same_or_facing(one.label, other.label)
}

pub spec fn competitors_are_apart(edition: Edition, dummy: Dummy) -> Bool {
  dummy.ads.size == edition.ads.size and every i in 0..dummy.ads.size {
    every j in 0..i {
      if dummy.ads[i] is :placed(a) and dummy.ads[j] is :placed(b) {
        not (are_competitors(edition.ads[i], edition.ads[j]) and are_seen_together(edition, a, b))
      }
    }
  }
}

spec fn holds_its_text(part: Part) -> Bool {
  0 < part.length <= part.legs.sum(leg => leg.bottom - leg.top)
}

pub spec fn runs_in_full(edition: Edition, story: Story, parts: [Part]) -> Bool {
  parts.first() is some(first)
    and edition.pages.get(first.page) is some(page)
    and is_within(story.target, page)
    and (if story.jump_after is some(most) { first.length <= most })
    and parts.sum(part => part.length) == story.length
    and every part in parts {
      holds_its_text(part)
        and edition.pages.get(part.page) is some(its_page)
        and is_in_section(story.target, its_page)
    }
}

spec fn is_right_above(upper: Rect, lower: Rect) -> Bool {
  upper.left == lower.left and upper.right == lower.right and upper.bottom == lower.top
}

// The legs are one column wide, side by side, and start level. A jump line heads the first leg or
// ends the last one, and counts as part of its column.
spec fn is_one_block(part: Part) -> Bool {
  part.legs.first() is some(first)
    and part.legs.last() is some(last)
    and (if part.from is some(line) { is_right_above(line.rect, first) })
    and (if part.to is some(line) { is_right_above(last, line.rect) })
    and every i in 0..part.legs.size {
      part.legs[i].left == first.left + i
        and part.legs[i].right == first.left + i + 1
        and (i == 0 or part.legs[i].top == (part.from?.rect.top else first.top))
    }
}

pub spec fn parts_are_blocks(dummy: Dummy) -> Bool {
  every outcome in dummy.stories {
    if outcome is :placed(parts) {
      every part in parts { is_one_block(part) }
    }
  }
}

spec fn names(line: JumpLine?, other: Part) -> Bool {
  line is some(jump)
    and jump.page == other.page
    and jump.rect.bottom - jump.rect.top == jump_line_depth
}

pub spec fn jump_lines_are_right(parts: [Part]) -> Bool {
  every i in 0..parts.size {
    (if i == 0 { parts[i].from is none } else { names(parts[i].from, parts[i - 1]) })
      and (if i == parts.size - 1 { parts[i].to is none } else { names(parts[i].to, parts[i + 1]) })
  }
}

pub spec fn stories_jump_rightly(dummy: Dummy) -> Bool {
  every outcome in dummy.stories {
    if outcome is :placed(parts) {
      jump_lines_are_right(parts) and every i in 1..parts.size { parts[i - 1].page < parts[i].page }
    }
  }
}

pub spec fn stories_run_in_full(edition: Edition, dummy: Dummy) -> Bool {
  dummy.stories.size == edition.stories.size and every i in 0..dummy.stories.size {
    if dummy.stories[i] is :placed(parts) { runs_in_full(edition, edition.stories[i], parts) }
  }
}

// The locked ads are where they were, and no other ad is on a locked page.
pub spec fn locked_ads_stay(edition: Edition, dummy: Dummy) -> Bool {
  every i in 0..dummy.ads.size {
    if edition.locks.ads.get(i) is some(locked) {
      dummy.ads[i] is :placed(spot) and spot == locked
    } else {
      if dummy.ads[i] is :placed(spot) { not edition.locks.pages.has(spot.page) }
    }
  }
}

// A tied story has the pages that it had, and its parts on locked ones are exactly as they were.
spec fn keeps_its_ties(locks: Locks, tied: [Part], parts: [Part]) -> Bool {
  parts.size == tied.size and every i in 0..tied.size {
    parts[i].page == tied[i].page and (if locks.pages.has(tied[i].page) { parts[i] == tied[i] })
  }
}

// The tied stories run and keep their ties, and no other story is on a locked page.
pub spec fn locked_text_stays(edition: Edition, dummy: Dummy) -> Bool {
  dummy.stories.size == edition.stories.size and every i in 0..dummy.stories.size {
    if edition.locks.tied.get(edition.stories[i].slug.key) is some(tied) {
      dummy.stories[i] is :placed(parts) and keeps_its_ties(edition.locks, tied, parts)
    } else {
      if dummy.stories[i] is :placed(parts) {
        every part in parts { not edition.locks.pages.has(part.page) }
      }
    }
  }
}

fn check_spots(edition: Edition, spots: [Spot]) -> Bool {
  claim result == (are_disjoint(spots) and every spot in spots { is_on_a_page(edition, spot) })

  for i, spot in spots {
    page = edition.pages.get(spot.page) else return false
    if not page.body().contains(spot.rect) { return false }
    for j in 0..i {
      if spots[j].page == spot.page and spot.rect.overlaps(spots[j].rect) { return false }
    }
  }

  true
}

fn check_booking(edition: Edition, ad: Ad, spot: Spot) -> Bool {
  claim result == runs_as_booked(edition, ad, spot)

  page = edition.pages.get(spot.page) else return false
  if ad.fixed_rect() is some(sold) and sold != spot.rect { return false }
  ad.may_run_on(page) and spot.rect.width() == ad.width and spot.rect.depth() == ad.depth
}

fn check_ads(edition: Edition, dummy: Dummy) -> Bool {
  claim if result {
    ads_run_as_booked(edition, dummy) and competitors_are_apart(edition, dummy)
  }

  if dummy.ads.size != edition.ads.size { return false }
  for i, ad in edition.ads {
    :placed(spot) = dummy.ads[i] else continue
    if not check_booking(edition, ad, spot) { return false }
    for j in 0..i {
      :placed(other) = dummy.ads[j] else continue
      is_near = edition.pages[spot.page].label.shares_spread(edition.pages[other.page].label)
      if is_near and ad.competes_with(edition.ads[j]) { return false }
    }
  }

  true
}

fn check_text(edition: Edition, story: Story, parts: [Part]) -> Bool {
  claim if result { runs_in_full(edition, story, parts) }

  first = parts.first() else return false
  for part in parts {
    page = edition.pages.get(part.page) else return false
    if not story.target.allows_section(page) { return false }
    if part.length <= 0 or part.legs.sum(leg => leg.bottom - leg.top) < part.length { return false }
  }

  story.target.allows(edition.pages[first.page])
    and first.length <= story.longest_start()
    and parts.sum(part => part.length) == story.length
}

fn check_block(part: Part) -> Bool {
  claim result == is_one_block(part)

  first = part.legs.first() else return false
  last = part.legs[part.legs.size - 1]
  if part.from is some(line) and not line.rect.rests_on(first) { return false }
  if part.to is some(line) and not last.rests_on(line.rect) { return false }

  head = part.from?.rect else first
  for at, leg in part.legs {
    if leg.left != first.left + at or leg.width() != 1 { return false }
    if at > 0 and leg.top != head.top { return false }
  }

  true
}

fn check_jump_line(line: JumpLine?, other: Part) -> Bool {
  line is some(jump) and jump.page == other.page and jump.rect.depth() == jump_line_depth
}

fn check_jumps(parts: [Part]) -> Bool {
  claim if result { jump_lines_are_right(parts) }
  claim if result {
    every i in 1..parts.size { parts[i - 1].page < parts[i].page }
  }

  if parts.first()?.from is not none or parts.last()?.to is not none { return false }
  for at in 1..parts.size {
    earlier = parts[at - 1]
    later = parts[at]
    if earlier.page >= later.page { return false }
    if not check_jump_line(earlier.to, later) or not check_jump_line(later.from, earlier) {
      return false
    }
  }

  true
}

fn check_stories(edition: Edition, dummy: Dummy) -> Bool {
  claim if result {
    stories_run_in_full(edition, dummy) and stories_jump_rightly(dummy) and parts_are_blocks(dummy)
  }

  if dummy.stories.size != edition.stories.size { return false }
  for i, story in edition.stories {
    :placed(parts) = dummy.stories[i] else continue
    if not check_text(edition, story, parts) or not check_jumps(parts) { return false }
    if not parts.all(part => check_block(part)) { return false }
  }

  true
}

fn check_ties(locks: Locks, tied: [Part], parts: [Part]) -> Bool {
  claim result == keeps_its_ties(locks, tied, parts)

  if parts.size != tied.size { return false }
  for at, part in parts {
    if part.page != tied[at].page { return false }
    if locks.pages.has(part.page) and part != tied[at] { return false }
  }

  true
}

fn check_locks(edition: Edition, dummy: Dummy) -> Bool {
  require dummy.stories.size == edition.stories.size
  claim if result {
    locked_ads_stay(edition, dummy) and locked_text_stays(edition, dummy)
  }

  locks = edition.locks
  for i, outcome in dummy.ads {
    if locks.ads.get(i) is some(locked) {
      if outcome.spot() != locked { return false }
    } else if outcome is :placed(spot) and locks.pages.has(spot.page) {
      return false
    }
  }

  for i, outcome in dummy.stories {
    if locks.tied.get(edition.stories[i].slug.key) is some(tied) {
      :placed(parts) = outcome else return false
      if not check_ties(locks, tied, parts) { return false }
    } else if outcome.parts().any(part => locks.pages.has(part.page)) {
      return false
    }
  }

  true
}

pub fn keeps_the_rules(edition: Edition, dummy: Dummy) -> Bool {
  claim if result {
    nothing_overlaps(dummy) and stays_on_the_pages(edition, dummy)
  }

  claim if result {
    ads_run_as_booked(edition, dummy) and competitors_are_apart(edition, dummy)
  }

  claim if result {
    stories_run_in_full(edition, dummy) and stories_jump_rightly(dummy) and parts_are_blocks(dummy)
  }

  claim if result {
    locked_ads_stay(edition, dummy) and locked_text_stays(edition, dummy)
  }

  spots = dummy.spots()
  if not check_spots(edition, spots) { return false }
  prove every point: Point { spots_at(spots, point) <= 1 }

  check_ads(edition, dummy) and check_stories(edition, dummy) and check_locks(edition, dummy)
}
