// Lays out editions, and judges them without the help of rules.stet.
import ./geometry { Rect }
import ./models { are_long_enough, paint, part_limit, rects_on }
import ./samples { edition_of, jumping_edition, random_edition }

test "no point of a page is used twice, and the check sees all that's on it" (seed: u32) {
  edition = random_edition(seed)
  dummy = lay_out(edition)
  for page, grid in edition.pages {
    rects = rects_on(edition, dummy, page, _ => true)
    _ = paint(edition, page, rects)
    checked = dummy.spots().filter(spot => spot.page == page).map(spot => spot.rect)
    expect checked == rects[if grid.flag > 0 { 1 } else { 0 }..]
  }
}

test "a story's parts aren't too many or too short, and no column is under an inch" (seed: u32) {
  for edition in [random_edition(seed), jumping_edition(seed)] {
    for index, outcome in lay_out(edition).stories {
      story = edition.stories[index]
      parts = outcome.parts()
      expect parts.size <= part_limit(story)
      expect are_long_enough(story, parts.map(part => part.length))
      for part in parts {
        for leg in part.legs {
          expect part.rects().filter(rect => rect.left == leg.left).sum(rect => rect.depth()) >= 100
        }
      }
    }
  }
}

test "a story jumps no later than it's asked to, and stays in its section" (seed: u32) {
  for edition in [random_edition(seed), jumping_edition(seed)] {
    for index, outcome in lay_out(edition).stories {
      story = edition.stories[index]
      :placed(parts) = outcome else continue
      if story.jump_after is some(most) { expect parts[0].length <= most }
      if story.target.section is some(section) {
        expect parts.all(part => edition.pages[part.page].section == section)
      }
    }
  }
}

test "a tall ad stands at the outside edge, and doesn't cut the page in two" {
  ads = ["1,Pine Florist,,3,5,,A2,,", "2,Hart Hardware,,2,21,,A2,,"]
  edition = edition_of("News,A1-A2,6,21,,", ads, ["obituaries,60,1,,A2,"])
  dummy = lay_out(edition)
  expect dummy.ads.map(ad => ad.spot()?.rect) == [Rect.at(2, 1600, 3, 500), Rect.at(0, 0, 2, 2100)]
  expect dummy.is_complete(edition)
}
