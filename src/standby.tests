import random
import ./edition { Ad, Page }
import ./geometry { Rect }
import ./layout { lay_out }
import ./locking { lock }
import ./report { report }
import ./results { results }
import ./samples { contested_edition, narrow_edition, partly_locked, random_edition, with_standby }
import ./saved_plan { SavedPlan }

test "a standby ad plugs a hole of just its size, however thin" {
  ads = ["1,Pine Florist,,1,3,,,,,no", "2,Subscribe,,1,2,,,,,yes", "3,Rule,,1,0.25,,,,,yes"]
  expect results("News,A1,1,10,,", ads, ["flood,5,1,,,"], [:column, :top])
    == "ad A1#1@7, ad A1#1@5, ad no_free_space, flood A1@0"
  expect results("News,A1,1,10,,", ads, ["flood,6.75,1,,,"], [:column, :top])
    == "ad A1#1@7, ad no_free_space, ad A1#1@6.75, flood A1@0"
}

test "standby ads go in row order, after even the lowest story" {
  ads = ["1,Food Bank,,1,6,,,,,yes", "2,Subscribe,,1,2,,,,,yes", "3,Blood Drive,,1,3,,,,,yes"]
  expect results("News,A1,1,10,,", ads, ["brief,7,9,,,"], [:column, :top])
    == "ad no_free_space, ad A1#1@8, ad no_free_space, brief A1@0"
}

test "a standby ad takes the earliest page with room, with fronts last, toward its outside edge" {
  ads = [
    "1,Subscribe,,1,3,,,,,yes",
    "2,Food Bank,,2,2,,,,,yes",
    "3,Blood Drive,,1,2,,A3,,,yes",
    "4,Book Fair,,2,3,,,,,yes",
  ]
  expect results("News,A1-A3,2,4,,", ads, [], [:column, :top])
    == "ad A2#1@1, ad A3#1@2, ad A3#2@0, ad A1#1@1"
}

test "for a standby ad, being low comes before being near the outside edge" {
  ads = ["1,Pine Florist,,2,2,,A1,2,6,", "2,Subscribe,,1,2,,,,,yes", "3,Food Bank,,2,2,,,,,yes"]
  expect results("News,A1,3,8,,", ads, ["flood,9,1,,,"], [:column, :top])
    == "ad A1#2@6, ad A1#1@6, ad A1#2@4, flood A1@0"
}

test "a standby ad keeps to its section, and off an open page that it doesn't name" {
  ads = [
    "1,Fun Run,,1,2,Sports,,,,yes",
    "2,Food Bank,,1,3,,,,,yes",
    "3,Blood Drive,,1,2,,,,,yes",
    "4,Subscribe,,1,2,,A1,,,yes",
  ]
  expect results("News,A1,1,4,,yes\nNews,A2,1,4,,\nSports,B1,1,4,1,", ads, [], [:column, :top])
    == "ad B1#1@2, ad A2#1@1, ad no_free_space, ad A1#1@2"
}

test "a standby ad keeps apart from ordinary competitors and earlier standby ones" {
  ads = [
    "1,Bo,cars,1,1,,,,,yes",
    "2,Cy,cars,1,1,,,,,yes",
    "3,Di,cars,1,1,,,,,yes",
    "4,Ace,cars,1,1,,,,,yes",
    "5,Ace,cars,1,1,,A2,,,",
  ]
  expect results("News,A1-A4,1,4,,", ads, [], [:column, :top])
    == "ad A4#1@3, ad A1#1@3, ad conflict([4, 0, 1]), ad A2#1@2, ad A2#1@3"
}

// Tries every hundredth of an inch from the bottom up, and every column from the outside in.
fn first_free_rect(page: Page, taken: [Rect], ad: Ad) -> Rect? {
  var lefts = List.filled_by(page.columns, left => left)
  if page.label.number % 2 == 1 { lefts.reverse() }
  for top in reverse page.flag..page.depth {
    for left in lefts {
      rect = Rect.at(left, top, ad.width, ad.depth)
      if page.body().contains(rect) and not taken.any(other => other.overlaps(rect)) { return rect }
    }
  }

  none
}

// Where README.md says that a standby ad goes, when the pages hold what `so_far` has.
fn model_spot(edition: Edition, so_far: Dummy, ad: Ad) -> Spot? {
  for wants_front in [false, true] {
    for index, page in edition.pages {
      is_front = edition.pages.get(index - 1)?.section.key != page.section.key
      if is_front != wants_front or edition.locks.pages.has(index) { continue }
      var may_run = ad.may_run_on(page)
      for row, other in edition.ads {
        near = so_far.ads[row].spot() else continue
        if edition.pages[near.page].label.shares_spread(page.label) and ad.competes_with(other) {
          may_run = false
        }
      }

      taken = so_far.spots().filter(spot => spot.page == index).map(spot => spot.rect)
      if may_run and first_free_rect(page, taken, ad) is some(rect) {
        return Spot { page: index, rect }
      }
    }
  }

  none
}

test "each standby ad goes just where a brute-force search puts it" (seed: u32) {
  unlocked = with_standby(random_edition(seed), "s", seed)
  for edition in [unlocked, partly_locked(unlocked, seed)] {
    dummy = lay_out(edition)
    waiting = List
      .filled_by(edition.ads.size, row => row)
      .filter(row => edition.ads[row].is_standby and not edition.locks.ads.has(row))
    var so_far = copy dummy
    for row in waiting { so_far.ads[row] = :left_out(:no_free_space) }
    for row in waiting {
      expect dummy.ads[row].spot() == model_spot(edition, so_far, edition.ads[row])
      so_far.ads[row] = dummy.ads[row]
    }
  }
}

// The plan and the report, without what they say of standby ads.
fn apart_from_standby(edition: Edition) -> (SavedPlan, Text) {
  dummy = lay_out(edition)
  var plan = SavedPlan.new(edition, dummy)
  plan.ads.retain(saved => edition.ads.any(ad => ad.id.text == saved.id and not ad.is_standby))
  text = report(edition, dummy)
  lines = text.cut_text("\nStandby ads that didn't run").0.lines()
  (plan, lines.filter(line => not line.starts_with("Standby ads placed")).join("\n"))
}

test "adding standby ads changes no other place or reason, with locks or without" (seed: u32) {
  var rng = random.new(seed)
  for plain in [random_edition(seed), contested_edition(seed), narrow_edition(seed)] {
    early = with_standby(plain, "s", seed)
    expect apart_from_standby(early) == apart_from_standby(plain)

    late = with_standby(early, "late", seed ^ 4)
    plan = SavedPlan.new(early, lay_out(early))
    pressed = early.pages.filter(_ => rng.chance(0.4)).map(page => page.label)
    expect apart_from_standby(lock(late, plan, pressed))
      == apart_from_standby(lock(early, plan, pressed))
  }
}
