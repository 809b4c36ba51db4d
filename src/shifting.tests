import random
import ./dummy { Dummy }
import ./edition { Ad, Edition }
import ./geometry { Rect }
import ./layout { lay_out }
import ./locking { Refusal, lock }
import ./results { results_of }
import ./samples { edition_of, locked }
import ./saved_plan { SavedPlan }

// The outer bounds of a story's last part.
fn last_bounds(dummy: Dummy, story: Int) -> Rect {
  rects = (dummy.stories[story].parts().last() else panic("it runs")).rects()
  var bounds = rects[0]
  for rect in rects { bounds = bounds.around(rect) }
  bounds
}

test "once a cut is saved, the tied part moves within its page to let an ad in" {
  (ad, ad_rect, flood_rect) = each(
    ("1,Ace Ford,cars,3,21,,A2,,", Rect.at(0, 0, 3, 2100), Rect.at(3, 0, 3, 1025)),
    ("1,Ace Ford,cars,6,15,,A2,1,6", Rect.at(0, 600, 6, 1500), Rect.at(0, 0, 6, 525)),
  )
  early = edition_of("News,A1-A2,6,21,,", [], ["flood,120,1,,A1,20"])
  late = edition_of("News,A1-A2,6,21,,", [ad], ["flood,50,1,,A1,20"])
  cut = locked(early, "A1", late)
  first = lay_out(cut)
  expect first.ads[0] is :left_out(_)

  second = lay_out(lock(late, SavedPlan.new(cut, first), [late.pages[0].label]))
  expect second.ads[0].spot()?.rect == ad_rect
  expect last_bounds(second, 0) == flood_rect
}

// Locks A1 with no ads, and then books these.
fn booked_late(sections: Str, ads: [Str], stories: [Str]) -> Edition {
  locked(edition_of(sections, [], stories), "A1", edition_of(sections, ads, stories))
}

// These have the top 3.5 inches of A2, and the next 3.5.
const two_pages = "News,A1-A2,1,12,,"
const flood = "flood,6.25,1,,A1,3"
const mayor = "mayor,6.25,2,,A1,3"

// On a page of three columns, this one takes two of them, over 4 inches deep.
const deep = "flood,12,1,,A1,3"

test "only the part that's in the way moves, if that's enough" {
  expect results_of(booked_late(two_pages, ["1,Ace,,1,1,,A2,1,0,"], [flood, mayor]), [:top])
    == "ad A2@0, flood A1 A2@7, mayor A1 A2@3.5"
  expect results_of(booked_late(two_pages, ["1,Ace,,1,2,,A2,1,3,"], [flood, mayor]), [:top])
    == "ad A2@3, flood A1 A2@5, mayor A1 A2@8.5"
}

test "a part doesn't move for a standby ad, or for one that can run elsewhere" {
  expect results_of(booked_late("News,A1-A2,3,6,,", ["1,Ace,,3,2,,A2,,,"], [deep]), [:top])
    == "ad A2@4, flood A1 A2@0"
  expect results_of(booked_late("News,A1-A2,3,6,,", ["1,Ace,,3,2,,A2,,,yes"], [deep]), [:top])
    == "ad no_free_space, flood A1 A2@0"
  expect results_of(booked_late("News,A1-A3,3,6,,", ["1,Ace,,3,2,,,,,"], [deep]), [:top])
    == "ad A3@4, flood A1 A2@0"
}

test "an ad comes in only if it costs no other its place, though another may move" {
  fixed = "1,Ace,,1,6,,A2,1,0,"
  expect results_of(booked_late(two_pages, [fixed, "2,Bo,,1,3,,,,,"], [flood]), [:top])
    == `ad overlaps_tied(["flood"]), ad A2@9, flood A1 A2@0`
  expect results_of(
    booked_late("News,A1-A2,1,12,,\nArts,B1,1,3,,", [fixed, "2,Bo,,1,3,,,,,"], [flood]),
    [:top],
  ) == "ad A2@0, ad B1@0, flood A1 A2@6"
}

test "a part moves for an ad that has to leave another page to a new one" {
  expect results_of(
    booked_late("News,A1-A2,3,6,,\nArts,B1,4,2,,", ["1,Ace,,3,2,,,,,", "2,Bo,,4,1,,,,,"], [deep]),
    [:top],
  ) == "ad A2@4, ad B1@1, flood A1 A2@0"
}

test "the ad that's bumped moves a part on a second page only if it has nowhere else to go" {
  ads = ["1,Ace,,3,3,,A2,1,0,", "2,Bo,,3,2,,,,,"]
  stories = ["flood,8,1,,A1,3", "mayor,13,2,,A1,3"]
  expect results_of(booked_late("News,A1-A3,3,6,,", ads, stories), [:top])
    == "ad A2@0, ad A3@4, flood A1 A2@3, mayor A1 A3@0"
  expect results_of(booked_late("News,A1-A4,3,6,,", ads, stories), [:top])
    == "ad A2@0, ad A4@4, flood A1 A2@3, mayor A1 A3@0"
}

test "an ad may go above the part, if a fixed one leaves it no room below" {
  ads = ["1,Ace,,3,1,,A2,,,", "2,Bo,,1,2,,A2,2,4,"]
  expect results_of(booked_late("News,A1-A2,3,6,,", ads, ["flood,14.75,1,,A1,3"]), [:top])
    == "ad A2@0, ad A2@4, flood A1 A2@1"
}

test "a fixed ad that's still left out is told what's in its way now" {
  expect results_of(
    booked_late(two_pages, ["1,Ace,,1,4,,A2,1,0,", "2,Bo,,1,2,,A2,1,1,"], [flood]),
    [:top],
  ) == "ad A2@0, ad overlaps([0]), flood A1 A2@4"
}

test "the ad that comes in isn't left out for the story's extra length" {
  ads = ["1,Ace,,1,6,,A2,1,0"]
  early = edition_of(two_pages, [], [flood])
  longer = lay_out(locked(early, "A1", edition_of(two_pages, ads, ["flood,8.75,1,,A1,3"])))
  expect longer.ads[0] is :placed(_) and last_bounds(longer, 0) == Rect.at(0, 600, 1, 600)
  expect lay_out(locked(early, "A1", edition_of(two_pages, ads, [
    "flood,9,1,,A1,3",
  ]))) fails Refusal { .. }
}

// The model's page has three columns of 6 inches, and its ads are in whole inches.
const model_page = Rect.at(0, 0, 3, 600)

// Whether neighboring columns hold `need` below one level, in what these ads leave.
fn model_holds(taken: [Rect], need: Int) -> Bool {
  for top in 0..600 by 100 {
    var run = 0
    for column in 0..3 {
      var depth = 0
      while top + depth < 600
          and not taken.any(rect => rect.overlaps(Rect.at(column, top + depth, 1, 100))) {
        depth += 100
      }

      run = if depth == 0 { 0 } else { run + depth }
      if run >= need { return true }
    }
  }

  false
}

// Tries every place for each ad, and then looks for room for the part.
fn model_fits(ads: [Ad], need: Int, taken: [Rect] = []) -> Bool {
  if not model_holds(taken, need) { return false }
  ad = ads.first() else return true
  for left in 0..3 {
    for top in 0..600 by 100 {
      rect = Rect.at(left, top, ad.width, ad.depth)
      is_free = model_page.contains(rect) and not taken.any(other => other.overlaps(rect))
      is_as_sold = (ad.fixed_rect() else rect) == rect
      if is_free and is_as_sold and model_fits(ads[1..], need, taken + [rect]) { return true }
    }
  }

  false
}

test "an ad is left out only if no shape of the tied part leaves it room with the others" (
  seed: u32,
) {
  var rng = random.new(seed), ads = List<Text>()
  for id in 0..1 + rng.below(3) {
    (width, depth) = (1 + rng.below(3), 1 + rng.below(6))
    position = "{1 + rng.below(4 - width)},{rng.below(7 - depth)}"
    ads.push("{id},Shop,,{width},{depth},,A2,{if rng.chance(0.4) { position } else { "," }}")
  }

  story = "flood,{6 + rng.below(10)}.{each("0", "75")},1,,A1,3"
  early = edition_of("News,A1-A2,3,6,,", [], [story])
  late = locked(early, "A1", edition_of("News,A1-A2,3,6,,", ads.map(ad => ad[..]), [story]))
  dummy = lay_out(late)
  var running = List<Ad>(), left_out = List<Ad>()
  for row, ad in late.ads {
    if dummy.ads[row] is :placed(_) { running.push(ad) } else { left_out.push(ad) }
  }

  need = dummy.stories[0].parts()[1].need()
  for ad in left_out {
    // As README.md says, the search doesn't scatter several ads around a fixed one.
    together = running + [ad]
    fixed = together.count(each => each.fixed is not none)
    if fixed > 0 and together.size - fixed > 1 { continue }
    expect not model_fits(together, need)
  }
}
