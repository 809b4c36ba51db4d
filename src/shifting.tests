import random
import ./dummy { Dummy }
import ./edition { Ad }
import ./geometry { Rect }
import ./layout { lay_out }
import ./locking { lock }
import ./samples { edition_of, locked }
import ./saved_plan { SavedPlan }

// The outer bounds of a story's last part.
fn last_bounds(dummy: Dummy, story: Int) -> Rect {
  rects = (dummy.stories[story].parts().last() else panic("it runs")).rects()
  var bounds = rects[0]
  for rect in rects { bounds = bounds.around(rect) }
  bounds
}

test "once a cut is saved, the tied part moves within its page to let an ad in" {
  (ad, ad_rect, flood_rect) = each(
    ("1,Ace Ford,cars,3,21,,A2,,", Rect.at(0, 0, 3, 2100), Rect.at(3, 0, 3, 1025)),
    ("1,Ace Ford,cars,6,15,,A2,1,6", Rect.at(0, 600, 6, 1500), Rect.at(0, 0, 6, 525)),
  )
  early = edition_of("News,A1-A2,6,21,,", [], ["flood,120,1,,A1,20"])
  late = edition_of("News,A1-A2,6,21,,", [ad], ["flood,50,1,,A1,20"])
  cut = locked(early, "A1", late)
  first = lay_out(cut)
  expect first.ads[0] is :left_out(_)

  second = lay_out(lock(late, SavedPlan.new(cut, first), [late.pages[0].label]))
  expect second.ads[0].spot()?.rect == ad_rect
  expect last_bounds(second, 0) == flood_rect
}

// The model's page has three columns of 6 inches, and its ads are in whole inches.
const model_page = Rect.at(0, 0, 3, 600)

// Whether neighboring columns hold `need` below one level, in what these ads leave.
fn model_holds(taken: [Rect], need: Int) -> Bool {
  for top in 0..600 by 100 {
    var run = 0
    for column in 0..3 {
      var depth = 0
      while top + depth < 600
          and not taken.any(rect => rect.overlaps(Rect.at(column, top + depth, 1, 100))) {
        depth += 100
      }

      run = if depth == 0 { 0 } else { run + depth }
      if run >= need { return true }
    }
  }

  false
}

// Tries every place for each ad, and then looks for room for the part.
fn model_fits(ads: [Ad], need: Int, taken: [Rect] = []) -> Bool {
  if not model_holds(taken, need) { return false }
  ad = ads.first() else return true
  for left in 0..3 {
    for top in 0..600 by 100 {
      rect = Rect.at(left, top, ad.width, ad.depth)
      is_free = model_page.contains(rect) and not taken.any(other => other.overlaps(rect))
      is_as_sold = (ad.fixed_rect() else rect) == rect
      if is_free and is_as_sold and model_fits(ads[1..], need, taken + [rect]) { return true }
    }
  }

  false
}

test "an ad is left out only if no shape of the tied part leaves it room with the others" (
  seed: u32,
) {
  var rng = random.new(seed), ads = List<Text>()
  for id in 0..1 + rng.below(3) {
    (width, depth) = (1 + rng.below(3), 1 + rng.below(6))
    position = "{1 + rng.below(4 - width)},{rng.below(7 - depth)}"
    ads.push("{id},Shop,,{width},{depth},,A2,{if rng.chance(0.4) { position } else { "," }}")
  }

  flood = "flood,{6 + rng.below(10)}.{each("0", "75")},1,,A1,3"
  early = edition_of("News,A1-A2,3,6,,", [], [flood])
  late = locked(early, "A1", edition_of("News,A1-A2,3,6,,", ads.map(ad => ad[..]), [flood]))
  dummy = lay_out(late)
  var running = List<Ad>(), left_out = List<Ad>()
  for row, ad in late.ads {
    if dummy.ads[row] is :placed(_) { running.push(ad) } else { left_out.push(ad) }
  }

  need = dummy.stories[0].parts()[1].need()
  expect left_out.filter(ad => model_fits(running + [ad], need)) == []
}
