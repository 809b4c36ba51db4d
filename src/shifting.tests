import ./dummy { Dummy }
import ./geometry { Rect }
import ./layout { lay_out }
import ./locking { lock }
import ./samples { edition_of, locked }
import ./saved_plan { SavedPlan }

// The outer bounds of a story's last part.
fn last_bounds(dummy: Dummy, story: Int) -> Rect {
  rects = (dummy.stories[story].parts().last() else panic("it runs")).rects()
  var bounds = rects[0]
  for rect in rects { bounds = bounds.around(rect) }
  bounds
}

test "once a cut is saved, the tied part moves within its page to let an ad in" {
  (ad, ad_rect, flood_rect) = each(
    ("1,Ace Ford,cars,3,21,,A2,,", Rect.at(0, 0, 3, 2100), Rect.at(3, 0, 3, 1025)),
    ("1,Ace Ford,cars,6,15,,A2,1,6", Rect.at(0, 600, 6, 1500), Rect.at(0, 0, 6, 525)),
  )
  early = edition_of("News,A1-A2,6,21,,", [], ["flood,120,1,,A1,20"])
  late = edition_of("News,A1-A2,6,21,,", [ad], ["flood,50,1,,A1,20"])
  cut = locked(early, "A1", late)
  first = lay_out(cut)
  expect first.ads[0] is :left_out(_)

  second = lay_out(lock(late, SavedPlan.new(cut, first), [late.pages[0].label]))
  expect second.ads[0].spot()?.rect == ad_rect
  expect last_bounds(second, 0) == flood_rect
}
