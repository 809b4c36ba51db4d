import random
import ./dummy { Dummy }
import ./layout { lay_out }
import ./measures { parse_length }
import ./results { results_of }
import ./samples {
  contested_edition, edition_of, jumping_edition, locked, narrow_edition, partly_locked,
  random_edition,
}

// Locks the listed pages, and then changes the stories.
fn after_change(sections: Str, ads: [Str], early: [Str], list: Str, late: [Str]) -> Text {
  edition = locked(edition_of(sections, ads, early), list, edition_of(sections, ads, late))
  results_of(edition, [:length, :top])
}

const two_pages = "News,A1,1,10,,yes\nNews,A2,1,10,,"

test "the last unlocked part takes the difference" {
  pages = "News,A1-A3,1,30,,"
  early = ["epic,80,1,,,"]
  expect after_change(pages, [], early, "A1", ["epic,82,1,,,"]) == "epic A1 A2:29.5@0 A3:22.75@0"
  expect after_change(pages, [], early, "A3", ["epic,55,1,,,"]) == "epic A1:29.75@0 A2:4.5@0 A3"
  expect after_change(pages, [], early, "A2-A3", ["epic,70,1,,,"]) == "epic A1:19.75@0 A2 A3"
}

test "a tied part gets its room before a higher story, and leaves it any that's freed" {
  early = ["flood,16,5,,A1,"]
  expect after_change(two_pages, [], early, "A1", ["flood,18,5,,A1,", "fire,3,1,,,"])
    == "flood A1 A2:8.25@0, fire no_room(150)"
  expect after_change(two_pages, [], early, "A1", ["flood,13,5,,A1,", "fire,6.5,1,,,"])
    == "flood A1 A2:3.25@0, fire A2:6.5@3.5"
}

test "the other tied parts on the page move for it, and a cut in one is room for another" {
  early = ["flood,8,1,,A1,4", "mayor,8,2,,A1,4"]
  expect after_change(two_pages, [], early, "A1", ["flood,9.5,1,,A1,4", "mayor,8,2,,A1,4"])
    == "flood A1 A2:5.5@0, mayor A1 A2:4@5.75"
  expect after_change(two_pages, [], early, "A1", ["flood,10.5,1,,A1,4", "mayor,7,2,,A1,4"])
    == "flood A1 A2:6.5@0, mayor A1 A2:3@6.75"
  expect after_change(two_pages, [], early, "A1", ["flood,10.5,1,,A1,4", "mayor,8,2,,A1,4"])
    == "can't lock A1: flood is now 10.5 in, but there's room for only 9.5 in of it, "
      + "with 5.5 in on A2 beside mayor"
}

test "no ad is left out for the extra length" {
  ad = each("1,Ace,,1,2,,A2,1,8", "1,Ace,,1,2,,A2,,", "1,Ace,,1,2,,,,")
  expect after_change(two_pages, [ad], ["flood,16,1,,A1,"], "A1", ["flood,17.51,1,,A1,"])
    == "can't lock A1: flood is now 17.51 in, but there's room for only 17.5 in of it, "
      + "with 7.75 in on A2"
}

test "an ad that has a choice makes way for the extra length" {
  pages = "News,A1,1,10,,yes\nNews,A2,1,11,,\nNews,A3,1,4,,"
  (ads, early) = (["1,Ace,cars,1,4,,,,"], ["flood,16,1,,A1,"])
  expect after_change(pages, ads, early, "A1", ["flood,16.5,1,,A1,"])
    == "ad A2@7, flood A1 A2:6.75@0"
  expect after_change(pages, ads, early, "A1", ["flood,18,1,,A1,"]) == "ad A3@0, flood A1 A2:8.25@0"
  expect after_change(pages, ads, early, "A1", ["flood,25,1,,A1,"])
    .contains("room for only 20.5 in")
  expect after_change(pages, ads, early, "A1,A3", ["flood,18,1,,A1,"])
    .contains("room for only 16.5 in")
}

test "an ad that makes way for the extra length may trade places with a smaller competitor" {
  pages = "News,A1,1,10,,yes\nNews,A2,1,11,,\nSports,B1,1,4,,"
  ads = ["1,Ace,cars,1,4,,,,", "2,Bo,cars,1,1,,,,"]
  expect after_change(pages, ads, ["flood,16,1,,A1,"], "A1", ["flood,18,1,,A1,"])
    == "ad B1@0, ad A2@10, flood A1 A2:8.25@0"
}

test "when ads trade pages for the extra length, one may take the tied part's old place" {
  pages = "News,A1,1,4,,yes\nNews,A2-A3,3,7,,"
  (ads, early) = (["1,Ace,,3,5,,,,", "2,Bo,,2,6,,,,"], ["flood,6,1,,A1,3"])
  expect after_change(pages, ads, early, "A1", early) == "ad A2@2, ad A3@1, flood A1 A2:3@0"
  expect after_change(pages, ads, early, "A1", ["flood,11.75,1,,A1,3"])
    == "ad A3@2, ad A2@1, flood A1 A2:8.75@0"
}

test "an ad goes on a front for the extra length only if the inside pages aren't enough" {
  pages = "News,A1,1,10,,yes\nNews,A2,1,30,,\nNews,A3,1,4,,\nSports,B1,1,4,,"
  ads = ["1,Ace,,1,4,,,,", "2,Bo,,1,2,,,,", "3,Cy,,1,2,,A3,1,2"]
  expect after_change(pages, ads, ["flood,30,1,,A1,"], "A1", ["flood,35,1,,A1,"])
    == "ad A2@26, ad A3@0, ad A3@2, flood A1 A2:25.25@0"
  expect after_change(pages, ads, ["flood,30,1,,A1,"], "A1", ["flood,37,1,,A1,"])
    == "ad B1@0, ad A2@28, ad A3@2, flood A1 A2:27.25@0"
}

test "a part and an ad that's booked for the page trade sides of a fixed ad" {
  pages = "News,A1,1,10,,yes\nNews,A2,1,12,,"
  ads = ["1,Ace,,1,1,,A2,1,4", "2,Bo,,1,4,,A2,,"]
  expect after_change(pages, ads, ["flood,13,1,,A1,"], "A1", ["flood,16.5,1,,A1,"])
    == "ad A2@4, ad A2@0, flood A1 A2:6.75@5"
}

test "tied parts change shape to fill a page between them" {
  early = ["flood,30,1,,A1,10", "mayor,30,2,,A1,10", "fire,30,3,,A1,10"]
  late = ["flood,72,1,,A1,10", "mayor,51,2,,A1,10", "fire,30,3,,A1,10"]
  pages = "News,A1-A2,6,21,,"
  edition = locked(edition_of(pages, [], early), "A1", edition_of(pages, [], late))
  expect lay_out(edition).is_complete(edition)
}

fn with_length(edition: Edition, row: Int, length: Int) -> Edition {
  var changed = copy edition
  changed.stories[row].length = length
  changed
}

// Lays out the edition with this story `gain` longer, or as much longer as the refusal allows.
fn lay_out_with_gain(edition: Edition, row: Int, gain: Int) -> Dummy {
  length = edition.stories[row].length
  lay_out(with_length(edition, row, length + gain)) catch e {
    (_, some(rest)) = e.faults[0].reason.cut_text("room for only ") else panic("it gives the room")
    room = parse_length(rest.cut(' ').0) else panic("the room is a length")
    expect length <= room < length + gain
    lay_out(with_length(edition, row, room))
  }
}

test "a new length costs no ad, moves no part on another page, and fits if cut as told" (
  seed: u32,
) {
  var rng = random.new(seed)
  for whole in [random_edition(seed), contested_edition(seed), jumping_edition(seed)] {
    edition = partly_locked(whole, seed)
    before = lay_out(edition)
    for row, story in edition.stories {
      if not edition.is_tied(story) { continue }
      last = before.stories[row].parts().last_where(part => not edition.locks.pages.has(part.page))
        else continue
      most = if last.from is none { story.jump_after else 5000 } else { 5000 }
      after = lay_out_with_gain(edition, row, min(300 + rng.below(4000), most) - last.length)
      for ad, outcome in before.ads {
        expect if outcome is :placed(_) {
          after.ads[ad] is :placed(_)
        } else {
          after.ads[ad] == outcome
        }
      }

      for other, outcome in before.stories {
        if not edition.is_tied(edition.stories[other]) { continue }
        expect after.stories[other].parts().filter(part => part.page != last.page)
          == outcome.parts().filter(part => part.page != last.page)
      }
    }
  }
}

// Tries every page for each ad that runs in a narrow edition, and returns the most that's left of
// `rooms` on the `wanted` page. `chosen` has the first few ads' pages.
fn most_left(
  edition: Edition,
  dummy: Dummy,
  rooms: [Int],
  wanted: Int,
  chosen: [Int?] = [],
) -> Int? {
  ad = edition.ads.get(chosen.size) else return rooms[wanted]
  spot = dummy.ads[chosen.size].spot()
    else return most_left(edition, dummy, rooms, wanted, chosen + [none])
  var found = List<Int>()
  for page in edition.pages_where(each => ad.may_run_on(each)) {
    if page != spot.page and [page, spot.page].any(each => edition.locks.pages.has(each)) {
      continue
    }

    meets_competitor = List.filled_by(chosen.size, other => other).any(other => {
      chosen[other] is some(near)
        and ad.competes_with(edition.ads[other])
        and edition.pages[near].label.shares_spread(edition.pages[page].label)
    })

    if meets_competitor or rooms[page] < ad.depth { continue }
    var rest = copy rooms
    rest[page] -= ad.depth
    if most_left(edition, dummy, rest, wanted, chosen + [page]) is some(left) { found.push(left) }
  }

  found.max()
}

fn lay_out_again(early: Edition, list: Str, row: Int, length: Int) -> Dummy {
  lay_out(locked(early, list, with_length(early, row, length)))
}

test "a tied story can have all the room that any arrangement of the ads leaves" (seed: u32) {
  whole = narrow_edition(seed)
  for list in ["A1", "A2", "A3", "B1", "B2"] {
    edition = locked(whole, list, whole)
    dummy = lay_out(edition)
    var rooms = edition.pages.map(page => Int(page.depth))
    for _, parts in edition.locks.tied {
      for part in parts { rooms[part.page] -= part.rects().sum(rect => rect.depth()) }
    }

    for row, story in edition.stories {
      parts = edition.locks.tied.get(story.slug.key) else continue
      last = parts.last_where(part => not edition.locks.pages.has(part.page)) else continue
      spare = most_left(edition, dummy, rooms, last.page) else panic("the ads fit where they are")
      var most = story.length + spare
      if last.from is none and story.jump_after is some(limit) {
        most = min(most, story.length - last.length + limit)
      }

      expect lay_out_again(whole, list, row, most) succeeds
      expect lay_out_again(whole, list, row, most + 1) fails Refusal { .. }
    }
  }
}
