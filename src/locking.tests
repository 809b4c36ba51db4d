import random
import ./drawing { draw_page }
import ./dummy { Dummy }
import ./geometry { Rect }
import ./layout { lay_out }
import ./samples { contested_edition, edition_of, locked, random_edition }

// The plan has flood on A1 and A3, brief and ad 1 on A2, ad 2 on A3, and nothing on B1.
const pages = "News,A1-A3,1,10,,\nArts,B1,1,10,,"
const ace = "1,Ace,cars,1,4,,A2,,"
const pine = "2,Pine,flowers,1,2,,A3,,"
const flood = "flood,16,1,,A1,"
const brief = "brief,3,2,,,"

fn lock_again(list: Str, sections: Str, ads: [Str], stories: [Str]) -> Edition {
  locked(edition_of(pages, [ace, pine], [flood, brief]), list, edition_of(sections, ads, stories))
}

fn faults(
  list: Str,
  sections: Str = pages,
  ads: [Str] = [ace, pine],
  stories: [Str] = [flood, brief],
) -> Text {
  _ = lock_again(list, sections, ads, stories) catch Refusal(e) {
    return e.faults.map(fault => fault.text().replace("can't lock ", "")).join("; ")
  }

  ""
}

test "ads, stories and pages are matched by name, wherever their rows now are" {
  sections = "Life,C1-C2,6,21,,\nNEWS,A1-A4,1,10,,"
  locks = lock_again("A3,a3", sections, [pine, ace], [brief, "Flood,16,7,News,,"]).locks
  expect locks.pages == Set.of([4])
  expect locks.ads == Map.of_pairs([(0, Spot { page: 4, rect: Rect.at(0, 800, 1, 200) })])
  expect locks.tied.keys() == ["flood"]
  expect locks.tied.values()[0].map(part => (part.from?.page, part.page, part.to?.page))
    == [(none, 2, 4), (2, 4, none)]
}

test "a page that's missing or has changed can't be locked" {
  expect faults("A1-A3,B1") == ""
  expect faults("B1", "News,A1-A3,1,10,,") == "B1: the edition has no such page"
  expect faults("A4", "News,A1-A4,1,10,,") == "A4: the plan has no such page"
  (row, part) = each(
    ("Life,B1,1,10,,", "section"),
    ("Arts,B1,2,10,,", "grid"),
    ("Arts,B1,1,10.01,,", "grid"),
    ("Arts,B1,1,10,1,", "flag"),
  )
  expect faults("B1", "News,A1-A3,1,10,,\n{row}") == "B1: its {part} has changed"
  expect faults("A1-A3", "News,A1-A3,1,10,,\n{row}") == ""
}

test "a locked ad has to be booked still, at its size and for its place" {
  (row, fault) = each(
    ("", "is gone"),
    ("1,Ace,cars,1,3.5,,,,", "was 1×4, and is now 1×3.5"),
    ("1,Ace,cars,2,4,,,,", "was 1×4, and is now 2×4"),
    ("1,Ace,cars,1,4,,A3,,", "may no longer run there"),
    ("1,Ace,cars,1,4,Arts,,,", "may no longer run there"),
    ("1,Ace,cars,1,4,,A2,1,5", "is now fixed in another place"),
  )
  expect faults("A2", ads: [row, pine]) == "A2: ad 1 {fault}"
  expect faults("A3", ads: [row, pine]) == ""
  expect faults("A2", ads: ["1,Ace Ford,autos,1,4,News,A2,1,6"]) == ""
}

test "opening a locked page rules out only an ad that doesn't name it" {
  expect faults("A2", "News,A1-A3,1,10,,yes") == ""
  expect faults("A2", "News,A1-A3,1,10,,yes", ["1,Ace,cars,1,4,,,,"])
    == "A2: ad 1 may no longer run there"
}

test "two locked ads can't now compete on one spread" {
  ads = [ace, "2,Pine,Cars,1,2,,A3,,"]
  expect faults("A2-A3", ads: ads) == "A2, A3: ad 1 and ad 2 now compete"
  expect faults("A2", ads: ads) == ""
}

test "a tied story has to be allowed on all of its pages" {
  expect faults("A1-A3", stories: []) == "A1, A3: flood is gone; A2: brief is gone"
  expect faults("A2", stories: [brief]) == ""
  expect faults("A3", stories: ["flood,16,1,,A2,"]) == "A3: flood may no longer start on A1"
  expect faults("A1", "News,A1-A2,1,10,,") == "A1: flood has a part on A3, which is gone"
  expect faults("A1", "News,A1-A2,1,10,,\nNews,A3,1,{each("6.49,", "10,0.01")},")
    == "A1: flood would now run off A3, or into its flag"

  regridded = "News,A1-A2,1,10,,\nArts,A3,2,6.5,,"
  expect faults("A1", regridded) == ""
  expect faults("A1", regridded, stories: ["flood,16,1,News,,"])
    == "A1: flood may no longer run on A3"
}

test "reordering the sections can't make a tied story jump backward" {
  early = edition_of("News,A1,1,10,,\nArts,B1,1,10,,", [], [flood])
  late = edition_of("Arts,B1,1,10,,\nNews,A1,1,10,,", [], [flood])
  expect locked(early, each("A1", "B1"), late) fails Refusal {
    faults: [Fault { reason: "flood would now jump backward, from A1 to B1", .. }],
  }
}

test "a tied story's new length needs an unlocked part that can take it" {
  expect faults("A2", stories: ["brief,2.5,2,,,"])
    == "A2: brief is now 2.5 in, but all 3 in of it is locked"
  expect faults("A1,A3", stories: ["flood,17,1,,,"])
    == "A1, A3: flood is now 17 in, but all 16 in of it is locked"

  expect faults("A1", stories: ["flood,12.75,1,,,"]) == ""
  expect faults("A1", stories: ["flood,{each("12.74", "9.75", "2")},1,,,"])
    == "A1: flood is now too short to leave 3 in on A3"
  expect faults("A3", stories: ["flood,9.24,1,,,"])
    == "A3: flood is now too short to leave 3 in on A1"
  expect faults("A3", stories: ["flood,8.25,1,,,2"]) == ""
}

test "a tied story's first part can't exceed jump_after, at its old length or its new one" {
  expect faults("A1", stories: ["flood,16,1,,,9"])
    == "A1: flood would have 9.75 in on A1, which is more than its jump_after"
  expect faults("A3", stories: ["flood,17,1,,,10"])
    == "A3: flood would have 10.75 in on A1, which is more than its jump_after"
  expect faults("A3", stories: ["flood,15.25,1,,,9"]) == ""
}

// The picture of a page, and the list under it in any order.
fn as_pressed(edition: Edition, dummy: Dummy, page: Int) -> (Text, Text) {
  lines = draw_page(edition, dummy, page).lines()[1..]
  list_at = lines.find_where(line => line.starts_with("  col ")) else lines.size
  (lines[..list_at].join("\n"), lines[list_at..].sorted().join("\n"))
}

test "a locked page is drawn as it was, with pages and rows added and rows shuffled" (seed: u32) {
  var rng = random.new(seed)
  for whole in [random_edition(seed), contested_edition(seed)] {
    var early = copy whole, late = copy whole
    early.ads.retain(_ => rng.chance(0.7))
    early.stories.retain(_ => rng.chance(0.7))
    late.pages = edition_of("Extra,X1-X2,4,12,,").pages + whole.pages
    rng.shuffle(edit late.ads)
    rng.shuffle(edit late.stories)

    before = lay_out(early)
    pressed = early.pages_where(_ => rng.chance(0.4))
    late = lock(late, SavedPlan.new(early, before), pressed.map(page => early.pages[page].label))
    after = lay_out(late)
    for page in pressed {
      expect as_pressed(late, after, page + 2) == as_pressed(early, before, page)
    }
  }
}
