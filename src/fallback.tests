import random
import ./dummy { Dummy }
import ./edition { Ad, Target }
import ./layout { lay_out }
import ./locking { lock }
import ./measures { inches }
import ./samples {
  contested_edition, edition_of, locked, narrow_edition, random_edition, with_standby,
}

test "a story that the plan runs still runs when a page is locked" {
  stories = ["flood,12,1,,A2,", "brief,3,2,,A2,"]
  edition = edition_of("News,A1-A2,1,10,,\nSports,B1,1,10,,", ["1,Pine,,1,3,News,,,"], stories)
  planned = lay_out(edition)
  expect planned.is_complete(edition)
  expect lay_out(locked(edition, "A1", edition)) == planned
}

test "an ad that the plan runs still runs with locks, though the search would now give up on it" {
  sizes = "3,21 6,10.5 6,10.5 3,21 4,10 4,10 4,10 2,16 2,16 2,16 2,16 "
    + "3,10.5 ".repeat(7)
    + "3,7 3,7 2,7 2,7 2,7"
  var ads = List<Text>()
  for size in sizes.words() { ads.push("{ads.size},Shop,,{size},,,,") }
  edition = edition_of("News,A1-A7,6,21,,", ads.map(ad => ad[..]))
  expect lay_out(edition).is_complete(edition)
  expect lay_out(locked(edition, "A2", edition)).is_complete(edition)
}

// Whether each ordinary ad and story runs, from the highest rank to the lowest.
fn runs_by_rank(edition: Edition, dummy: Dummy) -> List<Bool> {
  ads = List.filled_by(edition.ads.size, row => row).sorted_by(row => {
    ad = edition.ads[row]
    has_any_section = ad.target.page is none and ad.target.section is none
    (ad.fixed is none, ad.target.page is none, has_any_section, -ad.width * ad.depth)
  })

  stories =
    List.filled_by(edition.stories.size, row => row).sorted_by(row => edition.stories[row].priority)
  ads.filter(row => not edition.ads[row].is_standby).map(row => dummy.ads[row] is :placed(_))
    + stories.map(row => dummy.stories[row] is :placed(_))
}

test "with no file changed, locking loses nothing unless something higher comes in" (seed: u32) {
  var rng = random.new(seed)
  for edition in [
    contested_edition(seed),
    narrow_edition(seed),
    with_standby(random_edition(seed), "s", seed),
  ] {
    // Each run starts from the plan of the one before, and may unlock what that one locked.
    var before = lay_out(edition)
    for _ in 0..4 {
      pressed = edition.pages.filter(_ => rng.chance(0.25)).map(page => page.label)
      after = lay_out(lock(edition, SavedPlan.new(edition, before), pressed))

      // Lists compare by their first difference, which has to be one that comes in.
      expect runs_by_rank(edition, after) >= runs_by_rank(edition, before)
      before = after
    }
  }
}

// Frees each ad to run anywhere in its section, so that the searches won't put it where a plan did.
fn with_ads_freed(take edition: Edition) -> Edition {
  for edit ad in edition.ads {
    ad = Ad { ..ad, fixed: none, target: Target { section: ad.target.section } }
  }

  edition
}

test "locking doesn't lose a full page of ads that the stacker can't put together again" {
  var rng = random.new(1), ads = List<Text>()
  for column in 1..=6 {
    var top = 0
    var depths = List.filled_by(4, _ => 300 + rng.below(200))
    depths.push(2100 - depths.sum())
    for depth in depths {
      ads.push("{ads.size},Shop,,1,{inches(depth)},,A2,{column},{inches(top)}")
      top += depth
    }
  }

  early = edition_of("News,A1-A2,6,21,,", ads.map(ad => ad[..]))
  late = locked(early, "A1", with_ads_freed(early))
  expect lay_out(late).is_complete(late)
}

test "filler can be added to a plan whose ads aren't where the searches would put them" (
  seed: u32,
) {
  whole = random_edition(seed)
  early = Edition { ..whole, stories: whole.stories.filter(story => story.priority < 3) }
  var freed = with_ads_freed(whole)
  freed.pages[0].is_open = false
  after = lay_out(locked(early, "B3", freed))
  var before = Dummy { ads: lay_out(early).ads, stories: [] }, ran = lay_out(early).stories
  for story in whole.stories {
    before.stories.push(if story.priority < 3 { ran.remove(0) } else { :left_out(:no_room(0)) })
  }

  expect runs_by_rank(freed, after) >= runs_by_rank(freed, before)
}

test "when one ad makes way for filler, the others keep the spots that the plan gave them" {
  sections = "News,A1-A2,1,10,,\nSports,B1,1,10,,\nLife,C1-C2,1,10,,\nArts,D1,1,10,,"
  ads = ["1,Pine,,1,3,News,,,", "2,Hart,,1,4,Life,,,", "3,Cole,,1,4,Arts,D1,1,0"]
  stories = ["flood,12,1,,A2,", "brief,3,2,,A2,", "review,6,3,Arts,,"]
  early = edition_of(sections, ads, stories)
  late = with_ads_freed(edition_of(sections, ads, stories + ["recipes,10,9,,C2,"]))
  dummy = lay_out(locked(early, "A1", late))
  expect dummy.is_complete(late) and dummy.ads[2] == lay_out(early).ads[2]
}

test "the plan is no way around a change to the files" {
  (sections, ad, story) =
    ("News,A1-A2,1,10,,\nSports,B1,1,10,,", "1,Pine,,1,3,News,,,", "brief,3,2,,A2,")
  early = edition_of(sections, [ad], ["flood,12,1,,A2,", story])
  late = each(
    edition_of(sections, [ad], ["flood,12.01,1,,A2,", story]),
    edition_of(sections, [ad], ["flood,12,1,,A2,6.74", story]),
    edition_of(sections, [ad], ["flood,12,1,,A2,", "brief,3,2,,A1,"]),
    edition_of("News,A1-A2,1,10,,\nSports,B1,1,5,,", [ad], ["flood,12,1,,A2,", story]),
    edition_of(sections, [ad, "2,Hart,,1,1,,B1,1,0"], ["flood,12,1,,A2,", story]),
  )

  // lay_out checks the bookings, and would panic.
  expect lay_out(locked(early, "A1", late)).stories != lay_out(early).stories
}

test "falling back on the plan doesn't keep an ad where it may no longer be" {
  (sections, ford) = ("News,A1-A3,1,10,,", "1,Ace,cars,1,6,,A2,,")
  early = edition_of(sections, [ford, "2,Bo,,1,6,,A3,,"])
  late = each(
    edition_of(sections, [ford, "2,Bo,cars,1,6,,A3,,"]),
    edition_of(sections, [ford, "2,Bo,,1,6,,A2,,"]),
    edition_of(sections, [ford, "2,Bo,,1,10.01,,A3,,"]),
    edition_of("News,A1-A2,1,10,,\nNews,A3,1,10,4.01,", [ford, "2,Bo,,1,6,,A3,,"]),
  )
  expect lay_out(locked(early, "A1", late)).ads[1] is :left_out(_)
}
