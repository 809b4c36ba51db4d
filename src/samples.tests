// Builds editions for tests.
import random
import ./edition { Edition }
import ./layout { lay_out }
import ./locking
import ./measures { inches }
import ./reading
import ./saved_plan { SavedPlan }

// A row may leave off its last cell, `standby`.
pub fn ads_file(rows: [Str]) -> Text {
  lines = rows.map(row => if row.count(",") == 8 { "{row}," } else { "{row}" })
  "id,advertiser,category,width,depth,section,page,column,top,standby\n{lines.join("\n")}"
}

pub fn stories_file(rows: [Str]) -> Text {
  "slug,length,priority,section,page,jump_after\n{rows.join("\n")}"
}

// Takes rows of CSV without their headers.
pub fn edition_of(sections: Str, ads: [Str] = [], stories: [Str] = []) -> Edition {
  Edition {
    pages: reading.read_sections("section,pages,columns,depth,flag,open\n{sections}"),
    ads: reading.read_ads(ads_file(ads)),
    stories: reading.read_stories(stories_file(stories)),
  }
}

// Returns the `late` edition with the listed pages locked as the `early` one has them.
pub fn locked(early: Edition, list: Str, late: Edition) -> Edition {
  labels = reading.parse_page_list(list) else panic("a test lists its pages rightly")
  locking.lock(late, SavedPlan.new(early, lay_out(early)), labels)
}

// Adds ads and stories once the listed pages are locked. Ad 1 is at the foot of A2, and flood fills
// A1 and the top 6.5 inches of A3.
pub fn with_late(list: Str, ads: [Str] = [], stories: [Str] = []) -> Edition {
  (pages, ace, flood) = ("News,A1-A4,1,10,,", "1,Ace,cars,1,4,,,,", "flood,16,5,,A1,")
  locked(edition_of(pages, [ace], [flood]), list, edition_of(pages, [ace] + ads, [flood] + stories))
}

// Lays out most of the edition's ads and stories, and locks some pages of that. The rest come late.
pub fn partly_locked(edition: Edition, seed: u32) -> Edition {
  var rng = random.new(seed ^ 1), early = copy edition
  early.ads.retain(_ => rng.chance(0.7))
  early.stories.retain(_ => rng.chance(0.7))
  labels = edition.pages.filter(_ => rng.chance(0.35)).map(page => page.label)
  locking.lock(edition, SavedPlan.new(early, lay_out(early)), labels)
}

const mixed_sections = """
  News,A1,4,12,1.5,yes
  News,A2-A3,4,12,,
  Arts,A4,3,12,0.33,
  Sports,B1-B3,5,9.99,,
  """
const targets: List<Text> = [",", ",", "News,", "Sports,", "Arts,", ",A1", ",A3", "Sports,B2"]

pub fn random_edition(seed: u32) -> Edition {
  var rng = random.new(seed), ads = List<Text>(), stories = List<Text>()
  for id in 0..rng.below(14) {
    size = "{1 + rng.below(4)},{inches(1 + rng.below(900))}"
    place = if rng.chance(0.25) {
      ",A{1 + rng.below(4)},{1 + rng.below(3)},{inches(rng.below(900))}"
    } else {
      "{targets[rng.below(targets.size)]},,"
    }

    ads.push("{id},firm {rng.below(5)},kind {rng.below(4)},{size},{place}")
  }

  for id in 0..rng.below(16) {
    length = inches(1 + rng.below(if rng.chance(0.2) { 12_000 } else { 2500 }))
    jump_after = if rng.chance(0.2) { inches(1 + rng.below(1500)) } else { "" }
    stories.push(
      "story {id},{length},{rng.below(4)},{targets[rng.below(targets.size)]},{jump_after}"
    )
  }

  edition_of(mixed_sections, ads.map(ad => ad[..]), stories.map(story => story[..]))
}

// Adds standby ads in any rows, with ids that start with `prefix`.
pub fn with_standby(take edition: Edition, prefix: Str, seed: u32) -> Edition {
  var rng = random.new(seed ^ 2)
  for id in 0..1 + rng.below(10) {
    depth = if rng.chance(0.5) { 25 * (1 + rng.below(16)) } else { 1 + rng.below(400) }
    size = "{1 + rng.below(3)},{inches(depth)}"
    place = targets[rng.below(targets.size)]
    row = "{prefix}{id},firm {rng.below(5)},kind {rng.below(6)},{size},{place},,,yes"
    ad = edition_of(mixed_sections, [row]).ads[0]
    edition.ads.insert(rng.below(edition.ads.size + 1), ad)
  }

  edition
}

// A few small pages, with ads that have a choice and many stories that name a page.
pub fn contested_edition(seed: u32) -> Edition {
  var rng = random.new(seed), ads = List<Text>(), stories = List<Text>()
  places = [",", ",", "News,", "Arts,", ",A1", ",A2", ",A3", ",A4", ",A5"]
  for id in 0..rng.below(5) {
    size = "{1 + rng.below(2)},{4 * (1 + rng.below(3))}"
    ads.push("{id},firm {id},kind {rng.below(4)},{size},{places[rng.below(5)]},,")
  }

  for id in 0..4 + rng.below(7) {
    jump_after = if rng.chance(0.1) { "4" } else { "" }
    place = places[rng.below(places.size)]
    stories.push("story {id},{2 + rng.below(26)},{rng.below(4)},{place},{jump_after}")
  }

  pages = "News,A1-A3,2,12,,\nArts,A4-A5,2,12,,"
  edition_of(pages, ads.map(ad => ad[..]), stories.map(story => story[..]))
}

// Narrow pages, some with barely room for a part, and stories that need many of them. The longest
// is within an inch or two of all that some of the pages hold.
pub fn jumping_edition(seed: u32) -> Edition {
  var rng = random.new(seed), pages = List<Text>(), stories = List<Text>(), total = 0
  for number in 1..=3 + rng.below(4) {
    depth = if rng.chance(0.4) { 300 + 5 * rng.below(13) } else { 25 * (80 + rng.below(80)) }
    pages.push("{if number == 4 { "Arts" } else { "News" }},A{number},1,{inches(depth)},,")
    if total == 0 or rng.chance(0.8) { total += depth - 50 }
  }

  places = [",", ",", "News,", ",A1", ",A2"]
  for id in 0..2 + rng.below(4) {
    length = if id == 0 { total + 100 - rng.below(200) } else { 1 + rng.below(2500) }
    jump_after = if rng.chance(0.3) { inches(1 + rng.below(length + 100)) } else { "" }
    place = places[rng.below(places.size)]
    stories.push("story {id},{inches(length)},{rng.below(3)},{place},{jump_after}")
  }

  edition_of(pages.join("\n"), [], stories.map(story => story[..]))
}

// Pages of one column, where only depths decide what fits, with ads that could be in a story's way.
pub fn narrow_edition(seed: u32) -> Edition {
  var rng = random.new(seed), ads = List<Text>(), stories = List<Text>()
  places = [",", ",", ",", "News,", "Sports,", ",A2", "News,", "News,", ",A1", "Sports,B1"]
  for id in 0..2 + rng.below(3) {
    ads.push("{id},firm {id},kind {rng.below(5)},1,{2 + rng.below(11)},{places[rng.below(6)]},,")
  }

  for id in 0..1 + rng.below(6) {
    jump_after = if rng.chance(0.1) { "4" } else { "" }
    place = places[rng.below(places.size)]
    stories.push("story {id},{2 + rng.below(22)},{rng.below(4)},{place},{jump_after}")
  }

  pages = "News,A1-A3,1,12,,\nSports,B1,1,{6 + rng.below(7)},,\nSports,B2,1,12,,"
  edition_of(pages, ads.map(ad => ad[..]), stories.map(story => story[..]))
}

// The edition with just its `count` highest-ranked stories and any that are tied, in the same order
// of rows.
pub fn with_top_stories(edition: Edition, count: Int) -> Edition {
  top = edition.stories.sorted_by(story => story.priority)
  Edition {
    ..edition,
    stories: edition.stories.filter(story => top[..count].has(story) or edition.is_tied(story)),
  }
}
