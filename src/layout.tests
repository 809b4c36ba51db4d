// Lays out random editions, and judges them without the help of rules.stet.
import random
import ./ad_placing { place_ads }
import ./dummy { Part }
import ./edition { Name, Story, Target }
import ./geometry { Rect }
import ./results { results, results_of }
import ./samples {
  contested_edition, edition_of, jumping_edition, narrow_edition, partly_locked, random_edition,
  with_late,
}

// Gathers the page's flag and ads, and the legs and jump lines of the stories that count.
fn rects_on(edition: Edition, dummy: Dummy, page: Int, counts: fn(Story) -> Bool) -> List<Rect> {
  var rects = List<Rect>()
  grid = edition.pages[page]
  if grid.flag > 0 { rects.push(Rect.at(0, 0, grid.columns, grid.flag)) }
  for outcome in dummy.ads {
    if outcome is :placed(spot) and spot.page == page { rects.push(spot.rect) }
  }

  for index, story in edition.stories {
    for part in dummy.stories[index].parts() {
      if part.page != page or not counts(story) { continue }
      rects.extend(part.legs)
      if part.from is some(line) { rects.push(line.rect) }
      if part.to is some(line) { rects.push(line.rect) }
    }
  }

  rects
}

// Returns whether each hundredth of an inch in each column is used, and expects none to be used
// twice.
fn paint(edition: Edition, page: Int, rects: [Rect]) -> List<List<Bool>> {
  var used = List.filled(edition.pages[page].columns, List.filled(edition.pages[page].depth, false))
  for rect in rects {
    for column in rect.left..rect.right {
      expect not used[column][rect.top..rect.bottom].has(true)
      for down in rect.top..rect.bottom { used[column][down] = true }
    }
  }

  used
}

test "no point of a page is used twice, and the check sees all that's on it" (seed: u32) {
  edition = random_edition(seed)
  dummy = lay_out(edition)
  for page, grid in edition.pages {
    rects = rects_on(edition, dummy, page, _ => true)
    _ = paint(edition, page, rects)
    checked = dummy.spots().filter(spot => spot.page == page).map(spot => spot.rect)
    expect checked == rects[if grid.flag > 0 { 1 } else { 0 }..]
  }
}

// The most that neighboring columns hold below one level, in legs of at least an inch.
fn most_room(used: [List<Bool>]) -> Int {
  var best = 0, free_below = List.filled(used.size, 0)
  for down in reverse 0..used[0].size {
    var run = 0
    for column, cells in used {
      free_below[column] = if cells[down] { 0 } else { free_below[column] + 1 }
      run = if free_below[column] >= 100 { run + free_below[column] } else { 0 }
      best = max(best, run)
    }
  }

  best
}

// The limits on a story's parts, as NOTES.md gives them.
fn are_long_enough(story: Story, lengths: [Int]) -> Bool {
  most = story.jump_after else story.length
  if lengths.size == 1 or lengths.all(length => length >= 300) { return true }
  if most >= story.length { return false }

  // The start is short only if it was asked to be, and the rest only if there's no more to give it.
  start = min(most, 300)
  lengths[0] >= start
    and (lengths[1..].all(length => length >= 300) or (lengths.size == 2 and lengths[0] == start))
}

fn part_limit(story: Story) -> Int { max(2, story.length / 2000) }

// Whether the story could run in one part for each of these rooms.
fn fits_in(story: Story, rooms: [Int]) -> Bool {
  var texts = copy rooms
  for at in 1..rooms.size {
    texts[at - 1] -= 25
    texts[at] -= 25
  }

  if story.jump_after is some(most) { texts[0] = min(texts[0], most) }
  if texts.sum() < story.length { return false }
  if rooms.size == 1 { return true }

  // Gives each part 3 inches if it can. Whatever is left over could go to any that has room.
  var lengths = List<Int>()
  for text in texts {
    lengths.push(min(min(text, 300), story.length - lengths.sum()))
  }

  var rest = story.length - lengths.sum()
  for at, text in texts {
    extra = min(text - lengths[at], rest)
    lengths[at] += extra
    rest -= extra
  }

  lengths.all(length => length > 0) and are_long_enough(story, lengths)
}

// Tries every way of going on from these pages. Returns the pages of one that holds the story.
fn find_route(edition: Edition, story: Story, rooms: [Int], pages: [Int]) -> List<Int>? {
  if fits_in(story, pages.map(page => rooms[page])) { return pages }
  if pages.size == part_limit(story) { return none }
  for next in pages[pages.size - 1] + 1..rooms.size {
    if not story.target.allows_section(edition.pages[next]) { continue }
    if find_route(edition, story, rooms, pages + [next]) is some(found) { return found }
  }

  none
}

fn expect_no_room_for_those_left_out(edition: Edition) {
  dummy = lay_out(edition)
  ranked = edition.stories.sorted_by(story => story.priority)
  for index, story in edition.stories {
    if dummy.stories[index] is :placed(_) { continue }
    below = ranked[(ranked.find(story) else panic("every story has a rank")) + 1..]
    rooms = List.filled_by(edition.pages.size, page => {
      if edition.locks.pages.has(page) { return 0 }
      rects =
        rects_on(edition, dummy, page, other => edition.is_tied(other) or not below.has(other))
      most_room(paint(edition, page, rects))
    })

    for start in edition.pages_where(page => story.target.allows(page)) {
      expect find_route(edition, story, rooms, [start]) is none
    }
  }
}

test "a story that's left out wouldn't fit even in the room of those of lower rank" (seed: u32) {
  expect_no_room_for_those_left_out(random_edition(seed))
  expect_no_room_for_those_left_out(contested_edition(seed))
}

test "nor would one that needs many parts, or has to jump early" (seed: u32) {
  expect_no_room_for_those_left_out(jumping_edition(seed))
}

test "nor would one that's left out of the pages that aren't locked" (seed: u32) {
  expect_no_room_for_those_left_out(partly_locked(random_edition(seed), seed))
  expect_no_room_for_those_left_out(partly_locked(contested_edition(seed), seed))
}

test "a story's parts aren't too many or too short, and no column is under an inch" (seed: u32) {
  for edition in [random_edition(seed), jumping_edition(seed)] {
    for index, outcome in lay_out(edition).stories {
      story = edition.stories[index]
      parts = outcome.parts()
      expect parts.size <= part_limit(story)
      expect are_long_enough(story, parts.map(part => part.length))
      for part in parts {
        for leg in part.legs {
          expect part.rects().filter(rect => rect.left == leg.left).sum(rect => rect.depth()) >= 100
        }
      }
    }
  }
}

test "a story jumps no later than it's asked to, and stays in its section" (seed: u32) {
  for edition in [random_edition(seed), jumping_edition(seed)] {
    for index, outcome in lay_out(edition).stories {
      story = edition.stories[index]
      :placed(parts) = outcome else continue
      if story.jump_after is some(most) { expect parts[0].length <= most }
      if story.target.section is some(section) {
        expect parts.all(part => edition.pages[part.page].section == section)
      }
    }
  }
}

const three_pages = "News,A1,6,21,2.5,yes\nNews,A2-A3,6,21,,"
const four_pages = "News,A1,6,21,2.5,yes\nNews,A2-A4,6,21,,"
const full_page_ad = "1,FreshWay,grocers,6,21,,,,"
const election = "election,30,1,,A2,"

test "a story of lower rank doesn't push an ad onto another's page" {
  priority = each(9, 1)
  expect results(three_pages, [full_page_ad], [election, "recipes,40,{priority},,A3,"])
    == "ad A3, election A2, recipes no_room(0)"
}

test "a story that can't run anyway doesn't push an ad onto another's page" {
  expect results(three_pages, [full_page_ad], ["tax roll,200,9,,A3,", election])
    == "ad A3, tax roll no_room(0), election A2"
}

test "a story of lower rank doesn't push a long story onto another's page" {
  expect results(
    "News,A1-A2,1,20,,",
    [],
    ["flood,29.5,1,,,", "mayor,10,2,,A1,", "recipes,8,9,,A2,"],
  ) == "flood A1 A2, mayor A1, recipes no_room(0)"
}

test "an ad or a story makes way for one of lower rank, if that costs nothing" {
  expect results(four_pages, [full_page_ad], [election, "recipes,40,9,,A3,"])
    == "ad A4, election A2, recipes A3"
  expect results("News,A1-A2,1,20,,", [], ["flood,20,1,,,", "recipes,20,9,,A1,"])
    == "flood A2, recipes A1"
}

test "a story makes way even if its other choice is named by one that can't run" {
  stories = ["flood,20,1,,,", "tax roll,25,2,,A2,", "recipes,15,9,,A1,"]
  expect results("News,A1-A2,1,20,,", [], stories) == "flood A2, tax roll no_room(0), recipes A1"
}

test "a story doesn't make way for filler to take room that a higher one could have used" {
  stories = ["flood,5,1,,,", "mayor,6,2,News,,", "weather,5,3,,A1,", "recipes,3,9,,A1,"]
  expect results("News,A1,1,10,,\nArts,A2-A3,1,10,,", [], stories)
    == "flood A1, mayor no_room(500), weather A1, recipes no_room(0)"
}

test "the room that's made for filler goes to a higher story that can use it" {
  stories = ["flood,8,1,,,", "mayor,8,2,News,,", "tax roll,20,3,,A2,", "recipes,5,9,,A1,"]
  expect results("News,A1,1,10,,\nArts,A2,1,10,,", [], stories)
    == "flood A2, mayor A1, tax roll no_room(200), recipes no_room(200)"
}

test "an ad makes way even if its other choice is named by a story that can't run" {
  stories = [election, "tax roll,200,2,,A4,", "recipes,40,9,,A3,"]
  expect results(four_pages, [full_page_ad], stories)
    == "ad A4, election A2, tax roll no_room(0), recipes A3"
}

test "an ad makes way by going on a section's front, but only if a story needs it to" {
  expect results("News,A1-A2,6,21,,", [full_page_ad], [election]) == "ad A1, election A2"
  expect results("News,A1-A2,6,21,,", ["1,Ace,,6,10,,,,"], [election]) == "ad A2, election A2"
}

test "an ad makes way by trading places with a smaller competitor" {
  ads = [full_page_ad, "2,Corner Market,grocers,6,5,,,,"]
  expect results("News,A1-A2,6,21,,", ads, [election]) == "ad A1, ad A2, election A2"
}

test "an ad with nowhere else to go doesn't make way" {
  expect results("News,A1,6,21,,yes\nNews,A2,6,21,,", [full_page_ad], [election])
    == "ad A2, election no_room(0)"
}

test "a top story doesn't give up the front page for one that's left out" {
  stories = ["flood,100,1,,,", "tax roll,900,8,,A1,", "recipes,100,9,,,"]
  expect results("News,A1-A3,6,21,,", [], stories)
    == "flood A1, tax roll no_room(27650), recipes A2"
}

test "nor does it jump for one that's left out, when a later story names a page" {
  stories = ["flood,100,1,,,", "tax roll,900,8,,A1,", "weather,5,9,,A3,"]
  expect results("News,A1,6,21,,\nNews,A2-A3,3,21,,", [], stories)
    == "flood A1, tax roll no_room(15050), weather A3"
}

const anywhere_ad = "1,FreshWay,grocers,1,10,,,,"
const news_and_sports = "News,A1-A2,1,10,,\nSports,B1,1,10,,"

test "an ad leaves a section to a story that needs it, and goes on an inside page" {
  expect results("News,A1-A2,6,21,,\nSports,B1-B2,6,21,,", [full_page_ad], ["flood,150,1,News,,"])
    == "ad B2, flood A1 A2"
}

test "an ad leaves the page that a story has to jump to" {
  expect results("News,A1-A3,1,20,,", ["1,FreshWay,grocers,1,20,,,,"], ["flood,39.5,1,,A2,"])
    == "ad A1, flood A2 A3"
}

test "several ads make way for one story" {
  pages = "News,A1-A2,2,10,,\nSports,B1,2,5,,\nLife,C1,1,8,,"
  ads = ["1,FreshWay,grocers,2,5,,,,", "2,Ace Ford,cars,1,8,,,,"]
  expect results(pages, ads, ["flood,39.5,1,News,,"]) == "ad B1, ad C1, flood A1 A2"
}

test "an ad that makes way may take a lower story's room, but not a higher one's" {
  expect results(news_and_sports, [anywhere_ad], ["scores,10,2,Sports,,", "flood,19.5,1,News,,"])
    == "ad B1, scores no_room(0), flood A1 A2"
  expect results(news_and_sports, [anywhere_ad], ["scores,10,1,Sports,,", "flood,19.5,2,News,,"])
    == "ad A2, scores B1, flood no_room(1000)"
}

test "an ad doesn't make way by joining a competitor" {
  ads = ["1,Ace Ford,cars,1,5,,,,", "2,Bayside Toyota,cars,1,5,Sports,,,"]
  expect results(news_and_sports, ads, ["flood,19.5,1,News,,"])
    == "ad A2, ad B1, flood no_room(1450)"
}

test "a higher story moves or jumps to let an ad in" {
  pages = "News,A1-A2,1,10,,\nSports,B1,1,10,,\nSports,B2,1,6,,yes"
  expect results(pages, [anywhere_ad], ["scores,6,1,Sports,,", "flood,19.5,3,News,,"])
    == "ad B1, scores B2, flood A1 A2"
  expect results(pages, ["1,Ace,,1,6,,,,"], ["scores,9,1,Sports,,", "flood,19.5,3,News,,"])
    == "ad B1, scores B1 B2, flood A1 A2"
}

test "an ad goes on an inside page even if a higher story has to leave that for the front" {
  pages = "News,A1-A2,1,10,,\nSports,B1,1,12,,\nSports,B2,1,10,,\nLife,C1,1,10,,"
  stories = ["coach,5,1,,B1,", "scores,8,2,Sports,,", "flood,19.5,3,News,,"]
  expect results(pages, ["1,Ace,,1,6,,,,"], stories) == "ad B2, coach B1, scores B1 B2, flood A1 A2"
}

test "an ad leaves a section by trading places with a smaller competitor" {
  ads = ["1,Ace Ford,cars,1,8,,,,", "2,Bayside Toyota,cars,1,2,,,,"]
  pages = "News,A1,1,10,,yes\nNews,A2,1,10,,\nSports,B1,1,8,,"
  expect results(pages, ads, []) == "ad A2, ad B1"
  expect results(pages, ads, ["flood,17.5,1,News,,"]) == "ad B1, ad A2, flood A1 A2"
}

test "ads gather on one page for a story that may run anywhere" {
  ads = ["1,Ace,,1,5,,,,", "2,Bo,,1,5,,,,"]
  expect results("News,A1-A3,1,10,,", ads, ["flood,19.5,1,,,"]) == "ad A3, ad A3, flood A1 A2"
}

test "a story leaves the page that another names, while an ad leaves the page for its jump" {
  pages = "News,A1-A2,1,10,,\nSports,B1,1,10,,\nLife,C1,1,8,,yes"
  expect results(pages, [anywhere_ad], ["mayor,8,1,,,", "flood,19.5,2,News,A1,"])
    == "ad B1, mayor C1, flood A1 A2"
}

const five_pages = "News,A1-A3,6,21,,\nSports,B1-B2,6,21,,"
const obituaries = "obituaries,60,2,News,A3,"

test "a story jumps to another page than the one that's named, once an ad has left that" {
  expect results(five_pages, [full_page_ad], ["flood,120,1,News,A1,20", obituaries])
    == "ad B2, flood A1 A2, obituaries A3"
}

test "a story leaves the page that's named, for one that an ad leaves" {
  expect results(
    five_pages,
    [full_page_ad],
    ["flood,120,1,News,,", "budget,110,2,News,,", obituaries],
  ) == "ad B2, flood A1, budget A2, obituaries A3"
}

test "a story leaves the page that another has to jump to, but not if it names that page" {
  pages = "News,A1-A2,1,10,,\nSports,B1,1,10,,"
  flood = "flood,12,2,News,A1,"
  expect results(pages, [], ["mayor,4,1,,A1,", "trial,10,1,,,", flood])
    == "mayor A1, trial B1, flood A1 A2"
  expect results(pages, [], ["trial,10,1,,A2,", flood]) == "trial A2, flood no_room(1000)"
}

test "of two stories that jump from one page, the first may jump elsewhere for the second" {
  pages = "News,A1-A2,1,10,,\nSports,B1,1,10,,"
  expect results(pages, [], ["mayor,12,1,,A1,4", "flood,12,2,News,A1,"])
    == "mayor A1 B1, flood A1 A2"
}

test "a tall ad stands at the outside edge, and doesn't cut the page in two" {
  ads = ["1,Pine Florist,,3,5,,A2,,", "2,Hart Hardware,,2,21,,A2,,"]
  edition = edition_of("News,A1-A2,6,21,,", ads, ["obituaries,60,1,,A2,"])
  dummy = lay_out(edition)
  expect dummy.ads.map(ad => ad.spot()?.rect) == [Rect.at(2, 1600, 3, 500), Rect.at(0, 0, 2, 2100)]
  expect dummy.is_complete(edition)
}

test "only as many ads leave as the story needs" {
  leaving = each(1, 7, 18)
  ads = List.filled_by(36, at => "{at},Shop,,2,3.5,,,,")
  pages = "News,A1-A2,6,21,,\nSports,B1-B2,6,21,,"

  // The ads fill A2 and B2, and each has 7 column inches.
  edition = edition_of(pages, ads.map(ad => ad[..]), ["flood,{125 + 7 * leaving},1,News,,"])
  dummy = lay_out(edition)
  expect dummy.is_complete(edition)
  expect dummy.ads.count(outcome => outcome.spot()?.page == 1) == 18 - leaving
}

test "filler for News doesn't send the lead to Sports" {
  stories = ["flood,10,1,,,", "recipes,10,9,News,,"]
  expect results("News,A1,1,10,,\nSports,B1,1,10,,", [], stories) == "flood A1, recipes no_room(0)"

  // Nor does it by way of an ad that takes the lead's place.
  expect results(news_and_sports, ["1,FreshWay,grocers,1,10,News,,,"], stories)
    == "ad A2, flood A1, recipes no_room(0)"
}

test "nor does filler move the lead out of a section that it went to for another story" {
  stories = ["flood,6,1,,,", "mayor,6,2,,A1,", "weather,6,3,,A2,", "bowling,6,9,Sports,,"]
  expect results(news_and_sports, [], stories)
    == "flood B1, mayor A1, weather A2, bowling no_room(400)"
}

// The edition with just its `count` highest-ranked stories and any that are tied, in the same order
// of rows.
fn with_top_stories(edition: Edition, count: Int) -> Edition {
  top = edition.stories.sorted_by(story => story.priority)
  Edition {
    ..edition,
    stories: edition.stories.filter(story => top[..count].has(story) or edition.is_tied(story)),
  }
}

test "adding stories below the others leaves out no story or ad that ran" (seed: u32) {
  for whole in [
    contested_edition(seed),
    random_edition(seed),
    partly_locked(contested_edition(seed), seed),
  ] {
    ads_alone = lay_out(with_top_stories(whole, 0)).ads.map(outcome => outcome is :placed(_))
    var ran = List<Text>()
    for count in 1..=whole.stories.size {
      edition = with_top_stories(whole, count)
      dummy = lay_out(edition)
      var running = List<Text>()
      for index, story in edition.stories {
        if dummy.stories[index] is :placed(_) { running.push(story.slug.text) }
      }

      expect ran.filter(slug => not running.has(slug)) == []
      expect dummy.ads.map(outcome => outcome is :placed(_)) == ads_alone
      ran = running
    }
  }
}

// Gives the parts of each story that runs, by its slug.
fn running_stories(edition: Edition, dummy: Dummy) -> Map<Text, List<Part>> {
  var running = Map<Text, List<Part>>()
  for index, story in edition.stories {
    if dummy.stories[index] is :placed(parts) { running[story.slug.text] = parts }
  }

  running
}

fn same_stories_run(one: Edition, other: Edition) -> Bool {
  running_stories(one, lay_out(one)).keys() == running_stories(other, lay_out(other)).keys()
}

fn expect_same_pages(one: Edition, other: Edition) {
  (first, second) = (lay_out(one), lay_out(other))
  expect first.ads == second.ads
  expect running_stories(one, first) == running_stories(other, second)
}

test "adding a story below the others moves nothing, unless it brings one in" (seed: u32) {
  for whole in [contested_edition(seed), partly_locked(contested_edition(seed), seed)] {
    for count in 0..whole.stories.size {
      (before, after) = (with_top_stories(whole, count), with_top_stories(whole, count + 1))
      if same_stories_run(before, after) { expect_same_pages(before, after) }
    }
  }
}

test "a story that can't run has no say in where those below it go, either" (seed: u32) {
  var rng = random.new(seed)
  for edition in [contested_edition(seed), random_edition(seed)] {
    hopeless = Story {
      slug: Name.new("tax roll"),
      length: 900_000,
      priority: rng.below(4),
      target: Target { page: edition.pages[rng.below(edition.pages.size)].label },
      jump_after: if rng.chance(0.5) { 100 + rng.below(2000) } else { none },
    }

    longer = Edition { ..edition, stories: edition.stories + [hopeless] }
    above = edition.stories.count(story => story.priority <= hopeless.priority)
    if same_stories_run(with_top_stories(edition, above), with_top_stories(longer, above + 1)) {
      expect_same_pages(edition, longer)
    }
  }
}

// Every way to give the ads that run a page each, within their bookings and apart from competitors.
// An ad that's left out has none.
fn ad_arrangements(edition: Edition, dummy: Dummy) -> List<List<Int?>> {
  var arrangements: List<List<Int?>> = [[]]
  for index, ad in edition.ads {
    var longer = List<List<Int?>>()
    for pages in arrangements {
      if dummy.ads[index] is :left_out(_) {
        longer.push(pages + [none])
        continue
      }

      for page in edition.pages_where(each => ad.may_run_on(each)) {
        var is_apart = true
        for other, other_page in pages {
          if other_page is some(near)
              and ad.competes_with(edition.ads[other])
              and edition.pages[near].label.shares_spread(edition.pages[page].label) {
            is_apart = false
          }
        }

        if is_apart { longer.push(pages + [page]) }
      }
    }

    arrangements = longer
  }

  arrangements
}

fn has_a_route(edition: Edition, story: Story, rooms: [Int]) -> Bool {
  edition
    .pages_where(page => story.target.allows(page))
    .any(start => find_route(edition, story, rooms, [start]) is not none)
}

// Whether a narrow edition would have room for `added`, with its ads on these pages and its stories
// on the pages that they have. It mustn't be room that a higher story, which is left out, could
// use.
fn would_fit(edition: Edition, dummy: Dummy, ad_pages: [Int?], added: Story) -> Bool {
  var rooms = edition.pages.map(page => Int(page.depth))
  for ad, ad_page in ad_pages {
    if ad_page is some(page) { rooms[page] -= edition.ads[ad].depth }
  }

  rows = List.filled_by(edition.stories.size, row => row)
  for row in rows.sorted_by(row => edition.stories[row].priority) {
    parts = dummy.stories[row].parts()
    if parts.is_empty() and has_a_route(edition, edition.stories[row], rooms) { return false }
    for part in parts { rooms[part.page] -= part.rects().sum(rect => rect.depth()) }
  }

  rooms.all(room => room >= 0) and has_a_route(edition, added, rooms)
}

test "a story comes in if any arrangement of the ads has room for it" (seed: u32) {
  whole = narrow_edition(seed)
  for count, added in whole.stories.sorted_by(story => story.priority) {
    (before, after) = (with_top_stories(whole, count), with_top_stories(whole, count + 1))
    if not same_stories_run(before, after) { continue }
    dummy = lay_out(before)
    expect ad_arrangements(before, dummy).filter(pages => would_fit(before, dummy, pages, added))
      == []
  }
}

// Returns what's left of a narrow edition's rooms, for each way that a story which names a page
// could run there in one part or two. It doesn't jump if it fits whole.
fn rooms_left_by(edition: Edition, story: Story, rooms: [Int]) -> List<List<Int>> {
  start = edition.page_named_by(story) else panic("it names a page")
  var rest = copy rooms, ways = List<List<Int>>()
  if fits_in(story, [rooms[start]]) {
    rest[start] -= story.length
    return [rest]
  }

  head = min(min(rooms[start] - 25, story.longest_start()), max(story.length - 300, 300))
  rest[start] -= head + 25
  for last in start + 1..rooms.size {
    if not story.target.allows_section(edition.pages[last]) { continue }
    if not fits_in(story, [rooms[start], rooms[last]]) { continue }
    ways.push(copy rest)
    ways[ways.size - 1][last] -= story.length - head + 25
  }

  ways
}

// Whether `added` would run in a narrow edition if one story found new room, with the ads on these
// pages. A story that names a page keeps its start there.
fn would_fit_if_one_moved(edition: Edition, dummy: Dummy, ad_pages: [Int?], added: Story) -> Bool {
  for moving, story in edition.stories {
    var rooms = edition.pages.map(page => Int(page.depth))
    for ad, ad_page in ad_pages {
      if ad_page is some(page) { rooms[page] -= edition.ads[ad].depth }
    }

    for row, outcome in dummy.stories {
      if row == moving { continue }
      for part in outcome.parts() { rooms[part.page] -= part.rects().sum(rect => rect.depth()) }
    }

    first = dummy.stories[moving].parts()[0]
    kept = if story.target.page is none { 0 } else { first.rects().sum(rect => rect.depth()) }
    rooms[first.page] -= kept
    if rooms.any(room => room < 0) { continue }
    for left in rooms_left_by(edition, added, rooms) {
      var rest = copy left
      rest[first.page] += kept
      if has_a_route(edition, story, rest) { return true }
    }
  }

  false
}

test "a story that names a page comes in if one move of an ad and one of a story make room" (
  seed: u32,
) {
  whole = narrow_edition(seed)
  for count, story in whole.stories.sorted_by(story => story.priority) {
    before = with_top_stories(whole, count)
    dummy = lay_out(before)
    if dummy.stories.any(outcome => outcome is :left_out(_)) { break }
    now = dummy.ads.map(outcome => outcome.spot()?.page)
    one_move_away = ad_arrangements(before, dummy).filter(pages => {
      List.filled_by(now.size, ad => pages[ad] != now[ad]).count(has_moved => has_moved) <= 1
    })

    for page in whole.pages {
      section = story.target.section.map(_ => page.section)
      added = Story { ..story, target: Target { section, page: page.label } }
      after = lay_out(Edition { ..before, stories: before.stories + [added] })
      if after.stories[count] is :placed(_) { continue }
      expect one_move_away.filter(pages => would_fit_if_one_moved(before, dummy, pages, added))
        == []
    }
  }
}

// Whether an ad is on a section's front that it wasn't on in `dummy`.
fn moves_to_a_front(edition: Edition, dummy: Dummy, ad_pages: [Int?]) -> Bool {
  for ad, ad_page in ad_pages {
    page = ad_page else continue
    if edition.pages[page].label.number == 1 and dummy.ads[ad].spot()?.page != page { return true }
  }

  false
}

test "an ad makes way by going on a front only if every arrangement needs that" (seed: u32) {
  drawn = narrow_edition(seed)
  whole = Edition { ..drawn, stories: drawn.stories.filter(story => story.target.page is none) }
  for count, added in whole.stories.sorted_by(story => story.priority) {
    (before, after) = (with_top_stories(whole, count), with_top_stories(whole, count + 1))
    dummy = lay_out(before)
    ad_pages = lay_out(after).ads.map(outcome => outcome.spot()?.page)
    if not moves_to_a_front(before, dummy, ad_pages) { continue }
    expect ad_arrangements(before, dummy).all(pages => {
      moves_to_a_front(before, dummy, pages) or not would_fit(before, dummy, pages, added)
    })
  }
}

fn length_in(section: Name, edition: Edition, parts: [Part]) -> Int {
  parts.filter(part => edition.pages[part.page].section == section).sum(part => part.length)
}

test "a story that names only a section sends no higher story's text out of it" (seed: u32) {
  for whole in [
    narrow_edition(seed),
    contested_edition(seed),
    partly_locked(contested_edition(seed), seed),
  ] {
    for count, added in whole.stories.sorted_by(story => story.priority) {
      Target { section: some(section), page: none } = added.target else continue
      (before, after) = (with_top_stories(whole, count), with_top_stories(whole, count + 1))
      running = running_stories(after, lay_out(after))
      for slug, parts in running_stories(before, lay_out(before)) {
        now = running.get(slug) else panic("a story that ran still runs")

        // With locks, a story may go back to where the plan has it.
        if after.planned.stories.get(slug) == now { continue }
        expect length_in(section, after, now) >= length_in(section, before, parts)
      }
    }
  }
}

test "a story doesn't start in a locked page's free space, or jump into it" {
  expect results_of(with_late("A2", stories: ["mayor,2,1,,A2,", "fire,5,1,,,"]))
    == "ad A2, flood A1 A4, mayor needs_locked_page, fire A3"
  expect results_of(with_late("A1,A4", stories: ["fire,12,1,,A3,"]))
    == "ad A2, flood A1 A3, fire no_room(350)"
}

test "a tied part doesn't make way for a higher story, though an ad still does" {
  expect results_of(with_late("A1", stories: ["fire,5,1,,A3,"]))
    == "ad A2, flood A1 A3, fire no_room(350)"
  expect results_of(with_late("A1", stories: ["fire,13,1,,A2,", "mayor,6,2,,A4,"]))
    == "ad A4, flood A1 A3, fire A2 A3, mayor A4"
}

test "a tied part keeps its place whatever comes late, unless moving it lets an ad in" (seed: u32) {
  for whole in [
    random_edition(seed),
    contested_edition(seed),
    narrow_edition(seed),
    jumping_edition(seed),
  ] {
    edition = partly_locked(whole, seed)
    dummy = lay_out(edition)
    var lets_one_in = false
    for ad, unshifted in place_ads(edition) {
      expect unshifted is :left_out(_) or dummy.ads[ad] is :placed(_)
      if unshifted is :left_out(_) and dummy.ads[ad] is :placed(_) { lets_one_in = true }
    }

    running = running_stories(edition, dummy)
    for slug, parts in edition.locks.tied {
      now = running.get(slug) else panic("a tied story runs")
      expect now == parts or lets_one_in
      expect now.map(part => (part.page, part.length))
        == parts.map(part => (part.page, part.length))
    }
  }
}
