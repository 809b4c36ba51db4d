// A story never loses its room to one of lower rank, and filler is safe to add.
import random
import ./dummy { Part }
import ./edition { Edition, Name, Story, Target }
import ./layout { lay_out }
import ./models { find_route, most_room, paint, rects_on }
import ./results { results, running_stories, same_stories_run }
import ./samples {
  contested_edition, jumping_edition, narrow_edition, partly_locked, random_edition,
  with_top_stories,
}

fn expect_no_room_for_those_left_out(edition: Edition) {
  dummy = lay_out(edition)
  ranked = edition.stories.sorted_by(story => story.priority)
  for index, story in edition.stories {
    if dummy.stories[index] is :placed(_) { continue }
    below = ranked[(ranked.find(story) else panic("every story has a rank")) + 1..]
    rooms = List.filled_by(edition.pages.size, page => {
      if edition.locks.pages.has(page) { return 0 }
      rects =
        rects_on(edition, dummy, page, other => edition.is_tied(other) or not below.has(other))
      most_room(paint(edition, page, rects))
    })

    for start in edition.pages_where(page => story.target.allows(page)) {
      expect find_route(edition, story, rooms, [start]) is none
    }
  }
}

test "a story that's left out wouldn't fit even in the room of those of lower rank" (seed: u32) {
  expect_no_room_for_those_left_out(random_edition(seed))
  expect_no_room_for_those_left_out(contested_edition(seed))
}

test "a left-out story of many parts, or an early jump, wouldn't fit in lower ones' room" (
  seed: u32,
) {
  expect_no_room_for_those_left_out(jumping_edition(seed))
}

test "with locks, a story that's left out wouldn't fit in lower ones' room" (seed: u32) {
  expect_no_room_for_those_left_out(partly_locked(random_edition(seed), seed))
  expect_no_room_for_those_left_out(partly_locked(contested_edition(seed), seed))
}

const three_pages = "News,A1,6,21,2.5,yes\nNews,A2-A3,6,21,,"
const full_page_ad = "1,FreshWay,grocers,6,21,,,,"
const election = "election,30,1,,A2,"

test "a story of lower rank doesn't push an ad onto another's page" {
  priority = each(9, 1)
  expect results(three_pages, [full_page_ad], [election, "recipes,40,{priority},,A3,"])
    == "ad A3, election A2, recipes no_room(0)"
}

test "a story that can't run anyway doesn't push an ad onto another's page" {
  expect results(three_pages, [full_page_ad], ["tax roll,200,9,,A3,", election])
    == "ad A3, tax roll no_room(0), election A2"
}

test "a story of lower rank doesn't push a long story onto another's page" {
  expect results(
    "News,A1-A2,1,20,,",
    [],
    ["flood,29.5,1,,,", "mayor,10,2,,A1,", "recipes,8,9,,A2,"],
  ) == "flood A1 A2, mayor A1, recipes no_room(0)"
}

test "a story doesn't make way for filler to take room that a higher one could have used" {
  stories = ["flood,5,1,,,", "mayor,6,2,News,,", "weather,5,3,,A1,", "recipes,3,9,,A1,"]
  expect results("News,A1,1,10,,\nArts,A2-A3,1,10,,", [], stories)
    == "flood A1, mayor no_room(500), weather A1, recipes no_room(0)"
}

test "the room that's made for filler goes to a higher story that can use it" {
  stories = ["flood,8,1,,,", "mayor,8,2,News,,", "tax roll,20,3,,A2,", "recipes,5,9,,A1,"]
  expect results("News,A1,1,10,,\nArts,A2,1,10,,", [], stories)
    == "flood A2, mayor A1, tax roll no_room(200), recipes no_room(200)"
}

test "a top story doesn't give up the front page for one that's left out" {
  stories = ["flood,100,1,,,", "tax roll,900,8,,A1,", "recipes,100,9,,,"]
  expect results("News,A1-A3,6,21,,", [], stories)
    == "flood A1, tax roll no_room(27650), recipes A2"
}

test "a top story doesn't jump for one that's left out, when a later story names a page" {
  stories = ["flood,100,1,,,", "tax roll,900,8,,A1,", "weather,5,9,,A3,"]
  expect results("News,A1,6,21,,\nNews,A2-A3,3,21,,", [], stories)
    == "flood A1, tax roll no_room(15050), weather A3"
}

const news_and_sports = "News,A1-A2,1,10,,\nSports,B1,1,10,,"

test "filler for News doesn't send the lead to Sports" {
  stories = ["flood,10,1,,,", "recipes,10,9,News,,"]
  expect results("News,A1,1,10,,\nSports,B1,1,10,,", [], stories) == "flood A1, recipes no_room(0)"

  // Nor does it by way of an ad that takes the lead's place.
  expect results(news_and_sports, ["1,FreshWay,grocers,1,10,News,,,"], stories)
    == "ad A2, flood A1, recipes no_room(0)"
}

test "filler doesn't move the lead out of a section that it went to for another story" {
  stories = ["flood,6,1,,,", "mayor,6,2,,A1,", "weather,6,3,,A2,", "bowling,6,9,Sports,,"]
  expect results(news_and_sports, [], stories)
    == "flood B1, mayor A1, weather A2, bowling no_room(400)"
}

test "adding stories below the others leaves out no story or ad that ran" (seed: u32) {
  for whole in [
    contested_edition(seed),
    random_edition(seed),
    partly_locked(contested_edition(seed), seed),
  ] {
    ads_alone = lay_out(with_top_stories(whole, 0)).ads.map(outcome => outcome is :placed(_))
    var ran = List<Text>()
    for count in 1..=whole.stories.size {
      edition = with_top_stories(whole, count)
      dummy = lay_out(edition)
      var running = List<Text>()
      for index, story in edition.stories {
        if dummy.stories[index] is :placed(_) { running.push(story.slug.text) }
      }

      expect ran.filter(slug => not running.has(slug)) == []
      expect dummy.ads.map(outcome => outcome is :placed(_)) == ads_alone
      ran = running
    }
  }
}

fn expect_same_pages(one: Edition, other: Edition) {
  (first, second) = (lay_out(one), lay_out(other))
  expect first.ads == second.ads
  expect running_stories(one, first) == running_stories(other, second)
}

test "adding a story below the others moves nothing, unless it brings one in" (seed: u32) {
  for whole in [contested_edition(seed), partly_locked(contested_edition(seed), seed)] {
    for count in 0..whole.stories.size {
      (before, after) = (with_top_stories(whole, count), with_top_stories(whole, count + 1))
      if same_stories_run(before, after) { expect_same_pages(before, after) }
    }
  }
}

test "a story that can't run has no say in where those below it go" (seed: u32) {
  var rng = random.new(seed)
  for edition in [contested_edition(seed), random_edition(seed)] {
    hopeless = Story {
      slug: Name.new("tax roll"),
      length: 900_000,
      priority: rng.below(4),
      target: Target { page: edition.pages[rng.below(edition.pages.size)].label },
      jump_after: if rng.chance(0.5) { 100 + rng.below(2000) } else { none },
    }

    longer = Edition { ..edition, stories: edition.stories + [hopeless] }
    above = edition.stories.count(story => story.priority <= hopeless.priority)
    if same_stories_run(with_top_stories(edition, above), with_top_stories(longer, above + 1)) {
      expect_same_pages(edition, longer)
    }
  }
}

fn length_in(section: Name, edition: Edition, parts: [Part]) -> Int {
  parts.filter(part => edition.pages[part.page].section == section).sum(part => part.length)
}

test "a story that names only a section sends no higher story's text out of it" (seed: u32) {
  for whole in [
    narrow_edition(seed),
    contested_edition(seed),
    partly_locked(contested_edition(seed), seed),
  ] {
    for count, added in whole.stories.sorted_by(story => story.priority) {
      Target { section: some(section), page: none } = added.target else continue
      (before, after) = (with_top_stories(whole, count), with_top_stories(whole, count + 1))
      running = running_stories(after, lay_out(after))
      for slug, parts in running_stories(before, lay_out(before)) {
        now = running.get(slug) else panic("a story that ran still runs")

        // With locks, a story may go back to where the plan has it.
        if after.planned.stories.get(slug) == now { continue }
        expect length_in(section, after, now) >= length_in(section, before, parts)
      }
    }
  }
}
