// Ads and stories make way for a story that would be left out.
import ./dummy { Dummy }
import ./edition { Edition, Story, Target }
import ./layout { lay_out }
import ./models { ad_arrangements, would_fit, would_fit_if_one_moved }
import ./results { results, same_stories_run }
import ./samples { edition_of, narrow_edition, with_top_stories }

const four_pages = "News,A1,6,21,2.5,yes\nNews,A2-A4,6,21,,"
const full_page_ad = "1,FreshWay,grocers,6,21,,,,"
const election = "election,30,1,,A2,"

test "an ad or a story makes way for one of lower rank, if that costs nothing" {
  expect results(four_pages, [full_page_ad], [election, "recipes,40,9,,A3,"])
    == "ad A4, election A2, recipes A3"
  expect results("News,A1-A2,1,20,,", [], ["flood,20,1,,,", "recipes,20,9,,A1,"])
    == "flood A2, recipes A1"
}

test "a story makes way even if its other choice is named by one that can't run" {
  stories = ["flood,20,1,,,", "tax roll,25,2,,A2,", "recipes,15,9,,A1,"]
  expect results("News,A1-A2,1,20,,", [], stories) == "flood A2, tax roll no_room(0), recipes A1"
}

test "an ad makes way even if its other choice is named by a story that can't run" {
  stories = [election, "tax roll,200,2,,A4,", "recipes,40,9,,A3,"]
  expect results(four_pages, [full_page_ad], stories)
    == "ad A4, election A2, tax roll no_room(0), recipes A3"
}

test "an ad makes way by going on a section's front, but only if a story needs it to" {
  expect results("News,A1-A2,6,21,,", [full_page_ad], [election]) == "ad A1, election A2"
  expect results("News,A1-A2,6,21,,", ["1,Ace,,6,10,,,,"], [election]) == "ad A2, election A2"
}

test "an ad makes way by trading places with a smaller competitor" {
  ads = [full_page_ad, "2,Corner Market,grocers,6,5,,,,"]
  expect results("News,A1-A2,6,21,,", ads, [election]) == "ad A1, ad A2, election A2"
}

test "an ad with nowhere else to go doesn't make way" {
  expect results("News,A1,6,21,,yes\nNews,A2,6,21,,", [full_page_ad], [election])
    == "ad A2, election no_room(0)"
}

const anywhere_ad = "1,FreshWay,grocers,1,10,,,,"
const news_and_sports = "News,A1-A2,1,10,,\nSports,B1,1,10,,"

test "an ad leaves a section to a story that needs it, and goes on an inside page" {
  expect results("News,A1-A2,6,21,,\nSports,B1-B2,6,21,,", [full_page_ad], ["flood,150,1,News,,"])
    == "ad B2, flood A1 A2"
}

test "an ad leaves the page that a story has to jump to" {
  expect results("News,A1-A3,1,20,,", ["1,FreshWay,grocers,1,20,,,,"], ["flood,39.5,1,,A2,"])
    == "ad A1, flood A2 A3"
}

test "several ads make way for one story" {
  pages = "News,A1-A2,2,10,,\nSports,B1,2,5,,\nLife,C1,1,8,,"
  ads = ["1,FreshWay,grocers,2,5,,,,", "2,Ace Ford,cars,1,8,,,,"]
  expect results(pages, ads, ["flood,39.5,1,News,,"]) == "ad B1, ad C1, flood A1 A2"
}

test "an ad that makes way may take a lower story's room, but not a higher one's" {
  expect results(news_and_sports, [anywhere_ad], ["scores,10,2,Sports,,", "flood,19.5,1,News,,"])
    == "ad B1, scores no_room(0), flood A1 A2"
  expect results(news_and_sports, [anywhere_ad], ["scores,10,1,Sports,,", "flood,19.5,2,News,,"])
    == "ad A2, scores B1, flood no_room(1000)"
}

test "an ad doesn't make way by joining a competitor" {
  ads = ["1,Ace Ford,cars,1,5,,,,", "2,Bayside Toyota,cars,1,5,Sports,,,"]
  expect results(news_and_sports, ads, ["flood,19.5,1,News,,"])
    == "ad A2, ad B1, flood no_room(1450)"
}

test "a higher story moves or jumps to let an ad in" {
  pages = "News,A1-A2,1,10,,\nSports,B1,1,10,,\nSports,B2,1,6,,yes"
  expect results(pages, [anywhere_ad], ["scores,6,1,Sports,,", "flood,19.5,3,News,,"])
    == "ad B1, scores B2, flood A1 A2"
  expect results(pages, ["1,Ace,,1,6,,,,"], ["scores,9,1,Sports,,", "flood,19.5,3,News,,"])
    == "ad B1, scores B1 B2, flood A1 A2"
}

test "an ad goes on an inside page even if a higher story has to leave that for the front" {
  pages = "News,A1-A2,1,10,,\nSports,B1,1,12,,\nSports,B2,1,10,,\nLife,C1,1,10,,"
  stories = ["coach,5,1,,B1,", "scores,8,2,Sports,,", "flood,19.5,3,News,,"]
  expect results(pages, ["1,Ace,,1,6,,,,"], stories) == "ad B2, coach B1, scores B1 B2, flood A1 A2"
}

test "an ad leaves a section by trading places with a smaller competitor" {
  ads = ["1,Ace Ford,cars,1,8,,,,", "2,Bayside Toyota,cars,1,2,,,,"]
  pages = "News,A1,1,10,,yes\nNews,A2,1,10,,\nSports,B1,1,8,,"
  expect results(pages, ads, []) == "ad A2, ad B1"
  expect results(pages, ads, ["flood,17.5,1,News,,"]) == "ad B1, ad A2, flood A1 A2"
}

test "ads gather on one page for a story that may run anywhere" {
  ads = ["1,Ace,,1,5,,,,", "2,Bo,,1,5,,,,"]
  expect results("News,A1-A3,1,10,,", ads, ["flood,19.5,1,,,"]) == "ad A3, ad A3, flood A1 A2"
}

test "a story leaves the page that another names, while an ad leaves the page for its jump" {
  pages = "News,A1-A2,1,10,,\nSports,B1,1,10,,\nLife,C1,1,8,,yes"
  expect results(pages, [anywhere_ad], ["mayor,8,1,,,", "flood,19.5,2,News,A1,"])
    == "ad B1, mayor C1, flood A1 A2"
}

const five_pages = "News,A1-A3,6,21,,\nSports,B1-B2,6,21,,"
const obituaries = "obituaries,60,2,News,A3,"

test "a story jumps to another page than the one that's named, once an ad has left that" {
  expect results(five_pages, [full_page_ad], ["flood,120,1,News,A1,20", obituaries])
    == "ad B2, flood A1 A2, obituaries A3"
}

test "a story leaves the page that's named, for one that an ad leaves" {
  expect results(
    five_pages,
    [full_page_ad],
    ["flood,120,1,News,,", "budget,110,2,News,,", obituaries],
  ) == "ad B2, flood A1, budget A2, obituaries A3"
}

test "a story leaves the page that another has to jump to, but not if it names that page" {
  pages = "News,A1-A2,1,10,,\nSports,B1,1,10,,"
  flood = "flood,12,2,News,A1,"
  expect results(pages, [], ["mayor,4,1,,A1,", "trial,10,1,,,", flood])
    == "mayor A1, trial B1, flood A1 A2"
  expect results(pages, [], ["trial,10,1,,A2,", flood]) == "trial A2, flood no_room(1000)"
}

test "of two stories that jump from one page, the first may jump elsewhere for the second" {
  pages = "News,A1-A2,1,10,,\nSports,B1,1,10,,"
  expect results(pages, [], ["mayor,12,1,,A1,4", "flood,12,2,News,A1,"])
    == "mayor A1 B1, flood A1 A2"
}

test "only as many ads leave as the story needs" {
  leaving = each(1, 7, 18)
  ads = List.filled_by(36, at => "{at},Shop,,2,3.5,,,,")
  pages = "News,A1-A2,6,21,,\nSports,B1-B2,6,21,,"

  // The ads fill A2 and B2, and each has 7 column inches.
  edition = edition_of(pages, ads.map(ad => ad[..]), ["flood,{125 + 7 * leaving},1,News,,"])
  dummy = lay_out(edition)
  expect dummy.is_complete(edition)
  expect dummy.ads.count(outcome => outcome.spot()?.page == 1) == 18 - leaving
}

test "a story comes in if any arrangement of the ads has room for it" (seed: u32) {
  whole = narrow_edition(seed)
  for count, added in whole.stories.sorted_by(story => story.priority) {
    (before, after) = (with_top_stories(whole, count), with_top_stories(whole, count + 1))
    if not same_stories_run(before, after) { continue }
    dummy = lay_out(before)
    expect ad_arrangements(before, dummy).filter(pages => would_fit(before, dummy, pages, added))
      == []
  }
}

test "a story that names a page comes in if one move of an ad and one of a story make room" (
  seed: u32,
) {
  whole = narrow_edition(seed)
  for count, story in whole.stories.sorted_by(story => story.priority) {
    before = with_top_stories(whole, count)
    dummy = lay_out(before)
    if dummy.stories.any(outcome => outcome is :left_out(_)) { break }
    now = dummy.ads.map(outcome => outcome.spot()?.page)
    one_move_away = ad_arrangements(before, dummy).filter(pages => {
      List.filled_by(now.size, ad => pages[ad] != now[ad]).count(has_moved => has_moved) <= 1
    })

    for page in whole.pages {
      section = story.target.section.map(_ => page.section)
      added = Story { ..story, target: Target { section, page: page.label } }
      after = lay_out(Edition { ..before, stories: before.stories + [added] })
      if after.stories[count] is :placed(_) { continue }
      expect one_move_away.filter(pages => would_fit_if_one_moved(before, dummy, pages, added))
        == []
    }
  }
}

// Whether an ad is on a section's front that it wasn't on in `dummy`.
fn moves_to_a_front(edition: Edition, dummy: Dummy, ad_pages: [Int?]) -> Bool {
  for ad, ad_page in ad_pages {
    page = ad_page else continue
    if edition.pages[page].label.number == 1 and dummy.ads[ad].spot()?.page != page { return true }
  }

  false
}

test "an ad makes way by going on a front only if every arrangement needs that" (seed: u32) {
  drawn = narrow_edition(seed)
  whole = Edition { ..drawn, stories: drawn.stories.filter(story => story.target.page is none) }
  for count, added in whole.stories.sorted_by(story => story.priority) {
    (before, after) = (with_top_stories(whole, count), with_top_stories(whole, count + 1))
    dummy = lay_out(before)
    ad_pages = lay_out(after).ads.map(outcome => outcome.spot()?.page)
    if not moves_to_a_front(before, dummy, ad_pages) { continue }
    expect ad_arrangements(before, dummy).all(pages => {
      moves_to_a_front(before, dummy, pages) or not would_fit(before, dummy, pages, added)
    })
  }
}
