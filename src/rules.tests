import ./dummy { AdOutcome, StoryOutcome }
import ./geometry { Rect }
import ./samples { edition_of }

fn at(page: Int, left: Int, top: Int, depth: Int = 100) -> AdOutcome {
  :placed(Spot { page, rect: Rect.at(left, top, 2, depth) })
}

fn accepts_ads(ads: [AdOutcome]) -> Bool {
  bookings = ["1,Ace,cars,2,1,,A2,1,5", "2,Bo,cars,2,1,,,,", "3,Cy,,2,1,News,,,"]
  edition = edition_of("News,A1,6,20,,yes\nNews,A2-A3,6,20,1,\nArts,A4,6,20,,", bookings)
  keeps_the_rules(edition, Dummy { ads, stories: [] })
}

test "the check refuses each way of misplacing an ad" {
  ace = at(1, 0, 500)
  bo = at(3, 0, 500)
  cy = at(1, 2, 500)
  expect accepts_ads([ace, bo, cy])
  expect not accepts_ads([ace, bo])  // lost
  expect not accepts_ads([each(at(1, 0, 501), at(1, 4, 500), at(2, 0, 500)), bo, cy])  // moved
  expect not accepts_ads([ace, each(at(1, 4, 500), at(2, 0, 500)), cy])  // by a competitor
  expect not accepts_ads([ace, bo, at(1, 1, 599)])  // overlapping
  expect not accepts_ads([ace, bo, each(at(1, 5, 500), at(1, 2, 99), at(4, 0, 0))])  // off the page
  expect not accepts_ads([ace, bo, at(1, 2, 500, depth: 99)])  // shrunk
  expect not accepts_ads([ace, bo, each(at(0, 0, 0), at(3, 2, 0))])  // not where it was booked
}

// `terms` has the story's section, page and jump_after.
fn accepts_story(parts: List<Part>, terms: Str = ",A1,") -> Bool {
  sections = "News,A1-A3,3,20,,\nArts,A4,3,20,,"
  edition = edition_of(sections, ["1,Ace,,2,1,,,,"], ["flood,10,1,{terms}"])
  keeps_the_rules(edition, Dummy { ads: [at(0, 0, 1900)], stories: [:placed(parts)] })
}

test "the check refuses each way of misplacing a story" {
  whole = Part { page: 0, legs: [Rect.at(0, 0, 1, 500), Rect.at(1, 0, 1, 500)], length: 1000 }
  expect accepts_story([whole])
  expect not accepts_story([])  // lost
  expect not accepts_story([Part { ..whole, length: 999 }])  // cut
  expect not accepts_story([Part { ..whole, legs: [Rect.at(0, 0, 1, 999)] }])  // squeezed
  expect not accepts_story([Part { ..whole, legs: [Rect.at(0, 901, 1, 1000)] }])  // over the ad
  expect not accepts_story([Part { ..whole, legs: [whole.legs[0], whole.legs[0]] }])  // over itself
  expect not accepts_story([Part { ..whole, page: 1 }])  // not on its page
}

test "the check refuses a jump line that's missing, wrong or has no room of its own" {
  to = JumpLine { page: 2, rect: Rect.at(0, 500, 1, 25) }
  from = JumpLine { page: 0, rect: Rect.at(0, 500, 1, 25) }
  start = Part { page: 0, legs: [Rect.at(0, 0, 1, 500)], length: 500, to }
  end = Part { page: 2, legs: [Rect.at(0, 525, 1, 500)], length: 500, from }
  expect accepts_story([start, end])
  expect not accepts_story([Part { ..start, to: each(none, JumpLine { ..to, page: 1 }) }, end])
  expect not accepts_story([start, Part { ..end, from: each(none, JumpLine { ..from, page: 1 }) }])
  expect not accepts_story([
    start,
    Part { ..end, to: JumpLine { page: 1, rect: Rect.at(1, 0, 1, 25) } },
  ])
  rect = each(Rect.at(0, 499, 1, 25), Rect.at(0, 500, 1, 1))
  expect not accepts_story([Part { ..start, to: JumpLine { ..to, rect } }, end])
}

// A story of 10 inches, with half of it on each of these pages.
fn halves(first_page: Int, second_page: Int) -> List<Part> {
  to = JumpLine { page: second_page, rect: Rect.at(0, 500, 1, 25) }
  from = JumpLine { page: first_page, rect: Rect.at(0, 0, 1, 25) }
  [
    Part { page: first_page, legs: [Rect.at(0, 0, 1, 500)], length: 500, to },
    Part { page: second_page, legs: [Rect.at(0, 25, 1, 500)], length: 500, from },
  ]
}

test "the check refuses a jump that goes backward, or out of the story's section or the paper" {
  expect accepts_story(halves(1, 2), "News,,") and accepts_story(halves(1, 3), ",,")
  expect not accepts_story(halves(2, 1), "News,,")
  expect not accepts_story(halves(1, 3), "News,,")
  expect not accepts_story(halves(1, 4), ",,")
}

test "the check refuses a first part that runs past jump_after" {
  whole = Part { page: 0, legs: [Rect.at(0, 0, 1, 1000)], length: 1000 }
  expect accepts_story(halves(0, 1), ",,5") and accepts_story([whole], ",,10")
  expect not accepts_story(halves(0, 1), ",,4.99")
  expect not accepts_story([whole], ",,9.99")
}

test "the check refuses legs that aren't one column wide, side by side and level" {
  left = Rect.at(0, 0, 1, 500)
  legs: List<Rect> = each(
    [Rect.at(0, 0, 2, 1000)],
    [left, Rect.at(2, 0, 1, 500)],
    [Rect.at(1, 0, 1, 500), left],
    [left, Rect.at(0, 500, 1, 500)],
    [left, Rect.at(1, 1, 1, 500)],
  )
  expect accepts_story([Part { page: 2, legs: [left, Rect.at(1, 0, 1, 600)], length: 1000 }], ",,")
  expect not accepts_story([Part { page: 2, legs, length: 1000 }], ",,")
}

test "the check refuses a jump line that doesn't head the first leg or end the last" {
  to = JumpLine { page: 2, rect: Rect.at(1, 250, 1, 25) }
  from = JumpLine { page: 0, rect: Rect.at(0, 100, 1, 25) }
  start = Part { page: 0, legs: [Rect.at(0, 0, 1, 250), Rect.at(1, 0, 1, 250)], length: 500, to }
  legs: List<Rect> = [Rect.at(0, 125, 1, 250), Rect.at(1, 100, 1, 250)]
  end = Part { page: 2, legs, length: 500, from }
  expect accepts_story([start, end])

  foot = each(Rect.at(1, 251, 1, 25), Rect.at(0, 250, 1, 25), Rect.at(0, 250, 2, 25))
  expect not accepts_story([Part { ..start, to: JumpLine { ..to, rect: foot } }, end])
  head = each(Rect.at(0, 99, 1, 25), Rect.at(1, 75, 1, 25), Rect.at(0, 375, 1, 25))
  expect not accepts_story([start, Part { ..end, from: JumpLine { ..from, rect: head } }])

  // The other legs are level with the jump line, and not with the text below it.
  expect not accepts_story([start, Part { ..end, legs: [legs[0], Rect.at(1, 125, 1, 250)] }])
}

// A2 is locked, with the first ad and the start of the first story.
fn accepts_with_locks(ads: [AdOutcome], stories: [StoryOutcome]) -> Bool {
  bookings = ["1,Ace,,2,1,,,,", "2,Bo,,2,1,,,,"]
  var edition = edition_of("News,A1-A4,3,20,,", bookings, ["flood,10,1,,,", "brief,1,2,,,"])
  edition.locks = Locks {
    pages: Set.of([1]),
    ads: Map.of_pairs([(0, Spot { page: 1, rect: Rect.at(0, 1900, 2, 100) })]),
    tied: Map.of_pairs([("flood", halves(1, 2))]),
  }

  keeps_the_rules(edition, Dummy { ads, stories })
}

fn brief_on(page: Int) -> StoryOutcome {
  :placed([Part { page, legs: [Rect.at(2, 0, 1, 100)], length: 100 }])
}

test "the check refuses an ad that moves on a locked page, leaves it or joins it" {
  stories: List<StoryOutcome> = [:placed(halves(1, 2)), brief_on(2)]
  (ace, bo) = (at(1, 0, 1900), at(2, 0, 1900))
  expect accepts_with_locks([ace, bo], stories)
  moved = each(at(1, 1, 1900), at(0, 0, 1900), AdOutcome.left_out(:too_large))
  expect not accepts_with_locks([moved, bo], stories)
  expect not accepts_with_locks([ace, at(1, 0, 1800)], stories)
}

test "the check refuses any change to a locked page's text, or to a tied story's pages" {
  ads = [at(1, 0, 1900), at(2, 0, 1900)]
  tied = halves(1, 2)
  deeper = Part { ..tied[1], legs: [Rect.at(0, 25, 1, 600)] }
  expect accepts_with_locks(ads, [:placed([tied[0], deeper]), brief_on(2)])
  expect not accepts_with_locks(ads, [:placed(tied), brief_on(1)])
  flood: StoryOutcome = each(
    :left_out(:no_room(0)),
    :placed(halves(1, 3)),
    :placed(halves(0, 2)),
    :placed([Part { ..tied[0], length: 400 }, Part { ..deeper, length: 600 }]),
  )
  expect not accepts_with_locks(ads, [flood, brief_on(2)])
}
