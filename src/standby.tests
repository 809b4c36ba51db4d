import ./layout { lay_out }
import ./measures { inches }
import ./samples { standby_edition }

// Gives each ad's page, column and top, or why it's left out.
fn places(edition: Edition) -> Text {
  outcomes = lay_out(edition).ads.map(outcome => match outcome {
    :placed(spot) => "{edition.pages[spot.page].label} {spot.rect.left + 1} {inches(spot.rect.top)}"
    :left_out(problem) => "{problem}"
  })

  outcomes.join("; ")
}

fn places_in(sections: Str, ads: [Str], stories: [Str] = []) -> Text {
  places(standby_edition(sections, ads, stories))
}

test "a standby ad plugs a hole of just its size, however thin" {
  ads = ["1,Pine Florist,,1,3,,,,,no", "2,Subscribe,,1,2,,,,,yes", "3,Rule,,1,0.25,,,,,yes"]
  expect places_in("News,A1,1,10,,", ads, ["flood,5,1,,,"]) == "A1 1 7; A1 1 5; no_free_space"
  expect places_in("News,A1,1,10,,", ads, ["flood,6.75,1,,,"]) == "A1 1 7; no_free_space; A1 1 6.75"
}

test "standby ads go in row order, after even the lowest story" {
  ads = ["1,Food Bank,,1,6,,,,,yes", "2,Subscribe,,1,2,,,,,yes", "3,Blood Drive,,1,3,,,,,yes"]
  expect places_in("News,A1,1,10,,", ads, ["brief,7,9,,,"])
    == "no_free_space; A1 1 8; no_free_space"
}

test "each takes the earliest page with room, with fronts last, toward its outside edge" {
  ads = [
    "1,Subscribe,,1,3,,,,,yes",
    "2,Food Bank,,2,2,,,,,yes",
    "3,Blood Drive,,1,2,,A3,,,yes",
    "4,Book Fair,,2,3,,,,,yes",
  ]
  expect places_in("News,A1-A3,2,4,,", ads) == "A2 1 1; A3 1 2; A3 2 0; A1 1 1"
}

test "being low comes before being near the outside edge" {
  ads = ["1,Pine Florist,,2,2,,A1,2,6,", "2,Subscribe,,1,2,,,,,yes", "3,Food Bank,,2,2,,,,,yes"]
  expect places_in("News,A1,3,8,,", ads, ["flood,9,1,,,"]) == "A1 2 6; A1 1 6; A1 2 4"
}

test "a standby ad keeps to its section, and off an open page that it doesn't name" {
  ads = [
    "1,Fun Run,,1,2,Sports,,,,yes",
    "2,Food Bank,,1,3,,,,,yes",
    "3,Blood Drive,,1,2,,,,,yes",
    "4,Subscribe,,1,2,,A1,,,yes",
  ]
  expect places_in("News,A1,1,4,,yes\nNews,A2,1,4,,\nSports,B1,1,4,1,", ads)
    == "B1 1 2; A2 1 1; no_free_space; A1 1 2"
}

test "it keeps apart from ordinary competitors and earlier standby ones" {
  ads = [
    "1,Bo,cars,1,1,,,,,yes",
    "2,Cy,cars,1,1,,,,,yes",
    "3,Di,cars,1,1,,,,,yes",
    "4,Ace,cars,1,1,,,,,yes",
    "5,Ace,cars,1,1,,A2,,,",
  ]
  expect places_in("News,A1-A4,1,4,,", ads) == "A4 1 3; A1 1 3; conflict([4, 0, 1]); A2 1 2; A2 1 3"
}
