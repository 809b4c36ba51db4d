import ./geometry { Rect }
import ./samples { edition_of }

const four_pages = "News,A1-A4,6,20,,"

// Gives each ad's page, or its problem.
fn results(sections: Str, ads: [Str]) -> Text {
  edition = edition_of(sections, ads)
  place_ads(edition)
    .map(outcome => match outcome {
      :placed(spot) => "{edition.pages[spot.page].label}"
      :left_out(problem) => "{problem}"
    })
    .join(" ")
}

test "a fixed ad is where it was sold, and the others stack around it" {
  outcomes = place_ads(edition_of(four_pages, ["1,Ace,,3,5,,A3,,", "2,Bo,,2,4,,A3,5,16"]))
  expect outcomes[1] == :placed(Spot { page: 2, rect: Rect.at(4, 1600, 2, 400) })
  expect outcomes[0] == :placed(Spot { page: 2, rect: Rect.at(1, 1500, 3, 500) })
}

test "ads spread over the pages, and spare section fronts and open pages" {
  ads = ["1,Ace,,3,5,,,,", "2,Bo,,3,5,,,,", "3,Cy,,3,5,,,,", "4,Di,,3,5,,A4,,"]
  expect results("News,A1-A3,6,20,,\nNews,A4,6,20,,yes", ads) == "A2 A3 A2 A4"
}

test "a fixed ad that can't have its position is left out, and not moved" {
  expect results(four_pages, ["1,Ace,,2,4,,A2,1,0", "2,Bo,,3,4,,A2,2,3.99"]) == "overlaps([1]) A2"
  expect results(four_pages, ["1,Ace,,2,4,,A2,1,0", "2,Bo,,3,4,,A2,2,4"]) == "A2 A2"
  position = each("6,10", "1,16.01", "1,1.99")
  expect results("News,A1,6,20,2,", ["1,Ace,,2,4,,A1,{position}"]) == "off_page"
}

test "fixed competitors on one page or on facing pages are a conflict" {
  page = each("A2", "A3")
  expect results(four_pages, ["1,Ace,Cars,2,4,,A2,1,0", "2,Bo, cars,2,4,,{page},5,16"])
    == "A2 conflict([0])"
}

test "pages that are back to back, or in different folds, don't face each other" {
  ads = ["1,Ace,cars,1,1,,A1,,", "2,Bo,cars,1,1,,A2,,", "3,Cy,cars,1,1,,B1,,"]
  expect results("News,A1-A2,6,20,,\nArts,B1-B2,6,20,,", ads) == "A1 A2 B1"
}

test "two sections in one fold do face each other" {
  ads = ["1,Ace,cars,1,1,,2,,", "2,Bo,cars,1,1,,3,,"]
  expect results("News,1-2,6,20,,\nArts,3-4,6,20,,", ads) == "2 conflict([0])"
}

test "an advertiser doesn't compete with itself, and nor do ads with no category" {
  ads = ["1,Ace,cars,1,1,,A2,,", "2,ACE,cars,1,1,,A2,,", "3,Bo,,1,1,,A2,,", "4,Cy,,1,1,,A2,,"]
  expect results(four_pages, ads) == "A2 A2 A2 A2"
}

test "each way of not fitting has its reason" {
  ads = [
    "1,Ace,,1,1,,A9,,",
    "2,Ace,,1,1,Arts,A1,,",
    "3,Ace,,1,1,Arts,,,",
    "4,Ace,,7,1,,,,",
    "5,Ace,,6,20,,,,",
    "6,Ace,,1,1,,,,",
  ]
  expect results("News,A1,6,20,,\nArts,A2,8,20,,yes", ads)
    == "no_such_page no_such_page only_open_pages too_large A1 no_room"
}
