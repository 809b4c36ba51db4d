import ./geometry { Rect }
import ./measures { inches }
import ./samples { edition_of }

// Gives the page and length of each story's parts, or its problem.
fn results(sections: Str, stories: [Str], ads: [Spot] = []) -> List<Text> {
  edition = edition_of(sections, stories: stories)
  flow_stories(edition, ads).map(outcome => match outcome {
    :placed(parts) =>
      parts.map(part => "{edition.pages[part.page].label}:{inches(part.length)}").join(" ")
    :left_out(problem) => "{problem}"
  })
}

test "priority decides who gets the room, and the file's order breaks a tie" {
  expect results("News,A1,1,10,,", ["low,5,3,,,", "tie,5,2,,,", "later tie,5,2,,,", "top,4,1,,,"])
    == ["no_room(100)", "A1:5", "no_room(100)", "A1:4"]
}

test "a short story takes room that a longer one of higher priority couldn't use" {
  expect results("News,A1,1,10,,", ["long,11,1,,,", "short,4,2,,,"]) == ["no_room(1000)", "A1:4"]
}

test "a story runs on the earliest page that it's allowed on" {
  stories = ["any,5,1,,,", "arts,5,1,arts,,", "paged,5,1,,A2,", "lost,5,1,,C1,"]
  expect results("News,A1-A2,3,10,,\nArts,B1-B2,3,10,,", stories)
    == ["A1:5", "B1:5", "A2:5", "no_such_page"]
}

test "ads and the flag take room from stories" {
  ads = [Spot { page: 0, rect: Rect.at(0, 600, 2, 400) }]
  expect results("News,A1,2,10,2,", ["long,8.01,1,,,", "exact,8,2,,,"], ads)
    == ["no_room(800)", "A1:8"]
}
