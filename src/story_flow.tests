import ./results { results }

test "priority decides who gets the room, and the file's order breaks a tie" {
  expect results(
    "News,A1,1,10,,",
    [],
    ["low,5,3,,,", "tie,5,2,,,", "later tie,5,2,,,", "top,4,1,,,"],
    [:length],
  ) == "low no_room(100), tie A1:5, later tie no_room(100), top A1:4"
}

test "a short story takes room that a longer one of higher priority couldn't use" {
  expect results("News,A1,1,10,,", [], ["long,11,1,,,", "short,4,2,,,"], [:length])
    == "long no_room(1000), short A1:4"
}

test "a story runs on the earliest page that it's allowed on" {
  stories = ["any,5,1,,,", "arts,5,1,arts,,", "paged,5,1,,A2,", "lost,5,1,,C1,"]
  expect results("News,A1-A2,3,10,,\nArts,B1-B2,3,10,,", [], stories, [:length])
    == "any A1:5, arts B1:5, paged A2:5, lost no_such_page"
}

test "ads and the flag take room from stories" {
  ads = ["1,Ace,,2,4,,A1,1,6"]
  expect results("News,A1,2,10,2,", ads, ["long,8.01,1,,,", "exact,8,2,,,"], [:length])
    == "ad A1, long no_room(800), exact A1:8"
}

test "a story that no page holds jumps to the first later page that holds the rest" {
  sections = "News,A1,1,10,,\nNews,A2,1,5,,\nNews,A3-A4,1,10,,"
  expect results(sections, [], ["long,16,1,,,"], [:length]) == "long A1:9.75 A3:6.25"
}

test "a story doesn't jump if a page that it may start on holds it whole" {
  sections = "News,A1,1,10,,\nNews,A2,2,10,,"
  expect results(sections, [], ["long,16,1,,,"], [:length]) == "long A2:16"
  expect results(sections, [], ["long,16,1,,A1,"], [:length]) == "long A1:9.75 A2:6.25"
}

test "the jump lines count against the room" {
  expect results("News,A1-A2,1,10,,", [], ["long,19.5,1,,,"], [:length]) == "long A1:9.75 A2:9.75"
  expect results("News,A1-A2,1,10,,", [], ["long,19.51,1,,,"], [:length]) == "long no_room(1950)"
}

test "a story never jumps backward, or out of its section" {
  sections = "News,A1-A2,1,10,,\nArts,B1,1,10,,"
  expect results(sections, [], ["long,12,1,News,A2,"], [:length]) == "long no_room(1000)"
  expect results(sections, [], ["long,12,1,,A2,"], [:length]) == "long A2:9 B1:3"
}

test "a story jumps where the editor asks, if it's longer than that" {
  expect results("News,A1-A2,6,20,,", [], ["a,30,1,,,12", "b,12,1,,,12", "c,2,1,,,1.5"], [:length])
    == "a A1:12 A2:18, b A1:12, c A1:1.5 A2:0.5"
}

test "asking for a jump near a story's end doesn't let it run in crumbs" {
  expect results("News,A1,1,1,,\nNews,A2,6,20,,", [], ["flood,30,1,,A1,29.5"], [:length])
    == "flood no_room(100)"
  expect results("News,A1-A2,6,20,,", [], ["flood,12.1,1,,A1,12"], [:length]) == "flood A1:9.1 A2:3"
}

test "asking for a short start doesn't let a later part be short" {
  sections = "News,A1,1,10,,\nNews,A2,3,20,,\nNews,A3,1,20,,"
  expect results(sections, [], ["epic,61.5,1,,A1,1"], [:length]) == "epic A1:1 A2:57.5 A3:3"
}

test "only a very long story jumps more than once, and a short one doesn't jump" {
  expect results("News,A1-A4,2,13,,", [], ["epic,70,1,,,"], [:length])
    == "epic A1:25.75 A2:25.5 A3:18.75"
  expect results("News,A1-A4,2,13,,", [], ["long,59,1,,,"], [:length]) == "long no_room(5150)"
  expect results("News,A1-A4,1,5,,", [], ["short,5.99,1,,,"], [:length]) == "short no_room(500)"
}

test "a page with room for a part and only one jump line can end a story, but not carry it on" {
  stories = ["epic,60,1,,,", "filler,20,9,,,"]
  expect results("News,A1,2,15,,\nNews,A2,2,14,,\nNews,A3,1,3.25,,", [], stories, [:length])
    == "epic A1:29.75 A2:27.25 A3:3, filler no_room(0)"
  expect results("News,A1,2,15,,\nNews,A2,1,3.25,,\nNews,A3,2,14,,", [], stories, [:length])
    == "epic no_room(5750), filler A1:20"
}

test "a story that could go elsewhere leaves a page to one that names it" {
  expect results("News,A1-A2,1,10,,", [], ["free,8,1,,,", "paged,8,2,,A1,"], [:length])
    == "free A2:8, paged A1:8"
  expect results("News,A1-A3,1,10,,", [], ["long,16,1,,A1,", "paged,8,2,,A2,"], [:length])
    == "long A1:9.75 A3:6.25, paged A2:8"
}

test "naming a page doesn't get a story ahead of one of higher priority" {
  expect results("News,A1,1,10,,", [], ["free,8,1,,,", "paged,8,2,,A1,"], [:length])
    == "free A1:8, paged no_room(200)"

  // If the first story left A1 to the third, there'd be no room for the second.
  stories = ["first,5,1,,,", "second,10,2,Arts,,", "third,5,3,,A1,"]
  expect results("News,A1,1,5,,\nArts,A2,1,10,,", [], stories, [:length])
    == "first A1:5, second A2:10, third no_room(0)"
}
