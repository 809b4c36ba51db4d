import ./layout { lay_out }
import ./samples { edition_of, random_edition }

fn report_on(sections: Str, ads: [Str], stories: [Str] = []) -> Text {
  edition = edition_of(sections, ads, stories)
  report(edition, lay_out(edition))
}

test "the report lists conflicts apart from the ads that don't fit" {
  ads = [
    "1,Ace,cars,3,5,,A2,1,0",
    "2,Bo,cars,2,5,,A3,1,0",
    "3,Cy,,1,1,,A2,3,4.5",
    "4,Di,,2,1,,A1,6,0",
    "5,Ed,,7,1,,,,",
    "6,Flo,,6,20,,A2,,",
    "7,Gus,,1,1,Sport,,,",
    "8,Hal,,1,1,Arts,,,",
  ]
  expect report_on("News,A1-A3,6,20,,\nArts,A4,6,20,,yes", ads) == """
    Report
    Ads placed: 1 of 8
    Stories placed: 0 of 0

    Conflicts between competitors, for which these ads are left out
    - ad 2 (Bo), 2×5, cars, fixed on page A3 at column 1, 0 in down
      It can't be kept apart from ad 1 (Ace) on A2.

    Ads that don't fit
    - ad 3 (Cy), 1×1, fixed on page A2 at column 3, 4.5 in down
      It would overlap ad 1 (Ace) on A2.
    - ad 4 (Di), 2×1, fixed on page A1 at column 6, 0 in down
      It would run off the page, or into the flag.
    - ad 5 (Ed), 7×1, booked for any page
      It's wider or deeper than any page that it may run on.
    - ad 6 (Flo), 6×20, booked for page A2
      The other ads leave no room for it.
    - ad 7 (Gus), 1×1, booked for section Sport
      The edition has no section Sport.
    - ad 8 (Hal), 1×1, booked for section Arts
      All of those pages are open, so they only take ads that name them.

    """
}

test "a conflict that comes from a lack of room names the competitors that would meet" {
  ads = ["1,Ace,cars,1,1,,A1,,", "2,Bo,,6,20,,A2,,", "3,Cy,cars,1,1,,,,"]
  expect report_on("News,A1-A2,6,20,,", ads).ends_with("""
    Conflicts between competitors, for which these ads are left out
    - ad 3 (Cy), 1×1, cars, booked for any page
      It only fits if competitors share or face a page, as ad 1 (Ace) and ad 3 (Cy) would.

    """)
}

test "the report says how much room there was for a story" {
  stories = ["long,12,1,,,", "fits,10,2,,,", "late,2,3,News,,", "lost,2,1,,B1,"]
  expect report_on("News,A1,1,10,,", [], stories) == """
    Report
    Ads placed: 0 of 0
    Stories placed: 1 of 4

    Stories that don't fit
    - long, 12 in, priority 1, for any page
      There's room left for only 10 in of it, in up to 2 parts.
    - late, 2 in, priority 3, for section News
      There's no room left for it.
    - lost, 2 in, priority 1, for page B1
      The edition has no page B1.

    """
}

test "the report says when the rules for jumps are what keep a story out" {
  expect report_on("News,A1,6,20,,", [], ["flood,30,1,,,12"]).ends_with(
    "There's room left for only 12 in of it, in up to 2 parts with a jump after 12 in.\n"
  )
  expect report_on("News,A1-A2,1,4,,", [], ["brief,5,1,,,"])
    .ends_with("There's room left for only 4 in of it, and it's too short to jump.\n")
}

test "the report says when the search stopped short" {
  ads = List.filled_by(25, at => "{at},Shop,,4,11,,,,")
  expect report_on("News,A1-A24,6,21,,", ads.map(ad => ad[..]))
    .ends_with("no room for it. The search stopped before it had tried every arrangement.\n")
}

test "standby ads are counted apart and listed last, each with its own reason" {
  ads = [
    "1,Di,cars,1,1,,A3,,,yes",
    "2,Ace,cars,1,5,,A2,1,0,",
    "3,Bo,cars,1,5,,A3,1,0,",
    "4,Cy,,1,1,,A2,1,4,",
    "5,Ed,cars,1,6,,A2,,,yes",
    "6,Flo,,2,1,,,,,yes",
    "7,Gus,,1,1,Sport,,,,yes",
    "8,Hal,,1,1,Arts,,,,yes",
    "9,Ida,,1,1,,,,,yes",
  ]
  edition = edition_of("News,A1-A3,1,10,,\nArts,A4,1,10,,yes", ads)
  expect report(edition, lay_out(edition)) == """
    Report
    Ads placed: 1 of 3
    Standby ads placed: 1 of 6
    Stories placed: 0 of 0

    Conflicts between competitors, for which these ads are left out
    - ad 3 (Bo), 1×5, cars, fixed on page A3 at column 1, 0 in down
      It can't be kept apart from ad 2 (Ace) on A2.

    Ads that don't fit
    - ad 4 (Cy), 1×1, fixed on page A2 at column 1, 4 in down
      It would overlap ad 2 (Ace) on A2.

    Standby ads that didn't run
    - ad 1 (Di), 1×1, cars, booked for page A3
      It can't be kept apart from ad 2 (Ace) on A2.
    - ad 5 (Ed), 1×6, cars, booked for page A2
      No free space is large enough.
    - ad 6 (Flo), 2×1, booked for any page
      It's wider or deeper than any page that it may run on.
    - ad 7 (Gus), 1×1, booked for section Sport
      The edition has no section Sport.
    - ad 8 (Hal), 1×1, booked for section Arts
      All of those pages are open, so they only take ads that name them.

    """
}

test "the report gives a reason for each ad and story that's left out, and no other" (seed: u32) {
  edition = random_edition(seed)
  dummy = lay_out(edition)
  lines = report(edition, dummy).lines()
  var entries = List<(Text, Bool)>()
  for index, ad in edition.ads {
    entries.push(("- ad {ad.id.text} (", dummy.ads[index] is :left_out(_)))
  }

  for index, story in edition.stories {
    entries.push(("- {story.slug.text}, ", dummy.stories[index] is :left_out(_)))
  }

  for (start, is_left_out) in entries {
    expect lines.count(line => line.starts_with(start)) == if is_left_out { 1 } else { 0 }
    if lines.find_where(line => line.starts_with(start)) is some(at) {
      expect lines[at + 1].starts_with("  ") and lines[at + 1].ends_with(".")
    }
  }

  ads = dummy.ads.count(outcome => outcome is :placed(_))
  stories = dummy.stories.count(outcome => outcome is :placed(_))
  expect lines[1] == "Ads placed: {ads} of {edition.ads.size}"
  expect lines[2] == "Stories placed: {stories} of {edition.stories.size}"
}
