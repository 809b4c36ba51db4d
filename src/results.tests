// Sums up a layout in ways that a test can compare.
import ./dummy { Dummy, Part, Spot }
import ./edition { Edition }
import ./layout { lay_out }
import ./measures { inches }
import ./samples { edition_of }

// What to give after each page, unless it's locked.
pub type Detail =
  | column  // an ad's first column, as in A2#1
  | length  // the inches of text in a story's part, as in A2:6.25
  | top     // the inches down to an ad or a part, as in A2@3.5

fn spot_text(edition: Edition, spot: Spot, details: [Detail]) -> Text {
  var text = "{edition.pages[spot.page].label}"
  if edition.locks.pages.has(spot.page) { return text }
  if details.has(:column) { text.add("#{spot.rect.left + 1}") }
  if details.has(:top) { text.add("@{inches(spot.rect.top)}") }
  text
}

fn part_text(edition: Edition, part: Part, details: [Detail]) -> Text {
  var text = "{edition.pages[part.page].label}"
  if edition.locks.pages.has(part.page) { return text }
  if details.has(:length) { text.add(":{inches(part.length)}") }
  if details.has(:top) {
    text.add("@{inches((part.from?.rect else part.legs[0]).top)}")
  }

  text
}

// Gives each ad's page and then each story's pages, or why it's left out, as in
// "ad A2, flood A1 A3, brief no_room(0)". If the edition is refused, it gives the reason.
pub fn results_of(edition: Edition, details: [Detail] = []) -> Text {
  dummy = lay_out(edition) catch refusal { return refusal.faults[0].text() }
  var entries = dummy.ads.map(outcome => match outcome {
    :placed(spot) => "ad {spot_text(edition, spot, details)}"
    :left_out(problem) => "ad {problem}"
  })

  for row, story in edition.stories {
    fate = match dummy.stories[row] {
      :placed(parts) => parts.map(part => part_text(edition, part, details)).join(" ")
      :left_out(problem) => "{problem}"
    }

    entries.push("{story.slug.text} {fate}")
  }

  entries.join(", ")
}

// The same, for the rows that `edition_of` takes.
pub fn results(sections: Str, ads: [Str], stories: [Str] = [], details: [Detail] = []) -> Text {
  results_of(edition_of(sections, ads, stories), details)
}

// Gives the parts of each story that runs, by its slug.
pub fn running_stories(edition: Edition, dummy: Dummy) -> Map<Text, List<Part>> {
  var running = Map<Text, List<Part>>()
  for index, story in edition.stories {
    if dummy.stories[index] is :placed(parts) { running[story.slug.text] = parts }
  }

  running
}

pub fn same_stories_run(one: Edition, other: Edition) -> Bool {
  running_stories(one, lay_out(one)).keys() == running_stories(other, lay_out(other)).keys()
}
