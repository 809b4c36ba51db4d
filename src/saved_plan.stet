// The file that --save writes: a line with a checksum, and then the layout as JSON.
import crc
import json { Json }
import ./dummy { Dummy, Part, Spot }
import ./edition { Edition, Label }

pub data SavedPage { label: Label, section: Text, columns: Int, depth: Int, flag: Int }
pub data SavedAd { id: Text, spot: Spot }
pub data SavedStory { slug: Text, parts: List<Part> }

// Has only the ads and stories that ran. Their spots, parts and jump lines refer to a page by its
// index in `pages`, which needn't be its index in a later edition.
pub data SavedPlan { pages: List<SavedPage>, ads: List<SavedAd>, stories: List<SavedStory> }

SavedPlan is Json { is_saved = true }

pub fn SavedPlan.new(edition: Edition, dummy: Dummy) -> SavedPlan {
  var plan = SavedPlan { pages: [], ads: [], stories: [] }
  for page in edition.pages {
    plan.pages.push(SavedPage {
      label: page.label,
      section: page.section.text,
      columns: page.columns,
      depth: page.depth,
      flag: page.flag,
    })
  }

  for index, ad in edition.ads {
    if dummy.ads[index] is :placed(spot) { plan.ads.push(SavedAd { id: ad.id.text, spot }) }
  }

  for index, story in edition.stories {
    if dummy.stories[index] is :placed(parts) {
      plan.stories.push(SavedStory { slug: story.slug.text, parts })
    }
  }

  plan
}

// One wrong digit would still be good JSON, and would move something that has gone to press.
fn heading_for(body: [u8]) -> Text { "dummy plan {crc.crc32(0, body).hex(8)}" }

pub fn encode(plan: SavedPlan) -> Text {
  body = json.encode(plan)
  "{heading_for(body)}\n{body}\n"
}

// Returns none if the file is damaged, or isn't a plan.
pub fn decode(contents: [u8]) -> SavedPlan? {
  (heading, rest) = contents.cut('\n')
  body = (try rest).trim_end()
  if heading.trim_end() != heading_for(body).bytes { return none }
  json.decode_saved<SavedPlan>(body) catch _ { return none }
}
