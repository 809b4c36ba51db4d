// Draws a page of the dummy, and lists the exact measures of what's on it.
import unicode
import ./canvas { Figure }
import ./dummy { Dummy, JumpLine, Part }
import ./edition { Ad, Edition, Page, Story }
import ./geometry { Rect }
import ./measures { inches }
import ./report { ad_size }

fn flag_figure(page: Page) -> Figure {
  Figure {
    rects: [Rect.at(0, 0, page.columns, page.flag)],
    labels: [unicode.upper(page.section.text)],
    fill: '═',
  }
}

fn ad_figure(ad: Ad, rect: Rect) -> Figure {
  var labels: List<Text> = [ad.advertiser.text, "ad {ad.id.text}", ad_size(ad)]
  if ad.fixed is not none { labels.push("fixed") }
  Figure { rects: [rect], labels, fill: '░' }
}

// Returns the cells of the key that say where something is.
fn place_cells(rect: Rect) -> List<Text> {
  columns = if rect.width() == 1 { "{rect.right}" } else { "{rect.left + 1}-{rect.right}" }
  ["  col {columns}", "{inches(rect.top)}-{inches(rect.bottom)} in"]
}

fn ad_key(ad: Ad, rect: Rect) -> List<Text> {
  var details = "{ad.advertiser.text}, {ad_size(ad)}"
  if ad.category is some(category) { details.add(", {category.text}") }
  if ad.fixed is not none { details.add(", fixed") }
  if ad.is_standby { details.add(", standby") }
  place_cells(rect) + ["ad {ad.id.text}", details]
}

// This comes in short pieces, so that a single column can show it.
fn part_length(story: Story, part: Part) -> List<Text> {
  var pieces: List<Text> = ["{inches(part.length)} in"]
  if part.length < story.length { pieces.push("of {inches(story.length)}") }
  pieces
}

// Returns each of the part's jump lines, with what it says.
fn jump_lines(edition: Edition, part: Part) -> List<(JumpLine, Text)> {
  var lines = List<(JumpLine, Text)>()
  if part.from is some(line) { lines.push((line, "from {edition.pages[line.page].label}")) }
  if part.to is some(line) { lines.push((line, "see {edition.pages[line.page].label}")) }
  lines
}

// Columns are drawn wide enough that a jump line is never cut short.
fn widest_jump_line(edition: Edition) -> Int {
  edition.pages.map(page => "from {page.label}".size).max() else panic("an edition has pages")
}

fn part_figures(edition: Edition, story: Story, part: Part) -> List<Figure> {
  labels = [story.slug.text] + part_length(story, part)
  text = Figure { rects: part.legs, labels, fill: ' ' }
  [text] + jump_lines(edition, part)
    .map(((line, words)) => Figure { rects: [line.rect], labels: [words], fill: '»' })
}

fn part_key(edition: Edition, story: Story, part: Part) -> List<Text> {
  var bounds = part.legs[0]
  var details = "{part_length(story, part).join(" ")}, priority {story.priority}"
  for rect in part.rects() { bounds = bounds.around(rect) }
  for (_, words) in jump_lines(edition, part) { details.add(", {words}") }
  place_cells(bounds) + [story.slug.text, details]
}

pub fn draw_page(edition: Edition, dummy: Dummy, page_index: Int) -> Text {
  page = edition.pages[page_index]
  var figures = List<Figure>(), key = List<List<Text>>()
  if page.flag > 0 { figures.push(flag_figure(page)) }
  for index, story in edition.stories {
    for part in dummy.stories[index].parts() {
      if part.page != page_index { continue }
      figures.append(part_figures(edition, story, part))
      key.push(part_key(edition, story, part))
    }
  }

  for index, ad in edition.ads {
    if dummy.ads[index] is :placed(spot) and spot.page == page_index {
      figures.push(ad_figure(ad, spot.rect))
      key.push(ad_key(ad, spot.rect))
    }
  }

  grid = "{page.columns.with_noun("column", "columns")} × {inches(page.depth)} in"
  status = if edition.locks.pages.has(page_index) { " · locked" } else { "" }
  picture = canvas.draw(figures, page.columns, page.depth, widest_jump_line(edition))
  "Page {page.label} · {page.section.text} · {grid}{status}\n{picture}{unicode.format_table(key, [])}\n"
}
