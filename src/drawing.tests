// Reads a drawn page back, from its characters alone, and compares that with the layout.
import ./layout { lay_out }
import ./measures { parse_length }
import ./samples { contested_edition, edition_of, jumping_edition, random_edition, with_standby }

// `lines` starts at the page's top left corner, and `marks` has the ruler's depth for each line.
// Row n of cells lies between lines n and n + 1.
data Picture { lines: List<List<Char>>, marks: List<Int?>, columns: Int, column_width: Int }

fn Picture.read(drawn: Str) -> Picture {
  numbers = drawn.lines()[1]
  rows = drawn.lines()[2..].filter(line => not line.is_empty() and not line.starts_with("  col "))
  margin = rows[0].find_bytes("┌") else panic("a page has a top left corner")
  lines = rows.map(row => row[margin..].char_list())
  columns = numbers.words().count()
  column_width = (lines[0].size - 1) / columns
  expect lines.all(line => line.size == columns * column_width + 1)
  for column in 1..=columns {
    start = margin + (column - 1) * column_width + 1
    expect numbers[start..].first_bytes(column_width).trim() == "{column}"
  }

  Picture {
    lines,
    marks: rows.map(row => parse_length(row[..margin].trim())),
    columns,
    column_width,
  }
}

fn Picture.has_border_above(self, row: Int, column: Int) -> Bool {
  @lines[row][column * @column_width + 1] == '─'
}

fn Picture.has_border_before(self, row: Int, column: Int) -> Bool {
  starts = @lines[row][column * @column_width] is '┼' | '┤' | '├' | '┬' | '┐' | '┌' | '│'
  ends = @lines[row + 1][column * @column_width] is '┼' | '┤' | '├' | '┴' | '┘' | '└' | '│'
  expect starts == ends
  starts
}

// Returns the cells that can be reached from this one without crossing a border.
fn Picture.enclosure(self, start: (Int, Int)) -> Set<(Int, Int)> {
  var cells = Set<(Int, Int)>(), waiting: List<(Int, Int)> = [start]
  while waiting.pop() is some((row, column)) {
    if not cells.add((row, column)) { continue }
    if not @has_border_above(row, column) { waiting.push((row - 1, column)) }
    if not @has_border_above(row + 1, column) { waiting.push((row + 1, column)) }
    if not @has_border_before(row, column) { waiting.push((row, column - 1)) }
    if not @has_border_before(row, column + 1) { waiting.push((row, column + 1)) }
  }

  cells
}

// Something that's drawn: a strip for each of its columns, what's written in it, and its shading.
data Shape { strips: List<Rect>, labels: List<Text>, shading: Set<Char> }

fn Picture.mark(self, line: Int) -> Int { @marks[line] else panic("the ruler marks every edge") }

fn Picture.shape_of(self, cells: Set<(Int, Int)>) -> Shape {
  var shape = Shape { strips: [], labels: [], shading: Set() }
  for column in 0..@columns {
    for row in 0..@lines.size {
      if not cells.has((row, column)) or cells.has((row - 1, column)) { continue }
      var end = row
      while cells.has((end, column)) { end += 1 }
      shape.strips.push(Rect.at(column, @mark(row), 1, @mark(end) - @mark(row)))
    }
  }

  for row, line in @lines {
    // Legs on either side of an ad each have a label of their own.
    var labels: List<Text> = [""]
    for column in 0..@columns {
      if not cells.has((row, column)) or @has_border_above(row, column) {
        labels.push("")
        continue
      }

      for char in line[column * @column_width..(column + 1) * @column_width] {
        match char {
          '░' | '═' | '»' | '·' => _ = shape.shading.add(char)
          '─'..='┼' => {}
          else => labels[labels.size - 1].push_char(char)
        }
      }
    }

    for label in labels {
      if not label.is_blank() { shape.labels.push(label.trim()) }
    }
  }

  shape
}

fn Picture.shapes(self) -> List<Shape> {
  var shapes = List<Shape>(), seen = Set<(Int, Int)>()
  for row in 0..@lines.size - 1 {
    for column in 0..@columns {
      if seen.has((row, column)) { continue }
      cells = @enclosure((row, column))
      seen.add_all(cells)
      shapes.push(@shape_of(cells))
    }
  }

  shapes
}

fn shaded(rect: Rect, labels: List<Text>, shading: Char) -> Shape {
  strips = List.filled_by(rect.width(), at => Rect.at(rect.left + at, rect.top, 1, rect.depth()))
  Shape { strips, labels, shading: Set.of([shading]) }
}

// A jump line's words come from where the neighboring part really is.
fn story_shapes(edition: Edition, story: Story, parts: [Part], at: Int) -> List<Shape> {
  part = parts[at]
  var labels: List<Text> = [story.slug.text, "{inches(part.length)} in"]
  if parts.size > 1 { labels.push("of {inches(story.length)}") }
  var shapes: List<Shape> = [Shape { strips: part.legs, labels, shading: Set() }]
  for (word, line, other) in [("from", part.from, at - 1), ("see", part.to, at + 1)] {
    if parts.get(other) is some(neighbor) {
      rect = line?.rect else panic("a jump has a line on each side")
      shapes.push(shaded(rect, ["{word} {edition.pages[neighbor.page].label}"], '»'))
    }
  }

  shapes
}

fn shapes_laid_out(edition: Edition, dummy: Dummy, page: Int) -> List<Shape> {
  var shapes = List<Shape>()
  grid = edition.pages[page]
  if grid.flag > 0 {
    flag = Rect.at(0, 0, grid.columns, grid.flag)
    shapes.push(shaded(flag, [grid.section.text.upper_ascii()], '═'))
  }

  for index, ad in edition.ads {
    if dummy.ads[index] is :placed(spot) and spot.page == page {
      var labels: List<Text> = [
        ad.advertiser.text,
        "ad {ad.id.text}",
        "{ad.width}×{inches(ad.depth)}",
      ]
      if ad.fixed is not none { labels.push("fixed") }
      shapes.push(shaded(spot.rect, labels, '░'))
    }
  }

  for index, story in edition.stories {
    parts = dummy.stories[index].parts()
    for at, part in parts {
      if part.page == page { shapes.append(story_shapes(edition, story, parts, at)) }
    }
  }

  shapes
}

fn expect_pictures_to_match(edition: Edition) {
  dummy = lay_out(edition)
  for page, grid in edition.pages {
    picture = Picture.read(draw_page(edition, dummy, page))
    expect picture.columns == grid.columns
    expect picture.mark(0) == 0 and picture.mark(picture.lines.size - 1) == grid.depth

    var unclaimed = picture.shapes()
    for wanted in shapes_laid_out(edition, dummy, page) {
      at = unclaimed.find_where(shape => shape.strips == wanted.strips)
        else panic("{wanted.labels[0]} isn't drawn at {wanted.strips} on {grid.label}")
      drawn = unclaimed.remove(at)

      // A thin shape shows only its first labels.
      expect drawn.labels == wanted.labels.first_items(max(drawn.labels.size, 1))

      // A jump line's words may fill a narrow column, alone or with a space on each side.
      spare = picture.column_width - 1 - wanted.labels[0].size
      is_full = wanted.shading.has('»') and spare is 0 | 2
      expect drawn.shading == if is_full { Set<Char>() } else { wanted.shading }
    }

    expect unclaimed.all(free => free.labels.is_empty() and free.shading.all(char => char == '·'))
  }
}

test "each ad, story and jump line is drawn just where it's laid out, and nothing else is" (
  seed: u32,
) {
  for edition in [random_edition(seed), contested_edition(seed), jumping_edition(seed)] {
    expect_pictures_to_match(edition)
  }
}

test "a standby ad is drawn just where it's laid out" (seed: u32) {
  expect_pictures_to_match(with_standby(random_edition(seed), "s", seed))
}

test "a story that has a label on each side of an ad is drawn just where it's laid out" {
  expect_pictures_to_match(
    edition_of("News,A1-A2,3,6,,", ["1,Ace,,1,5,,A1,2,1"], ["flood,20,1,,A1,"])
  )
}

test "narrow columns, slivers and a part with both jump lines are drawn as they're laid out" {
  ads = ["1,Ace,,1,0.01,,A1,2,3", "2,Bo,,3,0.01,,A1,1,3.01", "3,Cy,,11,1.99,,A2,2,0.01"]
  edition = edition_of("News,A1-A3,12,4,0.01,", ads, ["epic,105,1,,,", "brief,0.01,2,,,"])
  expect lay_out(edition).stories[0].parts().size == 3
  expect_pictures_to_match(edition)
}

// Gives the outer bounds of these rectangles as the list under a page does.
fn bounds_text(rects: [Rect]) -> Text {
  columns = rects.flat_map(rect => [rect.left + 1, rect.right]).sorted()
  edges = rects.flat_map(rect => [rect.top, rect.bottom]).sorted()
  (first, last) = (columns[0], columns[columns.size - 1])
  span = if first == last { "{first}" } else { "{first}-{last}" }
  "col {span} {inches(edges[0])}-{inches(edges[edges.size - 1])} in"
}

fn rows_laid_out(edition: Edition, dummy: Dummy, page: Int) -> List<Text> {
  var rows = List<Text>()
  for index, story in edition.stories {
    parts = dummy.stories[index].parts()
    for at, part in parts {
      if part.page != page { continue }
      shapes = story_shapes(edition, story, parts, at)
      bounds = bounds_text(shapes.flat_map(shape => shape.strips))
      lines = shapes[1..].map(line => ", {line.labels[0]}").join("")
      rows.push("{bounds} {shapes[0].labels.join(" ")}, priority {story.priority}{lines}")
    }
  }

  for index, ad in edition.ads {
    if dummy.ads[index] is :placed(spot) and spot.page == page {
      size = "{spot.rect.width()}×{inches(spot.rect.depth())}"
      category = if ad.category is some(name) { ", {name.text}" } else { "" }
      fixed = if ad.fixed is none { "" } else { ", fixed" }
      rows.push(
        "{bounds_text([spot.rect])} ad {ad.id.text} {ad.advertiser.text}, {size}{category}{fixed}"
      )
    }
  }

  rows
}

test "the list under a page gives the bounds and the jumps of just what's on it" (seed: u32) {
  for edition in [random_edition(seed), jumping_edition(seed)] {
    dummy = lay_out(edition)
    for page, grid in edition.pages {
      drawn = draw_page(edition, dummy, page)
      expect drawn.starts_with("Page {grid.label} · {grid.section.text} · ")
      rows = drawn.lines().filter(line => line.starts_with("  col "))
      expect rows.map(row => row.words().list().join(" ")) == rows_laid_out(edition, dummy, page)
    }
  }
}
