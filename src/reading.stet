// The formats of the editor's files, which README.md describes.
import ./edition { Ad, Label, Name, Page, PageNumber, Position, Story, Target }
import ./rows { BadInput, Row, read_rows }

// Reads a page's label, such as "A3" or "12".
fn parse_label(text: Str) -> Label? {
  digits_at = try text.bytes.find_where(byte => not byte.is_letter())
  number = try PageNumber.of(try text[digits_at..].parse_digits(10))
  Label { letter: text[..digits_at].upper_ascii(), number }
}

// Reads "A2-A6", "A2-6" or "A2", and returns the first page and the last page's number.
fn parse_page_range(text: Str) -> (Label, PageNumber)? {
  (before, after) = text.cut('-')
  first = try parse_label(before.trim())
  last = try parse_label((after else before).trim())
  is_same_letter = last.letter.is_empty() or last.letter == first.letter
  if is_same_letter and first.number <= last.number { (first, last.number) } else { none }
}

// Reads a list of pages and ranges, such as "A1,C1-C6".
pub fn parse_page_list(text: Str) -> List<Label>? {
  var labels = List<Label>()
  for range in text.split(',') {
    (first, last) = try parse_page_range(range)
    for number in first.number..=last { labels.push(Label { letter: first.letter, number }) }
  }

  labels
}

// Each letter's pages have to be listed together, from 1 up, so that none is missed or repeated.
fn check_comes_next(row: Row, first: Label, pages: [Page]) {
  if pages.any(page => page.label == first) { fail row.problem("page {first} is listed twice") }
  if first.number == 1 { return }
  previous = Label { letter: first.letter, number: first.number - 1 }
  if pages.last()?.label != previous {
    fail row.problem("page {first} has to come right after {previous}")
  }
}

// Returns the edition's pages, in reading order.
pub fn read_sections(text: Str) -> List<Page> {
  var pages = List<Page>()
  for row in read_rows(text, ["section", "pages", "columns", "depth"], ["flag", "open"]) {
    section = row.name("section")
    (first, last) = parse_page_range(row.text("pages"))
      else fail row.bad_cell("pages", "a page or a range such as A2-A6, numbered up to 999")
    check_comes_next(row, first, pages)

    columns = row.columns("columns")
    depth = row.depth("depth")
    flag = if row.has("flag") { row.length("flag") } else { 0 }
    if flag >= depth { fail row.bad_cell("flag", "less than the page's depth") }
    is_open = row.is_yes("open")
    for number in first.number..=last {
      label = Label { letter: first.letter, number }
      pages.push(Page { label, section, columns, depth, flag, is_open })
    }
  }

  if pages.is_empty() { fail BadInput { line: 1, message: "there are no pages" } }
  pages
}

// The page or section needn't exist. An edition may have shrunk since the booking, and then the
// editor should still get a dummy, with that in its report.
fn read_target(row: Row) -> Target {
  var target = Target {}
  if row.has("section") { target.section = row.name("section") }
  if row.has("page") {
    target.page = parse_label(row.text("page")) else fail row.bad_cell("page", "a page such as A3")
  }

  target
}

fn read_position(row: Row) -> Position? {
  if not row.has("column") and not row.has("top") { return none }
  if row.is_yes("standby") { fail row.problem("a standby ad can't have a fixed position") }
  if not ["page", "column", "top"].all(column => row.has(column)) {
    fail row.problem("a fixed position needs a page, a column and a top")
  }

  Position { column: row.columns("column"), top: row.length("top") }
}

// `lines` has the line on which each name in this column has been seen.
fn read_unique_name(row: Row, column: Str, edit lines: Map<Text, Int>) -> Name {
  name = row.name(column)
  if lines.get(name.key) is some(line) {
    fail row.problem("{column} \"{name.text}\" is already used on line {line}")
  }

  lines[name.key] = row.line
  name
}

pub fn read_ads(text: Str) -> List<Ad> {
  required = ["id", "advertiser", "category", "width", "depth"]
  var ads = List<Ad>(), id_lines = Map<Text, Int>()
  for row in read_rows(text, required, ["section", "page", "column", "top", "standby"]) {
    ads.push(Ad {
      id: read_unique_name(row, "id", edit id_lines),
      advertiser: row.name("advertiser"),
      category: if row.has("category") { row.name("category") } else { none },
      width: row.columns("width"),
      depth: row.depth("depth"),
      target: read_target(row),
      fixed: read_position(row),
      is_standby: row.is_yes("standby"),
    })
  }

  ads
}

pub fn read_stories(text: Str) -> List<Story> {
  var stories = List<Story>(), slug_lines = Map<Text, Int>()
  for row in read_rows(text, ["slug", "length", "priority"], ["section", "page", "jump_after"]) {
    stories.push(Story {
      slug: read_unique_name(row, "slug", edit slug_lines),
      length: row.depth("length"),
      priority: row.text("priority").to_int() else fail row.bad_cell("priority", "a whole number"),
      target: read_target(row),
      jump_after: if row.has("jump_after") { row.depth("jump_after") } else { none },
    })
  }

  stories
}
