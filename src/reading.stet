// The formats of the editor's files, which README.md describes.
import ./edition { Page, PageNumber }
import ./rows { BadInput, Row, read_rows }

data Label { letter: Text, number: PageNumber }

// Reads a page's label, such as "A3" or "12".
fn parse_label(text: Str) -> Label? {
  digits_at = try text.bytes.find_where(byte => not byte.is_letter())
  number = try PageNumber.of(try text[digits_at..].parse_digits(10))
  Label { letter: text[..digits_at].upper_ascii(), number }
}

// Reads "A2-A6", "A2-6" or "A2", and returns the first page and the last page's number.
fn parse_page_range(text: Str) -> (Label, PageNumber)? {
  (before, after) = text.cut('-')
  first = try parse_label(before.trim())
  last = try parse_label((after else before).trim())
  is_same_letter = last.letter.is_empty() or last.letter == first.letter
  if is_same_letter and first.number <= last.number { (first, last.number) } else { none }
}

// Each letter's pages have to be listed together, from 1 up, so that none is missed or repeated.
fn check_comes_next(row: Row, first: Label, pages: [Page]) {
  label = "{first.letter}{first.number}"
  if pages.any(page => page.letter == first.letter and page.number == first.number) {
    fail row.problem("page {label} is listed twice")
  }

  if first.number == 1 { return }
  if pages.last() is some(last)
      and last.letter == first.letter
      and last.number + 1 == first.number {
    return
  }

  fail row.problem("page {label} has to come right after {first.letter}{first.number - 1}")
}

// Returns the edition's pages, in reading order.
pub fn read_sections(text: Str) -> List<Page> {
  var pages = List<Page>()
  for row in read_rows(text, ["section", "pages", "columns", "depth"], ["flag", "open"]) {
    section = row.name("section")
    (first, last) = parse_page_range(row.text("pages"))
      else fail row.bad_cell("pages", "a page or a range such as A2-A6, numbered up to 999")
    check_comes_next(row, first, pages)

    columns = row.columns("columns")
    depth = row.depth("depth")
    flag = if row.has("flag") { row.length("flag") } else { 0 }
    if flag >= depth { fail row.bad_cell("flag", "less than the page's depth") }
    is_open = row.is_yes("open")
    for number in first.number..=last {
      pages.push(Page { letter: first.letter, number, section, columns, depth, flag, is_open })
    }
  }

  if pages.is_empty() { fail BadInput { line: 1, message: "there are no pages" } }
  pages
}
