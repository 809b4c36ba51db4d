// Draws shapes on a page's grid with box-drawing characters.
import unicode
import ./geometry { Rect }
import ./measures { inch, inches }

// A shape made of rectangles, with no border between them. It shows as many of its labels as it has
// rows for, and always has a row for the first.
pub data Figure { rects: List<Rect>, labels: List<Text>, fill: Char }

const rows_per_inch = 2
const preferred_page_width = 72  // With the ruler, this fits an 80-column terminal.

type Owner = outside | empty | figure(Int)

// Lines of text run along the edges of the cells, so each has a row of cells above it and below it.
data Canvas { figures: [Figure], cells: List<List<Owner>>, columns: Int, column_width: Int }

// Gives each horizontal edge a line of its own. The scale stretches where edges are close together,
// so that no figure vanishes.
fn lines_of_edges(figures: [Figure], page_depth: Int) -> Map<Int, Int> {
  rects = figures.flat_map(figure => figure.rects)
  var edges = rects.flat_map(rect => [rect.top, rect.bottom]) + [0, page_depth]
  edges.sort()
  edges.dedup()

  var lines = Map<Int, Int>(), line = -1, previous_row = 0
  for edge in edges {
    row = (edge * rows_per_inch + inch / 2) / inch
    line += max(row - previous_row, 1)
    previous_row = row
    for rect in rects {
      if rect.bottom == edge { line = max(line, lines[rect.top] + 2) }
    }

    lines[edge] = line
  }

  lines
}

fn Canvas.owner(self, row: Int, column: Int) -> Owner {
  if 0 <= row < @cells.size and 0 <= column < @columns { @cells[row][column] } else { :outside }
}

table joint(up: Bool, down: Bool, left: Bool, right: Bool) -> Str {
  true  | true  | true  | true  => "┼"
  true  | true  | true  | false => "┤"
  true  | true  | false | true  => "├"
  true  | false | true  | true  => "┴"
  false | true  | true  | true  => "┬"
  true  | false | true  | false => "┘"
  true  | false | false | true  => "└"
  false | true  | true  | false => "┐"
  false | true  | false | true  => "┌"
  true  | true  | false | false => "│"
  _     | _     | _     | _     => "─"
}

fn Canvas.has_border(self, line: Int, column: Int) -> Bool {
  @owner(line - 1, column) != @owner(line, column)
}

// Returns the character where this line of text meets the column's left edge.
fn Canvas.joint_at(self, line: Int, column: Int) -> Str {
  joint(
    @owner(line - 1, column - 1) != @owner(line - 1, column),
    @owner(line, column - 1) != @owner(line, column),
    @has_border(line, column - 1),
    @has_border(line, column),
  )
}

fn labeled(label: Str, width: Int, fill: Char) -> Text {
  has_margins = unicode.display_width(label) + 2 <= width
  unicode.center(
    if has_margins { " {label} " } else { unicode.truncate(label, width) },
    width,
    fill,
  )
}

// Returns what a line shows between two borders. `shown` counts the labels that each figure has
// shown.
fn Canvas.inside(self, owner: Owner, columns: Int, edit shown: List<Int>) -> Text {
  :figure(index) =
    owner else return List.filled(columns, unicode.center("·", @column_width - 1)).join(" ")

  figure = @figures[index]
  width = columns * @column_width - 1
  label = figure.labels.get(shown[index]) else return "{figure.fill}".repeat(width)
  shown[index] += 1
  labeled(label, width, figure.fill)
}

fn Canvas.line_text(self, line: Int, edit shown: List<Int>) -> Text {
  var text = "", column = 0
  while column < @columns {
    text.add(@joint_at(line, column))
    if @has_border(line, column) {
      text.add("─".repeat(@column_width - 1))
      column += 1
      continue
    }

    owner = @owner(line, column)
    start = column
    while @owner(line, column) == owner and not @has_border(line, column) { column += 1 }
    text.add(@inside(owner, column - start, edit shown))
  }

  text + @joint_at(line, @columns)
}

// Draws a page under its column numbers, beside a ruler that gives each edge's depth in inches.
// A label of `label_width` or less is never cut short.
pub fn draw(figures: [Figure], columns: Int, page_depth: Int, label_width: Int) -> Text {
  lines = lines_of_edges(figures, page_depth)
  var cells = List.filled(lines[page_depth], List.filled(columns, Owner.empty))
  for index, figure in figures {
    for rect in figure.rects {
      for row in lines[rect.top]..lines[rect.bottom] {
        for column in rect.left..rect.right { cells[row][column] = :figure(index) }
      }
    }
  }

  column_width = max(preferred_page_width / columns, label_width + 1)
  canvas = Canvas { figures, cells, columns, column_width }
  marks = Map.of_pairs(lines.map((edge, line) => (line, inches(edge))))
  margin = "{page_depth / inch}.00".size

  var text = " ".repeat(margin + 2), shown = List.filled(figures.size, 0)
  for column in 1..=columns { text.add(unicode.center("{column}", column_width)) }
  text = text.trim_end() + "\n"
  for line in 0..=lines[page_depth] {
    mark = marks.get(line) else ""
    text.add("{mark.pad_start(margin)} {canvas.line_text(line, edit shown)}\n")
  }

  text
}
