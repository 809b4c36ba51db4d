// Draws a page of the dummy.
import unicode
import ./canvas { Figure }
import ./edition { Page }
import ./geometry { Rect }
import ./measures { inches }

const min_label_width = 8

fn flag_figure(page: Page) -> Figure {
  Figure {
    rects: [Rect.at(0, 0, page.columns, page.flag)],
    labels: [unicode.upper(page.section.text)],
    fill: '═',
  }
}

pub fn draw_page(page: Page) -> Text {
  var figures = List<Figure>()
  if page.flag > 0 { figures.push(flag_figure(page)) }

  grid = "{page.columns.with_noun("column", "columns")} × {inches(page.depth)} in"
  picture = canvas.draw(figures, page.columns, page.depth, min_label_width)
  "Page {page.label} · {page.section.text} · {grid}\n{picture}\n"
}
