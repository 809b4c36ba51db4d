test "figures share their borders, and a thin one still shows its label" {
  figures = [
    Figure {
      rects: [Rect.at(0, 0, 1, 300), Rect.at(1, 0, 1, 150)],
      labels: ["wraps", "around"],
      fill: ' ',
    },
    Figure { rects: [Rect.at(1, 150, 2, 25)], labels: ["thin", "never shown"], fill: '░' },
  ]
  expect draw(figures, 3, 400, 8) == """
                     1                       2                       3
       0 ┌───────────────────────────────────────────────┬───────────────────────┐
         │                     wraps                     │           ·           │
         │                    around                     │           ·           │
     1.5 │                       ┌───────────────────────┴───────────────────────┤
         │                       │░░░░░░░░░░░░░░░░░░░░ thin ░░░░░░░░░░░░░░░░░░░░░│
    1.75 │                       ├───────────────────────────────────────────────┤
         │                       │           ·                       ·           │
       3 ├───────────────────────┘           ·                       ·           │
         │           ·                       ·                       ·           │
       4 └───────────────────────────────────────────────────────────────────────┘

    """
}

test "the right edge stays straight, whatever a label holds" {
  label =
    each("", "exactly 11c", "a label that's far too long", "東京自動車販売株式会社", "Cafe\u{301}")
  figure = Figure { rects: [Rect.at(2, 0, 1, 100)], labels: [label], fill: '░' }
  expect draw([figure], 6, 200, 8).lines()[1..].all(line => unicode.display_width(line) == 78)
}

test "columns widen to hold the labels that mustn't be cut" {
  figure = Figure { rects: [Rect.at(0, 0, 1, 1)], labels: ["from AA100"], fill: ' ' }
  expect draw([figure], 20, 200, 10).contains("│from AA100│")
}
