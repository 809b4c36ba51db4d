import random
import ./geometry { Rect }
import ./results { results, results_of }
import ./samples { edition_of, with_late }

const four_pages = "News,A1-A4,6,20,,"

test "a fixed ad is where it was sold, and the others stack around it" {
  outcomes = place_ads(edition_of(four_pages, ["1,Ace,,3,5,,A3,,", "2,Bo,,2,4,,A3,5,16"]))
  expect outcomes[1] == :placed(Spot { page: 2, rect: Rect.at(4, 1600, 2, 400) })
  expect outcomes[0] == :placed(Spot { page: 2, rect: Rect.at(1, 1500, 3, 500) })
}

test "ads spread over the pages, and spare section fronts and open pages" {
  ads = ["1,Ace,,3,5,,,,", "2,Bo,,3,5,,,,", "3,Cy,,3,5,,,,", "4,Di,,3,5,,A4,,"]
  expect results("News,A1-A3,6,20,,\nNews,A4,6,20,,yes", ads) == "ad A2, ad A3, ad A2, ad A4"
}

test "an ad that could go elsewhere leaves a page to a story that names it" {
  edition = edition_of("News,A1-A3,6,20,,", ["1,Ace,,6,10,,,,"], ["obituaries,100,1,,A2,"])
  board = Board.new(edition)
  leaning = board.leaning_from(edition.lengths_wanted_by(edition.stories))
  expect place_again(leaning, place_ads(edition), [0]) is some(ads) and ads[0].spot()?.page == 2
}

test "a fixed ad that can't have its position is left out, and not moved" {
  expect results(four_pages, ["1,Ace,,2,4,,A2,1,0", "2,Bo,,3,4,,A2,2,3.99"])
    == "ad overlaps([1]), ad A2"
  expect results(four_pages, ["1,Ace,,2,4,,A2,1,0", "2,Bo,,3,4,,A2,2,4"]) == "ad A2, ad A2"
  position = each("6,10", "1,16.01", "1,1.99")
  expect results("News,A1,6,20,2,", ["1,Ace,,2,4,,A1,{position}"]) == "ad off_page"
}

test "fixed competitors on one page or on facing pages are a conflict" {
  page = each("A2", "A3")
  expect results(four_pages, ["1,Ace,Cars,2,4,,A2,1,0", "2,Bo, cars,2,4,,{page},5,16"])
    == "ad A2, ad conflict([0])"
}

test "a character that can't be seen doesn't hide a competitor" {
  category = each("cars\u{200b}", "\u{feff}cars", "ca\u{ad}rs")
  expect results(four_pages, ["1,Ace,cars,1,1,,A2,,", "2,Bo,{category},1,1,,A2,,"])
    == "ad A2, ad conflict([0])"
}

test "a curly apostrophe, or a dash in place of a hyphen, doesn't hide a competitor" {
  ads = [
    "1,Hart's,men's wear,1,4,,,,",
    "2,Cole,men’s wear,1,3,,,,",
    "3,Volt,e-bikes,1,2,,,,",
    "4,Spark,e–bikes,1,1,,,,",
  ]
  expect results("News,A1,4,4,,", ads) == "ad A1, ad conflict([0]), ad A1, ad conflict([2])"
}

test "pages that are back to back, or in different folds, don't face each other" {
  ads = ["1,Ace,cars,1,1,,A1,,", "2,Bo,cars,1,1,,A2,,", "3,Cy,cars,1,1,,B1,,"]
  expect results("News,A1-A2,6,20,,\nArts,B1-B2,6,20,,", ads) == "ad A1, ad A2, ad B1"
}

test "two sections in one fold do face each other" {
  ads = ["1,Ace,cars,1,1,,2,,", "2,Bo,cars,1,1,,3,,"]
  expect results("News,1-2,6,20,,\nArts,3-4,6,20,,", ads) == "ad 2, ad conflict([0])"
}

test "an advertiser doesn't compete with itself, and nor do ads with no category" {
  ads = ["1,Ace,cars,1,1,,A2,,", "2,ACE,cars,1,1,,A2,,", "3,Bo,,1,1,,A2,,", "4,Cy,,1,1,,A2,,"]
  expect results(four_pages, ads) == "ad A2, ad A2, ad A2, ad A2"
}

test "each way of not fitting has its reason" {
  ads = [
    "1,Ace,,1,1,,A9,,",
    "2,Ace,,1,1,Arts,A1,,",
    "3,Ace,,1,1,Arts,,,",
    "4,Ace,,7,1,,,,",
    "5,Ace,,6,20,,,,",
    "6,Ace,,1,1,,,,",
  ]
  expect results("News,A1,6,20,,\nArts,A2,8,20,,yes", ads)
    == "ad no_such_page, ad no_such_page, ad only_open_pages, ad too_large, ad A1, ad no_room(certain)"
}

test "a competitor moves along to make room, and moves another in turn" {
  sections = "News,A1,6,20,,\nNews,A2,5,20,,\nNews,A3,1,1,,yes\nArts,A4,4,20,,"
  ads = ["1,Ace,cars,4,10,,,,", "2,Bo,cars,5,5,,,,", "3,Cy,cars,6,1,,,,"]
  expect results(sections, ads) == "ad A4, ad A2, ad A1"
}

test "many small ads clear a page for a full-page ad" {
  small = List.filled_by(36, at => "{at},Shop,,2,4,News,,,")
  outcomes = place_ads(edition_of(four_pages, small.map(ad => ad[..]) + ["full,Ace,,6,20,,,,"]))
  expect outcomes.all(outcome => outcome is :placed(_))
}

test "an advertiser's ads gather on one spread to free another for a competitor" {
  ads = ["1,Ace,cars,3,5,,,,", "2,Ace,cars,3,5,,,,", "3,Bo,cars,1,1,,,,"]
  expect results("News,A1,6,20,,yes\nNews,A2,6,20,,\nNews,A3,6,20,,yes\nNews,A4,6,20,,", ads)
    == "ad A4, ad A4, ad A2"
}

test "more competitors than spreads is a conflict that names them all" {
  ads = List.filled_by(22, at => "{at},Dealer {at},cars,1,1,,,,")
  outcomes = place_ads(edition_of("News,A1-A40,6,20,,", ads.map(ad => ad[..])))
  expect outcomes[..21].all(outcome => outcome is :placed(_))
  expect outcomes[21] is :left_out(:conflict(others))
    and others.sorted() == List.filled_by(21, at => at)
}

test "a conflict in one section doesn't blame the competitors in another" {
  ads = ["1,Ace,cars,1,1,,B1,,", "2,Bo,cars,1,1,News,,,", "3,Cy,cars,1,1,News,,,"]
  expect results("News,A1,6,20,,\nArts,B1,6,20,,", ads) == "ad B1, ad A1, ad conflict([1])"
}

test "a locked page takes no more ads, and its own don't make way" {
  expect results_of(with_late("A1-A2", ["2,Bo,,1,1,,A2,,", "3,Cy,cars,1,1,,A2,1,0"]))
    == "ad A2, ad needs_locked_page, ad needs_locked_page, flood A1 A3"
  expect results_of(with_late("A1-A4", ["2,Bo,,1,1,,,,", "3,Cy,,2,1,,A2,,"]))
    == "ad A2, ad needs_locked_page, ad too_large, flood A1 A3"
  expect results_of(with_late("A1-A2,A4", ["2,Bo,,1,4,,,,"]))
    == "ad A2, ad no_room(certain), flood A1 A3"
}

test "a locked ad keeps even a fixed competitor off the facing page" {
  expect results_of(with_late("A2", ["2,Bo,cars,1,9,,A3,1,0", "3,Cy,cars,1,1,,,,"]))
    == "ad A2, ad conflict([0]), ad A4, flood A1 A3"
}

test "ads stack around a tied part, and one that's fixed on it is left out" {
  ads = ["2,Bo,,1,1,,A3,1,6.49", "3,Cy,,1,1,,A3,1,6.5", "4,Di,,1,2.51,,A3,,", "5,Ed,,1,2.5,,A3,,"]
  outcomes = place_ads(with_late("A1", ads))
  expect outcomes[1] == :left_out(:overlaps_tied(["flood"]))
  expect outcomes[2..].map(outcome => outcome.spot()?.rect.top) == [650, none, 750]
}

// The model's edition has four pages of 3 × 4, in two sections. Its depths are in hundredths.
data Booking {
  advertiser: Int,
  category: Int,
  width: Int,
  depth: Int,
  pages: List<Int>,
  corner: (Int, Int)?,
  row: Text,
}

const model_sections = "News,A1-A2,3,0.04,,\nArts,A3-A4,3,0.04,,"
const spread_of_page = [0, 1, 1, 2]

fn random_booking(edit rng: random.Rng, id: Int) -> Booking {
  advertiser = rng.below(4)
  category = rng.below(3)
  width = 1 + rng.below(3)
  depth = 1 + rng.below(4)
  page = rng.below(4)
  var pages: List<Int> = [0, 1, 2, 3], corner: (Int, Int)? = none, terms = ",,,"
  match rng.below(7) {
    0 => {
      (left, top) = (rng.below(4 - width), rng.below(5 - depth))
      pages = [page]
      corner = (left, top)
      terms = ",A{page + 1},{left + 1},0.0{top}"
    }
    1 => {
      pages = [page]
      terms = ",A{page + 1},,"
    }
    2 | 3 => {
      pages = if page < 2 { [0, 1] } else { [2, 3] }
      terms = if page < 2 { "News,,," } else { "Arts,,," }
    }
    else => {}
  }

  category_name = if category == 0 { "" } else { "c{category}" }
  row = "{id},a{advertiser},{category_name},{width},0.0{depth},{terms}"
  Booking { advertiser, category, width, depth, pages, corner, row }
}

// Tries every corner for each booking. `used` has a bit for each of the page's twelve cells.
fn model_packs(bookings: [Booking], used: u64 = 0) -> Bool {
  first = bookings.first() else return true
  for left in 0..=3 - first.width {
    for top in 0..=4 - first.depth {
      if first.corner is some(sold) and sold != (left, top) { continue }
      var cells: u64 = 0
      for y in top..top + first.depth {
        for x in left..left + first.width { cells |= u64(1) << (y * 3 + x) }
      }

      if (cells & used) == 0 and model_packs(bookings[1..], used | cells) { return true }
    }
  }

  false
}

// Tries every page for each booking. `pages` has the pages of the first few.
fn model_can_run(bookings: [Booking], pages: [Int] = []) -> Bool {
  next = bookings.get(pages.size) else return true
  for page in next.pages {
    var here: List<Booking> = [next], has_competitor = false
    for at, other_page in pages {
      other = bookings[at]
      if other_page == page { here.push(other) }
      competes = next.category != 0
        and other.category == next.category
        and other.advertiser != next.advertiser
      if competes and spread_of_page[other_page] == spread_of_page[page] { has_competitor = true }
    }

    if not has_competitor and model_packs(here) and model_can_run(bookings, pages + [page]) {
      return true
    }
  }

  false
}

test "an ad is left out only if no arrangement has it and those that go before it" (seed: u32) {
  var rng = random.new(seed), bookings = List<Booking>()
  for id in 0..4 + rng.below(6) { bookings.push(random_booking(edit rng, id)) }
  bookings.sort_by(each => (each.corner is none, each.pages.size, -each.width * each.depth))
  outcomes = place_ads(edition_of(model_sections, bookings.map(each => each.row[..])))

  var running = List<Booking>()
  for at, booking in bookings {
    expect (outcomes[at] is :placed(_)) == model_can_run(running + [booking])
    match outcomes[at] {
      :placed(_) => running.push(booking)
      :left_out(:conflict(others)) => {
        expect not others.is_empty()
        expect others.all(other => bookings[other].category == booking.category)
      }
      :left_out(problem) => {
        without_categories = (running + [booking]).map(each => Booking { ..each, category: 0 })
        expect (problem is :forces_together(_, _, :certain)) == model_can_run(without_categories)
      }
    }
  }
}

// Tries every half inch of every column for each of these sizes. The first has to start at `left`.
fn fit_around(body: Rect, taken: [Rect], sizes: [Rect], left: Int? = none) -> Bool {
  size = sizes.first() else return true
  for column in 0..body.right {
    for top in body.top..body.bottom by 50 {
      rect = Rect.at(column, top, size.width(), size.depth())
      is_free = body.contains(rect) and not taken.any(other => other.overlaps(rect))
      if is_free and (left else column) == column and fit_around(body, taken + [rect], sizes[1..]) {
        return true
      }
    }
  }

  false
}

test "ads that text can't pass stand side by side from the outside edge, if the rest then fit" (
  seed: u32,
) {
  var rng = random.new(seed), ads = List<Text>()
  number = 1 + rng.below(2)
  depths = ["0.5", "1", "2", "2.5", "3"]
  for id in 0..2 + rng.below(3) {
    position = if rng.chance(0.15) { "{1 + rng.below(5)},{1 + rng.below(3)}" } else { "," }
    ads.push("{id},Shop,,{1 + rng.below(3)},{depths[rng.below(5)]},,A{number},{position}")
  }

  // The flag leaves 3 inches. An odd page is mirrored here, so that its outside is at the left.
  edition = edition_of("News,A1-A2,5,4,1,", ads.map(ad => ad[..]))
  var fixed = List<Rect>(), others = List<Rect>()
  for row, outcome in place_ads(edition) {
    var rect = outcome.spot()?.rect else continue
    if number == 1 {
      rect = Rect { ..rect, left: 5 - rect.right, right: 5 - rect.left }
    }

    if edition.ads[row].fixed is none { others.push(rect) } else { fixed.push(rect) }
  }

  var edge = 0
  while (fixed + others).first_where(rect => rect.depth() > 200 and rect.left == edge)
      is some(tall) {
    edge = tall.right
    if others.find(tall) is some(at) { fixed.push(others.remove(at)) }
  }

  for at, rect in others {
    if rect.depth() <= 200 { continue }
    in_turn = [rect] + others[..at] + others[at + 1..]
    expect not fit_around(edition.pages[0].body(), fixed, in_turn, left: edge)
  }
}

// Gives each ad's first column.
fn columns(ads: [Str]) -> List<Int?> {
  place_ads(edition_of("News,A1-A3,6,21,2,", ads))
    .map(ad => ad.spot().map(spot => spot.rect.left + 1))
}

test "the widest tall ad is outermost, and one that leaves an inch for text isn't tall" {
  expect columns(["1,A,,3,5,,A3,,", "2,B,,1,19,,A3,,", "3,C,,2,18.01,,A3,,"]) == [1, 4, 5]
  expect columns(["1,A,,3,5,,A2,,", "2,B,,2,18,,A2,,"]) == [1, 4]
}

test "a tall ad stands beside a fixed one, and stays inside if the others need that" {
  expect columns(["1,A,,3,5,,A2,,", "2,B,,1,19,,A2,,", "3,C,,1,19,,A2,1,2"]) == [3, 2, 1]
  expect columns(["1,A,,3,5,,A2,,", "2,B,,2,19,,A2,,", "3,C,,1,8,,A2,4,13", "4,D,,1,11,,A2,4,2"])
    == [1, 5, 4, 4]
}
