// Brute-force models of the room for stories. Keep them apart from the searches that they check,
// however alike they look, or one slip would change both.
import ./dummy { Dummy }
import ./edition { Edition, Story }
import ./geometry { Rect }

// Gathers the page's flag and ads, and the legs and jump lines of the stories that count.
pub fn rects_on(
  edition: Edition,
  dummy: Dummy,
  page: Int,
  counts: fn(Story) -> Bool,
) -> List<Rect> {
  var rects = List<Rect>()
  grid = edition.pages[page]
  if grid.flag > 0 { rects.push(Rect.at(0, 0, grid.columns, grid.flag)) }
  for outcome in dummy.ads {
    if outcome is :placed(spot) and spot.page == page { rects.push(spot.rect) }
  }

  for index, story in edition.stories {
    for part in dummy.stories[index].parts() {
      if part.page != page or not counts(story) { continue }
      rects.extend(part.legs)
      if part.from is some(line) { rects.push(line.rect) }
      if part.to is some(line) { rects.push(line.rect) }
    }
  }

  rects
}

// Returns whether each hundredth of an inch in each column is used, and expects none to be used
// twice.
pub fn paint(edition: Edition, page: Int, rects: [Rect]) -> List<List<Bool>> {
  var used = List.filled(edition.pages[page].columns, List.filled(edition.pages[page].depth, false))
  for rect in rects {
    for column in rect.left..rect.right {
      expect not used[column][rect.top..rect.bottom].has(true)
      for down in rect.top..rect.bottom { used[column][down] = true }
    }
  }

  used
}

// The most that neighboring columns hold below one level, in legs of at least an inch.
pub fn most_room(used: [List<Bool>]) -> Int {
  var best = 0, free_below = List.filled(used.size, 0)
  for down in reverse 0..used[0].size {
    var run = 0
    for column, cells in used {
      free_below[column] = if cells[down] { 0 } else { free_below[column] + 1 }
      run = if free_below[column] >= 100 { run + free_below[column] } else { 0 }
      best = max(best, run)
    }
  }

  best
}

// The limits on a story's parts, as NOTES.md gives them.
pub fn are_long_enough(story: Story, lengths: [Int]) -> Bool {
  most = story.jump_after else story.length
  if lengths.size == 1 or lengths.all(length => length >= 300) { return true }
  if most >= story.length { return false }

  // The start is short only if it was asked to be, and the rest only if there's no more to give it.
  start = min(most, 300)
  lengths[0] >= start
    and (lengths[1..].all(length => length >= 300) or (lengths.size == 2 and lengths[0] == start))
}

pub fn part_limit(story: Story) -> Int { max(2, story.length / 2000) }

// Whether the story could run in one part for each of these rooms.
fn fits_in(story: Story, rooms: [Int]) -> Bool {
  var texts = copy rooms
  for at in 1..rooms.size {
    texts[at - 1] -= 25
    texts[at] -= 25
  }

  if story.jump_after is some(most) { texts[0] = min(texts[0], most) }
  if texts.sum() < story.length { return false }
  if rooms.size == 1 { return true }

  // Gives each part 3 inches if it can. Whatever is left over could go to any that has room.
  var lengths = List<Int>()
  for text in texts {
    lengths.push(min(min(text, 300), story.length - lengths.sum()))
  }

  var rest = story.length - lengths.sum()
  for at, text in texts {
    extra = min(text - lengths[at], rest)
    lengths[at] += extra
    rest -= extra
  }

  lengths.all(length => length > 0) and are_long_enough(story, lengths)
}

// Tries every way of going on from these pages. Returns the pages of one that holds the story.
pub fn find_route(edition: Edition, story: Story, rooms: [Int], pages: [Int]) -> List<Int>? {
  if fits_in(story, pages.map(page => rooms[page])) { return pages }
  if pages.size == part_limit(story) { return none }
  for next in pages[pages.size - 1] + 1..rooms.size {
    if not story.target.allows_section(edition.pages[next]) { continue }
    if find_route(edition, story, rooms, pages + [next]) is some(found) { return found }
  }

  none
}

// Every way to give the ads that run a page each, within their bookings and apart from competitors.
// An ad that's left out has none.
pub fn ad_arrangements(edition: Edition, dummy: Dummy) -> List<List<Int?>> {
  var arrangements: List<List<Int?>> = [[]]
  for index, ad in edition.ads {
    var longer = List<List<Int?>>()
    for pages in arrangements {
      if dummy.ads[index] is :left_out(_) {
        longer.push(pages + [none])
        continue
      }

      for page in edition.pages_where(each => ad.may_run_on(each)) {
        var is_apart = true
        for other, other_page in pages {
          if other_page is some(near)
              and ad.competes_with(edition.ads[other])
              and edition.pages[near].label.shares_spread(edition.pages[page].label) {
            is_apart = false
          }
        }

        if is_apart { longer.push(pages + [page]) }
      }
    }

    arrangements = longer
  }

  arrangements
}

fn has_a_route(edition: Edition, story: Story, rooms: [Int]) -> Bool {
  edition
    .pages_where(page => story.target.allows(page))
    .any(start => find_route(edition, story, rooms, [start]) is not none)
}

// Whether a narrow edition would have room for `added`, with its ads on these pages and its stories
// on the pages that they have. It mustn't be room that a higher story, which is left out, could
// use.
pub fn would_fit(edition: Edition, dummy: Dummy, ad_pages: [Int?], added: Story) -> Bool {
  var rooms = edition.pages.map(page => Int(page.depth))
  for ad, ad_page in ad_pages {
    if ad_page is some(page) { rooms[page] -= edition.ads[ad].depth }
  }

  rows = List.filled_by(edition.stories.size, row => row)
  for row in rows.sorted_by(row => edition.stories[row].priority) {
    parts = dummy.stories[row].parts()
    if parts.is_empty() and has_a_route(edition, edition.stories[row], rooms) { return false }
    for part in parts { rooms[part.page] -= part.rects().sum(rect => rect.depth()) }
  }

  rooms.all(room => room >= 0) and has_a_route(edition, added, rooms)
}

// Returns what's left of a narrow edition's rooms, for each way that a story which names a page
// could run there in one part or two. It doesn't jump if it fits whole.
fn rooms_left_by(edition: Edition, story: Story, rooms: [Int]) -> List<List<Int>> {
  start = edition.page_named_by(story) else panic("it names a page")
  var rest = copy rooms, ways = List<List<Int>>()
  if fits_in(story, [rooms[start]]) {
    rest[start] -= story.length
    return [rest]
  }

  head = min(min(rooms[start] - 25, story.longest_start()), max(story.length - 300, 300))
  rest[start] -= head + 25
  for last in start + 1..rooms.size {
    if not story.target.allows_section(edition.pages[last]) { continue }
    if not fits_in(story, [rooms[start], rooms[last]]) { continue }
    ways.push(copy rest)
    ways[ways.size - 1][last] -= story.length - head + 25
  }

  ways
}

// Whether `added` would run in a narrow edition if one story found new room, with the ads on these
// pages. A story that names a page keeps its start there.
pub fn would_fit_if_one_moved(
  edition: Edition,
  dummy: Dummy,
  ad_pages: [Int?],
  added: Story,
) -> Bool {
  for moving, story in edition.stories {
    var rooms = edition.pages.map(page => Int(page.depth))
    for ad, ad_page in ad_pages {
      if ad_page is some(page) { rooms[page] -= edition.ads[ad].depth }
    }

    for row, outcome in dummy.stories {
      if row == moving { continue }
      for part in outcome.parts() { rooms[part.page] -= part.rects().sum(rect => rect.depth()) }
    }

    first = dummy.stories[moving].parts()[0]
    kept = if story.target.page is none { 0 } else { first.rects().sum(rect => rect.depth()) }
    rooms[first.page] -= kept
    if rooms.any(room => room < 0) { continue }
    for left in rooms_left_by(edition, added, rooms) {
      var rest = copy left
      rest[first.page] += kept
      if has_a_route(edition, story, rest) { return true }
    }
  }

  false
}
