// Picks the ways that are worth trying to make room for a draft's last story, going by area.
import ./board { Board, Assignment }
import ./edition { Story }
import ./reflow { start_to_keep }
import ./routes { Route, Router }
import ./search_limits {
  max_larger_sets_to_clear, max_single_pages_to_clear, max_stories_to_move,
  max_ways_per_story_to_move,
}
import ./story_flow { Draft, capacities_of }

// The pages to lift the ads from, and the rank of any story that has to find new room as well.
pub data Way { pages: List<Int>, moving: Int? = none }

pub type Survey {
  board: read Board,
  draft: read Draft,
  queue: [Story],
  assignment: read Assignment,
  pub readonly free: List<Int>,  // The area on each page that no ad or story has.
}

pub fn Survey.new(board: Board, draft: Draft, queue: [Story], assignment: Assignment) -> Survey {
  var free = List.filled_by(assignment.size, page => board.free_area(page, assignment[page]))
  draft.for_each_untied_part(board.edition, queue, (_, part) => { free[part.page] -= part.need() })
  for page in board.edition.locks.pages { free[page] = 0 }
  Survey { board, draft, queue, assignment, free }
}

pub fn Survey.story(self) -> read Story { @queue[@queue.size - 1] }

// The route that the story would have if these pages had their `rooms`.
fn Survey.route_if(self, story: Story, pages: [Int], rooms: [Int]) -> Route? {
  var capacities = capacities_of(@draft.holes)
  for page in pages { capacities[page] = rooms[page] }
  Router { edition: @board.edition, capacities }.best_route(story) catch _ { return none }
}

// Returns the sets of pages to lift the ads from: single pages with the most room first, and then
// more and more of those that could have the most. Each set also has the page that the story names.
pub fn Survey.ways_for_ads(self) -> List<Way> {
  (edition, story) = (@board.edition, @story())
  var most_room = List.filled_by(@assignment.size, page => {
    @free[page] + @board.area(@assignment[page].filter(ad => @board.has_a_choice(ad)))
  })

  // Other stories may leave the page that it names, too.
  named = [edition.page_named_by(story)].filter_map(page => page)
  for page in named { most_room[page] = edition.pages[page].body().area() }

  usable = List.filled_by(@assignment.size, page => page).filter(page => {
    most_room[page] > @free[page]
      and named.all(start => start < page)
      and story.target.allows_section(edition.pages[page])
  })

  var sets = List<List<Int>>()
  for page in usable.sorted_by(page => -@free[page]) {
    if sets.size == max_single_pages_to_clear { break }
    pages = [page] + named
    if @route_if(story, pages, most_room) is not none { sets.push(pages) }
  }

  singles = sets.size
  by_most_room = usable.sorted_by(page => -most_room[page])
  for count in 0..=by_most_room.size {
    if sets.size == singles + max_larger_sets_to_clear { break }
    pages = by_most_room[..count] + named
    if not sets.has(pages) and @route_if(story, pages, most_room) is not none { sets.push(pages) }
  }

  sets.map(pages => Way { pages })
}

// For each page, the area of its largest ad that some other page has the `free` area for.
fn Survey.most_to_gain(self, free: [Int]) -> List<Int> {
  most_free = free.max() else panic("an edition has a page")
  List.filled_by(@assignment.size, page => {
    var largest = 0
    for ad in @assignment[page] {
      area = @board.edition.ads[ad].area()
      if largest < area <= most_free
          and @board.homes[ad].any(to => to != page and free[to] >= area) {
        largest = area
      }
    }

    largest
  })
}

// Returns the ways worth trying in which the story at this rank moves for the last, which names the
// page `named`. Going by area, they leave room for both, with no ad moving or with one.
fn Survey.ways_moving(self, named: Int, moving: Int) -> List<Way> {
  parts = @draft.stories[moving].parts()
  (start, kept) = (parts[0].page, start_to_keep(@queue[moving], parts))
  changed = parts.map(part => part.page) + [named]
  var free = copy @free
  for part in parts { free[part.page] += part.need() }
  free[start] -= kept

  gains = @most_to_gain(free)
  with_every_gain = List.filled_by(free.size, page => free[page] + gains[page])
  gaining = List
    .filled_by(free.size, page => page)
    .filter(page => gains[page] > 0)
    .sorted_by(page => (page != named, -with_every_gain[page]))
  story = @story()
  if @route_if(story, changed + gaining, with_every_gain) is none { return [] }

  var ways = List<Way>(), sets: List<List<Int>> = [[]]
  sets.append(gaining.map(page => [page]))
  for pages in sets {
    if ways.size == max_ways_per_story_to_move { break }
    var for_last = copy free
    for page in pages { for_last[page] += gains[page] }
    roomier = pages + copy changed
    route = @route_if(story, roomier, for_last) else continue

    var for_moving = for_last
    for_moving[named] -= route.lengths(story)[0]
    for_moving[start] += kept
    if @route_if(@queue[moving], roomier, for_moving) is not none {
      ways.push(Way { pages, moving })
    }
  }

  ways
}

// Returns the ways in which one story moves, if the last names a page. Those on that page come
// first, and then those where it could jump. One that names a page can move only its jump.
pub fn Survey.ways_with_a_story(self, ranks_on: [List<Int>]) -> List<Way> {
  (edition, target) = (@board.edition, @story().target)
  named = edition.page_named_by(@story()) else return []
  ranks = List
    .filled_by(ranks_on.size, page => page)
    .sorted_by(page => page < named or not target.allows_section(edition.pages[page]))
    .flat_map(page => ranks_on[page].reversed())
    .filter(rank => @queue[rank].target.page is none or @draft.stories[rank].parts().size > 1)
  Set.of(ranks)
    .keys()
    .first_items(max_stories_to_move)
    .flat_map(rank => @ways_moving(named, rank))
    .sorted_by(way => way.pages.size)
}
