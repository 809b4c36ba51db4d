// Chooses the pages that a story runs on.
import ./dummy { StoryProblem, jump_line_depth }
import ./edition { Edition, Story }
import ./jumps { depth_of_jump_lines, divide }
import ./measures { inch }

// These two keep a story from being scattered through the paper in crumbs.
const shortest_part = 3 * inch
const length_per_part = 20 * inch

// The least of the story that may run on its first page. The editor may ask for a shorter start.
fn least_to_start(story: Story) -> Int { min(shortest_part, story.longest_start()) }

// The least that may run on each later page. A short story that has to jump may have little left.
fn least_to_continue(story: Story) -> Int {
  min(shortest_part, story.length - least_to_start(story))
}

// The least that one part of a story may have, if the story runs in several.
pub fn least_for_part(story: Story, is_first: Bool) -> Int {
  if most_parts(story) == 1 { return shortest_part }
  if is_first { least_to_start(story) } else { least_to_continue(story) }
}

pub fn most_parts(story: Story) -> Int {
  has_to_jump = story.longest_start() < story.length
  if story.length < 2 * shortest_part and not has_to_jump { return 1 }
  max(2, story.length / length_per_part)
}

// The pages that a story would run on, in order, and how much of it each has room for.
pub data Route { pages: List<Int>, rooms: List<Int> }

fn Route.room(self) -> Int { @rooms.sum() }

// How much of the story runs on each of the route's pages.
pub fn Route.lengths(self, story: Story) -> List<Int> {
  var least = List.filled(@rooms.size, least_to_continue(story))
  least[0] = least_to_start(story)
  divide(story.length, @rooms, least)
}

// `capacities` has the most that one part, with its jump lines, may take on each page.
pub data Router { edition: read Edition, capacities: List<Int> }

fn Router.route(self, story: Story, pages: [Int]) -> Route {
  var rooms =
    List.filled_by(pages.size, at => @capacities[pages[at]] - depth_of_jump_lines(at, pages.size))
  rooms[0] = min(rooms[0], story.longest_start())
  Route { pages, rooms }
}

fn Router.holds_a_middle_part(self, page: Int, least: Int) -> Bool {
  @capacities[page] - 2 * jump_line_depth >= least
}

// Returns a route from `start` with as few jumps as will hold the story. If no route holds it, this
// returns the one that comes closest, or none if it can't jump from there at all.
fn Router.jumping_route(self, story: Story, start: Int) -> Route? {
  least = least_to_continue(story)
  first_room = min(@capacities[start] - jump_line_depth, story.longest_start())
  if most_parts(story) == 1 or first_room < least_to_start(story) { return none }

  var later = List<Int>()
  for page in start + 1..@capacities.size {
    room = @capacities[page] - jump_line_depth
    if room < least or not story.target.allows_section(@edition.pages[page]) { continue }
    if first_room + room >= story.length { return @route(story, [start, page]) }
    later.push(page)
  }

  later.sort_by(page => -@capacities[page])
  var pages: List<Int> = [start, try later.first()]
  var total = @route(story, pages).room()
  for page in later[1..] {
    if total >= story.length or pages.size == most_parts(story) { break }
    if not @holds_a_middle_part(pages[pages.size - 1], least) { break }

    // A page with room for only one jump line can still end the story.
    if @holds_a_middle_part(page, least) or pages.all(earlier => earlier < page) {
      pages.push(page)
      total += @capacities[page] - 2 * jump_line_depth
    }
  }

  @route(story, pages.sorted())
}

// Returns the pages that the story may start on, but for those with no more room than an earlier
// one. Any route from such a page would do as well from the earlier.
fn Router.starts(self, story: Story) -> List<Int> {
  var starts = List<Int>()
  for page, capacity in @capacities {
    if starts.last() is some(earlier) and capacity <= @capacities[earlier] { continue }
    if story.target.allows(@edition.pages[page]) and not @edition.locks.pages.has(page) {
      starts.push(page)
    }
  }

  starts
}

// Returns the route with the fewest jumps, and of those the one that starts earliest.
pub fn Router.best_route(self, story: Story) -> Route {
  starts = @starts(story)
  if starts.is_empty() {
    if @edition.pages.any(page => story.target.allows(page)) { fail StoryProblem.needs_locked_page }
    fail StoryProblem.no_such_page
  }

  var routes = starts.map(start => @route(story, [start]))
  if routes.first_where(route => route.room() >= story.length) is some(whole) { return whole }
  for start in starts {
    route = @jumping_route(story, start) else continue
    if route.pages.size == 2 and route.room() >= story.length { return route }
    routes.push(route)
  }

  routes.filter(route => route.room() >= story.length).min_by(route => route.pages.size)
    else fail StoryProblem.no_room(
      routes.map(route => route.room()).max() else panic("there's a start")
    )
}
