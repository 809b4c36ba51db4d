// Flows the stories into the room that the ads leave, in order of priority. A story is never moved
// or cut for a later one.
import ./dummy { Part, Spot, StoryOutcome, StoryProblem, jump_line_depth }
import ./edition { Edition, Story }
import ./jumps { depth_of_jump_lines, divide, link }
import ./measures { inch }
import ./news_hole { NewsHole }

// These two keep a story from being scattered through the paper in crumbs.
const shortest_part = 3 * inch
const length_per_part = 20 * inch

// The most of the story that may run on its first page.
fn longest_start(story: Story) -> Int { min(story.jump_after else story.length, story.length) }

// The least of the story that may run in one part. The editor may ask for a jump that leaves less.
fn least_per_part(story: Story) -> Int {
  start = longest_start(story)
  if start == story.length {
    shortest_part
  } else {
    min(shortest_part, min(start, story.length - start))
  }
}

fn most_parts(story: Story) -> Int {
  if story.length < 2 * least_per_part(story) { 1 } else { max(2, story.length / length_per_part) }
}

// The pages that a story would run on, in order, and how much of it each has room for.
data Route { pages: List<Int>, rooms: List<Int> }

fn Route.room(self) -> Int { @rooms.sum() }

type Flow { edition: read Edition, holes: List<NewsHole> }

fn Flow.new(edition: Edition, ads: [Spot]) -> Flow {
  var holes = edition.pages.map(page => NewsHole.new(page.body()))
  for ad in ads { holes[ad.page].fill([ad.rect]) }
  Flow { edition, holes }
}

fn Flow.route(self, story: Story, pages: [Int]) -> Route {
  var rooms = List.filled_by(
    pages.size,
    at => @holes[pages[at]].capacity - depth_of_jump_lines(at, pages.size),
  )
  rooms[0] = min(rooms[0], longest_start(story))
  Route { pages, rooms }
}

// Returns a route from `start` with as few jumps as will hold the story. If no route holds it, this
// returns the one that comes closest, or none if it can't jump from there at all.
fn Flow.jumping_route(self, story: Story, start: Int) -> Route? {
  least = least_per_part(story)
  first_room = min(@holes[start].capacity - jump_line_depth, longest_start(story))
  if most_parts(story) == 1 or first_room < least { return none }

  var later = List<Int>()
  for page in start + 1..@holes.size {
    room = @holes[page].capacity - jump_line_depth
    if room < least or not story.target.allows_section(@edition.pages[page]) { continue }
    if first_room + room >= story.length { return @route(story, [start, page]) }
    later.push(page)
  }

  later.sort_by(page => -@holes[page].capacity)
  var pages: List<Int> = [start, try later.first()]
  var total = @route(story, pages).room()
  for page in later[1..] {
    room = @holes[page].capacity - 2 * jump_line_depth
    if total >= story.length or pages.size == most_parts(story) or room < least { break }
    pages.push(page)
    total += room
  }

  @route(story, pages.sorted())
}

// Returns the route with the fewest jumps, and of those the one that starts earliest.
fn Flow.best_route(self, story: Story) -> Route {
  starts = @edition.pages_where(page => story.target.allows(page))
  if starts.is_empty() { fail StoryProblem.no_such_page }

  var routes = starts.map(start => @route(story, [start]))
  if routes.first_where(route => route.room() >= story.length) is some(whole) { return whole }
  for start in starts {
    route = @jumping_route(story, start) else continue
    if route.pages.size == 2 and route.room() >= story.length { return route }
    routes.push(route)
  }

  routes.filter(route => route.room() >= story.length).min_by(route => route.pages.size)
    else fail StoryProblem.no_room(
      routes.map(route => route.room()).max() else panic("there's a start")
    )
}

fn Flow.place(edit self, story: Story) -> StoryOutcome {
  route = @best_route(story) catch problem { return :left_out(problem) }
  lengths = divide(story.length, route.rooms, min(least_per_part(story), story.length))
  var parts = List<Part>()
  for at, page in route.pages {
    legs = @holes[page].shape(lengths[at] + depth_of_jump_lines(at, route.pages.size))
    @holes[page].fill(legs)
    parts.push(Part { page, legs, length: lengths[at] })
  }

  :placed(link(parts))
}

// Stories of equal priority go in the file's order.
pub fn flow_stories(edition: Edition, ads: [Spot]) -> List<StoryOutcome> {
  var flow = Flow.new(edition, ads), outcomes = List<(Int, StoryOutcome)>()
  indexes = List.filled_by(edition.stories.size, index => index)
  for index in indexes.sorted_by(each => edition.stories[each].priority) {
    outcomes.push((index, flow.place(edition.stories[index])))
  }

  outcomes.sort_by(((index, _)) => index)
  outcomes.map(((_, outcome)) => outcome)
}
