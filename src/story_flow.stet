// Flows the stories into the room that the ads leave, in order of priority. A story is never moved
// or cut for a later one.
import ./dummy { Part, Spot, StoryOutcome }
import ./edition { Edition, Story }
import ./jumps { depth_of_jump_lines, link }
import ./news_hole { NewsHole }
import ./routes { Route, Router }

// `wanted` has the length that the stories still to come have asked for on each page, by naming it.
type Flow { edition: read Edition, holes: List<NewsHole>, wanted: List<Int> }

// Leaves the wanted room alone if the story can run without it.
fn Flow.route(self, story: Story) -> Route {
  capacities = @holes.map(hole => hole.capacity)
  spare = List.filled_by(capacities.size, page => {
    is_own_page = story.target.page == @edition.pages[page].label
    if is_own_page { capacities[page] } else { max(capacities[page] - @wanted[page], 0) }
  })

  Router { edition: @edition, capacities: spare }.best_route(story) catch _ {
    Router { edition: @edition, capacities }.best_route(story)
  }
}

fn Flow.place(edit self, story: Story) -> StoryOutcome {
  route = @route(story) catch problem { return :left_out(problem) }
  var parts = List<Part>()
  for at, length in route.lengths(story) {
    page = route.pages[at]
    legs = @holes[page].shape(length + depth_of_jump_lines(at, route.pages.size))
    @holes[page].fill(legs)
    parts.push(Part { page, legs, length })
  }

  :placed(link(parts))
}

// Returns the outcomes in the same order as `queue`.
fn flow_in_order(
  edition: Edition,
  ads: [Spot],
  queue: [Story],
  looks_ahead: Bool,
) -> List<StoryOutcome> {
  var holes = edition.pages.map(page => NewsHole.new(page.body()))
  for ad in ads { holes[ad.page].fill([ad.rect]) }
  wanted = edition.pages.map(page => if looks_ahead { page.length_wanted_by(queue) } else { 0 })

  var flow = Flow { edition, holes, wanted }, outcomes = List<StoryOutcome>()
  for story in queue {
    if looks_ahead {
      for index, page in edition.pages { flow.wanted[index] -= story.length_wanted_on(page) }
    }

    outcomes.push(flow.place(story))
  }

  outcomes
}

// Stories of equal priority go in the file's order.
pub fn flow_stories(edition: Edition, ads: [Spot]) -> List<StoryOutcome> {
  require ads.all(ad => edition.pages.get(ad.page) is some(page) and page.body().contains(ad.rect))

  order = List
    .filled_by(edition.stories.size, index => index)
    .sorted_by(index => edition.stories[index].priority)
  queue = order.map(index => edition.stories[index])

  // Looking ahead usually gets more stories in, but it mustn't cost one of higher priority its
  // place.
  considerate = flow_in_order(edition, ads, queue, looks_ahead: true)
  strict = flow_in_order(edition, ads, queue, looks_ahead: false)
  is_strict_better =
    strict.map(each => each is :placed(_)) > considerate.map(each => each is :placed(_))
  best = if is_strict_better { strict } else { considerate }

  var outcomes = copy best
  for at, index in order { outcomes[index] = best[at] }
  outcomes
}
