// Flows the stories into the room that the ads leave, in order of rank. Within a draft, a story is
// never moved or cut for a later one.
import ./dummy { AdOutcome, Part, StoryOutcome }
import ./edition { Edition, Story }
import ./jumps { depth_of_jump_lines, link }
import ./news_hole { NewsHole }
import ./routes { Route, Router }

// One way to lay out the ads and the stories so far.
pub type Draft {
  pub readonly ads: List<AdOutcome>,
  pub readonly stories: List<StoryOutcome> = [],  // in order of rank
  holes: List<NewsHole>,
  wanted: List<Int>,  // The length to leave on each page, for stories still to come that name it.
}

// Leaves the wanted room alone if the story can run without it.
fn Draft.route(self, edition: Edition, story: Story) -> Route {
  capacities = @holes.map(hole => hole.capacity)
  spare = List.filled_by(capacities.size, page => {
    is_own_page = story.target.page == edition.pages[page].label
    if is_own_page { capacities[page] } else { max(capacities[page] - @wanted[page], 0) }
  })

  Router { edition, capacities: spare }.best_route(story) catch _ {
    Router { edition, capacities }.best_route(story)
  }
}

fn Draft.place(edit self, edition: Edition, story: Story) -> StoryOutcome {
  route = @route(edition, story) catch problem { return :left_out(problem) }
  var parts = List<Part>()
  for at, length in route.lengths(story) {
    page = route.pages[at]
    legs = @holes[page].shape(length + depth_of_jump_lines(at, route.pages.size))
    @holes[page].fill(legs)
    parts.push(Part { page, legs, length })
  }

  :placed(link(parts))
}

// Puts one more story in the room that's left, or records why it doesn't fit.
pub fn Draft.add(edit self, edition: Edition, story: Story) {
  outcome = @place(edition, story)
  @stories.push(outcome)
}

// `queue` is in order of rank, and `leaves_room_for` is asked of each rank.
pub fn Draft.new(
  edition: Edition,
  ads: [AdOutcome],
  queue: [Story],
  leaves_room_for: fn(Int) -> Bool,
) -> Draft {
  var holes = edition.pages.map(page => NewsHole.new(page.body()))
  for ad in ads {
    if ad is :placed(spot) { holes[spot.page].fill([spot.rect]) }
  }

  awaited_on = List.filled_by(queue.size, rank => {
    if leaves_room_for(rank) { edition.page_named_by(queue[rank]) } else { none }
  })

  var draft = Draft { ads, holes, wanted: List.filled(edition.pages.size, 0) }
  for rank, story in queue {
    if awaited_on[rank] is some(page) { draft.wanted[page] += story.longest_start() }
  }

  for rank, story in queue {
    if awaited_on[rank] is some(page) { draft.wanted[page] -= story.longest_start() }
    draft.add(edition, story)
  }

  draft
}

// Whether each story runs, in order of rank.
pub fn Draft.runs(self) -> List<Bool> { @stories.map(outcome => outcome is :placed(_)) }
