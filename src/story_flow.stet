// Flows the stories into the room that the ads leave, in order of rank. Within a draft, a story is
// never moved or cut for a later one.
import ./dummy { AdOutcome, Part, StoryOutcome, StoryProblem }
import ./edition { Edition, Name, Story }
import ./geometry { Rect }
import ./jumps { depth_of_jump_lines, link }
import ./news_hole { NewsHole }
import ./routes { Route, Router }

// The room that's left on each page. A copy shares the pages that it doesn't change.
pub type Holes = List<Frozen<NewsHole>>

pub fn capacities_of(holes: Holes) -> List<Int> { holes.map(hole => hole.capacity) }

// The room that these ads and the locks leave on a page.
pub fn hole_around(ads: [Rect], edition: Edition, page: Int) -> NewsHole {
  body = edition.pages[page].body()
  var hole = NewsHole.new(body)

  // A hole measures itself each time that it's filled, so it gets everything at once.
  if edition.locks.pages.has(page) {
    hole.fill([body])
  } else {
    hole.fill(ads + edition.locks.tied_rects(page))
  }

  hole
}

// Gives the story its room on each of the route's pages, and returns its parts.
pub fn run_along(edit holes: Holes, story: Story, route: Route) -> List<Part> {
  var parts = List<Part>()
  for at, length in route.lengths(story) {
    page = route.pages[at]
    legs = holes[page].shape(length + depth_of_jump_lines(at, route.pages.size))
    holes[page].edit_value(hole => hole.fill(legs))
    parts.push(Part { page, legs, length })
  }

  link(parts)
}

// How much text these parts have in the section, if there is one.
pub fn length_within(section: Name?, edition: Edition, parts: [Part]) -> Int {
  parts
    .filter(part => section?.key == edition.pages[part.page].section.key)
    .sum(part => part.length)
}

// One way to lay out the ads and the stories so far.
pub type Draft {
  pub readonly ads: List<AdOutcome>,
  pub readonly stories: List<StoryOutcome> = [],  // in order of rank
  pub readonly holes: Holes,
  wanted: List<Int>,  // The length to leave on each page, for stories still to come that name it.
}

// Leaves the wanted room alone if the story can run without it.
fn Draft.route(self, edition: Edition, story: Story) -> Route {
  capacities = capacities_of(@holes)
  spare = List.filled_by(capacities.size, page => {
    is_own_page = story.target.page == edition.pages[page].label
    if is_own_page { capacities[page] } else { max(capacities[page] - @wanted[page], 0) }
  })

  Router { edition, capacities: spare }.best_route(story) catch _ {
    Router { edition, capacities }.best_route(story)
  }
}

fn Draft.place(edit self, edition: Edition, story: Story) -> StoryOutcome {
  if edition.locks.tied.get(story.slug.key) is some(parts) { return :placed(parts) }
  route = @route(edition, story) catch problem { return :left_out(problem) }
  :placed(run_along(edit @holes, story, route))
}

// Puts one more story in the room that's left, or records why it doesn't fit.
pub fn Draft.add(edit self, edition: Edition, story: Story) {
  claim @stories.size == old @stories.size + 1
    and every rank in 0..old @stories.size { @stories[rank] == (old @stories)[rank] }

  outcome = @place(edition, story)
  @stories.push(outcome)
}

pub fn Draft.new(edition: Edition, ads: [AdOutcome]) -> Draft {
  claim result.ads == ads and result.stories.is_empty()

  var taken = List.filled(edition.pages.size, List<Rect>())
  for ad in ads {
    if ad is :placed(spot) { taken[spot.page].push(spot.rect) }
  }

  Draft {
    ads,
    holes: List.filled_by(taken.size, page => Frozen.of(hole_around(taken[page], edition, page))),
    wanted: List.filled(edition.pages.size, 0),
  }
}

// Adds the queue's stories in order. Each leaves room for the later ones that are `expected`, on
// the pages that they name.
pub fn Draft.add_looking_ahead(edit self, edition: Edition, queue: [Story], expected: [Story]) {
  @wanted = edition.lengths_wanted_by(expected)
  for story in queue {
    if edition.page_named_by(story) is some(page) and expected.has(story) {
      @wanted[page] -= story.longest_start()
    }

    @add(edition, story)
  }
}

fn Draft.fill(edit self, parts: [Part]) {
  for part in parts {
    @holes[part.page].edit_value(hole => hole.fill(part.rects()))
  }
}

// Adds a story that runs in these parts.
pub fn Draft.add_in(edit self, parts: [Part]) {
  @fill(parts)
  @stories.push(:placed(parts))
}

// Returns a draft with these ads, in which the stories at the `lifted` ranks have found new room
// and the rest haven't moved. Returns none if one finds no room, or if a story that's left out
// would then fit in the room of those below it. `queue` has all of the draft's stories.
pub fn Draft.rearranged(
  self,
  edition: Edition,
  ads: [AdOutcome],
  queue: [Story],
  lifted: [Int],
) -> Draft? {
  claim if result is some(rearranged) { rearranged.ads == ads }

  var trial = Draft.new(edition, ads)
  for rank, outcome in @stories {
    if not lifted.has(rank) { trial.fill(outcome.parts()) }
  }

  to_fit = lifted.map(rank => queue[rank])
  trial.add_looking_ahead(edition, to_fit, expected: to_fit)
  if trial.runs().has(false) { return none }

  var moved = Map<Int, List<Part>>()
  for at, rank in lifted { moved[rank] = trial.stories[at].parts() }
  @with_moves(edition, ads, queue, moved)
}

// Returns a draft with these ads, in which the stories at the `moved` ranks have these parts and
// the rest haven't moved. Returns none if a story that's left out would then fit in the room of
// those below it.
pub fn Draft.with_moves(
  self,
  edition: Edition,
  ads: [AdOutcome],
  queue: [Story],
  moved: Map<Int, List<Part>>,
) -> Draft? {
  claim if result is some(with_moves) { with_moves.ads == ads }

  var draft = Draft.new(edition, ads)
  for rank, story in queue {
    outcome: StoryOutcome = if moved.get(rank) is some(parts) {
      :placed(parts)
    } else {
      @stories[rank]
    }

    if outcome is :placed(parts) {
      draft.add_in(parts)
    } else {
      draft.add(edition, story)
      if draft.stories[rank] is :placed(_) { return none }
    }
  }

  draft
}

// Calls `visit` with each part of the stories that aren't tied, and its story's rank. The board and
// the holes allow for the tied ones already. `queue` has all of the draft's stories.
pub fn Draft.for_each_untied_part(self, edition: Edition, queue: [Story], visit: fn(Int, Part)) {
  for rank, outcome in @stories {
    if edition.is_tied(queue[rank]) { continue }
    for part in outcome.parts() { visit(rank, part) }
  }
}

// Whether each story runs, in order of rank.
pub fn Draft.runs(self) -> List<Bool> { @stories.map(outcome => outcome is :placed(_)) }

// Why the story that was added last is left out, if it is.
pub fn Draft.latest_problem(self) -> StoryProblem? {
  if @stories.last() is some(:left_out(problem)) { problem } else { none }
}

pub fn Draft.leaves_out_latest(self) -> Bool { @latest_problem() is not none }
