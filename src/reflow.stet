// Tries other pages for some of a draft's ads, to see whether its last story, which is left out,
// would then run along with the rest. The others keep their pages if they can, so only a few pages
// have to be laid out again.
import ./ad_placing { assignment_of }
import ./board { Board, Assignment }
import ./dummy { Part }
import ./edition { Story, Target }
import ./jumps { moved_into }
import ./news_hole { NewsHole }
import ./routes { Router }
import ./story_flow { Draft, Holes, capacities_of, hole_around, length_within, run_along }

// A page that's laid out again. Stories go by their ranks, and the `displaced` no longer fit on it.
data Flow { hole: Frozen<NewsHole>, parts: Map<Int, Part>, displaced: List<Int> }

// The new parts of the stories that may have moved, by rank, and the room that's then left.
pub data StoryFit { stories: Map<Int, List<Part>>, holes: Holes }

pub type Reflow {
  board: read Board,
  draft: read Draft,
  queue: [Story],
  // The stories on each of the draft's pages, but for tied ones.
  pub readonly ranks_on: List<List<Int>>,
  flows: Map<(Int, List<Int>, List<Int>), Frozen<Flow>?> = Map(),  // by page, ads and ranks
  pub readonly assignment: Assignment,  // The draft's, with each page's ads in order.
  // The work that laying out pages has taken, in the stacker's steps.
  pub readonly effort: Int = 0,
}

const effort_per_part = 500
const effort_per_ad = 50
const max_routes = 6

pub fn Reflow.new(board: Board, draft: Draft, queue: [Story]) -> Reflow {
  var ranks_on = List.filled(board.edition.pages.size, List<Int>())
  draft.for_each_untied_part(board.edition, queue, (rank, part) => ranks_on[part.page].push(rank))
  Reflow { board, draft, queue, ranks_on, assignment: assignment_of(board.edition, draft.ads) }
}

fn Reflow.parts_of(self, rank: Int) -> [Part] { @draft.stories[rank].parts() }

fn Reflow.flow_into(edit self, take hole: NewsHole, page: Int, ranks: [Int]) -> Flow {
  @effort += effort_per_part * ranks.size
  var rest = hole, parts = Map<Int, Part>(), displaced = List<Int>()
  for rank in ranks {
    part = @parts_of(rank).first_where(each => each.page == page) else panic("it's on this page")
    if part.need() <= rest.capacity {
      legs = rest.shape(part.need())
      rest.fill(legs)
      parts[rank] = moved_into(part, legs)
    } else {
      displaced.push(rank)
    }
  }

  Flow { hole: Frozen.of(rest), parts, displaced }
}

// Returns none if the ads don't stack.
fn Reflow.flow(edit self, page: Int, ads: [Int], ranks: [Int]) -> Frozen<Flow>? {
  rects = try @board.arrange(page, ads, edit @effort)
  @effort += effort_per_ad * ads.size
  hole = hole_around(rects, @board.edition, page)
  flow = @flow_into(hole, page, ranks)

  // If some have to leave, it should be those with the most choice.
  by_choice = ranks.sorted_by(rank => @queue[rank].target.choice())
  is_best = flow.displaced.is_empty() or by_choice == ranks
  Frozen.of(if is_best { flow } else { @flow_into(hole, page, by_choice) })
}

fn Reflow.cached_flow(edit self, page: Int, ads: [Int], ranks: [Int]) -> Frozen<Flow>? {
  key = (page, copy ads, copy ranks)
  if @flows.get(key) is some(known) { return known }
  flow = @flow(page, ads, ranks)
  @flows[key] = flow
  flow
}

pub fn Reflow.changed_pages(self, assignment: Assignment) -> List<Int> {
  List
    .filled_by(assignment.size, page => page)
    .filter(page => assignment[page] != @assignment[page])
}

// Fits the stories that aren't `lifted` on the pages that they had, and lifts any that don't fit.
fn Reflow.fit_in_place(edit self, assignment: Assignment, edit lifted: List<Int>) -> StoryFit? {
  var pages = Set.of(@changed_pages(assignment)), flows = Map<Int, Frozen<Flow>>()
  for rank in lifted { pages.extend(@parts_of(rank).map(part => part.page)) }
  for page in pages {
    staying = @ranks_on[page].filter(rank => not lifted.has(rank))
    flow = try @cached_flow(page, assignment[page], staying)
    if not flow.displaced.is_empty() {
      lifted.extend(flow.displaced)
      return @fit_in_place(assignment, edit lifted)
    }

    flows[page] = flow
  }

  var fit = StoryFit { stories: Map(), holes: @draft.holes }
  for page, flow in flows {
    fit.holes[page] = flow.hole
    for rank, part in flow.parts {
      for edit each in fit.stories.get_or_insert_by(rank, () => copy @parts_of(rank)) {
        if each.page == page { each = copy part }
      }
    }
  }

  fit
}

// Adds the lifted stories to the fit. Those that are `leaving` may go wherever they're allowed.
fn Reflow.with_lifted(self, take fit: StoryFit, lifted: [Int], leaving: [Int]) -> StoryFit? {
  (edition, last) = (@board.edition, @queue.size - 1)
  for rank in lifted.sorted_by(rank => (@queue[rank].target.choice(), -@queue[rank].length)) {
    // It's the ads that make room in the last story's section, so no text is sent out of it.
    section = if leaving.has(rank) { none } else { @queue[last].target.section }
    had = length_within(section, edition, @parts_of(rank))
    var story = copy @queue[rank]
    if had == story.length { story.target = Target { ..story.target, section } }

    router = Router { edition, capacities: capacities_of(fit.holes) }
    route = router.best_route(story) catch _ { return none }
    parts = run_along(edit fit.holes, story, route)
    if length_within(section, edition, parts) < had { return none }
    fit.stories[rank] = parts
  }

  fit
}

// Finds new room for the last story, for those that are `leaving` the page that it names, and for
// any that an ad displaces.
fn Reflow.fit_without(edit self, assignment: Assignment, leaving: [Int]) -> StoryFit? {
  var lifted: List<Int> = leaving + [@queue.size - 1]
  fit = try @fit_in_place(assignment, edit lifted)
  @with_lifted(fit, lifted, leaving)
}

// The room that a story keeps on its first page when it moves for another. One that names the page
// doesn't jump early just to share it.
pub fn start_to_keep(story: Story, parts: [Part]) -> Int {
  if story.target.page is none { 0 } else { parts[0].need() }
}

// Gives the last story the first pick of the room, or the one that's `moving` would take its own
// back. If that leaves the other none, the last story tries jumping to another page.
fn Reflow.fit_moving(edit self, assignment: Assignment, moving: Int) -> StoryFit? {
  last = @queue.size - 1
  var lifted: List<Int> = [moving]
  in_place = try @fit_in_place(assignment, edit lifted)
  var router = Router { edition: @board.edition, capacities: capacities_of(in_place.holes) }
  (start, kept) = (@parts_of(moving)[0].page, start_to_keep(@queue[moving], @parts_of(moving)))
  router.capacities[start] = max(router.capacities[start] - kept, 0)
  for _ in 0..max_routes {
    route = router.best_route(@queue[last]) catch _ { return none }
    @effort += effort_per_part * route.pages.size
    var fit = copy in_place
    parts = run_along(edit fit.holes, @queue[last], route)
    fit.stories[last] = parts
    if @with_lifted(fit, lifted, [moving]) is some(whole)
        and whole.stories[moving][0].need() >= kept {
      return whole
    }

    router.capacities[try route.pages.get(1)] = 0
  }

  none
}

// Returns none if a story would find no room, or a page's ads don't stack. The assignment needn't
// have all of the ads. A story that's `moving` finds new room even if no ad displaces it.
pub fn Reflow.fit(edit self, assignment: Assignment, moving: Int?) -> StoryFit? {
  if moving is some(rank) { return @fit_moving(assignment, rank) }
  if @fit_without(assignment, []) is some(fit) { return fit }
  target = @queue[@queue.size - 1].target
  page = try @board.edition.page_named_by(@queue[@queue.size - 1])
  leaving = @ranks_on[page].filter(rank => @queue[rank].target.page != target.page)
  if leaving.is_empty() { none } else { @fit_without(assignment, leaving) }
}
