// Moves ads off the pages that a story may use, when it would otherwise be left out.
//
// The search lifts the ads from a few of those pages, so that the story fits, and puts them down
// again one at a time. Each goes back where it was if the stories still fit then, and otherwise
// to another page, where it may bump other ads. If that fails for a story that names a page, it
// tries again with one other story finding new room too.
import ./ad_placing { moved_to }
import ./board { Board, Assignment }
import ./dummy { same_ads_run }
import ./edition { Story }
import ./reflow { StoryFit, Reflow }
import ./search_limits { max_bumps, max_fronts_per_ad, max_inside_pages_per_ad, max_tries }
import ./story_flow { Draft }
import ./ways { Survey, Way }

const effort_per_try = 2000
const tries_to_finish = 25  // Making a whole draft takes far longer than a try.

// A page for an ad, and the ads that would have to be lifted for it.
data Choice { page: Int, bumped: List<Int> }

type Vacater {
  board: read Board,
  draft: read Draft,
  queue: [Story],
  may_use_fronts: Bool,
  reflow: Reflow,
  assignment: Assignment,
  settled: Set<Int> = Set(),  // The ads that have been put down, and can't be bumped again.
  moving: Int? = none,        // The current way's.
  tries: Int = 0,
  stop_at: Int = 0,
}

fn Vacater.spent(self) -> Int { @tries + @reflow.effort / effort_per_try }

fn Vacater.is_spent(self) -> Bool { @spent() >= @stop_at }

fn Vacater.can_move(self, ad: Int) -> Bool { @board.has_a_choice(ad) and not @settled.has(ad) }

fn Vacater.origin(self, ad: Int) -> Int {
  (@draft.ads[ad].spot() else panic("only ads that run are in an assignment")).page
}

// Returns the ads in the order to put them down, with the hardest to place first.
fn Vacater.lift(edit self, ads: [Int]) -> List<Int> {
  for ad in ads { @assignment[@origin(ad)].retain(other => other != ad) }
  ads.sorted_by(ad => (@board.homes[ad].size, -@board.edition.ads[ad].area()))
}

// Keeps each page's ads in order, so that a page whose ads all come back counts as unchanged.
fn Vacater.put(edit self, ad: Int, page: Int) {
  @assignment[page].push(ad)
  @assignment[page].sort()
}

// To bump, it lifts the ad's competitors and all that can move on the page. Those that still fit
// will come straight back.
fn Vacater.choice(self, ad: Int, page: Int, is_bumping: Bool) -> Choice? {
  var bumped = @assignment[page].filter(other => is_bumping and @can_move(other))
  room = @board.free_area(page, @assignment[page]) + @board.area(bumped)
  if room < @board.edition.ads[ad].area() { return none }
  for competitor in @board.competitors_near(@assignment, ad, page) {
    if not is_bumping or not @can_move(competitor) { return none }
    bumped.push_unique(competitor)
  }

  if is_bumping and bumped.is_empty() { none } else { Choice { page, bumped } }
}

// Returns the other pages to try the ad on: the inside pages with the most room, and then the
// fronts.
fn Vacater.other_choices(self, ad: Int, fit: StoryFit, is_bumping: Bool) -> List<Choice> {
  var inside = List<Choice>(), fronts = List<Choice>()
  for page in @board.homes[ad].sorted_by(page => -fit.holes[page].capacity) {
    is_front = @board.is_section_front(page)
    if page == @origin(ad) or (is_front and not @may_use_fronts) { continue }
    edit choices = if is_front { fronts } else { inside }
    limit = if is_front { max_fronts_per_ad } else { max_inside_pages_per_ad }
    if choices.size < limit and @choice(ad, page, is_bumping) is some(choice) {
      choices.push(choice)
    }
  }

  inside + fronts
}

// Returns none if the assignment has room for a higher story that's left out.
fn Vacater.finish(edit self, fit: StoryFit) -> Draft? {
  claim if result is some(draft) { same_ads_run(@draft.ads, draft.ads) }

  @tries += tries_to_finish
  var changes: Assignment = List.filled(@assignment.size, List<Int>())
  for page in @reflow.changed_pages(@assignment) { changes[page] = @assignment[page] }
  @draft.with_moves(@board.edition, moved_to(@board, changes, @draft.ads), @queue, fit.stories)
}

// Puts the first waiting ad down on each of these choices in turn, until the rest find room too.
fn Vacater.try_each(edit self, choices: [Choice], waiting: [Int], bumps: Int) -> Draft? {
  claim identical(@draft, old @draft)
  claim if result is some(draft) { same_ads_run(@draft.ads, draft.ads) }

  ad = waiting[0]
  for choice in choices {
    if @is_spent() { break }
    bumped = @lift(choice.bumped)
    @put(ad, choice.page)
    _ = @settled.add(ad)
    if @put_down(bumped + waiting[1..], bumps) is some(draft) { return draft }

    _ = @settled.swap_remove(ad)
    @assignment[choice.page].retain(other => other != ad)
    for other in bumped { @put(other, @origin(other)) }
  }

  none
}

// Returns a draft with the waiting ads in it, or none with the assignment as it was. `bumps` is how
// many times an ad may still bump others.
fn Vacater.put_down(edit self, waiting: [Int], bumps: Int) -> Draft? {
  claim identical(@draft, old @draft)
  claim if result is some(draft) { same_ads_run(@draft.ads, draft.ads) }

  @tries += 1
  fit = try @reflow.fit(@assignment, @moving)
  ad = waiting.first() else return @finish(fit)

  if @choice(ad, @origin(ad), is_bumping: false) is some(back)
      and @try_each([back], waiting, bumps) is some(draft) {
    return draft
  }

  if @is_spent() { return none }
  if @try_each(@other_choices(ad, fit, is_bumping: false), waiting, bumps) is some(draft) {
    return draft
  }

  if bumps == 0 or @is_spent() { return none }
  @try_each(@other_choices(ad, fit, is_bumping: true), waiting, bumps - 1)
}

// Tries each way with no bumping, and then with more and more.
fn Vacater.run(edit self, ways: [Way], most_bumps: Int) -> Draft? {
  claim if result is some(draft) { same_ads_run((old @draft).ads, draft.ads) }

  // Each round and each way has a share of the tries, or a hopeless one could use them all.
  limit = max_tries(@draft.holes.size + @draft.runs().count(runs => runs))
  for bumps in 0..=most_bumps {
    end_of_round = limit * (bumps + 1) / (most_bumps + 1)
    for way in ways {
      if @spent() >= end_of_round { break }
      @moving = way.moving
      lifted = @lift(way.pages.flat_map(page => @assignment[page]).filter(ad => @can_move(ad)))
      @stop_at = min(@spent() + limit / 10 + 5 * lifted.size, end_of_round)
      if @put_down(lifted, bumps) is some(draft) { return draft }
      for ad in lifted { @put(ad, @origin(ad)) }
    }
  }

  none
}

// Returns a draft that also runs the last story in `queue`. An ad moves to a section's front only
// if no way is found without that.
pub fn vacate(board: Board, draft: Draft, queue: [Story]) -> Draft? {
  claim if result is some(vacated) { same_ads_run(draft.ads, vacated.ads) }

  reflow = Reflow.new(board, draft, queue)
  survey = Survey.new(board, draft, queue, reflow.assignment)
  if survey.free.sum() < survey.story().length { return none }

  rounds = [(survey.ways_for_ads(), max_bumps), (survey.ways_with_a_story(reflow.ranks_on), 0)]
  for may_use_fronts in [false, true] {
    for (ways, most_bumps) in rounds {
      var vacater = Vacater {
        board,
        draft,
        queue,
        may_use_fronts,
        assignment: reflow.assignment,
        reflow: copy reflow,
      }

      if vacater.run(ways, most_bumps) is some(vacated) { return vacated }
    }
  }

  none
}
