// Makes room in an assignment for one more ad, by moving others to other pages if it has to.
//
// An ad that finds no room bumps the ads that are in its way, and those look for room in turn. The
// search allows longer and longer chains of bumps, so it disturbs the assignment as little as it
// can. An ad that it has settled isn't bumped again. Given time, that reaches every possible
// assignment.
import ./board { Board, Assignment }
import ./dummy { Certainty }
import ./shifting { Loose, shift }

pub type Competitors = kept_apart | ignored

// If the search never met a competitor, then ignoring competitors wouldn't change its answer.
pub data Miss { certainty: Certainty, met_competitors: Bool }
pub type Answer = found(Assignment) | missed(Miss)

// Effort is counted in steps and not in seconds, so that the same files always give the same dummy.
const effort_to_place = 3_000_000
const effort_per_ad = 300

// An ad that already runs is moved again for each story that names a page, so that gets less.
pub const effort_to_move = 100_000

// `reach` is the longest chain of bumps that the ad may start.
data Waiting { ad: Int, bumped_from: Int?, reach: Int }

type AdSearch {
  board: read Board,
  competitors: Competitors,
  loose: read Loose,
  assignment: Assignment,
  max_effort: Int,
  settled: Set<Int> = Set(),
  effort: Int = 0,
  needs_more_reach: Bool = false,
  met_competitors: Bool = false,
  is_exhaustive: Bool = true,  // False once a limit has stopped it from trying something.
}

fn AdSearch.stacks(edit self, page: Int, ads: [Int]) -> Bool {
  @effort += 10 + ads.size
  stacking = @board.try_stacking(page, ads, edit @effort)
  if stacking is :gave_up { @is_exhaustive = false }
  if stacking is :stacked(_) { return true }
  pieces = @loose.get(page) else return false
  @effort <= @max_effort and shift(@board, page, pieces, ads, edit @effort) is not none
}

fn AdSearch.competitors_near(edit self, ad: Int, page: Int) -> List<Int> {
  if @competitors is :ignored { return [] }
  near = @board.competitors_near(@assignment, ad, page)
  if not near.is_empty() { @met_competitors = true }
  near
}

fn AdSearch.has_room(edit self, ad: Int, page: Int) -> Bool {
  @competitors_near(ad, page).is_empty() and @stacks(page, @assignment[page] + [ad])
}

fn AdSearch.can_move(self, ad: Int) -> Bool { @board.has_a_choice(ad) and not @settled.has(ad) }

// Returns the ads to bump so that this one can have the page, or none if no bumping would do. If
// space is short, that's every ad that can move, and those that still fit will come straight back.
fn AdSearch.ads_to_bump(edit self, ad: Int, page: Int) -> List<Int>? {
  competitors = @competitors_near(ad, page)
  if not competitors.all(other => @can_move(other)) { return none }
  for near in @board.spread(page) {
    if near == page or not @assignment[near].any(other => competitors.has(other)) { continue }
    if not @stacks(near, @assignment[near].filter(other => not competitors.has(other))) {
      return none
    }
  }

  others = @assignment[page].filter(other => not competitors.has(other))
  if not competitors.is_empty() and @stacks(page, others + [ad]) { return competitors }
  if not @stacks(page, others.filter(other => not @can_move(other)) + [ad]) { return none }
  competitors + others.filter(other => @can_move(other))
}

fn AdSearch.try_bumping(edit self, next: Waiting, page: Int, rest: [Waiting]) -> Bool {
  bumped = @ads_to_bump(next.ad, page) else return false
  if next.reach == 0 {
    @needs_more_reach = true
    return false
  }

  before = @board.spread(page).map(near => (near, copy @assignment[near]))
  var waiting = List<Waiting>()
  for (near, ads) in before {
    for ad in ads {
      if bumped.has(ad) {
        waiting.push(Waiting { ad, bumped_from: near, reach: next.reach - 1 })
      }
    }

    @assignment[near].retain(ad => not bumped.has(ad))
  }

  @assignment[page].push(next.ad)
  waiting.sort_by(each => (@board.homes[each.ad].size, -@board.edition.ads[each.ad].area()))
  if @place_all(waiting + rest) { return true }
  for (near, ads) in before { @assignment[near] = ads }
  false
}

// Whether this ad may not bump, and has nowhere to go. Noticing that early saves trying every place
// for the ads that are ahead of it.
fn AdSearch.is_stranded(edit self, waiting: Waiting) -> Bool {
  if waiting.reach > 0 { return false }
  for page in @board.homes[waiting.ad] {
    if @has_room(waiting.ad, page) { return false }
  }

  @needs_more_reach = true
  true
}

// Puts all of these ads in the assignment, or returns false and leaves the assignment as it was.
fn AdSearch.place_all(edit self, waiting: [Waiting]) -> Bool {
  next = waiting.first() else return true
  rest = waiting[1..]
  if @effort > @max_effort { return false }
  for later in rest {
    if @is_stranded(later) { return false }
  }

  var pages = @board.preferred_pages(@assignment, next.ad), crowded = List<Int>()
  pages.sort_by(page => page != next.bumped_from)
  @effort += effort_per_ad + pages.size
  _ = @settled.add(next.ad)
  for page in pages {
    if @has_room(next.ad, page) {
      @assignment[page].push(next.ad)
      if @place_all(rest) { return true }
      _ = @assignment[page].pop()
    } else {
      crowded.push(page)
    }
  }

  for page in crowded {
    if @effort > @max_effort or (next.reach == 0 and @needs_more_reach) { break }
    if @try_bumping(next, page, rest) { return true }
  }

  _ = @settled.swap_remove(next.ad)
  false
}

// Whether the pages that a chain of bumps could reach have enough free area between them.
fn has_enough_area(board: Board, assignment: Assignment, ad: Int) -> Bool {
  needed = board.edition.ads[ad].area()
  if board.homes[ad].any(page => board.free_area(page, assignment[page]) >= needed) { return true }

  var reached = Set.of(board.homes[ad]), unvisited = copy board.homes[ad], free_area = 0
  while unvisited.pop() is some(page) {
    free_area += board.free_area(page, assignment[page])
    if free_area >= needed { return true }
    if reached.size == assignment.size { continue }
    for other in assignment[page] {
      for home in board.homes[other] {
        if reached.add(home) { unvisited.push(home) }
      }
    }
  }

  false
}

// Looks for an assignment that has this ad as well as every ad in `assignment`. A page with `loose`
// tied parts may then have ads that only stack once those are shifted.
pub fn make_room(
  board: Board,
  take assignment: Assignment,
  ad: Int,
  competitors: Competitors,
  max_effort: Int = effort_to_place,
  loose: Loose = Map(),
) -> Answer {
  // A part that moves may take less area, with less white space in it.
  if loose.is_empty() and not has_enough_area(board, assignment, ad) {
    return :missed(Miss { certainty: :certain, met_competitors: false })
  }

  var search = AdSearch { board, competitors, loose, assignment, max_effort }, reach = 0
  while not search.place_all([Waiting { ad, bumped_from: none, reach }]) {
    is_spent = search.effort > max_effort
    if is_spent or not search.needs_more_reach {
      certainty: Certainty = if search.is_exhaustive and not is_spent {
        :certain
      } else {
        :search_stopped
      }

      return :missed(Miss { certainty, met_competitors: search.met_competitors })
    }

    search.needs_more_reach = false
    reach += 1
  }

  :found(search.assignment)
}
