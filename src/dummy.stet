// The finished layout of an edition.
import ./edition { Edition }
import ./geometry { Rect }
import ./measures { inch }

pub data Spot { page: Int, rect: Rect }

// A hundredth of an inch in one column of one page.
pub data Point { page: Int, column: Int, down: Int }

pub spec fn Point.is_in(self, page: Int, rect: Rect) -> Bool {
  @page == page and rect.covers(@column, @down)
}

pub spec fn spots_at(spots: [Spot], point: Point) -> Int {
  spots.count(spot => point.is_in(spot.page, spot.rect))
}

// Whether every arrangement was ruled out, or the search stopped at its limit.
pub type Certainty = certain | search_stopped

// Why an ad is left out. The numbers are indexes of ads.
pub type AdProblem =
  | no_such_page
  | only_open_pages
  | too_large
  | off_page
  | needs_locked_page
  | overlaps(List<Int>)
  | overlaps_tied(List<Text>)             // with the keys of those stories' slugs
  | conflict(List<Int>)                   // It can't be kept apart from these competitors.
  | forces_together(Int, Int, Certainty)  // It only fits if competitors meet, as these two would.
  | no_room(Certainty)
  | no_free_space  // It's a standby ad, and no hole is large enough.

pub type AdOutcome = placed(Spot) | left_out(AdProblem)

pub fn AdOutcome.spot(self) -> Spot? {
  if self is :placed(spot) { spot } else { none }
}

// Returns the outcome as it's given in a longer list of ads, where `rows` has each ad's index.
pub fn AdOutcome.renumbered(self, rows: [Int]) -> AdOutcome {
  :left_out(problem) = self else return self
  :left_out(match problem {
    :overlaps(ads) => :overlaps(ads.map(ad => rows[ad]))
    :conflict(ads) => :conflict(ads.map(ad => rows[ad]))
    :forces_together(one, other, certainty) => :forces_together(rows[one], rows[other], certainty)
    else => problem
  })
}

pub fn ads_on(ads: [AdOutcome], page: Int) -> List<Int> {
  List.filled_by(ads.size, ad => ad).filter(ad => ads[ad].spot()?.page == page)
}

spec fn AdOutcome.uses(self, point: Point) -> Int {
  if self is :placed(spot) and point.is_in(spot.page, spot.rect) { 1 } else { 0 }
}

// The ads that run may have moved, and the others are left out for the same reasons.
pub spec fn same_ads_run(before: [AdOutcome], after: [AdOutcome]) -> Bool {
  after.size == before.size and every ad in 0..before.size {
    if before[ad] is :placed(_) { after[ad] is :placed(_) } else { after[ad] == before[ad] }
  }
}

pub const jump_line_depth = inch / 4

// `page` is the page that the line names, and not the one that it's on.
pub data JumpLine { page: Int, rect: Rect }

// What runs of a story on one page. `length` is how much of the story that is, and `legs` hold it.
pub data Part {
  page: Int,
  legs: List<Rect>,
  length: Int,
  from: JumpLine? = none,
  to: JumpLine? = none,
}

pub fn Part.rects(self) -> List<Rect> { @legs + [@from, @to].filter_map(line => line?.rect) }

// The column depth that the part needs, for its text and its jump lines.
pub fn Part.need(self) -> Int {
  @length + [@from, @to].count(line => line is not none) * jump_line_depth
}

// How many of the part's legs and jump lines take up this point.
spec fn Part.uses(self, point: Point) -> Int {
  @legs.count(leg => point.is_in(@page, leg))
    + (if @from is some(line) and point.is_in(@page, line.rect) { 1 } else { 0 })
    + (if @to is some(line) and point.is_in(@page, line.rect) { 1 } else { 0 })
}

fn Part.spots(self) -> List<Spot> {
  claim every point: Point { spots_at(result, point) == @uses(point) }

  @rects().map(rect => Spot { page: @page, rect })
}

pub type StoryProblem =
  | no_such_page
  | needs_locked_page
  | no_room(Int)  // with the most of it that there was room for

pub type StoryOutcome = placed(List<Part>) | left_out(StoryProblem)

pub fn StoryOutcome.parts(self) -> [Part] {
  if self is :placed(parts) { parts } else { [] }
}

spec fn StoryOutcome.uses(self, point: Point) -> Int {
  if self is :placed(parts) { parts.sum(part => part.uses(point)) } else { 0 }
}

fn StoryOutcome.spots(self) -> List<Spot> {
  claim every point: Point { spots_at(result, point) == @uses(point) }

  var spots = List<Spot>()
  for at, part in @parts() {
    invariant every point: Point {
      spots_at(spots, point) == @parts()[..at].sum(done => done.uses(point))
    }

    spots.append(part.spots())
  }

  spots
}

// Has an outcome for each of the edition's ads and stories, at the same index.
pub data Dummy { ads: List<AdOutcome>, stories: List<StoryOutcome> }

pub spec fn Dummy.runs_story(self, row: Int) -> Bool { @stories.get(row) is some(:placed(_)) }

// Whether every story and ordinary ad runs.
pub fn Dummy.is_complete(self, edition: Edition) -> Bool {
  for index, ad in edition.ads {
    if not ad.is_standby and @ads[index] is :left_out(_) { return false }
  }

  @stories.all(outcome => outcome is :placed(_))
}

// How many ads, legs and jump lines take up this point.
pub spec fn Dummy.uses(self, point: Point) -> Int {
  @ads.sum(ad => ad.uses(point)) + @stories.sum(story => story.uses(point))
}

// Everything that takes up room in the edition.
pub fn Dummy.spots(self) -> List<Spot> {
  claim every point: Point { spots_at(result, point) == @uses(point) }

  var spots = List<Spot>()
  for at, outcome in @ads {
    invariant every point: Point {
      spots_at(spots, point) == @ads[..at].sum(ad => ad.uses(point))
    }

    if outcome is :placed(spot) { spots.push(spot) }
  }

  for at, outcome in @stories {
    invariant every point: Point {
      spots_at(spots, point)
        == @ads.sum(ad => ad.uses(point)) + @stories[..at].sum(story => story.uses(point))
    }

    spots.append(outcome.spots())
  }

  spots
}
