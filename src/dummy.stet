// The finished plan of an edition.
import ./geometry { Rect }
import ./measures { inch }

pub data Spot { page: Int, rect: Rect }

// Whether every arrangement was ruled out, or the search stopped at its limit.
pub type Certainty = certain | search_stopped

// Why an ad is left out. The numbers are indexes of ads.
pub type AdProblem =
  | no_such_page
  | only_open_pages
  | too_large
  | off_page
  | overlaps(List<Int>)
  | conflict(List<Int>)                   // It can't be kept apart from these competitors.
  | forces_together(Int, Int, Certainty)  // It only fits if competitors meet, as these two would.
  | no_room(Certainty)

pub type AdOutcome = placed(Spot) | left_out(AdProblem)

pub fn AdOutcome.spot(self) -> Spot? {
  if self is :placed(spot) { spot } else { none }
}

pub const jump_line_depth = inch / 4

// `page` is the page that the line names, and not the one that it's on.
pub data JumpLine { page: Int, rect: Rect }

// What runs of a story on one page. `length` is how much of the story that is, and `legs` hold it.
pub data Part {
  page: Int,
  legs: List<Rect>,
  length: Int,
  from: JumpLine? = none,
  to: JumpLine? = none,
}

pub fn Part.rects(self) -> List<Rect> { @legs + [@from, @to].filter_map(line => line?.rect) }

pub fn Part.spots(self) -> List<Spot> { @rects().map(rect => Spot { page: @page, rect }) }

pub type StoryProblem =
  | no_such_page
  | no_room(Int)  // with the most of it that there was room for

pub type StoryOutcome = placed(List<Part>) | left_out(StoryProblem)

pub fn StoryOutcome.parts(self) -> [Part] {
  if self is :placed(parts) { parts } else { [] }
}

// Has an outcome for each of the edition's ads and stories, at the same index.
pub data Dummy { ads: List<AdOutcome>, stories: List<StoryOutcome> }

pub fn Dummy.is_complete(self) -> Bool {
  @ads.all(outcome => outcome is :placed(_)) and @stories.all(outcome => outcome is :placed(_))
}

// Everything that takes up room in the edition.
pub fn Dummy.spots(self) -> List<Spot> {
  @ads.filter_map(outcome => outcome.spot())
    + @stories.flat_map(outcome => outcome.parts().flat_map(part => part.spots()))
}
