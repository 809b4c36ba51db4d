// The searches' limits, which the last section of README.md gives.

// Making way for a story that's left out. These are for each story, so that one can't use up
// another's. The ads are lifted from up to 12 sets of pages, of these two kinds.
pub const max_single_pages_to_clear = 6
pub const max_larger_sets_to_clear = 6

// The other pages that each lifted ad is tried on, and how many times ads may bump others.
pub const max_inside_pages_per_ad = 6
pub const max_fronts_per_ad = 6
pub const max_bumps = 2

const tries_in_a_small_edition = 1000
const tries_in_a_large_edition = 80
const tries_times_size = 120_000

// `size` counts the pages and the stories that run. A larger edition has more stories to make way
// for, and each try takes longer.
pub fn max_tries(size: Int) -> Int {
  (tries_times_size / size).clamp(tries_in_a_large_edition, tries_in_a_small_edition)
}

// Moving one other story too, for a story that names a page. Each way lifts the ads from one page,
// or from none.
pub const max_stories_to_move = 24
pub const max_ways_per_story_to_move = 7

// Moving tied parts for an ad. A page that's tried counts once for each tied part on it, and the
// rest of the search's work comes out of the same allowance.
pub const max_tied_pages_per_ad = 100

expect max_tries(120) == 1000 and max_tries(121) == 991 and max_tries(2000) == 80
