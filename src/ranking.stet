// Puts the stories in order of rank.
import ./edition { Story }

// Stories rank by priority, and then by row.
pub spec fn outranks(stories: [Story], row: Int, other_row: Int) -> Bool {
  stories.get(row) is some(story)
    and stories.get(other_row) is some(other)
    and (story.priority < other.priority or (story.priority == other.priority and row < other_row))
}

pub spec fn is_ranking(stories: [Story], order: [Int]) -> Bool {
  order.size == stories.size
    and (every row in order { 0 <= row < stories.size })
    and (every row in 0..stories.size { order.has(row) })
    and every lower in 0..order.size {
      every higher in 0..lower { outranks(stories, order[higher], order[lower]) }
    }
}

// Returns the stories' rows, from the highest rank to the lowest.
pub fn ranking(stories: [Story]) -> List<Int> {
  claim is_ranking(stories, result)

  List.filled_by(stories.size, row => row).sorted_by(row => (stories[row].priority, row))
}

pub fn in_order(stories: [Story], order: [Int]) -> List<Story> {
  claim result.size == order.size
    and every rank in 0..order.size { stories.get(order[rank]) == result[rank] }

  order.map(row => stories[row])
}

// `after` has the stories of `before` in the same order, at `rows`. Any others that it has, in
// whichever rows, rank below all of those.
pub spec fn only_adds_below(before: [Story], after: [Story], rows: [Int]) -> Bool {
  rows.size == before.size
    and (every i in 0..rows.size { after.get(rows[i]) == before[i] })
    and (every j in 0..rows.size {
      every i in 0..j { rows[i] < rows[j] }
    })
    and every added in 0..after.size {
      rows.has(added) or every row in rows { outranks(after, row, added) }
    }
}

// The usual case meets that definition: a last row that ties with the lowest, or is lower still.
pub proof fn last_row_is_added_below(stories: [Story], filler: Story) {
  require every story in stories { story.priority <= filler.priority }
  claim only_adds_below(stories, stories + [filler], range_list(0, stories.size))
}

// Adding stories below the others leaves the first `count` ranks with the stories that had them.
pub proof fn ranks_are_kept(
  before: [Story],
  after: [Story],
  rows: [Int],
  short: [Int],
  long: [Int],
  count: Int,
) {
  require only_adds_below(before, after, rows), is_ranking(before, short), is_ranking(after, long)
  require 0 <= count <= short.size
  decreases count
  claim count <= long.size and every rank in 0..count { long[rank] == rows[short[rank]] }

  if count == 0 { return }
  rank = count - 1
  ranks_are_kept(before, after, rows, short, long, rank)

  // The story that had this rank has some rank still. It can't be higher, since those are taken, or
  // lower, since only the same stories outrank it.
  prove long.has(rows[short[rank]])
}
