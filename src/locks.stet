// What has gone to press, in an edition's own indexes.
import ./dummy { Part, Spot }

pub data Locks {
  pages: Set<Int> = Set(),
  ads: Map<Int, Spot> = Map(),  // The ads on those pages.
  // All the parts of each story that has one on those pages, by the key of its slug.
  tied: Map<Text, List<Part>> = Map(),
}

// Returns the last unlocked one of a tied story's parts, in the legs that it has, with the length
// that gives the story this `total`. Returns none if all of them are locked.
pub fn Locks.resized_part(self, parts: [Part], total: Int) -> Part? {
  last = try parts.last_where(part => not @pages.has(part.page))
  Part { ..last, length: last.length + total - parts.sum(part => part.length) }
}
