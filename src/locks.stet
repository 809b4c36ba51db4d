// What has gone to press, in an edition's own indexes.
import ./dummy { Part, Spot }
import ./geometry { Rect }
import ./packing { Piece }

pub data Locks {
  pages: Set<Int> = Set(),
  ads: Map<Int, Spot> = Map(),  // The ads on those pages.
  // All the parts of each story that has one on those pages, by the key of its slug.
  tied: Map<Text, List<Part>> = Map(),
}

pub fn Locks.parts_of(self, key: Str) -> [Part] { @tied.get(key) else panic("the story is tied") }

// Replaces a tied story's part on the same page as this one.
pub fn Locks.replace_part(edit self, key: Str, part: Part) {
  edit parts = @tied.get(key) else panic("the story is tied")
  for edit each in parts {
    if each.page == part.page { each = copy part }
  }
}

// Returns the last unlocked one of a tied story's parts, in the legs that it has, with the length
// that gives the story this `total`. Returns none if all of them are locked.
pub fn Locks.resized_part(self, parts: [Part], total: Int) -> Part? {
  last = try parts.last_where(part => not @pages.has(part.page))
  Part { ..last, length: last.length + total - parts.sum(part => part.length) }
}

pub fn Locks.pieces_on(self, page: Int) -> List<Piece> {
  @tied.filter_map((key, parts) => Piece {
    key,
    part: try parts.first_where(part => part.page == page),
  })
}

// The room that the tied parts take on a page.
pub fn Locks.tied_rects(self, page: Int) -> List<Rect> {
  var rects = List<Rect>()
  for _, parts in @tied {
    if parts.first_where(part => part.page == page) is some(part) { rects.append(part.rects()) }
  }

  rects
}

// Whether no tied part overlaps any of these.
pub fn Locks.leave_clear(self, page: Int, rects: [Rect]) -> Bool {
  not @tied_rects(page).any(tied => rects.any(rect => rect.overlaps(tied)))
}

// Returns the keys of the tied stories that this spot would overlap.
pub fn Locks.tied_under(self, spot: Spot) -> List<Text> {
  @tied.filter_map((key, parts) => {
    part = try parts.first_where(each => each.page == spot.page)
    if part.rects().any(rect => rect.overlaps(spot.rect)) { copy key } else { none }
  })
}
