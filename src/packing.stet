// Packs several stories' parts into one page's room, when all of them have to fit.
import ./dummy { Part }
import ./geometry { Rect }
import ./jumps { moved_into }
import ./news_hole { NewsHole }

// How many half-done packings the search goes on with. One part has 11 shapes in six columns.
const max_packings = 12

// A part, with the key of its story's slug.
pub data Piece { key: Text, part: Part }

pub fn rects_of(pieces: [Piece]) -> List<Rect> { pieces.flat_map(piece => piece.part.rects()) }

data Packing { hole: NewsHole, pieces: List<Piece> = [] }

fn Packing.adding(self, piece: Piece, legs: [Rect]) -> Packing {
  var next = copy self
  next.hole.fill(legs)
  next.pieces.push(Piece { ..piece, part: moved_into(piece.part, legs) })
  next
}

// Gives each piece in turn the shape that any story would get.
fn pack_neatly(hole: NewsHole, pieces: [Piece]) -> List<Piece>? {
  var packing = Packing { hole }
  for piece in pieces {
    if piece.part.need() > packing.hole.capacity { return none }
    packing = packing.adding(piece, packing.hole.shape(piece.part.need()))
  }

  packing.pieces
}

// Tries every shape for each piece in turn, and goes on with those that leave the most room.
fn pack_tightly(hole: NewsHole, pieces: [Piece]) -> List<Packing> {
  var packings: List<Packing> = [Packing { hole }]
  for piece in pieces {
    packings = packings.flat_map(packing => {
      packing.hole.shapes(piece.part.need()).map(legs => packing.adding(piece, legs))
    })

    packings.sort_by(packing => -packing.hole.capacity)
    packings.truncate(max_packings)
  }

  packings
}

// Returns the pieces in new legs that `is_allowed` accepts, or none if it finds no way.
pub fn pack(hole: NewsHole, pieces: [Piece], is_allowed: fn([Piece]) -> Bool) -> List<Piece>? {
  if pack_neatly(hole, pieces) is some(packed) and is_allowed(packed) { return packed }
  longest_first = pieces.sorted_by(piece => -piece.part.need())
  for order in [longest_first, longest_first.reversed()] {
    for packing in pack_tightly(hole, order) {
      if is_allowed(packing.pieces) { return packing.pieces }
    }
  }

  none
}
