// Finds the bookings to blame when competitors can't be kept apart.
import ./board { Board, Assignment }

// A spread goes by the index of its first page.
fn spreads_of(board: Board, ad: Int) -> Set<Int> {
  Set.of(board.homes[ad].map(page => board.spread(page)[0]))
}

fn need_separate_spreads(board: Board, a: Int, b: Int) -> Bool {
  board.edition.ads[a].competes_with(board.edition.ads[b])
    or not spreads_of(board, a).has_any(spreads_of(board, b))
}

// Looks for ads in the assignment that, with this one, each need a spread of their own and have too
// few between them. No search could then place it, and one would take very long to find that out.
// Returns those of them that compete with it.
pub fn competitors_crowding_out(board: Board, assignment: Assignment, ad: Int) -> List<Int>? {
  category = try board.edition.ads[ad].category
  var crowd: List<Int> = [ad], visited = Set<Int>(), next = 0

  // Each new spread adds one ad, so the crowd always has one more ad than it has spreads.
  while next < crowd.size {
    for page in board.homes[crowd[next]] {
      spread = board.spread(page)
      if not visited.add(spread[0]) { continue }
      holders = spread.flat_map(near => assignment[near]).filter(other => {
        board.edition.ads[other].category?.key == category.key
          and crowd.all(member => need_separate_spreads(board, member, other))
      })

      holder = try holders.min_by(other => board.homes[other].size)
      crowd.push(holder)
    }

    next += 1
  }

  board.competitors_among(crowd, ad)
}

// Returns two competitors that share a spread in this assignment, if any do.
pub fn competitors_together(board: Board, assignment: Assignment) -> (Int, Int)? {
  for page, ads in assignment {
    for ad in ads {
      if board.competitors_near(assignment, ad, page).first() is some(other) { return (ad, other) }
    }
  }

  none
}
