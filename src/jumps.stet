// Divides a story among its pages, and links the parts with jump lines.
import ./dummy { JumpLine, Part, jump_line_depth }
import ./geometry { Rect }
import ./rules { jump_lines_are_right }

// Gives each part as much as its room holds, but keeps back the least for each part after it.
pub fn divide(length: Int, rooms: [Int], least: [Int]) -> List<Int> {
  require least.size == rooms.size and every i in 0..rooms.size { 0 < least[i] <= rooms[i] }
  require least.sum() <= length <= rooms.sum()
  claim result.sum() == length
  claim result.size == rooms.size and every i in 0..rooms.size { least[i] <= result[i] <= rooms[i] }

  var shares = List<Int>(), rest = length
  for at, room in rooms {
    invariant shares.size == at and shares.sum() + rest == length
    invariant least[at..].sum() <= rest <= rooms[at..].sum()

    share = min(room, rest - least[at + 1..].sum())
    shares.push(share)
    rest -= share
  }

  shares
}

// The depth that the jump lines take in part `at` of a story that has `count` parts.
pub fn depth_of_jump_lines(at: Int, count: Int) -> Int {
  (if at > 0 { jump_line_depth } else { 0 }) + (if at < count - 1 { jump_line_depth } else { 0 })
}

// Takes the line's room from the top of the first leg.
fn continue_from(edit part: Part, page: Int) {
  edit leg = part.legs[0]
  part.from = JumpLine { page, rect: Rect { ..leg, bottom: leg.top + jump_line_depth } }
  leg.top += jump_line_depth
}

// Takes the line's room from the foot of the last leg.
fn continue_on(edit part: Part, page: Int) {
  edit leg = part.legs[part.legs.size - 1]
  part.to = JumpLine { page, rect: Rect { ..leg, top: leg.bottom - jump_line_depth } }
  leg.bottom -= jump_line_depth
}

// Adds the jump lines to a story's parts, whose legs include the room for them.
pub fn link(parts: [Part]) -> List<Part> {
  claim jump_lines_are_right(result)
  claim result.size == parts.size and every i in 0..parts.size {
    result[i].page == parts[i].page and result[i].length == parts[i].length
  }

  var linked = List<Part>()
  for at, plain in parts {
    var part = Part { ..plain, from: none, to: none }
    if at > 0 { continue_from(edit part, parts[at - 1].page) }
    if at < parts.size - 1 { continue_on(edit part, parts[at + 1].page) }
    linked.push(part)
  }

  linked
}

// Returns the part in other legs on its page, which include the room for its jump lines.
pub fn moved_into(part: Part, legs: [Rect]) -> Part {
  var moved = Part { page: part.page, legs, length: part.length }
  if part.from is some(line) { continue_from(edit moved, line.page) }
  if part.to is some(line) { continue_on(edit moved, line.page) }
  moved
}

expect divide(20, [12, 30], [3, 3]) == [12, 8]
expect divide(13, [12, 30], [3, 3]) == [10, 3]
expect divide(13, [1, 30, 9], [1, 3, 3]) == [1, 9, 3]

test "a middle part gives up room for both jump lines" {
  parts = link([0, 3, 4].map(page => Part { page, legs: [Rect.at(0, 0, 1, 400)], length: 350 }))
  expect parts[1].from == JumpLine { page: 0, rect: Rect.at(0, 0, 1, 25) }
  expect parts[1].legs == [Rect.at(0, 25, 1, 350)]
  expect parts[1].to == JumpLine { page: 4, rect: Rect.at(0, 375, 1, 25) }
}
