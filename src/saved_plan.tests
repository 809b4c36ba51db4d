import ./layout { lay_out }
import ./samples { edition_of, random_edition }

test "a plan reads back as it was saved, with either kind of line ending" (seed: u32) {
  edition = random_edition(seed)
  plan = SavedPlan.new(edition, lay_out(edition))
  expect decode(encode(plan)) == plan
  expect decode(encode(plan).replace("\n", "\r\n")) == plan
}

test "a plan that's cut short, or has any byte changed, is damaged" {
  edition = edition_of("News,A1-A3,1,10,,", ["1,Ace,cars,1,4,,,,"], ["flood,16,1,,A1,"])
  saved = encode(SavedPlan.new(edition, lay_out(edition))).into_bytes()
  for at in 0..saved.size - 1 {
    var changed = copy saved
    changed[at] ^= 1
    expect decode(changed) is none and decode(saved[..at]) is none
  }
}
