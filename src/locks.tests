// Late stories go around the locked pages and the tied parts.
import ./ad_placing { place_ads }
import ./layout { lay_out }
import ./results { results_of, running_stories }
import ./samples {
  contested_edition, jumping_edition, narrow_edition, partly_locked, random_edition, with_late,
}

test "a story doesn't start in a locked page's free space, or jump into it" {
  expect results_of(with_late("A2", stories: ["mayor,2,1,,A2,", "fire,5,1,,,"]))
    == "ad A2, flood A1 A4, mayor needs_locked_page, fire A3"
  expect results_of(with_late("A1,A4", stories: ["fire,12,1,,A3,"]))
    == "ad A2, flood A1 A3, fire no_room(350)"
}

test "a tied part doesn't make way for a higher story, though an ad still does" {
  expect results_of(with_late("A1", stories: ["fire,5,1,,A3,"]))
    == "ad A2, flood A1 A3, fire no_room(350)"
  expect results_of(with_late("A1", stories: ["fire,13,1,,A2,", "mayor,6,2,,A4,"]))
    == "ad A4, flood A1 A3, fire A2 A3, mayor A4"
}

test "a tied part keeps its place whatever comes late, unless moving it lets an ad in" (seed: u32) {
  for whole in [
    random_edition(seed),
    contested_edition(seed),
    narrow_edition(seed),
    jumping_edition(seed),
  ] {
    edition = partly_locked(whole, seed)
    dummy = lay_out(edition)
    var lets_one_in = false
    for ad, unshifted in place_ads(edition) {
      expect unshifted is :left_out(_) or dummy.ads[ad] is :placed(_)
      if unshifted is :left_out(_) and dummy.ads[ad] is :placed(_) { lets_one_in = true }
    }

    running = running_stories(edition, dummy)
    for slug, parts in edition.locks.tied {
      now = running.get(slug) else panic("a tied story runs")
      expect now == parts or lets_one_in
      expect now.map(part => (part.page, part.length))
        == parts.map(part => (part.page, part.length))
    }
  }
}
