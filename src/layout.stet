// Turns an edition into its dummy.
import ./ad_placing { place_ads }
import ./drafts { add_stories, adding_below_loses_none }
import ./dummy { Dummy, same_ads_run }
import ./edition { Edition }
import ./ranking { only_adds_below }
import ./rules

pub fn lay_out(edition: Edition) -> Dummy {
  claim rules.nothing_overlaps(result)
  claim rules.stays_on_the_pages(edition, result)
  claim rules.ads_run_as_booked(edition, result)
  claim rules.competitors_are_apart(edition, result)
  claim rules.stories_run_in_full(edition, result)
  claim rules.stories_jump_rightly(result)
  claim rules.parts_are_blocks(result)
  claim rules.locked_ads_stay(edition, result)
  claim rules.locked_text_stays(edition, result)
  claim same_ads_run(place_ads(edition.without_stories()), result.ads)

  dummy = add_stories(edition, place_ads(edition.without_stories()))
  if not rules.keeps_the_rules(edition, dummy) { panic("the layout breaks one of its rules") }
  dummy
}

// Two editions that differ only in their stories run the same ads.
pub proof fn stories_have_no_say_in_the_ads(one: Edition, other: Edition) {
  require identical(one.without_stories(), other.without_stories())
  claim if lay_out(one) returns first and lay_out(other) returns second {
    same_ads_run(first.ads, second.ads)
  }
}

// A story that runs still runs when others are added below all the rest in rank. `rows` has each
// story's row once they've been added.
pub proof fn filler_is_safe_to_add(before: Edition, after: Edition, rows: [Int]) {
  require identical(before.without_stories(), after.without_stories())
  require only_adds_below(before.stories, after.stories, rows)
  claim if lay_out(before) returns first and lay_out(after) returns second {
    every row in 0..rows.size {
      if first.runs_story(row) { second.runs_story(rows[row]) }
    }
  }

  if lay_out(before) returns _ and lay_out(after) returns _ {
    adding_below_loses_none(before, after, rows, place_ads(before.without_stories()))
  }
}
