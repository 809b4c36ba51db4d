// Turns an edition into its dummy.
import ./ad_placing { place_ads }
import ./drafts { add_stories }
import ./dummy { Dummy }
import ./edition { Edition }
import ./rules

pub fn lay_out(edition: Edition) -> Dummy {
  claim rules.nothing_overlaps(result)
  claim rules.stays_on_the_pages(edition, result)
  claim rules.ads_run_as_booked(edition, result)
  claim rules.competitors_are_apart(edition, result)
  claim rules.stories_run_in_full(edition, result)
  claim rules.stories_jump_rightly(result)
  claim rules.parts_are_blocks(result)

  dummy = add_stories(edition, place_ads(edition))
  if not rules.keeps_the_rules(edition, dummy) { panic("the layout breaks one of its rules") }
  dummy
}
