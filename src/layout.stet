// Turns an edition into its dummy.
import ./ad_placing { lean_ads, place_ads }
import ./dummy { Dummy }
import ./edition { Edition }
import ./rules
import ./story_flow { flow_stories }

pub fn lay_out(edition: Edition) -> Dummy {
  claim rules.nothing_overlaps(result.spots())
  claim every spot in result.spots() { rules.is_on_a_page(edition, spot) }
  claim rules.ads_run_as_booked(edition, result)
  claim rules.competitors_are_apart(edition, result)
  claim rules.stories_run_in_full(edition, result)
  claim rules.stories_jump_rightly(result)

  placed = place_ads(edition)
  ads = lean_ads(edition, placed, edition.stories) else placed
  dummy = Dummy { ads, stories: flow_stories(edition, ads.filter_map(outcome => outcome.spot())) }
  if not rules.keeps_the_rules(edition, dummy) { panic("the layout breaks one of its rules") }
  dummy
}
