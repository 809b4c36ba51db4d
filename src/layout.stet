// Turns an edition into its dummy.
import ./admitting { Groundwork, admit_ads }
import ./drafts { add_stories, adding_below_loses_none }
import ./dummy { Dummy, same_ads_run }
import ./edition { Edition, Story }
import ./ranking { only_adds_below }
import ./resizing { resize_tied }
import ./rules
import ./standby { add_standby }

// Places all that goes ahead of the other stories: the ads, and then the tied stories.
fn start_of(edition: Edition, tied: [Story]) -> Groundwork {
  admitted = admit_ads(edition)
  resize_tied(Edition { ..edition, locks: admitted.locks }, admitted.ads, tied)
}

// Lays out an edition whose ads are all firm. The searches never see the others, so those can't
// sway them.
fn lay_out_firm(edition: Edition) -> Dummy {
  claim if succeeds {
    same_ads_run(admit_ads(edition.without_stories()).ads, result.ads)
  }

  start = start_of(edition.without_stories(), edition.tied_stories())
  add_stories(Edition { ..edition, locks: start.locks }, start.ads)
}

// Fails with a Refusal if there's no room for a tied story's new length.
pub fn lay_out(edition: Edition) -> Dummy {
  claim if succeeds { rules.nothing_overlaps(result) }
  claim if succeeds { rules.stays_on_the_pages(edition, result) }
  claim if succeeds { rules.ads_run_as_booked(edition, result) }
  claim if succeeds { rules.competitors_are_apart(edition, result) }
  claim if succeeds { rules.stories_run_in_full(edition, result) }
  claim if succeeds { rules.stories_jump_rightly(result) }
  claim if succeeds { rules.parts_are_blocks(result) }
  claim if succeeds { rules.locked_ads_stay(edition, result) }
  claim if succeeds { rules.locked_text_stays(edition, result) }
  claim if edition.tied_stories().is_empty() { succeeds }

  dummy = add_standby(edition, lay_out_firm(edition.without_standby()))
  if not rules.keeps_the_rules(edition, dummy) { panic("the layout breaks one of its rules") }
  dummy
}

// Two editions that differ only in their stories run the same ordinary ads, and leave the others
// out for the same reasons.
pub proof fn stories_have_no_say_in_the_ads(one: Edition, other: Edition) {
  require identical(one.without_stories(), other.without_stories())
  claim if lay_out(one) returns first and lay_out(other) returns second {
    every ad in 0..one.ads.size {
      if not one.ads[ad].is_standby {
        if first.ads[ad] is :placed(_) {
          second.ads[ad] is :placed(_)
        } else {
          second.ads[ad] == first.ads[ad]
        }
      }
    }
  }

  if lay_out(one) returns first
      and lay_out(other) returns second
      and lay_out_firm(one.without_standby()) returns a
      and lay_out_firm(other.without_standby()) returns b {
    rows = one.firm_rows()
    prove rows == other.firm_rows()
    prove identical(
      one.without_standby().without_stories(),
      other.without_standby().without_stories(),
    )
    prove same_ads_run(a.ads, b.ads)
    prove every at, row in rows { first.ads[row] == a.ads[at].renumbered(rows) }
    prove every at, row in rows { second.ads[row] == b.ads[at].renumbered(rows) }
  }
}

// Two editions that differ only in the standby ads that wait for a hole, in whatever rows, have
// every story and every other ad in the same place, or leave it out of both.
pub proof fn standby_ads_move_nothing(one: Edition, other: Edition) {
  require identical(one.without_standby(), other.without_standby())
  claim if lay_out(one) returns first and lay_out(other) returns second {
    first.stories == second.stories and every at, row in one.firm_rows() {
      first.ads[row].spot() == second.ads[other.firm_rows()[at]].spot()
    }
  }
}

// A story that runs still runs when others are added below all the rest in rank. `rows` has each
// story's row once they've been added. None of those added is tied, or `before` would be refused.
pub proof fn filler_is_safe_to_add(before: Edition, after: Edition, rows: [Int]) {
  require identical(before.without_stories(), after.without_stories())
  require identical(before.tied_stories(), after.tied_stories())
  require only_adds_below(before.stories, after.stories, rows)
  claim if lay_out(before) returns first and lay_out(after) returns second {
    every row in 0..rows.size {
      if first.runs_story(row) { second.runs_story(rows[row]) }
    }
  }

  if lay_out(before) returns _
      and lay_out(after) returns _
      and start_of(
        before.without_standby().without_stories(),
        before.tied_stories(),
      ) returns start {
    adding_below_loses_none(
      Edition { ..before.without_standby(), locks: start.locks },
      Edition { ..after.without_standby(), locks: start.locks },
      rows,
      start.ads,
    )
  }
}
