// Compares two runs, to show that adding stories below the others loses none that ran.
part of drafts

proof fn longer_queue_loses_none(
  edition: Edition,
  ads: [AdOutcome],
  short: [Story],
  long: [Story],
) {
  require short.is_prefix_of(long)
  require draft_of(edition, ads, short) returns _ and draft_of(edition, ads, long) returns _
  claim still_run(draft_of(edition, ads, short).stories, draft_of(edition, ads, long).stories)

  // No step looks ahead, so the two runs are the same until the short queue ends.
  prove every n in 0..short.size + 1 {
    identical(
      draft_of.given(edition, ads, short).after(n).desk,
      draft_of.given(edition, ads, long).after(n).desk,
    )
  }

  // From there on, no step loses a story.
  prove every n in short.size..long.size + 1 {
    still_run(
      draft_of.given(edition, ads, long).after(short.size).desk.current().stories,
      draft_of.given(edition, ads, long).after(n).desk.current().stories,
    )
  }
}

pub proof fn adding_below_loses_none(
  before: Edition,
  after: Edition,
  rows: [Int],
  ads: [AdOutcome],
) {
  require identical(before.without_stories(), after.without_stories())
  require only_adds_below(before.stories, after.stories, rows)
  claim if add_stories(before, ads) returns first and add_stories(after, ads) returns second {
    every row in 0..rows.size {
      if first.runs_story(row) { second.runs_story(rows[row]) }
    }
  }

  if add_stories(before, ads) returns first and add_stories(after, ads) returns second {
    short = ranking(before.stories)
    long = ranking(after.stories)
    ranks_are_kept(before.stories, after.stories, rows, short, long, short.size)
    longer_queue_loses_none(
      before.without_stories(),
      ads,
      in_order(before.stories, short),
      in_order(after.stories, long),
    )
    prove every rank in 0..short.size {
      if first.runs_story(short[rank]) { second.runs_story(long[rank]) }
    }
  }
}
