// Adds the stories to the edition one at a time, in order of rank.
//
// Making way for a story that names a page can cost any other story its place, and only trying it
// shows whether it does. So there are several drafts, and one takes over only if it runs every
// story that was running. No step may see the stories still to come. Then adding stories below the
// others only adds steps, and no step loses a story. proofs/drafts.stet proves that.
part proofs/drafts

import ./ad_placing { place_again }
import ./board { Board }
import ./clearing { clear_way }
import ./dummy { AdOutcome, Dummy, StoryOutcome, same_ads_run }
import ./edition { Edition, Story }
import ./ranking { in_order, only_adds_below, ranking, ranks_are_kept }
import ./story_flow { Draft }

type Desk {
  edition: read Edition,
  board: Board,
  stories: List<Story> = [],  // Those that have been added, in order of rank.
  drafts: List<Draft>,        // Of two that run the same stories, the earlier is preferred.
  chosen: Int = 0,
}

spec fn all_run(drafts: [Draft], ads: [AdOutcome]) -> Bool {
  every draft in drafts { same_ads_run(ads, draft.ads) }
}

spec fn still_run(before: [StoryOutcome], after: [StoryOutcome]) -> Bool {
  every rank in 0..before.size {
    if before[rank] is :placed(_) { rank < after.size and after[rank] is :placed(_) }
  }
}

// Whether a story runs that didn't before, or that's been added since.
spec fn one_comes_in(before: [StoryOutcome], after: [StoryOutcome]) -> Bool {
  any rank in 0..after.size {
    after[rank] is :placed(_) and (rank >= before.size or before[rank] is :left_out(_))
  }
}

spec fn nothing_moves(before: Draft, after: Draft) -> Bool {
  after.ads == before.ads and before.stories.is_prefix_of(after.stories)
}

fn loses_none(before: [StoryOutcome], after: [StoryOutcome]) -> Bool {
  claim result == still_run(before, after)

  for rank, outcome in before {
    if outcome is :placed(_) and after[rank] is :left_out(_) { return false }
  }

  true
}

// Of the drafts that lose none of the current one's stories, returns the one that gains those of
// highest rank.
fn choose(drafts: [Draft], current: Int) -> Int {
  require 0 <= current < drafts.size
  claim 0 <= result < drafts.size and still_run(drafts[current].stories, drafts[result].stories)

  runs = drafts.map(draft => draft.runs())
  var best = current
  for at, rival in reverse drafts {
    if runs[at] >= runs[best] and loses_none(drafts[current].stories, rival.stories) { best = at }
  }

  best
}

// Starts again from empty pages, so that the ads and the stories can leave room for the latest.
fn Desk.fresh_drafts(self) -> List<Draft> {
  require 0 <= @chosen < @drafts.size
  claim all_run(result, @drafts[@chosen].ads)

  current = @drafts[@chosen]
  wanted = @edition.lengths_wanted_by(@stories)
  ads = place_again(@board.leaning_from(wanted), current.ads) else current.ads
  var considerate = Draft.new(@edition, ads), strict = copy considerate
  considerate.add_looking_ahead(@edition, @stories)
  for story in @stories { strict.add(@edition, story) }
  [considerate, strict]
}

fn Desk.add(edit self, story: Story) {
  require 0 <= @chosen < @drafts.size
  claim 0 <= @chosen < @drafts.size
    and still_run((old self).drafts[old @chosen].stories, @drafts[@chosen].stories)
  claim one_comes_in((old self).drafts[old @chosen].stories, @drafts[@chosen].stories)
    or nothing_moves((old self).drafts[old @chosen], @drafts[@chosen])
  claim every ads: List<AdOutcome> {
    if all_run(old @drafts, ads) { all_run(@drafts, ads) }
  }

  @stories.push(story)
  if story.target.page is none {
    for edit draft in @drafts { draft.add(@edition, story) }
  } else {
    var drafts = @fresh_drafts(), current = @drafts.remove(@chosen)
    current.add(@edition, story)
    drafts.push(current)
    @chosen = drafts.size - 1
    @drafts = drafts
  }

  @chosen = choose(@drafts, @chosen)
  if @drafts[@chosen].stories.last() is some(:left_out(_))
      and @edition.page_named_by(story) is some(page)
      and clear_way(@board, @drafts[@chosen], @stories, page) is some(draft) {
    @drafts.push(draft)
    @chosen = choose(@drafts, @chosen)
  }
}

// Adds the queue's stories from first to last, and returns the draft that's chosen at the end.
fn draft_of(edition: Edition, ads: [AdOutcome], queue: [Story]) -> Draft {
  claim same_ads_run(ads, result.ads)

  var desk = Desk { edition, board: Board.new(edition), drafts: [Draft.new(edition, ads)] }
  for story in queue {
    invariant 0 <= desk.chosen < desk.drafts.size and all_run(desk.drafts, ads)

    desk.add(story)
  }

  desk.drafts[desk.chosen]
}

// Puts outcomes that are in order of rank back in the stories' own order.
fn by_row(ranked: [StoryOutcome], order: [Int]) -> List<StoryOutcome> {
  require ranked.size == order.size
  proved require every j in 0..order.size {
    every i in 0..j { order[i] != order[j] }
  }

  claim every rank in 0..order.size { result.get(order[rank]) == ranked[rank] }

  var outcomes = copy ranked
  for rank, row in order { outcomes[row] = ranked[rank] }

  outcomes
}

// Fits the stories around these ads, which may move.
pub fn add_stories(edition: Edition, ads: [AdOutcome]) -> Dummy {
  claim same_ads_run(ads, result.ads)

  order = ranking(edition.stories)
  draft = draft_of(edition.without_stories(), ads, in_order(edition.stories, order))
  Dummy { ads: draft.ads, stories: by_row(draft.stories, order) }
}
