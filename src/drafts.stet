// Adds the stories to the edition one at a time, in order of rank.
//
// Making way for a story can cost any other story its place, and only trying it shows whether it
// does. So there are several drafts, and one takes over only if it runs every story that was
// running, and at least one more. No step may see the stories still to come. Then adding stories
// below the others only adds steps, and no step loses a story. proofs/drafts.stet proves that.
part proofs/drafts

import ./ad_placing { ads_with_a_choice_of, moved_as_planned, place_again }
import ./board { Board }
import ./clearing { clear_way }
import ./dummy { AdOutcome, Dummy, StoryOutcome, same_ads_run }
import ./edition { Edition, Name, Story }
import ./ranking { in_order, only_adds_below, ranking, ranks_are_kept }
import ./story_flow { Draft, length_within }
import ./vacating { vacate }

type Desk {
  edition: read Edition,
  board: Board,
  stories: List<Story> = [],  // Those that have been added, in order of rank.
  drafts: List<Draft>,        // Of two that run the same stories, the earlier is preferred.
  chosen: Int = 0,
  // The saved plan's own layout of the stories so far, until one runs that it has no place for.
  replay: Draft?,
  has_fallen_back: Bool = false,
}

spec fn all_run(drafts: [Draft], ads: [AdOutcome]) -> Bool {
  every draft in drafts { same_ads_run(ads, draft.ads) }
}

spec fn Desk.all_drafts_run(self, ads: [AdOutcome]) -> Bool {
  all_run(@drafts, ads) and (if @replay is some(draft) { same_ads_run(ads, draft.ads) })
}

spec fn still_run(before: [StoryOutcome], after: [StoryOutcome]) -> Bool {
  every rank in 0..before.size {
    if before[rank] is :placed(_) { rank < after.size and after[rank] is :placed(_) }
  }
}

// Whether a story runs that didn't before, or that's been added since.
spec fn one_comes_in(before: [StoryOutcome], after: [StoryOutcome]) -> Bool {
  any rank in 0..after.size {
    after[rank] is :placed(_) and (rank >= before.size or before[rank] is :left_out(_))
  }
}

spec fn nothing_moves(before: Draft, after: Draft) -> Bool {
  after.ads == before.ads and before.stories.is_prefix_of(after.stories)
}

fn loses_none(before: [StoryOutcome], after: [StoryOutcome]) -> Bool {
  claim result == still_run(before, after)

  for rank, outcome in before {
    if outcome is :placed(_) and after[rank] is :left_out(_) { return false }
  }

  true
}

fn brings_one_in(before: [StoryOutcome], after: [StoryOutcome]) -> Bool {
  claim result == one_comes_in(before, after)

  for rank, outcome in after {
    if outcome is :placed(_) and before.get(rank) is not some(:placed(_)) { return true }
  }

  false
}

// `before` has the outcomes from before the latest story was added.
fn may_take_over(rival: Draft, current: Draft, before: [StoryOutcome]) -> Bool {
  loses_none(current.stories, rival.stories) and brings_one_in(before, rival.stories)
}

// Of the current draft and those that may take over, returns the one that runs the stories of
// highest rank.
fn choose(drafts: [Draft], current: Int, before: [StoryOutcome]) -> Int {
  require 0 <= current < drafts.size
  claim 0 <= result < drafts.size and still_run(drafts[current].stories, drafts[result].stories)
  claim result == current or one_comes_in(before, drafts[result].stories)

  runs = drafts.map(draft => draft.runs())
  var best = current
  for at, rival in reverse drafts {
    if runs[at] >= runs[best] and may_take_over(rival, drafts[current], before) { best = at }
  }

  best
}

// The stories to leave room for: the latest, and those that run on a page that they name.
fn Desk.expected(self) -> List<Story> {
  var expected = List<Story>()
  for rank, story in @stories {
    is_running = @drafts[@chosen].stories[rank] is :placed(_)
    if rank == @stories.size - 1 or (is_running and story.target.page is not none) {
      expected.push(story)
    }
  }

  expected
}

// Starts the stories again, so that they and the ads can leave room for the latest, which names
// this page. Placing an ad can be slow, so only those that could be in its way are lifted.
fn Desk.fresh_drafts(self, page: Int) -> List<Draft> {
  require 0 <= @chosen < @drafts.size
  claim all_run(result, @drafts[@chosen].ads)

  current = @drafts[@chosen]
  expected = @expected()
  wanted = @edition.lengths_wanted_by(expected)
  lifted = ads_with_a_choice_of(@board, current.ads, page)
  ads = place_again(@board.leaning_from(wanted), current.ads, lifted) else current.ads
  var considerate = Draft.new(@edition, ads), strict = copy considerate
  considerate.add_looking_ahead(@edition, @stories, expected)
  for story in @stories { strict.add(@edition, story) }
  [considerate, strict]
}

// Whether the rival runs the latest story, and has less of some higher story in its section.
fn frees_section(rival: Draft, current: Draft, edition: Edition, section: Name) -> Bool {
  if rival.stories.last() is some(:left_out(_)) { return false }
  for rank, outcome in current.stories {
    had = length_within(section, edition, outcome.parts())
    if length_within(section, edition, rival.stories[rank].parts()) < had { return true }
  }

  false
}

fn Desk.add(edit self, story: Story) {
  require 0 <= @chosen < @drafts.size
  claim 0 <= @chosen < @drafts.size
    and still_run((old self).drafts[old @chosen].stories, @drafts[@chosen].stories)
  claim one_comes_in((old self).drafts[old @chosen].stories, @drafts[@chosen].stories)
    or nothing_moves((old self).drafts[old @chosen], @drafts[@chosen])
  claim every ads: List<AdOutcome> {
    if all_run(old @drafts, ads) { all_run(@drafts, ads) }
  }

  before = @drafts[@chosen].stories
  named_page = @edition.page_named_by(story)
  @stories.push(story)
  for edit draft in @drafts { draft.add(@edition, story) }

  if named_page is some(page) {
    // A draft that made way in vain is dropped, or a later story could still have it chosen.
    var fresh = @fresh_drafts(page)
    fresh.retain(draft => may_take_over(draft, @drafts[@chosen], before))
    if not fresh.is_empty() {
      fresh.push(@drafts.remove(@chosen))
      @chosen = fresh.size - 1
      @drafts = fresh
    }
  } else if story.target.section is some(section)
      and @drafts[@chosen].stories.last() is some(:left_out(_)) {
    // Stories don't make way for one that names only a section, now or when a later one is added.
    current = @drafts.remove(@chosen)
    @drafts.retain(rival => not frees_section(rival, current, @edition, section))
    @drafts.insert(0, current)
    @chosen = 0
  }

  @chosen = choose(@drafts, @chosen, before)
  if @drafts[@chosen].stories.last() is some(:left_out(_))
      and named_page is some(page)
      and clear_way(@board, @drafts[@chosen], @stories, page) is some(draft) {
    @drafts.push(draft)
    @chosen = choose(@drafts, @chosen, before)
  }

  // No other draft could take over from this one, since each lacks a story that it runs.
  if @drafts[@chosen].stories.last() is some(:left_out(:no_room(_)))
      and vacate(@board, @drafts[@chosen], @stories) is some(draft)
      and may_take_over(draft, @drafts[@chosen], before) {
    @drafts = [draft]
    @chosen = 0
  }
}

// Returns a draft with no stories yet, in which these ads are where the saved plan has them.
fn replay_of(edition: Edition, ads: [AdOutcome]) -> Draft? {
  claim if result is some(draft) { same_ads_run(ads, draft.ads) }

  Draft.new(edition, try moved_as_planned(Board.new(edition), ads))
}

// The searches can miss room that they once found, so this falls back on the saved plan if they
// leave out a story that would run there. From then on, it keeps to the plan for as long as it can.
fn Desk.add_or_fall_back(edit self, story: Story) {
  require 0 <= @chosen < @drafts.size
  claim 0 <= @chosen < @drafts.size
    and still_run((old self).drafts[old @chosen].stories, @drafts[@chosen].stories)
  claim one_comes_in((old self).drafts[old @chosen].stories, @drafts[@chosen].stories)
    or nothing_moves((old self).drafts[old @chosen], @drafts[@chosen])
  claim every ads: List<AdOutcome> {
    if (old self).all_drafts_run(ads) { @all_drafts_run(ads) }
  }

  before = @drafts[@chosen].stories
  @add(story)
  edit replay = @replay else return
  is_as_planned = replay.add_as_planned(@edition, story)
  is_left_out = @drafts[@chosen].stories.last() is some(:left_out(_))
  if (is_left_out or @has_fallen_back) and may_take_over(replay, @drafts[@chosen], before) {
    @board.keep_as_planned(replay.ads)
    @drafts = [replay]
    @chosen = 0
    @has_fallen_back = true
  }

  if not is_as_planned { @replay = none }
}

// Adds the queue's stories from first to last, and returns the draft that's chosen at the end.
fn draft_of(edition: Edition, ads: [AdOutcome], queue: [Story]) -> Draft {
  claim same_ads_run(ads, result.ads)

  replay = replay_of(edition, ads)
  var desk = Desk { edition, board: Board.new(edition), drafts: [Draft.new(edition, ads)], replay }
  for story in queue { desk.add_or_fall_back(story) }

  desk.drafts[desk.chosen]
}

// Puts outcomes that are in order of rank back in the stories' own order.
fn by_row(ranked: [StoryOutcome], order: [Int]) -> List<StoryOutcome> {
  require ranked.size == order.size
  proved require every j in 0..order.size {
    every i in 0..j { order[i] != order[j] }
  }

  claim every rank in 0..order.size { result.get(order[rank]) == ranked[rank] }

  var outcomes = copy ranked
  for rank, row in order { outcomes[row] = ranked[rank] }

  outcomes
}

// Fits the stories around these ads, which may move.
pub fn add_stories(edition: Edition, ads: [AdOutcome]) -> Dummy {
  claim same_ads_run(ads, result.ads)

  order = ranking(edition.stories)
  draft = draft_of(edition.without_stories(), ads, in_order(edition.stories, order))
  Dummy { ads: draft.ads, stories: by_row(draft.stories, order) }
}
