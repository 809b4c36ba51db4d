// Adds the stories to the edition one at a time, in order of rank.
//
// No step may see the stories still to come. Then adding stories below the others only adds steps,
// and no step loses a story. proofs/drafts.stet proves that.
part proofs/drafts

import ./ad_placing { ads_with_a_choice_of, place_again }
import ./board { Board }
import ./clearing { clear_way }
import ./contest { Contest, one_comes_in, still_run }
import ./dummy { AdOutcome, Dummy, StoryOutcome, same_ads_run }
import ./edition { Edition, Name, Story }
import ./fallback { StoryFallback }
import ./ranking { in_order, only_adds_below, ranking, ranks_are_kept }
import ./story_flow { Draft, length_within }
import ./vacating { vacate }

type Desk {
  edition: read Edition,
  board: Board,
  stories: List<Story> = [],  // Those that have been added, in order of rank.
  contest: Contest,
  fallback: StoryFallback,
}

spec fn Desk.all_drafts_run(self, ads: [AdOutcome]) -> Bool {
  @contest.all_run(ads) and @fallback.runs(ads)
}

// Each step of making room keeps the same ads running, and changes the draft only for a gain.
spec fn Desk.only_gains_on(self, earlier: Desk) -> Bool {
  @contest.only_gains_on(earlier.contest) and every ads: List<AdOutcome> {
    if earlier.all_drafts_run(ads) { @all_drafts_run(ads) }
  }
}

spec fn nothing_moves(before: Draft, after: Draft) -> Bool {
  after.ads == before.ads and before.stories.is_prefix_of(after.stories)
}

fn Desk.current(self) -> read Draft { @contest.current() }

// The stories to leave room for: the latest, and those that run on a page that they name.
fn Desk.expected(self) -> List<Story> {
  var expected = List<Story>()
  for rank, story in @stories {
    is_running = @current().stories[rank] is :placed(_)
    if rank == @stories.size - 1 or (is_running and story.target.page is not none) {
      expected.push(story)
    }
  }

  expected
}

// Starts the stories again, so that they and the ads can leave room for the latest, which names
// this page. Placing an ad can be slow, so only those that could be in its way are lifted.
fn Desk.fresh_drafts(self, page: Int) -> List<Draft> {
  claim every draft in result { same_ads_run(@current().ads, draft.ads) }

  current = @current()
  expected = @expected()
  wanted = @edition.lengths_wanted_by(expected)
  lifted = ads_with_a_choice_of(@board, current.ads, page)
  ads = place_again(@board.leaning_from(wanted), current.ads, lifted) else current.ads
  var considerate = Draft.new(@edition, ads), strict = copy considerate
  considerate.add_looking_ahead(@edition, @stories, expected)
  for story in @stories { strict.add(@edition, story) }
  [considerate, strict]
}

// A draft that made way in vain is dropped, or a later story could still have it chosen.
fn Desk.offer_fresh_drafts(edit self, page: Int) {
  claim @only_gains_on(old self)

  var fresh = @fresh_drafts(page)
  fresh.retain(draft => @contest.may_take_over(draft))
  if not fresh.is_empty() { @contest.replace_rivals(fresh) }
}

// Whether the rival runs the latest story, and has less of some higher story in its section.
fn frees_section(rival: Draft, current: Draft, edition: Edition, section: Name) -> Bool {
  if rival.leaves_out_latest() { return false }
  for rank, outcome in current.stories {
    had = length_within(section, edition, outcome.parts())
    if length_within(section, edition, rival.stories[rank].parts()) < had { return true }
  }

  false
}

// Stories don't make way for one that names only a section, now or when a later one is added.
fn Desk.drop_rivals_that_free(edit self, section: Name) {
  claim @only_gains_on(old self)

  if not @current().leaves_out_latest() { return }
  @contest.drop_rivals((rival, current) => frees_section(rival, current, @edition, section))
}

fn Desk.clear_named_page(edit self, page: Int) {
  claim @only_gains_on(old self)

  if not @current().leaves_out_latest() { return }
  draft = clear_way(@board, @current(), @stories, page) else return
  @contest.add_rival(draft)
  @contest.choose()
}

// No other draft could take over from the one that this finds, since each lacks a story that it
// runs.
fn Desk.vacate_usable_pages(edit self) {
  claim @only_gains_on(old self)

  if @current().latest_problem() is not some(:no_room(_)) { return }
  draft = vacate(@board, @current(), @stories) else return
  if @contest.may_take_over(draft) { @contest.hand_over_to(draft) }
}

// Adds the story in the room that's left, and then tries each way of making room in turn.
fn Desk.add(edit self, story: Story) {
  claim still_run((old self).current().stories, @current().stories)
  claim one_comes_in((old self).current().stories, @current().stories)
    or nothing_moves((old self).current(), @current())
  claim every ads: List<AdOutcome> {
    if (old self).all_drafts_run(ads) { @all_drafts_run(ads) }
  }

  @stories.push(story)
  @contest.add(@edition, story)

  named_page = @edition.page_named_by(story)
  if named_page is some(page) {
    @offer_fresh_drafts(page)
  } else if story.target.section is some(section) {
    @drop_rivals_that_free(section)
  }

  @contest.choose()
  if named_page is some(page) { @clear_named_page(page) }
  @vacate_usable_pages()
  @fallback.add(story, edit @contest, edit @board)
}

// Adds the queue's stories from first to last, and returns the draft that's chosen at the end.
fn draft_of(edition: Edition, ads: [AdOutcome], queue: [Story]) -> Draft {
  claim same_ads_run(ads, result.ads)

  board = Board.new(edition)
  fallback = StoryFallback.new(board, ads)
  contest = Contest.new(Draft.new(edition, ads))
  var desk = Desk { edition, board, contest, fallback }
  for story in queue { desk.add(story) }

  desk.current()
}

// Puts outcomes that are in order of rank back in the stories' own order.
fn by_row(ranked: [StoryOutcome], order: [Int]) -> List<StoryOutcome> {
  require ranked.size == order.size
  proved require every j in 0..order.size {
    every i in 0..j { order[i] != order[j] }
  }

  claim every rank in 0..order.size { result.get(order[rank]) == ranked[rank] }

  var outcomes = copy ranked
  for rank, row in order { outcomes[row] = ranked[rank] }

  outcomes
}

// Fits the stories around these ads, which may move.
pub fn add_stories(edition: Edition, ads: [AdOutcome]) -> Dummy {
  claim same_ads_run(ads, result.ads)

  order = ranking(edition.stories)
  draft = draft_of(edition.without_stories(), ads, in_order(edition.stories, order))
  Dummy { ads: draft.ads, stories: by_row(draft.stories, order) }
}
