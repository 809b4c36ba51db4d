// The rival drafts of an edition, and the rule for when one takes over from another.
//
// Making way for a story can cost any other story its place, and only trying it shows whether it
// does. So there are several drafts, and one takes over only if it runs every story that was
// running, and at least one more.
import ./dummy { AdOutcome, StoryOutcome, same_ads_run }
import ./edition { Edition, Story }
import ./story_flow { Draft }

pub type Contest {
  drafts: List<Draft>,  // Of two that run the same stories, the earlier is preferred.
  chosen: Int = 0,
  // The chosen draft's outcomes from before the latest story was added.
  pub readonly before: List<StoryOutcome> = [],
}
  claim 0 <= @chosen < @drafts.size

pub fn Contest.new(take draft: Draft) -> Contest {
  claim result.current() == draft
  claim every ads: List<AdOutcome> {
    if same_ads_run(ads, draft.ads) { result.all_run(ads) }
  }

  Contest { drafts: [draft] }
}

pub fn Contest.current(self) -> read Draft { @drafts[@chosen] }

pub spec fn Contest.all_run(self, ads: [AdOutcome]) -> Bool {
  every draft in @drafts { same_ads_run(ads, draft.ads) }
}

pub spec fn still_run(before: [StoryOutcome], after: [StoryOutcome]) -> Bool {
  every rank in 0..before.size {
    if before[rank] is :placed(_) { rank < after.size and after[rank] is :placed(_) }
  }
}

// Whether a story runs that didn't before, or that's been added since.
pub spec fn one_comes_in(before: [StoryOutcome], after: [StoryOutcome]) -> Bool {
  any rank in 0..after.size {
    after[rank] is :placed(_) and (rank >= before.size or before[rank] is :left_out(_))
  }
}

// What each way of making room has to keep to: the current draft is the one that it was, or one
// that loses no story and brings one in.
pub spec fn Contest.only_gains_on(self, earlier: Contest) -> Bool {
  @before == earlier.before
    and still_run(earlier.current().stories, @current().stories)
    and (@current() == earlier.current() or one_comes_in(@before, @current().stories))
}

fn loses_none(before: [StoryOutcome], after: [StoryOutcome]) -> Bool {
  claim result == still_run(before, after)

  for rank, outcome in before {
    if outcome is :placed(_) and after[rank] is :left_out(_) { return false }
  }

  true
}

fn brings_one_in(before: [StoryOutcome], after: [StoryOutcome]) -> Bool {
  claim result == one_comes_in(before, after)

  for rank, outcome in after {
    if outcome is :placed(_) and before.get(rank) is not some(:placed(_)) { return true }
  }

  false
}

pub fn Contest.may_take_over(self, rival: Draft) -> Bool {
  claim result
    == (still_run(@current().stories, rival.stories) and one_comes_in(@before, rival.stories))

  loses_none(@current().stories, rival.stories) and brings_one_in(@before, rival.stories)
}

// Adds the story to every draft, in the room that each has left.
pub fn Contest.add(edit self, edition: Edition, story: Story) {
  claim @before == (old self).current().stories and @before.is_prefix_of(@current().stories)
  claim @current().ads == (old self).current().ads
  claim every ads: List<AdOutcome> {
    if (old self).all_run(ads) { @all_run(ads) }
  }

  @before = @current().stories
  for edit draft in @drafts { draft.add(edition, story) }
}

// Each list says whether each story runs, from the highest rank down. Lists compare by their first
// difference, and true is above false. So the highest story that only one of them runs decides.
fn ranks_at_least_as_high(runs: [Bool], other_runs: [Bool]) -> Bool { runs >= other_runs }

// Of the current draft and those that may take over, chooses the one that runs the stories of
// highest rank. It goes through them backward, so that the earlier wins a tie.
pub fn Contest.choose(edit self) {
  claim @only_gains_on(old self) and @drafts == old @drafts

  runs = @drafts.map(draft => draft.runs())
  var best = @chosen
  for at, rival in reverse @drafts {
    if ranks_at_least_as_high(runs[at], runs[best]) and @may_take_over(rival) { best = at }
  }

  @chosen = best
}

// Adds a rival, which is preferred to none of the others.
pub fn Contest.add_rival(edit self, take rival: Draft) {
  claim @only_gains_on(old self)
  claim every ads: List<AdOutcome> {
    if (old self).all_run(ads) and same_ads_run(ads, rival.ads) { @all_run(ads) }
  }

  @drafts.push(rival)
}

// Makes these the current draft's only rivals, and prefers them to it.
pub fn Contest.replace_rivals(edit self, take rivals: List<Draft>) {
  claim @only_gains_on(old self)
  claim every ads: List<AdOutcome> {
    if (old self).all_run(ads) and (every rival in rivals { same_ads_run(ads, rival.ads) }) {
      @all_run(ads)
    }
  }

  var drafts = rivals
  drafts.push(@drafts.remove(@chosen))
  @chosen = drafts.size - 1
  @drafts = drafts
}

// Drops the rivals that `is_unwanted` picks, given each and the current draft. The current one is
// then preferred to the rest.
pub fn Contest.drop_rivals(edit self, is_unwanted: fn(Draft, Draft) -> Bool) {
  claim @only_gains_on(old self)
  claim every ads: List<AdOutcome> {
    if (old self).all_run(ads) { @all_run(ads) }
  }

  current = @drafts.remove(@chosen)
  @drafts.retain(rival => not is_unwanted(rival, current))
  @drafts.insert(0, current)
  @chosen = 0
}

// Makes this draft the current one, and drops all the others.
pub fn Contest.hand_over_to(edit self, take draft: Draft) {
  proved require still_run(@current().stories, draft.stories)
    and one_comes_in(@before, draft.stories)
  claim @only_gains_on(old self)
  claim every ads: List<AdOutcome> {
    if same_ads_run(ads, draft.ads) { @all_run(ads) }
  }

  @drafts = [draft]
  @chosen = 0
}
