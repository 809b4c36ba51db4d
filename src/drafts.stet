// Adds the stories to the edition one at a time, in order of rank.
//
// Making way for a story that names a page can cost any other story its place, and only trying it
// shows whether it does. So there are several drafts, and one takes over only if it runs every
// story that was running. No step may see the stories still to come. Then adding stories below the
// others only adds steps, and no step loses a story.
import ./ad_placing { place_again }
import ./board { Board }
import ./clearing { clear_way }
import ./dummy { AdOutcome, Dummy, StoryOutcome, same_ads_run }
import ./edition { Edition, Story }
import ./story_flow { Draft }

type Desk {
  edition: read Edition,
  board: Board,
  stories: List<Story> = [],  // Those that have been added, in order of rank.
  drafts: List<Draft>,        // Of two that run the same stories, the earlier is preferred.
  chosen: Int = 0,
}

spec fn all_run(drafts: [Draft], ads: [AdOutcome]) -> Bool {
  every draft in drafts { same_ads_run(ads, draft.ads) }
}

spec fn still_run(before: [StoryOutcome], after: [StoryOutcome]) -> Bool {
  every rank in 0..before.size {
    if before[rank] is :placed(_) { rank < after.size and after[rank] is :placed(_) }
  }
}

fn loses_none(before: [StoryOutcome], after: [StoryOutcome]) -> Bool {
  claim result == still_run(before, after)

  for rank, outcome in before {
    if outcome is :placed(_) and after[rank] is :left_out(_) { return false }
  }

  true
}

// Of the drafts that lose none of the current one's stories, returns the one that gains those of
// highest rank.
fn choose(drafts: [Draft], current: Int) -> Int {
  require 0 <= current < drafts.size
  claim 0 <= result < drafts.size and still_run(drafts[current].stories, drafts[result].stories)

  runs = drafts.map(draft => draft.runs())
  var best = current
  for at, rival in reverse drafts {
    if runs[at] >= runs[best] and loses_none(drafts[current].stories, rival.stories) { best = at }
  }

  best
}

// Starts again from empty pages, so that the ads and the stories can leave room for the latest.
fn Desk.fresh_drafts(self) -> List<Draft> {
  require 0 <= @chosen < @drafts.size
  claim all_run(result, @drafts[@chosen].ads)

  current = @drafts[@chosen]
  wanted = @edition.lengths_wanted_by(@stories)
  ads = place_again(@board.leaning_from(wanted), current.ads) else current.ads
  var considerate = Draft.new(@edition, ads), strict = copy considerate
  considerate.add_looking_ahead(@edition, @stories)
  for story in @stories { strict.add(@edition, story) }
  [considerate, strict]
}

fn Desk.add(edit self, story: Story) {
  require 0 <= @chosen < @drafts.size
  claim 0 <= @chosen < @drafts.size
    and still_run((old self).drafts[old @chosen].stories, @drafts[@chosen].stories)
  claim every ads: List<AdOutcome> {
    if all_run(old @drafts, ads) { all_run(@drafts, ads) }
  }

  @stories.push(story)
  if story.target.page is none {
    for edit draft in @drafts { draft.add(@edition, story) }
  } else {
    var drafts = @fresh_drafts(), current = @drafts.remove(@chosen)
    current.add(@edition, story)
    drafts.push(current)
    @chosen = drafts.size - 1
    @drafts = drafts
  }

  @chosen = choose(@drafts, @chosen)
  if @drafts[@chosen].stories.last() is some(:left_out(_))
      and @edition.page_named_by(story) is some(page)
      and clear_way(@board, @drafts[@chosen], @stories, page) is some(draft) {
    @drafts.push(draft)
    @chosen = choose(@drafts, @chosen)
  }
}

// Fits the stories around these ads, which may move. Stories rank by priority, and then by row.
pub fn add_stories(edition: Edition, ads: [AdOutcome]) -> Dummy {
  claim same_ads_run(ads, result.ads)

  order = List
    .filled_by(edition.stories.size, index => index)
    .sorted_by(index => edition.stories[index].priority)

  without_stories = edition.without_stories()
  var desk = Desk {
    edition: without_stories,
    board: Board.new(without_stories),
    drafts: [Draft.new(without_stories, ads)],
  }

  for index in order {
    invariant 0 <= desk.chosen < desk.drafts.size and all_run(desk.drafts, ads)

    desk.add(edition.stories[index])
  }

  draft = desk.drafts[desk.chosen]
  var stories = copy draft.stories
  for rank, index in order { stories[index] = draft.stories[rank] }
  Dummy { ads: draft.ads, stories }
}
