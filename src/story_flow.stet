// Flows the stories into the room that the ads leave, in order of priority. A story is never moved
// or cut for a later one.
import ./dummy { Part, Spot, StoryOutcome }
import ./edition { Edition, Story }
import ./news_hole { NewsHole }

type Flow { edition: read Edition, holes: List<NewsHole> }

fn Flow.new(edition: Edition, ads: [Spot]) -> Flow {
  var holes = edition.pages.map(page => NewsHole.new(page.body()))
  for ad in ads { holes[ad.page].fill([ad.rect]) }
  Flow { edition, holes }
}

fn Flow.place(edit self, story: Story) -> StoryOutcome {
  starts = @edition.pages_where(page => story.target.allows(page))
  most_room = starts.map(page => @holes[page].capacity).max() else return :left_out(:no_such_page)
  page = starts.first_where(each => @holes[each].capacity >= story.length)
    else return :left_out(:no_room(most_room))
  legs = @holes[page].shape(story.length)
  @holes[page].fill(legs)
  :placed([Part { page, legs, length: story.length }])
}

// Stories of equal priority go in the file's order.
pub fn flow_stories(edition: Edition, ads: [Spot]) -> List<StoryOutcome> {
  var flow = Flow.new(edition, ads), outcomes = List<(Int, StoryOutcome)>()
  indexes = List.filled_by(edition.stories.size, index => index)
  for index in indexes.sorted_by(each => edition.stories[each].priority) {
    outcomes.push((index, flow.place(edition.stories[index])))
  }

  outcomes.sort_by(((index, _)) => index)
  outcomes.map(((_, outcome)) => outcome)
}
