// Makes way on a page for a story that names it, and leaves the rest of the draft alone. In a busy
// edition, a fresh draft nearly always loses some story, even when there's room for this one.
import ./ad_placing { ads_to_send_away, send_away }
import ./board { Board }
import ./dummy { AdOutcome, same_ads_run }
import ./edition { Edition, Story }
import ./story_flow { Draft }

// Finds room around these ads for the last story, the others on its page, and those on any page
// whose ads aren't the draft's.
fn refit(edition: Edition, draft: Draft, queue: [Story], page: Int, ads: [AdOutcome]) -> Draft? {
  claim if result is some(refitted) { refitted.ads == ads }

  var disturbed = Set.of([page])
  for ad, outcome in ads {
    if outcome is :placed(to) and draft.ads[ad] is :placed(from) and to.page != from.page {
      disturbed.extend([from.page, to.page])
    }
  }

  var lifted = List.filled_by(queue.size, rank => rank).filter(rank => {
    rank == queue.size - 1 or draft.stories[rank].parts().any(part => disturbed.has(part.page))
  })

  lifted.retain(rank => not edition.is_tied(queue[rank]))

  // They all have to fit, so those with the least choice go first.
  lifted.sort_by(rank => queue[rank].target.choice())
  draft.rearranged(edition, ads, queue, lifted)
}

// Returns how much text each page has, and how much of that has to be there.
fn text_on_pages(edition: Edition, draft: Draft, queue: [Story]) -> (List<Int>, List<Int>) {
  var all = List.filled(edition.pages.size, 0), bound = copy all
  draft.for_each_untied_part(edition, queue, (rank, part) => {
    all[part.page] += part.length
    is_on_named_page = part.from is none and queue[rank].target.page is not none
    if is_on_named_page { bound[part.page] += part.length }
  })

  (all, bound)
}

// Returns a draft that also runs the last story in `queue`, which names this page. If moving
// stories isn't enough, the page's ads leave it one by one, from the largest.
pub fn clear_way(board: Board, draft: Draft, queue: [Story], page: Int) -> Draft? {
  claim if result is some(cleared) { same_ads_run(draft.ads, cleared.ads) }

  edition = board.edition
  if refit(edition, draft, queue, page, draft.ads) is some(cleared) { return cleared }

  (text, bound_text) = text_on_pages(edition, draft, queue)
  sparing_text = board.leaning_from(text).keeping(bound_text)
  var ads = copy draft.ads
  for ad in ads_to_send_away(board, draft.ads, page) {
    invariant same_ads_run(draft.ads, ads)

    if ads[ad].spot()?.page != page { continue }
    ads = send_away(sparing_text, ads, ad, page) else continue
    if refit(edition, draft, queue, page, ads) is some(cleared) { return cleared }
  }

  none
}
