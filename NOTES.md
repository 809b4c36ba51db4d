# Notes

## Rules that must always hold
1. Nothing overlaps anything else, and nothing runs off its page.
2. A fixed ad is exactly where it was sold, or it's left out and reported. It never moves.
3. Competing advertisers never share a page or sit on facing pages, and bookings that would force
   it are reported as conflicts. That holds however their category's quotes and hyphens were typed.
4. Every jump line has room of its own, and names the page where the story really goes on, or
   really came from.
5. Nothing is lost or cut. Each ad and story runs at its full size, where it was booked, or is in
   the report with a reason.
6. A story never loses its room to one of lower rank. Stories rank by priority, and then by row.
7. A story that runs still runs when stories are added below all the others in rank, whether or not
   those fit. It may move or jump.
8. No ordinary ad is left out to make room for a story. Which ordinary ads run doesn't depend on the
   stories, even on a cut to a tied one, and an ad that moves for a story keeps every term of its
   booking.
9. Adding a story below all the others moves nothing, unless it or another story then comes in.
10. Every page that any `--lock` names is locked. Every ad, column of text and jump line on it is
    exactly as PLAN has it, and nothing else is there.
11. A story with a part on a locked page is tied, and keeps all of its pages. Its unlocked parts keep
    their places, except on a page where a tied part takes a new length, or where moving one, at
    PLAN's length, lets in an ordinary ad and leaves out no other. None moves for a standby ad.
12. A failed save or a refused run leaves an earlier PLAN whole.
13. Adding standby ads never moves or leaves out a story or an ordinary ad.
14. With no file changed, locking leaves out no story or ordinary ad that PLAN runs, unless
    something that outranks it comes in. Ordinary ads outrank stories, and rank by the order in
    README.md.

Rules 1 to 9 and 13 hold across locked and unlocked pages, except that locked pages and tied stories
come first. Those that compare two runs hold for the same PLAN and PAGES. So no ordinary ad is left
out for a tied story's extra length, and a standby ad on a locked page keeps even an ordinary
competitor off the facing page.

## Other rules that a user would notice
- Of two fixed ads that clash, on one spot or as competitors, one runs and the other is reported, by
  the order in README.md.
- Of the tall ads that stand at the outside edge, the widest is outermost. A fixed ad or a tied
  column that's as tall, and is at the edge already, counts as one of them.
- Pages with different letters never face each other, so A8 doesn't face B1.
- Two ids or slugs that compare as the same name are repeats, and are refused.
- An advertiser isn't its own competitor, so two of its ads may share a page.
- A very long story may jump more than once, and a middle part has both jump lines.
- A booking or story for a page or section that the edition doesn't have is reported as left out. It
  doesn't stop the run, as a malformed cell does.
- A column with an unknown name is refused, since a misspelled one would drop a booking's terms.
- Ads may fill a page completely, however high the priority of the stories that then don't fit.
- A fixed ad that both overlaps another ad and meets a competitor is reported as a conflict.
- A column of a story is at least an inch deep, with any jump line in it, so only a standby ad can
  plug a smaller gap. Stories end on a quarter inch where they can, which may leave a little white
  space in them. That isn't free space.
- Each part of a story that jumps has at least 3 inches of text, so a story under 6 inches doesn't
  jump by itself. A `jump_after` under 3 shortens only the first part. If `jump_after` makes a story
  under 6 inches jump, the second part has what's left after the shortest start.
- A story has at most two parts, or one for each full 20 inches of its length if that's more. It has
  only one part on a page.
- A story jumps early to share its page only if it has a `jump_after`. So a 126-inch story fills A1,
  and the next one for A1 is left out, though both could have jumped.
- A story that names no section may continue in any later section.
- Ads and stories that have a choice make way for a story that names a page, where that costs no
  higher-ranked story its place. That can make a story jump, or put an ad on a section's front. Room
  that takes one move of an ad and one of a story is found, within the limits in README.md.
- For a story that names only a section, no higher story's text leaves that section, even to let an
  ad take its place. With locks, it may still go back to where PLAN has it (rule 14).
- Filler may bring a higher story in, even if the filler itself is left out. Deleting that filler, or
  adding a story that ranks between the two, can leave the higher story out again.
- Nothing makes way if that would give the story room that a higher-ranked one, which is left out,
  could have used (rule 6).
- A story that names no section may use any page, so ads gather on fewer pages to make way for it.
- An ad that makes way may trade places with other ads. It goes on a section's front only if no way
  is found without that, even one that moves a higher story.
- If the plan can't be saved, the dummy is still printed. If the dummy can't be printed, the plan is
  still saved.
- `--save` doesn't overwrite one of the three input files. That counts as a failed save.
- A PLAN that was edited by hand counts as damaged.
- A page that PAGES lists twice is locked once.
- An ad that couldn't run with no locks either, as when it's too large, is reported for that reason,
  even if it's booked for a locked page.
- Ads that fit around the tied parts as they stand are placed first. So one that needs a part to
  move stays out if it would leave one of those out, even one of lower rank.
- A fixed ad that overlaps both a tied part and another ad is reported for the tied part. If it also
  meets a competitor, it's a conflict.
- An unlocked page with a tied part may change its section, grid or flag, so long as the story may
  still run there and the part, as PLAN has it, is still on the page and clear of the flag.
- Only the part of a tied story that takes a new length can be too short. The story keeps its parts
  even if it's now too short for that many.
- When several tied stories change length, the cuts are made first, and then the smallest gains. So
  if two can't both grow, the one that grows more is refused.
- A standby ad's reason names competitors only if they keep it from a hole that's large enough, and
  then it names those by every such hole. Free space on a locked page doesn't count as a hole.
- The list under a page has its ads in row order, whether or not they're standby ads.
- A locked ad whose `standby` cell has changed stays where it is. It's listed and counted as the file
  now has it.
- A higher story doesn't move along with an ad for a story that names no page.
- An ad that a tied part moves for can get that story's extra length refused.
- A story that falls back on PLAN keeps PLAN's parts, even a short one that only a `jump_after`,
  since removed, allowed.
