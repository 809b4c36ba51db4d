# Notes

## Rules that must always hold
1. Nothing overlaps anything else, and nothing runs off its page.
2. A fixed ad is exactly where it was sold, or it's left out and reported. It never moves.
3. Competing advertisers never share a page or sit on facing pages, and bookings that would force
   it are reported as conflicts. That holds however their category's quotes and hyphens were typed.
4. Every jump line has room of its own, and names the page where the story really goes on, or
   really came from.
5. Nothing is lost or cut. Each ad and story runs at its full size, where it was booked, or is in
   the report with a reason.
6. A story never loses its room to one of lower rank, by priority and then by row. So nothing makes
   way to give a story room that a higher one, which is left out, could have used. Adding stories
   below all the others leaves out none that ran, and moves nothing unless some story then comes in.
7. No ordinary ad is left out to make room for a story, of any priority. Which ordinary ads run
   doesn't depend on the stories, even on a cut to a tied one, and an ad that moves for a story
   keeps every term of its booking.
8. Adding standby ads never moves or leaves out a story or an ordinary ad, and no tied part moves
   for one.
9. Every page that any `--lock` names is locked. Every ad, column of text and jump line on it is
   exactly as PLAN has it, and nothing else is there.
10. A story with a part on a locked page is tied, and keeps all of its pages. Its unlocked parts keep
    their places, except on a page where a tied part takes a new length, or where moving one, at
    PLAN's length, lets in an ordinary ad and leaves out no other.
11. With no file changed, locking leaves out no story or ordinary ad that PLAN runs, unless
    something that outranks it comes in, as a higher story may at the cost of lower ones. Ordinary
    ads outrank stories, and rank by the order in README.md.
12. A failed save or a refused run leaves an earlier PLAN whole.

With locks, locked pages and tied stories come ahead of rules 6 to 8, and the rules that compare two
runs hold for the same PLAN and PAGES.

## Other rules that a user would notice

### The files and the plan
- A column with an unknown name is refused, since a misspelled one would drop a booking's terms.
- Two ids or slugs that compare as the same name are repeats, and are refused.
- A booking or story for a page or section that the edition doesn't have is reported as left out. It
  doesn't stop the run, as a malformed cell does.
- If the plan can't be saved, the dummy is still printed. If the dummy can't be printed, the plan is
  still saved.
- `--save` doesn't overwrite one of the three input files. That counts as a failed save.
- A PLAN that was edited by hand counts as damaged.
- A page that PAGES lists twice is locked once.

### Ads
- Of the tall ads that stand at the outside edge, the widest is outermost. A fixed ad or a tied
  column that's as tall, and is at the edge already, counts as one of them.
- A fixed ad with several things in its way is reported for a competitor first, then for a tied
  part, and then for another ad that it overlaps.
- An ad that couldn't run with no locks either, as when it's too large, is reported for that reason,
  even if it's booked for a locked page.
- A standby ad's reason names competitors only if they keep it from a hole that's large enough, and
  then it names those by every such hole. Free space on a locked page doesn't count as a hole.
- The list under a page has its ads in row order, whether or not they're standby ads.
- A locked ad whose `standby` cell has changed stays where it is. It's listed and counted as the file
  now has it.

### Stories and their parts
- A column of a story is at least an inch deep, with any jump line in it, so only a standby ad can
  plug a smaller gap. Stories end on a quarter inch where they can, which may leave a little white
  space in them. That isn't free space.
- Unless it falls back on PLAN, each part of a story that jumps has at least 3 inches of text, so a
  story under 6 inches doesn't jump by itself. A `jump_after` under 3 shortens only the first part.
  If `jump_after` makes a story under 6 inches jump, the second part has what's left after the
  shortest start.
- A story has at most two parts, or one for each full 20 inches of its length if that's more. It has
  only one part on a page, and a middle part has both jump lines.
- A story jumps early to share its page only if it has a `jump_after`. So a 126-inch story fills A1,
  and the next one for A1 is left out, though both could have jumped.
- A story that names no section may continue in any later section, and ads gather on fewer pages to
  make way for it.

### Making way
- An ad that makes way may trade places with other ads. It goes on a section's front only if no way
  is found without that, even one that moves a higher story.
- A higher story doesn't move along with an ad for a story that names no page, unless the ad takes
  its room.
- Filler may bring a higher story in, even if the filler itself is left out. Deleting that filler, or
  adding a story that ranks between the two, can leave the higher story out again.

### Tied stories
- Ads that fit around the tied parts as they stand are placed first. So one that needs a part to
  move stays out if it would leave one of those out, even one of lower rank.
- An unlocked page with a tied part may change its section, grid or flag, so long as the story may
  still run there and the part, as PLAN has it, is still on the page and clear of the flag.
- Only the part of a tied story that takes a new length can be too short. The story keeps its parts
  even if it's now too short for that many.
- When several tied stories change length, the cuts are made first, and then the smallest gains. So
  if two can't both grow, the one that grows more is refused.
