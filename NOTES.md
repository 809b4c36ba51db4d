# Notes

## Open questions about the spec
- **Which booking gives way?** Two fixed ads may be sold on one spot, or to competitors on facing
  pages. Neither may move and both can't run, so one is left out and reported, by the order in
  README.md. The owner may prefer that both are held until someone decides.
- **Does one section's back page face the next one's front?** Here it doesn't if their letters
  differ (A8 and B1), since those are folded separately. Sections that share a fold share a letter.
- **Is an advertiser its own competitor?** Here it isn't, so two of its ads may share a page.
- **May a story jump twice?** The spec speaks of two parts. Here a story that two pages can't hold
  goes on to a third, and its middle part has both jump lines.

## Rules that must always hold
1. Nothing overlaps anything else, and nothing runs off its page.
2. A fixed ad is exactly where it was sold, or it's left out and reported. It never moves.
3. Competing advertisers never share a page or sit on facing pages, and bookings that would force
   it are reported as conflicts.
4. Every jump line has room of its own, and names the page where the story really goes on, or
   really came from.
5. Nothing is lost or cut. Each ad and story runs at its full size, where it was booked, or is in
   the report with a reason.
6. A story never loses its room to one of lower priority.

## Other rules that a user would notice
- A booking or story for a page or section that the edition doesn't have is reported as left out. It
  doesn't stop the run, as a malformed cell does.
- A column with an unknown name is refused, since a misspelled one would drop a booking's terms.
- Ads may fill a page completely, however high the priority of the stories that then don't fit. Ads
  that have a choice do lean away from pages that stories name.
- A fixed ad that both overlaps another ad and meets a competitor is reported as a conflict.
- A column of text is at least an inch deep, so a smaller gap stays empty. Stories end on a quarter
  inch where they can, which may leave a little white space in them.
- Each part of a story that jumps has at least 3 inches of text, unless `jump_after` asks for less,
  so a story under 6 inches doesn't jump by itself.
- A story has at most two parts, or one for each full 20 inches of its length if that's more. It has
  only one part on a page.
- A story that names no section may continue in any later section.
- A story that can run elsewhere leaves room on a page for later stories that name it, even if that
  makes it jump. That's dropped for the whole edition if it would cost a story of higher priority
  its place.
