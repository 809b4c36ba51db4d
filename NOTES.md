# Notes

## Open questions about the spec
- **Which booking gives way?** Two fixed ads may be sold on one spot, or to competitors on facing
  pages. Neither may move and both can't run, so one is left out and reported, by the order in
  README.md. The owner may prefer that both are held until someone decides.
- **Does one section's back page face the next one's front?** Here it doesn't if their letters
  differ (A8 and B1), since those are folded separately. Sections that share a fold share a letter.
- **Is an advertiser its own competitor?** Here it isn't, so two of its ads may share a page.
- **May a story jump twice?** The spec speaks of two parts. Here a story that two pages can't hold
  goes on to a third, and its middle part has both jump lines.

## Rules that must always hold
1. Nothing overlaps anything else, and nothing runs off its page.
2. A fixed ad is exactly where it was sold, or it's left out and reported. It never moves.
3. Competing advertisers never share a page or sit on facing pages, and bookings that would force
   it are reported as conflicts.
4. Every jump line has room of its own, and names the page where the story really goes on, or
   really came from.
5. Nothing is lost or cut. Each ad and story runs at its full size, where it was booked, or is in
   the report with a reason.
6. A story never loses its room to one of lower priority.
