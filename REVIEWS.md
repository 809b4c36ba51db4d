# Reviews

## 2027-01-07, after standby ads (eda4e12)

### What was tried
- 26,000 random editions, each run with and without its standby ads, and then sent to press over
  three runs, with late ads and stories and with tied stories cut or lengthened. A separate model
  checked each standby ad's page and place, overlaps, competitors, the locked pages' drawings, the
  report's count and the exit code. It found no wrong answer and no panic.
- 100 editions of 24 to 96 pages with stock ad sizes, with locks and without: 2 s at most. 999 pages
  with 20,000 standby ads took under 3 s.
- A tied story lengthened 3 inches at a time. No length was refused while a greater one fitted.
- Odd files: a byte-order mark, CR LF, repeated columns, short rows, stray quotes, accents, wide and
  invisible characters, ads 0.01 in deep, and input from a pipe.
- Plans cut short or with CR LF, saving through links or onto an input, and a full output device.

### Bugs, worst first

**1. With `--lock` given twice, the first list is dropped without a warning, and its pages change.**

    cp example/*.csv tmp && cd tmp
    ./main --save plan sections.csv ads.csv stories.csv
    echo 'fire,30,0,News,A1,' >> stories.csv
    ./main --from plan --lock A1 --lock B3-B4 --save plan sections.csv ads.csv stories.csv

- Right answer: lock all three pages, as `--lock A1,B3-B4` does, or refuse with exit code 2. The
  editor has said that A1 has gone to press, and a locked page never changes (NOTES.md, rule 10).
- What it did: it locked only B3 and B4. On A1, fire came in, flood moved from 2.5 in down to 10, and
  schools was left out. It then saved that over the plan, so the record of the A1 that was printed
  was lost, and a later `--lock A1` kept the wrong page. Standard error was empty, and the exit code
  was the sample's usual 1. The only signs were `Pages locked: 2 of 10` and A1's heading.

**2. After a tied story is cut, saving and running again doesn't let in an ad that now has room.**

    sections.csv   section,pages,columns,depth
                   News,A1-A2,6,21
    ads.csv        id,advertiser,category,width,depth,page
    stories.csv    slug,length,priority,page,jump_after
                   flood,120,1,A1,20

Run with `--save plan`. Flood has 20 inches on A1 and 100 on A2. Add the ad
`1,Ace Ford,cars,3,21,A2`, cut flood to 50, and run twice with `--from plan --lock A1 --save plan`.

- Right answer: the second of those runs places the ad. README.md and the ticket say that saving and
  running again lets in an ordinary ad that the old length shut out. A2 now needs 30.25 inches for
  flood and 63 for the ad, of its 126. Without locks, the same files give that very A1, and both fit
  on A2.
- What it did: both runs, and a third, put flood in columns 1-4 of A2, 7.75 in deep, and left three
  quarters of the page empty. Each exited with 1, and said of the ad
  `The other ads and the locks leave no room for it.` The same happens to a 6×15 ad that's fixed on
  A2 at column 1, 6 in down: `It would overlap flood on A2.`

### For the owner to decide
Each of these was tried, and could hurt a user. None is counted as a bug.

- **Locking a page can leave out a story, though no file has changed.** Take News on A1-A2 and Sports
  on B1, all 1×10, a 1×3.5 ad for News, and two stories for A2: flood (12 in, priority 1) and brief
  (3 in, priority 2). Everything runs. With `--lock A1`, brief is reported, though the plan has room
  for it. README.md warns of this only after a late change. In the 100 larger editions, more than
  half lost a story that way, and most of those gained another. Should the plan's layout be kept
  when it's still good?
- **A standby ad on a locked page can cost a full-price ad its place.** With a 1×2 standby ad for
  cars locked on A2, a late full-page ad for cars on A3 is a conflict. Deleting the standby ad's row
  is refused. Rarely, a locked standby ad costs a story its place with no late change at all (1 of
  30,000 small editions). Both are exceptions to "adding standby ads never leaves out a story or an
  ordinary ad", when the standby ads were added before the plan was saved.
- **A standby ad can take the room that a cut frees, while an ordinary ad is told there's none.** In
  bug 2's edition, make Ace Ford 6×10, and add a 6×10 standby ad. In the run with the cut, the standby
  ad runs on A2, and Ace Ford is reported. The report doesn't say that another run could let it in.
- **A plan doesn't remember its locks.** As README.md says, every page has to be listed each time. One
  that's forgotten is laid out afresh and saved over, with the same loss as in bug 1.
- **A page where a section resumes counts as its front.** With News on A1, Opinion on A2 and News on
  A3-A4, all empty, a standby ad skips A3 and runs on A4. Nothing says what a section's front is.
- Two gaps that README.md and NOTES.md give as settled are as described. `car` and `cars` share a page
  with no warning, and a 126-inch story with no `jump_after` shuts the next one out of A1.

## 2027-01-07, a second look (348a4bb)
The code is as it was in the review above, so its two bugs still stand. This one looked at the
searches for ordinary ads and stories, and at whether the report's figures can be acted on.

### What was tried
- Editions built from a known answer: 2,000 whose ads all fit, and 6,000 with a few long stories,
  each compared with a run that had its free ads booked elsewhere. No ad was left out without the
  warning that the search had stopped.
- 4,000 editions checked for ads on a section's front while an inside page had room.
- 6,000 editions with mixed grids, odd depths and stories as short as a fraction of an inch. There
  was no panic, lost length, ragged drawing or clipped jump line.
- Cutting a story to the room that's reported: 335 that were left out, and 2,984 tied ones that were
  refused, on six-column pages. Every tied one then fitted, as did the shorter lengths that were tried.
- Overbooked classified sections, crowded categories, grids of up to 96 columns, and 200 pages: 10 s
  at most. 96 pages with 1,315 briefs that each name a page took 13 s.
- Files that are empty, swapped, joined end to end or in Latin-1, or that use semicolons or bare CRs,
  and saving to a folder or onto an input that came by standard input. Each was refused.

### Bugs

**3. A story that names a page is left out, with three pages blank, when an ad and another story both
have to make way.**

    sections.csv   section,pages,columns,depth
                   News,A1-A3,6,21
                   Sports,B1-B3,6,21
    ads.csv        id,advertiser,category,width,depth,section
                   1,FreshWay,grocers,6,21,
    stories.csv    slug,length,priority,section,page,jump_after
                   flood,120,1,News,A1,20
                   obituaries,60,2,News,A3,

- Right answer: everything runs, with the ad on B2, flood on A1 and A2, and obituaries on A3. NOTES.md
  says that ads and stories that have a choice make way for a story that names a page, where that
  costs no higher story its place. README.md says that ads leave the pages of its section, and other
  stories the page that it names. It warns that the search is limited, but this takes just one move
  of each. The program finds that very layout if the ad is booked for Sports, or if obituaries has
  priority 0.
- What it did: it kept the ad on A2, jumped flood to A3, and left all of Sports blank. It exited with
  1, and said of obituaries `There's room left for only 25.5 in of it, in up to 3 parts.` It's also
  left out with no jump involved: replace flood with `flood,120,1,News,,` and `budget,110,2,News,,`.

### For the owner to decide
Each of these was tried, and could hurt a user. None is counted as a bug. Pages are 6×21.

- **A story that's cut to the reported room may still be left out.** Put a 6×18 ad on each of A1-A4.
  An 80-inch story is told that there's room for 70.5. At 70.5 it's told 53, and at 53 it's told 35.5,
  since a shorter story may have fewer parts. Of the 335 cuts, 12 failed, and 6 of those were allowed
  as many parts as before. Such a cut can even cost a lower story its place. Should the report give a
  length that will run?
- **An ad takes the front page before any other ad moves for it.** With News on A1-A4, no flag, and
  three 1×2 ads for News, a full-page ad that may run anywhere fills A1. Each inside page has one tiny
  ad. Likewise on A1-A5, three 3×7 ads from one car dealer spread over both inside spreads, and send a
  rival's 3×5 to A1. Does "a section's front last" mean after moving other ads?
- **Ads aren't restacked within a page for a story.** Book a 3×5 and a 2×21 ad for A2, the last page.
  The tall one stands in columns 4-5, and cuts off column 6. A 60-inch story for A2 is told that
  there's room for 48. With the tall ad at the outside edge, there would be 69.
- **One story's shape can shut out the next.** On a lone, empty A1, a 32-inch story leaves out a
  79-inch one, though both name A1 and need only 111 of its 126 inches.
- **The ads' search can stop in an edition that's far from full.** README.md speaks of a nearly full
  one. Of the 2,000 editions whose ads all fit, which had six categories at most, 15 lost ads, and one
  of those was 58% full. Such ads can be listed as conflicts, which the bookings don't force. And in 2
  of 400 other editions, locking pages with no file changed lost an ordinary ad that the plan ran.
  Each time, the report said that the search had stopped.
