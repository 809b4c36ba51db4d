# dummy

A page dummy shows where every ad and story goes in an edition of a newspaper. This program makes
one for a layout editor. It reads three files that describe the pages, the booked ads and the
stories. Then it draws each page in the terminal, and reports whatever wouldn't fit, and why.

Nothing overlaps, an ad that was sold with a fixed position never moves, and competing advertisers
never share a page or face each other. A long story continues on a later page, with a jump line on
each part that names the other's page. Every layout has to pass a check of those rules before it's
printed, and that check is proved right. That the program fits in as much as it could, reads the
files rightly and draws what it laid out is only tested. [How sure it is](#how-sure-it-is) has the
details.

## Laying out an edition

Build the program in this folder, and run it on the sample edition:

```sh
stet build
tmp/main example/sections.csv example/ads.csv example/stories.csv
```

It prints ten pages and a report. Here are the first page and the report, with `⋮` where lines are
skipped. The sample has a conflict, an oversized ad and a story too many, so that there's something
to report.

```text
Page A1 · News · 6 columns × 21 in
            1           2           3           4           5           6
    0 ┌───────────────────────────────────────────────────────────────────────┐
      │════════════════════════════════ NEWS ═════════════════════════════════│
      ⋮
  2.5 ├───────────────────────────────────────────────────────────┬───────────┤
      │                           flood                           │ bake sale │
      │                           36 in                           │   5 in    │
      │                           of 62                           │           │
      ⋮
  9.5 │                                               ┌───────────┤     ·     │
      │                                               │» see A2 »»│     ·     │
 9.75 ├───────────────────────────────────────────────┼───────────┴───────────┤
      │                    budget                     │         mayor         │
      │                     22 in                     │         18 in         │
      │                     of 40                     │         of 28         │
      ⋮
18.75 │                                   ┌───────────┤           ┌───────────┤
      │                                   │» see A3 »»│           │» see A2 »»│
   19 ├───────────────────────────────────┴───────────┴───────────┴───────────┤
      │░░░░░░░░░░░░░░░░░░░░░░░░░░░░░ Harbor Bank ░░░░░░░░░░░░░░░░░░░░░░░░░░░░░│
      │░░░░░░░░░░░░░░░░░░░░░░░░░░░░░░░ ad 101 ░░░░░░░░░░░░░░░░░░░░░░░░░░░░░░░░│
      │░░░░░░░░░░░░░░░░░░░░░░░░░░░░░░░░░ 6×2 ░░░░░░░░░░░░░░░░░░░░░░░░░░░░░░░░░│
   21 └───────────────────────────────────────────────────────────────────────┘
  col 1-5  2.5-9.75 in   flood      36 in of 62, priority 1, see A2
  col 1-4  9.75-15.5 in  budget     22 in of 40, priority 2, see A2
  col 5-6  9.75-19 in    mayor      18 in of 28, priority 2, see A2
  col 1-4  15.5-19 in    schools    13.75 in of 34, priority 3, see A3
  col 6    2.5-7.5 in    bake sale  5 in, priority 7
  col 1-6  19-21 in      ad 101     Harbor Bank, 6×2, banks, fixed
      ⋮
Report
Ads placed: 15 of 17
Stories placed: 23 of 24

Conflicts between competitors, for which these ads are left out
- ad 103 (Bayside Toyota), 3×7, cars, fixed on page A3 at column 4, 14 in down
  It can't be kept apart from ad 102 (Ace Ford) on A2.

Ads that don't fit
- ad 116 (County Fair), 6×22, booked for any page
  It's wider or deeper than any page that it may run on.

Stories that don't fit
- column, 24 in, priority 4, for section Opinion
  There's room left for only 20 in of it, in up to 2 parts.
```

In the drawing, `░` is an ad, `═` is the flag that bears the section's name, `»` is a jump line and
`·` is free space. The ruler gives each edge's exact depth in inches, since the scale stretches to
show thin things. The list under each page gives the outer bounds of each story and ad. The same
files always give the same dummy.

| Exit code | Meaning |
|-|-|
| 0 | Every story and ordinary ad was placed. Only standby ads, which plug holes, may be left out. |
| 1 | A story or an ordinary ad was left out, as in the sample. |
| 2 | A file or an option is missing or wrong, or a page can't be locked. |
| 3 | The output or the plan couldn't be written. |

## Making a late change

Once some pages have gone to press, you can lock them and lay out the rest again. First save the
sample's layout as a plan:

```sh
tmp/main --save tmp/plan example/sections.csv example/ads.csv example/stories.csv > tmp/early.txt
```

Say that A1, B3 and B4 go to press. Then a Sports ad comes in, and the story called flood, which
jumps from A1 to A2, grows from 62 inches to 68. These commands make those changes in copies of the
files, run again with the three pages locked, and pick out the lines that matter:

```sh
cp example/ads.csv tmp/ads.csv
echo "118,Gus's Gym,gyms,2,5,Sports,,," >> tmp/ads.csv
sed 's/^flood,62,/flood,68,/' example/stories.csv > tmp/stories.csv
tmp/main --from tmp/plan --lock A1,B3-B4 --save tmp/plan \
  example/sections.csv tmp/ads.csv tmp/stories.csv > tmp/late.txt
grep -E '^Page|col .*(flood|Gym)' tmp/late.txt
```

```text
Page A1 · News · 6 columns × 21 in · locked
  col 1-5  2.5-9.75 in   flood      36 in of 68, priority 1, see A2
Page A2 · News · 6 columns × 21 in
  col 1-5  0-6.5 in        flood    32 in of 68, priority 1, from A1
      ⋮
Page B2 · Sports · 6 columns × 21 in
  col 4-5  11-16 in       ad 118    Gus's Gym, 2×5, gyms
Page B3 · Sports · 6 columns × 21 in · locked
Page B4 · Sports · 6 columns × 21 in · locked
Pages locked: 3 of 10
```

A1 still has 36 inches of flood, and the part on A2 has grown from 26 inches to 32. The new ad runs
on B2, the only inside page of Sports that isn't locked. Read the whole report in tmp/late.txt,
since the other stories on unlocked pages may have moved or lost their room.

## The files

All three are CSV in UTF-8, with a header row. Columns may come in any order, and those in italics
may be blank or left out. Depths are in inches, with up to two decimals. Names are compared without
regard to case, extra spaces or invisible characters. Curly quotes count as straight ones, U+02BC as
an apostrophe, and the dashes from U+2010 to U+2015 as a hyphen. Names print as they were typed.

**Nothing else is guessed.** `car` and `cars` are different categories, so their ads can share a
page with no warning. Spell each category one way.

**Sections** has a row for each run of pages that share a grid, in reading order.

| Column | Meaning |
|-|-|
| section | Its name. A section may have several rows. |
| pages | `A1`, `A2-A6`, or with no letter `1-24`. Each letter's pages count from 1. |
| columns, depth | The grid. |
| *flag* | The depth to keep clear at the top, for the paper's or the section's name. |
| *open* | `yes` if these pages take no ads except those that name the page. |

Pages with one letter are folded together, so A2 faces A3 and A4 faces A5, even across sections.
Pages with different letters never face each other, so A8 doesn't face B1.

**Ads** has a row for each booking.

| Column | Meaning |
|-|-|
| id, advertiser | The id has to be unique. |
| category | Different advertisers in one category are competitors. A blank one competes with nobody. |
| width, depth | In columns and inches. |
| *section*, *page* | Where it has to run. With neither, it may run anywhere. |
| *column*, *top* | With a page, these fix its top left corner: the column from 1 at the left, and inches down from the top of the page. |
| *standby* | `yes` if it runs only where there's a hole. Then it can't have a fixed position. With `no` or a blank, it's an ordinary ad. |

**Stories** has a row for each story.

| Column | Meaning |
|-|-|
| slug | A unique name. |
| length | In column inches, with its headline and any art. |
| priority | A whole number. The lowest goes first, and the file's order breaks ties. |
| *section* | All of it runs in this section. |
| *page* | It starts on this page. |
| *jump_after* | The most that may run on its first page, to leave room there for other stories. |

Pages are numbered up to 999 and have up to 99 columns, and a depth or length is under 10,000
inches.

## How it lays them out

**Ordinary ads go first.** They stack from the bottom, against the page's outside edge. Those that
have a choice of pages are spread evenly, and go on a section's first page, its front, last. If one
doesn't fit, others move to other pages to make room. If they can't all run, fixed ads come first,
then those booked for a page, then for a section, then the rest. Within each, the larger ad wins,
and then the earlier row.

An ad that's too deep to leave an inch of text above it stands against the outside edge, unless it's
fixed, and the next such ad stands beside it. That gives way if the page's other ads and tied parts
wouldn't then fit, or on a page so crowded that no way to restack them is found.

Ads don't move to keep another off a front, so mark fronts `open`. A page where a section resumes
counts as a front.

**Stories fill the rest** by priority, in neighboring columns that start level and wrap around the
ads. A story runs whole on the earliest page that can hold it. If none can, it jumps to a later one,
and each part gives a quarter inch to a jump line: `see A4` and `from A1`. It's never cut. If it
doesn't fit, the report says how much room there was. A story that's cut to that room may still not
fit, as when it's then allowed fewer parts. And one story's shape can shut out the next, though the
page has the inches for both.

**Ads make way.** When a story would be left out, ads that have a choice leave the pages that it may
use: those of its section, and those that it could jump to. Each keeps its booking, stays apart from
its competitors, and goes on a section's front last. Every story above it that was running still
runs, though it may move or jump. One below it may lose its room to a moved ad. Nothing moves unless
that brings a story in.

Other stories make way too, but only for a story that names a page. They leave that page, or one of
them finds new room anywhere that it may run, and an ad can move to give it that. One that names a
page doesn't give up its start there. A higher story isn't moved only to free a section for a lower
one, even to let an ad take its place, so filler for News doesn't send the lead to Sports.

**Filler is safe to add.** Stories rank by priority, and then by row. Adding stories below all the
others never leaves out a story or an ordinary ad that ran without them, though those may move, and
a story may jump.

**Standby ads plug the holes.** They're the paper's own promotions, and ads sold to run only if
there's room. They go in last, so they depend on the room that the stories leave, and nothing moves
for them. They go in row order, so list first the ones that matter most. Each runs once at most, on
the earliest page that it may run on and that has a free rectangle of its size, with section fronts
tried last. There it goes as low as it can, and then as near the outside edge. Like any ad, it keeps
to its section or page, stays off an open page that it doesn't name, and stays apart from its
competitors.

A standby ad's line under the page ends with `, standby`. `Ads placed` counts only ordinary ads, and
is followed by a line such as `Standby ads placed: 1 of 3`. Those left out are listed last, with
their reasons, under `Standby ads that didn't run`. They never affect the exit code.

## Locking the pages that have gone to press

`--save PLAN` also writes the layout to that file, even if things were left out. Later,
`--from PLAN --lock PAGES` keeps those pages as PLAN has them, and lays out the rest afresh around
them. PAGES is a list such as `A1,C1-C6`. `--lock` may be repeated, and its lists add up. Only those
pages are locked, so list all of them each time. `--save` may name the same PLAN, and a failed save
or a refused run leaves it whole. Giving `--from` or `--save` twice exits with 2, and writes
nothing.

**PLAN is the fallback.** If the fresh layout would leave out a story or an ordinary ad that PLAN
runs, the unlocked pages go back to how PLAN has them. So with no file changed, none is lost unless
something that outranks it comes in, as can happen when the search finds room that it missed before.
Ordinary ads outrank stories. Once something has come in, or has to run elsewhere than in PLAN, all
that ranks below it is laid out afresh. A story that falls back on PLAN keeps PLAN's parts, even a
short one that only a `jump_after`, since removed, allowed.

**A locked page** gains and loses nothing, even in its free space, and its ads keep their
competitors off the facing page. Ads are matched by id, stories by slug and pages by label, so rows
may be reordered and pages added. Names, categories, priorities and a story's total length print as
the files now have them. What could only start on locked pages is reported:
`It needs a page that's locked.`

A standby ad on a locked page is locked like any other, so it keeps even an ordinary competitor off
the facing page. Those that PLAN has on unlocked pages go in afresh, last.

**A story with a part on a locked page is tied.** It keeps all of its pages, so its jump lines stay
true, and its unlocked parts keep their room ahead of any ad or story. If its length changes, its
last unlocked part takes the difference, and the tied parts on that page may move within it. Ads
that have a choice make way, the largest first, but no ordinary ad is left out for the extra length.

**A tied part moves for an ordinary ad,** fixed or not, that would otherwise be left out. It stays
on its unlocked page, at the length that PLAN gives it. Other ads may change pages for that, but
none is left out. It never moves for a standby ad. An ad that comes in this way can get the story's
extra length refused.

Cutting a tied story doesn't let in an ordinary ad that its old length shut out, since those ads are
chosen with the tied parts at the lengths in PLAN. Saving, and running again from that plan, does.

**If the files no longer allow a locked page,** no dummy is printed, the exit code is 2, and the
message names the page and any ad or story at fault. That's when:

- The page is missing from the edition or PLAN, or its section, grid or flag has changed.
- An ad or story on it is gone, an ad's size has changed, or the files now rule out its place or a
  tied part's.
- Two locked ads now compete on one spread.
- A tied story can't take its new length: all of it is locked, a part would be too short or exceed
  `jump_after`, or no room is found. Then the message says how much room there was.

A missing or damaged PLAN, or a malformed PAGES, also exits with 2.

## How sure it is

The proofs start from the edition as it was read, and stop at the layout, before it's drawn. They
don't show that a run finishes, or that anything runs which could: leaving everything out would
satisfy most of them. Those things are only tested.

**Checked on every run.** A finished layout has to pass a check before anything is printed, and the
program would panic if it didn't. It's proved that a layout which passes keeps these rules:

- No two ads, columns of text or jump lines overlap, or run off the page or into the flag.
- Every ad is either marked as left out, or runs at its size where it was booked. A fixed one is
  exactly at its position.
- Competitors don't share a page or sit on facing pages.
- Every story is either marked as left out, or starts where it was booked and has room for its whole
  length. All of it is in its section, and no more than `jump_after` is on its first page.
- A story's parts are on later and later pages. Each has a quarter-inch line that names the next
  part's page and one that names the page before, except at the story's two ends.
- A part's columns are single columns, side by side, and start level. Its `from` line heads the
  first of them, and its `see` line ends the last.
- A locked page has exactly the ads and text that were locked on it, and a tied story runs on just
  the pages that it had. Reading those from PLAN, and matching them with the files, is only tested.

**Proved outright.** These rules compare two runs that both give a dummy. If any pages are locked,
both runs have to lock the same ones from the same PLAN.

- A story that runs still runs when stories are added below all the others in rank, in any rows, and
  nothing else changes.
- Changing the stories doesn't change which ordinary ads run, or why the others are left out. So no
  ordinary ad is left out for a story, except for a tied one, at the length it has in PLAN. That
  moving ads never brings in one that was left out is checked on every move.
- Adding standby ads never moves or leaves out a story or an ordinary ad. What's proved is that
  those are laid out from a copy of the edition, and that putting in the standby ads changes none of
  their places. That the copy is the same with standby ads as without is only tested.

Runs from different plans aren't covered. A standby ad that PLAN has on a locked page keeps its
competitors off the facing page, so it can move or leave out an ordinary ad or a story.

These steps are proved too:

- Stories are ranked by priority, and then by row.
- As each story is added, no ordinary ad or earlier story moves unless that brings a story in.
- Moving tied parts to let ads in leaves out no ad that was placed before they moved.
- Dividing a story among pages loses none of its length, and each jump line gets the right page.
- The search of one page for a standby ad finds a free rectangle of its size whenever there is one.
  It picks the lowest, and then the nearest to one edge. Choosing the page, listing what's already
  on it and telling which edge is the outside are only tested.

**Only tested.** These hold in the tests, and aren't proved:

- On small editions, an ordinary ad is left out only if a brute-force search can't fit it either,
  and it's called a conflict when keeping competitors apart is the cause.
- On small pages, a tall ad stays out of the row at the outside edge only if a brute-force search
  finds no way for it to join.
- A story that's left out wouldn't fit in the room that stories of lower rank took. On small
  editions, a brute-force search tries every choice of pages for it.
- Ads make way. On small editions of one-column pages, a story is left out only if a brute-force
  search finds no pages for the ads that leave it room, with the other stories on their pages and
  no room for a higher one that's left out. An ad moves to a front only if every such arrangement
  needs that.
- Adding a story that names only a section sends no higher story's text out of that section, except
  back to where PLAN has it.
- Ads and stories make way for a story that names a page, and later stories leave no room for one
  that's left out. On small editions of one-column pages, it runs if a brute-force search finds room
  by one move of an ad and one of a story.
- Each standby ad gets the page and the place that a brute-force search gives it, with locks or
  without. Adding them changes no other ad's or story's reason, and not the exit code.
- In a run without locks, a story doesn't have too many parts, and no part or column is too short.
- The drawing matches the layout. Random editions' pages are read back from their borders and
  rulers. Each ad, story and jump line has to be just where the layout has it, with the right words,
  and the list under the page has to agree.
- The report gives a reason for everything that's left out.
- The files are read as this page describes, and the right names count as the same.
- A plan reads back as it was saved, and damage to it is noticed. A kill, a power cut or a failing
  disk during a save leaves the old plan or the new one.
- Locked pages are drawn as they were, with rows shuffled and pages added, and a tied story's
  unlocked parts keep their places unless an ad comes in by their moving.
- On a small page with one tied part, an ad is left out only if a brute-force search finds no room
  for it, whatever the part's shape. That leaves out pages with a fixed ad and several others.
- With no file changed, locking loses no story or ordinary ad unless a higher one comes in.
- Each refusal of a lock is made when it should be, and what a lock leaves out gets the right
  reason.
- On small editions of one-column pages, a tied story can grow into all the room that a brute-force
  search finds by moving ads. One that's refused fits when it's cut to the length that's given.
- test/large.py runs 999 pages, heavy news days and badly overbooked editions through the built
  program, and test/locks.py sends large editions to press a few pages at a time. test/standby.py
  compares large editions with and without standby ads, and test/readme.py runs the examples above.

## Speed, and the searches' limits

A 96-page edition takes a second or so, and up to about three with a quarter of its stories left
out. It takes about ten if it's nearly full of ads or has thousands that could go on any page. Each
story that names a page adds to that, and 999 pages with 300 of them take up to a minute. Stories
that are left out add about a second for every hundred. A run with locks takes about as long as one
without.

Each search has a limit, so something can be reported that a person could have fitted. The numbers
below are in src/search_limits.stet.

**The search for room for an ad** can stop even in an edition that's far from full. The report says
so of each ad that it gave up on, since there might still be a way to fit it.

**Making way for a story** has these limits for each story:

- It clears the ads from up to 12 sets of pages: 6 single pages, and 6 larger sets.
- It tries each ad on the 6 inside pages with the most room, and lets ads bump others twice.
- It stops after 1,000 tries, or fewer once the pages and the stories that run number over 120. Then
  it has 120,000 divided by that number, and at least 80. A try on a crowded page counts as several.
- For a story that names a page, it then has as many tries to move one other story too. It picks
  from 24 stories, starting on that page. For each it tries up to 7 ways, and each way clears the
  ads from one page, or from none.
- If all that fails, it searches once more with 6 section fronts as well.

**Moving a tied part for an ad** tries up to 100 pages for each ad, and a page with several tied
parts counts once for each. On a page, it moves each tied part alone, then those in the ads' way,
and then all of them. It shapes them around the ads gathered in a corner, or around just the fixed
ones, so it can miss room that needs several ads scattered around a fixed one. The report doesn't
say when this search stopped.

**The search for a tied story's extra length** can miss room on a nearly full page.
