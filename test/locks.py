#!/usr/bin/env python3
"""Sends large editions to press a few pages at a time, and checks the locks from what's printed."""
import re
from pathlib import Path

from editions import classified_ad, four_sections, rng, run_program, standard_ad, write

PART = re.compile(r"^  col .* in +(s\d+) +([\d.]+) in", re.M)


class Edition:
    def __init__(self, sections, seconds):
        self.sections, self.seconds = sections, seconds
        self.ads, self.stories, self.pages, self.slowest = [], [], {}, 0

    def add(self, ads, stories):
        """A third of the stories have to jump."""
        names = ["", *(row[0] for row in self.sections)]
        for _ in range(ads):
            self.ads.append([*standard_ad(len(self.ads)), rng.choice(names)])
        for _ in range(stories):
            self.stories.append([f"s{len(self.stories)}", rng.randint(14, 35), rng.randint(1, 9),
                                 rng.choice(names), "", rng.choice(["", "", 10])])

    def run(self, locked):
        """Returns the refusal, or None once it has checked the locked pages."""
        write("sections.csv", "section,pages,columns,depth", self.sections)
        write("ads.csv", "id,advertiser,category,width,depth,section", self.ads)
        write("stories.csv", "slug,length,priority,section,page,jump_after", self.stories)
        options = ["--from", "plan", "--lock", ",".join(locked)] if locked else []
        saved = locked and Path("plan").read_bytes()
        run = run_program(*options, "--save", "plan", seconds=self.seconds)
        if locked:
            self.slowest = max(self.slowest, run.took)
        if run.returncode == 2:
            assert run.stdout == "" and Path("plan").read_bytes() == saved, run.stderr
            return run.stderr

        assert run.returncode in (0, 1), run.stderr
        self.left_out = set(re.findall(r"^- (ad \d+|s\d+)", run.stdout, re.M))
        drawn = re.split(r"^Page ", run.stdout.split("Report\n")[0], flags=re.M)[1:]
        before, self.pages = self.pages, {page.split()[0]: page for page in drawn}
        for label, page in self.pages.items():
            assert page.split("\n")[0].endswith(" · locked") == (label in locked), label
        for label in locked:
            assert as_pressed(self.pages[label]) == as_pressed(before[label]), label
        assert tied_pages(self.pages, locked) == tied_pages(before, locked)
        return None

    def run_and_cut(self, locked):
        """Cuts each story that's refused to the length that the refusal gives."""
        while refusal := self.run(locked):
            found = re.search(r": (s\d+) is now ([\d.]+) in, but there's room for only ([\d.]+)",
                              refusal)
            assert found and float(found[3]) < float(found[2]), refusal
            next(row for row in self.stories if row[0] == found[1])[1] = float(found[3])


def as_pressed(page):
    """The borders and rulers of a page's picture, and its list without the stories' totals."""
    lines = page.split("\n")[1:]
    return ([line[:6] + re.sub(r"[^─-╿░»·]", " ", line[6:])
             for line in lines if not line.startswith("  col ")],
            sorted(re.sub(r" of [\d.]+", "", line).split()
                   for line in lines if line.startswith("  col ")))


def tied_pages(pages, locked):
    """The pages of each story that has a part on a locked one."""
    stories = {}
    for label, page in pages.items():
        for slug, _ in PART.findall(page):
            stories.setdefault(slug, []).append(label)
    return {slug: labels for slug, labels in stories.items() if set(labels) & set(locked)}


def go_to_press(sections, ads, stories, rounds, gains, seconds=20):
    """Each round locks more pages, adds ads and stories, lengthens some and shuffles the rows."""
    edition = Edition(sections, seconds)
    edition.add(ads, stories)
    edition.run([])
    order = rng.sample(list(edition.pages), len(edition.pages))
    for done in range(1, rounds + 1):
        locked = order[:len(order) * done // rounds]
        tied = tied_pages(edition.pages, locked)
        can_grow = [row for row in edition.stories if tied.get(row[0], locked)[-1] not in locked]
        for row in can_grow[:gains]:
            row[1] = round(row[1] + rng.randint(1, 40), 2)
        edition.add(ads // 30, stories // 30)
        rng.shuffle(edition.ads)
        rng.shuffle(edition.stories)
        edition.run_and_cut(locked)
    print(f"{len(order)} pages, {ads} ads, {stories} stories: at most {edition.slowest:.1f} s")


def lock_unchanged(sections, ads, stories, rounds):
    """Each round locks other pages of an overfull edition, and changes no file."""
    edition = Edition(sections, seconds=30)
    edition.add(ads, stories)
    for row in edition.stories[::3]:
        row[3:5] = "", f"{rng.choice('ABCD')}{rng.randint(1, int(sections[0][1][3:]))}"
    by_rank = ([f"ad {row[0]}" for row in
                sorted(edition.ads, key=lambda row: (not row[5], -row[3] * row[4]))]
               + [row[0] for row in sorted(edition.stories, key=lambda row: row[2])])
    edition.run([])
    for _ in range(rounds):
        before = edition.left_out
        assert edition.run(rng.sample(list(edition.pages), len(edition.pages) // 6)) is None
        changed = [name for name in by_rank if (name in before) != (name in edition.left_out)]
        assert not changed or changed[0] in before, f"{changed[0]} is lost, and none higher gained"


def jump_into_classifieds(ads_per_page):
    """A story grows on a page of many small ads, which have to leave it one by one."""
    edition = Edition([["News", "A1-84", 6, 21], ["Classified", "C1-12", 10, 21]], seconds=30)
    edition.ads = [[*classified_ad(at, category=""), "Classified"]
                   for at in range(12 * ads_per_page)]
    edition.stories = [["s0", 6, 1, "", "C1", 3]]
    edition.run([])
    edition.stories[0][1] = 500
    edition.run_and_cut(["C1"])
    assert 30 < edition.stories[0][1] < 500, edition.stories
    print(f"{ads_per_page} classifieds to a page: at most {edition.slowest:.1f} s")


def book_around_jumps(late_ads):
    """Every other page is locked, and jumps to the rest. Then come far more ads than fit."""
    edition = Edition([["News", "A1-96", 6, 21]], seconds=30)
    edition.stories = [[f"s{at}", rng.randint(20, 36), 1, "", f"A{1 + at // 4 * 2}", 10]
                       for at in range(192)]
    edition.run([])
    edition.add(late_ads, 0)
    assert edition.run([f"A{number}" for number in range(1, 96, 2)]) is None
    print(f"{late_ads} late ads around tied parts: {edition.slowest:.1f} s")


for _ in range(10):
    go_to_press(four_sections(24), 60, 60, rounds=4, gains=5)
go_to_press(four_sections(96), 240, 200, rounds=4, gains=10)

# Overbooked with stories, so that ads keep trying to make way.
go_to_press(four_sections(96), 288, 300, rounds=3, gains=3)

for ads_per_page in [100, 150]:
    jump_into_classifieds(ads_per_page)

# The most pages that a letter can have.
go_to_press([["News", "1-999", 6, 21]], 2000, 1500, rounds=2, gains=3, seconds=120)

# Too many stories, and then so many ads that their search stops.
for _ in range(4):
    lock_unchanged(four_sections(24), 60, 100, rounds=2)
for _ in range(10):
    lock_unchanged(four_sections(24), 85, 20, rounds=3)
lock_unchanged(four_sections(96), 260, 400, rounds=2)

book_around_jumps(200)
