#!/usr/bin/env python3
"""Runs the built program on large editions, and checks the rules from what it prints."""
import re
from collections import defaultdict

from editions import SIZES, classified_ad, four_sections, rng, run_program, standard_ad, write


def standard_ads(count, pages):
    return [standard_ad(at, rng.choice(SIZES), pages) for at in range(count)]


def for_any_page(lengths):
    return [[f"s{at}", length, rng.randint(1, 9), ""] for at, length in enumerate(lengths)]


def ranked_stories(count, pages):
    """A third of them name an inside page."""
    return [[f"s{at}", rng.randint(4, 35), 1 + 9 * at // count,
             rng.randint(2, pages) if rng.random() < 1 / 3 else ""] for at in range(count)]


def check(pages, columns, depth, ads, stories, seconds=180):
    """Returns the numbers of the ads and of the stories that were placed."""
    lengths = [length for _, length, _, _ in stories]
    write("sections.csv", "section,pages,columns,depth", [["News", f"1-{pages}", columns, depth]])
    write("ads.csv", "id,advertiser,category,width,depth,page,column,top", ads)
    write("stories.csv", "slug,length,priority,page", stories)
    run = run_program(seconds=seconds)
    drawing, report = run.stdout.split("\nReport\n")

    placed, parts, firms = set(), defaultdict(list), defaultdict(set)
    for line in drawing.splitlines():
        if found := re.match(r"Page (\d+) ", line):
            page = int(found[1])
        elif found := re.match(r"  col (\d+)\S* +([\d.]+)-\S+ in +ad (\d+) ", line):
            number, firm, category, _, _, *fixed = ads[int(found[3])]
            assert number not in placed, line
            assert fixed in (["", "", ""], [page, int(found[1]), float(found[2])]), line
            placed.add(number)
            firms[page // 2, category].add(firm)
        elif found := re.match(r"  col .* in +s(\d+) +([\d.]+) in.*priority \d(.*)", line):
            parts[int(found[1])].append((page, float(found[2]), found[3]))

    assert all(len(together) == 1 for together in firms.values())
    for story, run_of_parts in parts.items():
        assert round(sum(length for _, length, _ in run_of_parts), 2) == lengths[story]
        for at, (_, _, lines) in enumerate(run_of_parts):
            back = f", from {run_of_parts[at - 1][0]}" if at > 0 else ""
            on = f", see {run_of_parts[at + 1][0]}" if at + 1 < len(run_of_parts) else ""
            assert lines == back + on, story

    ads_reported = [int(number) for number in re.findall(r"^- ad (\d+) ", report, re.M)]
    stories_reported = [int(number) for number in re.findall(r"^- s(\d+),", report, re.M)]
    assert sorted([*placed, *ads_reported]) == list(range(len(ads)))
    assert sorted([*parts, *stories_reported]) == list(range(len(lengths)))
    assert run.returncode == (1 if ads_reported or stories_reported else 0), run.stderr
    print(f"{pages} pages: {len(placed)} of {len(ads)} ads, {len(parts)} of {len(lengths)} stories")
    return placed, set(parts)


def check_adding_stories(pages, ad_count, story_count):
    """Adds the stories from the top down, a fifth at a time."""
    booked = standard_ads(ad_count, pages)
    ranked = ranked_stories(story_count, pages)
    ads_alone, ran = check(pages, 6, 21, booked, [])
    for fifths in range(1, 6):
        ads, running = check(pages, 6, 21, booked, ranked[:story_count * fifths // 5], seconds=20)
        assert ads == ads_alone, f"stories decided whether ads {ads ^ ads_alone} run"
        assert ran <= running, f"filler knocked out stories {ran - running}"
        ran = running


def check_with_classifieds(news_pages, classified_pages, story_count, share_by_page):
    """The classified section is nearly full, and a share of its ads are booked for a page. Every
    story names a page, which for a few is in that section."""
    write("sections.csv", "section,pages,columns,depth",
          [["News", f"A1-{news_pages}", 6, 21], ["Classified", f"C1-{classified_pages}", 10, 21]])
    ads = [[*ad[:5], "News", ""] for ad in standard_ads(2 * news_pages, news_pages)]
    for at in range(155 * classified_pages):
        page = f"C{1 + at % classified_pages}" if rng.random() < share_by_page else ""
        ads.append([*classified_ad(f"c{at}"), "Classified", page])
    write("ads.csv", "id,advertiser,category,width,depth,section,page", ads)
    pages = [f"A{rng.randint(1, news_pages)}" for _ in range(story_count - 2)] + ["C1", "C2"]
    write("stories.csv", "slug,length,priority,page",
          [[f"s{at}", rng.randint(4, 35), rng.randint(1, 9), page] for at, page in enumerate(pages)])
    report = run_program(seconds=20).stdout.split("\nReport\n")[1]
    assert f"Ads placed: {len(ads)} of {len(ads)}\n" in report, report
    assert int(re.search(r"Stories placed: (\d+)", report)[1]) > story_count / 2, report


def left_out_of_four_sections(pages, fullness, share_for_news, longest):
    """Returns the share of the stories that are left out, of an edition with three ads to a page
    that could run anywhere. The stories would take `fullness` of the room that the ads leave."""
    write("sections.csv", "section,pages,columns,depth", four_sections(pages))
    ads = [ad[:5] for ad in standard_ads(3 * pages, pages)]
    write("ads.csv", "id,advertiser,category,width,depth", ads)
    room = pages * 6 * 21 - sum(width * depth for *_, width, depth in ads)
    stories = [[f"s{at}", rng.randint(4, longest), rng.randint(1, 9),
                "News" if rng.random() < share_for_news else rng.choice(["Sports", "Life", "Money"])]
               for at in range(int(fullness * room / ((4 + longest) / 2)))]
    write("stories.csv", "slug,length,priority,section", stories)
    placed = int(re.search(r"Stories placed: (\d+)", run_program(seconds=15).stdout)[1])
    print(f"{pages} pages in four sections: {placed} of {len(stories)} stories")
    return 1 - placed / len(stories)


# The most pages that a letter can have.
ads, stories = check(999, 6, 21, standard_ads(2000, 999),
                     for_any_page([rng.randint(5, 150) for _ in range(1500)]))
assert len(ads) > 1950 and len(stories) > 700

# Twice as many ads as there's room for, so the search often runs to its limit.
ads, _ = check(24, 6, 21, standard_ads(180, 24), for_any_page([10] * 20))
assert len(ads) > 60

# Overbooked pages of small ads in many sizes, which are the slowest to stack.
ads, _ = check(4, 10, 21, [[*classified_ad(at), "", "", ""] for at in range(800)], [])
assert len(ads) > 550

# The largest page.
ads, stories = check(1, 99, 9999.99, [[0, "firm", "kind", 99, 50, "", "", ""]],
                     for_any_page([9999.99] * 20))
assert (len(ads), len(stories)) == (1, 20)

# So full of ads that the search reaches its limit, and then the order in which it tries the pages
# decides which of them run. The seed was picked to give such an edition.
rng.seed(15)
check_adding_stories(12, 48, 30)

# Ordinary editions.
for _ in range(10):
    check_adding_stories(24, 60, 75)
check_adding_stories(96, 240, 300)

# Nearly full of ads, so that moving one for a story is a hard search.
check(96, 6, 21, standard_ads(350, 96), ranked_stories(300, 96), seconds=60)

# Many small ads, which few stories could find in their way.
for share_by_page in [0, 0.5, 1]:
    check_with_classifieds(84, 12, 400, share_by_page)

# A heavy news day, on which the ads have to leave News. With none moving, a third is left out.
shares = [left_out_of_four_sections(24, 0.75, 0.55, 35) for _ in range(30)]
assert sum(shares) / len(shares) < 0.02, shares
assert left_out_of_four_sections(96, 0.75, 0.55, 35) < 0.05

# Too many stories everywhere, so that the search for each one that's left out runs to its limit.
for fullness, longest in [(1.4, 8), (1.5, 35), (2, 150)]:
    assert left_out_of_four_sections(96, fullness, 0.35, longest) > 0.2
