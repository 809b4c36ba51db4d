#!/usr/bin/env python3
"""Runs the built program on large editions with and without standby ads, and compares the two."""
import re

from editions import SIZES, rng, run_program, standard_ad, write

FEWER_SIZES = [size for size in SIZES if size not in [(6, 21), (3, 21), (2, 5.25), (1, 3.5)]]


def booking(name, size, standby):
    """Half of them have no category."""
    row = standard_ad(name, size)
    row[2] = rng.choice(["", row[2]])
    return [*row, standby]


def run(ads):
    """Returns the exit code, the pages' headings and lists, and the report."""
    write("ads.csv", "id,advertiser,category,width,depth,standby", ads)
    result = run_program(seconds=180)
    print(f"{len(ads)} ads: {result.took:.1f} s")
    assert result.returncode in (0, 1), result.stderr
    drawing, report = result.stdout.split("\nReport\n")
    return result.returncode, re.findall(r"^(?:Page|  col) .*", drawing, re.M), report


def compare(grid, ad_count, lengths, standby_sizes):
    write("sections.csv", "section,pages,columns,depth", [["News", *grid]])
    write("stories.csv", "slug,length,priority",
          [[f"s{at}", length, rng.randint(1, 9)] for at, length in enumerate(lengths)])
    standby = [booking(f"x{at}", size, "yes") for at, size in enumerate(standby_sizes)]
    ads = standby + [booking(at, rng.choice(FEWER_SIZES), "") for at in range(ad_count)]
    rng.shuffle(ads)
    plain_code, plain_lists, plain_report = run([row for row in ads if not row[-1]])
    code, lists, report = run(ads)

    placed = [line.split()[5] for line in lists if line.endswith(", standby")]
    report, _, left_out = report.partition("\nStandby ads that didn't run\n")
    count = f"Standby ads placed: {len(placed)} of {len(standby)}\n"
    print(count, end="")
    assert placed and count in report
    assert (code, report.replace(count, "")) == (plain_code, plain_report)
    assert ([line.split() for line in lists if not line.endswith(", standby")]
            == [line.split() for line in plain_lists])
    assert (sorted(placed + re.findall(r"^- ad (\S+) ", left_out, re.M))
            == sorted(row[0] for row in standby))


compare(["1-96", 6, 21], 240, [rng.randint(4, 35) for _ in range(300)],
        rng.choices(FEWER_SIZES, k=300))

# The most pages that a letter can have.
compare(["1-999", 6, 21], 2000, [rng.randint(5, 150) for _ in range(900)],
        rng.choices(FEWER_SIZES, k=5000))

# The largest page, broken up by ads of many sizes.
compare(["1", 99, 9999.99], 20, [9999.99] * 20,
        [(rng.randint(1, 20), rng.randint(1, 10_000) / 100) for _ in range(3000)])
