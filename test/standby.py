#!/usr/bin/env python3
"""Runs the built program on large editions with and without standby ads, and compares the two."""
import csv
import os
import random
import re
import subprocess
import time

SIZES = [(6, 10.5), (3, 10.5), (4, 10), (3, 7), (3, 5.25), (2, 7), (2, 3.5), (2, 2), (1, 2)]
rng = random.Random(1)


def write(name, header, rows):
    with open(name, "w", newline="") as file:
        csv.writer(file).writerows([header.split(","), *rows])


def ad(name, size, standby):
    kind = rng.randrange(25)
    return [name, f"firm{kind}-{rng.randrange(9)}", rng.choice(["", f"kind{kind}"]), *size, standby]


def run(ads):
    """Returns the exit code, the pages' headings and lists, and the report."""
    write("ads.csv", "id,advertiser,category,width,depth,standby", ads)
    started = time.monotonic()
    result = subprocess.run([os.environ["PROGRAM"], "sections.csv", "ads.csv", "stories.csv"],
                            capture_output=True, encoding="utf-8", timeout=180)
    print(f"{len(ads)} ads: {time.monotonic() - started:.1f} s")
    assert result.returncode in (0, 1), result.stderr
    drawing, report = result.stdout.split("\nReport\n")
    return result.returncode, re.findall(r"^(?:Page|  col) .*", drawing, re.M), report


def compare(grid, ad_count, lengths, standby_sizes):
    write("sections.csv", "section,pages,columns,depth", [["News", *grid]])
    write("stories.csv", "slug,length,priority",
          [[f"s{at}", length, rng.randint(1, 9)] for at, length in enumerate(lengths)])
    standby = [ad(f"x{at}", size, "yes") for at, size in enumerate(standby_sizes)]
    ads = standby + [ad(at, rng.choice(SIZES), "") for at in range(ad_count)]
    rng.shuffle(ads)
    plain_code, plain_lists, plain_report = run([row for row in ads if not row[-1]])
    code, lists, report = run(ads)

    placed = [line.split()[5] for line in lists if line.endswith(", standby")]
    report, _, left_out = report.partition("\nStandby ads that didn't run\n")
    count = f"Standby ads placed: {len(placed)} of {len(standby)}\n"
    print(count, end="")
    assert placed and count in report
    assert (code, report.replace(count, "")) == (plain_code, plain_report)
    assert ([line.split() for line in lists if not line.endswith(", standby")]
            == [line.split() for line in plain_lists])
    assert (sorted(placed + re.findall(r"^- ad (\S+) ", left_out, re.M))
            == sorted(row[0] for row in standby))


compare(["1-96", 6, 21], 240, [rng.randint(4, 35) for _ in range(300)], rng.choices(SIZES, k=300))

# The most pages that a letter can have.
compare(["1-999", 6, 21], 2000, [rng.randint(5, 150) for _ in range(900)],
        rng.choices(SIZES, k=5000))

# The largest page, broken up by ads of many sizes.
compare(["1", 99, 9999.99], 20, [9999.99] * 20,
        [(rng.randint(1, 20), rng.randint(1, 10_000) / 100) for _ in range(3000)])
