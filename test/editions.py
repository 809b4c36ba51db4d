"""What the scripts here share: making ads, writing the three files, and running the program."""
import csv
import os
import random
import subprocess
import time

SIZES = [(6, 21), (6, 10.5), (3, 21), (3, 10.5), (4, 10), (3, 7), (3, 5.25), (2, 7), (2, 5.25),
         (2, 3.5), (2, 2), (1, 3.5), (1, 2)]

# A script draws all of its editions from this, so any change to the number or the order of the
# draws changes every edition after it. large.py counts on one of those.
rng = random.Random(1)


def write(name, header, rows):
    with open(name, "w", newline="") as file:
        csv.writer(file).writerows([header.split(","), *rows])


def standard_ad(name, size=None, pages=None):
    """Returns an id, advertiser, category, width and depth. Given a number of `pages`, it adds a
    page, column and top, which fix a tenth of the ads, and then it needs the `size`."""
    kind = rng.randrange(25)
    place = any_place(size, pages) if pages else []
    firm = f"firm{kind}-{rng.randrange(9)}"
    return [name, firm, f"kind{kind}", *(size or rng.choice(SIZES)), *place]


def any_place(size, pages):
    width, depth = size
    if rng.random() < 0.1:
        return [rng.randint(1, pages), rng.randint(1, 7 - width), 21 - depth]
    return ["", "", ""]


def classified_ad(name, category="kind"):
    return [name, "firm", category, rng.choice([1, 1, 2]), rng.randint(30, 150) / 100]


def four_sections(pages):
    return [[name, f"{letter}1-{pages // 4}", 6, 21]
            for name, letter in zip(["News", "Sports", "Life", "Money"], "ABCD")]


def run_program(*options, seconds):
    """Returns the finished run, with the time that it `took`. It fails after `seconds`."""
    started = time.monotonic()
    run = subprocess.run([os.environ["PROGRAM"], *options, "sections.csv", "ads.csv", "stories.csv"],
                         capture_output=True, encoding="utf-8", timeout=seconds)
    run.took = time.monotonic() - started
    return run
