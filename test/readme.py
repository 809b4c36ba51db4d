#!/usr/bin/env python3
"""Runs README.md's examples, and checks that they print what it shows. A ⋮ there skips lines."""
import os
import re
import subprocess
from pathlib import Path

project = Path(__file__).resolve().parent.parent
Path("example").symlink_to(project / "example")
Path("tmp").mkdir()
Path("tmp/main").symlink_to(os.environ["PROGRAM"])

blocks = re.findall(r"^```(sh|text)\n(.*?)^```", (project / "README.md").read_text("utf-8"),
                    re.M | re.S)
assert blocks
for kind, block in blocks:
    if kind == "sh":
        run = subprocess.run(block.replace("stet build\n", ""), shell=True, capture_output=True,
                             encoding="utf-8", timeout=60)
        assert run.stderr == "", run.stderr
    else:
        shown = "(?:.*\n)+?".join(re.escape(piece) for piece in re.split(r" *⋮\n", block))
        assert re.fullmatch(shown, run.stdout), f"README.md shows\n{block}but got\n{run.stdout}"
