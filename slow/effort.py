#!/usr/bin/env python3
# Checks that a high effort neither crashes nor fills the memory, on files that are built to be
# hard. It takes several minutes.
#
#     PROGRAM=tmp/main slow/effort.py
import os
import random
import resource
import subprocess
import time

from kitchen import FOODS, file_with

MOST_MEGABYTES = 1500


def check(name, lines, effort, summary, seconds=None):
    """If `seconds` is given, a search that's still going then is stopped, and only its memory
    counts."""
    start = time.monotonic()
    command = [os.environ["PROGRAM"], "--effort", str(effort)]
    try:
        file = file_with(lines)
        run = subprocess.run(command, input=file, capture_output=True, text=True, timeout=seconds)
        assert run.returncode == 0, (name, run.returncode, run.stderr)
        assert run.stdout.startswith(f"{summary} for 64 diners.\n"), (name, run.stdout[:200])
    except subprocess.TimeoutExpired:
        pass

    megabytes = resource.getrusage(resource.RUSAGE_CHILDREN).ru_maxrss // 1024
    print(f"{name}: {time.monotonic() - start:.0f} s, at most {megabytes} MB so far", flush=True)
    assert megabytes <= MOST_MEGABYTES, name


# The gravy has 12,288 variations, and the search lists them again for each recipe that uses it.
pairs = [f"{FOODS[n]} or {FOODS[n + 1]}" for n in range(4, 28, 2)]
gravy = f"sauce gravy: {', '.join(pairs)}, f0 or f1, f1 or f2, f2 or f0"
for keyword in ["sauce", "main"]:
    lines = [gravy, "main stew: gravy"] + [f"{keyword} r{n}: gravy" for n in range(200_000)]
    check(f"one gravy in 200,000 {keyword}s", lines, 1_000_000, "3 mains and 1 side", seconds=60)

# Each of 27 diners can only have their own main. The others have four million ways to share one.
rng, mains = random.Random(0), []
for n in range(4069):
    foods = rng.sample(FOODS[28:], 20)
    choices = [f"{a} or {b}" for a, b in zip(foods[::2], foods[1::2])]
    mains.append(f"main m{n}: {', '.join(FOODS[:27] + choices)}")
for own in FOODS[:27]:
    foods = [food for food in FOODS[:27] if food != own] + rng.sample(FOODS[27:], 12)
    mains.append(f"main own {own}: {', '.join(foods)}")
check("four million candidates", mains, 300, "27 mains and 1 side")
