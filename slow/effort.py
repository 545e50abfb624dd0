#!/usr/bin/env python3
# Checks that a high effort still ends with a plan, on files that are built to be hard. It takes
# several minutes.
#
#     PROGRAM=tmp/main slow/effort.py
import os
import random
import subprocess
import time

FOODS = [f"f{n}" for n in range(64)]


def check(name, lines, effort, summary):
    """The lines declare the sauces and mains. Each diner is allergic to one of the foods."""
    lines = [f"plain: rice, {', '.join(FOODS)}", *lines, "side pilaf: rice", "household Lind"]
    lines += [f"diner {food}: allergic to {food}" for food in FOODS]
    start = time.monotonic()
    command = [os.environ["PROGRAM"], "--effort", str(effort)]
    run = subprocess.run(command, input="\n".join(lines), capture_output=True, text=True)
    assert run.returncode == 0, (name, run.returncode, run.stderr)
    assert run.stdout.startswith(f"{summary} for 64 diners.\n"), (name, run.stdout[:200])
    print(f"{name}: {time.monotonic() - start:.0f} s", flush=True)


# Each of 27 diners can only have their own main. The others have four million ways to share one.
rng, mains = random.Random(0), []
for n in range(4069):
    foods = rng.sample(FOODS[28:], 20)
    choices = [f"{a} or {b}" for a, b in zip(foods[::2], foods[1::2])]
    mains.append(f"main m{n}: {', '.join(FOODS[:27] + choices)}")
for own in FOODS[:27]:
    foods = [food for food in FOODS[:27] if food != own] + rng.sample(FOODS[27:], 12)
    mains.append(f"main own {own}: {', '.join(foods)}")
check("four million candidates", mains, 300, "27 mains and 1 side")
