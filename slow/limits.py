#!/usr/bin/env python3
# Checks that small but tangled kitchens, of many shapes, each get a plan in a few seconds and
# modest memory. It takes a minute or two, and the limits assume a fairly recent machine.
#
#     PROGRAM=tmp/main slow/limits.py
import os
import random
import subprocess
import sys
import tempfile

from kitchen import FOODS, file_with

MOST_SECONDS = 6
MOST_MEGABYTES = 250
failures = []


def check(name, lines, expected_code=0):
    with tempfile.TemporaryFile() as file:
        file.write(file_with(lines).encode())
        file.seek(0)
        run = subprocess.Popen([os.environ["PROGRAM"]], stdin=file, stdout=subprocess.DEVNULL)
        _, status, usage = os.wait4(run.pid, 0)

    seconds = usage.ru_utime + usage.ru_stime
    megabytes = usage.ru_maxrss // 1024
    outcome = f"{name}: {seconds:.1f} s, {megabytes} MB"
    print(outcome, flush=True)
    exit_code = os.waitstatus_to_exitcode(status)
    if exit_code != expected_code or seconds > MOST_SECONDS or megabytes > MOST_MEGABYTES:
        failures.append(outcome)


def variations(rng, fixed, pairs):
    """Returns slots that rule out `fixed` diners, and one of each of `pairs` pairs."""
    foods = rng.sample(FOODS, fixed + 2 * pairs)
    choices = [" or ".join(foods[at : at + 2]) for at in range(fixed, len(foods), 2)]
    return ", ".join(foods[:fixed] + choices)


rng = random.Random(0)

# These make sure that everyone can be fed.
own_mains = [f"main own {own}: {', '.join(food for food in FOODS if food != own)}" for own in FOODS]

for pairs in [8, 12, 14, 16]:
    for fixed in [12, 16, 20, 22, 24, 28, 32]:
        for total in [1 << 17, 1 << 18]:
            mains = [f"main m{n}: {variations(rng, fixed, pairs)}" for n in range(total >> pairs)]
            check(f"{len(mains)} mains of {fixed} foods and {pairs} choices", mains + own_mains)

# The sauce has 65,536 variations, and three diners can't share a main.
sauce = f"sauce gravy: {variations(rng, 0, 16)}"
quarrel = "f0 or f1, f1 or f2, f2 or f0"
for count in [30, 300, 3000]:
    repeats = " or ".join(["gravy"] * count)
    wrappers = [f"sauce s{n}: gravy" for n in range(count)]
    any_wrapper = " or ".join(f"s{n}" for n in range(count))
    for place, lines in {
        "substitutes": [f"main stew: {quarrel}, {repeats}"],
        "substitutes in a sauce": [f"sauce s: {repeats}", f"main stew: {quarrel}, s"],
        "slots": [f"main stew: {quarrel}" + ", gravy" * count],
        "sauces": [*wrappers, f"main stew: {quarrel}, {any_wrapper}"],
        "mains": [f"main m{n}: {quarrel}, gravy" for n in range(count)],
    }.items():
        check(f"one sauce in {count} {place}", [sauce, *lines])

# Nobody can have a main, since nothing says what's in the spices.
for size, main_count in [(1000, 1), (100, 100), (500, 1000), (10, 10_000)]:
    chain = [f"sauce s{n}: s{n + 1}" for n in range(size)] + ["sauce top: s0"]
    spices = ", ".join(f"spice {n}" for n in range(1 + 1000 // main_count))
    every_sauce = "sauce top: " + ", ".join(f"s{n}" for n in range(size))
    for shape, sauces in {
        "one deep reason": chain,
        "many deep reasons": chain + [f"sauce s{size}: {spices}"],
        "many reasons": [f"sauce s{n}: spice {n}" for n in range(size)] + [every_sauce],
        "many ways to one reason": [f"sauce s{n}: spice" for n in range(size)] + [every_sauce],
    }.items():
        mains = [f"main m{n}: top" for n in range(main_count)]
        check(f"{shape}, in {size} sauces and {main_count} mains", sauces + mains, expected_code=1)

sys.exit("\n".join(["Over the limits:", *failures]) if failures else 0)
