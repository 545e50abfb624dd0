#!/usr/bin/env python3
# Runs the built program, $PROGRAM, on large and awkward kitchens with 64 diners. Each printed plan
# is checked against the kitchen that it came from.
import os
import random
import subprocess
import time

DINERS = range(64)
FOODS = [f"f{n}" for n in range(120)]


def check(name, recipes, allergies, summary=None, is_fewest=None, options=(), environment={}):
    """`recipes` maps (keyword, name) to slots, and each slot is a list of options."""
    lines = ["plain: " + ", ".join(FOODS)]
    for (keyword, recipe), slots in recipes.items():
        lines.append(f"{keyword} {recipe}: " + ", ".join(" or ".join(slot) for slot in slots))
    for diner in DINERS:
        if diner % 4 == 0:
            lines.append(f"household h{diner // 4}")
        lines.append(f"diner {diner}: allergic to " + ", ".join(allergies[diner]))

    start = time.monotonic()
    command = [os.environ["PROGRAM"], *options]
    run = subprocess.run(
        command,
        input="\n".join(lines),
        env=os.environ | environment,
        capture_output=True,
        text=True,
        timeout=40,
    )
    seconds = time.monotonic() - start
    assert run.returncode == 0, (name, run.returncode, run.stderr, run.stdout[:300])

    served = []
    for label in run.stdout.split("\nLABELS\n\n")[1].split("\n\n"):
        title, *rest = label.strip().split("\n")
        fields = dict(line.strip().split(": ", 1) for line in rest)
        eaters = [int(diner) for diner in fields["For"].split(", ")]
        household, code, _, portions, _ = title.split()
        assert int(portions) == len(eaters), (name, title)
        for diner in eaters:
            assert household == f"h{diner // 4}:", (name, title)
            assert not set(allergies[diner]) & set(fields["Contains"].split(", ")), (name, title)
            served.append((diner, code[0]))

    assert sorted(served) == [(diner, course) for diner in DINERS for course in "MS"], name
    headline = run.stdout.split("\n")[0]
    assert summary is None or headline == f"{summary} for 64 diners.", (name, headline)
    assert is_fewest is None or ("No plan feeds as many" in run.stdout) == is_fewest, name
    print(f"{name}: {headline} {seconds:.1f} s")
    return run.stdout


def cookbook(rng, each):
    recipes, pool = {}, list(FOODS)
    for keyword, count, size in [("sauce", 40, 4), ("main", each, 10), ("side", each, 10)]:
        for n in range(count):
            slots = [rng.sample(pool, rng.choice([1, 1, 1, 1, 2, 3])) for _ in range(size)]
            recipes[keyword, f"{keyword}{n}"] = slots
            if keyword == "sauce":
                pool.append(f"sauce{n}")
    return recipes


rng = random.Random(1)
own_allergy = [[FOODS[diner]] for diner in DINERS]
rice = {("side", "rice"): [["f119"]]}

huge, picky = cookbook(rng, 5000), [rng.sample(FOODS, 10) for _ in DINERS]
plan = check("10,000 recipes", huge, picky, "3 mains and 3 sides", True)
assert check("with more effort", huge, picky, options=["--effort", "2"]) == plan
assert check("on one core", huge, picky, environment={"STET_CORES": "1"}) == plan
check("1,000 recipes", cookbook(rng, 500), picky, is_fewest=True)

# No recipe suits more than four diners, and 16 of them split the diners exactly.
order = rng.sample(DINERS, 64)
fours = [rng.sample(DINERS, 4) for _ in range(150)] + [order[n : n + 4] for n in range(0, 64, 4)]
mains = {
    ("main", f"m{n}"): [[FOODS[diner]] for diner in DINERS if diner not in four]
    for n, four in enumerate(fours)
}
check("a planted best plan", mains | rice, own_allergy, "16 mains and 1 side", is_fewest=True)

# Each slot keeps two diners apart, so this is graph coloring, with far too many variations to list.
slots = [[FOODS[a], FOODS[b]] for a in DINERS for b in range(a) if rng.random() < 0.2]
check("400 substitutions", {("main", "stew"): slots} | rice, own_allergy, is_fewest=False)

slots = [[FOODS[a], FOODS[b]] for a in DINERS for b in range(a)]
check("nobody can share", {("main", "stew"): slots} | rice, own_allergy, "64 mains and 1 side", True)

# Three diners can't share, and 19 pairs multiply that into more groups than one pass may hold.
slots = [["f0", "f1"], ["f1", "f2"], ["f2", "f0"]] + [FOODS[n : n + 2] for n in range(4, 42, 2)]
stew = {("main", "stew"): slots} | rice
check("1,500,000 variations", stew, own_allergy, "3 mains and 1 side")

# Each sauce uses the last one twice, so there are 2^100,000 paths to the allergens.
sauces = {("sauce", f"s{n + 1}"): [[f"s{n}"], [f"s{n}"]] for n in range(100_000)}
sauces["sauce", "s0"] = [["f0", "f1"], ["f1", "f2"], ["f2", "f0"]]
sauces["main", "stew"] = [["s100000"], ["f119"]]
check("sauces 100,000 deep", sauces | rice, own_allergy, "3 mains and 1 side", is_fewest=True)

# Two diners are allergic to a gravy that's made of all those sauces, and they're served the sauces.
sauces["sauce", "gravy"] = [["f118", "s100000"]]
allergies = [["gravy" if diner in (0, 63) else "f117"] for diner in DINERS]
plan = check("an allergen 100,000 deep", sauces | rice, allergies, "1 main and 1 side")
foods = ", ".join(sorted(["f0", "f1", "f2"] + [f"s{n}" for n in range(100_001)]))
lines = [f"  {diner}: allergic to gravy; gets {foods}\n" for diner in ["0 (h0)", "63 (h15)"]]
assert f"so ask these diners:\n{''.join(lines)}\nCOOK\n" in plan

# All 64 mains have a sauce whose first choice may be short for any of 100,000 longer names.
words = sorted(f"w{n}" for n in range(100_000))
longer = {("sauce", f"f118 {word}"): [["f117"]] for word in words}
longer["sauce", "gravy"] = [["f118"] + [f"x {word}" for word in words]]
longer["main", "stew"] = [["gravy"]] + [[FOODS[a], FOODS[b]] for a in DINERS for b in range(a)]
plan = check("100,000 longer names", longer | rice, own_allergy, "64 mains and 1 side")
lines = [f"  gravy: f118, not f118 {word}\n" for word in words]
assert f"no longer name was meant:\n{''.join(lines)}\nCOOK\n" in plan

# Sixteen diners are hard to feed, which is few enough to try every combination of the recipes.
for trial in range(25):
    suited = [rng.sample(range(16), rng.randint(2, 4)) for _ in range(35)]
    suited += [[diner] for diner in range(16)]
    masks = [sum(1 << diner for diner in group) for group in suited]
    reached, fewest = {0}, 0
    while 0xFFFF not in reached:
        reached, fewest = {fed | mask for fed in reached for mask in masks}, fewest + 1
    mains = {
        ("main", f"m{n}"): [[FOODS[diner]] for diner in range(16) if diner not in group]
        for n, group in enumerate(suited)
    }
    check(f"brute force {trial}", mains | rice, own_allergy, f"{fewest} mains and 1 side", True)
