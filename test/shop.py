#!/usr/bin/env python3
# Runs the built program, $PROGRAM, with --shop on large kitchens, and checks that what it prints
# adds up.
import collections
import decimal
import os
import random
import re
import subprocess
import time

FOODS = [f"f{n}" for n in range(120)]
rng = random.Random(1)


def run(lines, *options):
    text = "\n".join(["plain: " + ", ".join(FOODS), "household Lind", *lines])
    command = [os.environ["PROGRAM"], *options]
    return subprocess.run(command, input=text, capture_output=True, text=True, timeout=40)


def check(name, lines):
    """Every food is in grams, with 7.5 g in stock and packs of 40 g. Returns the batches."""
    lines = lines + [f"have: 7.5 g {food}\npacks: 40 g {food}" for food in FOODS]
    start = time.monotonic()
    shopped = run(lines, "--shop")
    print(f"{name}: {time.monotonic() - start:.2f} s")
    assert shopped.returncode == 0, (name, shopped.returncode, shopped.stderr)

    plan, weigh, buy = re.split("\n(?:WEIGH|BUY)\n\n", shopped.stdout)
    recipes = [line for line in lines if not line.startswith("have")]
    assert plan == run(re.sub(r"; makes .*|[\d.]+ g ", "", line) for line in recipes).stdout, name

    taken = collections.Counter()
    for amount, food in re.findall(r"([\d.]+) g ((?:B\d+ )?\w+)", re.sub(r" \(.*", "", weigh)):
        taken[food] += decimal.Decimal(amount)
    batches = re.findall(r"^(B.*): ([\d.]+) g(.*)$", weigh, re.M)
    totals = {batch: decimal.Decimal(size) for batch, size, _ in batches}
    for line in buy.splitlines():
        pattern = r"(\w+): (?:none|(\d+) x 40 g) \(need (.*) g, have 7.5 g\)"
        food, packs, need = re.fullmatch(pattern, line).groups("0")
        totals[food] = decimal.Decimal(need)
        assert 0 <= decimal.Decimal("7.5") + 40 * int(packs) - totals[food] < 40, (name, line)
    assert totals == taken, name
    return batches


lines, pool = [], list(FOODS)
for keyword, count, size in [("sauce", 40, 4), ("main", 5000, 10), ("side", 5000, 10)]:
    for n in range(count):
        slots = [rng.sample(pool, rng.randint(1, 3)) for _ in range(size)]
        slots = [[f"{rng.randint(1, 999) / 8} g {food}" for food in slot] for slot in slots]
        makes = "300 g" if keyword == "sauce" else "6 portions"
        lines.append(f"{keyword} {keyword}{n}: {', '.join(map(' or '.join, slots))}; makes {makes}")
        if keyword == "sauce":
            pool.append(f"sauce{n}")
picky = [f"diner {n}: allergic to {', '.join(rng.sample(FOODS, 15))}" for n in range(64)]
check("10,000 recipes", lines + picky)

# Those diners keep the search busy. For a few of them, nearly all the time goes on the amounts.
before = os.times()
assert run(lines + picky[:8], "--shop").returncode == 0
assert os.times().children_user - before.children_user < 1

# Each sauce uses the last one twice. The mains differ only at the bottom, so they share no batch.
chain = [f"sauce s{n + 1}: 1 g s{n}, 1 g s{n}; makes 2 g" for n in range(100_000)]
stew = ["main stew: 2 g s100000; makes 1 portion", "side rice: 1 g f119; makes 1 portion"]
quarrel = ["sauce s0: 1 g f0 or 2 g f1; makes 1 g", "diner A: dislikes f0", "diner B: dislikes f1"]
assert len(check("sauces 100,000 deep", chain + stew + quarrel)) == 2 * 100_001

# Just the unchanged chain takes from stock. Half of the top sauce is made, and none of the next.
stock = ["have: 1 g s100000"] + [f"have: 5 g s{n}" for n in range(100_000)]
batches = check("100,000 sauces in stock", chain + stew + quarrel + stock)
assert len(batches) == 2 + 100_001
assert [batch for batch in batches if batch[2]] == [
    ("B100002 s99999", "1", " (all from stock)"),
    ("B100003 s100000", "2", " (1 g from stock, make 1 g)"),
]

# Nobody can share a main, but all 64 mains share the batches.
slots = ", ".join(f"1 g f{a} or 2 g f{b}" for a in range(64) for b in range(a))
lines = [f"main stew: {slots}, 2 g s10000; makes 1 portion", "sauce s0: 1 g f100; makes 1 g"]
lines += [stew[1]] + [f"diner {n}: allergic to f{n}" for n in range(64)]
assert len(check("64 mains with 10,000 sauces", chain[:10_000] + lines)) == 10_001

# However many recipes have no amounts, they're all named.
refused = run([f"sauce s{n + 1}: s{n}" for n in range(100_000)] + stew + quarrel, "--shop")
names = ", ".join(sorted(f"s{n + 1}" for n in range(100_000)))
assert (refused.returncode, refused.stdout) == (2, "")
assert refused.stderr == f"fewest-dishes: no amounts for {names}\n", refused.stderr[-100:]
