#!/usr/bin/env python3
# Writes the kitchen files that the program is tuned on. Each has 64 diners in 16 households, 300
# foods, 60 sauces nested up to three deep, and 300, 1,000 or 5,000 mains with as many sides.
#
#     bench/kitchens.py FOLDER [COUNT [FIRST_SEED]]
import itertools
import pathlib
import random
import sys

SYLLABLES = "ba ca da fe gi ko la mi no pe ra sa ti vo zu an el in or ush chi sta bre mon".split()
RECIPE_COUNTS = [300, 1000, 5000]


def kitchen(seed, recipe_count):
    rng, taken = random.Random(seed), {"or"}

    def new_name(most_words):
        while True:
            words = range(rng.randint(1, most_words))
            name = " ".join("".join(rng.choices(SYLLABLES, k=rng.randint(2, 3))) for _ in words)
            if name not in taken:
                taken.add(name)
                return name

    plain = [new_name(2) for _ in range(200)]
    bought = [new_name(2) for _ in range(100)]
    foods = rng.sample(plain + bought, 300)
    allergens = rng.sample(plain, 14)
    popularity = list(itertools.accumulate(1 / (rank + 5) for rank in range(300)))
    substituted = rng.uniform(1 / 3, 4 / 5)

    def popular(count):
        chosen = {}
        while len(chosen) < count:
            chosen[rng.choices(foods, cum_weights=popularity)[0]] = True
        return list(chosen)

    def slots(count, sauces):
        listed = []
        for food in popular(count):
            options = [food]
            if rng.random() < substituted:
                options += [other for other in popular(3) if other != food][: rng.randint(1, 2)]
            if listed and rng.random() < 0.1:
                options.append("nothing")
            listed.append(" or ".join(options))
        return ", ".join(listed + sauces)

    lines = [f"plain: {', '.join(plain[at : at + 10])}" for at in range(0, 200, 10)]
    for at, name in enumerate(bought):
        contents = rng.sample(plain, rng.randint(1, 4))
        if rng.random() < 0.3:
            contents = list(dict.fromkeys(contents + [rng.choice(allergens)]))
        lines.append(f"ingredient {name}" + ("" if at < 4 else f": {', '.join(contents)}"))

    sauces = [new_name(2) for _ in range(60)]
    for at, name in enumerate(sauces):
        level = at // 20
        inner = [rng.choice(sauces[20 * level - 20 : 20 * level])] if level else []
        lines.append(f"sauce {name}: {slots(rng.randint(3, 6), inner)}")

    for course in ["main", "side"]:
        for _ in range(recipe_count):
            body = slots(rng.randint(6, 12), rng.sample(sauces, rng.randint(0, 2)))
            lines.append(f"{course} {new_name(3)}: {body}")

    allergic = set(rng.sample(range(64), 32))
    for diner in range(64):
        if diner % 4 == 0:
            lines.append(f"household {new_name(1).title()}")
        clauses = [f"dislikes {', '.join(rng.sample(foods, rng.randint(10, 40)))}"]
        if diner in allergic:
            clauses.insert(0, f"allergic to {', '.join(rng.sample(allergens, rng.randint(1, 3)))}")
        lines.append(f"diner {new_name(1).title()}: {'; '.join(clauses)}")

    return "\n".join(lines) + "\n"


folder = pathlib.Path(sys.argv[1])
count = int(sys.argv[2]) if len(sys.argv) > 2 else 45
first_seed = int(sys.argv[3]) if len(sys.argv) > 3 else 0
folder.mkdir(parents=True, exist_ok=True)
for seed in range(first_seed, first_seed + count):
    recipe_count = RECIPE_COUNTS[seed % 3]
    (folder / f"{seed:03}-{recipe_count}.txt").write_text(kitchen(seed, recipe_count))
