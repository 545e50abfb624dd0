# Fewest Dishes for Everyone

A command for a chef who cooks for several households in one session. She lists her recipes, sauces, substitutions and up to 64 diners. It finds the fewest dishes that give everyone a main and a side, prints the portions and a label for each container, and explains anyone it can't feed.

    stet build
    tmp/main examples/friday.txt

With no file, it reads standard input. It exits with 0 if everyone is fed, 1 if someone goes without a course, 2 for a mistake in the file or the command, and 3 if the output couldn't be written.

## The kitchen file

    # A comment takes a whole line.
    plain: milk, tree nuts, wheat, rice, basil, seeds, kale
    ingredient parmesan: milk
    ingredient pine nuts: tree nuts
    ingredient pasta: wheat

    sauce pesto: basil, pine nuts or seeds, parmesan or nothing
    main pesto bowl: pasta or rice, pesto
    side greens: kale, stock cube or nothing

    household Okafor
    diner Ada: allergic to tree nuts, milk; dislikes rice
    diner Ben

| Line | Meaning |
|-|-|
| `plain: A, B` | Foods and allergens that contain only themselves. |
| `ingredient NAME: A, B` | Something bought, and all that it contains. |
| `sauce`, `main` or `side NAME: A, B or C, D or nothing` | A recipe. Substitutes follow `or`, in order of preference, and `or nothing` lets it be left out. A recipe can use other recipes, to any depth. |
| `household NAME` | The household of the diners below it. |
| `diner NAME: allergic to A, B; dislikes C` | A diner. Either list may be left out. |

A food that's used but not declared, like the stock cube here, has no declared contents, so nobody with an allergy gets it. An allergy or a dislike has to name a declared food, so that a misspelling is an error. The command only knows what the file says: `plain: pasta` would hide the wheat.

That file gives:

    1 main and 1 side for 2 diners.
    No plan feeds as many with fewer dishes.

    CHECK

    These have no declared contents, so nobody with an allergy gets them:
      stock cube

    COOK

    M1 pesto bowl: 2 portions (Okafor 2)
      pesto bowl: pasta, pesto
      pesto: basil, seeds INSTEAD OF pine nuts, NO parmesan

    S1 greens: 2 portions (Okafor 2)
      greens: kale, NO stock cube

    LABELS

    Okafor: M1 pesto bowl, 2 portions
      For: Ada, Ben
      Changed: seeds INSTEAD OF pine nuts in pesto
      Changed: NO parmesan in pesto
      Contains: basil, pasta, seeds, wheat

    Okafor: S1 greens, 2 portions
      For: Ada, Ben
      Changed: NO stock cube
      Contains: kale

## Speed
Ten thousand recipes for 64 diners usually take a few milliseconds, and under 10 MB. A large file is read and planned on all the cores, and gets the same plan on any number of them. On a much more tangled file, the search stops after a few seconds at most with the best plan so far, and says that fewer dishes may be enough. That plan is just as safe. `--effort 10` lets it search ten times as long.

bench/batch.sh says how to time a change.

## What's proved
- A diner is counted as refusing a food exactly when they exclude it, or have an allergy and its contents aren't declared.
- Each dish is made from a recipe for its course.

## What's checked on every run
The command stops with no plan if a check fails. It's proved that these follow from the checks, for any kitchen and however early the search stops.
- Each dish is an allowed variation of its recipe.
- Nothing in a dish, at any depth of sauces, bought ingredients or substitutes, is excluded by a diner who gets it. None of it has undeclared contents if one of those diners has an allergy.
- For each course, every diner is on exactly one dish or is listed as unfed, and no dish is for anyone else.

## What's only tested
- Reading the file, including the refusal of misspelled restrictions, and packing and unpacking each recipe's ingredients. The rules above are about the recipes as they're unpacked.
- That a diner is only listed as unfed if no variation of any of the course's recipes suits them.
- What's printed: the instructions, the portion counts, the containers, their labels and the explanations. Tests read these back for random kitchens, and compare them with a model that lists every variation.
- That a plan which says it has the fewest dishes does. Small cases are compared with brute force, and large ones with planted answers.
- That it prints the same plans and mistakes as the plain version in src/plain, wherever that one has the effort to finish its search, and never more dishes where it hasn't.
- That the search always gets past the checks above, and ends within seconds.
