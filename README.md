# Fewest Dishes for Everyone

A command for a chef who cooks for several households in one session. She lists her recipes, sauces, substitutions and up to 64 diners. It finds the fewest dishes that give everyone a main and a side, prints the portions and a label for each container, and explains anyone it can't feed.

    stet build
    tmp/main examples/friday.txt

With no file, it reads standard input. It exits with 0 if everyone is fed, 1 if someone goes without a course, 2 for a mistake in the file or the command, and 3 if the output couldn't be written. A closed pipe ends it with 141, as it does other commands.

## The kitchen file

    # A comment takes a whole line.
    plain: milk, tree nuts, wheat, rice, basil, seeds, kale
    ingredient parmesan: milk
    ingredient pine nuts: tree nuts
    ingredient pasta: wheat

    sauce pesto: basil, pine nuts or seeds, parmesan or nothing
    main pesto bowl: pasta or rice, pesto
    side greens: kale, stock cube or nothing

    household Okafor
    diner Ada: allergic to tree nuts, milk; dislikes rice
    diner Ben: eats anything

| Line | Meaning |
|-|-|
| `plain: A, B` | Foods and allergens that contain only themselves. |
| `ingredient NAME: A, B` | Something bought, and all that it contains. |
| `sauce`, `main` or `side NAME: A, B or C, D or nothing` | A recipe. Substitutes follow `or`, in order of preference, and `or nothing` lets it be left out. A recipe can use other recipes, to any depth. |
| `household NAME` | The household of the diners below it. |
| `diner NAME: allergic to A, B; dislikes C` | A diner. One of the lists may be left out. |
| `diner NAME: eats anything` | A diner with no restrictions. |

A diner's line has to give a restriction or say `eats anything`, so `diner Ben` and `diner Ada no nuts` are refused. Whatever is before the colon is only a name: `diner Ada no nuts: dislikes kale` may be served nuts.

A food that's used but not declared, like the stock cube here, has no declared contents, so nobody with an allergy gets it. An allergy or a dislike has to name a declared food, so that a misspelling is an error. But a misspelling in a recipe or a bought ingredient is just an undeclared food, and gets past a dislike: a recipe's "olive" may be served to someone who dislikes "olives". The command doesn't guess at spellings, so read the list under CHECK. It only knows what the file says: `plain: pasta` would hide the wheat.

An allergy covers the food and whatever contains it, but not what it's made of, since the file can't say which part is the danger. So someone who's allergic to peanut butter may be served peanuts, unless their line lists those too. CHECK then ends with:

    An allergy doesn't cover what the food is made of, so ask these diners:
      Ada (Okafor): allergic to peanut butter; gets peanuts, salt

A food is made of all that its line lists, substitutes included, and of whatever those are made of. A dislike doesn't cover those either, and gives no warning.

The file at the top gives:

    1 main and 1 side for 2 diners.
    No plan feeds as many with fewer dishes.

    CHECK

    These have no declared contents, so nobody with an allergy gets them:
      stock cube
    Check their spelling, since a misspelled food gets past a dislike.

    COOK

    M1 pesto bowl: 2 portions (Okafor 2)
      pesto bowl: pasta, pesto
      pesto: basil, seeds INSTEAD OF pine nuts, NO parmesan

    S1 greens: 2 portions (Okafor 2)
      greens: kale, NO stock cube

    LABELS

    Okafor: M1 pesto bowl, 2 portions
      For: Ada, Ben
      Changed: seeds INSTEAD OF pine nuts in pesto
      Changed: NO parmesan in pesto
      Contains: basil, pasta, seeds, wheat

    Okafor: S1 greens, 2 portions
      For: Ada, Ben
      Changed: NO stock cube
      Contains: kale

## Speed
Ten thousand recipes for 64 diners usually take a few milliseconds, and under 10 MB. A large file is read and planned on all the cores, and gets the same plan on any number of them. On a much more tangled file, the search stops after a few seconds at most with the best plan so far, and says that fewer dishes may be enough. That plan is just as safe. `--effort 10` lets it search ten times as long.

bench/batch.sh says how to time a change, and slow/limits.py checks the time and memory that tangled files take.

## What's proved
These hold whenever a plan is printed, however early the search stopped. They don't say that a good file gets a plan, which is only tested.

**From the file to the kitchen** (`read_kitchen` in src/main.stet, with src/grammar.stet for what a line says)
- Each food and recipe that a line declares is in the kitchen, with just the ingredients and substitutes that the line lists, in order. That's so whether the parser, the scanner or a shared batch read it, and after the foods are sorted.
- For each diner's line, there's a diner of that name with just those allergies and dislikes.
- Each diner's line has a restriction after its colon, or says `eats anything`.
- No two foods have the same name, so a restriction is on the very food that the recipes use.
- No line with an unknown keyword, or an unknown kind of restriction after its colon, is passed over.

The proof starts from a line once its spaces are tidied, takes on trust which names match outside ASCII, and assumes that the file doesn't change while it's read. It says that nothing is lost, and not that nothing is added.

**From the kitchen to the plan** (`plan` in src/planning.stet, with src/safety.stet for the rules)
- Each dish is an allowed variation of a recipe for its course. None of the recipe's stored ingredients is overlooked.
- Nothing in a dish, at any depth of sauces, bought ingredients or substitutes, is excluded by a diner who gets it. If one of them has an allergy, none of it is marked as having undeclared contents.
- For each course, every diner is on exactly one dish or is listed as unfed. No dish is for anyone else, or for nobody.
- A diner is only listed as unfed if no variation of any of the course's recipes suits them.
- If the plan says that it has the fewest dishes, then no safe, allowed dishes feed the same diners with fewer. That covers every shortcut of the search, at any size of cookbook.
- Whichever diners the search puts together, a dish is found for them.

**From the plan to the page** (`main`, with src/wording.stet for the text)
- Unless the output couldn't be written, it's the report of that plan. The exit code is then 1 if someone goes without a course, and 0 if not. It's 3 only if a write failed, and a file that's refused gives 2.
- Each dish's portions, in all and by household, count the diners who get it. Its instructions give what the plan chose for each slot of each recipe in it.
- There's one label for each dish and each household that gets it, and no other. It counts and names just the members who get the dish, and says "NOT for" just those who refuse something in it. It gives each change, and everything in the dish but the recipes themselves.
- If a diner's own dishes have anything in them that one of their allergies is made of, at any depth, the last paragraph of CHECK has a line for them, with just those allergies and just those foods. The dishes, portions and labels are those of the plan, whatever CHECK says.
- Each diner who goes without a course is named. "No plan feeds as many" is printed only if both courses are known to have the fewest dishes.

## What's checked on every run
The command stops with no plan if a check fails. The proofs rely on these:
- `Kitchen.new` is the only way to make a kitchen. It checks that each food comes after all that can go into it, that those are all in `inner`, that each slot is ended, that nothing bought has a substitute or a recipe in it, and that each diner has a household and doesn't exclude "nothing". It's proved that a kitchen which passes has all that the folds need.
- The loader checks that a name it takes to be new is new, that sorting leaves "nothing" first, and that no diner's line is handled as a food's, or the other way round.

## What's only tested
- Tidying a line's spaces, and which names match outside ASCII.
- That the kitchen has nothing that the file doesn't, and that each diner is in it once, in the household above their line.
- That a food which no line declares reaches the kitchen marked as undeclared.
- Refusing a file, with the right message. That includes a restriction on a food that's used but not declared, one of the usual words for a restriction in a name, and `eats anything` beside a restriction.
- The reasons under CANNOT FEED, the other warnings under CHECK, and the order of the labels.
- That CHECK's lists are sorted and name a food once, and that its last paragraph is left out when there's nobody to ask.
- Which of several equally small plans is chosen, that a household gets the dish that suits most of it, that a substitute is only used where it's needed, and that a dish lists each of its parts once and nothing else.
- That it prints the same plans and mistakes as the plain version in src/plain, wherever that one has the effort to finish its search, and no more dishes where it hasn't. The plain one never cuts its reasons short.
- That a good file gets past the checks above without a panic, that the search ends within seconds, and that it usually finishes.
