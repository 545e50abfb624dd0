# Fewest Dishes for Everyone

A command for a chef who cooks for several households in one session. She lists her recipes, sauces, substitutions and up to 64 diners. It finds the fewest dishes that give everyone a main and a side, prints the portions and a label for each container, and explains anyone it can't feed. With `--shop`, it also weighs out the plan and writes her shopping list.

    stet build
    tmp/main examples/friday.txt

With no file, it reads standard input. It exits with 0 if everyone is fed, 1 if someone goes without a course, 2 for a mistake in the file or the command, or a plan that `--shop` can't weigh, and 3 if the output couldn't be written. A closed pipe ends it with 141, as it does other commands.

## The kitchen file

    # A comment takes a whole line.
    plain: milk, tree nuts, wheat, rice, basil, seeds, kale
    ingredient parmesan: milk
    ingredient pine nuts: tree nuts
    ingredient pasta: wheat

    sauce pesto: basil, pine nuts or seeds, parmesan or nothing
    main pesto bowl: pasta or rice, pesto
    side greens: kale, stock cube or nothing

    household Okafor
    diner Ada: allergic to tree nuts, milk; dislikes rice
    diner Ben: eats anything

| Line | Meaning |
|-|-|
| `plain: A, B` | Foods and allergens that contain only themselves. |
| `ingredient NAME: A, B` | Something bought, and all that it contains. |
| `sauce`, `main` or `side NAME: A, B or C, D or nothing` | A recipe. Substitutes follow `or`, in order of preference, and `or nothing` lets it be left out. A recipe can use other recipes, to any depth. |
| `sauce`, `main` or `side NAME: 60 g A, 1 each B or 5 ml C; makes 4 portions` | A recipe with amounts, for `--shop`. |
| `have: 150 g A, 1 l B` | What's in stock, including sauces that were made ahead. |
| `packs: 500 g A, 6 each B` | The sizes that foods are sold in. |
| `household NAME` | The household of the diners below it. |
| `diner NAME: allergic to A, B; dislikes C` | A diner. One of the lists may be left out. |
| `diner NAME: eats anything` | A diner with no restrictions. |

A diner's line has to give a restriction or say `eats anything`, so `diner Ben` and `diner Ada no nuts` are refused. Whatever is before the colon is only a name: `diner Ada no nuts: dislikes kale` may be served nuts.

A food that's used but not declared, like the stock cube here, has no declared contents, so nobody with an allergy gets it. An allergy or a dislike has to name a declared food, so that a misspelling is an error. But a misspelling in a recipe or a bought ingredient is just an undeclared food, and gets past a dislike: a recipe's "olive" may be served to someone who dislikes "olives". The command doesn't guess at spellings, so read the list under CHECK. It only knows what the file says: `plain: pasta` would hide the wheat.

Matching overlooks a name's case, how many spaces are between its words and of what kind, whether an accent was typed with its letter or after it, and invisible characters such as a soft hyphen. It also takes i, I, ı and İ for one letter, so `ıspanak` is `Ispanak` and `incir` is `İncir`. These still make a different name: a missing space (`pinenuts`), another kind of apostrophe (`goat’s` for `goat's`), and a dropped accent (`creme` for `crème`).

The words `or` and `nothing` are matched as names are, so an invisible character doesn't turn them into foods. In any other word of the format, or in an amount, it gets the line refused. So does a mark of text direction, even in a name or a comment.

Each choice has to be written in full. `soy or fish sauce` is plain soy or else fish sauce, so it's planned without the wheat that's in soy sauce. CHECK warns of that:

    These are taken as written, so check that no longer name was meant:
      stir fry: soy, not soy sauce

It has one rule. Wherever a dish, or a recipe inside it, is cooked with a choice, it looks at each later choice in the same list that has two or more words, and puts that one's last word after the cooked choice's name. It warns if that names a declared food or recipe that isn't itself in the list. So it misses other short forms, such as `soy sauce or paste` or `red or white wine vinegar`, and a longer name that isn't declared. The plan never changes.

An allergy covers the food and whatever contains it, but not what it's made of, since the file can't say which part is the danger. So someone who's allergic to peanut butter may be served peanuts, unless their line lists those too. CHECK then ends with:

    An allergy doesn't cover what the food is made of, so ask these diners:
      Ada (Okafor): allergic to peanut butter; gets peanuts, salt

A food is made of all that its line lists, substitutes included, and of whatever those are made of. A dislike doesn't cover those either, and gives no warning.

Under CANNOT FEED, each recipe has a line with what keeps the diner from it. That ends with any other reasons that they'd have without their dislikes:

    bowl: pesto (dislike); pesto > nuts (allergy)

An allergen that could be swapped or left out isn't a reason, so a line with only a dislike doesn't mean that the recipe is safe as it's written. To overrule a dislike, remove it from the diner's line and plan again.

The file at the top gives:

    1 main and 1 side for 2 diners.
    No plan feeds as many with fewer dishes.

    CHECK

    These have no declared contents, so nobody with an allergy gets them:
      stock cube
    Check their spelling, since a misspelled food gets past a dislike.

    COOK

    M1 pesto bowl: 2 portions (Okafor 2)
      pesto bowl: pasta, pesto
      pesto: basil, seeds INSTEAD OF pine nuts, NO parmesan

    S1 greens: 2 portions (Okafor 2)
      greens: kale, NO stock cube

    LABELS

    Okafor: M1 pesto bowl, 2 portions
      For: Ada, Ben
      Changed: seeds INSTEAD OF pine nuts in pesto
      Changed: NO parmesan in pesto
      Contains: basil, pasta, seeds, wheat

    Okafor: S1 greens, 2 portions
      For: Ada, Ben
      Changed: NO stock cube
      Contains: kale

## Weighing and shopping
To use `--shop`, give that file's recipes their amounts:

    sauce pesto: 60 g basil, 40 g pine nuts or 50 g seeds, 30 g parmesan or nothing; makes 130 g
    main pesto bowl: 0.4 kg pasta or 300 g rice, 120g pesto; makes 4 portions
    side greens: 500 g kale, 1 each stock cube or nothing; makes 6 portions
    have: 150 g pasta, 1 kg kale
    packs: 500 g pasta

These rules hold even without `--shop`:
- An amount is a number with up to three decimals, an optional space, and g, kg, ml, l, each, portion or portions, in any case. It's at most 1,000,000 g, ml, each or portions, and only `have` allows zero.
- A recipe has no amounts, or else `makes` and an amount for every food. A main or a side makes portions.
- No food's name may begin with an amount, though `7 grain bread` is a name.
- Each food is measured one way throughout, `makes` included: by weight, by volume, as each or in portions.
- `have` and `packs` lines can stand anywhere. A food there has to be declared or used elsewhere, and has at most one stock and one pack size. A main or a side can't be stocked, and no recipe has a pack size.

The plan is the same as before, and unless nothing is cooked, `--shop` adds:

    WEIGH

    B1 pesto: 60 g
      28 g basil, 24 g seeds INSTEAD OF pine nuts, NO parmesan

    M1 pesto bowl: 2 portions
      200 g pasta, 60 g B1 pesto

    S1 greens: 2 portions
      167 g kale, NO stock cube

    BUY

    basil: 28 g
    kale: none (need 167 g, have 1000 g)
    pasta: 1 x 500 g (need 200 g, have 150 g)
    seeds: 24 g

Any recipe inside another, even a side, is made as a batch. Uses that make it the same way at every depth share one batch, which comes after those inside it. Each amount is scaled and then rounded up, to a tenth if it's under 10 and otherwise to a whole number. A batch's size and a food's need are the sums of those printed amounts. BUY gives what the stock leaves short, in the fewest whole packs if there's a pack size.

Substituting or omitting a food doesn't change what a recipe makes. So the pesto here counts as 60 g, though only 52 g goes into it.

A sauce on a `have` line is taken from stock first, and only the rest is made. With `have: 25 g pesto`, and diners who need no change to it, the batch is:

    B1 pesto: 60 g (25 g from stock, make 35 g)
      17 g basil, 11 g pine nuts, 8.1 g parmesan

If the stock is enough, there's only the heading, which ends with `(all from stock)`. The batches inside it and BUY shrink to match. A batch that nothing uses any longer is left out, and so is BUY if it has no food to list.

Stock is taken to be made just as its recipe is written, with every first choice. So a batch with a substitute or an omission, even in a sauce inside it, takes nothing from stock: Ada's pesto is made in full, since the one in the fridge has pine nuts and parmesan.

If the plan uses a recipe without amounts, however much is in stock, or needs an amount, a batch or a total over 1,000,000, `--shop` prints no plan and says why.

## Speed
Ten thousand recipes for 64 diners usually take a few milliseconds, and under 10 MB. Giving them all amounts adds about 0.15 s. A large file is read and planned on all the cores, and gets the same plan on any number of them. On a much more tangled file, the search stops after a few seconds at most with the best plan so far, and says that fewer dishes may be enough. That plan is just as safe. `--effort 10` lets it search ten times as long, though at any effort it stops listing variations once they take 256 MB.

bench/batch.sh says how to time a change, slow/limits.py checks the time and memory that tangled files take, and slow/effort.py tries a high effort.

## What's proved
These hold whenever a plan is printed, however early the search stopped. They don't say that a good file gets a plan, which is only tested.

**From the file to the kitchen** (`read_kitchen` in src/main.stet, with src/rules/grammar.stet for what a line says)

The kitchen is the command's own record of the file, and all the later rules are about that record.
- Each food and recipe that a line declares is in the kitchen, with just the ingredients and substitutes that the line lists, in order.
- For each diner's line, there's a diner of that name with just those allergies and dislikes. That they're there just once, and in the right household, is only tested.
- Each diner's line has a restriction after its colon, or says `eats anything`.
- No two foods have the same name, so a restriction is on the very food that the recipes use.
- No line with an unknown keyword, or an unknown kind of restriction after its colon, is passed over.

So no ingredient or restriction that a line lists is lost, provided that the file doesn't change while it's read. It's only tested that nothing is added, that odd spacing is tidied rightly, that names outside ASCII match when they should, and that an invisible character never changes who's served what.

**From the kitchen to the plan** (`plan` in src/search/planning.stet, with src/rules/safety.stet for the rules)
- Each dish follows a recipe for its course, with only the substitutes and omissions that the recipe allows.
- Nobody gets a food that they exclude, at any depth of sauces, bought ingredients or substitutes.
- Nobody with an allergy gets a food that's marked as having undeclared contents. An `ingredient` line with no list is proved to get that mark. For a food that no line declares, that's only tested.
- For each course, every diner is on exactly one dish or is listed as unfed. No dish is for anyone else, or for nobody.
- A diner is only listed as unfed if no variation of any of the course's recipes suits them.
- If the plan says that it has the fewest dishes, then no safe, allowed dishes feed the same diners with fewer, however large the cookbook.
- The search never groups diners who can't share a dish.

**From the plan to the page** (`main`, with src/rules/wording.stet for the text)
- Unless a write fails, what's printed is that plan, followed only by what `--shop` adds. The exit code is then 1 if someone goes without a course, and 0 if not.
- The exit code is 3 only if a write failed. It's 2 if the file is refused. It's also 2 if `--shop` can't weigh the plan, and then no plan is printed.
- Each dish's portions, in all and by household, count the diners who get it. Its lines under COOK give each ingredient, substitute and omission that the plan chose, in its sauces too.
- There's one label for each dish and each household that gets it, and no other. It counts and names just the members who get the dish, and says "NOT for" just those who refuse something in it. It gives each change, and everything in the dish but the recipes themselves.
- If a diner gets anything that one of their allergies is made of, at any depth, CHECK's last paragraph names them, with just those allergies and foods. A warning never changes the dishes, portions or labels.
- Each diner who goes without a course is named. "No plan feeds as many" is printed only if both courses are known to have the fewest dishes.

**From the plan to the amounts** (`weigh` in src/weigh/weighing.stet, with src/weigh/mixing.stet, `scaled` in src/core/amounts.stet and `purchase` in src/print/shopping.stet)

It's proved that the amounts add up, but not that each one is right. These steps are only tested: reading the amounts, stock and packs, passing the plan's dishes on to be weighed, scaling each ingredient from the right amount to the right size, looking up the stock and pack for each line of BUY, and printing it all.
- Each dish's size is one portion for each of its diners.
- Each dish, and each batch that goes into it at any depth, has just the foods that the plan chose for that dish. So a shared batch never brings a diner a food that they refuse. No two batches are made the same way.
- What a batch takes from stock and what's made of it add up to what's used of it, by the dishes and the other batches. Each food's need is the sum of its uses too.
- A batch with no substitute or omission at any depth takes as much of its stock as it can use, and no other batch or dish takes any. So a sauce in stock that was made as written never brings a diner a food that they refuse.
- A sauce's batches together take no more of it than is in stock.
- Given an amount and a size, scaling rounds the exact result up as above, and refuses just the results that are over 1,000,000.
- Given a need, a stock and a pack size, the stock and the purchase cover the need, with no spare pack.

## What's checked on every run
The command stops with no plan if a check fails. The proofs rely on these:
- The kitchen is well formed (`Kitchen.new`, the only way to make one). For example, each food is stored after all that can go into it, nothing bought has a substitute or a recipe in it, and each diner has a household.
- While the file is read, a name that's taken to be new really is new, "nothing" stays first among the foods, and no diner's line is handled as a food's, or the other way round.

## What's only tested
Besides the gaps that are named above:
- Refusing a file, with the right message. That includes a restriction on a food that's used but not declared, one of the usual words for a restriction in a name, and `eats anything` beside a restriction.
- That a batch's ingredients are scaled to just the part that's made.
- The text and order of WEIGH and BUY, the batches' numbers, which batches are left out, and when `--shop` refuses a plan.
- That a file gets the same plan with its amounts, stock and packs as without. The planner is never given them.
- The reasons under CANNOT FEED, and that they show an allergy behind a dislike.
- The other warnings under CHECK, including the one on longer names, and the order of the labels.
- That CHECK's lists are sorted and name a food once, and that its last paragraph is left out when there's nobody to ask.
- Which of several equally small plans is chosen, that a household gets the dish that suits most of it, that a substitute is only used where it's needed, and that a dish lists each of its parts once and nothing else.
- That it prints the same plans and mistakes as the plain version in src/plain, wherever that one has the effort to finish its search, and no more dishes where it hasn't. The plain one never cuts its reasons short.
- That a good file gets past the checks above without a panic, that the search ends within seconds, and that it usually finishes.
- That a high effort doesn't crash or fill the memory. Of the search, only the tuning of its lower bound (`Prices.prune` in src/search/prices.stet) is proved never to panic, however many variations there are.
