# Fewest Dishes for Everyone

This command is for a chef who cooks for several households in one session. She lists her recipes, sauces, substitutions and up to 64 diners in a text file. The command finds the fewest dishes that give everyone a main and a side, prints the portions and a label for each container, and explains anyone it can't feed. With `--shop`, it also weighs out the plan and writes her shopping list.

## An example
This is examples/lunch.txt:

    # Foods that contain only themselves, and then those that are bought.
    plain: milk, tree nuts, wheat, rice, basil, seeds, kale
    ingredient parmesan: milk
    ingredient pine nuts: tree nuts
    ingredient pasta: wheat

    sauce pesto: 60 g basil, 40 g pine nuts or 50 g seeds, 30 g parmesan or nothing; makes 130 g
    main pesto bowl: 400 g pasta or 300 g rice, 120 g pesto; makes 4 portions
    side greens: 500 g kale, 1 each stock cube or nothing; makes 6 portions

    have: 150 g pasta, 1 kg kale
    packs: 500 g pasta

    household Okafor
    diner Ada: allergic to tree nuts, milk; dislikes rice
    diner Ben: eats anything

Build the command, and give it that file:

    stet build
    tmp/main examples/lunch.txt

It finds one main and one side that suit both diners. The file doesn't say what's in the stock cube, so that's left out for Ada, who has allergies.

    1 main and 1 side for 2 diners.
    No plan feeds as many with fewer dishes.

    CHECK

    These have no declared contents, so nobody with an allergy gets them:
      stock cube
    Check their spelling, since a misspelled food gets past a dislike.

    COOK

    M1 pesto bowl: 2 portions (Okafor 2)
      pesto bowl: pasta, pesto
      pesto: basil, seeds INSTEAD OF pine nuts, NO parmesan

    S1 greens: 2 portions (Okafor 2)
      greens: kale, NO stock cube

    LABELS

    Okafor: M1 pesto bowl, 2 portions
      For: Ada, Ben
      Changed: seeds INSTEAD OF pine nuts in pesto
      Changed: NO parmesan in pesto
      Contains: basil, pasta, seeds, wheat

    Okafor: S1 greens, 2 portions
      For: Ada, Ben
      Changed: NO stock cube
      Contains: kale

To weigh and shop as well, run this:

    tmp/main --shop examples/lunch.txt

It prints the same plan, and then adds these two sections:

    WEIGH

    B1 pesto: 60 g
      28 g basil, 24 g seeds INSTEAD OF pine nuts, NO parmesan

    M1 pesto bowl: 2 portions
      200 g pasta, 60 g B1 pesto

    S1 greens: 2 portions
      167 g kale, NO stock cube

    BUY

    basil: 28 g
    kale: none (need 167 g, have 1000 g)
    pasta: 1 x 500 g (need 200 g, have 150 g)
    seeds: 24 g

Only `--shop` needs the amounts. There's a larger kitchen without them in examples/friday.txt.

With no file, the command reads standard input. It exits with 0 if everyone is fed, and with 1 if someone goes without a course. It exits with 2 for a mistake in the file or the command, or for a plan that `--shop` can't weigh, and with 3 if the output couldn't be written. A closed pipe ends it with 141, as it does other commands.

## What to watch for
The command only knows what the file says, so read CHECK and the labels before you cook.
- **A misspelled food gets past a dislike.** A recipe's `olive` may be served to someone who dislikes `olives`. So may `2 olives`, `2 tbsp olives` and `1/2 kg olives` in a recipe without amounts, since each is taken for another food's name. CHECK lists all of these as having no declared contents, and nobody with an allergy gets them.
- **A plain food is trusted to have nothing else in it.** `plain: pasta` hides the wheat, and CHECK may say nothing about it.
- **A restriction counts only after a diner's colon.** Whatever is before that is a name, so `diner Ada no nuts: dislikes kale` may be served nuts with no warning. So may everyone under `household Lind (no nuts)`.
- **Each choice has to be written in full.** `soy or fish sauce` is plain soy or else fish sauce, so it's planned without the wheat that's in soy sauce. CHECK catches only some of these.
- **An allergy doesn't cover what the food is made of.** Someone who's allergic to peanut butter may be served peanuts, unless their line lists those too. CHECK names them. A dislike doesn't cover those either, and gives no warning.
- **A file that's cut short may be taken as whole.** If `allergic to milk, egg` is cut after "milk", that diner may get egg.
- **A dislike under CANNOT FEED doesn't mean that the recipe is otherwise safe.** It may have an allergen that would be swapped or left out. To overrule a dislike, remove it from the diner's line and plan again.
- **Don't use a stocked sauce for a changed batch.** Ada's pesto is made in full even if there's pesto in stock, since that has pine nuts and parmesan. The output doesn't say why the stock was passed over.
- **Substituting or omitting a food doesn't change what a recipe makes.** With `900 g prawns or nothing, 100 g kale; makes 1 kg`, a 300 g batch with no prawns is just 30 g of kale, and there's no warning.
- **Rounding up can multiply a tiny amount.** With `0.01 g saffron` in a recipe for four, one portion gets 0.1 g, which is 40 times its share.

## What's proved and what's tested
A proved rule holds for every plan that's printed, however early the search stopped. A tested one has been tried on many files.

**These are proved:**
- No ingredient, substitute, allergy or dislike that the file lists is lost, so long as the file doesn't change while it's read.
- Nobody gets a food that they exclude, even inside a sauce, a bought ingredient or a substitute. Nobody with an allergy gets a food that's marked as having no declared contents.
- Each dish follows its recipe, with only the changes that the recipe allows.
- Each diner gets exactly one main and one side, or is named as going without because no variation suits them.
- If it says that no plan feeds as many with fewer dishes, that's true.
- The portions, ingredients and names under COOK and LABELS match the plan.
- CHECK names everyone who gets something that one of their allergies is made of.
- The amounts that `--shop` works out add up, and take no more of a sauce than is in stock. A shared batch has just the foods that were chosen for each dish, and only an unchanged batch comes from stock.

**These are only tested:**
- A good file gets a plan without a crash, within seconds at the usual effort, and a bad one is refused with the right message.
- Reading the file adds nothing, puts each diner in the right household once, and marks a food that has no line as having no declared contents.
- Odd spacing is tidied without losing a word, names outside ASCII match when they should, and an invisible character never changes who's served what.
- The reasons under CANNOT FEED and the other warnings under CHECK are right, and the lists are in order.
- A substitute is used only where it's needed, and the choice among equally small plans follows NOTES.md.
- Amounts, stock and packs never change the plan.
- `--shop` reads the amounts, weighs the plan's own dishes, and prints the right figures under WEIGH and BUY.

The proofs also rely on the command's own record of the file being well formed. That's checked on every run, and the command stops with no plan if it isn't.

## The kitchen file
Each line is one of these. A comment takes a whole line, and starts with `#`.

| Line | Meaning |
|-|-|
| `plain: A, B` | Foods and allergens that contain only themselves. |
| `ingredient NAME: A, B` | Something bought, and all that it contains. |
| `ingredient NAME` | Something bought whose contents aren't known. This declares its name, so that a diner can exclude it. |
| `sauce`, `main` or `side NAME: A, B or C, D or nothing` | A recipe. Substitutes follow `or`, in order of preference, and `or nothing` lets it be left out. A recipe can use other recipes, to any depth. |
| `sauce`, `main` or `side NAME: 60 g A, 1 each B or 5 ml C; makes 4 portions` | A recipe with amounts, for `--shop`. |
| `have: 150 g A, 1 l B` | What's in stock, including sauces that were made ahead. |
| `packs: 500 g A, 6 each B` | The sizes that foods are sold in. |
| `household NAME` | The household of the diners below it. |
| `diner NAME: allergic to A, B; dislikes C` | A diner. One of the lists may be left out. |
| `diner NAME: eats anything` | A diner with no restrictions. |

A diner's line has to give a restriction or say `eats anything`, so `diner Ben` and `diner Ada no nuts` are refused. An allergy or a dislike has to name a declared food, so that a misspelling there is an error. A food that's used but not declared has no declared contents, so nobody with an allergy gets it.

### Names
Matching overlooks a name's case, how many spaces are between its words and of what kind, whether an accent was typed with its letter or after it, and invisible characters such as a soft hyphen. It also takes i, I, ı and İ for one letter, so `ıspanak` is `Ispanak` and `incir` is `İncir`. These still make a different name: a missing space (`pinenuts`), another kind of apostrophe (`goat’s` for `goat's`), and a dropped accent (`creme` for `crème`, or `ΕΛΙΕΣ` for `ελιές`).

The words `or` and `nothing` are matched as names are, so an invisible character doesn't turn them into foods. In any other word of the format, or in an amount, it gets the line refused. So does a mark of text direction, even in a name or a comment, and pasted Hebrew or Arabic often has those.

### Amounts
These rules hold even without `--shop`:
- An amount is a number with up to three decimals, an optional space, and g, kg, ml, l, each, portion or portions, in any case. It's at most 1,000,000 g, ml, each or portions, and only `have` allows zero.
- A recipe has no amounts, or else `makes` and an amount for every food. A main or a side makes portions.
- No food's name may begin with an amount, though `7 grain bread` is a name.
- Each food is measured one way throughout, `makes` included: by weight, by volume, as each or in portions.
- `have` and `packs` lines can stand anywhere. A food there has to be declared or used elsewhere, and has at most one stock and one pack size. A main or a side can't be stocked, and no recipe has a pack size.

## More on CHECK and CANNOT FEED
For `soy or fish sauce`, CHECK says:

    These are taken as written, so check that no longer name was meant:
      stir fry: soy, not soy sauce

That warning has one rule. Wherever a dish, or a recipe inside it, is cooked with a choice, it looks at each later choice in the same list that has two or more words, and puts that one's last word after the cooked choice's name. It warns if that names a declared food or recipe that isn't itself in the list. So it misses other short forms, such as `soy sauce or paste` or `red or white wine vinegar`, and a longer name that isn't declared. The plan never changes.

An allergy covers the food and whatever contains it, but not what it's made of, since the file can't say which part is the danger. When a diner gets such a part, CHECK ends with:

    An allergy doesn't cover what the food is made of, so ask these diners:
      Ada (Okafor): allergic to peanut butter; gets peanuts, salt

A food is made of all that its line lists, substitutes included, and of whatever those are made of.

Under CANNOT FEED, each recipe has a line with what keeps the diner from it. That ends with any other reasons that they'd have without their dislikes:

    bowl: pesto (dislike); pesto > nuts (allergy)

An allergen that could be swapped or left out isn't a reason.

## More on `--shop`
It adds WEIGH and BUY unless nothing is cooked. Any recipe inside another, even a side, is made as a batch. Uses that make it the same way at every depth share one batch, which comes after those inside it. Each amount is scaled and then rounded up, to a tenth if it's under 10 and otherwise to a whole number. A batch's size and a food's need are the sums of those printed amounts. BUY gives what the stock leaves short, in the fewest whole packs if there's a pack size.

A sauce on a `have` line is taken from stock first, and only the rest is made. With `have: 25 g pesto`, and diners who need no change to it, the batch is:

    B1 pesto: 60 g (25 g from stock, make 35 g)
      17 g basil, 11 g pine nuts, 8.1 g parmesan

If the stock is enough, there's only the heading, which ends with `(all from stock)`. The batches inside it and BUY shrink to match. A batch that nothing uses any longer is left out, and so is BUY if it has no food to list.

Stock is taken to be made just as its recipe is written, with every first choice. So a batch with a substitute or an omission, even in a sauce inside it, takes nothing from stock.

If the plan uses a recipe without amounts, however much is in stock, or needs an amount, a batch or a total over 1,000,000, `--shop` prints no plan and says why.

## Speed
Ten thousand recipes for 64 diners usually take a few milliseconds, and under 10 MB. Giving them all amounts adds about 0.15 s. A large file is read and planned on all the cores, and gets the same plan on any number of them. On a much more tangled file, the search stops after a few seconds at most with the best plan so far, and says that fewer dishes may be enough. That plan is just as safe. `--effort 10` lets it search ten times as long, though at any effort it stops listing variations once they take 256 MB.

## For programmers
AGENTS.md says where the code, the rules and the tests are, and NOTES.md has the rules that this page leaves out. bench/batch.sh says how to time a change, slow/limits.py checks the time and memory that tangled files take, and slow/effort.py tries a high effort.
