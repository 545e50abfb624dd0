# Notes

## Rules that must always hold
1. Nobody is served a food that they exclude, and nobody with an allergy is served one whose contents aren't declared. That holds at any depth: in a sauce, made or from stock, in a bought ingredient and in a substitute.
2. Portions match the diners exactly. A diner gets one portion of each course for which some allowed variation suits them, in their household's one container of that dish. Anyone who goes without a course is named, and nothing spare is cooked.
3. When the plan says that no plan has fewer dishes, that's true.
4. Nobody is taken to eat anything unless their line says so, and an allergy or a dislike is never ignored for being misspelled or for lacking its colon. One with both slips can be, but only on a line that is complete without it, as in `diner Ada no nuts: dislikes kale`.
5. An invisible character may be refused, but never changes who's served what.
6. If someone is served anything that one of their allergies is made of, CHECK names them and that food.
7. If allergies alone would rule a recipe out, its line under CANNOT FEED shows that, unless the line says that it's cut short.
8. A warning never changes the dishes, portions, labels or exit code.
9. Amounts, stock and packs never change the plan above WEIGH.
10. The amounts add up. What comes from stock and what's made are just what a batch's uses take, and the chef is never told to take more of a sauce than she has. Stock and purchases cover each need, with no spare pack.
11. Dishes share a batch only if it's the same all the way down.
12. No allowed effort crashes.

## Other rules that a user would notice

### The file
- Diners' and households' names match just as foods' do. Names can't be only invisible characters or have `,`, `:`, `;` or `#` in them, and a food's can't have the word "or" or be "nothing". A diner's or a household's can't contain "allergic", "allergy", "allergies" or "dislike", since that's a restriction with its colon forgotten.
- `eats anything` can't stand beside a restriction. Stray semicolons on a diner's line are ignored.
- An amount's number has a digit on each side of any point, and no sign or commas, so `.5 kg` isn't an amount. Its unit is a whole word.
- `makes` comes last in its line, after the only semicolon. A sauce may make any measure, and portions needn't be whole. A recipe without amounts has no measure of its own, so another may take a side like that by weight.
- A file is refused if it has no diners, a food that's declared twice or contains itself, a recipe inside a bought ingredient, a recipe whose every ingredient is optional, two households with one name, or two diners with one name in a household.
- Only one mistake is reported. They're looked for in this order: lines that can't be read, foods that contradict each other, a food's measure, stock or pack size, and the households and diners. But a diner with neither a restriction nor `eats anything` is reported instead, if they're on an earlier line than the mistake that was found.

### The plan
- The least cooking is the fewest dishes. Each variation of a recipe is a dish of its own, since it needs its own pot. Sauces, minutes and prices aren't counted.
- A dislike is as strict as an allergy, except that it doesn't rule out undeclared contents.
- The search is limited by work and not by time, so the same file and effort always give the same plan. One that's cut short prints the best plan that it found. If its variations reach the limit of 256 MB, it searches among those of its last whole pass.
- Where several recipes suit a dish's diners, it's the first in the file that needs no change, or else the first in the file.
- A dish has a substitute only where one of its diners needs it, and then the first that suits them all. A sauce is made one way throughout a dish.
- Once the dishes are chosen, a household gets the one that suits most of its members, and then likewise for the rest. That keeps containers few, though not always fewest.

### What's printed
- The lists of foods under CHECK and BUY, on a label and in `--shop`'s refusal name each food once, and are sorted by name, whatever its case. `ıspanak` comes after z, except in CHECK's paragraph on longer names, which sorts i, I, ı and İ as one letter.
- CHECK has up to four paragraphs, in this order: the foods with no declared contents that are used, the allergens that nothing is listed as containing, the longer names, and the diners to ask, in the file's order.
- A line on a longer name begins with the recipe that has the list of choices, and spells that name as it's declared. Each line is given once, sorted by its three names in turn.
- Under CANNOT FEED, a recipe's line never gives a food twice for the same reason, and the reasons behind a dislike are in the order that they'd have without it. A diner's paragraph stops at about 100 KB and says how many recipes are left, and a line that's cut short ends with "and more".
- A label says "NOT for" the members of its household who can't have what's in it.

### With `--shop`
- A recipe without amounts is refused even if it's only inside a sauce that's all from stock.
- The limit of 1,000,000 is on a batch's whole size, stock included, but only on the ingredients of the part that's made. If several amounts, batches or needs are over it, only one food is named.
- Only scaled amounts are rounded. Batch sizes and their two parts, needs, stock and shortfalls are printed exactly, and no amount has commas.
