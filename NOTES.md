# Notes

## Open questions about the spec
- Should the lists sort ı and İ with i? The ticket only asks that they match. So the lists that were there before keep their order, with `ıspanak` after z and `Ispanak` under i. CHECK's paragraph on longer names sorts all four as i.

## Rules that must always hold
1. Nobody is served a food that they exclude, even inside a sauce, made or from stock, a bought ingredient or a substitute.
2. Nobody with an allergy is served an ingredient whose contents aren't declared, however deep it's nested.
3. Portions match the diners exactly: everyone who can be fed gets one main and one side, in their own household's container, and nothing spare is cooked.
4. Nobody is left out silently, or when some allowed variation would suit them.
5. When the plan says that no plan has fewer dishes, that's true.
6. An allergy or a dislike is never ignored for being misspelled, or for lacking its colon. One with both slips can be, but only on a line that is complete without it, as in `diner Ada no nuts: dislikes kale`.
7. Nobody is taken to eat anything unless their line says so.
8. If someone is served anything that one of their allergies is made of, CHECK names them and that food.
9. A warning never changes the dishes, portions or labels.
10. The amounts add up: what comes from stock and what's made are just what a batch's uses take, and stock and purchases cover each need, with no spare pack.
11. Dishes share a batch only if it's the same all the way down.
12. Amounts, stock and packs never change the plan above WEIGH.
13. The chef is never told to take more of a sauce than she has.
14. If allergies alone would rule a recipe out, its line under CANNOT FEED shows that, unless the line says that it's cut short.
15. An invisible character may be refused, but never changes who's served what.
16. No allowed effort crashes.

## Other rules that a user would notice
- The least cooking is the fewest dishes. Each variation of a recipe is a dish of its own, since it needs its own pot. Sauces, minutes and prices aren't counted.
- Someone who can have only one course gets it.
- The search stops after a fixed amount of work, and the plan then says so.
- At any effort, it stops listing variations once it holds about 33 million, so as not to fill the memory. It searches among those of its last whole pass, and the plan says if fewer dishes may be enough.
- A quicker search may change a plan that was cut short, but prints the best that it found. That has no more dishes than the plan of the plain version in src/plain.
- Each diner gets one portion of each course. Each household gets one container of each dish that it's served.
- A dislike is as strict as an allergy, except that it doesn't rule out undeclared contents.
- `ingredient NAME` with no list declares the name, so that a diner can exclude it, but not its contents.
- A dish has a substitute only where one of its diners needs it, and then the first that suits them all. A sauce is made one way throughout a dish.
- Where several recipes suit a dish's diners, it's the first in the file that needs no change, or else the first in the file.
- Once the dishes are chosen, a household gets the one that suits most of its members, and then likewise for the rest. That keeps containers few, though not always fewest.
- A label says "NOT for" the members of its household who can't have what's in it.
- An unfed diner's reasons are given for each recipe of the course, up to about 100 KB. Then the paragraph says how many recipes are left, and a line that's cut short ends with "and more".
- A recipe's line gives the diner's reasons, and then those that they'd get with no dislikes, in the order that those would have. It never gives a food twice for the same reason.
- The plan warns of each undeclared ingredient that's used, and of each allergen that nothing is listed as containing.
- CHECK's paragraph on longer names is its third. Each line begins with the recipe that has the list of choices, and spells the longer name as it's declared, which `ingredient NAME` with no list is enough for. Each line is given once, sorted by its three names in turn, whatever their case.
- CHECK's last paragraph has its diners in the file's order. Each of CHECK's lists names a food once, and is sorted by name, whatever its case. No warning changes the exit code.
- Diners' and households' names match just as foods' do. Names can't be only invisible characters or have `,`, `:`, `;` or `#` in them, and a food's can't have the word "or" or be "nothing". A diner's or a household's can't contain "allergic", "allergy", "allergies" or "dislike", since that's a restriction with its colon forgotten.
- A file is refused if it has no diners, a food that's declared twice or contains itself, a recipe inside a bought ingredient, a recipe whose every ingredient is optional, two households with one name, or two diners with one name in a household. Only the first mistake is reported.
- A diner's line with no restriction and no `eats anything` is refused for that only if it has no other mistake, such as a repeated name. Stray semicolons are ignored, beside `eats anything` too.
- An amount's number has a digit on each side of any point, and no sign or commas, so `.5 kg` isn't an amount. Its unit is a whole word. Printed amounts have no commas either.
- `makes` comes last in its line, after the only semicolon. A sauce may make any measure, and portions needn't be whole.
- A recipe without amounts has no measure of its own, so another may take a side like that by weight.
- A mistake in a food's measure, stock or pack size is reported after any other in the foods, and before one in the households or diners.
- A sauce in stock is as its recipe is written, with every first choice, all the way down. So a batch with a substitute or an omission at any depth is made in full, however much is in stock.
- A recipe without amounts is refused by `--shop` even if it's only inside a sauce that's all from stock.
- The limit of 1,000,000 is on a batch's whole size, stock included, but only on the ingredients of the part that's made.
- Only scaled amounts are rounded. Batch sizes and their two parts, needs, stock and shortfalls are printed exactly.
- If several amounts, batches or needs are over 1,000,000, only one food is named.
- The same file and effort always give the same plan, on any number of cores.
