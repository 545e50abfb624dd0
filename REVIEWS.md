# Reviews

## 2027-01-08, at 5553f62
I found two small bugs, both in how names are matched, and none in the planning, weighing or stock.

### Bugs, worst first
**1. A Turkish name doesn't match its own capital, so a disliked food is served.**

    plain: rice, kale, ıspanak
    main börek: rice, Ispanak or nothing
    side greens: kale
    household Lind
    diner Ada: dislikes ıspanak

- Right: `börek: rice, NO ıspanak`. "Ispanak" is how "ıspanak" is capitalized, and NOTES.md says that names match whatever their case.
- Seen: Ada gets `börek: rice, Ispanak`, and the exit code is 0. CHECK does list "Ispanak" as undeclared.
- "incir" and "İncir" don't match either. If the chef answers CHECK by declaring both, the file isn't refused for declaring a food twice, and a diner who's allergic to incir gets İncir. There's then no warning, so long as some recipe uses "incir".

**2. An invisible character turns `nothing` or `or` into a food's name.** Here `<ZWSP>` stands for a pasted zero-width space, U+200B.

    plain: rice, egg, kale
    main fried rice: rice, egg or nothing<ZWSP>
    side greens: kale
    household Lind
    diner Ada: allergic to egg

- Right: `fried rice: rice, NO egg`, as without that character, or else a refusal of line 2. NOTES.md says that names match whatever their invisible characters, and that a food's name can't be "nothing" or have the word "or".
- Seen: Ada has no main, because of `nothing (contents not declared)`, and the exit code is 1. If she only dislikes egg, her label says `Contains: nothing (contents not declared), rice`.
- Likewise, `olives <ZWSP>or kale` is taken for one undeclared food, which CHECK lists. Someone who dislikes olives gets `olives or kale`, and the exit code is 0.

### For the owner to decide
I saw each of these. They aren't bugs, and all but the last two are in README.md or NOTES.md, but they could hurt a user.
- `diner Ada no nuts: dislikes olives` is served nuts with no warning. So is everyone under `household Lind (no nuts)`.
- `plain: pasta` hides the wheat. If any recipe uses wheat itself, CHECK says nothing to show that.
- In a recipe without amounts, `2 olives`, `2 tbsp olives` and `1/2 kg olives` are undeclared foods, and get past a dislike of olives. CHECK lists them.
- Leaving a food out doesn't change what a recipe makes. With `900 g prawns or nothing, 100 g kale; makes 1 kg`, a 300 g batch with no prawns is just 30 g of kale, with no warning.
- A changed batch rightly takes nothing from stock, but the output doesn't say why. With 500 g of nut pesto in the fridge and a nut-free batch to make, the chef may think that her stock was missed, and use it.
- A file that's cut short at the end of a name is taken as whole. Cutting `allergic to milk, egg` after "milk" gets that diner egg.
- Marks of text direction, such as U+200E and U+200F, are refused as control characters, even in a comment. That's safe, but NOTES.md says that names match whatever their invisible characters, and Hebrew or Arabic text often has these.

### What I tried
- About 24,000 small kitchens against a model of my own, with nested sauces and sides, substitutes, stock, packs, awkward names, shuffled lines and CR LF. It checked the fewest dishes by brute force, who's fed, the labels' diners and contents, CHECK's first two lists, and WEIGH and BUY byte for byte. It also checked that amounts and stock leave the plan alone. All agreed.
- About 32,000 kitchens of 20 to 64 diners with `--shop`, 40,000 damaged files, and the example cut at each byte. None panicked or hung.
- Up to 100,000 mains, sauces 20,000 deep in 64 dishes, a line of 100,000 foods, and hard searches. The slowest took 7 s, on a 24 MB file. Ten thousand recipes with amounts took 0.2 s, or 0.6 s with Greek names.
- The edges of amounts and rounding, other alphabets, one core, a pipe, a link, a doubled file, the program's own output, closed streams, and line numbers in a large file.
