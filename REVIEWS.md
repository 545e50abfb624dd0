# Reviews

## 2027-01-08, at 5553f62
I found two small bugs, both in how names are matched, and none in the planning, weighing or stock.

### Bugs, worst first
**1. A Turkish name doesn't match its own capital, so a disliked food is served.**

    plain: rice, kale, ıspanak
    main börek: rice, Ispanak or nothing
    side greens: kale
    household Lind
    diner Ada: dislikes ıspanak

- Right: `börek: rice, NO ıspanak`. "Ispanak" is how "ıspanak" is capitalized, and NOTES.md says that names match whatever their case.
- Seen: Ada gets `börek: rice, Ispanak`, and the exit code is 0. CHECK does list "Ispanak" as undeclared.
- "incir" and "İncir" don't match either. If the chef answers CHECK by declaring both, the file isn't refused for declaring a food twice, and a diner who's allergic to incir gets İncir. There's then no warning, so long as some recipe uses "incir".

**2. An invisible character turns `nothing` or `or` into a food's name.** Here `<ZWSP>` stands for a pasted zero-width space, U+200B.

    plain: rice, egg, kale
    main fried rice: rice, egg or nothing<ZWSP>
    side greens: kale
    household Lind
    diner Ada: allergic to egg

- Right: `fried rice: rice, NO egg`, as without that character, or else a refusal of line 2. NOTES.md says that names match whatever their invisible characters, and that a food's name can't be "nothing" or have the word "or".
- Seen: Ada has no main, because of `nothing (contents not declared)`, and the exit code is 1. If she only dislikes egg, her label says `Contains: nothing (contents not declared), rice`.
- Likewise, `olives <ZWSP>or kale` is taken for one undeclared food, which CHECK lists. Someone who dislikes olives gets `olives or kale`, and the exit code is 0.

### For the owner to decide
I saw each of these. They aren't bugs, and all but the last two are in README.md or NOTES.md, but they could hurt a user.
- `diner Ada no nuts: dislikes olives` is served nuts with no warning. So is everyone under `household Lind (no nuts)`.
- `plain: pasta` hides the wheat. If any recipe uses wheat itself, CHECK says nothing to show that.
- In a recipe without amounts, `2 olives`, `2 tbsp olives` and `1/2 kg olives` are undeclared foods, and get past a dislike of olives. CHECK lists them.
- Leaving a food out doesn't change what a recipe makes. With `900 g prawns or nothing, 100 g kale; makes 1 kg`, a 300 g batch with no prawns is just 30 g of kale, with no warning.
- A changed batch rightly takes nothing from stock, but the output doesn't say why. With 500 g of nut pesto in the fridge and a nut-free batch to make, the chef may think that her stock was missed, and use it.
- A file that's cut short at the end of a name is taken as whole. Cutting `allergic to milk, egg` after "milk" gets that diner egg.
- Marks of text direction, such as U+200E and U+200F, are refused as control characters, even in a comment. That's safe, but NOTES.md says that names match whatever their invisible characters, and Hebrew or Arabic text often has these.

### What I tried
- About 24,000 small kitchens against a model of my own, with nested sauces and sides, substitutes, stock, packs, awkward names, shuffled lines and CR LF. It checked the fewest dishes by brute force, who's fed, the labels' diners and contents, CHECK's first two lists, and WEIGH and BUY byte for byte. It also checked that amounts and stock leave the plan alone. All agreed.
- About 32,000 kitchens of 20 to 64 diners with `--shop`, 40,000 damaged files, and the example cut at each byte. None panicked or hung.
- Up to 100,000 mains, sauces 20,000 deep in 64 dishes, a line of 100,000 foods, and hard searches. The slowest took 7 s, on a 24 MB file. Ten thousand recipes with amounts took 0.2 s, or 0.6 s with Greek names.
- The edges of amounts and rounding, other alphabets, one core, a pipe, a link, a doubled file, the program's own output, closed streams, and line numbers in a large file.

## 2027-01-08, at 6a8086e
This review looked where the one above didn't. I found one panic, which takes a contrived file and a high `--effort`, and no wrong plan. The code hasn't changed, so the two bugs above are still open.

### Bugs
**1. A high `--effort` can end in a panic, with no plan.** The file is within the limits, but I built it to be hard, and a chef is unlikely to meet it. This Python prints it (1 MB):

    import random
    r, F = random.Random(0), [f"f{n}" for n in range(64)]
    print("plain: rice,", ", ".join(F))
    for n in range(4069):
        f = r.sample(F[28:], 20)
        print(f"main m{n}:", ", ".join(F[:27] + [f"{a} or {b}" for a, b in zip(f[::2], f[1::2])]))
    for x in F[:27]:
        print(f"main own {x}:", ", ".join([y for y in F[:27] if y != x] + r.sample(F[27:], 12)))
    print("side pilaf: rice\nhousehold Lind")
    for x in F: print(f"diner {x}: allergic to {x}")

- Right: a plan with 27 mains and 1 side, and exit code 0. Each of the first 27 diners can eat only their own main, and the usual effort feeds everyone with 27 in 2 s. It says that it stopped early, and README.md offers `--effort` for that, which allows up to 1,000,000.
- Seen: with `--effort 300` or `--effort 1000`, it works for over two minutes and then prints `stopped: Overflow at src/prices.stet:105`. There's no plan, and the exit code is 101 (checked at 300).

### For the owner to decide
I saw each of these. They aren't bugs, but they could hurt a user. Only the last is in README.md or NOTES.md.
- **An everyday "or" can hide an allergen, with no warning.** A chef who writes `main stir fry: rice, soy or fish sauce` means soy sauce. With `plain: soy` and `ingredient soy sauce: soy, wheat`, the first choice is taken to be plain soy. So a diner who's allergic to wheat gets the dish, its label says `Contains: rice, soy`, and there's no CHECK. Only `stir fry: rice, soy` under COOK shows the slip.
- **CANNOT FEED can give a dislike as the only reason when there's an allergy too.** With `sauce pesto: basil, nuts` and `diner Ada: allergic to nuts; dislikes pesto`, it says just `bowl: pesto (dislike)`. The chef may decide that a dislike is better than no main, and serve her nuts.
- `pinenuts` gets past a dislike of `pine nuts`, though NOTES.md says that names match whatever their spacing. So does `goat’s cheese` for `goat's cheese`, and `ΕΛΙΕΣ` for `ελιές`, though Greek drops its accents in capitals. CHECK lists them all as undeclared.
- Rounding up to a tenth can multiply a tiny amount. With `0.01 g saffron` in a recipe for four, one portion gets `0.1 g`, which is 40 times its share.

### What I tried
- 30,000 kitchens of up to 64 diners against a new model, for what the last review doesn't list: the reasons under CANNOT FEED, CHECK's last paragraph, which recipe and substitutes are chosen, which dish a household gets, and the labels' order, changes and "NOT for". All agreed.
- 160 hard kitchens, half of them built from a known answer. Those that stopped early were run again at efforts 2 and 10. More effort never gave more dishes, and no plan that was called the fewest had more than the known answer. A few runs at efforts from 100 to 1,000,000, stopped after 150 s if they hadn't ended, took at most 421 MB.
- 30 cookbooks of up to 10,000 recipes, with odd spacing and case, CR LF, the diners first, the foods declared late, and one to four cores. The plans were the same. Each of 750 mistakes that I put into them was refused with the right line.
- A pipe and a FIFO that stall for two minutes, a reader that stalls as long, non-blocking streams, a terminal, signals during the read, odd arguments, and a refusal that names 20,000 recipes. Nothing was cut short or taken as whole too soon.
