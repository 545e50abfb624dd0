# Notes

## Open questions about the spec
- **What is "the least cooking"?** It's taken to be the fewest dishes, as the title says. Each variation of a recipe is a dish of its own, since it needs its own pot. Sauces, minutes and prices aren't counted.
- **Should someone who can't have a whole meal get half of one?** They do. A diner with no possible side still gets a main, and the other way round.
- **Which wins, "the least" or "within seconds"?** No search can promise both for every kitchen. The search stops after a fixed amount of work, and the plan says whether it's known to be the smallest.

## Rules that must always hold
1. Nobody is served a food that they exclude, even inside a sauce, a bought ingredient or a substitute.
2. Nobody with an allergy is served an ingredient whose contents aren't declared, however deep it's nested.
3. Portions match the diners exactly: everyone who can be fed gets one main and one side, in their own household's container, and nothing spare is cooked.
4. Nobody is left out silently, or when some allowed variation would suit them.
5. When the plan says that no plan has fewer dishes, that's true.
6. A misspelled allergy or dislike is never ignored.
