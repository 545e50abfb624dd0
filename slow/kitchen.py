# The kitchen that this folder's scripts put around their recipes.
FOODS = [f"f{n}" for n in range(64)]


def file_with(recipes):
    """`recipes` are lines of sauces and mains. Each of 64 diners is allergic to one of the foods,
    and they can all have the one side."""
    lines = [f"plain: rice, {', '.join(FOODS)}", *recipes, "side pilaf: rice", "household Lind"]
    lines += [f"diner {food}: allergic to {food}" for food in FOODS]
    return "\n".join(lines)
