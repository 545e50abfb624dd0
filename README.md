# Fewest Dishes for Everyone

A command that finds the fewest dishes that give up to 64 diners a main and a side that they can eat.
