#!/usr/bin/env python3
"""Scales random recipes with the built program, and checks each rule against the printed text."""
import math
import os
import random
import re
import subprocess
from fractions import Fraction

TEASPOONS = {"cup": 48, "cups": 48, "tbsp": 3, "tsp": 1}
MEASURES = ["1 cup", "1/2 cup", "1/3 cup", "1/4 cup", "1 tbsp", "1/2 tbsp", "1 tsp", "1/4 tsp"]
COUNTS = ["1/2", "2/3", "3/4", "1", "1.2", "1 1/2", "2", "3", "7"]
DEFAULT_NEARBY = 35


def number(text):
    return sum(Fraction(word) for word in text.split())


def volume(text):
    parts = [part.rsplit(" ", 1) for part in text.split(" + ")]
    return sum(number(count) * TEASPOONS[unit] for count, unit in parts)


def check_note(note, actual, ideal):
    if actual == ideal:
        assert note is None
        return
    percent, direction = re.search(r"([\d.]+)% (more|less)", note).groups()
    assert direction == ("more" if actual > ideal else "less")
    error = Fraction(percent) - 100 * abs(actual - ideal) / ideal
    assert 0 < error < Fraction(1, 10) if "under" in note else abs(error) <= Fraction(1, 20)


def check_real_yield(ending, made, own_yields):
    line = r"- Every ingredient is (\w+), so this really makes (at \w+) (.+) servings?\.\n"
    told = [(way, bound, number(figure)) for way, bound, figure in re.findall(line, ending)]
    if max(own_yields) < made:
        assert told == [("short", "at most", max(own_yields))]
    elif min(own_yields) > made:
        assert told == [("over", "at least", min(own_yields))]
    else:
        assert "Every ingredient" not in ending


def check_output(output, ingredients, serves, wanted, owned, nearby):
    heading, table, ending = output.split("\n\n")
    notes = {re.match(r"- (The yield|\w+)", line)[1]: line for line in ending.splitlines()[1:]}
    assert ending.startswith("Compromises:" if notes else "No compromises.")

    made, scale = map(number, re.fullmatch(r"Makes (.+) servings? \((.+) × .*", heading).groups())
    assert scale == made / serves and abs(made - wanted) <= wanted * Fraction(nearby, 100)
    check_note(notes.get("The yield"), made, wanted)
    assert made == wanted or f"than the {wanted} serving" in notes["The yield"]

    shares = []
    for (name, count, unit, stray), row in zip(ingredients, table.splitlines(), strict=True):
        cells = re.split(r"  +", row)
        assert cells[0] == name
        if unit == "whole":
            amount, ideal = int(cells[1]), number(count) * scale
        else:
            amount, ideal = volume(cells[1]), volume(f"{count} {unit}") * scale
            scoops = [scoop.split(" × ") for scoop in cells[2].removeprefix("= ").split(", ")]
            assert all(measure in owned for _, measure in scoops)
            assert sum(int(times) * volume(measure) for times, measure in scoops) == amount
        assert abs(amount - ideal) <= ideal * Fraction(stray, 100)
        check_note(notes.get(name), amount, ideal)
        assert amount == ideal or notes[name].endswith(f"({stray}% allowed).")
        shares.append(amount / ideal)

    assert max(shares) >= 1 or made == wanted * Fraction(100 - nearby, 100)
    assert min(shares) <= 1 or made == wanted * Fraction(100 + nearby, 100)
    check_real_yield(ending, made, [made * share for share in shares])


def can_make(ideal, stray, sizes):
    """Tries every amount in quarters, which each of the sizes is a whole number of."""
    low, high = (4 * ideal * Fraction(100 + sign * stray, 100) for sign in (-1, 1))
    steps, reached = [int(4 * size) for size in sizes], {0}
    for quarters in range(1, math.floor(high) + 1):
        if any(quarters - step in reached for step in steps):
            reached.add(quarters)
    return max(reached) >= low


def check_refusal(message, ingredients, serves, wanted, owned, nearby):
    heading, _, *listed, _ = message.splitlines()
    assert re.fullmatch(rf"spoon: no batch within {nearby}% of {wanted} servings? works\.", heading)

    stuck = []
    for name, count, unit, stray in ingredients:
        read = number if unit == "whole" else volume
        ideal = read(count if unit == "whole" else f"{count} {unit}") * Fraction(wanted, serves)
        if not can_make(ideal, stray, [1] if unit == "whole" else map(volume, owned)):
            stuck.append((name, read, ideal, stray))

    assert stuck
    for (name, read, ideal, stray), line in zip(stuck, listed, strict=True):
        assert read(re.fullmatch(rf"- {name}: (.+) \({stray}% allowed\)", line)[1]) == ideal


def try_recipe(rng, nearby=DEFAULT_NEARBY):
    """Returns the batch that the program printed, or "" if it found none."""
    serves, wanted = rng.randint(1, 12), rng.randint(1, 40)
    owned = rng.sample(MEASURES, rng.randint(2, len(MEASURES)))
    units, strays = ["whole", "cups", "tbsp", "tsp"], [0, 2, 5, 10, 25, 60]
    ingredients = [
        (f"item{at}", rng.choice(COUNTS), rng.choice(units), rng.choice(strays))
        for at in range(rng.randint(1, 6))
    ]
    recipe = f"serves {serves}\n" + "".join(
        f"{count} {unit} {name} +-{stray}%\n" for name, count, unit, stray in ingredients
    )
    command = [os.environ["PROGRAM"], "-s", str(wanted), "-m", ", ".join(owned)]
    if nearby != DEFAULT_NEARBY:
        command += ["--nearby", f"{nearby}%"]
    run = subprocess.run(command, input=recipe, capture_output=True, encoding="utf-8")
    try:
        if run.returncode == 1:
            assert run.stdout == "" and "no batch" in run.stderr
            check_refusal(run.stderr, ingredients, serves, wanted, owned, nearby)
            return ""
        assert run.returncode == 0
        check_output(run.stdout, ingredients, serves, wanted, owned, nearby)
        return run.stdout
    except Exception:
        print(command, recipe, run.stdout, run.stderr, sep="\n")
        raise


found = sum(try_recipe(random.Random(seed)) != "" for seed in range(200))
assert found >= 100, f"only {found} recipes had a batch, which is too few to show much"
assert found <= 180, f"only {200 - found} recipes were refused, which is too few to show much"

# Where the yield has little room to move, every ingredient often strays the same way.
batches = [try_recipe(random.Random(seed), [0, 1, 5][seed % 3]) for seed in range(200, 500)]
for words in ["at most", "at least"]:
    count = sum(words in batch for batch in batches)
    assert count >= 10, f"only {count} batches said {words}, which is too few to show much"
