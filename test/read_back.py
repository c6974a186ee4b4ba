#!/usr/bin/env python3
"""Scales random recipes with the built program, and checks each rule against the printed text."""
import os
import random
import re
import subprocess
from fractions import Fraction

TEASPOONS = {"cup": 48, "cups": 48, "tbsp": 3, "tsp": 1}
MEASURES = ["1 cup", "1/2 cup", "1/3 cup", "1/4 cup", "1 tbsp", "1/2 tbsp", "1 tsp", "1/4 tsp"]
COUNTS = ["1/2", "2/3", "3/4", "1", "1.2", "1 1/2", "2", "3", "7"]


def number(text):
    return sum(Fraction(word) for word in text.split())


def volume(text):
    parts = [part.rsplit(" ", 1) for part in text.split(" + ")]
    return sum(number(count) * TEASPOONS[unit] for count, unit in parts)


def check_note(note, actual, ideal):
    if actual == ideal:
        assert note is None
        return
    percent, direction = re.search(r"([\d.]+)% (more|less)", note).groups()
    assert direction == ("more" if actual > ideal else "less")
    error = Fraction(percent) - 100 * abs(actual - ideal) / ideal
    assert 0 < error < Fraction(1, 10) if "under" in note else abs(error) <= Fraction(1, 20)


def check_output(output, ingredients, serves, wanted, owned):
    heading, table, ending = output.split("\n\n")
    notes = {re.match(r"- (The yield|\w+)", line)[1]: line for line in ending.splitlines()[1:]}
    assert ending.startswith("Compromises:" if notes else "No compromises.")

    made, scale = map(number, re.fullmatch(r"Makes (.+) servings? \((.+) × .*", heading).groups())
    assert scale == made / serves and abs(made - wanted) <= wanted * Fraction(35, 100)
    check_note(notes.get("The yield"), made, wanted)

    for (name, count, unit, stray), row in zip(ingredients, table.splitlines(), strict=True):
        cells = re.split(r"  +", row)
        assert cells[0] == name
        if unit == "whole":
            amount, ideal = int(cells[1]), number(count) * scale
        else:
            amount, ideal = volume(cells[1]), volume(f"{count} {unit}") * scale
            scoops = [scoop.split(" × ") for scoop in cells[2].removeprefix("= ").split(", ")]
            assert all(measure in owned for _, measure in scoops)
            assert sum(int(times) * volume(measure) for times, measure in scoops) == amount
        assert abs(amount - ideal) <= ideal * Fraction(stray, 100)
        check_note(notes.get(name), amount, ideal)


def try_recipe(rng):
    """Returns whether the program found a batch."""
    serves, wanted = rng.randint(1, 12), rng.randint(1, 40)
    owned = rng.sample(MEASURES, rng.randint(2, len(MEASURES)))
    units, strays = ["whole", "cups", "tbsp", "tsp"], [0, 2, 5, 10, 25, 60]
    ingredients = [
        (f"item{at}", rng.choice(COUNTS), rng.choice(units), rng.choice(strays))
        for at in range(rng.randint(1, 6))
    ]
    recipe = f"serves {serves}\n" + "".join(
        f"{count} {unit} {name} +-{stray}%\n" for name, count, unit, stray in ingredients
    )
    command = [os.environ["PROGRAM"], "-s", str(wanted), "-m", ", ".join(owned)]
    run = subprocess.run(command, input=recipe, capture_output=True, encoding="utf-8")
    try:
        if run.returncode == 1:
            assert run.stdout == "" and "no batch" in run.stderr
            return False
        assert run.returncode == 0
        check_output(run.stdout, ingredients, serves, wanted, owned)
        return True
    except Exception:
        print(command, recipe, run.stdout, run.stderr, sep="\n")
        raise


found = sum(try_recipe(random.Random(seed)) for seed in range(200))
assert found >= 100, f"only {found} recipes had a batch, which is too few to show much"
