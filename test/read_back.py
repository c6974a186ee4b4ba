#!/usr/bin/env python3
"""Scales random recipes with the built program, and checks each rule against the printed text."""
import math
import os
import random
import re
import subprocess
from concurrent.futures import ThreadPoolExecutor
from fractions import Fraction

TEASPOONS = {"cup": 48, "cups": 48, "tbsp": 3, "tsp": 1, "ml": Fraction(1, 5), "l": 200}
GRAMS = {"g": 1, "kg": 1000, "oz": Fraction("28.35"), "lb": 16 * Fraction("28.35")}
MEASURES = ["1 cup", "1/2 cup", "1/3 cup", "1/4 cup", "1 tbsp", "1/2 tbsp", "1 tsp", "1/4 tsp"]
COUNTS = ["1/2", "2/3", "3/4", "1", "1.2", "1 1/2", "2", "3", "7"]
METRIC_MEASURES = ["1/2 l", "250 ml", "100 ml", "15 ml", "2 1/2 ml"]
SCALES = [None, "1 g", "5 g", "2.50 g", "100 g", "0.1 oz", "0.125 oz", "1 oz"]
DEFAULT_NEARBY = 35


def number(text):
    return sum(Fraction(word) for word in text.split())


def volume(text):
    parts = [part.rsplit(" ", 1) for part in text.split(" + ")]
    return sum(number(count) * TEASPOONS[unit] for count, unit in parts)


def weight(text):
    count, unit = text.rsplit(" ", 1)
    return number(count) * GRAMS[unit]


def quantities(amounts):
    """Reads a line's amounts, as in "1 cup (120 g)", into a size for each kind that it has."""
    sizes = {}
    for text in amounts.removesuffix(")").split(" ("):
        count, unit = text.rsplit(" ", 1)
        if unit == "whole":
            sizes["whole"] = number(count)
        elif unit in GRAMS:
            sizes["weight"] = weight(text)
        else:
            sizes["volume"] = volume(text)
    return sizes


def check_note(note, actual, ideal):
    if actual == ideal:
        assert note is None
        return
    percent, direction = re.search(r"([\d.]+)% (more|less)", note).groups()
    assert direction == ("more" if actual > ideal else "less")
    error = Fraction(percent) - 100 * abs(actual - ideal) / ideal
    assert 0 < error < Fraction(1, 10) if "under" in note else abs(error) <= Fraction(1, 20)


def check_real_yield(ending, made, own_yields):
    line = r"- Every ingredient is (\w+), so this really makes (at \w+) (.+) servings?\.\n"
    told = [(way, bound, number(figure)) for way, bound, figure in re.findall(line, ending)]
    if max(own_yields) < made:
        assert told == [("short", "at most", max(own_yields))]
    elif min(own_yields) > made:
        assert told == [("over", "at least", min(own_yields))]
    else:
        assert "Every ingredient" not in ending


def read_yield(heading):
    """Returns the exact yield and its ratio to the recipe's, and checks the figure that leads."""
    line = r"Makes (.+) (servings?) \((?:exactly (.+), or )?(.+) × the recipe\)"
    figure, noun, exact, scale = re.fullmatch(line, heading).groups()
    made = shown = number(exact or figure)
    assert (exact is not None) == (made.denominator > 10)
    if exact:
        shown = Fraction(math.floor(10 * made + Fraction(1, 2)), 10)
        assert figure == (f"about {float(shown):g}" if shown else "under 0.1")
    assert noun == ("servings" if shown > 1 else "serving")
    return made, number(scale)


def check_output(output, ingredients, serves, wanted, owned, step, nearby, at_least):
    heading, table, ending = output.split("\n\n")
    notes = {re.match(r"- (The yield|\w+)", line)[1]: line for line in ending.splitlines()[1:]}
    assert ending.startswith("Compromises:" if notes else "No compromises.")

    made, scale = read_yield(heading)
    assert scale == made / serves and abs(made - wanted) <= wanted * Fraction(nearby, 100)
    check_note(notes.get("The yield"), made, wanted)
    assert made == wanted or f"than the {wanted} serving" in notes["The yield"]

    shares = []
    for (name, amounts, stray), row in zip(ingredients, table.splitlines(), strict=True):
        cells = re.split(r"  +", row)
        assert cells[0] == name
        written = quantities(amounts)
        if "whole" in written:
            amount, ideal = int(cells[1]), written["whole"] * scale
        elif cells[2] == "= on the scale":
            amount, ideal = weight(cells[1]), written["weight"] * scale
            assert re.fullmatch(rf"(0|[1-9]\d*)(\.\d*[1-9])? {step.split()[1]}", cells[1])
            assert amount > 0 and amount % weight(step) == 0
        else:
            amount, ideal = volume(cells[1]), written["volume"] * scale
            scoops = [scoop.split(" × ") for scoop in cells[2].removeprefix("= ").split(", ")]
            assert all(measure in owned for _, measure in scoops)
            assert sum(int(times) * volume(measure) for times, measure in scoops) == amount
            is_metric = all(measure in METRIC_MEASURES for _, measure in scoops)
            assert bool(re.fullmatch(r"[\d /]+ ml", cells[1])) == is_metric
        assert abs(amount - ideal) <= ideal * Fraction(stray, 100)
        check_note(notes.get(name), amount, ideal)
        assert amount == ideal or notes[name].endswith(f"({stray}% allowed).")
        shares.append(amount / ideal)

    assert max(shares) >= 1 or made == wanted * Fraction(100 - nearby, 100)
    assert min(shares) <= 1 or made == wanted * Fraction(100 + nearby, 100)
    check_real_yield(ending, made, [made * share for share in shares])
    if at_least:
        assert made >= wanted and made * max(shares) >= wanted and "at most" not in ending


def can_make(ideal, stray, sizes):
    """Tries every amount in quarters, which each of the sizes is a whole number of."""
    low, high = (4 * ideal * Fraction(100 + sign * stray, 100) for sign in (-1, 1))
    steps, reached = [int(4 * size) for size in sizes], {0}
    for quarters in range(1, math.floor(high) + 1):
        if any(quarters - step in reached for step in steps):
            reached.add(quarters)
    return max(reached) >= low


def can_measure(kind, ideal, stray, owned, step):
    if kind == "weight":
        slack = ideal * Fraction(stray, 100)
        return step is not None and (ideal + slack) // weight(step) * weight(step) >= ideal - slack
    return can_make(ideal, stray, [1] if kind == "whole" else map(volume, owned))


def check_refusal(message, ingredients, serves, wanted, owned, step, nearby, at_least):
    heading, reason, *listed, advice = message.replace("\nA weight", " A weight").splitlines()
    goal = "makes enough" if at_least else "works"
    assert re.fullmatch(rf"spoon: no batch within {nearby}% of {wanted} servings? {goal}\.", heading)

    stuck = []
    for name, amounts, stray in ingredients:
        ideals = {kind: size * wanted / serves for kind, size in quantities(amounts).items()}
        if not any(can_measure(kind, ideal, stray, owned, step) for kind, ideal in ideals.items()):
            stuck.append((name, amounts.split(" (")[0].split()[-1], ideals, stray))

    assert stuck or at_least
    assert reason.endswith("closely enough:" if stuck else "every ingredient would be short.")
    for (name, unit, ideals, stray), line in zip(stuck, listed, strict=True):
        told = re.fullmatch(rf"- {name}: (.+) \({stray}% allowed\)", line)[1]
        kind, ideal = next(iter(ideals.items()))
        assert {"whole": number, "volume": volume, "weight": weight}[kind](told) == ideal
        assert unit not in ["ml", "l", *GRAMS] or re.fullmatch(rf"[\d /]+ {unit}", told)

    needs_scale = step is None and any(list(ideals) == ["weight"] for _, _, ideals, _ in stuck)
    assert ("--scale" in advice) == ("parentheses" in advice) == needs_scale


def draw_spoon_amounts(rng):
    return f"{rng.choice(COUNTS)} {rng.choice(['whole', 'cups', 'tbsp', 'tsp'])}"


def draw_any_amounts(rng):
    def draw(units):
        unit = rng.choice(units)
        return f"{rng.randint(1, 500) if unit in ['g', 'ml'] else rng.choice(COUNTS)} {unit}"

    scooped, weighed = draw(list(TEASPOONS)), draw(list(GRAMS))
    both = [f"{scooped} ({weighed})", f"{weighed} ({scooped})"]
    return rng.choice([f"{rng.choice(COUNTS)} whole", scooped, weighed, *both])


def try_recipe(rng, nearby, has_all_units, at_least):
    """Returns the batch that the program printed, or "" if it found none."""
    serves, wanted = rng.randint(1, 12), rng.randint(1, 40)
    measures = MEASURES + METRIC_MEASURES if has_all_units else MEASURES
    owned = rng.sample(measures, rng.randint(2, len(MEASURES)))
    draw_amounts = draw_any_amounts if has_all_units else draw_spoon_amounts
    ingredients = [
        (f"item{at}", draw_amounts(rng), rng.choice([0, 2, 5, 10, 25, 60]))
        for at in range(rng.randint(1, 6))
    ]
    recipe = f"serves {serves}\n" + "".join(
        f"{amounts} {name} +-{stray}%\n" for name, amounts, stray in ingredients
    )
    command = [os.environ["PROGRAM"], "-s", str(wanted), "-m", ", ".join(owned)]
    step = rng.choice(SCALES) if has_all_units else None
    if step:
        command += ["--scale", step]
    if nearby != DEFAULT_NEARBY:
        command += ["--nearby", f"{nearby}%"]
    if at_least:
        command += ["--at-least"]
    run = subprocess.run(command, input=recipe, capture_output=True, encoding="utf-8")
    try:
        if run.returncode == 1:
            assert run.stdout == "" and "no batch" in run.stderr
            check_refusal(run.stderr, ingredients, serves, wanted, owned, step, nearby, at_least)
            return ""
        assert run.returncode == 0
        check_output(run.stdout, ingredients, serves, wanted, owned, step, nearby, at_least)
        return run.stdout
    except Exception:
        print(command, recipe, run.stdout, run.stderr, sep="\n")
        raise


def try_recipes(seeds, nearby_choices, has_all_units=False, at_least=False):
    def try_seed(seed):
        nearby = nearby_choices[seed % len(nearby_choices)]
        return try_recipe(random.Random(seed), nearby, has_all_units, at_least)

    with ThreadPoolExecutor(4) as pool:
        return list(pool.map(try_seed, seeds))


found = sum(batch != "" for batch in try_recipes(range(200), [DEFAULT_NEARBY]))
assert found >= 100, f"only {found} recipes had a batch, which is too few to show much"
assert found <= 180, f"only {200 - found} recipes were refused, which is too few to show much"

# Where the yield has little room to move, every ingredient often strays the same way.
batches = try_recipes(range(200, 500), [0, 1, 5])
for words in ["at most", "at least"]:
    count = sum(words in batch for batch in batches)
    assert count >= 10, f"only {count} batches said {words}, which is too few to show much"

batches = try_recipes(range(500, 700), [0, DEFAULT_NEARBY], has_all_units=True)
assert batches.count("") >= 20, "too few recipes with weights were refused to show much"
for words in ["g  ", "oz  ", "ml  ", "really makes", "Makes about"]:
    count = sum(words in batch for batch in batches)
    assert count >= 5, f"only {count} batches said {words}, which is too few to show much"

# These requests include some above that were told "at most".
batches = try_recipes(range(200, 500), [0, 1, 5], at_least=True)
batches += try_recipes(range(500, 600), [0, DEFAULT_NEARBY], has_all_units=True, at_least=True)
assert 50 <= batches.count("") <= 300, "too few were refused, or too few weren't, to show much"
