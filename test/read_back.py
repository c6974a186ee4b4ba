#!/usr/bin/env python3
"""Scales random recipes with the built program, and checks each rule against the printed text."""
import math
import os
import random
import re
import subprocess
from concurrent.futures import ThreadPoolExecutor
from fractions import Fraction
from typing import NamedTuple

TEASPOONS = {"cup": 48, "cups": 48, "tbsp": 3, "tsp": 1, "ml": Fraction(1, 5), "l": 200}
GRAMS = {"g": 1, "kg": 1000, "oz": Fraction("28.35"), "lb": 16 * Fraction("28.35")}
MEASURES = ["1 cup", "1/2 cup", "1/3 cup", "1/4 cup", "1 tbsp", "1/2 tbsp", "1 tsp", "1/4 tsp"]
COUNTS = ["1/2", "2/3", "3/4", "1", "1.2", "1 1/2", "2", "3", "7"]
METRIC_MEASURES = ["1/2 l", "250 ml", "100 ml", "15 ml", "2 1/2 ml"]
SCALES = [None, "1 g", "5 g", "2.50 g", "100 g", "0.1 oz", "0.125 oz", "1 oz"]
DEFAULT_NEARBY = 35


class Request(NamedTuple):
    """What the program is asked. Each ingredient is its name, its amounts and its tolerance."""

    ingredients: list[tuple[str, str, int]]
    serves: int
    wanted: int
    owned: list[str]
    step: str | None
    nearby: int
    at_least: bool

    def recipe(self):
        lines = [f"{amounts} {name} +-{stray}%\n" for name, amounts, stray in self.ingredients]
        return f"serves {self.serves}\n" + "".join(lines)

    def options(self):
        options = ["-s", str(self.wanted), "-m", ", ".join(self.owned)]
        if self.step:
            options += ["--scale", self.step]
        if self.nearby != DEFAULT_NEARBY:
            options += ["--nearby", f"{self.nearby}%"]
        if self.at_least:
            options += ["--at-least"]
        return options


def number(text):
    return sum(Fraction(word) for word in text.split())


def volume(text):
    parts = [part.rsplit(" ", 1) for part in text.split(" + ")]
    return sum(number(count) * TEASPOONS[unit] for count, unit in parts)


def weight(text):
    count, unit = text.rsplit(" ", 1)
    return number(count) * GRAMS[unit]


def quantities(amounts):
    """Reads a line's amounts, as in "1 cup (120 g)", into a size for each kind that it has."""
    sizes = {}
    for text in amounts.removesuffix(")").split(" ("):
        count, unit = text.rsplit(" ", 1)
        if unit == "whole":
            sizes["whole"] = number(count)
        elif unit in GRAMS:
            sizes["weight"] = weight(text)
        else:
            sizes["volume"] = volume(text)
    return sizes


def check_note(note, actual, ideal):
    if actual == ideal:
        assert note is None
        return
    percent, direction = re.search(r"([\d.]+)% (more|less)", note).groups()
    assert direction == ("more" if actual > ideal else "less")
    error = Fraction(percent) - 100 * abs(actual - ideal) / ideal
    assert 0 < error < Fraction(1, 10) if "under" in note else abs(error) <= Fraction(1, 20)


def check_real_yield(ending, made, own_yields):
    line = r"- Every ingredient is (\w+), so this really makes (at \w+) (.+) servings?\.\n"
    told = [(way, bound, number(figure)) for way, bound, figure in re.findall(line, ending)]
    if max(own_yields) < made:
        assert told == [("short", "at most", max(own_yields))]
    elif min(own_yields) > made:
        assert told == [("over", "at least", min(own_yields))]
    else:
        assert "Every ingredient" not in ending


def read_yield(heading):
    """Returns the exact yield and its ratio to the recipe's, and checks the figure that leads."""
    line = r"Makes (.+) (servings?) \((?:exactly (.+), or )?(.+) × the recipe\)"
    figure, noun, exact, ratio = re.fullmatch(line, heading).groups()
    made = shown = number(exact or figure)
    assert (exact is not None) == (made.denominator > 10)
    if exact:
        shown = Fraction(math.floor(10 * made + Fraction(1, 2)), 10)
        assert figure == (f"about {float(shown):g}" if shown else "under 0.1")
    assert noun == ("servings" if shown > 1 else "serving")
    return made, number(ratio)


def check_output(output, request):
    wanted, nearby, step = request.wanted, request.nearby, request.step
    heading, table, ending = output.split("\n\n")
    notes = {re.match(r"- (The yield|\w+)", line)[1]: line for line in ending.splitlines()[1:]}
    assert ending.startswith("Compromises:" if notes else "No compromises.")

    made, ratio = read_yield(heading)
    assert ratio == made / request.serves
    assert abs(made - wanted) <= wanted * Fraction(nearby, 100)
    check_note(notes.get("The yield"), made, wanted)
    assert made == wanted or f"than the {wanted} serving" in notes["The yield"]

    shares = []
    for (name, amounts, stray), row in zip(request.ingredients, table.splitlines(), strict=True):
        cells = re.split(r"  +", row)
        assert cells[0] == name
        written = quantities(amounts)
        if "whole" in written:
            amount, ideal = int(cells[1]), written["whole"] * ratio
        elif cells[2] == "= on the scale":
            amount, ideal = weight(cells[1]), written["weight"] * ratio
            assert re.fullmatch(rf"(0|[1-9]\d*)(\.\d*[1-9])? {step.split()[1]}", cells[1])
            assert amount > 0 and amount % weight(step) == 0
        else:
            amount, ideal = volume(cells[1]), written["volume"] * ratio
            scoops = [scoop.split(" × ") for scoop in cells[2].removeprefix("= ").split(", ")]
            assert all(measure in request.owned for _, measure in scoops)
            assert sum(int(times) * volume(measure) for times, measure in scoops) == amount
            is_metric = all(measure in METRIC_MEASURES for _, measure in scoops)
            assert bool(re.fullmatch(r"[\d /]+ ml", cells[1])) == is_metric
        assert abs(amount - ideal) <= ideal * Fraction(stray, 100)
        check_note(notes.get(name), amount, ideal)
        assert amount == ideal or notes[name].endswith(f"({stray}% allowed).")
        shares.append(amount / ideal)

    assert max(shares) >= 1 or made == wanted * Fraction(100 - nearby, 100)
    assert min(shares) <= 1 or made == wanted * Fraction(100 + nearby, 100)
    check_real_yield(ending, made, [made * share for share in shares])
    if request.at_least:
        assert made >= wanted and made * max(shares) >= wanted and "at most" not in ending


def can_make(ideal, stray, sizes):
    """Tries every amount in quarters, which each of the sizes is a whole number of."""
    low, high = (4 * ideal * Fraction(100 + sign * stray, 100) for sign in (-1, 1))
    steps, reached = [int(4 * size) for size in sizes], {0}
    for quarters in range(1, math.floor(high) + 1):
        if any(quarters - step in reached for step in steps):
            reached.add(quarters)
    return max(reached) >= low


def can_measure(kind, ideal, stray, request):
    step = request.step
    if kind == "weight":
        slack = ideal * Fraction(stray, 100)
        return step is not None and (ideal + slack) // weight(step) * weight(step) >= ideal - slack
    return can_make(ideal, stray, [1] if kind == "whole" else map(volume, request.owned))


def check_refusal(message, request):
    wanted, nearby = request.wanted, request.nearby
    heading, reason, *listed, advice = message.replace("\nA weight", " A weight").splitlines()
    goal = "makes enough" if request.at_least else "works"
    assert re.fullmatch(rf"spoon: no batch within {nearby}% of {wanted} servings? {goal}\.", heading)

    stuck, ratio = [], Fraction(wanted, request.serves)
    for name, amounts, stray in request.ingredients:
        ideals = {kind: size * ratio for kind, size in quantities(amounts).items()}
        if not any(can_measure(kind, ideal, stray, request) for kind, ideal in ideals.items()):
            stuck.append((name, amounts.split(" (")[0].split()[-1], ideals, stray))

    assert stuck or request.at_least
    assert reason.endswith("closely enough:" if stuck else "every ingredient would be short.")
    for (name, unit, ideals, stray), line in zip(stuck, listed, strict=True):
        told = re.fullmatch(rf"- {name}: (.+) \({stray}% allowed\)", line)[1]
        kind, ideal = next(iter(ideals.items()))
        assert {"whole": number, "volume": volume, "weight": weight}[kind](told) == ideal
        assert unit not in ["ml", "l", *GRAMS] or re.fullmatch(rf"[\d /]+ {unit}", told)

    has_only_a_weight = any(list(ideals) == ["weight"] for _, _, ideals, _ in stuck)
    needs_scale = request.step is None and has_only_a_weight
    assert ("--scale" in advice) == ("parentheses" in advice) == needs_scale


def draw_spoon_amounts(rng):
    return f"{rng.choice(COUNTS)} {rng.choice(['whole', 'cups', 'tbsp', 'tsp'])}"


def draw_any_amounts(rng):
    def draw(units):
        unit = rng.choice(units)
        return f"{rng.randint(1, 500) if unit in ['g', 'ml'] else rng.choice(COUNTS)} {unit}"

    scooped, weighed = draw(list(TEASPOONS)), draw(list(GRAMS))
    both = [f"{scooped} ({weighed})", f"{weighed} ({scooped})"]
    return rng.choice([f"{rng.choice(COUNTS)} whole", scooped, weighed, *both])


def draw_request(seed, nearby_choices, has_all_units, at_least):
    rng = random.Random(seed)
    serves, wanted = rng.randint(1, 12), rng.randint(1, 40)
    measures = MEASURES + METRIC_MEASURES if has_all_units else MEASURES
    owned = rng.sample(measures, rng.randint(2, len(MEASURES)))
    draw_amounts = draw_any_amounts if has_all_units else draw_spoon_amounts
    ingredients = [
        (f"item{at}", draw_amounts(rng), rng.choice([0, 2, 5, 10, 25, 60]))
        for at in range(rng.randint(1, 6))
    ]
    step = rng.choice(SCALES) if has_all_units else None
    nearby = nearby_choices[seed % len(nearby_choices)]
    return Request(ingredients, serves, wanted, owned, step, nearby, at_least)


def draw_requests(seeds, nearby_choices, has_all_units=False, at_least=False):
    return [draw_request(seed, nearby_choices, has_all_units, at_least) for seed in seeds]


def try_request(request):
    """Returns the batch that the program printed, or "" if it found none."""
    command = [os.environ["PROGRAM"], *request.options()]
    run = subprocess.run(command, input=request.recipe(), capture_output=True, encoding="utf-8")
    try:
        if run.returncode == 1:
            assert run.stdout == "" and "no batch" in run.stderr
            check_refusal(run.stderr, request)
            return ""
        assert run.returncode == 0
        check_output(run.stdout, request)
        return run.stdout
    except Exception:
        print(command, request.recipe(), run.stdout, run.stderr, sep="\n")
        raise


class Trial(NamedTuple):
    """Some requests, and how varied their answers have to be for the checks to show much."""

    name: str
    requests: list[Request]
    fewest_refused: int = 0
    most_refused: float = math.inf
    fewest_saying: dict[str, int] = {}  # How many batches have to hold each of these texts.


TRIALS = [
    Trial(
        "cups and spoons",
        draw_requests(range(200), [DEFAULT_NEARBY]),
        fewest_refused=20,
        most_refused=100,
    ),
    # Every ingredient often strays the same way here.
    Trial(
        "little room for the yield to move",
        draw_requests(range(200, 500), [0, 1, 5]),
        fewest_saying={"at most": 10, "at least": 10},
    ),
    Trial(
        "weights and metric measures",
        draw_requests(range(500, 700), [0, DEFAULT_NEARBY], has_all_units=True),
        fewest_refused=20,
        fewest_saying={"g  ": 5, "oz  ": 5, "ml  ": 5, "really makes": 5, "Makes about": 5},
    ),
    # These seeds are used above too, so they include requests that were told "at most".
    Trial(
        "--at-least",
        draw_requests(range(200, 500), [0, 1, 5], at_least=True)
        + draw_requests(range(500, 600), [0, DEFAULT_NEARBY], has_all_units=True, at_least=True),
        fewest_refused=50,
        most_refused=300,
    ),
]


def run_trial(trial):
    with ThreadPoolExecutor(4) as pool:
        batches = list(pool.map(try_request, trial.requests))

    refused = batches.count("")
    assert trial.fewest_refused <= refused <= trial.most_refused, f"{trial.name}: {refused} refused"
    for text, fewest in trial.fewest_saying.items():
        count = sum(text in batch for batch in batches)
        assert count >= fewest, f"{trial.name}: only {count} batches said {text!r}"


for each in TRIALS:
    run_trial(each)
