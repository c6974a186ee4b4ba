#!/usr/bin/env python3
"""Checks that a batch of any size is found quickly, however many places the measures have.

Each run takes well under a second. There are far too many mixes of these measures to list.
"""
import os
import random
import subprocess

SIZES = [(1, "cup"), (1 / 2, "cup"), (1 / 3, "cup"), (1, "tbsp"), (1, "tsp"), (1 / 4, "tsp")]
RECIPE = "serves 4\n3 whole eggs\n2 1/2 cups flour\n3 tbsp butter\n1/8 tsp salt\n"

for seed in range(30):
    rng = random.Random(seed)
    measures = ", ".join(
        f"{count * rng.uniform(0.9, 1.1):.{rng.randint(2, 9)}f} {unit}" for count, unit in SIZES
    )
    wanted, stray = rng.randint(1, 9) * 10 ** rng.randint(2, 6), rng.choice([1, 5, 25])
    command = [os.environ["PROGRAM"], "-s", str(wanted), "-m", measures, "--stray", f"{stray}%"]
    for args in [command, [*command, "--at-least"]]:
        subprocess.run(args, input=RECIPE.encode(), stdout=subprocess.DEVNULL, check=True, timeout=30)
