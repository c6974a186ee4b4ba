"""Finds the most convenient batch of a recipe. plan.stet checks whatever this proposes."""
from fractions import Fraction
from typing import NamedTuple

import stet
from scooping import Scooper


def exact(number):
    return Fraction(number.numerator, number.denominator)


class Need(NamedTuple):
    """An ingredient, and the means to measure it."""

    ingredient: stet.Ingredient
    per_serving: Fraction
    stray: Fraction
    scooper: Scooper

    def handiest(self, servings):
        return self.scooper.handiest(self.per_serving * servings, self.stray)


def list_needs(recipe, volumes, most_servings):
    serves = exact(recipe.serves)

    # No ingredient may stray by 100%, so none can need more than this.
    ceiling = 2 * max(exact(each.amount) for each in recipe.ingredients) * most_servings / serves
    sizes = {stet.Kind.whole: [Fraction(1)], stet.Kind.measured: [exact(each) for each in volumes]}
    kinds = {each.kind for each in recipe.ingredients}
    scoopers = {kind: Scooper(sizes[kind], ceiling) for kind in kinds}
    return [
        Need(each, exact(each.amount) / serves, exact(each.stray), scoopers[each.kind])
        for each in recipe.ingredients
    ]


def portion(need, way, measures):
    if need.ingredient.kind == stet.Kind.whole:
        return stet.Portion.items(way.counts[0])
    return stet.Portion.scoops(
        [stet.Scoop(measure, times) for measure, times in zip(measures, way.counts) if times]
    )


def best_batch(request, volumes):
    measured = [each for each in request.recipe.ingredients if each.kind == stet.Kind.measured]
    if measured and not volumes:
        return stet.Answer.stuck(measured)

    wanted = exact(request.wanted)
    needs = list_needs(request.recipe, volumes, wanted)
    ways = [need.handiest(wanted) for need in needs]
    if None in ways:
        return stet.Answer.stuck([need.ingredient for need in needs if not need.handiest(wanted)])

    portions = [portion(need, way, request.measures) for need, way in zip(needs, ways)]
    return stet.Answer.found(stet.Proposal(request.wanted, portions))
