"""Finds the most convenient batch of a recipe. plan.stet and refusal.stet check its answer."""
import math
from fractions import Fraction
from typing import NamedTuple

import stet
from scooping import Hand, Measurement, Scale, Tool, stretch

# A batch's effort is that of its ingredients, times its yield's stretch to this power. So missing
# the servings wanted by 10% has to save about a quarter of the scoops. It's above 1, or a smaller
# batch would win just by being smaller. It's below AMOUNT_POWER, or the same scoops would look
# better if every ingredient strayed the same way, under a yield that they don't really have.
YIELD_POWER = 3

# The scoops that a batch is charged for each ingredient that strays. Without this, a batch in which
# everything is a little off often beats an exact one that's only slightly further away.
COMPROMISE_COST = Fraction(1, 2)


def exact(number):
    return Fraction(number.numerator, number.denominator)


def clamp(number, low, high):
    return max(low, min(number, high))


class Quantity(NamedTuple):
    """One of an ingredient's quantities, and the tool to count, scoop or weigh it."""

    kind: stet.Kind
    per_serving: Fraction
    stray: Fraction
    tool: Tool

    def handiest(self, servings):
        return self.tool.handiest(self.per_serving * servings, self.stray)

    def handiest_enough(self, servings, wanted):
        ideal = self.per_serving * servings
        return self.tool.handiest_from(self.per_serving * wanted, ideal, self.stray)

    def fits(self, servings):
        return self.tool.can_measure(self.per_serving * servings, self.stray)

    def next_above(self, servings):
        """Given servings that don't fit, returns the fewest above them that do."""
        amount = self.tool.round_up(self.per_serving * servings * (1 - self.stray))
        return amount / (self.per_serving * (1 + self.stray))

    def next_below(self, servings):
        """Given servings that don't fit, returns the most below them that do, or 0."""
        amount = self.tool.round_down(self.per_serving * servings * (1 + self.stray))
        return amount / (self.per_serving * (1 - self.stray))

    def next_enough(self, wanted):
        """Given that no amount in range is enough for `wanted`, returns the fewest servings for
        which one is."""
        amount = self.tool.round_up(self.per_serving * wanted)
        return amount / (self.per_serving * (1 + self.stray))


class Portion(NamedTuple):
    """How an ingredient is measured in a batch."""

    quantity: Quantity
    measurement: Measurement

    def own_yield(self):
        return self.measurement.amount / self.quantity.per_serving

    def charge(self):
        return self.measurement.effort + (COMPROMISE_COST if self.measurement.stretch > 1 else 0)


class Need(NamedTuple):
    """An ingredient, as those of its quantities that the cook has a tool for. A weight comes first,
    so that weighing wins a tie."""

    quantities: list[Quantity]

    def handiest(self, servings):
        """Returns the Portion of least effort for a batch of this size, or None."""
        return self._least_effort(lambda quantity: quantity.handiest(servings))

    def handiest_enough(self, servings, wanted):
        """Like `handiest`, but leaves out any amount that's too little for the servings wanted."""
        return self._least_effort(lambda quantity: quantity.handiest_enough(servings, wanted))

    def _least_effort(self, measure):
        best = None
        for quantity in self.quantities:
            measurement = measure(quantity)
            if measurement and (best is None or measurement.effort < best.measurement.effort):
                best = Portion(quantity, measurement)
        return best

    def can_be_enough(self, wanted):
        """Says whether a batch of just the servings wanted can have all that they call for."""
        return self.handiest_enough(servings=wanted, wanted=wanted) is not None

    def fits(self, servings):
        return any(quantity.fits(servings) for quantity in self.quantities)

    def raise_to_fit(self, servings):
        """Returns the fewest servings, from these up, for which this can be measured."""
        if self.fits(servings):
            return servings
        return min(quantity.next_above(servings) for quantity in self.quantities)

    def lower_to_fit(self, servings):
        """Returns the most servings, from these down, for which this can be measured, or 0."""
        if self.fits(servings):
            return servings
        return max(quantity.next_below(servings) for quantity in self.quantities)


class Goal(NamedTuple):
    """The servings wanted, and the range of yields that the cook will accept."""

    wanted: Fraction
    lowest: Fraction
    highest: Fraction
    at_least: bool  # Whether some ingredient has to be enough for the servings wanted, too.

    def allows(self, servings):
        return self.lowest <= servings <= self.highest


class Batch(NamedTuple):
    """A workable batch. More convenient ones sort first."""

    effort: Fraction
    distance: Fraction  # In servings, as --nearby and the yield's note measure it.
    servings: Fraction
    portions: list[Portion]


def list_needs(recipe, volumes, step, most_servings):
    sizes = [exact(each) for each in volumes]

    def tool_for(kind, ceiling):
        """Returns None if the cook has nothing to measure this kind with."""
        if kind == stet.Kind.whole:
            return Hand(ceiling)
        if kind == stet.Kind.volume:
            return Tool(sizes, ceiling) if sizes else None
        return None if step is None else Scale(exact(step), ceiling)

    def quantities_for(ingredient):
        stray = exact(ingredient.stray)
        weight_first = sorted(ingredient.quantities, key=lambda each: each.kind != stet.Kind.weight)
        for written in weight_first:
            per_serving = exact(written.amount) / exact(recipe.serves)

            # Each has its own ceiling, so that rounding salt doesn't list every way to scoop flour.
            if tool := tool_for(written.kind, per_serving * most_servings * (1 + stray)):
                yield Quantity(written.kind, per_serving, stray, tool)

    return [Need(list(quantities_for(each))) for each in recipe.ingredients]


def round_sizes(serves, needs, wanted):
    """Yields the two sizes on each side of `wanted` that are whole servings, that are half recipes,
    and that use a whole ingredient exactly."""
    steps = {Fraction(1), serves / 2}
    quantities = (quantity for need in needs for quantity in need.quantities)
    steps.update(1 / each.per_serving for each in quantities if each.kind == stet.Kind.whole)
    for step in steps:
        for count in range(math.floor(wanted / step) - 1, math.ceil(wanted / step) + 2):
            yield count * step


def nearest_workable(needs, fit, servings, is_nearby):
    """Lets each ingredient move the size until all of them fit, or until it's no longer nearby.

    A move only skips sizes that can't work, so this finds a batch if there's any in that direction.
    """
    while is_nearby(servings):
        start = servings
        for need in needs:
            servings = fit(need, servings)
        if servings == start:
            break
    return servings


def nearest_enough(needs, wanted):
    """Returns the fewest servings, from `wanted` up, at which some ingredient can be enough for
    `wanted`. From there up, every size that works has a batch that's enough."""
    if any(need.can_be_enough(wanted) for need in needs):
        return wanted
    return min(quantity.next_enough(wanted) for need in needs for quantity in need.quantities)


def handiest_portions(needs, servings):
    """Returns None if some ingredient can't be measured for a batch of this size."""
    portions = []
    for need in needs:
        portion = need.handiest(servings)
        if portion is None:
            return None
        portions.append(portion)
    return portions


def enough_portions(needs, servings, wanted):
    """Like `handiest_portions`, but if they're all short of `wanted`, raises the one that costs
    least to raise. Returns None if none can be."""
    portions = handiest_portions(needs, servings)
    if portions is None or any(portion.own_yield() >= wanted for portion in portions):
        return portions

    raises = [
        (raised.charge() - portions[at].charge(), at, raised)
        for at, need in enumerate(needs)
        if (raised := need.handiest_enough(servings, wanted))
    ]
    if not raises:
        return None
    _, at, raised = min(raises)
    return [*portions[:at], raised, *portions[at + 1:]]


def choose_portions(needs, servings, goal):
    if goal.at_least:
        return enough_portions(needs, servings, goal.wanted)
    return handiest_portions(needs, servings)


def truest_yield(portions, servings, goal):
    """If everything strays the same way, these portions really make a batch of another size.
    Returns that size, or the closest that's nearby, and otherwise `servings`."""
    yields = [portion.own_yield() for portion in portions]
    actual = clamp(servings, min(yields), max(yields))
    return clamp(actual, goal.lowest, goal.highest)


def scored_batch(portions, servings, wanted):
    effort = sum(each.charge() for each in portions) * stretch(servings, wanted) ** YIELD_POWER
    return Batch(effort, abs(servings - wanted), servings, portions)


def settled_batch(needs, servings, goal):
    """Starts at this size, and moves until the batch has its truest yield. Returns None if it
    can't be made.

    The same portions take less effort at their truest yield, so this never comes back to a size
    that it has left.
    """
    while portions := choose_portions(needs, servings, goal):
        truest = truest_yield(portions, servings, goal)
        if truest == servings:
            return scored_batch(portions, servings, goal.wanted)
        servings = truest
    return None


def to_stet(portion, request):
    quantity, measurement = portion
    if quantity.kind == stet.Kind.whole:
        return stet.Portion.items(measurement.counts[0])
    if quantity.kind == stet.Kind.weight:
        return stet.Portion.steps(request.scale, measurement.counts[0])
    filled = zip(request.measures, measurement.counts)
    return stet.Portion.scoops([stet.Scoop(measure, times) for measure, times in filled if times])


def refusal(needs, wanted, request):
    """Shows how to measure each ingredient for the servings wanted, with None for a stuck one."""
    portions = [need.handiest(wanted) for need in needs]
    return stet.Answer.stuck([to_stet(each, request) if each else None for each in portions])


def best_batch(request, volumes, step):
    wanted, nearby = exact(request.wanted), exact(request.nearby)
    lowest = wanted if request.at_least else wanted * (1 - nearby)
    goal = Goal(wanted, lowest, wanted * (1 + nearby), request.at_least)
    needs = list_needs(request.recipe, volumes, step, goal.highest)
    if any(not need.quantities for need in needs):
        return refusal(needs, wanted, request)

    start = nearest_enough(needs, wanted) if goal.at_least else wanted
    sizes = {
        nearest_workable(needs, Need.raise_to_fit, start, goal.allows),
        nearest_workable(needs, Need.lower_to_fit, wanted, goal.allows),
        *round_sizes(exact(request.recipe.serves), needs, wanted),
    }
    batches = [settled_batch(needs, size, goal) for size in sizes if goal.allows(size)]
    best = min(filter(None, batches), default=None)
    if best is None:
        return refusal(needs, wanted, request)

    servings = stet.Fraction(best.servings.numerator, best.servings.denominator)
    portions = [to_stet(each, request) for each in best.portions]
    return stet.Answer.found(stet.Proposal(servings, portions))
