"""Finds short combinations of scoops for an amount."""
import copy
import heapq
import itertools
import math
from fractions import Fraction
from typing import NamedTuple

# Effort is scoops times stretch to this power, so straying by 5% has to save about one scoop in six.
AMOUNT_POWER = 4


def stretch(actual, ideal):
    """Returns the larger of the two divided by the smaller, which is 1 if nothing strays."""
    return max(actual / ideal, ideal / actual)


class Measurement(NamedTuple):
    """An amount, and how a tool makes it. Handier ones sort first."""

    effort: Fraction
    stretch: Fraction
    amount: Fraction
    counts: tuple[int, ...]  # How many times each measure is filled.


class Base(NamedTuple):
    """Some scoops of the smaller measures, to be topped up with any number of the largest."""

    waste: int  # How much more these scoops would hold if they were all of the largest measure.
    total: int
    counts: tuple[int, ...]


class Tool:
    """Makes amounts up to `ceiling` out of measures of the given sizes, as a set of cups does.

    Inside, amounts are counted in ticks, the largest amount that divides every measure. Only the
    bases are listed, and only as far as they're asked for, since measures with long decimals have
    millions of them.
    """

    def __init__(self, sizes, ceiling):
        self.tick = Fraction(
            math.gcd(*(size.numerator for size in sizes)),
            math.lcm(*(size.denominator for size in sizes)),
        )
        self.sizes = [int(size / self.tick) for size in sizes]
        self.largest = max(self.sizes)
        (self._bases,) = itertools.tee(self._useful_bases(math.floor(ceiling / self.tick)), 1)

    @property
    def bases(self):
        # Each copy of a tee starts from the first base, and shares those that were already found.
        return copy.copy(self._bases)

    def _useful_bases(self, ceiling):
        """Yields bases from the least waste up, except any that an earlier one can stand in for."""
        least_total = {}
        queue = [Base(0, 0, (0,) * len(self.sizes))]

        def is_useful(total):
            return total < least_total.get(total % self.largest, ceiling + 1)

        while queue:
            base = heapq.heappop(queue)
            if not is_useful(base.total):
                continue
            least_total[base.total % self.largest] = base.total
            yield base
            for at, size in enumerate(self.sizes):
                if is_useful(base.total + size):
                    heapq.heappush(queue, Base(
                        waste=base.waste + self.largest - size,
                        total=base.total + size,
                        counts=with_more(base.counts, at, 1),
                    ))

    def handiest(self, ideal, stray):
        """Returns the Measurement of least effort that's within `stray` of `ideal`, or None."""
        target = ideal / self.tick
        low, high = whole_range(target, stray)
        return self._handiest_between(low, high, target)

    def handiest_from(self, least, ideal, stray):
        """Like `handiest`, but leaves out any amount below `least`, which is at most `ideal`."""
        target = ideal / self.tick
        low, high = whole_range(target, stray)
        return self._handiest_between(max(low, math.ceil(least / self.tick)), high, target)

    def _handiest_between(self, low, high, target):
        if low > high:
            return None

        best, below = None, math.floor(target)
        for base in self.bases:
            # Nothing that starts from this base, or from a later one, takes less effort than this.
            if best and (base.waste + target) / self.largest > best.effort:
                break

            # Effort grows with the distance from the target, so try just the top-up on each side.
            fewer = max((below - base.total) // self.largest, 0)
            for top_up in (fewer, fewer + 1):
                amount = base.total + top_up * self.largest
                if low <= amount <= high:
                    counts = with_more(base.counts, self.sizes.index(self.largest), top_up)
                    strayed = stretch(amount, target)
                    effort = self.count_scoops(counts) * strayed**AMOUNT_POWER
                    found = Measurement(effort, strayed, amount * self.tick, counts)
                    best = min(best, found) if best else found
        return best

    def count_scoops(self, counts):
        return sum(counts)

    def can_measure(self, ideal, stray):
        low, high = whole_range(ideal / self.tick, stray)
        return low <= high and any(self._topped_up(base, low) <= high for base in self.bases)

    def round_up(self, amount):
        """Returns the least that can be measured that's at least `amount`."""
        least = math.ceil(amount / self.tick)
        return self.tick * min(self._topped_up(base, least) for base in self.bases)

    def _topped_up(self, base, least):
        return max(base.total, least + (base.total - least) % self.largest)

    def round_down(self, amount):
        """Returns the most that can be measured that's at most `amount`, which may be nothing."""
        most = math.floor(amount / self.tick)
        return self.tick * max(
            most - (most - base.total) % self.largest for base in self.bases if base.total <= most
        )


class Hand(Tool):
    """Whole things are counted out as if by a measure that holds one of them."""

    def __init__(self, ceiling):
        super().__init__([Fraction(1)], ceiling)


class Scale(Tool):
    """A scale makes the same amounts as one measure that holds a step, but each in one scoop."""

    def __init__(self, step, ceiling):
        super().__init__([step], ceiling)

    def count_scoops(self, counts):
        return 1


def whole_range(target, stray):
    return math.ceil(target * (1 - stray)), math.floor(target * (1 + stray))


def with_more(counts, at, more):
    return (*counts[:at], counts[at] + more, *counts[at + 1:])
