"""Weighs matches against coincidence.

Coincidence means that a coordinate's decimals are as likely to be any digits as any others. Chances
are exact fractions and odds are decimal logarithms, so every machine gives the same answer.
"""
from collections import Counter
from decimal import Decimal
from fractions import Fraction
from functools import cache
from math import prod

# A collection gets a grid only at odds of 1,000 to 1 or better.
MIN_ODDS_EXPONENT = 3

# The share of a gridded collection's sites that are expected to miss the grid.
MISS_RATE = Fraction(1, 10)

# The same share, where the misses are on a finer grid. They're another notation, and not just slips.
FINER_MISS_RATE = Fraction(1, 3)


@cache
def endings(per_degree, places):
    """Returns all the decimals that a grid's lines give, when they're rounded or truncated."""
    scale = 10**places
    truncated = {line * scale // per_degree for line in range(per_degree)}
    rounded = {(2 * line * scale + per_degree) // (2 * per_degree) % scale for line in range(per_degree)}
    return truncated | rounded


@cache
def chance(per_degree, places, given=None):
    """Returns the chance that coordinates with these numbers of places all match by coincidence.

    If they're already known to be on a finer grid, `given` is its lines per degree.
    """
    def share(each):
        if given is None:
            return Fraction(len(endings(per_degree, each)), 10**each)
        return Fraction(len(endings(per_degree, each) & endings(given, each)), len(endings(given, each)))

    return prod(map(share, places), start=Fraction(1))


@cache
def log10(fraction):
    return (Decimal(fraction.numerator) / fraction.denominator).log10()


def fresh_lines(points):
    """Counts the matches by their coordinates' places. A grid line counts once, however many sites lie along it."""
    def longest_first(site):
        return -site[0].places - site[1].places, site

    seen, counts = set(), Counter()
    for site in sorted(points, key=longest_first):
        lines = {abs(line): digits.places for digits, line in zip(site, points[site])}
        counts[tuple(places for line, places in lines.items() if line not in seen)] += 1
        seen.update(lines)
    return counts


def miss_rate(given):
    return FINER_MISS_RATE if given else MISS_RATE


def evidence(spacing, counts, given):
    """Returns log10 of how much likelier these matches are on this grid than by coincidence.

    If the coincidence is that of sites on a finer grid, `given` is its lines per degree.
    """
    return sum(
        count * log10((1 - miss_rate(given)) / chance(spacing.per_degree, places, given) + miss_rate(given))
        for places, count in counts.items()
    )


def odds_exponent(spacing, points, misses, given=None):
    """Returns the evidence for a collection's grid, less that of its misses."""
    # The strongest match is left out, so that no one record can carry a collection.
    counts = fresh_lines(points)
    if counts:
        counts[min(counts, key=lambda places: chance(spacing.per_degree, places, given))] -= 1
    return misses * log10(miss_rate(given)) + evidence(spacing, counts, given)


def discounted(misses, groups):
    """Matches that share their lines count for less, so this discounts the misses by as much.

    Each group has the matches of one grid.
    """
    lines = sum(len({abs(line) for point in points.values() for line in point}) for points in groups)
    return Decimal(misses * lines) / (2 * sum(len(set(points.values())) for points in groups))
