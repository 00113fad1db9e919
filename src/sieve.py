"""Finds the grid behind a collection's digits, and weighs it against coincidence.

Coincidence means that a coordinate's decimals are as likely to be any digits as any others. Chances
are exact fractions and odds are decimal logarithms, so every machine gives the same answer.
"""
from collections import Counter
from decimal import Decimal
from fractions import Fraction
from functools import cache
from math import prod
from typing import NamedTuple

from stet import Placement, Point, Proposal, Verdict

# A collection gets a grid only at odds of 1,000 to 1 or better.
MIN_ODDS_EXPONENT = 3

# The share of a gridded collection's sites that are expected to miss the grid.
MISS_RATE = Fraction(1, 10)


class Digits(NamedTuple):
    """A coordinate, whose value is units / 10**places. A site is a pair of them."""

    units: int
    places: int

    @classmethod
    def read(cls, text):
        typed = Decimal(text)
        places = -typed.as_tuple().exponent
        return cls(int(Fraction(typed) * 10**places), places)

    def line(self, per_degree):
        """Returns the nearest grid line that rounds or truncates to these digits, or None."""
        scale = 10**self.places
        below, shortfall = divmod(abs(self.units) * per_degree, scale)
        excess = scale - shortfall
        if 2 * shortfall <= per_degree and shortfall <= excess:
            line = below
        elif excess < per_degree:
            line = below + 1
        else:
            return None
        return -line if self.units < 0 else line


def matches(sites, spacing):
    """Maps each site that the grid could have produced to its point on the grid."""
    points = {}
    for site in sites:
        latitude = site[0].line(spacing.per_degree)
        if latitude is not None and (longitude := site[1].line(spacing.per_degree)) is not None:
            points[site] = (latitude, longitude)
    return points


@cache
def endings(per_degree, places):
    """Returns all the decimals that a grid's lines give, when they're rounded or truncated."""
    scale = 10**places
    truncated = {line * scale // per_degree for line in range(per_degree)}
    rounded = {(2 * line * scale + per_degree) // (2 * per_degree) % scale for line in range(per_degree)}
    return truncated | rounded


@cache
def chance(per_degree, places):
    """Returns the chance that coordinates with these numbers of places all match by coincidence."""
    return prod((Fraction(len(endings(per_degree, each)), 10**each) for each in places), start=Fraction(1))


@cache
def log10(fraction):
    return (Decimal(fraction.numerator) / fraction.denominator).log10()


def odds_exponent(spacing, points, misses):
    """Returns log10 of how much likelier the digits are on this grid than by coincidence."""
    def longest_first(site):
        return -site[0].places - site[1].places, site

    # A grid line is evidence only once, however many sites lie along it.
    seen, fresh_places = set(), []
    for site in sorted(points, key=longest_first):
        lines = {abs(line): digits.places for digits, line in zip(site, points[site])}
        fresh_places.append(tuple(places for line, places in lines.items() if line not in seen))
        seen.update(lines)

    # The strongest match is left out, so that no one record can carry a collection.
    counts = Counter(fresh_places)
    counts[min(counts, key=lambda places: chance(spacing.per_degree, places))] -= 1
    return misses * log10(MISS_RATE) + sum(
        count * log10((1 - MISS_RATE) / chance(spacing.per_degree, places) + MISS_RATE)
        for places, count in counts.items()
    )


def best_grid(spacings, sites):
    """Returns the likeliest grid that most sites are on and its odds' exponent, or a pair of Nones."""
    candidates = []
    for spacing in spacings:
        points = matches(sites, spacing)
        misses = len(sites) - len(points)
        if len(set(points.values())) > max(misses, 1):
            exponent = odds_exponent(spacing, points, misses)
            if exponent >= MIN_ODDS_EXPONENT:
                candidates.append((spacing, exponent))
    return max(candidates, key=lambda candidate: candidate[1], default=(None, None))


def placement(site, spacing):
    point = matches([site], spacing).get(site) if spacing else None
    return Placement(spacing.grid, Point(*point)) if point else None


def sift(spacings, sites):
    typed = [(Digits.read(site.latitude), Digits.read(site.longitude)) for site in sites]
    spacing, exponent = best_grid(spacings, set(typed))
    verdict = Verdict(spacing.grid, int(exponent)) if spacing else None
    return Proposal(verdict, [placement(site, spacing) for site in typed])
