"""A site's digits, and the grids that could have produced them."""
from decimal import Decimal
from fractions import Fraction
from functools import cache
from math import inf
from typing import NamedTuple

from .chances import chance

# A grid accounts for a site that matches it, unless this share of all sites would match anyway.
COMMON_MATCH = Fraction(1, 10)


class Digits(NamedTuple):
    """A coordinate, whose value is units / 10**places."""

    units: int
    places: int

    @classmethod
    def read(cls, text):
        typed = Decimal(text)
        places = -typed.as_tuple().exponent
        return cls(int(typed.scaleb(places)), places)

    def shortened(self, places):
        if self.places <= places:
            return self
        return Digits(round(Fraction(self.units, 10 ** (self.places - places))), places)

    def line(self, per_degree):
        """Returns the nearest grid line that rounds or truncates to these digits, or None."""
        scale = 10**self.places
        below, shortfall = divmod(abs(self.units) * per_degree, scale)
        excess = scale - shortfall
        if 2 * shortfall <= per_degree and shortfall <= excess:
            line = below
        elif excess < per_degree:
            line = below + 1
        else:
            return None
        return -line if self.units < 0 else line


class Site(NamedTuple):
    """Two coordinates, and the grids that could have produced them, each as its lines per degree.

    `coarsest` is the coarsest of those that accounts for them, or infinity.
    """

    latitude: Digits
    longitude: Digits
    grids: tuple[int, ...]
    coarsest: int | float

    @classmethod
    def of(cls, spacings, pair):
        latitude, longitude = pair
        grids = tuple(
            spacing.per_degree for spacing in spacings
            if latitude.line(spacing.per_degree) is not None and longitude.line(spacing.per_degree) is not None
        )
        return cls(latitude, longitude, *with_coarsest(grids, places_of(pair)))


@cache
def with_coarsest(grids, places):
    """This is cached, so that a large collection's sites share their answers."""
    return grids, next((each for each in grids if chance(each, places) < COMMON_MATCH), inf)


def places_of(site):
    return site[0].places, site[1].places


def matches(sites, spacing):
    """Maps each site that the grid could have produced to its point on the grid."""
    per_degree = spacing.per_degree
    return {site: (site[0].line(per_degree), site[1].line(per_degree)) for site in sites if per_degree in site.grids}


def own_matches(spacing, matched):
    """Returns the matches that wouldn't match anyway. There are none if coarser grids account for them all.

    A site would match anyway if it's on a coarser grid whose lines are all among this one's.
    """
    per_degree = spacing.per_degree
    if all(site.coarsest < per_degree for site in matched):
        return set()
    return {site for site in matched if site.coarsest >= per_degree or per_degree % site.coarsest}


def has_two_points(spacing, matched):
    points = (matches([site], spacing)[site] for site in matched)
    first = next(points, None)
    return any(point != first for point in points)
