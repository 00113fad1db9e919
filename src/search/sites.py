"""A site's digits, and the grids that could have produced them."""
from collections import Counter
from decimal import Decimal
from fractions import Fraction
from functools import cache
from typing import NamedTuple

from .chances import NO_GRID, chance

# A grid accounts for a site that matches it, unless this share of all sites would match anyway.
COMMON_MATCH = Fraction(1, 10)


class Digits(NamedTuple):
    """A coordinate, whose value is units / 10**places."""

    units: int
    places: int

    @classmethod
    def read(cls, text):
        number = Decimal(text)
        places = -number.as_tuple().exponent
        return cls(int(number.scaleb(places)), places)

    def shortened(self, places):
        if self.places <= places:
            return self
        return Digits(round(Fraction(self.units, 10 ** (self.places - places))), places)

    def line(self, grid):
        """Returns the nearest grid line that rounds or truncates to these digits, or None."""
        scale = 10**self.places
        below, shortfall = divmod(abs(self.units) * grid, scale)
        excess = scale - shortfall
        if 2 * shortfall <= grid and shortfall <= excess:
            line = below
        elif excess < grid:
            line = below + 1
        else:
            return None
        return -line if self.units < 0 else line


class Form(NamedTuple):
    """A record's coordinates, cut to one of the lengths that they may have had."""

    latitude: Digits
    longitude: Digits

    @property
    def places(self):
        return self.latitude.places, self.longitude.places

    def shortened(self, latitude_places, longitude_places):
        if self.latitude.places <= latitude_places and self.longitude.places <= longitude_places:
            return self
        return Form(self.latitude.shortened(latitude_places), self.longitude.shortened(longitude_places))


class Site(NamedTuple):
    """A form that's been matched against the grids.

    `grids` could each have produced it. `coarsest` is the coarsest of those that accounts for it, or NO_GRID.
    """

    form: Form
    grids: tuple[int, ...]
    coarsest: int | float

    @classmethod
    def of(cls, all_grids, form):
        latitude, longitude = form
        grids = tuple(
            grid for grid in all_grids if latitude.line(grid) is not None and longitude.line(grid) is not None
        )
        return cls(form, *with_coarsest(grids, form.places))

    def point_on(self, grid):
        """Returns the site's two lines on a grid that it matches."""
        latitude, longitude = self.form
        return latitude.line(grid), longitude.line(grid)


@cache
def with_coarsest(grids, places):
    """This is cached, so that a large collection's sites share their answers."""
    return grids, next((grid for grid in grids if chance(grid, places) < COMMON_MATCH), NO_GRID)


def matches(sites, grid):
    """Maps each site that the grid could have produced to its point on the grid."""
    return {site: site.point_on(grid) for site in sites if grid in site.grids}


def count_by_places(sites):
    return Counter(site.form.places for site in sites)


def own_matches(grid, matched):
    """Returns the matches that wouldn't match anyway. There are none if coarser grids account for them all.

    A site would match anyway if it's on a coarser grid whose lines are all among this one's.
    """
    if all(site.coarsest < grid for site in matched):
        return set()
    return {site for site in matched if site.coarsest >= grid or grid % site.coarsest}


def has_two_points(grid, matched):
    points = (site.point_on(grid) for site in matched)
    first = next(points, None)
    return any(point != first for point in points)
