"""Gives each site its grid, supposing that the collection's grid is `usual`.

A site gets the usual grid unless it's a stray, which matches a coarser one too well for a coincidence.

1. `strays_alone` finds the sites whose digits are long enough to show that one by one.
2. `strays_together` finds those of the rest that only show it between them.
3. `assign` gives the strays their grids, and searches each grid's for strays on still coarser ones.

The sites that miss the usual grid are searched in the same way, as if there were none.
"""
from collections import defaultdict
from decimal import Decimal
from fractions import Fraction
from typing import NamedTuple

from .chances import MIN_ODDS_EXPONENT, NO_GRID, chance, discounted, evidence, fresh_lines, log10, miss_rate
from .sites import Site, count_by_places, has_two_points, matches, own_matches

# Of the sites that are given a grid of their own, the share that may be there by coincidence.
FALSE_STRAY_RATE = Fraction(1, 100)

# The same share, for sites that also beat coincidence together.
FALSE_SHARE_RATE = Fraction(1, 10)


class Strays(NamedTuple):
    """Sites that stand out on one grid. Their weight is log10 of the odds against their all matching it."""

    grid: int
    sites: set[Site]
    weight: Decimal


def site_grids(sites, usual):
    """Maps each of a collection's sites to its grid."""
    if usual != NO_GRID:
        on_grid = {site for site in sites if usual in site.grids}
        return grids_within(on_grid, usual) | grids_within(sites - on_grid, NO_GRID)

    # Sites that are together on just one grid are left to the test for the collection's.
    alone, together = find_strays(sites, NO_GRID)
    return assign(sites, NO_GRID, alone + together if len(alone + together) > 1 else alone)


def grids_within(sites, usual):
    """Maps each site to its grid, where they all match the usual one."""
    alone, together = find_strays(sites, usual)
    return assign(sites, usual, alone + together)


def find_strays(sites, usual):
    alone = strays_alone(sites, usual)
    return alone, strays_together(sites.difference(*(strays.sites for strays in alone)), usual)


def assign(sites, usual, all_strays):
    assigned = dict.fromkeys(sites, usual)
    for strays in all_strays:
        assigned |= grids_within(strays.sites, strays.grid)
    return assigned


def strays_alone(sites, usual):
    def is_rare(coincidence, found, among):
        # This is Benjamini and Hochberg's test: the more such matches there are, the weaker each may be.
        return coincidence * among <= FALSE_STRAY_RATE * found

    return share_out(sites, usual, is_rare)


def strays_together(sites, usual):
    """Returns the sites that coarser grids account for between them, if that's too many for a coincidence."""
    unaccounted = sum(site.coarsest >= usual for site in sites)

    def is_beyond_luck(coincidence, found, _among):
        # Each site that they don't account for, and one more, implies so many that match by luck.
        return coincidence * (unaccounted + 1) <= FALSE_SHARE_RATE * found

    shares = share_out(sites, usual, is_beyond_luck)
    if not shares:
        return []

    points = {strays.grid: matches(strays.sites, strays.grid) for strays in shares}
    misses = discounted(len(sites) - sum(len(strays.sites) for strays in shares), points.values())
    exponent = sum(evidence(grid, fresh_lines(points[grid]), usual) for grid in points)
    return shares if exponent + misses * log10(miss_rate(usual)) >= MIN_ODDS_EXPONENT else []


def share_out(sites, usual, test, taken=frozenset()):
    """Returns the strays of each grid that some site needs, but for the grids that have `taken` theirs.

    The weightiest go first, and the other grids are tested on what's left.
    """
    needed = sorted({site.coarsest for site in sites} - taken)
    candidates = [strays_on(grid, sites, usual, test) for grid in needed if grid < usual]
    best = max(candidates, key=lambda strays: strays.weight, default=None)
    if best is None or not best.sites:
        return []
    return [best, *share_out(sites - best.sites, usual, test, taken | {best.grid})]


def strays_on(grid, sites, usual, test):
    """Returns the sites whose matches pass the test among this many.

    Only the grid's own matches are tested. The others join them, if they're at two points or more.
    """
    matched = [site for site in sites if site.coarsest <= grid and grid in site.grids]
    own = own_matches(grid, matched)
    among = len(sites) - len(matched) + len(own)
    by_places = defaultdict(set)
    for site in matched:
        by_places[site.form.places].add(site)

    accepted, found = set(), set()
    for places in sorted(by_places, key=lambda places: (chance(grid, places, usual), places)):
        found = found | by_places[places]
        if test(chance(grid, places, usual), len(found & own), among):
            accepted = found

    if not has_two_points(grid, accepted & own):
        accepted &= own
    counts = sorted(count_by_places(accepted).items())
    return Strays(grid, accepted, -sum(count * log10(chance(grid, places, usual)) for places, count in counts))
