"""The test that a grid has to pass to be a collection's.

1. Most sites match it, beyond those that would by luck (`is_widely_matched`).
2. The matches that coarser grids don't explain beat coincidence (`beats_coincidence`).
3. It still has most sites once its strays are taken out (`keeps_majority`).
4. All of its matches beat coincidence too, and those are the odds that are reported.
"""
from functools import cache

from .chances import MIN_ODDS_EXPONENT, NO_GRID, chance, odds_exponent
from .sites import count_by_places, has_two_points, matches, own_matches
from .strays import grids_within, site_grids


def supported_grids(all_grids, sites):
    """Maps each grid that passes the test to its odds' exponent."""
    @cache
    def assigned_without_grid():
        return site_grids(sites, NO_GRID)

    exponents = {}
    for grid in all_grids:
        points = matches(sites, grid)
        misses = len(sites) - len(points)
        if (
            is_widely_matched(grid, points, sites)
            and beats_coincidence(grid, points, misses, assigned_without_grid())
            and keeps_majority(grid, points, sites)
        ):
            exponents[grid] = odds_exponent(grid, points, misses)
    return {grid: exponent for grid, exponent in exponents.items() if exponent >= MIN_ODDS_EXPONENT}


def is_widely_matched(grid, points, sites, usual=NO_GRID):
    """Returns whether most sites are on the grid, after allowing for those that match by coincidence.

    Sites that are too short to miss it count neither way, and the matches have to outnumber them too.
    """
    if 2 * len(points) <= len(sites):
        return False

    telling = {point for site, point in points.items() if chance(grid, site.form.places) < 1}
    too_short = len(set(points.values()) - telling)
    misses = count_by_places(site for site in sites if site not in points)

    # Each miss implies so many sites that are off the grid too, and only match by luck.
    def luck(places):
        return chance(grid, places, usual) / (1 - chance(grid, places, usual))

    lucky = sum(count * luck(places) for places, count in misses.items())
    return len(telling) - lucky > misses.total() + lucky and len(telling) > max(too_short, 1)


def beats_coincidence(grid, points, misses, assigned, usual=NO_GRID):
    """Returns whether the matches have the odds, without those that get coarser grids in `assigned`."""
    if not has_two_points(grid, own_matches(grid, points)):
        return False

    vouching = {site: point for site, point in points.items() if assigned[site] >= grid}
    return odds_exponent(grid, vouching, misses, usual) >= MIN_ODDS_EXPONENT


def keeps_majority(grid, points, sites):
    """The sites that would stand apart on coarser grids can't make up a grid's majority."""
    apart = {site for site, its_grid in grids_within(set(points), grid).items() if its_grid != grid}
    if not apart:
        return True

    left = sites - apart
    return is_widely_matched(grid, matches(left, grid), left)
