"""Gives each site its grid, once the collection's is known."""
from collections import defaultdict
from fractions import Fraction

from .chances import MIN_ODDS_EXPONENT, NO_GRID, chance, discounted, evidence, fresh_lines, log10, miss_rate
from .sites import count_by_places, has_two_points, matches, own_matches

# Of the sites that are given a grid of their own, the share that may be there by coincidence.
FALSE_STRAY_RATE = Fraction(1, 100)

# The same share, for sites that also beat coincidence together.
FALSE_SHARE_RATE = Fraction(1, 10)


def is_rare(coincidence, found, among):
    """This is Benjamini and Hochberg's test: the more such matches there are, the weaker each may be."""
    return coincidence * among <= FALSE_STRAY_RATE * found


def strays(grid, sites, usual, test):
    """Returns the sites whose matches pass the test among this many, and their weight.

    Only the grid's own matches are tested. The others join them, if they're at two points or more.
    """
    matched = [site for site in sites if site.coarsest <= grid and grid in site.grids]
    own = own_matches(grid, matched)
    among = len(sites) - len(matched) + len(own)
    by_places = defaultdict(set)
    for site in matched:
        by_places[site.form.places].add(site)

    accepted, found = set(), set()
    for places in sorted(by_places, key=lambda places: (chance(grid, places, usual), places)):
        found = found | by_places[places]
        if test(chance(grid, places, usual), len(found & own), among):
            accepted = found

    if not has_two_points(grid, accepted & own):
        accepted &= own
    counts = sorted(count_by_places(accepted).items())
    return accepted, -sum(count * log10(chance(grid, places, usual)) for places, count in counts)


def coarser_than(usual, all_grids):
    return [grid for grid in all_grids if grid < usual]


def share_out(all_grids, sites, usual, test):
    """Maps grids to their strays. The weightiest go first, and the other grids are tested on what's left."""
    needed = {site.coarsest for site in sites}
    candidates = [(each, *strays(each, sites, usual, test)) for each in all_grids if each in needed]
    best, found, _ = max(candidates, key=lambda candidate: candidate[2], default=(None, None, 0))
    if not found:
        return {}

    others = [grid for grid in all_grids if grid != best]
    return {best: found} | share_out(others, sites - found, usual, test)


def shares_together(all_grids, sites, usual):
    """Maps grids to the sites that they account for between them, if that's too many for a coincidence."""
    unaccounted = sum(site.coarsest >= usual for site in sites)

    def is_beyond_luck(coincidence, found, _among):
        # Each site that they don't account for, and one more, implies so many that match by luck.
        return coincidence * (unaccounted + 1) <= FALSE_SHARE_RATE * found

    shares = share_out(all_grids, sites, usual, is_beyond_luck)
    if not shares:
        return {}

    points = {grid: matches(found, grid) for grid, found in shares.items()}
    misses = discounted(len(sites) - sum(map(len, shares.values())), points.values())
    exponent = sum(evidence(grid, fresh_lines(points[grid]), usual) for grid in shares)
    return shares if exponent + misses * log10(miss_rate(usual)) >= MIN_ODDS_EXPONENT else {}


def assign(all_grids, sites, usual, fewest_grids=1):
    """Maps each site to `usual`, unless it stands out on a coarser grid, alone or with others.

    They only stand out together if at least `fewest_grids` are found.
    """
    coarser = coarser_than(usual, all_grids)
    alone = share_out(coarser, sites, usual, is_rare)
    together = shares_together(coarser, sites.difference(*alone.values()), usual)
    if len(alone) + len(together) < fewest_grids:
        together = {}

    assigned = dict.fromkeys(sites, usual)
    for grid, found in [*alone.items(), *together.items()]:
        assigned |= assign(coarser, found, grid)
    return assigned


def site_grids(all_grids, sites, usual):
    """Maps each site to its grid, in a collection whose grid is `usual`."""
    if usual == NO_GRID:
        # Sites that are together on just one grid are left to the test for the collection's.
        return assign(all_grids, sites, NO_GRID, fewest_grids=2)

    on_grid = set(matches(sites, usual))
    return assign(all_grids, on_grid, usual) | assign(all_grids, sites - on_grid, NO_GRID)
