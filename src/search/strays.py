"""Gives each site its grid, once the collection's is known."""
from collections import Counter, defaultdict
from fractions import Fraction
from math import inf

from .chances import MIN_ODDS_EXPONENT, chance, discounted, evidence, fresh_lines, log10, miss_rate
from .sites import has_two_points, matches, own_matches, places_of

# Of the sites that are given a grid of their own, the share that may be there by coincidence.
FALSE_STRAY_RATE = Fraction(1, 100)

# The same share, for sites that also beat coincidence together.
FALSE_SHARE_RATE = Fraction(1, 10)


def is_rare(coincidence, found, among):
    """This is Benjamini and Hochberg's test: the more such matches there are, the weaker each may be."""
    return coincidence * among <= FALSE_STRAY_RATE * found


def strays(spacing, sites, given, test):
    """Returns the sites whose matches pass the test among this many, and their weight.

    Only the grid's own matches are tested. The others join them, if they're at two points or more.
    """
    matched = [site for site in sites if site.coarsest <= spacing.per_degree and spacing.per_degree in site.grids]
    own = own_matches(spacing, matched)
    among = len(sites) - len(matched) + len(own)
    by_places = defaultdict(set)
    for site in matched:
        by_places[places_of(site)].add(site)

    accepted, found = set(), set()
    for places in sorted(by_places, key=lambda places: (chance(spacing.per_degree, places, given), places)):
        found = found | by_places[places]
        if test(chance(spacing.per_degree, places, given), len(found & own), among):
            accepted = found

    if not has_two_points(spacing, accepted & own):
        accepted &= own
    counts = sorted(Counter(map(places_of, accepted)).items())
    return accepted, -sum(count * log10(chance(spacing.per_degree, places, given)) for places, count in counts)


def coarser_than(usual, spacings):
    return [spacing for spacing in spacings if usual is None or spacing.per_degree < usual.per_degree]


def share_out(spacings, sites, given, test):
    """Maps grids to their strays. The weightiest go first, and the other grids are tested on what's left."""
    needed = {site.coarsest for site in sites}
    candidates = [(each, *strays(each, sites, given, test)) for each in spacings if each.per_degree in needed]
    best, found, _ = max(candidates, key=lambda candidate: candidate[2], default=(None, None, 0))
    if not found:
        return {}

    others = [spacing for spacing in spacings if spacing is not best]
    return {best: found} | share_out(others, sites - found, given, test)


def shares_together(spacings, sites, given):
    """Maps grids to the sites that they account for between them, if that's too many for a coincidence."""
    unaccounted = sum(site.coarsest >= (given or inf) for site in sites)

    def is_beyond_luck(coincidence, found, _among):
        # Each site that they don't account for, and one more, implies so many that match by luck.
        return coincidence * (unaccounted + 1) <= FALSE_SHARE_RATE * found

    shares = share_out(spacings, sites, given, is_beyond_luck)
    if not shares:
        return {}

    points = {spacing: matches(found, spacing) for spacing, found in shares.items()}
    misses = discounted(len(sites) - sum(map(len, shares.values())), points.values())
    exponent = sum(evidence(spacing, fresh_lines(points[spacing]), given) for spacing in shares)
    return shares if exponent + misses * log10(miss_rate(given)) >= MIN_ODDS_EXPONENT else {}


def assign(spacings, sites, usual, fewest_grids=1):
    """Maps each site to `usual`, which may be None, unless it stands out on a coarser grid, alone or with others.

    They only stand out together if at least `fewest_grids` are found.
    """
    given = usual.per_degree if usual else None
    coarser = coarser_than(usual, spacings)
    alone = share_out(coarser, sites, given, is_rare)
    together = shares_together(coarser, sites.difference(*alone.values()), given)
    if len(alone) + len(together) < fewest_grids:
        together = {}

    grids = dict.fromkeys(sites, usual)
    for spacing, found in [*alone.items(), *together.items()]:
        grids |= assign(coarser, found, spacing)
    return grids


def site_grids(spacings, sites, usual):
    """Maps each site to its grid or to None, in a collection whose grid is `usual`."""
    if usual is None:
        # Sites that are together on just one grid are left to the test for the collection's.
        return assign(spacings, sites, None, fewest_grids=2)

    on_grid = set(matches(sites, usual))
    return assign(spacings, on_grid, usual) | assign(spacings, sites - on_grid, None)
