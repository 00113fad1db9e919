"""Chooses the collection's grid."""
from collections import Counter

from stet import Placement, Point, Verdict

from .chances import MIN_ODDS_EXPONENT, chance, discounted, odds_exponent
from .sites import Site, has_two_points, matches, own_matches, places_of
from .strays import assign, coarser_than, site_grids


def is_widely_matched(spacing, points, sites, given=None):
    """Returns whether most sites are on the grid, after allowing for those that match by coincidence.

    Sites that are too short to miss it count neither way, and the matches have to outnumber them too.
    """
    if 2 * len(points) <= len(sites):
        return False

    telling = {point for site, point in points.items() if chance(spacing.per_degree, places_of(site)) < 1}
    misses = Counter(chance(spacing.per_degree, places_of(site), given) for site in sites if site not in points)

    # Each miss implies so many sites that are off the grid too, and only match by luck.
    lucky = sum(count * each / (1 - each) for each, count in misses.items())
    too_short = len(set(points.values()) - telling)
    return len(telling) - lucky > misses.total() + lucky and len(telling) > max(too_short, 1)


def vouching(spacing, points, grids):
    """Returns the matches that are evidence for a collection's grid, where `grids` is what they'd get without it."""
    if not has_two_points(spacing, own_matches(spacing, points)):
        return {}
    return {site: point for site, point in points.items() if (grids[site] or spacing).per_degree >= spacing.per_degree}


def supported_grids(spacings, sites):
    """Maps each grid that passes the test for a collection's grid to its odds' exponent."""
    exponents, own_grids = {}, None
    for spacing in spacings:
        points = matches(sites, spacing)
        misses = len(sites) - len(points)
        if not is_widely_matched(spacing, points, sites):
            continue

        own_grids = own_grids or site_grids(spacings, sites, None)
        if odds_exponent(spacing, vouching(spacing, points, own_grids), misses) < MIN_ODDS_EXPONENT:
            continue

        # The sites that would stand apart on coarser grids can't make up its majority.
        apart = {site for site, grid in assign(spacings, set(points), spacing).items() if grid is not spacing}
        if apart and not is_widely_matched(spacing, matches(sites - apart, spacing), sites - apart):
            continue

        if (exponent := odds_exponent(spacing, points, misses)) >= MIN_ODDS_EXPONENT:
            exponents[spacing] = exponent
    return exponents


def weigh(spacings, meanings):
    """Returns the supported grids. `meanings` pairs coordinates as they were typed with their sites."""
    supported = supported_grids(spacings, {site for _, site in meanings})
    if not supported and any(typed != site[:2] for typed, site in meanings):
        # The padding may itself mark a grid, as it does for thousandths of a degree.
        return supported_grids(spacings, {Site.of(spacings, typed) for typed, _ in meanings})
    return supported


def points_on(spacing, grids):
    """Returns the separate points of the sites that were given this grid."""
    return set(matches([site for site, grid in grids.items() if grid is spacing], spacing).values())


def placement(site, spacing):
    return Placement(spacing.grid, Point(*matches([site], spacing)[site])) if spacing else None


def has_most_sites(spacing, grids):
    """Returns whether more than half of the sites were given this grid.

    Sites at one point count once, even if they were typed to different numbers of places.
    """
    twice_its_own, separate = 2 * len(points_on(spacing, grids)), set()
    for site, grid in grids.items():
        if len(separate) >= twice_its_own:
            break
        separate.add(matches([site], spacing).get(site) or placement(site, grid) or site)
    return len(separate) < twice_its_own


def stands_out_together(spacing, grids, usual):
    """Returns whether most sites match this grid, too well for a coincidence on the grid `usual` or on none."""
    points = matches(grids, spacing)
    given = usual.per_degree if usual else None
    if not is_widely_matched(spacing, points, grids, given):
        return False

    misses = discounted(len(grids) - len(points), [points])
    return odds_exponent(spacing, vouching(spacing, points, grids), misses, given) >= MIN_ODDS_EXPONENT


def majorities(spacings, grids, usual):
    """Yields each grid coarser than `usual` that most sites are on, and those sites.

    They may stand apart on it one by one. If their digits are too short for that, they may do so together.
    """
    coarser = coarser_than(usual, spacings)
    for spacing in coarser:
        if has_most_sites(spacing, grids):
            yield spacing, {site for site, grid in grids.items() if grid is spacing}

    for spacing in coarser:
        if stands_out_together(spacing, grids, usual):
            if_chosen = site_grids(spacings, set(grids), spacing)
            if has_most_sites(spacing, if_chosen):
                yield spacing, {site for site, grid in if_chosen.items() if grid is spacing}


def follow_majority(spacings, meanings, supported, usual, exponent):
    """Moves from the grid `usual`, which may be None, to a coarser one while most sites are on it.

    Returns the grid where that ends, its odds' exponent, and each site's grid.
    """
    grids = site_grids(spacings, {site for _, site in meanings}, usual)
    for spacing, most in majorities(spacings, grids, usual):
        # A fine grid explains the sites on a coarser one too, so it can be likeliest with few of its own.
        if usual and spacing in supported:
            return follow_majority(spacings, meanings, supported, spacing, supported[spacing])

        # A line counts once but every miss counts, so the other sites could outweigh any majority.
        alone = weigh(spacings, {(typed, site) for typed, site in meanings if site in most})
        if spacing in alone:
            points = matches(grids, spacing)
            whole = odds_exponent(spacing, points, len(grids) - len(points))
            exponent = whole if whole >= MIN_ODDS_EXPONENT else alone[spacing]
            return follow_majority(spacings, meanings, supported, spacing, exponent)
    return usual, exponent, grids


def settle(spacings, meanings):
    """Returns the collection's verdict or None, and each site's grid."""
    supported = weigh(spacings, meanings)
    likeliest = max(supported, key=supported.get, default=None)
    for start in (likeliest, None):
        usual, exponent, grids = follow_majority(spacings, meanings, supported, start, supported.get(start))
        if usual is None:
            return None, grids

        # The sites that stand apart can't vouch for the collection's grid.
        if len(points_on(usual, grids)) >= 2:
            return Verdict(usual.grid, int(exponent)), grids
    return None, site_grids(spacings, {site for _, site in meanings}, None)
