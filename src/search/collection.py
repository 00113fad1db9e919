"""Chooses the collection's grid."""
from collections import Counter

from .chances import MIN_ODDS_EXPONENT, NO_GRID, chance, discounted, odds_exponent
from .sites import Site, has_two_points, matches, own_matches
from .strays import grids_within, site_grids


def is_widely_matched(grid, points, sites, usual=NO_GRID):
    """Returns whether most sites are on the grid, after allowing for those that match by coincidence.

    Sites that are too short to miss it count neither way, and the matches have to outnumber them too.
    """
    if 2 * len(points) <= len(sites):
        return False

    telling = {point for site, point in points.items() if chance(grid, site.form.places) < 1}
    misses = Counter(chance(grid, site.form.places, usual) for site in sites if site not in points)

    # Each miss implies so many sites that are off the grid too, and only match by luck.
    lucky = sum(count * each / (1 - each) for each, count in misses.items())
    too_short = len(set(points.values()) - telling)
    return len(telling) - lucky > misses.total() + lucky and len(telling) > max(too_short, 1)


def vouching(grid, points, assigned):
    """Returns the matches that are evidence for a collection's grid, where `assigned` is what they'd get without it."""
    if not has_two_points(grid, own_matches(grid, points)):
        return {}
    return {site: point for site, point in points.items() if assigned[site] >= grid}


def supported_grids(all_grids, sites):
    """Maps each grid that passes the test for a collection's grid to its odds' exponent."""
    exponents, own_grids = {}, None
    for grid in all_grids:
        points = matches(sites, grid)
        misses = len(sites) - len(points)
        if not is_widely_matched(grid, points, sites):
            continue

        own_grids = own_grids or site_grids(sites, NO_GRID)
        if odds_exponent(grid, vouching(grid, points, own_grids), misses) < MIN_ODDS_EXPONENT:
            continue

        # The sites that would stand apart on coarser grids can't make up its majority.
        apart = {site for site, its_grid in grids_within(set(points), grid).items() if its_grid != grid}
        if apart and not is_widely_matched(grid, matches(sites - apart, grid), sites - apart):
            continue

        if (exponent := odds_exponent(grid, points, misses)) >= MIN_ODDS_EXPONENT:
            exponents[grid] = exponent
    return exponents


def weigh(all_grids, meanings):
    """Returns the supported grids. `meanings` pairs coordinates as they were typed with their sites."""
    supported = supported_grids(all_grids, {site for _, site in meanings})
    if not supported and any(typed != site.form for typed, site in meanings):
        # The padding may itself mark a grid, as it does for thousandths of a degree.
        return supported_grids(all_grids, {Site.of(all_grids, typed) for typed, _ in meanings})
    return supported


def points_on(grid, assigned):
    """Returns the separate points of the sites that were given this grid."""
    return set(matches([site for site, its_grid in assigned.items() if its_grid == grid], grid).values())


def identity(site, its_grid, grid):
    """Returns what the sites at one point share, when they're counted for or against this grid."""
    if grid in site.grids:
        return grid, site.point_on(grid)
    return site if its_grid == NO_GRID else (its_grid, site.point_on(its_grid))


def has_most_sites(grid, assigned):
    """Returns whether more than half of the sites were given this grid.

    Sites at one point count once, even if they were typed to different numbers of places.
    """
    twice_its_own, separate = 2 * len(points_on(grid, assigned)), set()
    for site, its_grid in assigned.items():
        if len(separate) >= twice_its_own:
            break
        separate.add(identity(site, its_grid, grid))
    return len(separate) < twice_its_own


def stands_out_together(grid, assigned, usual):
    """Returns whether most sites match this grid, too well for a coincidence on the grid `usual` or on none."""
    points = matches(assigned, grid)
    if not is_widely_matched(grid, points, assigned, usual):
        return False

    misses = discounted(len(assigned) - len(points), [points])
    return odds_exponent(grid, vouching(grid, points, assigned), misses, usual) >= MIN_ODDS_EXPONENT


def majorities(all_grids, assigned, usual):
    """Yields each grid coarser than `usual` that most sites are on, and those sites.

    They may stand apart on it one by one. If their digits are too short for that, they may do so together.
    """
    coarser = [grid for grid in all_grids if grid < usual]
    for grid in coarser:
        if has_most_sites(grid, assigned):
            yield grid, {site for site, its_grid in assigned.items() if its_grid == grid}

    for grid in coarser:
        if stands_out_together(grid, assigned, usual):
            if_chosen = site_grids(set(assigned), grid)
            if has_most_sites(grid, if_chosen):
                yield grid, {site for site, its_grid in if_chosen.items() if its_grid == grid}


def follow_majority(all_grids, meanings, supported, usual, exponent):
    """Moves from the grid `usual` to a coarser one while most sites are on it.

    Returns the grid where that ends, its odds' exponent, and each site's grid.
    """
    assigned = site_grids({site for _, site in meanings}, usual)
    for grid, most in majorities(all_grids, assigned, usual):
        # A fine grid explains the sites on a coarser one too, so it can be likeliest with few of its own.
        if usual != NO_GRID and grid in supported:
            return follow_majority(all_grids, meanings, supported, grid, supported[grid])

        # A line counts once but every miss counts, so the other sites could outweigh any majority.
        alone = weigh(all_grids, {(typed, site) for typed, site in meanings if site in most})
        if grid in alone:
            points = matches(assigned, grid)
            whole = odds_exponent(grid, points, len(assigned) - len(points))
            exponent = whole if whole >= MIN_ODDS_EXPONENT else alone[grid]
            return follow_majority(all_grids, meanings, supported, grid, exponent)
    return usual, exponent, assigned


def settle(all_grids, meanings):
    """Returns the collection's grid, its odds' exponent and each site's grid."""
    supported = weigh(all_grids, meanings)
    likeliest = max(supported, key=supported.get, default=NO_GRID)
    for start in (likeliest, NO_GRID):
        usual, exponent, assigned = follow_majority(all_grids, meanings, supported, start, supported.get(start))
        if usual == NO_GRID:
            return NO_GRID, None, assigned

        # The sites that stand apart can't vouch for the collection's grid.
        if len(points_on(usual, assigned)) >= 2:
            return usual, exponent, assigned
    return NO_GRID, None, site_grids({site for _, site in meanings}, NO_GRID)
