"""Chooses the collection's grid.

1. It starts from the likeliest grid that passes the test in support.py, or from none.
2. While most sites would stand apart on one coarser grid, it moves to that one (`coarser_choice`).
3. If fewer than two separate sites are left on the grid where that ends, it starts again from none.
   If that ends in the same way, the collection has no grid.
"""
from decimal import Decimal
from typing import NamedTuple

from .chances import MIN_ODDS_EXPONENT, NO_GRID, discounted, odds_exponent
from .forms import padded_sites
from .sites import Site, matches
from .strays import site_grids
from .support import beats_coincidence, is_widely_matched, supported_grids


class Collection:
    """A collection's records, as forms.py weighed them, and their separate sites."""

    def __init__(self, all_grids, all_weighed):
        self.all_grids = all_grids
        self.all_weighed = all_weighed
        self.sites = {weighed.site for weighed in all_weighed}

    def only(self, sites):
        return Collection(self.all_grids, {weighed for weighed in self.all_weighed if weighed.site in sites})

    def supported_grids(self):
        """Maps each grid that passes the test to its odds' exponent."""
        if supported := supported_grids(self.all_grids, self.sites):
            return supported

        # The padding may itself mark a grid, as it does for thousandths of a degree.
        padded = padded_sites(self.all_grids, self.all_weighed)
        return supported_grids(self.all_grids, padded) if padded else {}


class Choice(NamedTuple):
    """A grid for the collection, its odds' exponent if it isn't NO_GRID, and the grid that each site then gets."""

    grid: int | float
    exponent: Decimal | None
    assigned: dict[Site, int | float]

    @classmethod
    def of(cls, collection, grid, exponent):
        return cls(grid, exponent, site_grids(collection.sites, grid))


def choose_grid(collection):
    supported = collection.supported_grids()
    likeliest = max(supported, key=supported.get, default=NO_GRID)
    for start in (likeliest, NO_GRID):
        choice = Choice.of(collection, start, supported.get(start))
        while coarser := coarser_choice(collection, supported, choice):
            choice = coarser

        if choice.grid == NO_GRID or len(points_on(choice.grid, choice.assigned)) >= 2:
            return choice
    return Choice.of(collection, NO_GRID, None)


def coarser_choice(collection, supported, choice):
    """Returns the choice of a coarser grid that most sites are on, if one passes the test, or else None."""
    for grid, majority in majorities(collection, choice):
        # A fine grid explains the sites on a coarser one too, so it can be likeliest with few of its own.
        if choice.grid != NO_GRID and grid in supported:
            return Choice.of(collection, grid, supported[grid])

        # A line counts once but every miss counts, so the other sites could outweigh any majority.
        by_itself = collection.only(majority).supported_grids()
        if grid in by_itself:
            points = matches(collection.sites, grid)
            whole = odds_exponent(grid, points, len(collection.sites) - len(points))
            return Choice.of(collection, grid, whole if whole >= MIN_ODDS_EXPONENT else by_itself[grid])
    return None


def majorities(collection, choice):
    """Yields each grid coarser than the chosen one that most sites are on, and those sites.

    They may stand apart on it one by one. If their digits are too short for that, they may do so together.
    """
    coarser = [grid for grid in collection.all_grids if grid < choice.grid]
    for grid in coarser:
        if has_most_sites(grid, choice.assigned):
            yield grid, sites_on(grid, choice.assigned)

    for grid in coarser:
        if stands_out_together(grid, collection.sites, choice):
            if_chosen = site_grids(collection.sites, grid)
            if has_most_sites(grid, if_chosen):
                yield grid, sites_on(grid, if_chosen)


def stands_out_together(grid, sites, choice):
    """Returns whether most sites match this grid, too well for a coincidence on the chosen one."""
    points = matches(sites, grid)
    if not is_widely_matched(grid, points, sites, choice.grid):
        return False

    misses = discounted(len(sites) - len(points), [points])
    return beats_coincidence(grid, points, misses, choice.assigned, choice.grid)


def has_most_sites(grid, assigned):
    """Returns whether more than half of the sites were given this grid.

    Sites at one point count once, even if they were typed to different numbers of places.
    """
    def counted_as(site, its_grid):
        on = grid if grid in site.grids else its_grid
        return site if on == NO_GRID else (on, site.point_on(on))

    twice_its_own, separate = 2 * len(points_on(grid, assigned)), set()
    for site, its_grid in assigned.items():
        if len(separate) >= twice_its_own:
            break
        separate.add(counted_as(site, its_grid))
    return len(separate) < twice_its_own


def sites_on(grid, assigned):
    return {site for site, its_grid in assigned.items() if its_grid == grid}


def points_on(grid, assigned):
    return {site.point_on(grid) for site, its_grid in assigned.items() if its_grid == grid}
