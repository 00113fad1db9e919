"""Answers the port in sieve.stet. The search itself is in search/, whose __init__.py has a map."""
from search.chances import NO_GRID
from search.collection import Collection, choose_grid
from search.forms import weigh_records
from stet import Placement, Point, Proposal, Verdict


def sift(spacings, records):
    names = {spacing.per_degree: spacing.grid for spacing in spacings}
    all_grids = list(names)
    all_weighed = weigh_records(all_grids, records)
    choice = choose_grid(Collection(all_grids, set(all_weighed)))

    def placement(site):
        grid = choice.assigned[site]
        return None if grid == NO_GRID else Placement(names[grid], Point(*site.point_on(grid)))

    verdict = None if choice.grid == NO_GRID else Verdict(names[choice.grid], int(choice.exponent))
    return Proposal(verdict, [placement(weighed.site) for weighed in all_weighed])
