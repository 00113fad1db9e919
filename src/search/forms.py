"""Chooses the length at which each record is weighed."""
from collections import Counter

from .chances import NO_GRID
from .sites import Site


def may_be_own_zeros(even, own):
    """Returns whether a site loses little by its zeros: no grid, or only one that's nearly as fine as it keeps."""
    return even.grids == own.grids or even.coarsest < 2 * own.coarsest


def choose_lengths(all_grids, forms):
    """Maps each site's two forms to the one that's weighed. The second has each coordinate at its own length.

    The zeros that even out the first may be a coordinate's own, and then they're evidence. But none are taken so
    if, among the sites of that length, more have zeros that no grid accounts for than have none at all.
    """
    sites = {form: Site.of(all_grids, form) for form in {form for both in forms for form in both}}
    kept = {(even, own) for even, own in forms if may_be_own_zeros(sites[even], sites[own])}
    unevenness = Counter()
    for even, own in forms:
        if even == own:
            unevenness[max(even.places)] -= 1
        elif (even, own) not in kept or sites[even].coarsest == NO_GRID:
            unevenness[max(even.places)] += 1

    return {
        (even, own): sites[even if (even, own) in kept and unevenness[max(even.places)] <= 0 else own]
        for even, own in forms
    }


def forms_of(typed, places):
    even = typed.shortened(places.meaningful, places.meaningful)
    return even, even.shortened(places.latitude, places.longitude)
