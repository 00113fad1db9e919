"""Answers the port in sieve.stet. The search itself is in search/."""
from search.chances import NO_GRID
from search.collection import Collection, choose_grid
from search.forms import choose_lengths, forms_of
from search.sites import Digits, Form
from stet import Placement, Point, Proposal, Verdict


def sift(spacings, sites):
    names = {spacing.per_degree: spacing.grid for spacing in spacings}
    all_grids = list(names)
    typed = [Form(Digits.read(site.latitude), Digits.read(site.longitude)) for site in sites]
    forms = [forms_of(form, site.places) for form, site in zip(typed, sites)]
    chosen = choose_lengths(all_grids, set(forms))
    meaningful = [chosen[each] for each in forms]
    choice = choose_grid(Collection(all_grids, set(zip(typed, meaningful))))

    def placement(site):
        grid = choice.assigned[site]
        return None if grid == NO_GRID else Placement(names[grid], Point(*site.point_on(grid)))

    verdict = None if choice.grid == NO_GRID else Verdict(names[choice.grid], int(choice.exponent))
    return Proposal(verdict, [placement(site) for site in meaningful])
