"""Answers the port in sieve.stet. The search itself is in search/."""
from search.collection import placement, settle
from search.forms import choose_lengths, forms_of
from search.sites import Digits
from stet import Proposal


def sift(spacings, sites):
    typed = [(Digits.read(site.latitude), Digits.read(site.longitude)) for site in sites]
    forms = [forms_of(pair, site.places) for pair, site in zip(typed, sites)]
    chosen = choose_lengths(spacings, set(forms))
    meaningful = [chosen[each] for each in forms]
    verdict, grids = settle(spacings, set(zip(typed, meaningful)))
    return Proposal(verdict, [placement(site, grids[site]) for site in meaningful])
